// The words that say that money went back to a client.
import ../rules/money { Amount }
import ./troubles { Trouble }
import ./words { Word }

// A line that says Refund is the money going back. One that says Refunded is the sale, and doesn't
// say when the money went back, or always how much.
pub fn signed(amount: Amount, notes: Str) -> Amount {
  if says(notes, "refund") { return -amount.abs() }
  if says(notes, "refunded") and amount > 0 { fail Trouble.refunded }
  amount
}

// A sheet's "(65)" or "65-" is negative, but in a line of notes it may be only punctuation.
pub fn check_sign(price: Word, line: [Word]) {
  figure = price.text.replace("−", "-").replace("–", "-")
  is_punctuated = figure.starts_with("(") or figure.ends_with("-")
  has_own_cell = line.size > 1 and line.count(it => it.cell == price.cell) == 1
  text = words.cells(line).join(" ")
  if is_punctuated
      and not has_own_cell
      and not says(text, "refund")
      and not says(text, "refunded") {
    fail Trouble.unclear_sign
  }
}

fn says(notes: Str, word: Str) -> Bool {
  var plain = " {words.simplified(notes)}"
  for denial in ["no", "non", "not", "not a"] { plain = plain.replace(" {denial} {word}", " ") }
  words.mentions(plain, [word])
}
