// A sheet's column for what the card processor kept. It's read only once she says that it's that.
import ../rules/records { Taking }
import ./amounts
import ./troubles { Trouble }
import ./words

// With one of these, it's a fee that a client pays, or isn't the fee's own amount.
const other_words: [Str] = [
  "late", "show", "noshow", "cancel", "cancellation", "booking", "travel", "rate", "percent",
  "percentage", "pct", "net", "after", "before", "id", "type", "description",
]

// Whether she's asked about a column with this name.
pub fn may_be_card_fee(name: Str) -> Bool {
  words.mentions(name, ["fee", "fees"])
    and not words.mentions(name, other_words)
    and not name.has('%')
}

// Gives a row's card payment the fee that's in these cells. `found` is all that the row paid.
pub fn apply(edit found: List<Taking>, cells: [Text]) {
  is_all_cash = not found.is_empty() and found.all(it => it.tender == :cash)
  if is_all_cash or cells.is_empty() { return }
  figures = cells.map(it => amounts.read(it) else fail Trouble.unclear_fee)
  var left = figures.sum(it => Int(it.abs()))

  // A row may have been paid with two cards. Its fee counts once, so the larger has it all.
  positions = List.filled_by(found.size, it => it).filter(it => found[it].tender == :card)
  for at in positions.sorted_by(it => -found[it].amount.abs()) {
    if left > found[at].amount.abs() { break }
    found[at].stated_fee = left
    left = 0
  }

  if left > 0 { fail Trouble.fee_over_payment }
}
