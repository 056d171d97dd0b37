// The words that say that money went back to a client.
import ../rules/money { Amount }
import ./sheet { Trouble }
import ./words

// A line that says Refund is the money going back. One that says Refunded is the sale, and doesn't
// say when the money went back, or always how much.
pub fn signed(amount: Amount, notes: Str) -> Amount {
  if words.mentions(notes, ["refund"]) { return -amount.abs() }
  was_refunded = words.mentions(words.simplified(notes).replace("not refunded", ""), ["refunded"])
  if was_refunded and amount > 0 { fail Trouble.refunded }
  amount
}
