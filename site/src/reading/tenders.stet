// The words that say how a client paid.
import ../rules/records { Tender }
import ./words

const card_words: [Str] = [
  "card", "cc", "credit", "debit", "visa", "mastercard", "amex", "discover", "contactless", "tap",
  "chip",
]

// None of these goes through the card processor.
const cash_words: [Str] = [
  "cash", "check", "cheque", "venmo", "zelle", "cashapp", "transfer", "bacs", "gift", "voucher",
]

// "Gift card" isn't a card, so the other words are looked for first.
pub fn named_in(text: Str) -> Tender? {
  if words.mentions(text, cash_words) { return :cash }
  if words.mentions(text, card_words) { :card } else { none }
}

// As in "cash / card", which doesn't say how much was which.
pub fn is_split(text: Str) -> Bool {
  words.mentions(text, ["split"])
    or (words.mentions(text, ["cash"])
      and words.mentions(text, card_words)
      and not words.mentions(text, ["cash app"]))
}
