// The words that say how a client paid.
import ../rules/records { Tender }
import ./words

const card_words: [Str] = [
  "card", "cc", "credit", "debit", "visa", "mastercard", "amex", "discover", "contactless", "tap",
  "chip",
]

// None of these goes through the card processor. The last few may also be what she sold or did.
const sure_cash_words: [Str] = ["cash", "cheque", "venmo", "zelle", "cashapp", "paypal", "bacs"]
const cash_words: List<Str> = sure_cash_words + ["check", "transfer", "gift", "voucher"]

pub fn is_surely_cash(word: Str) -> Bool { words.mentions(word, sure_cash_words) }

// "Gift card" isn't a card, so the other words are looked for first.
pub fn named_in(text: Str) -> Tender? {
  if words.mentions(text, cash_words) { return :cash }
  if words.mentions(text, card_words) { :card } else { none }
}

// As in "cash / card", which doesn't say how much was which.
pub fn is_split(text: Str) -> Bool {
  plain = words.simplified(text).replace("gift card", "gift").replace("cash app card", "cash app")
  words.mentions(plain, ["split"])
    or (words.mentions(plain, cash_words) and words.mentions(plain, card_words))
}
