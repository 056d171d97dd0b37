// Tells by its words whether a line only adds up others. lines_above.stet tells by its figure.
//
// The first two tests read all of a line's words, and are sure enough to pass over it:
// `has_only_sum_words` in notes, and the stricter `is_surely_total` in a sheet, whose Client may be
// just Day. `reads_like_sum` is looser, and only has a line pointed out. The last two read just
// what comes before the figures.
import ./dates { first_names }
import ./words

const total_words: [Str] = ["total", "totals", "subtotal", "balance"]

const sum_words: [Str] = [
  "sum", "altogether", "overall", "day", "daily", "today", "week", "wk", "weekly", "weekend",
  "month", "monthly", "mtd", "year", "yearly", "ytd",
]

// These may stand beside a sum's words, but don't make a sum by themselves.
const side_words: [Str] = [
  "card", "cards", "cc", "credit", "debit", "cash", "venmo", "zelle", "checks", "tip", "tips",
  "takings", "sales", "income", "earnings", "paid", "clients", "visits", "appointments", "grand",
  "sub", "running", "net", "gross", "opening", "beginning", "closing", "end", "ending", "the",
  "this", "last", "for", "of", "in", "on", "by", "and", "with", "incl", "including", "all", "so",
  "far", "to", "date", "is", "was", "todays", "my", "earned", "made", "took", "taken", "revenue",
  "amount", "payments", "days", "weeks",
]

// A line that has only these may be what she made that day, or a client with no name.
const earnings_words: [Str] = [
  "takings", "sales", "income", "earnings", "earned", "made", "took", "revenue", "gross", "net",
]

fn says_sum(word: Str) -> Bool { total_words.has(word) or sum_words.has(word) }

fn suits_sum(word: Str) -> Bool {
  says_sum(word) or side_words.has(word) or dates.names_day_or_month(word)
}

// Whether a text's only words are ones such as "Day total" or "Week". "Ana 75 total" has a name.
pub fn has_only_sum_words(text: Str) -> Bool {
  all = words.spelled(text)
  all.any(it => says_sum(it)) and all.all(it => suits_sum(it) and not first_names.has(it))
}

// The same, with a word such as Total among them, so that it couldn't be anybody's name.
pub fn is_surely_total(text: Str) -> Bool {
  words.mentions(text, total_words) and has_only_sum_words(text)
}

// Whether a text is a sum or reads much like one, as "Salon total 900" and "Tuesday 185" do.
pub fn reads_like_sum(text: Str) -> Bool {
  label = words.spelled(text.cut_in(digits).0)
  if label.last() is some("total" | "totals" | "subtotal") { return true }

  all = words.spelled(text)
  if all.find_where(it => not suits_sum(it)) is some(end) {
    // "Day total before rent" does, and "Total makeover" doesn't.
    return end > 1 and all[..end].any(it => total_words.has(it)) and not first_names.has(all[0])
  }

  has_total_before_figures(text)
    or all.any(it => earnings_words.has(it))
    or (all.any(it => not side_words.has(it)) and not all.any(it => first_names.has(it)))
}

const digits = ascii_set("0123456789")

// Whether a word such as Total comes before the figures, and not after a price.
pub fn has_total_before_figures(text: Str) -> Bool {
  words.mentions(text.cut_in(digits).0, total_words)
}

// Whether such a word, or Opening or Closing, is the very first, as in "Total makeover 90".
pub fn begins_with_total(text: Str) -> Bool {
  first = words.spelled(text.cut_in(digits).0).first() else return false
  total_words.has(first) or first is "opening" | "closing"
}

const bank_words: [Str] = [
  "deposits", "credits", "additions", "withdrawals", "debits", "subtractions", "your", "checking",
  "savings", "business", "fees", "other", "money", "out", "new", "start", "statement", "period",
  "account", "average", "as", "at", "b", "c", "f", "fwd", "bal", "cr", "dr", "od", "usd", "cad",
  "aud", "gbp", "eur",
]

const balance_phrases: [Str] = [
  "beginning balance", "opening balance", "starting balance", "previous balance", "prior balance",
  "ending balance", "closing balance", "final balance", "current balance", "available balance",
  "ledger balance", "ledger bal", "balance forward", "brought forward", "carried forward",
]

// Whether a statement's row only states a balance or a total. "Square balance transfer" doesn't.
pub fn is_bank_sum(text: Str) -> Bool {
  if words.mentions(text, balance_phrases) { return true }
  words.mentions(text, total_words + ["bal"])
    and words.spelled(text).all(it => suits_sum(it) or bank_words.has(it))
}
