// Sums of money as people and banks write them.
import ../rules/money { Amount, Currency }

const signs_of_money: [Str] = ["$", "£", "€", "usd", "cad", "aud", "gbp", "eur"]
const group_marks = ascii_set(",.' ")

// Reads "65", "$1,204.50", "1.204,50 €", "-65" or "(65.00)".
pub fn read(text: Str) -> Amount? {
  var bare = text.lower_ascii().replace("−", "-").replace("–", "-")
  for sign in signs_of_money { bare = bare.replace(sign, "") }

  (digits, is_negative) = without_sign(bare.trim())
  cents = try read_cents(digits.trim())
  Amount.of(if is_negative { -cents } else { cents })
}

// Reads the figure in a word that has more in it, such as "(+$20)", "retail:20" or "20.".
pub fn read_within(word: Str) -> Amount? {
  start = try word.bytes.find_where(it => it.is_digit())
  end = try word.bytes.find_last_where(it => it.is_digit())
  read(word[start..=end])
}

fn without_sign(text: Str) -> (Str, Bool) {
  if text.strip_prefix("(")?.strip_suffix(")") is some(inner) { return (inner, true) }
  if text.strip_prefix("-") is some(rest) { return (rest, true) }
  for suffix in ["-", "dr"] {
    if text.strip_suffix(suffix) is some(rest) { return (rest, true) }
  }

  (text.trim_prefix("+").trim_suffix("cr"), false)
}

// A mark with one or two digits after it is the decimal mark. Any other has to group thousands.
fn read_cents(text: Str) -> Int? {
  for mark in [".", ","] {
    (whole, some(fraction)) = text.cut_last_text(mark) else continue
    if not 1 <= fraction.size <= 2 or whole.contains(mark) { continue }
    cents = try fraction.parse_digits(10)
    return (try read_whole(whole)) * 100 + if fraction.size == 1 { cents * 10 } else { cents }
  }

  (try read_whole(text)) * 100
}

fn read_whole(text: Str) -> Int? {
  groups = text.split_in(group_marks)
  if text.size > 12 or groups.is_empty() { return none }
  if groups.size > 1 {
    is_grouped = 1 <= groups[0].size <= 3 and groups[1..].all(it => it.size == 3)
    if not is_grouped or text.starts_with("0") { return none }
  }

  groups.map(it => Text(it)).join("").parse_digits(10)
}

// Whether an amount has cents or a currency's sign, and so isn't just some other number.
pub fn is_plainly_money(text: Str) -> Bool {
  has_cents = text.split_in(group_marks)[1..].last()?.size is some(1 | 2)
  has_cents or currency_in(text) is not none
}

pub fn currency_in(text: Str) -> Currency? {
  Currency.all.first_where(it => text.contains(it.symbol))
}

test "amounts are read in the ways that they're written" {
  expect read("65") == 6_500 and read("65.5") == 6_550 and read("65,05") == 6_505
  expect read(each("$1,204.50", "1.204,50 €", "1 204,50", "+1204.50", "1204.50 CR")) == 120_450
  expect read(each("-65", "−$65.00", "$-65", "($65.00)", "65.00-", "65.00 DR")) == -6_500
  expect read("1,200") == 120_000
}

test "what isn't clearly an amount is refused" {
  expect read(each("", "$", "-", "6 5", "1,20,0", "12.3456", "0.125", "14.12.26", "1e3")) is none
  expect read(each("1000000.01", "99999999999999999999", "--5", "5.-1")) is none
}

test "what the page writes reads back" (cents: Amount, currency: Currency) {
  expect read(currency.show(cents)) == cents and read(money.plain(cents)) == cents
}
