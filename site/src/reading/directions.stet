// Which way the money on a statement went, by its words and by the running balance.
import ../rules/days { Day }
import ../rules/money { Cents }
import ./words

pub type Direction = money_in | money_out

const in_words: [Str] = [
  "deposit", "deposits", "credit", "credits", "cr", "paid in", "money in", "amount in",
  "transfer in", "received", "inflow", "additions", "payout", "settlement", "refund", "reversal",
]

const out_words: [Str] = [
  "withdrawal", "withdrawals", "withdraw", "debit", "debits", "paid out", "money out", "amount out",
  "transfer out", "spent", "outflow", "subtractions", "purchase", "purchases",
]

// These mean spending as a row's type. In a description they could be anything.
const out_types: [Str] = [
  "d", "out", "atm", "pos", "fee", "service charge", "check", "cheque", "payment", "bill pay",
  "bill payment", "standing order",
]

// What a column's name or a section's heading says. One such as "Debit/Credit" says neither.
pub fn of_title(title: Str) -> Direction? {
  is_in = words.mentions(title, in_words) or words.simplified(title) == "in"
  is_out = words.mentions(title, out_words + ["dr"]) or words.simplified(title) == "out"
  if is_in == is_out { none } else if is_in { :money_in } else { :money_out }
}

// What a row's type or description says. "Debit card refund" is in, and "Withdrawal refund" is out.
pub fn of_wording(text: Str) -> Direction? {
  plain = words.simplified(text).replace("credit card", "card")
  leads_out = plain.cut(' ').0 is "withdrawal" | "debit" and not plain.starts_with("debit card")
  if not leads_out and words.mentions(plain, in_words) { return :money_in }
  if words.mentions(plain, out_words) { :money_out } else { none }
}

pub fn of_type(text: Str) -> Direction? {
  if out_types.has(words.simplified(text)) { :money_out } else { of_wording(text) }
}

// A row that gives the balance after it. One that only states a balance has an amount of zero.
pub data Step { line: Int, day: Day, amount: Cents, balance: Cents }

pub data Move { direction: Direction, previous_line: Int }

// The lines that move the running balance by just their amounts.
pub fn by_balance(steps: [Step]) -> Map<Int, Move> {
  first = steps.first() else return Map()
  is_newest_first = first.day > steps[steps.size - 1].day
  likely = if is_newest_first { steps.reversed() } else { steps.list() }

  // The dates don't give the order within a day, so take the one that explains the most rows.
  forward = moves(likely)
  backward = moves(likely.reversed().sorted_by(it => it.day))
  if backward.size > forward.size { return backward }

  var found = forward
  if backward.size == forward.size and steps.all(it => it.day == first.day) {
    found.retain((line, move) => backward.get(line)?.direction == move.direction)
  }

  found
}

fn moves(oldest_first: [Step]) -> Map<Int, Move> {
  var found = Map<Int, Move>()
  for at in 1..oldest_first.size {
    (previous, step) = (oldest_first[at - 1], oldest_first[at])
    change = step.balance - previous.balance
    if change == 0 or change.abs() != step.amount.abs() { continue }
    direction: Direction = if change > 0 { :money_in } else { :money_out }
    found[step.line] = Move { direction, previous_line: previous.line }
  }

  found
}
