// Which way the money on a statement went, by its words and by the running balance.
import ../rules/days { Day }
import ../rules/money { Cents }
import ./words

pub type Direction = money_in | money_out

const in_words: [Str] = [
  "deposit", "deposits", "credit", "credits", "cr", "paid in", "money in", "amount in",
  "transfer in", "received", "inflow", "additions", "payout", "settlement", "refund", "reversal",
]

const out_words: [Str] = [
  "withdrawal", "withdrawals", "withdraw", "debit", "debits", "paid out", "money out", "amount out",
  "transfer out", "spent", "outflow", "subtractions", "purchase", "purchases",
]

// These mean spending as a row's type. In a description they could be anything.
const out_types: [Str] = [
  "d", "out", "atm", "pos", "fee", "service charge", "check", "cheque", "payment", "bill pay",
  "bill payment", "standing order",
]

// What a column's name or a section's heading says. One such as "Debit/Credit" says neither.
pub fn of_title(title: Str) -> Direction? {
  is_in = words.mentions(title, in_words) or words.simplified(title) == "in"
  is_out = words.mentions(title, out_words + ["dr"]) or words.simplified(title) == "out"
  if is_in == is_out { none } else if is_in { :money_in } else { :money_out }
}

// What a row's type or description says. "Debit card refund" is in, and "Withdrawal refund" is out.
pub fn of_wording(text: Str) -> Direction? {
  plain = words.simplified(text).replace("credit card", "card")
  leads_out = plain.cut(' ').0 is "withdrawal" | "debit" and not plain.starts_with("debit card")
  if not leads_out and words.mentions(plain, in_words) { return :money_in }
  spending = if is_sent_to_card(plain) { plain.replace(" debit", "") } else { plain }
  if words.mentions(spending, out_words) { :money_out } else { none }
}

const sending_words: [Str] = ["transfer", "xfer", "instant", "cash out", "sent"]

// These may come between "to" and "debit card".
const card_descriptions: [Str] = [
  "a", "the", "my", "your", "linked", "bank", "business", "visa", "mastercard",
]

// In "Instant Transfer to debit card", the card is where the money went, and not how it was spent.
fn is_sent_to_card(plain: Str) -> Bool {
  (before, some(after)) = plain.cut_last_text(" to ") else return false
  words.mentions(before, sending_words)
    and after.words().list().first_where(it => not card_descriptions.has(it)) == some("debit")
}

pub fn of_type(text: Str) -> Direction? {
  if out_types.has(words.simplified(text)) { :money_out } else { of_wording(text) }
}

// A row, and the balance after it if it gives one. One that only states a balance has no amount.
pub data Step { line: Int, day: Day, amount: Cents?, balance: Cents? }

pub data Move { direction: Direction, previous_line: Int }

// The lines that move the running balance by just their amounts.
pub fn by_balance(steps: [Step]) -> Map<Int, Move> {
  first = steps.first() else return Map()
  is_newest_first = first.day > steps[steps.size - 1].day
  likely = if is_newest_first { steps.reversed() } else { steps.list() }

  // The dates don't give the order within a day, so take the one that explains the most rows.
  forward = moves(likely)
  backward = moves(likely.reversed().sorted_by(it => it.day))
  if backward.size > forward.size { return backward }

  var found = forward
  if backward.size == forward.size and steps.all(it => it.day == first.day) {
    found.retain((line, move) => backward.get(line)?.direction == move.direction)
  }

  found
}

// Some banks give a balance only on each day's last row. With more rows than this between two
// balances, some mix of directions could fit by luck.
const longest_run = 8

fn moves(oldest_first: [Step]) -> Map<Int, Move> {
  var found = Map<Int, Move>(), last: (Int, Cents)? = none
  for at, step in oldest_first {
    balance = step.balance else continue
    (start, before) = replace(edit last, (at, balance)) else continue

    // Rows with no balance may also be pending, and so not in the balance yet.
    fitting = explain(oldest_first[start + 1..=at], balance - before)
      else explain(oldest_first[at..=at], balance - before)
      else continue

    for (line, direction) in fitting {
      found[line] = Move { direction, previous_line: oldest_first[start].line }
    }
  }

  found
}

// Each row's direction, if there's just one way for them to change the balance by that much.
fn explain(run: [Step], change: Cents) -> List<(Int, Direction)>? {
  moving = run.filter_map(it => (it.line, (try it.amount).abs())).filter(it => it.1 != 0)
  if moving.size > longest_run { return none }
  ways = ways_to(change, moving)
  if ways.size == 1 { ways[0] } else { none }
}

fn ways_to(change: Cents, rows: [(Int, Cents)]) -> List<List<(Int, Direction)>> {
  (line, cents) = rows.last() else return if change == 0 { [[]] } else { [] }
  var ways = List<List<(Int, Direction)>>()
  for (direction, step) in [(Direction.money_in, cents), (Direction.money_out, -cents)] {
    for way in ways_to(change - step, rows[..rows.size - 1]) {
      ways.push(way + [(line, direction)])
    }
  }

  ways
}
