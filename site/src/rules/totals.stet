// Her income, and where it is.
import time
import ./book { Book }
import ./days { Day }
import ./group { Group }
import ./money { Cents }
import ./rates { Rates }
import ./records { Deposit, Payment }
import ./schedule { Schedule }
import ./standing { Line }

part proofs/fees
part proofs/totals

pub data Totals {
  sales: Cents = 0,
  refunds: Cents = 0,
  // Each payment's own fee, and then those that are on a whole payout.
  fees: Cents = 0,
  instant_fees: Cents = 0,
  // What confirmed deposits brought beyond their payments, or fell short by.
  differences: Cents = 0,
  cash: Cents = 0,
  banked: Cents = 0,
  matched: Cents = 0,
  pending: Cents = 0,
  overdue: Cents = 0,
  // Those two are sales alone. These are what outstanding refunds will take, as positive numbers.
  pending_refunds: Cents = 0,
  overdue_refunds: Cents = 0,
}

pub fn Totals.all_fees(self) -> Cents { @fees + @instant_fees }

pub fn Totals.income(self) -> Cents { @sales - @refunds - @all_fees() + @differences }

pub fn Totals.outstanding(self) -> Cents { @pending + @overdue }

pub fn Totals.outstanding_refunds(self) -> Cents { @pending_refunds + @overdue_refunds }

// What a group's payments come to, before any instant fee.
spec fn worth(group: Group) -> Int {
  group.payments.sum(it => it.taking.amount - group.terms.on(it))
}

// What came beyond that, once she has confirmed it.
spec fn beyond_worth(group: Group) -> Int {
  if group.deposit.status is :confirmed(_) { group.deposit.credit.amount - worth(group) } else { 0 }
}

// An instant fee is a fee, and never a difference.
spec fn confirmed_difference(group: Group) -> Int {
  if group.deposit.status is :confirmed(_) {
    beyond_worth(group) + group.tally.instant_fee
  } else {
    0
  }
}

spec fn unconfirmed_instant_fee(group: Group) -> Int {
  if group.deposit.status is :confirmed(_) { 0 } else { group.tally.instant_fee }
}

spec fn in_bank(line: Line) -> Int {
  if line.standing is :banked(_) { line.payment.taking.amount - line.fee } else { 0 }
}

spec fn to_come(line: Line) -> Int {
  if line.payment.taking.amount >= 0 { line.payment.taking.amount - line.fee } else { 0 }
}

spec fn to_go(line: Line) -> Int {
  if line.payment.taking.amount < 0 { line.fee - line.payment.taking.amount } else { 0 }
}

spec fn outstanding_fee(line: Line) -> Int {
  if line.standing is :pending(_) | :overdue(_) { line.fee } else { 0 }
}

spec fn confirmed_amount(deposit: Deposit) -> Int {
  if deposit.status is :confirmed(_) { deposit.credit.amount } else { 0 }
}

pub fn add_up(lines: [Line], groups: [Group]) -> Totals {
  claim result.sales == lines.sum(it => max(Int(it.payment.taking.amount), 0))
  claim result.refunds == lines.sum(it => max(-Int(it.payment.taking.amount), 0))
  claim result.fees == lines.sum(it => it.fee)
  claim result.instant_fees == groups.sum(it => it.tally.instant_fee)
  claim result.cash == lines.sum(it => if it.standing == :cash { it.net() } else { 0 })
  claim result.matched
    == lines.sum(it => if it.standing is :matched(_) { it.net() } else { 0 })
      - groups.sum(unconfirmed_instant_fee)
  claim result.differences == groups.sum(confirmed_difference)
  claim result.banked == lines.sum(in_bank) + groups.sum(beyond_worth)

  // No refund lowers what she's owed.
  claim result.pending == lines.sum(it => if it.standing is :pending(_) { to_come(it) } else { 0 })
  claim result.overdue == lines.sum(it => if it.standing is :overdue(_) { to_come(it) } else { 0 })
  claim result.pending_refunds
    == lines.sum(it => if it.standing is :pending(_) { to_go(it) } else { 0 })
  claim result.overdue_refunds
    == lines.sum(it => if it.standing is :overdue(_) { to_go(it) } else { 0 })

  // Every cent of income is in just one place.
  claim result.sales - result.refunds - result.fees - result.instant_fees + result.differences
    == result.cash
      + result.banked
      + result.matched
      + result.pending
      + result.overdue
      - result.pending_refunds
      - result.overdue_refunds
  claim result.income()
    == result.cash
      + result.banked
      + result.matched
      + result.outstanding()
      - result.outstanding_refunds()

  var totals = Totals {}
  for at, group in groups {
    invariant totals.banked == groups[..at].sum(beyond_worth)
    invariant totals.differences == groups[..at].sum(confirmed_difference)

    totals.add_group(group)
  }

  for line in lines { totals.add(line) }
  totals
}

// These three go from a book to her figures, by the same three calls that the page makes.
pub proof fn banked_is_the_confirmed_deposits(
  book: Book,
  by: Schedule,
  current: Rates,
  today: Day,
) {
  claim if standing.lines(book, by, current, today) returns lines
      and group.all_in(book) returns groups
      and add_up(lines, groups) returns totals {
    totals.banked == book.deposits.values().sum(confirmed_amount)
  }

  if standing.lines(book, by, current, today) returns listed {
    lines_are_the_rows(book, listed, current)
  }

  if group.all_in(book) returns listed { groups_are_the_columns(book, listed) }
  rows_are_the_columns(book)
}

pub proof fn each_payment_counts_once(book: Book, by: Schedule, current: Rates, today: Day) {
  spec payments = book.payments.values()
  claim if standing.lines(book, by, current, today) returns lines
      and group.all_in(book) returns groups
      and add_up(lines, groups) returns totals {
    totals.sales == payments.sum(it => max(Int(it.taking.amount), 0))
      and totals.refunds == payments.sum(it => max(-Int(it.taking.amount), 0))
  }

  if standing.lines(book, by, current, today) returns listed {
    permutation_sum(listed.map(it => it.payment), payments, it => max(Int(it.taking.amount), 0))
    permutation_sum(listed.map(it => it.payment), payments, it => max(-Int(it.taking.amount), 0))
  }
}

// Each fee counts once: her fees are those on her receipts and on what's outstanding.
pub proof fn fees_are_the_receipts(book: Book, by: Schedule, current: Rates, today: Day) {
  claim if standing.lines(book, by, current, today) returns lines
      and group.all_in(book) returns groups
      and add_up(lines, groups) returns totals {
    totals.fees + totals.instant_fees
      == groups.sum(it => it.tally.fees)
        + groups.sum(it => it.tally.instant_fee)
        + lines.sum(outstanding_fee)
  }

  if standing.lines(book, by, current, today) returns listed {
    line_fees_are_the_rows(book, listed, current)
  }

  if group.all_in(book) returns listed { receipts_are_the_columns(book, listed) }
  fee_rows_are_the_columns(book)
}

// Adds what a group has that its payments' lines don't.
fn Totals.add_group(edit self, group: Group) {
  @instant_fees += group.tally.instant_fee
  if group.deposit.is_confirmed() {
    @differences += group.tally.difference()
    @banked += group.tally.difference() - group.tally.instant_fee
  } else {
    @matched -= group.tally.instant_fee
  }
}

fn Totals.add(edit self, line: Line) {
  amount = line.payment.taking.amount
  if amount >= 0 { @sales += amount } else { @refunds -= amount }
  @fees += line.fee
  match line.standing {
    :cash => @cash += line.net()
    :banked(_) => @banked += line.net()
    :matched(_) => @matched += line.net()
    :pending(_) if amount < 0 => @pending_refunds -= line.net()
    :overdue(_) if amount < 0 => @overdue_refunds -= line.net()
    :pending(_) => @pending += line.net()
    :overdue(_) => @overdue += line.net()
  }
}

pub data Month { month: time.YearMonth, totals: Totals }

// A payment counts in the month that it was taken, and a difference or an instant fee in the month
// of its deposit.
pub fn by_month(lines: [Line], groups: [Group]) -> List<Month> {
  taken = lines.group_by(it => month_of(it.payment.taking.day))
  counted =
    groups.filter(it => it.is_instant() or (it.deposit.is_confirmed() and it.verdict != :exact))
  arrived = counted.group_by(it => month_of(it.deposit.credit.day))
  months = taken.keys() + arrived.keys().filter(it => not taken.has(it))
  months.sorted_by(it => (it.year, it.month)).map(month => {
    Month { month, totals: add_up(taken.get(month) else [], arrived.get(month) else []) }
  })
}

fn month_of(day: Day) -> time.YearMonth { days.date_of(day).year_month() }
