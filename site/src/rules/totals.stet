// Her income, and where it is.
import time
import ./days { Day }
import ./group { Group }
import ./money { Cents }
import ./standing { Line }

pub data Totals {
  sales: Cents = 0,
  refunds: Cents = 0,
  fees: Cents = 0,
  // What confirmed deposits brought beyond their payments, or fell short by.
  differences: Cents = 0,
  cash: Cents = 0,
  banked: Cents = 0,
  matched: Cents = 0,
  pending: Cents = 0,
  overdue: Cents = 0,
}

pub fn Totals.income(self) -> Cents { @sales - @refunds - @fees + @differences }

pub fn Totals.outstanding(self) -> Cents { @pending + @overdue }

pub fn add_up(lines: [Line], groups: [Group]) -> Totals {
  claim result.sales == lines.sum(it => max(Int(it.payment.taking.amount), 0))
  claim result.refunds == lines.sum(it => max(-Int(it.payment.taking.amount), 0))
  claim result.fees == lines.sum(it => it.fee)
  claim result.cash == lines.sum(it => if it.standing == :cash { it.net() } else { 0 })
  claim result.matched == lines.sum(it => if it.standing is :matched(_) { it.net() } else { 0 })
  claim result.pending == lines.sum(it => if it.standing is :pending(_) { it.net() } else { 0 })
  claim result.overdue == lines.sum(it => if it.standing is :overdue(_) { it.net() } else { 0 })

  // Every cent of income is in just one place.
  claim result.sales - result.refunds - result.fees + result.differences
    == result.cash + result.banked + result.matched + result.pending + result.overdue

  differences = groups.filter(it => it.deposit.is_confirmed()).sum(it => it.tally.difference())
  var totals = Totals { differences, banked: differences }
  for line in lines { totals.add(line) }
  totals
}

fn Totals.add(edit self, line: Line) {
  amount = line.payment.taking.amount
  if amount >= 0 { @sales += amount } else { @refunds -= amount }
  @fees += line.fee
  match line.standing {
    :cash => @cash += line.net()
    :banked(_) => @banked += line.net()
    :matched(_) => @matched += line.net()
    :pending(_) => @pending += line.net()
    :overdue(_) => @overdue += line.net()
  }
}

pub data Month { month: time.YearMonth, totals: Totals }

// A payment counts in the month that it was taken, and a difference in the month of its deposit.
pub fn by_month(lines: [Line], groups: [Group]) -> List<Month> {
  taken = lines.group_by(it => month_of(it.payment.taking.day))
  confirmed = groups.filter(it => it.deposit.is_confirmed() and it.verdict != :exact)
  arrived = confirmed.group_by(it => month_of(it.deposit.credit.day))
  months = taken.keys() + arrived.keys().filter(it => not taken.has(it))
  months.sorted_by(it => (it.year, it.month)).map(month => {
    Month { month, totals: add_up(taken.get(month) else [], arrived.get(month) else []) }
  })
}

fn month_of(day: Day) -> time.YearMonth { days.date_of(day).year_month() }
