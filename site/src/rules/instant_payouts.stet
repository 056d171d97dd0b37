// Instant payouts follow no schedule, so they and their sales are taken out before one is tried.
import ./batches { Batch, Deposited, Sale, Sales }
import ./days { Day }
import ./fee { Rate }
import ./money { Cents }
import ./schedule { Schedule }

// A deposit that may be an instant payout. Each run of sales that would make it has an entry, from
// the position of its start to that of its end.
pub type Instant { day: Day, amount: Cents, runs: Map<Int, Int> }

// This is none if no run that began on `since` or later would make the deposit. The runs don't
// depend on the schedule, which only says where one may start.
pub fn possible(sales: Sales, since: Day, day: Day, amount: Cents, rate: Rate) -> Instant? {
  worth = fee.before_instant_fee(rate, amount).0
  limit = sales.all.partition_point(it => it.day <= day)
  var runs = Map<Int, Int>()
  for start in sales.all.partition_point(it => it.day < since)..limit {
    var run = Batch { day, start, count: 0, gross: 0, net: 0 }
    for at in start..limit {
      run = run.plus(Batch.of(day, sales.all, at))
      if sales.fits([run], worth) {
        runs[start] = at + 1
        break
      }
    }
  }

  if runs.is_empty() { none } else { Instant { day, amount, runs } }
}

// What's left to be paid as usual, and how many instant payouts were taken out.
pub data Rest { batches: List<Batch>, deposits: Deposited, paid_at_once: Int }

// Takes out those that are instant payouts under a schedule. One may start where another of its
// day ended.
pub fn take_out(
  instants: [Instant],
  sales: Sales,
  all_batches: [Batch],
  deposits: Deposited,
  tried: Schedule,
) -> Rest {
  var rest = Rest { batches: all_batches, deposits, paid_at_once: 0 }
  for same_day in instants.chunks_by(it => it.day) {
    var waiting = same_day.list()
    while first_instant(waiting, sales, rest, tried) is some((at, start)) {
      payout = waiting.remove(at)
      end = payout.runs[start]
      rest.batches = rest.batches.filter_map(it => unpaid_part(it, start, end, sales.all))
      edit amounts = rest.deposits[payout.day]
      amounts.remove(amounts.find(payout.amount) else panic("each payout is one of the deposits"))
      rest.paid_at_once += 1
    }
  }

  rest
}

// Which of one day's deposits is an instant payout under this schedule, and where its run starts.
// That's at the first unpaid sale that's due on its day, or the first that's due later.
fn first_instant(waiting: [Instant], sales: Sales, rest: Rest, tried: Schedule) -> (Int, Int)? {
  day = try waiting.first()?.day
  coming = rest.batches[rest.batches.partition_point(it => tried.payday(it.day) < day)..]
  on_its_day = coming[..coming.partition_point(it => tried.payday(it.day) == day)]

  // No run starts in a batch that's due after the next day's.
  last_due = tried.payday(day + 1)
  in_reach = coming[..coming.partition_point(it => tried.payday(it.day) <= last_due)]
  for due in in_reach.chunks_by(it => tried.payday(it.day)) {
    amounts = rest.deposits.get(tried.payday(due[0].day)) else []
    if amounts.any(it => sales.fits(due, it)) { continue }
    unpaid = due.first_where(batch => not amounts.any(it => sales.fits([batch], it))) else continue
    found = waiting.find_where(
      it => it.runs.has(unpaid.start) and not sales.explains(on_its_day, it.amount)
    )
    if found is some(at) { return (at, unpaid.start) }
    if tried.payday(due[0].day) > day { break }
  }

  none
}

// What's left of a batch once the sales from `start` to `end` have been paid.
fn unpaid_part(batch: Batch, start: Int, end: Int, sales: [Sale]) -> Batch? {
  if not start <= batch.start < end { return batch }
  if batch.end() <= end { return none }
  unpaid = sales[end..batch.end()]
  Batch {
    day: batch.day,
    start: end,
    count: unpaid.size,
    gross: unpaid.sum(it => Int(it.amount)),
    net: unpaid.sum(it => it.net),
  }
}
