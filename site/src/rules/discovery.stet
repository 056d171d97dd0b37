// Tries every cutoff, delay and rhythm against the deposits, to find the processor's schedule.
import ./book { Book }
import ./days { Day, Minute, minutes_per_day }
import ./fee { Rate }
import ./money { Amount, Cents }
import ./rate_search
import ./rates { Rates }
import ./schedule { Cutoff, Rhythm, Schedule }

// Processors close their day on a quarter of an hour.
pub const cutoff_step = 15

// The latest deposits are enough to go on, and they keep the search quick in a book of many years.
const max_deposits = 40

// No schedule takes longer than this to pay.
const longest_wait = 12

data Sale { day: Day, minute: Minute?, amount: Amount, net: Cents, extras: List<Cents> }

// A deposit that may be an instant payout. Each run of sales that would make it has an entry, from
// the position of its start to that of its end.
data Instant { day: Day, amount: Cents, runs: Map<Int, Int> }

// The part of a book that the search looks at. The sales are in the order that they were taken.
pub type Evidence {
  sales: List<Sale>,
  deposits: Map<Day, List<Cents>>,
  instants: List<Instant>,
  // The most that other rates could change any group's fees by.
  slack: Cents,
  pub readonly size: Int,
}

pub fn Evidence.new(book: Book, current: Rates) -> Evidence {
  // An instant payout that she has confirmed says nothing about the schedule.
  payments = book.card_payments().filter(it => not book.was_instant(it))
  first = payments.first()?.taking.day else 0
  last = payments.last()?.taking.day else 0
  in_reach = book.deposits_by_day().filter(it => {
    it.status != :set_aside
      and it.terms()?.instant is none
      and first <= it.credit.day <= last + longest_wait
  })

  latest = in_reach.last_items(max_deposits)

  var deposits = Map<Day, List<Cents>>()
  for deposit in latest {
    deposits.get_or_insert(deposit.credit.day, []).push(deposit.credit.amount)
  }

  since = (latest.first()?.credit.day else last) - longest_wait
  sales = payments.filter(it => it.taking.day >= since).map(payment => {
    taking = payment.taking
    net = taking.amount - book.charge(payment, current).on(taking.amount)
    extras = if payment.deposit is none { rate_search.extras(payment, current) } else { [] }
    Sale { day: taking.day, minute: taking.minute, amount: taking.amount, net, extras }
  })

  slack = rate_search.slack(sales.flat_map(it => it.extras))
  var evidence = Evidence { sales, deposits, instants: [], slack, size: latest.size }
  rate = current.instant else return evidence
  for deposit in latest.filter(it => it.status == :open) {
    (day, amount) = (deposit.credit.day, deposit.credit.amount)
    runs = evidence.instant_runs(day, amount, rate)
    if not runs.is_empty() { evidence.instants.push(Instant { day, amount, runs }) }
  }

  evidence
}

// These don't depend on the schedule, which only says where a run may start.
fn Evidence.instant_runs(self, day: Day, amount: Cents, rate: Rate) -> Map<Int, Int> {
  worth = fee.before_instant_fee(rate, amount).0
  limit = @sales.partition_point(it => it.day <= day)
  var runs = Map<Int, Int>()
  for start in @sales.partition_point(it => it.day < day - longest_wait)..limit {
    var run = Batch { day, start, count: 0, gross: 0, net: 0 }
    for at in start..limit {
      run = run.plus(Batch.of(day, @sales, at))
      if @fits([run], worth) {
        runs[start] = at + 1
        break
      }
    }
  }

  runs
}

// Whether some batches make an amount to within a cent a payment, with a few at other rates.
fn Evidence.fits(self, together: [Batch], amount: Cents) -> Bool {
  (gap, count) = (together.sum(it => it.net) - amount, together.sum(it => it.count))
  if gap.abs() <= count { return true }
  if gap.abs() > count + @slack { return false }
  extras = together.flat_map(batch => @sales[batch.start..batch.end()].map(it => it.extras))
  rate_search.has_way(extras, gap - count, gap + count)
}

// One schedule, and how well it did. `fits` counts the deposits that it explains to within a cent
// for each payment, since the way that fees are rounded isn't known yet. A near miss is one that
// some other fee would explain.
pub data Trial { schedule: Schedule, fits: Int, near_misses: Int }

// A near miss counts too, so that the schedule shows through a wrong fee. Among thousands of
// schedules, one deposit will often fit by luck, so the first fit counts for little more.
fn Trial.points(self) -> Int { 2 * @near_misses + 3 * @fits + 5 * max(@fits - 1, 0) }

// With fewer deposits than this to go on, some schedule will fit by luck.
const least_proof = 3

// Whether a schedule has enough behind it to be called found, and not a guess.
pub fn Trial.is_convincing(self, evidence: Evidence) -> Bool {
  @fits >= least_proof and 2 * @fits > evidence.size
}

// `start` is the position of its first sale.
data Batch { day: Day, start: Int, count: Int, gross: Cents, net: Cents }

// A batch of just one sale.
fn Batch.of(day: Day, sales: [Sale], at: Int) -> Batch {
  Batch { day, start: at, count: 1, gross: sales[at].amount, net: sales[at].net }
}

fn Batch.end(self) -> Int { @start + @count }

fn Batch.plus(self, other: Batch) -> Batch {
  Batch { ..self, count: @count + other.count, gross: @gross + other.gross, net: @net + other.net }
}

// Whether some believable fee would turn these takings into this deposit.
pub fn is_plausible(gross: Cents, count: Int, deposited: Cents) -> Bool {
  gross * 94 / 100 - 30 * count <= deposited <= gross
}

fn batches(sales: [Sale], cutoff: Cutoff) -> List<Batch> {
  var found = List<Batch>()
  for at, sale in sales {
    day = schedule.batch_day(sale.day, sale.minute, cutoff)
    single = Batch.of(day, sales, at)
    if found.last()?.day == day {
      found[found.size - 1] = found[found.size - 1].plus(single)
    } else {
      found.push(single)
    }
  }

  found
}

fn try_schedule(evidence: Evidence, all_batches: [Batch], tried: Schedule) -> Trial {
  if evidence.instants.is_empty() {
    return try_ordinary(evidence, all_batches, evidence.deposits, tried)
  }

  // What the instant payouts leave is paid as usual. One may start where another of its day ended.
  var left = all_batches.list(), deposits = copy evidence.deposits, paid_at_once = 0
  for same_day in evidence.instants.chunks_by(it => it.day) {
    var waiting = same_day.list()
    while first_instant(evidence, waiting, left, deposits, tried) is some((at, start)) {
      payout = waiting.remove(at)
      left = left.filter_map(it => it.without(start, payout.runs[start], evidence.sales))
      edit amounts = deposits[payout.day]
      amounts.remove(amounts.find(payout.amount) else panic("each payout is one of the deposits"))
      paid_at_once += 1
    }
  }

  trial = try_ordinary(evidence, left, deposits, tried)
  Trial { ..trial, fits: trial.fits + paid_at_once }
}

// Which of one day's deposits is an instant payout under this schedule, and where its run starts.
// That's at the first unpaid sale that's due on its day, or the first that's due later.
fn first_instant(
  evidence: Evidence,
  waiting: [Instant],
  left: [Batch],
  deposits: Map<Day, List<Cents>>,
  tried: Schedule,
) -> (Int, Int)? {
  day = try waiting.first()?.day
  coming = left[left.partition_point(it => tried.payday(it.day) < day)..]
  on_its_day = coming[..coming.partition_point(it => tried.payday(it.day) == day)]

  // No run starts in a batch that's due after the next day's.
  last_due = tried.payday(day + 1)
  in_reach = coming[..coming.partition_point(it => tried.payday(it.day) <= last_due)]
  for due in in_reach.chunks_by(it => tried.payday(it.day)) {
    amounts = deposits.get(tried.payday(due[0].day)) else []
    if amounts.any(it => evidence.fits(due, it)) { continue }
    unpaid =
      due.first_where(batch => not amounts.any(it => evidence.fits([batch], it))) else continue
    found = waiting.find_where(
      it => it.runs.has(unpaid.start) and not evidence.explains(on_its_day, it.amount)
    )
    if found is some(at) { return (at, unpaid.start) }
    if tried.payday(due[0].day) > day { break }
  }

  none
}

// What's left of a batch once the sales from `start` to `end` have been paid.
fn Batch.without(self, start: Int, end: Int, sales: [Sale]) -> Batch? {
  if not start <= @start < end { return self }
  if @end() <= end { return none }
  rest = sales[end..@end()]
  Batch {
    day: @day,
    start: end,
    count: rest.size,
    gross: rest.sum(it => Int(it.amount)),
    net: rest.sum(it => it.net),
  }
}

// Batches that are due on the same day may come as one deposit or as several.
fn Evidence.explains(self, due: [Batch], amount: Cents) -> Bool {
  @fits(due, amount) or (due.size > 1 and due.any(it => @fits([it], amount)))
}

fn try_ordinary(
  evidence: Evidence,
  all_batches: [Batch],
  deposits: Map<Day, List<Cents>>,
  tried: Schedule,
) -> Trial {
  var trial = Trial { schedule: tried, fits: 0, near_misses: 0 }
  for due in all_batches.chunks_by(batch => tried.payday(batch.day)) {
    amounts = deposits.get(tried.payday(due[0].day)) else continue
    var together = due[0]
    for batch in due[1..] { together = together.plus(batch) }
    for amount in amounts {
      if evidence.explains(due, amount) {
        trial.fits += 1
      } else if together.might_fit(amount) or due.any(it => it.might_fit(amount)) {
        trial.near_misses += 1
      }
    }
  }

  trial
}

fn Batch.might_fit(self, amount: Cents) -> Bool { is_plausible(@gross, @count, amount) }

// Every schedule's trial, in order of cutoff.
pub fn try_all(evidence: Evidence) -> List<Trial> {
  var trials = List<Trial>(), row = List<Trial>(), previous = List<Batch>()
  for cutoff in cutoff_step..=minutes_per_day by cutoff_step {
    // Moving the cutoff changes nothing unless it passes a payment.
    current = batches(evidence.sales, cutoff)
    if row.is_empty() or current != previous {
      row = timings(cutoff).map(it => try_schedule(evidence, current, it))
    }

    for trial in row {
      trials.push(Trial { ..trial, schedule: Schedule { ..trial.schedule, cutoff } })
    }

    previous = current
  }

  trials
}

fn timings(cutoff: Cutoff) -> List<Schedule> {
  var all = List<Schedule>()
  for rhythm in Rhythm.all {
    for delay in 0..=schedule.max_delay { all.push(Schedule { cutoff, delay, rhythm }) }
  }

  all
}

// The best trial, unless nothing fitted at all. A tie goes to the most ordinary schedule.
pub fn best(trials: [Trial]) -> Trial? {
  winner = try trials.max_by(trial => {
    Schedule { cutoff, delay, rhythm } = trial.schedule
    is_midnight = cutoff == minutes_per_day
    roundness = (cutoff % 60 == 0, cutoff % 30 == 0)
    (trial.points(), is_midnight, -Int(rhythm), roundness, -delay, Int(cutoff))
  })

  if winner.points() > 0 { winner } else { none }
}

// The earliest and latest cutoffs around a trial's own that do just as well.
pub fn cutoff_range(trials: [Trial], chosen: Trial) -> (Cutoff, Cutoff) {
  cutoff = chosen.schedule.cutoff
  alike = trials.filter(it => Schedule { ..it.schedule, cutoff } == chosen.schedule)
  for run in alike.chunks_by(it => it.points()) {
    (first, last) = (run[0].schedule.cutoff, run[run.size - 1].schedule.cutoff)
    if first <= cutoff <= last { return (first, last) }
  }

  (cutoff, cutoff)
}
