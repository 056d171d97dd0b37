// Tries every cutoff, delay and rhythm against the deposits, to find the processor's schedule.
import ./batches { Batch, Deposited, Sale, Sales }
import ./book { Book }
import ./days { minutes_per_day }
import ./instant_payouts { Instant }
import ./money { Cents }
import ./rate_search
import ./rates { Rates }
import ./schedule { Cutoff, Rhythm, Schedule }

// Processors close their day on a quarter of an hour.
pub const cutoff_step = 15

// The latest deposits are enough to go on, and they keep the search quick in a book of many years.
const max_deposits = 40

// No schedule takes longer than this to pay.
const longest_wait = 12

// The part of a book that the search looks at. `size` counts its deposits.
pub type Evidence {
  sales: Sales,
  deposits: Deposited,
  instants: List<Instant>,
  pub readonly size: Int,
}

pub fn Evidence.new(book: Book, current: Rates) -> Evidence {
  // An instant payout that she has confirmed says nothing about the schedule.
  payments = book.card_payments().filter(it => not book.was_instant(it))
  first = payments.first()?.taking.day else 0
  last = payments.last()?.taking.day else 0
  in_reach = book.deposits_by_day().filter(it => {
    it.status != :set_aside
      and it.terms()?.instant is none
      and first <= it.credit.day <= last + longest_wait
  })

  latest = in_reach.last_items(max_deposits)

  var deposits = Deposited()
  for deposit in latest {
    deposits.get_or_insert(deposit.credit.day, []).push(deposit.credit.amount)
  }

  since = (latest.first()?.credit.day else last) - longest_wait
  recent = payments.filter(it => it.taking.day >= since).map(payment => {
    taking = payment.taking
    net = taking.amount - book.charge(payment, current).on(taking.amount)
    extras = if payment.deposit is none { rate_search.extras(payment, current) } else { [] }
    Sale { day: taking.day, minute: taking.minute, amount: taking.amount, net, extras }
  })

  sales = Sales(recent)
  instants = latest.filter(it => it.status == :open).filter_map(deposit => {
    (day, amount) = (deposit.credit.day, deposit.credit.amount)
    instant_payouts.possible(sales, day - longest_wait, day, amount, try current.instant)
  })

  Evidence { sales, deposits, instants, size: latest.size }
}

// One schedule, and how well it did. `fits` counts the deposits that it explains to within a cent
// for each payment, since the way that fees are rounded isn't known yet. A near miss is one that
// some other fee would explain.
pub data Trial { schedule: Schedule, fits: Int, near_misses: Int }

// A near miss counts too, so that the schedule shows through a wrong fee. Among thousands of
// schedules, one deposit will often fit by luck, so the first fit counts for little more.
fn Trial.points(self) -> Int { 2 * @near_misses + 3 * @fits + 5 * max(@fits - 1, 0) }

// With fewer deposits than this to go on, some schedule will fit by luck.
const least_proof = 3

// Whether a schedule has enough behind it to be called found, and not a guess.
pub fn Trial.is_convincing(self, evidence: Evidence) -> Bool {
  @fits >= least_proof and 2 * @fits > evidence.size
}

// The dearest fee that's believed is 6% + $0.30. That leaves room above what processors charge,
// even for a card that's keyed in. Any dearer, and a batch would pass for a smaller one's deposit
// more often.
const dearest_percent = 6
const dearest_fixed_part = 30

// Whether some believable fee would turn these takings into this deposit.
pub fn is_plausible(gross: Cents, count: Int, deposited: Cents) -> Bool {
  gross * (100 - dearest_percent) / 100 - dearest_fixed_part * count <= deposited <= gross
}

fn try_schedule(evidence: Evidence, all_batches: [Batch], tried: Schedule) -> Trial {
  Evidence { sales, deposits, instants, .. } = evidence
  if instants.is_empty() { return try_ordinary(sales, all_batches, deposits, tried) }
  rest = instant_payouts.take_out(instants, sales, all_batches, deposits, tried)
  trial = try_ordinary(sales, rest.batches, rest.deposits, tried)
  Trial { ..trial, fits: trial.fits + rest.paid_at_once }
}

fn try_ordinary(sales: Sales, all_batches: [Batch], deposits: Deposited, tried: Schedule) -> Trial {
  var trial = Trial { schedule: tried, fits: 0, near_misses: 0 }
  for due in all_batches.chunks_by(batch => tried.payday(batch.day)) {
    amounts = deposits.get(tried.payday(due[0].day)) else continue
    var together = due[0]
    for batch in due[1..] { together = together.plus(batch) }
    for amount in amounts {
      if sales.explains(due, amount) {
        trial.fits += 1
      } else if might_fit(together, amount) or due.any(it => might_fit(it, amount)) {
        trial.near_misses += 1
      }
    }
  }

  trial
}

fn might_fit(batch: Batch, amount: Cents) -> Bool { is_plausible(batch.gross, batch.count, amount) }

// Every schedule's trial, in order of cutoff.
pub fn try_all(evidence: Evidence) -> List<Trial> {
  var trials = List<Trial>(), row = List<Trial>(), previous = List<Batch>()
  for cutoff in cutoff_step..=minutes_per_day by cutoff_step {
    // Moving the cutoff changes nothing unless it passes a payment.
    current = evidence.sales.batches(cutoff)
    if row.is_empty() or current != previous {
      row = timings(cutoff).map(it => try_schedule(evidence, current, it))
    }

    for trial in row {
      trials.push(Trial { ..trial, schedule: Schedule { ..trial.schedule, cutoff } })
    }

    previous = current
  }

  trials
}

fn timings(cutoff: Cutoff) -> List<Schedule> {
  var all = List<Schedule>()
  for rhythm in Rhythm.all {
    for delay in 0..=schedule.max_delay { all.push(Schedule { cutoff, delay, rhythm }) }
  }

  all
}

// The best trial, unless nothing fitted at all. A tie goes to the most ordinary schedule.
pub fn best(trials: [Trial]) -> Trial? {
  winner = try trials.max_by(trial => {
    Schedule { cutoff, delay, rhythm } = trial.schedule
    is_midnight = cutoff == minutes_per_day
    roundness = (cutoff % 60 == 0, cutoff % 30 == 0)
    (trial.points(), is_midnight, -Int(rhythm), roundness, -delay, Int(cutoff))
  })

  if winner.points() > 0 { winner } else { none }
}

// The earliest and latest cutoffs around a trial's own that do just as well.
pub fn cutoff_range(trials: [Trial], chosen: Trial) -> (Cutoff, Cutoff) {
  cutoff = chosen.schedule.cutoff
  alike = trials.filter(it => Schedule { ..it.schedule, cutoff } == chosen.schedule)
  for run in alike.chunks_by(it => it.points()) {
    (first, last) = (run[0].schedule.cutoff, run[run.size - 1].schedule.cutoff)
    if first <= cutoff <= last { return (first, last) }
  }

  (cutoff, cutoff)
}
