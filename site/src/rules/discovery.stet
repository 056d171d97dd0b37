// Tries every cutoff, delay and rhythm against the deposits, to find the processor's schedule.
import ./book { Book }
import ./days { Day, Minute, minutes_per_day }
import ./money { Amount, Cents }
import ./rates { Rates }
import ./schedule { Cutoff, Rhythm, Schedule }

// Processors close their day on a quarter of an hour.
pub const cutoff_step = 15

// The latest deposits are enough to go on, and they keep the search quick in a book of many years.
const max_deposits = 40

// No schedule takes longer than this to pay.
const longest_wait = 12

data Sale { day: Day, minute: Minute?, amount: Amount, net: Cents }

// The part of a book that the search looks at. The sales are in the order that they were taken.
pub type Evidence { sales: List<Sale>, deposits: Map<Day, List<Cents>>, pub readonly size: Int }

pub fn Evidence.new(book: Book, current: Rates) -> Evidence {
  payments = book.card_payments()
  first = payments.first()?.taking.day else 0
  last = payments.last()?.taking.day else 0
  in_reach = book.deposits_by_day().filter(it => {
    it.status != :set_aside and first <= it.credit.day <= last + longest_wait
  })

  latest = in_reach.last_items(max_deposits)

  var deposits = Map<Day, List<Cents>>()
  for deposit in latest {
    deposits.get_or_insert(deposit.credit.day, []).push(deposit.credit.amount)
  }

  since = (latest.first()?.credit.day else last) - longest_wait
  sales = payments.filter(it => it.taking.day >= since).map(payment => {
    taking = payment.taking
    net = taking.amount - book.charge(payment, current).on(taking.amount)
    Sale { day: taking.day, minute: taking.minute, amount: taking.amount, net }
  })

  Evidence { sales, deposits, size: latest.size }
}

// One schedule, and how well it did. `fits` counts the deposits that it explains to within a cent
// for each payment, since the way that fees are rounded isn't known yet. A near miss is one that
// some other fee would explain.
pub data Trial { schedule: Schedule, fits: Int, near_misses: Int }

// A near miss counts too, so that the schedule shows through a wrong fee. Among thousands of
// schedules, one deposit will often fit by luck, so the first fit counts for little more.
fn Trial.points(self) -> Int { 2 * @near_misses + 3 * @fits + 5 * max(@fits - 1, 0) }

data Batch { day: Day, count: Int, gross: Cents, net: Cents }

fn Batch.plus(self, other: Batch) -> Batch {
  Batch { ..self, count: @count + other.count, gross: @gross + other.gross, net: @net + other.net }
}

// Whether some believable fee would turn these takings into this deposit.
pub fn is_plausible(gross: Cents, count: Int, deposited: Cents) -> Bool {
  gross * 94 / 100 - 30 * count <= deposited <= gross
}

fn batches(sales: [Sale], cutoff: Cutoff) -> List<Batch> {
  var found = List<Batch>()
  for sale in sales {
    day = schedule.batch_day(sale.day, sale.minute, cutoff)
    single = Batch { day, count: 1, gross: sale.amount, net: sale.net }
    if found.last()?.day == day {
      found[found.size - 1] = found[found.size - 1].plus(single)
    } else {
      found.push(single)
    }
  }

  found
}

fn try_schedule(evidence: Evidence, all_batches: [Batch], tried: Schedule) -> Trial {
  var trial = Trial { schedule: tried, fits: 0, near_misses: 0 }
  for due in all_batches.chunks_by(batch => tried.payday(batch.day)) {
    amounts = evidence.deposits.get(tried.payday(due[0].day)) else continue

    // Batches that are due on the same day may come as one deposit or as several.
    var together = due[0]
    for batch in due[1..] { together = together.plus(batch) }
    for amount in amounts {
      if together.fits(amount) or due.any(it => it.fits(amount)) {
        trial.fits += 1
      } else if together.might_fit(amount) or due.any(it => it.might_fit(amount)) {
        trial.near_misses += 1
      }
    }
  }

  trial
}

fn Batch.fits(self, amount: Cents) -> Bool { (@net - amount).abs() <= @count }

fn Batch.might_fit(self, amount: Cents) -> Bool { is_plausible(@gross, @count, amount) }

// Every schedule's trial, in order of cutoff.
pub fn try_all(evidence: Evidence) -> List<Trial> {
  var trials = List<Trial>(), row = List<Trial>(), previous = List<Batch>()
  for cutoff in cutoff_step..=minutes_per_day by cutoff_step {
    // Moving the cutoff changes nothing unless it passes a payment.
    current = batches(evidence.sales, cutoff)
    if row.is_empty() or current != previous {
      row = timings(cutoff).map(it => try_schedule(evidence, current, it))
    }

    for trial in row {
      trials.push(Trial { ..trial, schedule: Schedule { ..trial.schedule, cutoff } })
    }

    previous = current
  }

  trials
}

fn timings(cutoff: Cutoff) -> List<Schedule> {
  var all = List<Schedule>()
  for rhythm in Rhythm.all {
    for delay in 0..=schedule.max_delay { all.push(Schedule { cutoff, delay, rhythm }) }
  }

  all
}

// The best trial, unless nothing fitted at all. A tie goes to the most ordinary schedule.
pub fn best(trials: [Trial]) -> Trial? {
  winner = try trials.max_by(trial => {
    Schedule { cutoff, delay, rhythm } = trial.schedule
    is_midnight = cutoff == minutes_per_day
    roundness = (cutoff % 60 == 0, cutoff % 30 == 0)
    (trial.points(), is_midnight, -Int(rhythm), roundness, -delay, Int(cutoff))
  })

  if winner.points() > 0 { winner } else { none }
}

// The earliest and latest cutoffs around a trial's own that do just as well.
pub fn cutoff_range(trials: [Trial], chosen: Trial) -> (Cutoff, Cutoff) {
  cutoff = chosen.schedule.cutoff
  alike = trials.filter(it => Schedule { ..it.schedule, cutoff } == chosen.schedule)
  for run in alike.chunks_by(it => it.points()) {
    (first, last) = (run[0].schedule.cutoff, run[run.size - 1].schedule.cutoff)
    if first <= cutoff <= last { return (first, last) }
  }

  (cutoff, cutoff)
}
