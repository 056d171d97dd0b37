// The card sales as the search for a schedule sees them, and the batches that a cutoff makes.
import ./days { Day, Minute }
import ./money { Amount, Cents }
import ./rate_search
import ./schedule { Cutoff }

pub data Sale { day: Day, minute: Minute?, amount: Amount, net: Cents, extras: List<Cents> }

// They're in the order that they were taken. `slack` is the most that other rates could change any
// group's fees by.
pub type Sales { pub readonly all: List<Sale>, slack: Cents }

pub fn Sales.new(take all: List<Sale>) -> Sales {
  Sales { slack: rate_search.slack(all.flat_map(it => it.extras)), all }
}

// `start` is the position of its first sale.
pub data Batch { day: Day, start: Int, count: Int, gross: Cents, net: Cents }

// A batch of just one sale.
pub fn Batch.of(day: Day, sales: [Sale], at: Int) -> Batch {
  Batch { day, start: at, count: 1, gross: sales[at].amount, net: sales[at].net }
}

pub fn Batch.end(self) -> Int { @start + @count }

pub fn Batch.plus(self, other: Batch) -> Batch {
  Batch { ..self, count: @count + other.count, gross: @gross + other.gross, net: @net + other.net }
}

pub fn Sales.batches(self, cutoff: Cutoff) -> List<Batch> {
  var found = List<Batch>()
  for at, sale in @all {
    day = schedule.batch_day(sale.day, sale.minute, cutoff)
    single = Batch.of(day, @all, at)
    if found.last()?.day == day {
      found[found.size - 1] = found[found.size - 1].plus(single)
    } else {
      found.push(single)
    }
  }

  found
}

// Whether some batches make an amount to within a cent a payment, with a few at other rates.
pub fn Sales.fits(self, together: [Batch], amount: Cents) -> Bool {
  (gap, count) = (together.sum(it => it.net) - amount, together.sum(it => it.count))
  if gap.abs() <= count { return true }
  if gap.abs() > count + @slack { return false }
  extras = together.flat_map(batch => @all[batch.start..batch.end()].map(it => it.extras))
  rate_search.has_way(extras, gap - count, gap + count)
}

// Batches that are due on the same day may come as one deposit or as several.
pub fn Sales.explains(self, due: [Batch], amount: Cents) -> Bool {
  @fits(due, amount) or (due.size > 1 and due.any(it => @fits([it], amount)))
}

// The amounts that were deposited on each day.
pub type Deposited = Map<Day, List<Cents>>
