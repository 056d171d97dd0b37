// A pretend salon and card processor, for finding out whether the searches recover the truth.
import random
import ./days { Day }
import ./fee { Fee }
import ./fixtures { monday }
import ./records { Credit, Taking }
import ./schedule { Schedule }

const prices: [Int] = [3_500, 4_500, 6_500, 6_500, 8_000, 9_500, 12_000, 16_500]

// Four to seven appointments on each day but Sunday, most of them with a tip.
pub fn busy_weeks(seed: Int, weeks: Int) -> List<Taking> {
  var rng = random.new(seed), takings = List<Taking>()
  for day in monday..monday + 7 * weeks {
    if days.weekday(day) == 6 { continue }
    var minute = 9 * 60
    for _ in 0..4 + rng.below(4) {
      minute += 45 + rng.below(75)
      amount = prices[rng.below(prices.size)] + rng.below(5) * 500 + rng.below(3) * 100
      client = "Client {takings.size}"
      takings.push(Taking { day, minute, client, service: "", amount, tender: :card })
    }
  }

  takings
}

// One deposit for each day on which anything is paid.
pub fn pay_out(takings: [Taking], fee: Fee, paid_on: fn(Taking) -> Day?) -> List<Credit> {
  var sums = Map<Day, Int>()
  for taking in takings {
    day = paid_on(taking) else continue
    sums.get_or_insert(day, 0) += fee.net(taking.amount)
  }

  sums.map((day, amount) => Credit { day, amount, memo: "" }).sorted_by(it => it.day)
}

pub fn pay_on_time(takings: [Taking], fee: Fee, by: Schedule) -> List<Credit> {
  pay_out(takings, fee, it => it.due(by))
}

// What a processor pays if it charges 3.5% + $0.15 on one sale in seven, but no more than three of
// those due on a day. On each day that `cashes_out`, she has the first two of its batch paid at
// once, for 1.75%.
pub fn pay_with_extras(
  takings: [Taking],
  fee: Fee,
  by: Schedule,
  cashes_out: fn(Day) -> Bool,
) -> List<Credit> {
  var sums = Map<(Day, Bool), Int>(), on_file = Map<Day, Int>()
  for at, taking in takings {
    (batch, due) = (taking.batch_day(by), taking.due(by))
    is_on_file = at % 7 == 3 and (on_file.get(due) else 0) < 3
    if is_on_file { on_file.increment(due) }
    charged = if is_on_file { Fee { ..fee, rate: 350, fixed: 15 } } else { fee }
    is_instant = cashes_out(batch) and takings[..at].count(it => it.batch_day(by) == batch) < 2
    sums.get_or_insert((if is_instant { batch } else { due }, is_instant), 0) += charged.net(
      taking.amount
    )
  }

  credits = sums.map(((day, is_instant), sum) => {
    instant_fee = if is_instant { (sum * 7 + 200) / 400 } else { 0 }
    Credit { day, amount: sum - instant_fee, memo: if is_instant { "instant" } else { "" } }
  })

  credits.sorted_by(it => it.day)
}
