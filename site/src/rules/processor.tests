// A pretend salon and card processor, for finding out whether the searches recover the truth.
import random
import ./days { Day }
import ./fee { Fee }
import ./fixtures { monday }
import ./records { Credit, Taking }
import ./schedule { Schedule }

const prices: [Int] = [3_500, 4_500, 6_500, 6_500, 8_000, 9_500, 12_000, 16_500]

// Four to seven appointments on each day but Sunday, most of them with a tip.
pub fn busy_weeks(seed: Int, weeks: Int) -> List<Taking> {
  var rng = random.new(seed), takings = List<Taking>()
  for day in monday..monday + 7 * weeks {
    if days.weekday(day) == 6 { continue }
    var minute = 9 * 60
    for _ in 0..4 + rng.below(4) {
      minute += 45 + rng.below(75)
      amount = prices[rng.below(prices.size)] + rng.below(5) * 500 + rng.below(3) * 100
      client = "Client {takings.size}"
      takings.push(Taking { day, minute, client, service: "", amount, tender: :card })
    }
  }

  takings
}

// One deposit for each day on which anything is paid.
pub fn pay_out(takings: [Taking], fee: Fee, paid_on: fn(Taking) -> Day?) -> List<Credit> {
  var sums = Map<Day, Int>()
  for taking in takings {
    day = paid_on(taking) else continue
    sums.get_or_insert(day, 0) += fee.net(taking.amount)
  }

  sums.map((day, amount) => Credit { day, amount, memo: "" }).sorted_by(it => it.day)
}

pub fn pay_on_time(takings: [Taking], fee: Fee, by: Schedule) -> List<Credit> {
  pay_out(takings, fee, it => it.due(by))
}
