// Works out the fee's small print from the deposits, and the fee itself where hers doesn't fit.
import ./book { Book }
import ./discovery
import ./fee { Fee, Rate, Refunding, Rounding }
import ./money { Amount, Cents }
import ./records { Deposit }
import ./schedule { Schedule }

const max_fixed_part = 50

// With two numbers to choose, one or two deposits could be made to fit by luck.
const least_proof = 3

// A deposit, and payments that the schedule says may be behind it.
data Pairing { amounts: List<Amount>, deposited: Cents }

fn pairings(book: Book, by: Schedule, deposits: [Deposit]) -> List<Pairing> {
  due_on = book.card_payments().map(it => it.taking).group_by(it => it.due(by))
  var found = List<Pairing>()
  for deposit in deposits {
    due = due_on.get(deposit.credit.day) else continue
    for takings in [due[..]].list() + due.chunks_by(it => it.batch_day(by)) {
      amounts = takings.map(it => it.amount)
      if discovery.is_plausible(amounts.sum(it => Int(it)), amounts.size, deposit.credit.amount) {
        found.push(Pairing { amounts, deposited: deposit.credit.amount })
        break
      }
    }
  }

  found
}

fn count_exact(pairs: [Pairing], fee: Fee) -> Int {
  pairs.count(pair => pair.amounts.sum(it => fee.net(it)) == pair.deposited)
}

fn best_small_print(pairs: [Pairing], entered: Fee) -> Fee {
  var best = Fee { rate: entered.rate, fixed: entered.fixed }
  for rounding in Rounding.all {
    for refunding in Refunding.all {
      other = Fee { ..best, rounding, refunding }
      if count_exact(pairs, other) > count_exact(pairs, best) { best = other }
    }
  }

  best
}

// The fee that she entered, with the rounding and the treatment of refunds that fit best.
pub fn with_small_print(book: Book, by: Schedule, entered: Fee) -> Fee {
  claim result.rate == entered.rate and result.fixed == entered.fixed

  deposits = book.deposits_by_day().filter(it => it.status != :set_aside)
  best_small_print(pairings(book, by, deposits), entered)
}

// The fees that the deposits imply most often. Each fixed part leaves just one possible rate.
fn likely_fees(pairs: [Pairing]) -> List<Fee> {
  var votes = Map<Fee, Int>()
  for pair in pairs {
    sales = pair.amounts.filter(it => it > 0)
    (sold, kept) = (sales.sum(it => Int(it)), pair.amounts.sum(it => Int(it)) - pair.deposited)
    for fixed in 0..=max_fixed_part {
      percent_part = kept - fixed * sales.size
      rate = Rate.of((percent_part * 10_000 + sold / 2).floor_div(sold)) else continue
      votes.increment(Fee { rate, fixed })
    }
  }

  votes.keys().sorted_by(it => -votes[it]).first_items(10).list()
}

pub data Hint { fee: Fee, exact: Int }

// A fee that makes far more of the open deposits exact than the current one does.
pub fn better_fee(book: Book, by: Schedule, current: Fee) -> Hint? {
  pairs = pairings(book, by, book.deposits_by_day().filter(it => it.status == :open))
  exact_now = count_exact(pairs, current)
  if exact_now * 2 >= pairs.size { return none }

  candidates = likely_fees(pairs).map(it => best_small_print(pairs, it))
  fee = try candidates.max_by(it => count_exact(pairs, it))
  exact = count_exact(pairs, fee)
  if exact >= least_proof and exact > 2 * exact_now { Hint { fee, exact } } else { none }
}
