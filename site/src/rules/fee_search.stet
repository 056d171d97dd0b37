// Works out the fee's small print from the deposits, and the fee itself where hers doesn't fit.
import ./book { Book }
import ./discovery
import ./fee { Fee, Rate, Refunding, Rounding }
import ./matcher
import ./money { Cents }
import ./rate_search
import ./rates { Rates }
import ./records { Deposit, Payment }
import ./schedule { Schedule }

const max_fixed_part = 50

// With two numbers to choose, one or two deposits could be made to fit by luck.
const least_proof = 3

// A deposit, and payments that the schedule says may be behind it, or those of an instant payout.
data Pairing { payments: List<Payment>, deposited: Cents, instant: Rate? = none }

fn pairings(book: Book, by: Schedule, deposits: [Deposit]) -> List<Pairing> {
  payments = book.card_payments()
  paid_at_once = payments.filter(it => book.was_instant(it)).group_by(it => it.deposit)
  due_on = payments.filter(it => not book.was_instant(it)).group_by(it => it.taking.due(by))
  var found = List<Pairing>()
  for deposit in deposits {
    deposited = deposit.credit.amount
    if paid_at_once.get(deposit.id) is some(run) {
      found.push(Pairing { payments: run, deposited, instant: deposit.terms()?.instant })
      continue
    }

    due = due_on.get(deposit.credit.day) else continue
    for batch in [due[..]].list() + due.chunks_by(it => it.taking.batch_day(by)) {
      if discovery.is_plausible(batch.sum(it => Int(it.taking.amount)), batch.size, deposited) {
        found.push(Pairing { payments: batch, deposited })
        break
      }
    }
  }

  found
}

// How many sales have to be at other rates to make it exact. It's none if no few would.
fn Pairing.switches(self, tried: Rates) -> Int? {
  (least, most) = fee.before_instant_fee(@instant, @deposited)
  net = @payments.sum(it => tried.net(it))
  if least <= net <= most { return 0 }
  if tried.others.is_empty() { return none }
  extras = @payments.map(it => rate_search.extras(it, tried))
  rate_search.ways(extras, net - most, net - least).first()?.size
}

fn count_exact(pairs: [Pairing], tried: Rates) -> Int {
  pairs.count(it => it.switches(tried) is not none)
}

// More deposits that are exact is better, and then fewer sales at other rates.
fn score(pairs: [Pairing], tried: Rates) -> (Int, Int) {
  exact = pairs.filter_map(it => it.switches(tried))
  (exact.size, -exact.sum())
}

fn best_small_print(entered: Rates, score_of: fn(Rates) -> (Int, Int)) -> Rates {
  var best = Rates {
    ..entered,
    usual: Fee { rate: entered.usual.rate, fixed: entered.usual.fixed },
  }

  var best_score = (0, 0)
  for rounding in Rounding.all {
    for refunding in Refunding.all {
      other = Rates { ..best, usual: Fee { ..best.usual, rounding, refunding } }
      other_score = score_of(other)
      if other_score > best_score { (best, best_score) = (other, other_score) }
    }
  }

  best
}

// The rates that she entered, with the rounding and the treatment of refunds that fit best.
pub fn with_small_print(book: Book, by: Schedule, entered: Rates) -> Rates {
  claim result.usual.rate == entered.usual.rate and result.usual.fixed == entered.usual.fixed
  claim result.others == entered.others and result.instant == entered.instant

  deposits = book.deposits_by_day().filter(it => it.status != :set_aside)
  if entered.instant is none {
    pairs = pairings(book, by, deposits)
    return best_small_print(entered, tried => score(pairs, tried))
  }

  // An instant payout's payments are known only once it's matched, which takes the small print.
  best_small_print(entered, tried => {
    draft = matcher.suggest(book, by, tried)
    score(pairings(draft, by, deposits.map(it => draft.deposits[it.id])), tried)
  })
}

// The fees that the deposits imply most often. Each fixed part leaves just one possible rate.
fn likely_fees(pairs: [Pairing], current: Rates) -> List<Fee> {
  var votes = Map<Fee, Int>()
  for pair in pairs.filter(it => it.instant is none) {
    sales = pair.payments.filter(it => is_usual_sale(it, current))
    known =
      pair.payments.filter(it => current.charge(it) is not :usual(_)).sum(it => current.on(it))
    sold = sales.sum(it => Int(it.taking.amount))
    kept = pair.payments.sum(it => Int(it.taking.amount)) - pair.deposited - known
    for fixed in 0..=max_fixed_part {
      percent_part = kept - fixed * sales.size
      rate = Rate.of((percent_part * 10_000 + sold / 2).floor_div(sold)) else continue
      votes.increment(Fee { rate, fixed })
    }
  }

  votes.keys().sorted_by(it => -votes[it]).first_items(10).list()
}

fn is_usual_sale(payment: Payment, current: Rates) -> Bool {
  payment.taking.amount > 0 and current.charge(payment) is :usual(_)
}

pub data Hint { fee: Fee, exact: Int }

// A usual fee that makes far more of the unconfirmed deposits exact than the current one does.
pub fn better_fee(draft: Book, by: Schedule, current: Rates) -> Hint? {
  waiting = draft.deposits_by_day().filter(it => it.status is :open | :suggested(_))
  pairs =
    pairings(draft, by, waiting).filter(pair => pair.payments.any(it => is_usual_sale(it, current)))
  exact_now = count_exact(pairs, current)
  if exact_now * 2 >= pairs.size { return none }

  candidates = likely_fees(pairs, current).map(usual => {
    best_small_print(Rates { ..copy current, usual }, tried => score(pairs, tried))
  })

  best = try candidates.max_by(it => score(pairs, it))
  exact = count_exact(pairs, best)
  if exact >= least_proof and exact > 2 * exact_now {
    Hint { fee: best.usual, exact }
  } else {
    none
  }
}
