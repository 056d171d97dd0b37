// The fees that a group was made with. It has its own copy of each rate, so that no later change to
// her rates can unsettle it, and reopening it forgets them all.
import format
import ./fee { Fee, Rate }
import ./money { Cents }
import ./rates { Charge, OtherRate, Rates }
import ./records { Payment, PaymentId }

// A payment that isn't at the usual rate.
pub data Rated { payment: PaymentId, rate: OtherRate }

pub data Terms {
  // This is saved inline, since it was once all that a group had.
  usual: format.Flat<Fee>,
  others: List<Rated> = [],
  // The percentage that it paid, if it's an instant payout.
  instant: Rate? = none,
  // Whether another of the page's choices would have made the same sum.
  has_rival: Bool = false,
}

// Whether these have no rate that she hasn't entered.
pub spec fn Terms.are_from(self, current: Rates) -> Bool {
  @usual_fee() == current.usual
    and (@instant is none or @instant == current.instant)
    and every other in @others { current.others.has(other.rate) }
}

// What the page has chosen for a group. Each number is the position of one of her other rates.
pub data Guess {
  others: Map<PaymentId, Int> = Map(),
  is_instant: Bool = false,
  has_rival: Bool = false,
}

// The terms for some payments at today's rates. A guess can't overrule a rate that she set.
pub fn Terms.of(payments: [Payment], current: Rates, guess: Guess = Guess {}) -> Terms {
  claim result.are_from(current)
  claim if payments.all_distinct(it => it.id) {
    every payment in payments {
      if not current.may_choose(payment) { result.charge(payment) == current.charge(payment) }
    }
  }

  others =
    payments.filter_map(it => Rated { payment: it.id, rate: try rate_for(it, current, guess) })
  instant = if guess.is_instant { current.instant } else { none }
  Terms { usual: format.Flat(current.usual), others, instant, has_rival: guess.has_rival }
}

fn rate_for(payment: Payment, current: Rates, guess: Guess) -> OtherRate? {
  if not current.may_choose(payment) { return current.other_for(payment) }
  current.others[try guess.others.get(payment.id)]
}

pub fn Terms.usual_fee(self) -> Fee { @usual.value }

pub fn Terms.charge(self, payment: Payment) -> Charge {
  rates.charge_at(payment, @usual_fee(), @others.first_where(it => it.payment == payment.id)?.rate)
}

pub fn Terms.on(self, payment: Payment) -> Cents {
  // No fee is invented. It's the stated one, or at the rate kept for that payment, or at the usual.
  spec amount = payment.taking.amount
  spec kept = @others.first_where(it => it.payment == payment.id)
  claim result
    == if payment.taking.stated_fee is some(stated) {
      if amount < 0 { -stated } else { stated }
    } else if kept is some(other) {
      Fee { ..@usual.value, rate: other.rate.rate, fixed: other.rate.fixed }.on(amount)
    } else {
      @usual.value.on(amount)
    }

  claim if amount >= 0 { 0 <= result <= amount } else { amount <= result <= 0 }

  @charge(payment).on(payment.taking.amount)
}
