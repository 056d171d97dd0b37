// The rates that she has entered today, and which of them a payment pays.
import ./fee { Fee, FixedPart, Rate }
import ./money { Amount, Cents }
import ./records { Payment }

pub const max_others = 2

// No id is used again, so a payment that was set to a rate that she has removed has none set.
pub type RateId = distinct Int

// A rate beside the usual one, such as Card on file.
pub data OtherRate { id: RateId, name: Text, rate: Rate, fixed: FixedPart }

// What she can set a payment's rate to.
pub type RateChoice = usual | other(RateId)

// `instant` is the percentage for an instant payout.
pub data Rates { usual: Fee, others: List<OtherRate> = [], instant: Rate? = none }

// Where a card payment's fee comes from.
pub type Charge = usual(Fee) | other(name: Text, Fee) | stated(Amount)

pub fn Charge.on(self, amount: Amount) -> Cents {
  match self {
    :usual(fee) | :other(_, fee) => fee.on(amount)
    :stated(cents) => if amount < 0 { -cents } else { cents }
  }
}

// It shares the usual fee's small print.
pub fn OtherRate.fee(self, usual: Fee) -> Fee { Fee { ..usual, rate: @rate, fixed: @fixed } }

// The charge on a payment that's at another rate, or at none. A stated fee comes before any rate.
pub fn charge_at(payment: Payment, usual: Fee, other: OtherRate?) -> Charge {
  if payment.taking.stated_fee is some(cents) { return :stated(cents) }
  if other is some(rate) { :other(rate.name, rate.fee(usual)) } else { :usual(usual) }
}

// The other rate that she set for a payment, if she still has it.
pub fn Rates.other_for(self, payment: Payment) -> OtherRate? {
  some(:other(id)) = payment.rate else return none
  @others.first_where(it => it.id == id)
}

// The rate that she set for a payment, if she still has it.
fn Rates.choice_for(self, payment: Payment) -> RateChoice? {
  if payment.rate is some(:other(_)) and @other_for(payment) is none { none } else { payment.rate }
}

// Whether the page may try a payment at other rates.
pub fn Rates.may_choose(self, payment: Payment) -> Bool {
  spec is_set = payment.rate == RateChoice.usual
    or any other in @others { payment.rate == RateChoice.other(other.id) }
  claim result == (payment.taking.amount > 0 and payment.taking.stated_fee is none and not is_set)

  payment.taking.amount > 0 and payment.taking.stated_fee is none and @choice_for(payment) is none
}

// The charge on a card payment that's in no group.
pub fn Rates.charge(self, payment: Payment) -> Charge {
  charge_at(payment, @usual, @other_for(payment))
}

pub fn Rates.on(self, payment: Payment) -> Cents {
  // It's the stated fee, or else at the rate that she set if she still has it, or else at the
  // usual.
  spec amount = payment.taking.amount
  spec set = @others.first_where(it => payment.rate == RateChoice.other(it.id))
  claim result
    == if payment.taking.stated_fee is some(stated) {
      if amount < 0 { -stated } else { stated }
    } else if set is some(other) {
      Fee { ..@usual, rate: other.rate, fixed: other.fixed }.on(amount)
    } else {
      @usual.on(amount)
    }

  // Whatever she enters or pastes, a sale never costs her money, and a refund never earns her any.
  claim if amount >= 0 { 0 <= result <= amount } else { amount <= result <= 0 }

  @charge(payment).on(payment.taking.amount)
}

pub fn Rates.net(self, payment: Payment) -> Cents { payment.taking.amount - @on(payment) }
