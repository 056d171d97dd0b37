// What the card processor keeps from each payment.
import ./money { Amount, Cents, Currency }

// In hundredths of a percent, so 260 is 2.6%.
pub type Rate = Int where 0 <= it <= 2_000
pub type FixedPart = Int where 0 <= it <= 500

// Where a fee that ends in exactly half a cent goes.
pub type Rounding = half_up | half_even

// How much of a payment's fee comes back when it's refunded.
pub table Refunding | label: Str {
  fee_kept          | "Refunds don't return the fee"
  percent_returned  | "Refunds return the percentage"
  fee_returned      | "Refunds return the fee"
}

// The stylist enters the rate and the fixed part. The small print is worked out from her deposits.
pub data Fee {
  rate: Rate,
  fixed: FixedPart,
  rounding: Rounding = :half_up,
  refunding: Refunding = :fee_kept,
}

// Whether some cents are the percentage of a sale, to the nearest. Half a cent goes up, or else to
// the even cent.
spec fn Fee.is_percent_of(self, sale: Int, cents: Int) -> Bool {
  error = cents * 10_000 - sale * @rate
  if error.abs() != 5_000 { return error.abs() < 5_000 }
  if @rounding == :half_up { error > 0 } else { cents % 2 == 0 }
}

// The fee on one payment. It's negative where a refund brings some of a fee back.
pub fn Fee.on(self, amount: Amount) -> Cents {
  // A sale never costs her money, and a refund never earns her any.
  claim if amount >= 0 { 0 <= result <= amount } else { amount <= result <= 0 }
  claim if amount < 0 and @refunding == :fee_kept { result == 0 }

  // To the cent, it's the rounded percentage and the fixed part, as far as the sale covers them.
  spec ideal = amount * @rate + @fixed * 10_000
  claim if amount > 0 and ideal <= amount * 10_000 { @is_percent_of(amount, result - @fixed) }
  claim if amount > 0 and ideal >= amount * 10_000 { result == amount }
  claim if amount < 0 and @refunding == :percent_returned { @is_percent_of(-amount, -result) }

  size = amount.abs()
  percent = round(size * @rate, @rounding)
  if amount >= 0 { return min(percent + @fixed, size) }
  match @refunding {
    :fee_kept => 0
    :percent_returned => -percent
    :fee_returned => -min(percent + @fixed, size)
  }
}

// Where a refund returns the fee, a sale and its refund leave her just where she began.
pub proof fn refund_undoes_a_sale(fee: Fee, amount: Amount) {
  require fee.refunding == :fee_returned

  claim fee.on(amount) + fee.on(-amount) == 0
}

// Rounds ten-thousandths of a cent to cents.
fn round(fine: Int, rounding: Rounding) -> Cents {
  (cents, rest) = (fine / 10_000, fine % 10_000)
  stays_even = rounding == :half_even and rest == 5_000 and cents % 2 == 0
  if rest < 5_000 or stays_even { cents } else { cents + 1 }
}

// Whether some cents are an instant payout's fee on a sum: its percentage to the nearest cent, with
// half going up. A payout that isn't instant has none, and nor does a sum that's less than nothing.
pub spec fn is_instant_fee(instant: Rate?, sum: Int, cents: Int) -> Bool {
  if instant is some(rate) and sum > 0 {
    -5_000 < cents * 10_000 - sum * rate <= 5_000
  } else {
    cents == 0
  }
}

pub fn instant_fee(instant: Rate?, sum: Cents) -> Cents {
  claim is_instant_fee(instant, sum, result)

  // It never earns her money, or costs more than the payout.
  claim 0 <= result <= max(sum, 0)

  round(max(sum, 0) * (instant else 0), :half_up)
}

// The least and the most that a group can be worth, if this much is left after any instant fee.
pub fn before_instant_fee(instant: Rate?, left: Cents) -> (Cents, Cents) {
  require left > 0
  claim every sum: Int {
    is_instant_fee(instant, sum, sum - left) == (result.0 <= sum <= result.1)
  }

  kept = 10_000 - (instant else 0)
  ((left * 10_000 - 5_000) / kept + 1, (left * 10_000 + 5_000) / kept)
}

// What reaches the bank from one payment.
pub fn Fee.net(self, amount: Amount) -> Cents { amount - @on(amount) }

pub fn show_rate(rate: Rate) -> Text { "{money.plain(rate).without_trailing_zeros()}%" }

// Writes the fee as in "2.6% + $0.15".
pub fn Fee.show(self, currency: Currency) -> Text {
  percent = show_rate(@rate)
  if @fixed == 0 { percent } else { "{percent} + {currency.show(@fixed)}" }
}

test "a sale pays the rate and the fixed part" {
  fee = Fee { rate: 260, fixed: 15 }
  expect fee.on(6_500) == 184 and fee.net(6_500) == 6_316
  expect fee.on(10) == 10
  expect fee.show(:dollar) == "2.6% + $0.15"
  expect Fee { rate: 1_000, fixed: 0 }.show(:euro) == "10%"
}

test "half a cent is rounded as the processor does" {
  // 2.75% of $30 is 82.5 cents, and of $50 is 137.5.
  up = Fee { rate: 275, fixed: 0 }
  even = Fee { ..up, rounding: :half_even }
  expect (up.on(3_000), up.on(5_000)) == (83, 138)
  expect (even.on(3_000), even.on(5_000)) == (82, 138)
}

test "a refund brings back none, some or all of the fee" {
  fees = Refunding.all.map(refunding => Fee { rate: 260, fixed: 15, refunding }.on(-6_500))
  expect fees == [0, -169, -184]
}

// 1.75% of $6 is 10.5 cents.
expect [600, 599, 13_606, -600].map(it => instant_fee(175, it)) == [11, 10, 238, 0]

test "a payout leads back to just the sums that would leave it" (instant: Rate?, cents: u16) {
  left = Int(cents) + 1
  (least, most) = before_instant_fee(instant, left)
  for sum in least - 2..=most + 2 {
    expect (sum - instant_fee(instant, sum) == left) == (least <= sum <= most)
  }
}
