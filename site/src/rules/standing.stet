// Where each payment's money is today.
import ./book { Book }
import ./days { Day }
import ./money { Cents }
import ./rates { Charge, Rates }
import ./records { Payment }
import ./schedule { Schedule }

// A bank holiday can hold money up, so it isn't overdue until this many business days have passed.
pub const grace_days = 2

// `banked` and `matched` have the deposit's day, and the last two have the day that it's due.
pub type Standing = cash | banked(Day) | matched(Day) | pending(Day) | overdue(Day)

// A standing without its day.
pub table Place | label: Str {
  banked        | "Confirmed"
  matched       | "To confirm"
  pending       | "Pending"
  overdue       | "Overdue"
  cash          | "Cash"
}

pub fn Standing.place(self) -> Place {
  match self {
    :banked(_) => :banked
    :matched(_) => :matched
    :pending(_) => :pending
    :overdue(_) => :overdue
    :cash => :cash
  }
}

// The day of the deposit that a payment is in.
pub fn Standing.paid_on(self) -> Day? {
  if self is :banked(day) | :matched(day) { day } else { none }
}

// Cash has no charge.
pub data Line { payment: Payment, charge: Charge?, fee: Cents, standing: Standing }

pub fn Line.net(self) -> Cents { @payment.taking.amount - @fee }

pub fn Line.is_outstanding(self) -> Bool { @standing is :pending(_) | :overdue(_) }

// The last day on which money that was due on `due` is still pending.
pub fn deadline(due: Day) -> Day {
  claim due + 2 <= result <= due + 4

  // It's the second business day after that.
  claim days.is_business_day(result) and days.business_days(due + 1, result + 1) == 2

  days.plus_business_days(due, grace_days)
}

// Whether a line agrees with the book. A payment in a group has that deposit's day and that
// group's terms, and any other card payment has today's rates.
pub spec fn Line.agrees_with(self, book: Book, current: Rates) -> Bool {
  if @payment.taking.tender == :cash { return @standing == :cash and @fee == 0 and @charge is none }
  id = @payment.deposit
    else return @standing is :pending(_) | :overdue(_) and @has_charge(current.charge(@payment))

  deposit = book.deposits.get(id) else return false
  match deposit.status {
    :confirmed(kept) =>
      @standing == :banked(deposit.credit.day) and @has_charge(kept.charge(@payment))
    :suggested(kept) =>
      @standing == :matched(deposit.credit.day) and @has_charge(kept.charge(@payment))
    :open | :set_aside => false
  }
}

spec fn Line.has_charge(self, charge: Charge) -> Bool {
  @charge == charge and @fee == charge.on(@payment.taking.amount)
}

pub fn line_for(book: Book, payment: Payment, by: Schedule, current: Rates, today: Day) -> Line {
  spec taking = payment.taking
  claim result.payment == payment
  claim if book.payments.get(payment.id) == payment { result.agrees_with(book, current) }

  // A card payment that's in no deposit is pending until its deadline, and overdue after it.
  claim result.is_outstanding() == (taking.tender == :card and payment.deposit is none)
  claim if result.standing is :pending(due) { due == taking.due(by) and today <= deadline(due) }
  claim if result.standing is :overdue(due) { due == taking.due(by) and today > deadline(due) }

  // So it's overdue just when two whole business days have gone by since the day that it was due.
  claim if result.standing is :pending(due) { days.business_days(due + 1, today) < 2 }
  claim if result.standing is :overdue(due) { days.business_days(due + 1, today) >= 2 }

  // She isn't sent to chase a recent payment, and an old one never hides among the pending.
  claim if result.standing is :overdue(_) { today > taking.day + by.delay + 2 }
  claim if result.standing is :pending(_) { today <= taking.day + by.delay + 11 }

  // Money is only said to be in the bank once she has confirmed it, and cash pays no fee.
  claim if result.standing is :banked(_) {
    payment.deposit is some(id) and book.deposits[id].is_confirmed()
  }

  claim if taking.tender == :cash { result.standing == :cash and result.fee == 0 }

  if payment.taking.tender == :cash {
    return Line { payment, charge: none, fee: 0, standing: :cash }
  }

  charge = book.charge(payment, current)
  fee = charge.on(payment.taking.amount)
  Line { payment, charge, fee, standing: card_standing(book, payment, by, today) }
}

fn card_standing(book: Book, payment: Payment, by: Schedule, today: Day) -> Standing {
  if payment.deposit is some(id) {
    deposit = book.deposits[id]
    day = deposit.credit.day
    return if deposit.is_confirmed() { :banked(day) } else { :matched(day) }
  }

  due = payment.taking.due(by)
  if today > deadline(due) { :overdue(due) } else { :pending(due) }
}

// A line for every payment, in the order that they were taken.
pub fn lines(book: Book, by: Schedule, current: Rates, today: Day) -> List<Line> {
  // No payment is listed twice or left out, and each has its own line.
  claim is_permutation(result.map(it => it.payment), book.payments.values())
  claim every line in result { line.agrees_with(book, current) }
  claim every line in result { line == line_for(book, line.payment, by, current, today) }
  claim every at in 1..result.size {
    result[at - 1].payment.taking.day <= result[at].payment.taking.day
  }

  payments = book.payments.values().sorted_by(it => it.order())
  payments.map(payment => line_for(book, payment, by, current, today))
}

// How late a payment was, if it reached the bank only after it had become overdue.
pub fn days_held(line: Line, by: Schedule) -> Int? {
  spec due_on = line.payment.taking.due(by)
  claim result == match line.standing {
    :banked(day) | :matched(day) if days.business_days(due_on + 1, day) >= 2 => some(day - due_on)
    else => none
  }

  paid = try line.standing.paid_on()
  due = line.payment.taking.due(by)
  if paid > deadline(due) { paid - due } else { none }
}
