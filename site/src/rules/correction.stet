// One correction of a payment, which is saved whole or not at all.
import ./book { Book, is_same_money }
import ./days { BookDay, Day }
import ./money { Amount }
import ./rates { RateChoice }
import ./records { Payment, PaymentId, Tender, When }

// The parts of a payment that a confirmed group depends on.
pub data Money { amount: Amount, tender: Tender, rate: RateChoice? }

pub fn Money.of(payment: Payment) -> Money {
  Money { amount: payment.taking.amount, tender: payment.taking.tender, rate: payment.rate }
}

// A part that she didn't change is none, so that it can't overwrite what another tab has saved.
pub data Correction { when: When? = none, money: Money? = none }

pub type Refusal = no_amount | no_day | too_old | in_future | no_time | after_deposit(Day)

pub fn checked_day(entered: Day?, today: Day) -> BookDay {
  // These two are January 1, 2000 and December 31, 2099.
  claim succeeds == (entered is some(day) and day <= today and 10_957 <= day <= 47_481)
  claim if succeeds { entered == Int(result) }

  day = entered else fail Refusal.no_day
  if day > today { fail Refusal.in_future }
  BookDay.of(day) else fail Refusal.too_old
}

// The day of a deposit that the payment would stay in, if the correction would move it past that.
pub fn Correction.passed_deposit(self, book: Book, id: PaymentId) -> Day? {
  // So a day up to the deposit's own is never refused, nor any day if the group is undone anyway.
  claim (result is not none)
    == (book.payments.get(id) is some(payment)
      and (@money is none or @money == Money.of(payment))
      and payment.deposit is some(kept)
      and @when is some(when)
      and when.day > book.deposits[kept].credit.day)

  if @money is some(entered) and entered != Money.of(try book.payments.get(id)) { return none }
  book.deposited_before(id, try @when?.day)
}

pub fn Correction.apply(self, edit book: Book, id: PaymentId) {
  spec is_refused = @passed_deposit(old book, id) is not none
  claim if is_refused { identical(book, old book) }
  claim if not is_refused and (old book).payments.has(id) {
    (if @when is some(when) { book.payments[id].taking.when() == when })
      and (if @money is some(entered) { Money.of(book.payments[id]) == entered })
  }

  // Correcting a day or time never changes what any client paid, or any fee or group.
  claim if @money is none {
    identical(book.deposits, (old book).deposits) and every other, was in (old book).payments {
      book.payments.get(other) is some(now) and is_same_money(was, now)
    }
  }

  payment = book.payments.get(id) else return
  if @money is some(entered) and entered != Money.of(payment) {
    Money { amount, tender, rate } = entered
    book.amend(id, payment.taking.corrected(amount, tender, rate is not none), rate)
  }

  if @when is some(when) { _ = book.redate(id, when) }
}
