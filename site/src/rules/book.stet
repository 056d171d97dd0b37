// Every payment and deposit, and which belongs to which. Only the functions here can change a
// book, and each is proved to keep its claims. The page's own suggestions go through them too.
import json { Json }
import ./days { Day }
import ./rates { Charge, RateChoice, Rates }
import ./records { Credit, Deposit, DepositId, Payment, PaymentId, Status, Taking, When }
import ./terms { Terms }

pub type Book {
  pub readonly payments: Map<PaymentId, Payment>,
  pub readonly deposits: Map<DepositId, Deposit>,
  next_id: Int,
}
  // Only a card payment belongs to a deposit, and never to one that's dated before it.
  claim every _, payment in @payments {
    if payment.deposit is some(id) {
      payment.taking.tender == :card
        and @deposits.has(id)
        and @deposits[id].credit.day >= payment.taking.day
        and @deposits[id].terms() is not none
    }
  }
  // Nothing is listed twice, and no id is used again.
  claim every id, payment in @payments { payment.id == id and Int(id) < @next_id }
  claim every id, deposit in @deposits { deposit.id == id and Int(id) < @next_id }
  // These cover every change, including one that's added later.
  claim every method { keeps_groups_whole(old self, self) }
  claim every method { remembers_pastes(old self, self) }

// A group that stays confirmed is still just the money that she agreed to.
spec fn keeps_groups_whole(before: Book, after: Book) -> Bool {
  every id, deposit in before.deposits {
    if deposit.is_confirmed() and after.deposits.get(id) is some(now) and now.is_confirmed() {
      now == deposit
        and (every key, payment in before.payments {
          if payment.deposit == id {
            after.payments.get(key) is some(found) and is_same_money(payment, found)
          }
        })
        and (every key, payment in after.payments {
          if payment.deposit == id {
            before.payments.get(key) is some(found) and is_same_money(found, payment)
          }
        })
    }
  }
}

// Whether a payment differs in nothing but when it was taken.
pub spec fn is_same_money(was: Payment, now: Payment) -> Bool {
  taking = Taking { ..was.taking, day: now.taking.day, minute: now.taking.minute }
  now == Payment { ..was, taking, pasted_when: now.pasted_when }
}

// Such a payment has the same fee, under any group's terms and outside a group.
pub proof fn same_money_has_same_fee(was: Payment, now: Payment, terms: Terms, current: Rates) {
  claim if is_same_money(was, now) {
    terms.on(now) == terms.on(was) and current.on(now) == current.on(was)
  }
}

// However often a payment is corrected, it has the day, time and amount that were first pasted.
spec fn remembers_pastes(before: Book, after: Book) -> Bool {
  every id, was in before.payments {
    if after.payments.get(id) is some(now) {
      now.when_as_pasted() == was.when_as_pasted() and now.pasted_amount == was.pasted_amount
    }
  }
}

// What a payment becomes when a deposit's group is undone. One outside that group is left alone.
spec fn freed(found: Payment?, undone: DepositId?) -> Payment? {
  payment = try found
  if payment.deposit == undone { Payment { ..payment, deposit: none } } else { payment }
}

// The same for a deposit, when one of them is given a status.
spec fn marked(found: Deposit?, changed: DepositId?, status: Status) -> Deposit? {
  deposit = try found
  if deposit.id == changed { Deposit { ..deposit, status } } else { deposit }
}

// Reading a saved book tests the claims, so one that was damaged is never loaded.
pub Book is Json

pub fn Book.new() -> Book { Book { payments: Map(), deposits: Map(), next_id: 1 } }

pub fn Book.is_empty(self) -> Bool { @payments.is_empty() and @deposits.is_empty() }

pub fn Book.add_payment(edit self, taking: Taking) {
  claim @payments.size == old @payments.size + 1
  claim every id, payment in old @payments { @payments.get(id) == payment }
  claim every id, payment in @payments {
    old @payments.has(id) or payment == Payment { id, taking, pasted_amount: taking.amount }
  }

  claim identical(@deposits, old @deposits)

  id = PaymentId(@next_id)
  @next_id += 1
  @payments[id] = Payment { id, taking, pasted_amount: taking.amount }
}

pub fn Book.add_deposit(edit self, credit: Credit) {
  claim @deposits.size == old @deposits.size + 1
  claim every id, deposit in old @deposits { @deposits.get(id) == deposit }
  claim every id, deposit in @deposits {
    old @deposits.has(id) or deposit == Deposit { id, credit }
  }

  claim identical(@payments, old @payments)

  id = DepositId(@next_id)
  @next_id += 1
  @deposits[id] = Deposit { id, credit }
}

// Whether a payment is free to join a deposit's group.
fn Book.can_join(self, id: PaymentId, deposit: Deposit) -> Bool {
  payment = @payments.get(id) else return false
  payment.deposit is none
    and payment.taking.tender == :card
    and payment.taking.day <= deposit.credit.day
}

// Makes some payments the group behind an open deposit. It returns false, and changes nothing, if
// any of them can't belong there.
pub fn Book.gather(
  edit self,
  id: DepositId,
  members: [PaymentId],
  terms: Terms,
  is_confirmed: Bool,
) -> Bool {
  spec is_open = old @deposits.has(id) and (old @deposits)[id].status == :open
  claim result
    == (is_open and members.size > 0 and every member in members {
      (old @payments).get(member) is some(payment)
        and payment.deposit is none
        and payment.taking.tender == :card
        and payment.taking.day <= (old @deposits)[id].credit.day
    })

  claim if not result { identical(self, old self) }
  claim if result {
    every member in members { @payments[member].deposit == id }
  }

  // No other deposit loses a payment, and no payment is altered.
  claim every other, payment in old @payments {
    @payments[other].taking == payment.taking
      and @payments[other].pasted_amount == payment.pasted_amount
      and @payments[other].pasted_when == payment.pasted_when
      and @payments[other].rate == payment.rate
      and (members.has(other) or @payments[other].deposit == payment.deposit)
  }

  // The deposit's status is all else that changes.
  spec status = if is_confirmed { Status.confirmed(terms) } else { Status.suggested(terms) }
  claim every other, earlier in old @deposits {
    @deposits.get(other)
      == if result and other == id { Deposit { ..earlier, status } } else { earlier }
  }

  // Nothing is added or removed.
  claim every other: PaymentId { @payments.has(other) == old @payments.has(other) }
  claim every other: DepositId { @deposits.has(other) == old @deposits.has(other) }

  deposit = @deposits.get(id) else return false
  if deposit.status != :open or members.is_empty() { return false }
  if not members.all(member => @can_join(member, deposit)) { return false }

  @deposits[id].status = if is_confirmed { :confirmed(terms) } else { :suggested(terms) }
  for member in members { @payments[member].deposit = id }
  true
}

// Undoes a deposit's group, or brings back one that was set aside.
pub fn Book.reopen(edit self, id: DepositId) {
  claim every other: PaymentId { @payments.get(other) == freed(old @payments.get(other), id) }
  claim every other: DepositId {
    @deposits.get(other) == marked(old @deposits.get(other), id, :open)
  }

  if not @deposits.has(id) { return }
  for _, edit payment in @payments {
    if payment.deposit == id { payment.deposit = none }
  }

  @deposits[id].status = :open
}

// Marks a deposit as having nothing to do with the card processor.
pub fn Book.set_aside(edit self, id: DepositId) {
  claim every other: PaymentId { @payments.get(other) == freed(old @payments.get(other), id) }
  claim every other: DepositId {
    @deposits.get(other) == marked(old @deposits.get(other), id, :set_aside)
  }

  @reopen(id)
  if @deposits.has(id) { @deposits[id].status = :set_aside }
}

pub fn Book.remove_deposit(edit self, id: DepositId) {
  claim every other: PaymentId { @payments.get(other) == freed(old @payments.get(other), id) }
  claim not @deposits.has(id)
  claim every other: DepositId {
    other == id or @deposits.get(other) == old @deposits.get(other)
  }

  @reopen(id)
  @deposits.swap_remove(id)
}

// Corrects what was paid, or the rate that she set for it. The group that it was in no longer says
// what she agreed to, so that's undone.
pub fn Book.amend(edit self, id: PaymentId, taking: Taking, rate: RateChoice?) {
  require not @payments.has(id) or @payments[id].taking.when() == taking.when()
  claim if old @payments.has(id) {
    @payments[id].taking == taking and @payments[id].rate == rate
  }

  spec before = old @payments.get(id)
  spec is_changed = before is some(was) and (was.taking != taking or was.rate != rate)
  claim if not is_changed { identical(self, old self) }
  claim if is_changed and before is some(was) {
    @payments.get(id) == Payment { ..was, taking, rate, deposit: none }
  }

  // Its own group is undone, and every other payment and group is left alone.
  spec undone = if is_changed { before?.deposit } else { none }
  claim every other: PaymentId {
    other == id or @payments.get(other) == freed(old @payments.get(other), undone)
  }

  claim every other: DepositId {
    @deposits.get(other) == marked(old @deposits.get(other), undone, :open)
  }

  payment = @payments.get(id) else return
  if payment.taking == taking and payment.rate == rate { return }
  if payment.deposit is some(deposit) { @reopen(deposit) }
  @payments[id] = Payment { ..payment, taking, rate, deposit: none }
}

// The day of a payment's deposit, if that came before some other day.
pub fn Book.deposited_before(self, id: PaymentId, day: Day) -> Day? {
  deposited = @deposits[try @payments.get(id)?.deposit].credit.day
  if deposited < day { deposited } else { none }
}

// Corrects when a payment was taken. The money is the same, so it stays in its group. It returns
// false, and changes nothing, if that group's deposit would then have come before it.
pub fn Book.redate(edit self, id: PaymentId, when: When) -> Bool {
  claim result
    == (old @payments.get(id) is some(was)
      and (if was.deposit is some(kept) { when.day <= (old @deposits)[kept].credit.day }))

  claim if result {
    @payments[id].taking.day == when.day and @payments[id].taking.minute == when.minute
  } else {
    identical(self, old self)
  }

  // It never changes what a client paid, a stated fee, a rate or a group.
  claim identical(@deposits, old @deposits)
  claim if old @payments.get(id) is some(was) { is_same_money(was, @payments[id]) }
  claim every other: PaymentId {
    other == id or @payments.get(other) == old @payments.get(other)
  }

  payment = @payments.get(id) else return false
  if @deposited_before(id, when.day) is not none { return false }
  @payments[id] = Payment {
    ..payment,
    taking: payment.taking.at(when),
    pasted_when: payment.when_as_pasted(),
  }

  true
}

pub fn Book.remove_payment(edit self, id: PaymentId) {
  claim not @payments.has(id)

  // Its own group is undone, and every other payment and group is left alone.
  spec undone = old @payments.get(id)?.deposit
  claim every other: PaymentId {
    other == id or @payments.get(other) == freed(old @payments.get(other), undone)
  }

  claim every other: DepositId {
    @deposits.get(other) == marked(old @deposits.get(other), undone, :open)
  }

  payment = @payments.get(id) else return
  if payment.deposit is some(deposit) { @reopen(deposit) }
  @payments.swap_remove(id)
}

// The card payments, in the order in which they were taken.
pub fn Book.card_payments(self) -> List<Payment> {
  @payments.values().filter(it => it.taking.tender == :card).sorted_by(it => it.order())
}

pub fn Book.deposits_by_day(self) -> List<Deposit> {
  @deposits.values().sorted_by(it => (it.credit.day, Int(it.id)))
}

// A card payment's charge under its group's terms, or else under today's rates.
pub fn Book.charge(self, payment: Payment, current: Rates) -> Charge {
  id = payment.deposit else return current.charge(payment)
  @deposits[id].terms()?.charge(payment) else current.charge(payment)
}

// Whether a payment is in an instant payout.
pub fn Book.was_instant(self, payment: Payment) -> Bool {
  id = payment.deposit else return false
  @deposits[id].terms()?.instant is not none
}
