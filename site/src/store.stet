// All that's saved in the browser, and the only ways to change it. Each change can be undone.
import json { Json }
import storage
import extra/undo
import ./rules/book { Book }
import ./rules/correction { Correction, Money }
import ./rules/fee { Fee, FixedPart, Rate }
import ./rules/group { Group }
import ./rules/money { Cents, Currency }
import ./rules/rates { OtherRate, RateId, Rates }
import ./rules/records { Credit, DepositId, Payment, PaymentId, Taking, Tender }
import ./rules/repeats
import ./rules/schedule { Schedule }

data Saved {
  book: Book,
  fee: Fee = Fee { rate: 0, fixed: 0 },
  other_rates: List<OtherRate> = [],
  next_rate_id: Int = 1,
  instant_rate: Rate? = none,
  currency: Currency = :dollar,
  // A schedule that she chose, in place of the one that fits best.
  schedule: Schedule? = none,
  is_example: Bool = false,
}

Saved is Json

var history = undo.History<Saved>.new(max_steps: 50)

// After another tab has saved, an undo here would erase its work.
live slot = storage.slot("book", Saved { book: Book() }, on.outside_change: @history.clear())

pub live book = @slot.value.book

pub live entered_rates = Rates {
  usual: @slot.value.fee,
  others: @slot.value.other_rates,
  instant: @slot.value.instant_rate,
}

pub live currency = @slot.value.currency
pub live chosen_schedule = @slot.value.schedule
pub live is_example = @slot.value.is_example
pub live is_unreadable = @slot.is_unreadable
pub live can_undo = @history.can_undo()

pub fn show(cents: Cents) -> Text { @currency.show(cents) }

fn change(make_change: pure fn(edit Saved)) {
  before = @slot.change(saved => {
    earlier = copy saved
    make_change(edit saved)
    earlier
  })

  if before != @slot.value { @history.record(before) }
}

pub fn undo() {
  var saved = copy @slot.value
  if @history.undo(edit saved) { @slot.set(saved) }
}

// What a paste brings. The fee comes only with the first.
pub data Addition {
  takings: List<Taking>,
  credits: List<Credit>,
  fee: Fee?,
  currency: Currency?,
  is_example: Bool = false,
}

fn Saved.add(edit self, addition: Addition) {
  // The example is erased without asking, so nothing of her own may become part of it.
  spec was_empty = old @book.payments.size + old @book.deposits.size == 0
  claim if @is_example { addition.is_example and (old @is_example or was_empty) }

  // Another tab may have opened the example while this one was pasting.
  if @is_example and not addition.is_example { self = Saved { book: Book() } }
  if @book.is_empty() {
    @is_example = addition.is_example
    @currency = addition.currency else :dollar
  }

  if addition.fee is some(fee) { @fee = fee }
  repeats.add_new(edit @book, addition.takings, addition.credits)
}

pub fn add(addition: Addition) { change(saved => saved.add(addition)) }

pub fn erase() { change(saved => saved = Saved { book: Book() }) }

// The slot keeps a copy of any saved text that it couldn't wholly read.
pub fn erase_with_copies() {
  erase()
  for key in Storage.keys(:local) {
    if key.starts_with("book.") { _ = Storage.set(:local, key, none) }
  }
}

// The book refuses a group that no longer fits it, as when another tab has used one of its
// payments.
pub fn confirm(groups: [Group]) {
  change(saved => {
    for group in groups {
      _ = saved.book.gather(group.deposit.id, group.payments.map(it => it.id), group.terms, true)
    }
  })
}

pub fn reopen(id: DepositId) { change(saved => saved.book.reopen(id)) }

pub fn set_aside(id: DepositId) { change(saved => saved.book.set_aside(id)) }

pub fn remove_deposit(id: DepositId) { change(saved => saved.book.remove_deposit(id)) }

pub fn correct(id: PaymentId, entered: Correction) {
  change(saved => entered.apply(edit saved.book, id))
}

fn paid_by(payment: Payment, tender: Tender) -> Correction {
  Correction { money: Money { ..Money.of(payment), tender } }
}

pub fn set_cash(payment: Payment) { correct(payment.id, paid_by(payment, :cash)) }

// A deposit that stayed confirmed would have the payment's money as a difference too.
pub fn set_card_and_reopen(payment: Payment, explained: DepositId) {
  change(saved => {
    paid_by(payment, :card).apply(edit saved.book, payment.id)
    saved.book.reopen(explained)
  })
}

pub fn remove_payment(id: PaymentId) { change(saved => saved.book.remove_payment(id)) }

pub fn set_fee(fee: Fee) { change(saved => saved.fee = fee) }

// Another rate as she entered it. A new one has no id yet.
pub data EnteredRate { id: RateId?, name: Text, rate: Rate, fixed: FixedPart }

fn Saved.set_rates(edit self, usual: Fee, others: [EnteredRate], instant: Rate?) {
  // So no change to her rates alters a confirmed group, which has its own copy of them.
  claim identical(@book, old @book)

  var kept = List<OtherRate>()
  for EnteredRate { id, name, rate, fixed } in others {
    // One that another tab has removed meanwhile is new again.
    known = @other_rates.first_where(it => it.id == id)?.id
    kept.push(OtherRate { id: known else RateId(@next_rate_id), name, rate, fixed })
    if known is none { @next_rate_id += 1 }
  }

  (@fee, @other_rates, @instant_rate) = (usual, kept, instant)
}

pub fn set_rates(usual: Fee, others: [EnteredRate], instant: Rate?, currency: Currency) {
  change(saved => {
    saved.set_rates(usual, others, instant)
    saved.currency = currency
  })
}

pub fn choose_schedule(chosen: Schedule?) { change(saved => saved.schedule = chosen) }
