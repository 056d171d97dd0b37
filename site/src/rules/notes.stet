// What's unusual about each group. This compares a group with the schedule, and so it works as
// well for one that she put together herself.
import ./book { Book }
import ./days { Day }
import ./group { Group }
import ./money { Amount, Cents }
import ./rates { Charge, Rates }
import ./records { DepositId, Payment }
import ./schedule { Schedule }

pub type Note =
  // The group was paid out at once, and so isn't compared with the schedule.
  | instant
  // The whole of a batch was due on another day.
  | off_schedule(due: Day)
  // This is in the group, though the rest of its batch was paid at another time.
  | joined(Payment, due: Day)
  // This is in the group's batch, but was paid in the deposit of another day.
  | elsewhere(Payment, paid: Day)
  // This is in the group's batch, and in no deposit. Any of its twins could be the one instead.
  | missing(Payment, twins: List<Payment>)
  // The group would be exact if one payment were larger by this round sum.
  | misrecorded(Cents)
  // The group would be exact with this payment, which is marked as cash.
  | really_card(Payment)

pub fn for_groups(
  book: Book,
  groups: [Group],
  by: Schedule,
  current: Rates,
) -> Map<DepositId, List<Note>> {
  var notes = Map.of(groups, it => (it.deposit.id, List<Note>()))
  for group in groups {
    if group.is_instant() { notes[group.deposit.id].push(:instant) }
  }

  scheduled = book.card_payments().filter(it => not book.was_instant(it))
  for batch in scheduled.chunks_by(it => it.taking.batch_day(by)) {
    note_batch(edit notes, book, batch, batch[0].taking.due(by))
  }

  for group in groups {
    if explain_difference(book, group, by, current) is some(note) {
      notes[group.deposit.id].push(note)
    }
  }

  notes
}

fn note_batch(edit notes: Map<DepositId, List<Note>>, book: Book, batch: [Payment], due: Day) {
  home = home_of(book, batch, due) else return
  if book.deposits[home].credit.day != due and not notes[home].has(:off_schedule(due)) {
    notes[home].push(:off_schedule(due))
  }

  for payment in batch {
    if payment.deposit == home { continue }
    if payment.deposit is some(other) {
      notes[home].push(:elsewhere(payment, book.deposits[other].credit.day))
      notes[other].push(:joined(payment, due))
    } else {
      twins = batch.filter(it => it.deposit == home and it.taking.amount == payment.taking.amount)
      notes[home].push(:missing(payment, twins))
    }
  }
}

// Of the deposits that have some of a batch, the one that came nearest to its day.
fn home_of(book: Book, batch: [Payment], due: Day) -> DepositId? {
  owners = batch.filter_map(it => it.deposit)
  owners.min_by(id => ((book.deposits[id].credit.day - due).abs(), -owners.count(it => it == id)))
}

fn explain_difference(book: Book, group: Group, by: Schedule, current: Rates) -> Note? {
  if group.verdict == :exact or group.is_instant() { return none }
  gap = group.tally.difference()
  as_made = Rates { ..current, usual: group.terms.usual_fee() }
  for _, payment in book.payments {
    taking = payment.taking
    is_due = taking.tender == :cash and taking.due(by) == group.deposit.credit.day
    if is_due and as_made.net(payment) == gap { return :really_card(payment) }
  }

  extras =
    group.payments.filter_map(it => round_extra(it.taking.amount, group.terms.charge(it), gap))
  :misrecorded(try extras.first())
}

// The whole dollars that a sale would have to gain, to bring `gap` more.
fn round_extra(amount: Amount, charge: Charge, gap: Cents) -> Cents? {
  :usual(fee) | :other(_, fee) = charge else return none

  // This undoes the percentage, and rounds to a whole dollar.
  extra = (gap * 10_000 / (10_000 - fee.rate) + 50).floor_div(100) * 100
  larger = try Amount.of(amount + extra)
  if amount > 0 and larger > 0 and fee.net(larger) - fee.net(amount) == gap { extra } else { none }
}
