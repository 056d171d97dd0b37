// What the page works out from the saved book. None of it is saved.
import locale
import time
import ./rules/days { Day }
import ./rules/discovery { Evidence }
import ./rules/double_counts as overlaps
import ./rules/fee_search
import ./rules/group { Group }
import ./rules/matcher
import ./rules/notes as group_notes { Note }
import ./rules/records { Deposit, DepositId }
import ./rules/schedule as schedules
import ./rules/standing
import ./rules/totals as sums
import ./store

pub var today = local_day()

fn local_day() -> Day {
  now = Clock.now()
  (locale.local_date(now) else time.date(now)).day_number()
}

// A tab that's left open still sees a payment become overdue.
task follow_the_date {
  loop {
    await sleep(1m)
    @today = local_day()
  }
}

pub live evidence = Evidence(store.book, store.entered_rates)
pub live trials = discovery.try_all(@evidence)
pub live best = discovery.best(@trials)
pub live schedule = store.chosen_schedule else @best?.schedule else schedules.usual

pub live is_schedule_a_guess =
  store.chosen_schedule is none and not (@best?.is_convincing(@evidence) else false)

pub live rates = fee_search.with_small_print(store.book, @schedule, store.entered_rates)
pub live fee = @rates.usual
pub live fee_hint = fee_search.better_fee(@draft, @schedule, @rates)

// The book with the page's suggestions in it.
pub live draft = matcher.suggest(store.book, @schedule, @rates)
pub live deposits = @draft.deposits_by_day()
pub live groups = group.all_in(@draft)
pub live lines = standing.lines(@draft, @schedule, @rates, @today)
pub live totals = sums.add_up(@lines, @groups)
pub live pending = @lines.filter(it => it.standing is :pending(_))
pub live overdue = @lines.filter(it => it.standing is :overdue(_))
pub live held_back = @lines.filter(it => standing.days_held(it, @schedule) is not none)

pub live outstanding = @lines.filter(it => it.is_outstanding()).map(it => it.payment)

pub live double_counts =
  @groups.filter_map(it => overlaps.find(it, @outstanding, @schedule, @rates))

// No proof covers how the rules are wired together here, so every page test checks these after
// each event, against what's saved.
tested claim @totals.banked
  == store.book.deposits.values().filter(it => it.is_confirmed()).sum(it => Int(it.credit.amount))

tested claim @totals.sales - @totals.refunds
  == store.book.payments.values().sum(it => Int(it.taking.amount))

tested claim @groups.sum(it => it.payments.size) + @pending.size + @overdue.size
  == store.book.payments.count((_, payment) => payment.taking.tender == :card)

tested claim @totals.all_fees()
  == @groups.sum(it => it.tally.fees + it.tally.instant_fee)
    + (@pending + @overdue).sum(it => it.fee)

live groups_by_id = Map.of(@groups, it => (it.deposit.id, it))
live notes = group_notes.for_groups(@draft, @groups, @schedule, @rates)

pub fn group_of(id: DepositId) -> Group? { @groups_by_id.get(id) }

pub fn notes_on(id: DepositId) -> List<Note> { @notes.get(id) else [] }

// Whether a deposit is waiting for her, and isn't simply the payments that the schedule says.
pub fn needs_a_look(deposit: Deposit) -> Bool {
  if deposit.status is :confirmed(_) | :set_aside { return false }
  group_of(deposit.id)?.verdict != :exact or not notes_on(deposit.id).is_empty()
}
