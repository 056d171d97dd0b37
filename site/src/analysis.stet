// What the page works out from the saved book. None of it is saved.
import locale
import time
import ./rules/days { Day }
import ./rules/discovery { Evidence }
import ./rules/fee_search
import ./rules/group
import ./rules/matcher
import ./rules/schedule as schedules
import ./store

pub var today = local_day()

fn local_day() -> Day {
  now = Clock.now()
  (locale.local_date(now) else time.date(now)).day_number()
}

// A tab that's left open still sees a payment become overdue.
task follow_the_date {
  loop {
    await sleep(1m)
    @today = local_day()
  }
}

pub live evidence = Evidence(store.book, store.entered_fee)
pub live trials = discovery.try_all(@evidence)
pub live best = discovery.best(@trials)
pub live schedule = @best?.schedule else schedules.usual
pub live fee = fee_search.with_small_print(store.book, @schedule, store.entered_fee)

// The book with the page's suggestions in it.
pub live draft = matcher.suggest(store.book, @schedule, @fee)
pub live deposits = @draft.deposits_by_day()
pub live groups = group.all_in(@draft)
