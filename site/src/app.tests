import test_tabs { css, open_tab }
import ./rules/days
import ./rules/fixtures { card_fee }
import ./rules/money
import ./rules/processor { busy_weeks, pay_on_time }
import ./rules/records { Taking }
import ./rules/schedule { Schedule }
import ./salon { open_salon, open_with, read }

with test_tabs

test "every screen fits a phone" {
  set_time_limit(120s)
  tab = open_tab("/")
  tab.resize(360, 740)
  expect not tab.overflows_horizontally(css("html"))
  tab.click("See an example")
  for position in 1..=4 {
    tab.click(css("[role=tab]:nth-child({position})"))
    expect not tab.overflows_horizontally(css("html"))
  }
}

test "a whole year is matched to the cent" {
  set_time_limit(120s)
  takings = busy_weeks(5, 52).map(it => Taking { ..it, day: it.day - 52 * 7 })
  credits = pay_on_time(takings, card_fee, Schedule { cutoff: 16 * 60, delay: 3, rhythm: :closed })
  taken = takings.map(it => {
    "{days.date_of(it.day)},{days.show_time(it.minute else 0)},{it.client},{money.plain(it.amount)}"
  })

  banked = credits.map(it => "{days.date_of(it.day)} {money.plain(it.amount)}")
  tab = open_with("Date,Time,Client,Amount\n{taken.join("\n")}", banked.join("\n"))
  expect read(tab, "h1") == ["{credits.size} of {credits.size} deposits add up to the cent"]
  tab.click("Confirm the {credits.size} plain matches")
  expect tab.is_visible("You've checked them all.")
}

test "a saved book that has been damaged isn't shown" {
  tab = open_salon()
  tab.click("Confirm")
  saved = tab.stored(:local, "book") else ""
  tab.store(:local, "book", saved.replace(`"tender":"card"`, `"tender":"cash"`))
  tab.reload()
  expect tab.has_text(css("main"), "What was saved in this browser couldn't be read")
}

test "random clicking breaks nothing" {
  set_time_limit(120s)
  open_salon().run_random_steps(60)
}
