import test_tabs { css, open_tab }
import ./rules/days
import ./rules/fixtures { card_fee }
import ./rules/money
import ./rules/processor { busy_weeks, pay_on_time }
import ./rules/records { Taking }
import ./rules/schedule { Schedule }
import ./salon { add_rate, open_salon, open_with, open_with_rates, read, the_day }

with test_tabs

test "every screen fits a phone" {
  set_time_limit(120s)
  tab = open_tab("/")
  tab.resize(360, 740)
  expect not tab.overflows_horizontally(css("html"))
  tab.click("See an example")
  for position in 1..=4 {
    tab.click(css("[role=tab]:nth-child({position})"))
    expect not tab.overflows_horizontally(css("html"))
  }
}

test "other rates and an instant payout fit a phone, however long a rate's name is" {
  set_time_limit(120s)
  tab = open_with_rates(the_day, "Feb 16 Square 132.50\nFeb 17 Square 116.73")
  add_rate(tab, "Keyedinbyhand".repeat(5), "4.1")
  tab.resize(360, 740)
  expect tab.has_text(css(".sum"), "Bo at Keyedinbyhand")
  for opener in [
    css(".finding:nth-child(3)"),
    css(".payments li:first-child button"),
    css(".receipt footer > :first-child"),
  ] {
    tab.click(opener)
    expect not tab.overflows_horizontally(css("dialog"))
    tab.click("Cancel")
  }

  for position in 1..=4 {
    tab.click(css("[role=tab]:nth-child({position})"))
    expect not tab.overflows_horizontally(css("html"))
  }
}

test "a correction and the reason that it's refused fit a phone" {
  set_time_limit(120s)
  tab = open_with(the_day, "Feb 17 Square 252.79")
  tab.click("Confirm")
  tab.resize(360, 740)
  tab.click("Correct Bo's $80.00")
  tab.type("Day", "2027-02-18")
  expect tab.is_visible(css("dialog [role=alert]"))
  expect not tab.overflows_horizontally(css("dialog"))
  box = tab.bounding_box(css("dialog"))
  expect box.x >= 0.0 and box.x + box.width <= 360.0

  // This types February 30 over the field's day.
  for key in ["left", "3", "0"] { tab.press(key) }
  expect read(tab, "dialog [role=alert]") == ["The day is missing, or isn't a real one."]
  tab.type("Day", "2027-02-15")
  tab.click("Save")
  expect read(tab, ".payments small")[0] == "Mon Feb 15, 11:00 AM"
}

test "a whole year is matched to the cent" {
  set_time_limit(120s)
  takings = busy_weeks(5, 52).map(it => Taking { ..it, day: it.day - 52 * 7 })
  credits = pay_on_time(takings, card_fee, Schedule { cutoff: 16 * 60, delay: 3, rhythm: :closed })
  taken = takings.map(it => {
    "{days.date_of(it.day)},{days.show_time(it.minute else 0)},{it.client},{money.plain(it.amount)}"
  })

  banked = credits.map(it => "{days.date_of(it.day)} {money.plain(it.amount)}")
  tab = open_with("Date,Time,Client,Amount\n{taken.join("\n")}", banked.join("\n"))
  expect read(tab, "h1") == ["{credits.size} of {credits.size} deposits add up to the cent"]
  tab.click("Confirm the {credits.size} plain matches")
  expect tab.is_visible("You've checked them all.")
}

test "a saved book that has been damaged isn't shown" {
  tab = open_salon()
  tab.click("Confirm")
  saved = tab.stored(:local, "book") else ""
  tab.store(:local, "book", saved.replace(`"tender":"card"`, `"tender":"cash"`))
  tab.reload()
  expect tab.has_text(css("main"), "What was saved in this browser couldn't be read")
}

// The page saved this when a group had just one fee. Its first deposit was confirmed $0.72 short.
const one_fee_book = concat([
  `{"book":{"payments":[`,
  `[1,{"id":1,"taking":{"day":20865,"minute":540,"client":"Ana","service":"","amount":6000,"tender":"card"},"pasted_amount":6000,"deposit":6}],`,
  `[2,{"id":2,"taking":{"day":20865,"minute":660,"client":"Bo","service":"","amount":8000,"tender":"card"},"pasted_amount":8000,"deposit":6}],`,
  `[3,{"id":3,"taking":{"day":20865,"minute":840,"client":"Cy","service":"","amount":12000,"tender":"card"},"pasted_amount":12000,"deposit":6}],`,
  `[4,{"id":4,"taking":{"day":20867,"minute":540,"client":"Di","service":"","amount":5000,"tender":"card"},"pasted_amount":5000}],`,
  `[5,{"id":5,"taking":{"day":20875,"minute":540,"client":"Ed","service":"","amount":6500,"tender":"card"},"pasted_amount":6500}]],`,
  `"deposits":[[6,{"id":6,"credit":{"day":20866,"amount":25207,"memo":"Square"},`,
  `"status":{"confirmed":{"rate":260,"fixed":15,"rounding":"half_up","refunding":"fee_kept"}}}],`,
  `[7,{"id":7,"credit":{"day":20868,"amount":4855,"memo":"Square"},"status":"open"}]],"next_id":8},`,
  `"fee":{"rate":260,"fixed":15,"rounding":"half_up","refunding":"fee_kept"},"currency":"dollar","is_example":false}`,
]).utf8_lossy()

test "a book from before there were other rates has the same groups and figures" {
  set_time_limit(120s)
  tab = open_tab("/")
  tab.store(:local, "book", one_fee_book)
  tab.reload()
  expect tab.is_visible("Feb 17, $252.07, $0.72 short, confirmed")
  expect tab.is_visible("Feb 19, $48.55, Exact")
  tab.click("Income")
  expect read(tab, ".statement dd") == ["$375.00", "$0.00", "$0.00", "−$10.50", "−$0.72", "$363.78"]
  expect read(tab, ".places dd") == ["$252.07", "$48.55", "$63.16", "$0.00", "$0.00"]
}

test "random clicking breaks nothing" {
  set_time_limit(120s)
  open_salon().run_random_steps(60)
}

test "random clicking breaks nothing with other rates and an instant payout" {
  set_time_limit(120s)
  open_with_rates(the_day, "Feb 16 Square 132.97\nFeb 17 Square 116.73").run_random_steps(60)
}
