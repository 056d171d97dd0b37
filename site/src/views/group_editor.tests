import test_tabs { css, open_tab }
import ../rules/days
import ../salon { open_salon, read }

with test_tabs

test "she's offered no cash, nothing later than the deposit and nothing that's confirmed" {
  tab = open_salon()
  tab.click("Confirm")
  tab.click("Next")
  tab.click("Pick by hand")
  expect read(tab, ".choice > :last-child")
    == ["$100.00", "−$20.00", "$60.00", "$90.00", "$35.00", "$200.00", "$45.00", "$120.00"]
  expect read(tab, ".running > *") == ["3 ticked, worth $194.35 after fees", "Exact"]
}

test "a payment that she takes from another suggestion leaves it" {
  tab = open_salon()
  tab.click("Feb 17, $194.35, Exact")
  tab.click("Pick by hand")
  tab.click("Gus's $200.00")
  expect read(tab, ".running > *")
    == ["4 ticked, worth $389.00 after fees", "Deposit is $194.65 short"]
  tab.click("Confirm these anyway")
  expect read(tab, ".payments .client") == ["Di", "Flo", "Gus", "Hal"]
  expect tab.is_visible("Feb 26, $194.65, No match")
}

test "an empty group can't be confirmed, and Escape leaves the suggestion as it was" {
  tab = open_salon()
  tab.click("Feb 26, $194.65, Exact")
  tab.click("Pick by hand")
  tab.click("Gus's $200.00")
  expect tab.is_disabled("Confirm these anyway")
  tab.press("escape")
  expect read(tab, ".verdict .badge") == ["Exact"]
}

test "a ticked payment drops out if another tab confirms it elsewhere" {
  tab = open_salon()
  tab.click("Feb 17, $194.35, Exact")
  tab.click("Pick by hand")
  tab.click("Bo's $80.00")
  open_tab("/").click("Confirm")
  expect read(tab, ".running > *") == ["3 ticked, worth $194.35 after fees", "Exact"]
}

test "a payment that was held for half a year can be picked when it arrives" {
  tab = salon.open_with("2026-08-30 Ana 650", "2027-02-26 632.95")
  tab.click("Pick by hand")
  expect read(tab, ".choice > :last-child") == ["$650.00"]
}

test "whatever is overdue can be cleared by the deposit that pays it" {
  set_time_limit(120s)
  taken = days.date_of(20_875 - each(15, 120, 121, 3_000))
  tab = salon.open_with("{taken} Ana 650", "2027-02-26 600.00")
  tab.click("Pick by hand")
  tab.click("Ana's $650.00")
  tab.click("Confirm these anyway")
  tab.click("Outstanding")
  expect read(tab, "h1") == ["Nothing is outstanding"]
}
