import test_tabs { css }
import ../salon { open_salon, open_with, read }

with test_tabs

test "income is the takings less refunds and fees, and is all accounted for" {
  set_time_limit(120s)
  tab = open_salon()
  tab.click("Confirm the 3 plain matches")
  tab.click("Income")
  expect read(tab, ".lead > *") == [
    "You earned $1,406.20 after fees",
    "Jan 30 to Feb 27, 2027. This may change, with 5 deposits left to check.",
  ]
  expect read(tab, ".statement dd") == ["$1,400.00", "$65.00", "−$20.00", "−$38.80", "$1,406.20"]
  expect tab.has_text(css(".statement p"), "Fees come to 2.77% of")
  expect read(tab, ".places dd") == ["$515.17", "$694.84", "$72.90", "$58.29", "$65.00"]
  expect tab.attribute(css(".bar [data-place=overdue]"), "style") == "flex-grow: 5829;"
}

test "once all is confirmed, what's in the bank is the sum of the deposits" {
  set_time_limit(120s)
  tab = open_salon()
  tab.click("Feb 18, $67.51, Exact")
  tab.click("Jo paid cash")
  tab.click("Feb 23, $500.00, No match")
  tab.click("Set aside")
  while tab.count(css(".receipt .end")) > 0 { tab.click(css(".receipt .end")) }

  tab.click("Income")
  expect read(tab, ".places dd") == ["$1,219.75", "$0.00", "$72.90", "$0.00", "$125.00"]
  expect read(tab, ".statement dd")
    == ["$1,340.00", "$125.00", "−$20.00", "−$37.09", "$9.74", "$1,417.65"]
  expect read(tab, "tbody td") == [
    "January 2027", "$25.00", "$0.00", "$0.00", "$0.00", "$25.00",
    "February 2027", "$1,440.00", "−$20.00", "−$37.09", "$9.74", "$1,392.65",
  ]
}

test "deposits alone aren't income" {
  set_time_limit(120s)
  tab = open_with("", "Feb 17 63.16")
  tab.click("Income")
  expect read(tab, ".lead > *")
    == ["You earned $0.00 after fees", "You haven't pasted any takings yet."]
}
