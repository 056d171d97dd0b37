import test_tabs { css }
import ../salon { open_salon, open_with, read }

with test_tabs

test "the cutoff, the delay and the fee's small print are found" {
  tab = open_salon()

  // Until she has dealt with Jo and with Mom's deposit, the schedule explains only 3 of 8.
  expect read(tab, ".finding small")[..2]
    == ["A guess, until more deposits fit", "A guess · Weekends are paid with Friday"]
  for label in ["Feb 18, $67.51, Exact", "Jo paid cash", "Feb 23, $500.00, No match", "Set aside"] {
    tab.click(label)
  }

  expect read(tab, ".finding strong")[..3] == ["5:00 PM", "1 business day", "2.6% + $0.15"]
  expect read(tab, ".finding small")[..3] == [
    "Or any from 4:45 PM to 5:30 PM",
    "Weekends are paid with Friday",
    "Refunds don't return the fee",
  ]
}

test "a schedule that rests on one deposit is called a guess" {
  tab = open_with("Feb 15 9:00 Ana 65", "Feb 17 63.16")
  expect read(tab, ".finding small")[0] == "A guess, until more deposits fit"
}

test "nothing is said to be found where nothing fits" {
  tab = open_with("Feb 15 9:00 Ana 65", "Feb 17 900")
  expect read(tab, ".finding strong")[..2] == ["Not found", "Not found"]
}

test "a fee that she left blank is worked out" {
  tab = open_with(salon.takings, salon.statement, percent: "", fixed: "")

  // With no fee, a run of appointments happens to make Mom's $500, which mustn't mislead the
  // search.
  expect tab.is_visible("1 of 8 deposits adds up to the cent")
  expect read(tab, ".banner span")
    == ["A fee of 2.6% + $0.15 would make at least 3 deposits add up to the cent."]
  tab.click("Use that fee")
  expect tab.is_visible("6 of 8 deposits add up to the cent") and tab.count(css(".banner")) == 0
}

test "a new fee changes the suggestions, but not a group that she confirmed" {
  tab = open_salon()
  tab.click("Confirm")
  tab.click(css(".finding:nth-child(3)"))
  expect tab.value("Card fee in percent") == "2.60"
  tab.type("Plus, on each payment", "0.25")
  tab.type("Currency", "£ pound")
  tab.click("Save")
  expect read(tab, ".sum dt")[1] == "Fees at 2.6% + £0.15"
  expect tab.is_visible("Feb 16, £189.48, Exact, confirmed")
    and tab.is_visible("Feb 19, £165.28, £0.20 over")
}

test "she can try another schedule, use it, and go back" {
  tab = open_salon()
  tab.click(css(".finding:first-child"))
  expect read(tab, ".fits strong") == ["This explains 3 of 8"]
  tab.click(css(`[data-tip="6:00 PM and 1 business day: 2"]`))
  expect read(tab, ".fits strong") == ["This explains 2 of 8"]
  tab.type("Delay", "3 days")
  tab.click("Use this schedule")
  expect read(tab, ".finding strong")[..2] == ["6:00 PM", "3 business days"]

  tab.click(css(".finding:first-child"))
  expect tab.is_disabled("Use this schedule")
  tab.click("Go back to the best fit")
  expect read(tab, ".finding strong")[..2] == ["5:00 PM", "1 business day"]
}
