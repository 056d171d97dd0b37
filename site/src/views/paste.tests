import test_tabs { css, open_tab }
import ../salon { open_salon, read }

with test_tabs

test "each box says what it understood" {
  tab = open_tab("/")
  expect tab.is_disabled("Match them up")
  tab.type("Your takings", salon.takings)
  tab.type("Your bank deposits", salon.statement)
  expect read(tab, ".understood > *") == [
    "19 payments, Jan 30 to Feb 27, 2027",
    "$1,380.00 by card and $65.00 in cash.",
    "8 deposits, Feb 16 to Feb 26, 2027",
    "$1,719.75 in all.",
    "Skipped 1 line of money going out.",
  ]
}

test "a line that can't be read is pointed out" {
  tab = open_tab("/")
  tab.type("Your takings", "Feb 15 Ana £65\nFeb 15 Bo")
  expect read(tab, ".problems li") == ["Line 2 has no amount that can be read: Feb 15 Bo"]
  expect read(tab, ".understood span") == ["£65.00 by card and £0.00 in cash."]
}

test "she's asked about dates that could be read two ways" {
  tab = open_tab("/")
  tab.type("Your takings", "1/2/2027 Ana 65")
  expect read(tab, ".understood strong") == ["1 payment, Jan 2, 2027"]
  tab.click("3 April")
  expect read(tab, ".understood strong") == ["1 payment, Feb 1, 2027"]
  tab.type("Your takings", "1/2/2027 Ana 65\n1/20/2027 Bo 80")
  expect read(tab, ".understood strong") == ["2 payments, Jan 2 to Jan 20, 2027"]
  expect not tab.is_visible("3 April")
}

test "a fixed fee that's typed in cents is refused" {
  tab = salon.open_with(salon.takings, salon.statement, fixed: "15")
  expect tab.is_visible("Match them up") and tab.value("Your takings") == salon.takings
  tab.type("Plus, on each payment", "0.15")
  tab.click("Match them up")
  expect not tab.is_visible("Match them up")
}

test "a paste that overlaps the last adds only what's new, and Cancel keeps it" {
  tab = open_salon()
  tab.click("Paste more")
  tab.type("Your bank deposits", salon.statement)
  expect tab.is_disabled("Add them")
  tab.type("Your bank deposits", "{salon.statement}\n2027-03-01,PAYOUT,72.90")
  tab.click("Cancel")
  tab.click("Paste more")
  expect tab.is_visible("You have 8 of these already, which won't be added again.")
  tab.click("Add them")
  expect tab.is_visible("Added 0 payments and 1 deposit.")
}

test "a file can be dropped on a box, if it's text" {
  set_time_limit(120s)
  tab = open_tab("/")
  tab.add_file("takings.csv", "text/csv", salon.takings.bytes)
  tab.add_file("takings.xlsx", "application/zip", [0xff, 0xfe])
  tab.drop_files("Your takings", ["takings.csv"])
  expect tab.value("Your takings") == salon.takings and tab.count(css(".paste-box .danger")) == 0
  tab.drop_files("Your takings", ["takings.xlsx"])
  expect tab.value("Your takings") == salon.takings and tab.count(css(".paste-box .danger")) == 1
}

test "the example makes way for her own figures, and Undo brings it back" {
  tab = open_tab("/")
  tab.click("See an example")
  tab.reload()
  tab.click("Start with my own")
  expect tab.value("Your takings") == ""
  tab.click("Undo")
  expect tab.is_visible("Start with my own")
}

test "the currency comes from the first paste" {
  tab = salon.open_with("15 Feb Ana £65", "17 Feb 63.16")
  expect read(tab, ".receipt h2") == ["£63.16"]
}

test "every line that will be left out is listed" {
  tab = open_tab("/")
  tab.type("Your takings", "Dec 15 2026{"\nQuin 65 (10 tip)".repeat(9)}")
  listed = read(tab, ".problems li")
  expect listed.size == 9
  expect listed[8]
    == "Line 10 doesn't make its tip clear, so write it like “65 + 10 tip” or “75 incl 10 tip”: Quin 65 (10 tip)"
}
