import test_tabs { BrowserTab, css, open_tab }
import ../salon { open_with, read }

with test_tabs

const notes = "Feb 16\n9:00 Ana 65\n10:00 Bo 65 (10 tip)"

test "a line that was left out waits under Paste more, until she mends it" {
  tab = open_with(notes, "")
  expect tab.is_visible(
    "Added 1 payment and 0 deposits. 1 line was left out, and is under Paste more."
  )
  tab.click("Paste more")
  expect tab.value("Your takings") == notes
  expect tab.is_visible("You have 1 of these already, which won't be added again.")
  expect read(tab, ".problems code") == ["10:00 Bo 65 (10 tip)"]

  tab.type("Your takings", notes.replace("(10 tip)", "+ 10 tip"))
  tab.click("Add them")
  expect tab.is_visible("Added 1 payment and 0 deposits.")
  tab.click("Payments")
  expect read(tab, "h1") == ["2 payments"]
  expect read(tab, "tbody td:nth-child(3)") == ["$75.00", "$65.00"]
  tab.click("Paste more")
  expect tab.value("Your takings") == ""
}

test "Erase everything empties the boxes, and forgets her choices" {
  tab = open_tab("/")
  tab.type("Your takings", "1/2 Ana 65\n1/2 Bo")
  tab.type("Your bank deposits", "1/2 Square")
  tab.type("Year of your takings", "2026")
  for label in ["3 April", "Match them up", "Paste more"] { tab.click(label) }
  expect tab.value("Your bank deposits") == "1/2 Square"
  for label in ["Cancel", "Payments", "Erase everything", "Erase"] { tab.click(label) }
  expect tab.value("Your takings") == "" and tab.value("Your bank deposits") == ""
  tab.type("Your takings", "1/2 Ana 65")
  expect read(tab, ".understood strong") == ["1 payment, Jan 2, 2027"]
}
