import test_tabs { css, open_tab }
import ../salon { open_salon, read }

with test_tabs

test "each box says what it understood" {
  set_time_limit(120s)
  tab = open_tab("/")
  expect tab.is_disabled("Match them up")
  tab.type("Your takings", salon.takings)
  tab.type("Your bank deposits", salon.statement)
  expect read(tab, ".understood > *") == [
    "19 payments, Jan 30 to Feb 27, 2027",
    "$1,380.00 by card and $65.00 in cash.",
    "8 deposits, Feb 16 to Feb 26, 2027",
    "$1,719.75 in all.",
    "Skipped 1 line of money going out.",
  ]
}

test "a line that can't be read is pointed out" {
  tab = open_tab("/")
  tab.type("Your takings", "Feb 15 Ana £65\nFeb 15 Bo")
  expect read(tab, ".problems li") == ["Line 2 has no amount that can be read: Feb 15 Bo"]
  expect read(tab, ".understood span") == ["£65.00 by card and £0.00 in cash."]
}

test "she's asked about dates that could be read two ways" {
  tab = open_tab("/")
  tab.type("Your takings", "1/2/2027 Ana 65")
  expect read(tab, ".understood strong") == ["1 payment, Jan 2, 2027"]
  tab.click("3 April")
  expect read(tab, ".understood strong") == ["1 payment, Feb 1, 2027"]
  tab.type("Your takings", "1/2/2027 Ana 65\n1/20/2027 Bo 80")
  expect read(tab, ".understood strong") == ["2 payments, Jan 2 to Jan 20, 2027"]
  expect not tab.is_visible("3 April")
}

test "a fixed fee that's typed in cents is refused" {
  tab = salon.open_with(salon.takings, salon.statement, fixed: "15")
  expect tab.is_visible("Match them up") and tab.value("Your takings") == salon.takings
  tab.type("Plus, on each payment", "0.15")
  tab.click("Match them up")
  expect not tab.is_visible("Match them up")
}

test "a paste that overlaps the last adds only what's new, and Cancel keeps it" {
  tab = open_salon()
  tab.click("Paste more")
  tab.type("Your bank deposits", salon.statement)
  expect tab.is_disabled("Add them")
  tab.type("Your bank deposits", "{salon.statement}\n2027-03-01,PAYOUT,72.90")
  tab.click("Cancel")
  tab.click("Paste more")
  expect tab.is_visible("You have 8 of these already, which won't be added again.")
  tab.click("Add them")
  expect tab.is_visible("Added 0 payments and 1 deposit.")
}

test "a file can be dropped on a box, if it's text" {
  set_time_limit(120s)
  tab = open_tab("/")
  tab.add_file("takings.csv", "text/csv", salon.takings.bytes)
  tab.add_file("takings.xlsx", "application/zip", [0xff, 0xfe])
  tab.drop_files("Your takings", ["takings.csv"])
  expect tab.value("Your takings") == salon.takings and tab.count(css(".paste-box .danger")) == 0
  tab.drop_files("Your takings", ["takings.xlsx"])
  expect tab.value("Your takings") == salon.takings and tab.count(css(".paste-box .danger")) == 1
}

test "the example makes way for her own figures, and Undo brings it back" {
  tab = open_tab("/")
  tab.click("See an example")
  tab.reload()
  tab.click("Start with my own")
  expect tab.value("Your takings") == ""
  tab.click("Undo")
  expect tab.is_visible("Start with my own")
}

test "the currency comes from the first paste" {
  tab = salon.open_with("15 Feb Ana £65", "17 Feb 63.16")
  expect read(tab, ".receipt h2") == ["£63.16"]
}

test "every line that will be left out is listed" {
  tab = open_tab("/")
  tab.type("Your takings", "Dec 15 2026{"\nQuin 65 (10 tip)".repeat(9)}")
  listed = read(tab, ".problems li")
  expect listed.size == 9
  expect listed[8]
    == "Line 10 doesn't make its tip clear, so write it like “65 + 10 tip” or “75 incl 10 tip”: Quin 65 (10 tip)"
}

test "her own sums don't add to her income" {
  set_time_limit(120s)
  notes = "Dec 15 2026\n9:00 Ana 65\n10:00 Bo 80 cash\nCy 75 total\nDay total 220\nCard total 140\nWeek: 900"
  tab = salon.open_with(notes, "")
  tab.click("Income")
  expect read(tab, ".lead > *")[0] == "You earned $216.06 after fees"
}

test "card payments with their tips make an exact group" {
  sheet = """
    Date,Client,Card,Cash,Venmo,Tip
    2026-12-15,Ana,65,,,10
    2026-12-15,Bo,,40,,5
    2026-12-15,Cy,,,80,
    2026-12-15,Di,50,20,,8
    """
  tab = salon.open_with(sheet, "2026-12-17 129.24")
  expect tab.is_visible("Dec 17, $129.24, Exact")
  expect tab.has_text(css(".receipt"), "$75.00") and tab.has_text(css(".receipt"), "$58.00")
}

test "a row with a cash tip isn't added twice" {
  sheet = "Date,Client,Amount,Card Tip,Cash Tip,Method\n2026-12-15,Ana,65,10,,Card\n2026-12-15,Bo,65,,10,Card"
  tab = salon.open_with(sheet, "")
  tab.click("Paste more")
  tab.type("Your takings", sheet)
  expect read(tab, ".understood span") == [
    "$140.00 by card and $10.00 in cash.",
    "Each amount is Amount + Card Tip + Cash Tip.",
    "You have 3 of these already, which won't be added again.",
  ]
  expect tab.is_disabled("Add them")
}

test "a balance isn't counted as a deposit, or as money going out" {
  tab = open_tab("/")
  tab.type(
    "Your bank deposits",
    "12/14/2026 Beginning Balance 1,000.00\n12/17/2026 Square 72.90 1,072.90\n12/18/2026 Rent 300.00 772.90",
  )
  expect read(tab, ".understood > *")
    == ["1 deposit, Dec 17, 2026", "$72.90 in all.", "Skipped 1 line of money going out."]
}

test "she's warned of a payment that seems to be saved already, with other figures" {
  tab = salon.open_with("12/15/2026 Ana 65\n12/15/2026 Bo 40", "")
  tab.click("Paste more")
  tab.type("Your takings", "Dec 15 2026\nAna 65 + 10 tip\nBo 40\nBo 5 cash")
  expect read(tab, ".lookalikes li") == ["Ana, Dec 15: $75.00 here, and $65.00 saved"]
}

test "a column that isn't counted is named before she adds its row, and a total settles it" {
  tab = open_tab("/")
  tab.type("Your takings", "Date,Client,Price,Retail,Method\n2026-12-15,Ana,65,20,Card")
  expect read(tab, ".problems li") == [
    "Line 2 has a figure under “Retail” that isn't counted, so choose above what to do with it: 2026-12-15,Ana,65,20,Card",
  ]
  expect tab.is_disabled("Match them up")
  tab.type("Your takings", "Date,Client,Price,Retail,Total Paid\n2026-12-15,Ana,65,20,85")
  expect read(tab, ".understood span") == ["$85.00 by card and $0.00 in cash."]
}

test "a file doesn't replace what she typed without asking" {
  set_time_limit(120s)
  tab = open_tab("/")
  tab.add_file("takings.csv", "text/csv", salon.takings.bytes)
  tab.type("Your takings", "Feb 15 Ana 65")
  tab.drop_files("Your takings", ["takings.csv"])
  expect tab.has_text(css("dialog"), "Replace what's in this box?")
  tab.click("Keep it")
  expect tab.value("Your takings") == "Feb 15 Ana 65"
}

test "her own figures don't join an example that another tab has opened" {
  tab = open_salon()
  tab.click("Paste more")
  tab.type("Your takings", "Feb 15 Zoe 65")
  other = open_tab("/")
  for label in ["Payments", "Erase everything", "Erase", "See an example"] { other.click(label) }
  tab.click("Add them")
  expect not tab.is_visible("Start with my own")
  tab.click("Payments")
  expect read(tab, "h1") == ["1 payment"]
}

test "in either form and either box, a file replaces her text only if she agrees" {
  set_time_limit(120s)
  (is_first, box) = (each(true, false), each("Your takings", "Your bank deposits"))
  tab = if is_first { open_tab("/") } else { open_salon() }
  if not is_first { tab.click("Paste more") }
  tab.add_file("new.csv", "text/csv", "Feb 16 40".bytes)
  tab.type(box, "Feb 15 65")
  for (answer, text) in [("Keep it", "Feb 15 65"), ("Replace", "Feb 16 40")] {
    tab.drop_files(box, ["new.csv"])
    tab.click(answer)
    expect tab.value(box) == text
  }
}

test "she can choose the year of each box's dates" {
  tab = open_tab("/")
  tab.type("Your takings", "Mon Jan 5\n9:00 Ana 65\nTue Dec 15\n9:00 Di 50")
  tab.type("Your bank deposits", "01/06 Square 63.16\n12/16 Square 48.55")
  expect read(tab, ".problems li") == [
    "Line 1 is dated a Monday, but Jan 5, 2027 is a Tuesday, so check its year: Mon Jan 5",
    "Line 2 is dated a Monday, but Jan 5, 2027 is a Tuesday, so check its year: 9:00 Ana 65",
  ]
  tab.type("Year of your bank deposits", "2026")
  expect read(tab, ".understood strong")
    == ["1 payment, Dec 15, 2026", "2 deposits, Jan 6 to Dec 16, 2026"]
  tab.type("Year of your takings", "2026")
  expect read(tab, ".understood > *, .problems li") == [
    "2 payments, Jan 5 to Dec 15, 2026",
    "$115.00 by card and $0.00 in cash.",
    "2 deposits, Jan 6 to Dec 16, 2026",
    "$111.71 in all.",
  ]
  tab.type("Card fee in percent", "2.6")
  tab.type("Plus, on each payment", "0.15")
  tab.click("Match them up")
  expect read(tab, "h1") == ["2 of 2 deposits add up to the cent"]
}

test "a year is asked for only if a date has none, and goes when its box is emptied" {
  tab = open_tab("/")
  tab.type("Your takings", "2027-01-05 Ana 65")
  expect not tab.is_visible("Year of your takings")
  tab.type("Your takings", "Jan 5 Ana 65")
  tab.type("Year of your takings", "2025")
  tab.type("Your takings", "Jan 6 Ana 65")
  expect read(tab, ".understood strong") == ["1 payment, Jan 6, 2025"]
  tab.type("Your takings", "")
  tab.type("Your takings", "Jan 6 Ana 65")
  expect read(tab, ".understood strong") == ["1 payment, Jan 6, 2027"]
}
