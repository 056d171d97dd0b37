import test_tabs { BrowserTab, css, open_tab }
import ../salon { add_rate, correct, download, open_next_day, read, receipt, show, the_day }

with test_tabs

fn open_day(taken: Str, banked: Str) -> BrowserTab {
  tab = open_next_day(taken, banked)
  add_rate(tab, "Card on file", "3.5")
  tab
}

fn refusal(tab: BrowserTab) -> List<Text> { read(tab, "dialog [role=alert]") }

const cy = "Cy's $120.00"
const di = "Di's $120.00"

fn open_paid_ahead() -> BrowserTab {
  tab = open_day(the_day, "Feb 10 Square 116.73\nFeb 17 Square 136.06")
  expect read(tab, ".deposit small") == ["No match", "Exact"]
  show(tab, "Outstanding")
  expect read(tab, ".overdue .who") == [cy]
  correct(tab, cy, "Day", "2027-02-09")
  tab
}

test "a client who paid ahead is matched once her day is corrected, until one Undo" {
  set_time_limit(120s)
  tab = open_paid_ahead()
  expect read(tab, "h1") == ["Nothing is outstanding"]
  tab.click("Deposits")
  expect read(tab, ".deposit small") == ["Exact", "Exact"]
  expect tab.is_visible("Confirm the 2 plain matches")
  expect tab.attribute(css("[data-tip^=Cy]"), "data-tip")
    == "Cy's $120.00 · Tue Feb 9, 2:00 PM · Matched to Feb 10"
  tab.click("Undo")
  show(tab, "Outstanding")
  expect read(tab, ".overdue .who") == [cy]
}

test "a corrected payment isn't added again under either day" {
  set_time_limit(120s)
  tab = open_paid_ahead()
  tab.reload()
  tab.click("Paste more")
  for again in [the_day, "Feb 9\n2:00 Cy 120"] {
    tab.type("Your takings", again)
    expect tab.is_disabled("Add them")
  }

  tab.type("Your takings", "Feb 16\n2:00 Cy 130")
  expect read(tab, ".lookalikes li") == ["Cy, Feb 16: $130.00 here, and $120.00 saved on Feb 9"]
  tab.type("Your takings", "Feb 23\n2:00 Cy 120")
  tab.click("Add them")
  tab.click("Payments")
  expect read(tab, "h1") == ["4 payments"]
}

// Both deposits are confirmed, and the second is Cy's.
fn open_paid_late() -> BrowserTab {
  tab = open_day(the_day, "Feb 17 Square 136.06\nFeb 24 Square 116.73")
  tab.click("Confirm")
  tab.click("Feb 24, $116.73, Exact")
  tab.click("Confirm")
  tab
}

fn are_both_confirmed(tab: BrowserTab) -> Bool {
  tab.is_visible("Feb 17, $136.06, Exact, confirmed")
    and tab.is_visible("Feb 24, $116.73, Exact, confirmed")
}

test "a client who paid late stays in her confirmed group, and is no longer held back" {
  set_time_limit(120s)
  tab = open_paid_late()
  show(tab, "Outstanding")
  expect read(tab, ".held small") == ["Tue Feb 16, 2:00 PM · Paid Feb 24, 7 days late"]
  correct(tab, cy, "Day", "2027-02-23")
  for _ in 0..2 {
    show(tab, "Outstanding")
    expect read(tab, ".held") == []
    tab.click("Deposits")
    expect are_both_confirmed(tab)
    tab.reload()
  }
}

test "changing the amount as well undoes its group and no other, and one Undo takes back both" {
  set_time_limit(120s)
  tab = open_paid_late()
  tab.click("Correct {cy}")
  day = each("2027-02-23", "2027-02-25")
  tab.type("Day", day)
  tab.type("Amount with tip", "130")
  tab.click("Save")
  expect read(tab, ".deposit.confirmed strong") == ["$136.06"]
  expect download(tab)[2].starts_with("{day},2:00 PM,Cy,,Card,130.00")
  tab.click("Undo")
  expect download(tab)[2]
    == "2027-02-16,2:00 PM,Cy,,Card,120.00,3.27,116.73,Confirmed,2027-02-24,Usual rate"
}

test "a day after its confirmed deposit is refused, though the deposit's own day isn't" {
  set_time_limit(120s)
  tab = open_paid_late()
  tab.click("Correct {cy}")
  tab.type("Day", "2027-02-25")
  expect tab.is_disabled("Save")
    and refusal(tab) == [
      "The day can't be after Feb 24, when its confirmed deposit came. To move it later, reopen that deposit first.",
    ]
  tab.type("Day", "2027-02-24")
  tab.click("Save")
  expect are_both_confirmed(tab) and download(tab)[2].starts_with("2027-02-24,")
}

test "a payment keeps its rate in another month, whether she set it or the page found it" {
  set_time_limit(120s)
  tab = open_day(the_day.replace("Feb 16", "Feb 1"), "Feb 2 Square 252.07")
  is_set = each(false, true)
  if is_set { salon.set_rate(tab, "Bo's $80.00", salon.at_on_file) }
  tab.click("Confirm")
  correct(tab, "Bo's $80.00", "Day", "2027-01-31")
  expect receipt(tab)
    == ["Exact", "Confirmed", "Fees at 2.6% + $0.15 −$4.98", "Bo at Card on file −$2.95"]
  tab.click("Income")
  expect read(tab, "tbody td:first-child, tbody td:last-child")
    == ["January 2027", "$77.05", "February 2027", "$175.02"]
  expect download(tab)[0]
    == "2027-01-31,11:00 AM,Bo,,Card,80.00,2.95,77.05,Confirmed,2027-02-02,Card on file"
  tab.click("Correct Bo's $80.00")
  expect read(tab, "dialog [aria-label=Rate] :checked")
    == [if is_set { salon.at_on_file } else { "Not set" }]
}

fn open_overdue() -> BrowserTab {
  tab = open_day("{the_day}\nFeb 23\n4:00 Di 120", "Feb 17 Square 252.79")
  show(tab, "Outstanding")
  tab
}

const di_overdue: List<Text> = ["Tue Feb 23, 4:00 PM · Was due Feb 24, 5 days ago"]

test "the due day goes by the new time, or by none" {
  set_time_limit(120s)
  tab = open_overdue()
  expect read(tab, ".overdue small") == di_overdue
  correct(tab, di, "Time", "5:00 PM")
  expect read(tab, ".pending small") == ["Tue Feb 23, 5:00 PM · Due Thu Feb 25"]
  correct(tab, di, "Time", "")
  expect read(tab, ".overdue small") == ["Tue Feb 23 · Was due Feb 24, 5 days ago"]
}

test "a correction that's refused says why, and none of it is saved" {
  set_time_limit(120s)
  tab = open_overdue()
  saved = tab.stored(:local, "book")
  for (field, value, why) in [
    ("Day", "2027-03-02", "The day can't be after today."),
    ("Day", "", "The day is missing, or isn't a real one."),
    ("Day", "1999-12-31", "The day can't be before 2000."),
    ("Time", "25:00", "That isn't a real time. Write it like 5:30 PM, or leave it blank."),
    ("Amount with tip", "0", "Enter an amount of up to a million that isn't zero."),
  ] {
    tab.click("Correct {di}")
    tab.type("Amount with tip", "130")
    expect refusal(tab) == []
    tab.type(field, value)
    tab.press_in("Time", "enter")
    expect refusal(tab) == [why] and tab.is_disabled("Save")
    tab.click("Cancel")
  }

  expect tab.stored(:local, "book") == saved and read(tab, ".overdue small") == di_overdue
  tab.click("Correct {di}")
  tab.type("Amount with tip", "130")
  tab.type("Day", "2027-03-01")
  tab.click("Save")
  expect read(tab, ".pending .who, .pending .net") == ["Di's $130.00", "$126.47"]
}

test "correcting the day leaves the amount that another tab has saved, and the other way round" {
  set_time_limit(120s)
  first = open_overdue()
  changes = [("Day", "2027-02-26"), ("Amount with tip", "130")]
  (mine, theirs) = each((changes[0], changes[1]), (changes[1], changes[0]))
  first.click("Correct {di}")
  first.type(mine.0, mine.1)
  second = open_tab("/")
  show(second, "Outstanding")
  correct(second, di, theirs.0, theirs.1)
  first.click("Save")
  expect download(first)[3].starts_with("2027-02-26,4:00 PM,Di,,Card,130.00")
}
