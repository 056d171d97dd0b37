import test_tabs { css, wait }
import ../salon { choose_next_day, open_salon, open_with, read, show }

with test_tabs

test "each payment that's in no deposit is pending or overdue, net of its fee" {
  tab = open_salon()
  expect read(tab, ".finding:last-child > :not(.name)")
    == ["$194.65", "1 paid late, 1 still overdue"]
  tab.click(css(".finding:last-child"))
  expect read(tab, "h1") == ["$131.19 is still to reach your bank"]
  expect read(tab, ".sheet header strong") == ["$58.29", "$72.90"]
  expect read(tab, ".who") == ["Jo's $60.00", "Quin's $75.00", "Gus's $200.00"]
  expect read(tab, ".net") == ["$58.29", "$72.90", "$194.65"]
  expect read(tab, ".list small") == [
    "Wed Feb 17, 12:00 PM · Was due Feb 18, 11 days ago",
    "Sat Feb 27, 10:00 AM · Due Mon Mar 1",
    "Tue Feb 16, 12:00 PM · Paid Feb 26, 9 days late",
  ]
  expect read(tab, ".overdue .alert")
    == ["1 deposit has no match yet, and may hold some of this money."]
}

test "a pending payment becomes overdue while the page is open" {
  tab = open_salon()
  show(tab, "Outstanding")

  // It's 9 AM on the Monday that Quin's is due, so it has until the end of Wednesday.
  wait(62h)
  expect read(tab, ".pending .who") == ["Quin's $75.00"]
  wait(2h)
  expect read(tab, ".overdue .who") == ["Jo's $60.00", "Quin's $75.00"]
  expect tab.is_visible("Nothing is on its way.")
  expect tab.has_text(
    css(".overdue .alert:not(.unmatched)"),
    "Feb 16 to Feb 26, 2027, and 1 of these fell due outside",
  )
}

test "an overdue payment that was cash is no longer outstanding" {
  tab = open_salon()
  show(tab, "Outstanding")
  tab.click("Jo's $60.00 was cash")
  expect tab.is_visible("Nothing is overdue.")
    and read(tab, "h1") == ["$72.90 is still to reach your bank"]
}

test "the note to her processor has the overdue payments and no names" {
  tab = open_salon()
  show(tab, "Outstanding")
  tab.click("Copy a note to my processor")
  expect (tab.copied() else "").lines()[2..] == ["- Wed Feb 17, 12:00 PM: $60.00"]
}

test "it says so when all is paid, or only a refund is left" {
  tab = open_with("Feb 15 Ana 65\nFeb 27 Ana refund 20", "Feb 17 63.16")
  show(tab, "Outstanding")
  expect read(tab, "h1") == ["$20.00 is still to be taken for refunds"]
  tab.click("Correct Ana's $20.00 refund")
  tab.click("Delete payment")
  expect read(tab, "h1") == ["Nothing is outstanding"]
}

test "a double click marks only one payment as cash" {
  set_time_limit(120s)
  tab = open_with("Feb 15\nAna 65\nBo 80\nCy 50", "")
  show(tab, "Outstanding")
  tab.double_click("Ana's $65.00 was cash")
  expect read(tab, ".overdue .who") == ["Bo's $80.00", "Cy's $50.00"]
}

test "she's warned of a payment that fell due before her statement begins" {
  tab = open_with("Feb 1 Ana 80\nFeb 15 Bo 65", "Feb 17 63.16")
  show(tab, "Outstanding")
  expect tab.has_text(css(".overdue .alert"), "1 of these fell due outside")
}

test "she's warned that a week may be missing from the middle of her statement" {
  taken = "2027-02-04 10:00 Di 50\n2027-02-08 10:00 Ed 90\n2027-02-16 10:00 Gus 40"
  banked = "2027-02-05 Square 48.55\n2027-02-17 Square 38.81"
  tab = open_with(taken, banked)
  show(tab, "Outstanding")
  expect read(tab, ".overdue .who, .overdue .net") == ["Ed's $90.00", "$87.51"]
  expect read(tab, ".overdue .alert") == [
    "You have no deposits between Feb 5 and Feb 17, 2027, when some of these fell due. Your statement may be missing those days, so check it before you chase them.",
  ]

  tab.click("Paste more")
  tab.type("Your takings", "2027-02-11 10:00 Flo 70")
  tab.type("Your bank deposits", "2027-02-12 Square 68.03")
  tab.click("Add them")
  expect read(tab, ".overdue .who") == ["Ed's $90.00"] and read(tab, ".overdue .alert") == []
}

type InJanuary = Int where 1 <= it <= 28

test "just the long gaps in which a payment fell due are named, in any statement" (
  deposits: [InJanuary; 3],
  payments: [InJanuary; 2],
) {
  set_time_limit(120s)
  tab = open_with(
    payments.map(it => "1/{it}/2027 Ana 50").join("\n"),
    deposits.map(it => "1/{it}/2027 Mom 900").join("\n"),
  )

  show(tab, "Outstanding")
  (details, warnings) = (read(tab, ".overdue small"), read(tab, ".overdue .alert").join(" "))
  expect details.size == 2
  for start in deposits {
    for end in deposits {
      inside = List.filled_by(max(end - start - 1, 0), it => start + 1 + it)
      is_gap = inside.size >= 7 and not inside.any(day => deposits.any(it => it == day))
      has_due = inside.any(day => details.any(it => it.contains("due Jan {day},")))
      expect warnings.contains("between Jan {start} and Jan {end},") == (is_gap and has_due)
    }
  }
}

test "a refund doesn't hide what she's owed" {
  set_time_limit(120s)
  tab = open_with(
    "Feb 9\n10:00 Ana 100\nFeb 11\n10:00 Ana refund 100\nFeb 16\n10:00 Bo 70\n11:00 Cy 60",
    "Feb 10 Square 97.25\nFeb 12 Square -100.00\nFeb 17 Square 58.29",
  )
  choose_next_day(tab)
  show(tab, "Outstanding")
  expect read(tab, "h1") == ["$68.03 is still to reach your bank"]
  expect read(tab, ".sheet header strong") == ["$68.03", "$0.00"]
  expect read(tab, ".refunds")
    == ["$100.00 is still to be taken for refunds.", "Refunds, counted apart: $100.00"]
  expect not tab.has_text(css("main"), "31.97")
  tab.click("Income")
  expect read(tab, "h1") == ["You earned $123.57 after fees"]
  expect read(tab, ".places dd") == ["$0.00", "$155.54", "$0.00", "$68.03", "$0.00", "−$100.00"]
}

test "pending and overdue each have their own refunds" {
  tab = open_with("Feb 16\nAna 70\nBo refund 10\nFeb 27\nCy 60\nDi refund 25", "")
  show(tab, "Outstanding")
  expect read(tab, "h1, header strong, .refunds") == [
    "$126.32 is still to reach your bank",
    "$35.00 is still to be taken for refunds.",
    "$68.03",
    "Refunds, counted apart: $10.00",
    "$58.29",
    "Refunds, counted apart: $25.00",
  ]
}
