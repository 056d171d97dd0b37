import test_tabs { open_tab }
import ../salon { choose_next_day, read }

with test_tabs

test "a shop called 24/7 doesn't move a deposit to January" {
  tab = open_tab("/")
  tab.paste(
    "Your bank deposits",
    """
      Date,Description,Amount
      02/01/2027,Square,252.79
      02/01/2027,24/7 Fitness,-30.00
      02/02/2027,Square,58.29
      """,
  )
  expect read(tab, ".understood strong") == ["2 deposits, Feb 1 to Feb 2, 2027"]
  expect tab.is_visible("3 April")
}

test "a shade such as 9/16 doesn't overrule her answer" {
  tab = open_tab("/")
  tab.paste(
    "Your takings",
    """
      Date,Client,Service,Amount
      01/02/2027,Ana,Toner 9/16,£60
      02/02/2027,Bo,Cut,£80
      """,
  )
  tab.paste("Your bank deposits", "2 Feb 2027 SumUp £58.29\n3 Feb 2027 SumUp £77.77")
  tab.click("3 April")
  tab.type("Card fee in percent", "2.6")
  tab.type("Plus, on each payment", "0.15")
  tab.click("Match them up")
  choose_next_day(tab)
  expect read(tab, ".payments small") == ["Mon Feb 1"]
  expect tab.is_visible("Confirm the 2 plain matches")
  expect read(tab, ".finding:last-child strong") == ["None found"]
}

const boxes: [Str] = ["Your takings", "Your bank deposits"]

// For each box, pastes that are dated 1/2 and have # as a service or a description.
const layouts: [List<Str>] = [
  [
    "Date,Client,Service,Amount\n01/02/2027,Ana,#,60",
    "Service\tDate\tAmount\tNotes\n#\t1/2\t60\t#",
    "Booking Date,Service,Amount\n1/2/27,#,60",
    "Date Booked,Payment Description,Price\n1/2/27,#,60",
    "Sales of #\nDate,Amount\n1/2,60",
    "01/02/2027 Ana # $60",
    "1/2\nBo 80\nAna # $60",
    "Bought #\nFeb 1 2026\n1/2 Bo 80",
  ],
  [
    "Date,Description,Amount\n01/02/2027,#,60",
    "Description,Date,Amount\n#,1/2,60",
    "1/2 # 60.00",
    "01/02/2027,60.00,#",
    "1/2/2027 Square 60.00\n# 1/2/2027 -30.00",
  ],
]

test "whatever a service or a description says, she's asked, and her answer gives the day" {
  set_time_limit(120s)
  (box, mention) =
    (each(0, 1), each("Toner 9/16", "24/7 Fitness", "9/16", "Ref 13/1", "Feb 20th gloss"))
  tab = open_tab("/")
  tab.paste(boxes[1 - box], "1/2 40")
  for layout in layouts[box] {
    tab.type(boxes[box], "")
    tab.paste(boxes[box], layout.replace("#", mention))
    for (answer, day) in [("3 April", "Feb 1, 2027"), ("March 4", "Jan 2, 2027")] {
      tab.click(answer)
      shown = read(tab, ".understood strong").map(it => it.cut_text(", ").1 else "")
      expect (layout, shown) == (layout, [day, day])
    }
  }
}

test "a line's own date settles the order for both boxes, whatever else is on it" {
  set_time_limit(120s)
  box = each(0, 1)
  tab = open_tab("/")
  tab.paste(boxes[1 - box], "1/2 40")
  for layout in layouts[box] {
    for (own, mention, day) in [
      ("13/2", "Toner 9/16", "Feb 1"), ("1/13", "24/7 Fitness", "Jan 2"),
    ] {
      tab.type(boxes[box], "")
      dated = layout.replace("01/02", "1/2").replace("1/2", own)
      tab.paste(boxes[box], dated.replace("#", mention))
      expect (layout, read(tab, ".understood strong")[1 - box].cut_text(", ").1 else "")
        == (layout, "{day}, 2027")
    }
  }
}

test "each box that shows its own order is read that way, and she isn't asked" {
  tab = open_tab("/")
  tab.paste("Your takings", "13/02/2027 Ana 60\n01/02/2027 Bo 80")
  tab.paste("Your bank deposits", "02/15/2027 Square 58.29\n02/01/2027 Square 77.77")
  expect read(tab, ".understood strong")
    == ["2 payments, Feb 1 to Feb 13, 2027", "2 deposits, Feb 1 to Feb 15, 2027"]
  expect not tab.is_visible("3 April")
}
