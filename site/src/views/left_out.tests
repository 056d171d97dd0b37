import test_tabs { BrowserTab, css, open_tab }
import ../salon { open_with, read }

with test_tabs

const notes = "Feb 16\n9:00 Ana 65\n10:00 Bo 65 (10 tip)"

test "a line that was left out waits under Paste more, until she mends it" {
  tab = open_with(notes, "")
  expect tab.is_visible(
    "Added 1 payment and 0 deposits. 1 line was left out, which you can mend under Paste more."
  )
  tab.click("Paste more")
  expect tab.value("Your takings") == notes
  expect tab.is_visible("You have 1 of these already, which won't be added again.")
  expect read(tab, ".problems code") == ["10:00 Bo 65 (10 tip)"]

  tab.type("Your takings", notes.replace("(10 tip)", "+ 10 tip"))
  tab.click("Add them")
  expect tab.is_visible("Added 1 payment and 0 deposits.")
  tab.click("Payments")
  expect read(tab, "h1") == ["2 payments"]
  expect read(tab, "tbody td:nth-child(3)") == ["$75.00", "$65.00"]
  tab.click("Paste more")
  expect tab.value("Your takings") == ""
}

test "Erase everything empties the boxes, and forgets her choices" {
  tab = open_tab("/")
  tab.type("Your takings", "1/2 Ana 65\n1/2 Bo")
  tab.type("Your bank deposits", "1/2 Square")
  tab.type("Year of your takings", "2026")
  for label in ["3 April", "Match them up", "Paste more"] { tab.click(label) }
  expect tab.value("Your bank deposits") == "1/2 Square"
  for label in ["Cancel", "Payments", "Erase everything", "Erase"] { tab.click(label) }
  expect tab.value("Your takings") == "" and tab.value("Your bank deposits") == ""
  tab.type("Your takings", "1/2 Ana 65")
  expect read(tab, ".understood strong") == ["1 payment, Jan 2, 2027"]
}

// How each box reads, apart from which of its lines are saved.
fn reading(tab: BrowserTab, position: Int) -> List<Text> {
  box = ".paste-box:nth-child({position})"
  read(tab, "{box} .understood > *, {box} .problems li")
    .filter(it => not it.starts_with("You have"))
}

// Where the order of a box's dates comes from.
type Order = browser | her_choice | other_box

test "a box that has lines left out reads just as it did, and any other is emptied" {
  set_time_limit(120s)
  (is_first, order) = (each(true, false), each(Order.browser, Order.her_choice, Order.other_box))
  unread = each([2, 0], [0, 1], [1, 2])
  tab = if is_first { open_tab("/") } else { open_with("Feb 15 Zoe 40", "") }
  if not is_first { tab.click("Paste more") }

  boxes = ["Your takings", "Your bank deposits"]
  tops = ["Date,Price,Retail\n1/2,65,20", "1/2 Square 82.64"]
  texts = List.filled_by(2, at => {
    settling = if order == :other_box and unread[at] == 0 { "\n13/2,5" } else { "" }
    "{tops[at]}{settling}{"\n1/2,tbc".repeat(unread[at])}"
  })

  for at, box in boxes {
    tab.type(box, texts[at])
    tab.type("Year of {box.lower_ascii()}", "{2025 + at}")
  }

  tab.type("Retail", "Add it")
  if order == :her_choice { tab.click("3 April") }
  before = [reading(tab, 1), reading(tab, 2)]
  tab.click(if is_first { "Match them up" } else { "Add them" })
  expect tab.has_text(
    css(".toasts"),
    ". {unread.sum().with_noun("line was", "lines were")} left out",
  )

  tab.click("Paste more")
  expect tab.is_disabled("Add them")
  for at, box in boxes {
    if unread[at] > 0 {
      expect tab.value(box) == texts[at]
    } else {
      expect tab.value(box) == ""

      // Her next paste there may have its dates in either order.
      tab.type(box, if order == :browser { "13/2 40" } else { "2/13 40" })
    }
  }

  for at in 0..2 {
    if unread[at] > 0 { expect reading(tab, at + 1) == before[at] }
  }
}

test "a kept box's order outlasts its dates, until she answers or erases everything" {
  set_time_limit(120s)
  tab = open_with("13/2 Ana 65\n13/2 Bo", "")
  tab.click("Paste more")
  tab.type("Your takings", "1/2 Bo 80\n1/2 Cy")
  expect read(tab, ".understood strong") == ["1 payment, Feb 1, 2027"]
  for label in each(
    ["March 4"].list(),
    ["Cancel", "Payments", "Erase everything", "Erase"].list(),
  ) {
    tab.click(label)
  }

  tab.type("Your takings", "1/2 Bo 80")
  expect read(tab, ".understood strong") == ["1 payment, Jan 2, 2027"]
}
