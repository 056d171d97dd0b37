import csv
import test_tabs { BrowserTab, css }
import ../salon { open_salon, open_with, read }

with test_tabs

test "a client's payments can be found, with their fees and deposits" {
  tab = open_salon()
  tab.click("Confirm")
  tab.click("Payments")
  expect read(tab, "h1") == ["19 payments"]
  tab.type(css("input[type=search]"), "ana")
  expect read(tab, "tbody td").filter(it => not it.is_empty()) == [
    "Ana", "Feb 17, 2027 2:00 PM", "−$20.00", "$0.00", "To confirm", "Feb 18, 2027",
    "Ana", "Feb 15, 2027 9:00 AM", "$65.00", "$1.84", "Confirmed", "Feb 16, 2027",
  ]
  tab.click("Correct Ana's $65.00")
  expect tab.value("Amount with tip") == "65.00"
}

test "the download has every payment and confirmed difference, and runs no formula" {
  tab = open_with("Feb 15\n9:00 =Ana 65\nBo 40 cash\nFeb 26 Cy refund 20", "Feb 17 64.16")
  tab.click("Confirm anyway")
  tab.click("Payments")
  tab.click("Download CSV")
  rows = csv.rows(tab.downloads()[0].text(), ',')
  expect rows[1..].map(it => it.join(",")) == [
    "2027-02-15,,Bo,,Cash,40.00,0.00,40.00,Cash,,",
    "2027-02-15,9:00 AM,'=Ana,,Card,65.00,1.84,63.16,Confirmed,2027-02-17,Usual rate",
    "2027-02-26,,Cy,,Card,-20.00,0.00,-20.00,Pending,,Usual rate",
    "2027-02-17,,,Unexplained difference,Card,,,1.00,Confirmed,2027-02-17,",
  ]
}

test "erasing asks first, and leaves no client's name in the browser" {
  tab = open_salon()
  tab.click("Payments")
  tab.click("Erase everything")
  tab.click("Cancel")
  expect (tab.stored(:local, "book") else "").contains("Quin")
  tab.click("Erase everything")
  tab.click("Erase")
  expect tab.is_visible("See an example")
  expect tab.stored_keys(:local).all(key => not (tab.stored(:local, key) else "").contains("Quin"))
}

test "the list can be narrowed to what's overdue" {
  set_time_limit(120s)
  tab = open_salon()
  tab.click("Payments")
  tab.click(css("button:not(th *)", showing: "Status"))
  tab.click(css("[role=menuitemcheckbox], [role=option], label", showing: "Overdue"))
  expect read(tab, "tbody td:first-child") == ["Jo"]
}

test "erasing also removes the copy of a book that couldn't be read" {
  tab = open_salon()
  tab.store(:local, "book", (tab.stored(:local, "book") else "").replace(`"card"`, `"barter"`))
  tab.reload()
  tab.paste("Your takings", "Feb 15 Zoe 65")
  for label in ["Match them up", "Payments", "Erase everything", "Erase"] { tab.click(label) }
  expect tab.stored_keys(:local).all(key => not (tab.stored(:local, key) else "").contains("Quin"))
}

test "whatever was saved before, only Erase everything removes it, and it leaves none" {
  tab = open_salon()
  saved = tab.stored(:local, "book") else ""
  earlier = each("Quin", saved.replace(`"is_example"`, `"later_field":"Quin","is_example"`))
  tab.store(:local, "book", earlier)
  tab.reload()
  if earlier == "Quin" {
    for label in ["See an example", "Start with my own", "See an example"] { tab.click(label) }
  } else {
    tab.click("Confirm")
  }

  expect tab.stored_keys(:local).any(key => key != "book" and holds_quin(tab, key))
  for label in ["Payments", "Erase everything", "Erase"] { tab.click(label) }
  expect not tab.stored_keys(:local).any(key => holds_quin(tab, key))
}

fn holds_quin(tab: BrowserTab, key: Str) -> Bool {
  (tab.stored(:local, key) else "").contains("Quin")
}
