import test_tabs { BrowserTab, css }
import ../salon { choose_next_day, correct, open_with, paste_more, read, show, the_day }

with test_tabs

fn confirmed_anyway(taken: Str, banked: Str) -> BrowserTab {
  tab = open_with(taken, banked)
  choose_next_day(tab)
  tab.click("Confirm anyway")
  tab
}

// The warnings on the receipt, on Outstanding and on Income.
fn warnings(tab: BrowserTab) -> List<List<Text>> {
  var found = List<List<Text>>()
  for screen in ["Deposits", "Outstanding", "Income"] {
    show(tab, screen)
    found.push(read(tab, ".double-count p"))
  }

  found
}

fn expect_warning(tab: BrowserTab, names: [Str]) {
  for shown in warnings(tab) {
    expect shown.size == 1 and shown[0].contains("may be counted twice")
    for name in names { expect shown[0].contains(name) }
  }
}

fn expect_no_warning(tab: BrowserTab) { expect warnings(tab).all(it => it.is_empty()) }

fn expect_counted_once(tab: BrowserTab, deposit: Str) {
  expect_no_warning(tab)
  expect read(tab, "h1") == ["You earned {deposit} after fees"]
  show(tab, "Outstanding")
  expect read(tab, "h1") == ["Nothing is outstanding"]
  show(tab, "Deposits")
  expect read(tab, ".verdict .badge") == ["Exact"] and tab.is_visible("Confirm")
}

test "a confirmed receipt's own button reopens it, and one Undo takes back both" {
  set_time_limit(120s)
  tab = confirmed_anyway("{the_day}\n3:00 Di 50 cash", "Feb 17 Square 301.34")
  tab.click("Di paid by card")
  expect_counted_once(tab, "$301.34")
  tab.click("Undo")
  expect read(tab, ".verdict .badge") == ["$48.55 over", "Confirmed"]
  expect tab.count(css(".plot .cash")) == 1
}

// A deposit, the lines that she pastes later, who they are, and where she takes the offer.
const forgotten: [(Str, Str, List<Str>, Str)] = [
  ("301.34", "3:00 Di 50", ["Di's $50.00"], "Deposits"),
  ("301.19", "3:00 Di 20\n4:00 Ed 30", ["Di's $20.00", "Ed's $30.00"], "Outstanding"),
  ("212.79", "3:00 Di refund 40", ["Di's $40.00 refund"], "Income"),
]

test "she's told when lines that she pastes later explain a confirmed difference" {
  set_time_limit(120s)
  (deposit, lines, names, screen) = forgotten[each(0..3)]
  tab = confirmed_anyway(the_day, "Feb 17 Square {deposit}")
  expect_no_warning(tab)
  paste_more(tab, "Feb 16\n{lines}")
  expect_warning(tab, names)
  tab.reload()
  expect tab.count(css(".deposit.confirmed")) == 1
  expect_warning(tab, names)
  show(tab, screen)
  tab.click("Reopen the deposit of Feb 17")
  expect_counted_once(tab, "${deposit}")
}

test "she's told once a corrected day lets a payment join a confirmed deposit" {
  set_time_limit(120s)
  tab = confirmed_anyway("{the_day}\nFeb 23\n3:00 Di 50", "Feb 17 Square 301.34")
  expect_no_warning(tab)
  show(tab, "Outstanding")
  correct(tab, "Di's $50.00", "Day", "2027-02-16")
  tab.reload()
  expect tab.is_visible("Feb 17, $301.34, $48.55 over, confirmed")
  expect_warning(tab, ["Di's $50.00"])
  tab.click("Reopen the deposit of Feb 17")
  expect_counted_once(tab, "$301.34")
}
