import test_tabs { BrowserTab, css }
import ../rules/fixtures { card_fee }
import ../rules/money
import ../salon { correct, open_next_day, paste_more, read, receipt, show, the_day }

with test_tabs

fn confirmed_anyway(taken: Str, banked: Str) -> BrowserTab {
  tab = open_next_day(taken, banked)
  tab.click("Confirm anyway")
  tab
}

// The warnings on the receipt, on Outstanding and on Income.
fn warnings(tab: BrowserTab) -> List<List<Text>> {
  var found = List<List<Text>>()
  for screen in ["Deposits", "Outstanding", "Income"] {
    show(tab, screen)
    found.push(read(tab, ".double-count p"))
  }

  found
}

fn expect_warning(tab: BrowserTab, names: [Str]) {
  for shown in warnings(tab) {
    expect shown.size == 1 and shown[0].contains("may be counted twice")
    for name in names { expect shown[0].contains(name) }
  }
}

fn expect_no_warning(tab: BrowserTab) { expect warnings(tab).all(it => it.is_empty()) }

fn expect_counted_once(tab: BrowserTab, deposit: Str) {
  expect_no_warning(tab)
  expect read(tab, "h1") == ["You earned {deposit} after fees"]
  show(tab, "Outstanding")
  expect read(tab, "h1") == ["Nothing is outstanding"]
  show(tab, "Deposits")
  expect read(tab, ".verdict .badge") == ["Exact"] and tab.is_visible("Confirm")
}

test "a confirmed receipt's own button reopens it, and one Undo takes back both" {
  set_time_limit(120s)
  tab = confirmed_anyway("{the_day}\n3:00 Di 50 cash", "Feb 17 Square 301.34")
  tab.click("Di paid by card")
  expect_counted_once(tab, "$301.34")
  tab.click("Undo")
  expect read(tab, ".verdict .badge") == ["$48.55 over", "Confirmed"]
  expect tab.count(css(".plot .cash")) == 1
}

// A deposit, the lines that she pastes later, who they are, and where she takes the offer.
const forgotten: [(Str, Str, List<Str>, Str)] = [
  ("301.34", "3:00 Di 50", ["Di's $50.00"], "Deposits"),
  ("301.19", "3:00 Di 20\n4:00 Ed 30", ["Di's $20.00", "Ed's $30.00"], "Outstanding"),
  ("212.79", "3:00 Di refund 40", ["Di's $40.00 refund"], "Income"),
]

test "she's told when lines that she pastes later explain a confirmed difference" {
  set_time_limit(120s)
  (deposit, lines, names, screen) = forgotten[each(0..3)]
  tab = confirmed_anyway(the_day, "Feb 17 Square {deposit}")
  expect_no_warning(tab)
  paste_more(tab, "Feb 16\n{lines}")
  expect_warning(tab, names)
  tab.reload()
  expect tab.count(css(".deposit.confirmed")) == 1
  expect_warning(tab, names)
  show(tab, screen)
  tab.click("Reopen the deposit of Feb 17")
  expect_counted_once(tab, "${deposit}")
}

test "she's told once a corrected day lets a payment join a confirmed deposit" {
  set_time_limit(120s)
  tab = confirmed_anyway("{the_day}\nFeb 23\n3:00 Di 50", "Feb 17 Square 301.34")
  expect_no_warning(tab)
  show(tab, "Outstanding")
  correct(tab, "Di's $50.00", "Day", "2027-02-16")
  tab.reload()
  expect tab.is_visible("Feb 17, $301.34, $48.55 over, confirmed")
  expect_warning(tab, ["Di's $50.00"])
  tab.click("Reopen the deposit of Feb 17")
  expect_counted_once(tab, "$301.34")
}

// What was wrong with a payment's line when she confirmed its deposit.
type Slip = left_out | marked_as_cash | dated_later

// A sale or a refund that the deposit of February 17 has, beside the day's three.
data Extra { name: Text, dollars: Int, day: Int, slip: Slip }

fn Extra.line(self, day: Int) -> Text { "Feb {day} 3:00 {@name} {@dollars}" }

test "however a deposit's own payments come to light, she's told, and it stays confirmed" {
  set_time_limit(120s)
  at = each(0..3)
  (slip, other_slip) = (Slip.all[at], Slip.all[(at + 1) % 3])
  extras: List<Extra> = match each(0..3) {
    0 => [Extra { name: "Di", dollars: 5, day: 1, slip }]
    1 => [Extra { name: "Di", dollars: -20, day: 17, slip }]
    else => [
      Extra { name: "Di", dollars: 20, day: 9, slip },
      Extra { name: "Ed", dollars: -7, day: 16, slip: other_slip },
    ]
  }

  known = extras.filter_map(extra => match extra.slip {
    :left_out => none
    :marked_as_cash => some("{extra.line(extra.day)} cash")
    :dated_later => some(extra.line(23))
  })

  deposit = money.plain(25_279 + extras.sum(it => card_fee.net(100 * it.dollars)))
  tab = confirmed_anyway("{the_day}\n{known.join("\n")}", "Feb 17 Square {deposit}")
  confirmed = (read(tab, ".payments .client"), receipt(tab))
  var names = List<Text>()
  show(tab, "Payments")
  for extra in extras {
    kind = if extra.dollars < 0 { " refund" } else { "" }
    whose = "{extra.name}'s ${extra.dollars.abs()}.00{kind}"
    names.push(whose)
    match extra.slip {
      :left_out => paste_more(tab, extra.line(extra.day))
      :marked_as_cash => correct(tab, whose, "Paid by", "Card")
      :dated_later => correct(tab, whose, "Day", "2027-02-{extra.day.zero_pad(2)}")
    }
  }

  expect_warning(tab, names.map(it => it[..]))
  show(tab, "Deposits")
  expect (read(tab, ".payments .client"), receipt(tab)) == confirmed
  tab.click("Reopen the deposit of Feb 17")
  expect_no_warning(tab)
  expect read(tab, "h1") == ["You earned ${deposit} after fees"]
}

test "each deposit has its own warning, and the offer reopens just that one" {
  set_time_limit(120s)
  taken = "{the_day}\nFeb 17\n9:00 Flo 200"
  tab = confirmed_anyway(taken, "Feb 17 Square 301.34\nFeb 18 Square 223.72")
  for label in ["Next", "Confirm anyway"] { tab.click(label) }
  paste_more(tab, "Feb 16\n3:00 Di 50\nFeb 17\n3:00 Ed 30\n6:00 Gus 30")
  expect warnings(tab).map(it => it.size) == [1, 2, 2]
  expect read(tab, ".double-count p") == [
    "Di's $50.00 of Feb 16 is outstanding, but would make the confirmed $301.34 deposit of Feb 17 exact. That money may be counted twice.",
    "Ed's $30.00 of Feb 17 is outstanding, but would make the confirmed $223.72 deposit of Feb 18 exact. That money may be counted twice. It could be Gus's $30.00 of Feb 17 instead.",
  ]
  tab.double_click("Reopen the deposit of Feb 17")
  expect tab.is_visible("That deposit is now exact, and waits for you to confirm it.")
  expect warnings(tab).map(it => it.size) == [0, 1, 1]
}

test "where the search can't reach the payment, she's told to pick it by hand" {
  set_time_limit(120s)
  tab = confirmed_anyway(the_day, "Feb 17 Square 301.34")
  paste_more(tab, "Sep 1 3:00 Di 50")
  tab.click("Reopen the deposit of Feb 17")
  expect tab.has_text(
    css(".toasts"),
    "Pick by hand on its receipt, and include Di's $50.00 of Sep 1",
  )
  for label in ["Pick by hand", "Di's $50.00", "Confirm these"] { tab.click(label) }
  expect read(tab, ".verdict .badge") == ["Exact", "Confirmed"]
}

test "a warning names the payment that was due, and only counts many others of its amount" {
  set_time_limit(120s)
  tab = confirmed_anyway(the_day, "Feb 17 Square 301.34")
  paste_more(
    tab,
    "Feb 16\n3:00 Di 50\nFeb 15\n9:00 Ed 50\n10:00 Flo 50\n11:00 Gus 50\n12:00 Hal 50",
  )
  for shown in warnings(tab) {
    expect shown == [
      "Di's $50.00 of Feb 16 is outstanding, but would make the confirmed $301.34 deposit of Feb 17 exact. That money may be counted twice. 4 others are for the same amount.",
    ]
  }
}
