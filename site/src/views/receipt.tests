import test_tabs { css, open_tab }
import ../salon { open_next_day, open_salon, open_with, read, the_day }

with test_tabs

test "a receipt leads from the payments to the deposit" {
  tab = open_salon()
  tab.click("Feb 18, $67.51, Exact")
  expect read(tab, ".receipt hgroup > *") == ["$67.51", "Thu Feb 18 · PAYOUT"]
  expect read(tab, ".payments li > *")
    == ["Ivy", "Wed Feb 17, 10:00 AM", "$90.00", "Ana", "Wed Feb 17, 2:00 PM", "−$20.00"]
  expect read(tab, ".sum dt") == ["Card payments", "Refunds", "Fees at 2.6% + $0.15", "Deposited"]
  expect read(tab, ".sum dd") == ["$90.00", "−$20.00", "−$2.49", "$67.51"]
}

test "every deposit has the clients that were worked out by hand" {
  tab = open_salon()
  var groups = List<Text>()
  for _ in 0..8 {
    groups.push(read(tab, ".payments .client").join(" "))
    if tab.has_text(css(".receipt .end"), "Confirm") { tab.click(css(".receipt .end")) }
    tab.click("Next")
  }

  expect groups == ["Ana Bo Cy", "Di Flo Hal", "Ivy Ana", "Kim Lu", "Mo Ned", "", "Oz Pam", "Gus"]
  tab.click("Set aside")
  expect read(tab, ".progress hgroup > *")
    == ["6 of 7 deposits add up to the cent", "You've checked them all."]
}

test "a group that's off is never called exact, even once it's confirmed" {
  tab = open_salon()
  tab.click("Feb 25, $248.07, $9.74 over")
  expect read(tab, ".sum dd") == ["$245.00", "−$6.67", "$9.74", "$248.07"]
  expect read(tab, ".note") == [
    "A tip of $10.00 that wasn't written down would explain the difference. Choose a client above to add it.",
  ]
  tab.click("Confirm anyway")
  expect read(tab, ".verdict .badge") == ["$9.74 over", "Confirmed"]
}

test "a held-back payment is noted on both of its deposits" {
  tab = open_salon()
  tab.click("Feb 17, $194.35, Exact")
  expect read(tab, ".note") == ["Gus's $200.00 was held back until Fri Feb 26."]
  tab.click("Feb 26, $194.65, Exact")
  expect read(tab, ".note") == ["Gus's $200.00 was due on Wed Feb 17. It came here, 9 days late."]
}

test "a payment that only slipped into the next deposit isn't called held back" {
  taken = "Feb 15\nAna 65\nBo 80\nFeb 16\nCy 50\nFeb 17\nDi 120"
  tab = open_with(taken, "Feb 16 63.16\nFeb 17 126.32\nFeb 18 116.73")
  expect read(tab, ".note") == ["Bo's $80.00 came in the deposit of Wed Feb 17."]
}

test "a missing payment can be marked as cash from its note" {
  tab = open_salon()
  tab.click("Feb 18, $67.51, Exact")
  tab.click("Jo paid cash")
  expect tab.count(css(".note")) == 0 and tab.count(css(".plot .cash")) == 3
}

test "of two clients who paid the same, she says which paid cash" {
  taken = "Feb 15\n9:00 Di 50\n10:00 Ana 65\n11:00 Bo 65\n12:00 Cy 80"
  tab = open_with(taken, "Feb 17 189.48")
  expect tab.has_text(css(".note"), "The same amount from Bo could be the missing one instead.")
  tab.click("Bo paid cash")
  expect read(tab, ".payments .client") == ["Di", "Ana", "Cy"]
}

test "the plain matches are confirmed together, and the flagged ones are left for her" {
  tab = open_salon()
  expect read(tab, ".progress p") == ["8 left to confirm, and 5 of those need a look."]
  tab.click("Confirm the 3 plain matches")
  expect read(tab, ".deposit.confirmed strong") == ["$189.48", "$165.28", "$160.41"]
  expect read(tab, ".receipt h2") == ["$194.35"]
  tab.click("Undo")
  expect tab.count(css(".deposit.confirmed")) == 0
}

test "a double click never confirms a group that she hasn't seen" {
  set_time_limit(120s)
  tab = open_salon()
  tab.click("Confirm")
  tab.double_click("Next")
  expect read(tab, ".deposit.confirmed strong") == ["$189.48"]
}

test "a confirmed group outlasts a reload, and can be reopened" {
  tab = open_salon()
  tab.click("Confirm")
  tab.reload()
  expect read(tab, ".receipt h2") == ["$194.35"]
  tab.click("Feb 16, $189.48, Exact, confirmed")
  tab.click("Reopen")
  expect tab.is_visible("Confirm") and read(tab, ".receipt h2") == ["$189.48"]
}

test "a deposit that's set aside can be brought back or deleted" {
  tab = open_salon()
  tab.click("Feb 23, $500.00, No match")
  expect tab.count(css(".deposit.unmatched svg")) == 1
  tab.click("Set aside")
  expect tab.is_visible("Feb 23, $500.00, Set aside")
    and tab.count(css(".deposit.unmatched svg")) == 0
  tab.click("Bring back")
  expect tab.is_visible("6 of 8 deposits add up to the cent")
  tab.click("Set aside")
  tab.click("Delete")
  expect tab.count(css(".deposit")) == 7
}

test "two tabs keep each other's work, and Undo can't erase the other's" {
  first = open_salon()
  second = open_tab("/")
  second.click("Feb 22, $160.41, Exact")
  first.click("Confirm")
  second.click("Confirm")
  expect read(first, ".deposit.confirmed strong") == ["$189.48", "$160.41"]
  expect first.is_disabled("Undo")
}

test "a deposit that's short by a round sum may have a payment that was written down too high" {
  tab = open_next_day(the_day, "Feb 17 Square 243.05")
  expect read(tab, ".verdict .badge, .note") == [
    "$9.74 short",
    "A payment that was written down $10.00 too high would explain the difference.",
  ]
}

test "a refund that's in no deposit may be taken later, and has no button to mark it as cash" {
  tab = open_next_day("{the_day}\n3:00 Di refund 40", "Feb 17 Square 252.79")
  expect read(tab, ".verdict .badge, .note")
    == ["Exact", "Di's $40.00 refund isn't in this or any other deposit. It may be taken later."]
  expect tab.count(css(".note button")) == 0
}

test "a deposit from before her takings says so" {
  tab = open_next_day(the_day, "Feb 10 Square 99.00")
  expect read(tab, ".no-group")
    == ["This came before your takings begin. Paste earlier ones, or set it aside."]
}

test "Undo takes back just the last 50 changes" {
  set_time_limit(120s)
  tab = open_next_day(the_day, "Feb 17 Square 252.79")
  for _ in 0..26 {
    tab.click("Confirm")
    tab.click("Reopen")
  }

  for _ in 0..50 { tab.click("Undo") }
  expect tab.is_disabled("Undo") and read(tab, ".verdict .badge") == ["Exact"]
  expect read(tab, ".finding small")[0] == "You chose this"
}
