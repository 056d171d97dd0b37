import test_tabs { BrowserTab }
import ../salon {
  at_on_file, download, open_with_rates, read, receipt, set_instant, set_rate, the_day,
}

with test_tabs

fn pick_instant(tab: BrowserTab, picked: [Str]) {
  tab.click("Pick by hand")
  for whose in picked { tab.click(whose) }
  tab.click("This was an instant payout")
}

test "a group that she marks as instant keeps that fee, whatever she enters later" {
  tab = open_with_rates(the_day, "Feb 22 Square 171.96")
  pick_instant(tab, ["Ana's $60.00", "Cy's $120.00"])
  expect read(tab, ".running > *") == ["2 ticked, worth $171.96 after fees", "Exact"]
  tab.click("Confirm these")
  for percent in ["1.75", "3", ""] {
    set_instant(tab, percent)
    tab.reload()
    expect receipt(tab)
      == ["Exact", "Confirmed", "Fees at 2.6% + $0.15 −$4.98", "Instant payout at 1.75% −$3.06"]
  }

  tab.click("Reopen")
  tab.click("Pick by hand")
  expect not tab.is_visible("This was an instant payout")
}

test "an instant fee is no part of a difference" {
  set_time_limit(120s)
  tab = open_with_rates(the_day, "Feb 22 Square 172.96")
  pick_instant(tab, ["Ana's $60.00", "Cy's $120.00"])
  tab.click("Confirm these anyway")
  expect download(tab)[3..] == [
    "2027-02-22,,,Instant payout fee,Card,,3.06,-3.06,Confirmed,2027-02-22,1.75%",
    "2027-02-22,,,Unexplained difference,Card,,,1.00,Confirmed,2027-02-22,",
  ]
  tab.click("Income")
  expect read(tab, ".statement dd")[3..] == ["−$7.21", "−$3.06", "$1.00", "$250.73"]
  expect read(tab, ".places dd") == ["$172.96", "$0.00", "$0.00", "$77.77", "$0.00"]
}

fn open_instant(first: Str) -> BrowserTab {
  open_with_rates(the_day, "{first}\nFeb 17 Square 116.73")
}

test "an instant payout is flagged, and the rest of its batch is in the ordinary deposit" {
  set_time_limit(120s)
  tab = open_instant("Feb 16 Square 133.68")
  expect read(tab, ".payments .client") == ["Ana", "Bo"]
  expect receipt(tab) == ["Exact", "Fees at 2.6% + $0.15 −$3.94", "Instant payout at 1.75% −$2.38"]
  expect read(tab, ".note")
    == ["This is taken to be an instant payout, which has a fee of its own."]
  expect read(tab, ".progress p") == ["2 left to confirm, and 1 of those needs a look."]
  is_confirmed = each(false, true)
  if is_confirmed { tab.click("Confirm") }
  tab.click("Feb 17, $116.73, Exact")
  expect read(tab, ".payments .client") == ["Cy"]
  if is_confirmed { tab.click("Confirm") }

  tab.click("Outstanding")
  expect read(tab, "h1") == ["Nothing is outstanding"]
  tab.click("Income")
  expect read(tab, ".statement dd") == ["$260.00", "$0.00", "$0.00", "−$7.21", "−$2.38", "$250.41"]
  expect read(tab, ".statement p")[0].starts_with("Fees come to $9.59 in all, or 3.69% of")
  expect read(tab, ".places dd")[if is_confirmed { 0 } else { 1 }] == "$250.41"
  status = if is_confirmed { "Confirmed" } else { "To confirm" }
  expect download(tab) == [
    "2027-02-16,9:00 AM,Ana,,Card,60.00,1.71,58.29,{status},2027-02-16,Usual rate",
    "2027-02-16,11:00 AM,Bo,,Card,80.00,2.23,77.77,{status},2027-02-16,Usual rate",
    "2027-02-16,2:00 PM,Cy,,Card,120.00,3.27,116.73,{status},2027-02-17,Usual rate",
    "2027-02-16,,,Instant payout fee,Card,,2.38,-2.38,{status},2027-02-16,1.75%",
  ]
}

test "an instant payout may have a sale at another rate, and she can say that it wasn't instant" {
  tab = open_instant("Feb 16 Square 132.97")
  expect receipt(tab) == [
    "Exact",
    "Fees at 2.6% + $0.15 −$1.71",
    "Bo at Card on file −$2.95",
    "Instant payout at 1.75% −$2.37",
  ]
  tab.click("Pick by hand")
  expect read(tab, ".running > *") == ["2 ticked, worth $132.97 after fees", "Exact"]
  tab.click("This was an instant payout")
  tab.click("Confirm these anyway")
  expect receipt(tab)
    == ["$3.09 short", "Confirmed", "Fees at 2.6% + $0.15 −$3.94", "Unexplained −$3.09"]
}

test "no instant payout comes before its payments" {
  tab = open_instant("Feb 15 Square 133.68")
  tab.click("Feb 15, $133.68, No match")
  tab.click("Pick by hand")
  expect read(tab, ".choices") == ["There are none."]
}

test "an instant fee counts in its deposit's month, and an outstanding payment has her rate" {
  set_time_limit(120s)
  tab = open_with_rates("Jan 31\n10:00 Ana 60\nFeb 26\n10:00 Di 120", "Feb 1 Square 57.27")
  expect receipt(tab) == ["Exact", "Fees at 2.6% + $0.15 −$1.71", "Instant payout at 1.75% −$1.02"]
  tab.click("Outstanding")
  expect read(tab, ".pending .net") == ["$116.73"]
  set_rate(tab, "Di's $120.00", at_on_file)
  expect read(tab, ".pending .net") == ["$115.65"]
  tab.click("Income")
  expect read(tab, "tbody td") == [
    "January 2027", "$60.00", "$0.00", "−$1.71", "$0.00", "−$1.71", "$0.00", "$58.29",
    "February 2027", "$120.00", "$0.00", "−$4.35", "−$1.02", "−$5.37", "$0.00", "$114.63",
  ]
}

test "Undo takes back her percentage, and Income's columns for it" {
  set_time_limit(120s)
  tab = open_instant("Feb 16 Square 133.68")
  tab.click("Income")
  expect read(tab, "tbody td").size == 8
  tab.click("Undo")
  expect read(tab, "tbody td")
    == ["February 2027", "$260.00", "$0.00", "−$7.21", "$0.00", "$252.79"]
}

test "a late batch at another rate, an instant payout and a plain match are told apart" {
  set_time_limit(120s)
  tab = open_with_rates(
    "{the_day.replace("Feb 16", "Feb 12")}\nFeb 17\n9:00 Di 50\n11:00 Ed 65",
    "Feb 16 Square 252.07\nFeb 17 Square 47.70\nFeb 18 Square 63.16",
  )
  expect read(tab, ".progress p") == ["3 left to confirm, and 2 of those need a look."]
  expect receipt(tab) == ["Exact", "Fees at 2.6% + $0.15 −$4.98", "Bo at Card on file −$2.95"]
  expect read(tab, ".note") == ["Payments that were due on Mon Feb 15 came 1 day late."]
  tab.click("Feb 17, $47.70, Exact")
  expect read(tab, ".payments .client") == ["Di"]
  expect receipt(tab) == ["Exact", "Fees at 2.6% + $0.15 −$1.45", "Instant payout at 1.75% −$0.85"]
  tab.click("Feb 18, $63.16, Exact")
  expect read(tab, ".payments .client") == ["Ed"] and read(tab, ".note") == []
  tab.click("Income")
  expect read(tab, "h1") == ["You earned $362.93 after fees"]
}
