import test_tabs { BrowserTab }
import ../salon { download, open_with_rates, read, receipt, set_instant, the_day }

with test_tabs

fn pick_instant(tab: BrowserTab, picked: [Str]) {
  tab.click("Pick by hand")
  for whose in picked { tab.click(whose) }
  tab.click("This was an instant payout")
}

test "a group that she marks as instant keeps that fee, whatever she enters later" {
  tab = open_with_rates(the_day, "Feb 22 Square 171.96")
  pick_instant(tab, ["Ana's $60.00", "Cy's $120.00"])
  expect read(tab, ".running > *") == ["2 ticked, worth $171.96 after fees", "Exact"]
  tab.click("Confirm these")
  for percent in ["1.75", "3", ""] {
    set_instant(tab, percent)
    tab.reload()
    expect receipt(tab)
      == ["Exact", "Confirmed", "Fees at 2.6% + $0.15 −$4.98", "Instant payout at 1.75% −$3.06"]
  }

  tab.click("Reopen")
  tab.click("Pick by hand")
  expect not tab.is_visible("This was an instant payout")
}

test "an instant fee is no part of a difference" {
  set_time_limit(120s)
  tab = open_with_rates(the_day, "Feb 22 Square 172.96")
  pick_instant(tab, ["Ana's $60.00", "Cy's $120.00"])
  tab.click("Confirm these anyway")
  expect download(tab)[3..] == [
    "2027-02-22,,,Instant payout fee,Card,,3.06,-3.06,Confirmed,2027-02-22,1.75%",
    "2027-02-22,,,Unexplained difference,Card,,,1.00,Confirmed,2027-02-22,",
  ]
  tab.click("Income")
  expect read(tab, ".statement dd")[3..] == ["−$7.21", "−$3.06", "$1.00", "$250.73"]
  expect read(tab, ".places dd") == ["$172.96", "$0.00", "$0.00", "$77.77", "$0.00"]
}
