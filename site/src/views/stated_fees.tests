import test_tabs { BrowserTab, open_tab }
import ../salon { at_usual, choose_next_day, correct, download, read, receipt, set_rate }

with test_tabs

const sheet = """
  Date,Client,Amount,Fees,Method
  2027-02-16,Ana,60,-2.04,Card
  2027-02-16,Bo,80,,Card
  2027-02-16,Cy,120,3.00,Cash
  2027-02-16,Di,20,25,Card
  """

fn open_stated() -> BrowserTab {
  tab = open_tab("/")
  tab.paste("Your takings", sheet)
  tab.paste("Your bank deposits", "Feb 17 Square 135.73")
  tab.type("Card fee in percent", "2.6")
  tab.type("Plus, on each payment", "0.15")
  expect read(tab, ".understood strong, .problems li")[0] == "4 payments, Feb 16, 2027"
  tab.click("Fees is the card fee")
  expect read(tab, ".problems li")
    == ["Line 5 has a card fee that's more than its card payment: 2027-02-16,Di,20,25,Card"]
  tab.click("Match them up")
  choose_next_day(tab)
  tab
}

const as_stated: List<Text> = ["Exact", "Fees at 2.6% + $0.15 −$2.23", "Ana's stated fee −$2.04"]

test "a stated fee is charged once she says so, until she corrects the amount" {
  set_time_limit(120s)
  tab = open_stated()
  tab.reload()
  expect receipt(tab) == as_stated
  expect download(tab) == [
    "2027-02-16,,Ana,,Card,60.00,2.04,57.96,To confirm,2027-02-17,Stated fee",
    "2027-02-16,,Bo,,Card,80.00,2.23,77.77,To confirm,2027-02-17,Usual rate",
    "2027-02-16,,Cy,,Cash,120.00,0.00,120.00,Cash,,",
  ]
  correct(tab, "Ana's $60.00", "Amount with tip", "70")
  expect download(tab)[0].contains("Ana,,Card,70.00,1.97,68.03")
}

test "a stated fee outlasts a spell as cash, but not a rate that she sets" {
  set_time_limit(120s)
  tab = open_stated()
  tab.click("Payments")
  for tender in ["Cash", "Card"] { correct(tab, "Ana's $60.00", "Paid by", tender) }
  tab.click("Deposits")
  expect receipt(tab) == as_stated
  for rate in [at_usual, "Not set"] {
    set_rate(tab, "Ana's $60.00", rate)
    expect receipt(tab)[..2] == ["$0.33 short", "Fees at 2.6% + $0.15 −$3.94"]
  }
}

test "a kept box keeps her answer, and a repeat leaves the saved payment alone" {
  tab = open_stated()
  tab.click("Paste more")
  expect tab.is_checked("Fees is the card fee")
  tab.type(
    "Your takings",
    sheet.replace("-2.04", "9").replace("80,,", "80,9,").replace("16,Di,20,25", "26,Di,20,1"),
  )
  tab.click("Add them")
  expect receipt(tab) == as_stated
  tab.click("Outstanding")
  expect read(tab, ".pending .net") == ["$19.00"]
}

test "a stated fee outlasts a new day or time" {
  set_time_limit(120s)
  tab = open_stated()
  tab.click("Confirm")
  correct(tab, "Ana's $60.00", "Day", "2027-02-12")
  correct(tab, "Ana's $60.00", "Time", "9:15")
  expect download(tab)[0]
    == "2027-02-12,9:15 AM,Ana,,Card,60.00,2.04,57.96,Confirmed,2027-02-17,Stated fee"
}

test "her choices of a card fee, a column to ignore and one to add all hold in one sheet" {
  set_time_limit(120s)
  tab = open_tab("/")
  (ana, bo) = ("2027-02-16,Ana,88123,2.49,60,20,10", "2027-02-16,Bo,88124,,80,,")
  tab.paste("Your takings", "Date,Client,Auth,Fees,Price,Retail,Tip\n{ana}\n{bo}")
  tab.paste("Your bank deposits", "Feb 17 Square 165.28")
  expect read(tab, ".problems code") == [ana, bo]
  tab.click("Fees is the card fee")
  tab.type("Auth", "Ignore it")
  expect read(tab, ".problems li") == [
    "Line 2 has a figure under “Retail” that isn't counted, so choose above what to do with it: {ana}",
  ]
  tab.type("Retail", "Add it")
  expect tab.is_visible("Each amount is Price + Tip + Retail.") and read(tab, ".problems li") == []

  tab.type("Card fee in percent", "2.6")
  tab.type("Plus, on each payment", "0.15")
  tab.click("Match them up")
  choose_next_day(tab)
  expect read(tab, ".payments .client, .payments .amount") == ["Ana", "$90.00", "Bo", "$80.00"]
  expect receipt(tab) == ["Exact", "Fees at 2.6% + $0.15 −$2.23", "Ana's stated fee −$2.49"]
}
