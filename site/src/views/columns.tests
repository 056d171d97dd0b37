import test_tabs { BrowserTab, open_tab }
import ../rules/money { Currency }
import ../salon { read }

with test_tabs

fn open_sheet(text: Str) -> BrowserTab {
  tab = open_tab("/")
  tab.type("Your takings", text)
  tab
}

fn summary(tab: BrowserTab) -> Text? { read(tab, ".understood span").first() }

test "an export with Amt paid beside CC is read once she ignores that column" {
  tab = open_sheet("Date,Client,Price,Tip,Amt paid,Cash,CC\n2027-02-16,Ana,65,10,75,,75")
  expect read(tab, ".doubts label > span") == ["Amt paid"] and read(tab, ".problems li").size == 1
  tab.type("Amt paid", "Ignore it")
  expect read(tab, ".understood > *, .problems li")
    == ["1 payment, Feb 16, 2027", "$75.00 by card and $0.00 in cash."]
}

test "a row waits for a choice on each doubtful column, and the summary follows them" {
  tab = open_sheet("Date,Client,Price,Retail,Discount,Auth\n2027-02-16,Ana,100,20,15,88123")
  for (name, use) in [("Retail", "Add it"), ("Discount", "Take it off"), ("Auth", "Ignore it")] {
    expect read(tab, ".problems li").size == 1 and tab.is_disabled("Match them up")
    tab.type(name, use)
  }

  expect summary(tab) == "$105.00 by card and $0.00 in cash." and read(tab, ".problems li") == []
  tab.type("Discount", "Ignore it")
  expect summary(tab) == "$120.00 by card and $0.00 in cash."
  expect read(tab, ".doubts label > span") == ["Retail", "Discount", "Auth"]
  tab.click("Match them up")
  tab.click("Payments")
  expect read(tab, "tbody td").has("$120.00")
}

type Letter = Int where 0 <= it < 26
type Dollars = Int where 1 <= it <= 40

table Answer | option: Str   | sign: Int {
  plus       | "Add it"      | 1
  minus      | "Take it off" | -1
  nothing    | "Ignore it"   | 0
}

test "whatever its columns are called, she can have a sheet counted as she means it" (
  extras: [(Letter, Dollars, Answer); 2],
) {
  set_time_limit(120s)
  names = List.filled_by(2, at => "{["Za", "Zo"][at]}{Char(u8(97 + extras[at].0))}")
  cells = extras.map(it => "{it.1}")
  tab = open_sheet("Date,Client,Price,{names.join(",")}\n2027-02-16,Ana,100,{cells.join(",")}")
  expect read(tab, ".doubts label > span") == names
  for at, name in names { tab.type(name, extras[at].2.option) }
  cents = 100 * (100 + extras.sum(it => it.1 * it.2.sign))
  expect summary(tab) == "{Currency.dollar.show(cents)} by card and $0.00 in cash."
}

test "the summary says how each amount is made up, with her choices" {
  tab = open_sheet("Date,Client,Price,Tip,Retail,Discount\n2027-02-16,Ana,100,10,20,15")
  tab.type("Retail", "Add it")
  tab.type("Discount", "Take it off")
  expect read(tab, ".understood span")
    == ["$115.00 by card and $0.00 in cash.", "Each amount is Price + Tip + Retail − Discount."]
  tab.type("Retail", "Ignore it")
  expect read(tab, ".understood span")[1] == "Each amount is Price + Tip − Discount."
}
