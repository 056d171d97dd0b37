// Two weeks that were worked out by hand, for the page tests. Their clock starts on Monday, March
// 1, 2027. The processor takes 2.6% + $0.15, closes its day at 5 PM, and pays on the next business
// day.
//
// Gus's payment was held back, Jo really paid cash, and Pam left a $10 tip that wasn't written
// down.
import csv
import test_tabs { BrowserTab, css, open_tab }

pub const takings = """
  Date,Time,Client,Amount,Method
  2027-01-30,10:00,Rae,25,Cash
  2027-02-15,09:00,Ana,65,Card
  2027-02-15,11:00,Bo,80,Card
  2027-02-15,13:00,Eve,40,Cash
  2027-02-15,16:00,Cy,50,Card
  2027-02-15,18:00,Di,120,Card
  2027-02-16,10:00,Flo,45,Card
  2027-02-16,12:00,Gus,200,Card
  2027-02-16,16:30,Hal,35,Card
  2027-02-17,10:00,Ivy,90,Card
  2027-02-17,12:00,Jo,60,Card
  2027-02-17,14:00,Ana,-20,Card
  2027-02-17,17:30,Kim,100,Card
  2027-02-18,10:00,Lu,70,Card
  2027-02-19,10:00,Mo,110,Card
  2027-02-20,11:00,Ned,55,Card
  2027-02-24,10:00,Oz,150,Card
  2027-02-24,12:00,Pam,95,Card
  2027-02-27,10:00,Quin,75,Card
  """

pub const statement = """
  Date,Description,Amount
  2027-02-16,PAYOUT,189.48
  2027-02-17,PAYOUT,194.35
  2027-02-18,PAYOUT,67.51
  2027-02-19,PAYOUT,165.28
  2027-02-22,PAYOUT,160.41
  2027-02-22,RENT,-300.00
  2027-02-23,FROM MOM,500.00
  2027-02-25,PAYOUT,248.07
  2027-02-26,PAYOUT,194.65
  """

pub fn open_with(taken: Str, banked: Str, percent: Str = "2.6", fixed: Str = "0.15") -> BrowserTab {
  tab = open_tab("/")
  tab.paste("Your takings", taken)
  tab.paste("Your bank deposits", banked)
  tab.type("Card fee in percent", percent)
  tab.type("Plus, on each payment", fixed)
  tab.click("Match them up")
  tab
}

pub fn open_salon() -> BrowserTab { open_with(takings, statement) }

// The text of each match, with its line breaks and runs of spaces as one space.
pub fn read(tab: BrowserTab, selector: Str) -> List<Text> {
  tab.texts(css(selector)).map(text => text.words().list().map(it => Text(it)).join(" "))
}

// At the usual rate, these pay $1.71, $2.23 and $3.27.
pub const the_day = "Feb 16\n9:00 Ana 60\n11:00 Bo 80\n2:00 Cy 120"

pub fn choose_next_day(tab: BrowserTab) {
  tab.click(css(".finding:first-child"))
  tab.type("Cutoff", "5:00 PM")
  tab.type("Delay", "1 day")
  tab.type("Rhythm", "Weekends are paid with Friday")
  tab.click("Use this schedule")
}

pub fn open_next_day(taken: Str, banked: Str) -> BrowserTab {
  tab = open_with(taken, banked)
  choose_next_day(tab)
  tab
}

pub fn open_fees(tab: BrowserTab) { tab.click(css(".finding:nth-child(3)")) }

pub fn add_rate(tab: BrowserTab, name: Str, percent: Str) {
  open_fees(tab)
  tab.click("Add another rate")
  number = tab.count(css("dialog .rate"))
  tab.type("Name of rate {number}", name)
  tab.type("Percent of rate {number}", percent)
  tab.type("Fixed part of rate {number}", "0.15")
  tab.click("Save")
}

pub fn open_with_rates(taken: Str, banked: Str) -> BrowserTab {
  tab = open_next_day(taken, banked)
  add_rate(tab, "Card on file", "3.5")
  set_instant(tab, "1.75")
  tab
}

pub const at_usual = "Usual rate, 2.6% + $0.15"
pub const at_on_file = "Card on file, 3.5% + $0.15"

pub fn correct(tab: BrowserTab, whose: Str, field: Str, value: Str) {
  tab.click("Correct {whose}")
  tab.type(field, value)
  tab.click("Save")
}

pub fn set_rate(tab: BrowserTab, whose: Str, rate: Str) { correct(tab, whose, "Rate", rate) }

// The receipt's verdict, and then its lines from the first fee up to the deposit.
pub fn receipt(tab: BrowserTab) -> List<Text> {
  (names, figures) = (read(tab, ".sum dt"), read(tab, ".sum dd"))
  lines = List.filled_by(names.size, at => "{names[at]} {figures[at]}")
  read(tab, ".verdict .badge") + lines[1..lines.size - 1]
}

// The download's rows, under its column names.
pub fn download(tab: BrowserTab) -> List<Text> {
  tab.click("Payments")
  tab.click("Download CSV")
  file = tab.downloads().last() else panic("nothing was downloaded")
  csv.rows(file.text(), ',')[1..].map(it => it.join(","))
}

pub fn set_instant(tab: BrowserTab, percent: Str) {
  open_fees(tab)
  tab.type("Instant payout in percent", percent)
  tab.click("Save")
}

// A screen's tab may have a count after its name.
pub fn show(tab: BrowserTab, screen: Str) { tab.click(css("[role=tab]", showing: screen)) }

pub fn paste_more(tab: BrowserTab, taken: Str) {
  tab.click("Paste more")
  tab.paste("Your takings", taken)
  tab.click("Add them")
}
