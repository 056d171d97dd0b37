// Two weeks that were worked out by hand, for the page tests. Their clock starts on Monday, March
// 1, 2027. The processor takes 2.6% + $0.15, closes its day at 5 PM, and pays on the next business
// day.
//
// Gus's payment was held back, Jo really paid cash, and Pam left a $10 tip that wasn't written
// down.
import test_tabs { BrowserTab, css, open_tab }

pub const takings = """
  Date,Time,Client,Amount,Method
  2027-01-30,10:00,Rae,25,Cash
  2027-02-15,09:00,Ana,65,Card
  2027-02-15,11:00,Bo,80,Card
  2027-02-15,13:00,Eve,40,Cash
  2027-02-15,16:00,Cy,50,Card
  2027-02-15,18:00,Di,120,Card
  2027-02-16,10:00,Flo,45,Card
  2027-02-16,12:00,Gus,200,Card
  2027-02-16,16:30,Hal,35,Card
  2027-02-17,10:00,Ivy,90,Card
  2027-02-17,12:00,Jo,60,Card
  2027-02-17,14:00,Ana,-20,Card
  2027-02-17,17:30,Kim,100,Card
  2027-02-18,10:00,Lu,70,Card
  2027-02-19,10:00,Mo,110,Card
  2027-02-20,11:00,Ned,55,Card
  2027-02-24,10:00,Oz,150,Card
  2027-02-24,12:00,Pam,95,Card
  2027-02-27,10:00,Quin,75,Card
  """

pub const statement = """
  Date,Description,Amount
  2027-02-16,PAYOUT,189.48
  2027-02-17,PAYOUT,194.35
  2027-02-18,PAYOUT,67.51
  2027-02-19,PAYOUT,165.28
  2027-02-22,PAYOUT,160.41
  2027-02-22,RENT,-300.00
  2027-02-23,FROM MOM,500.00
  2027-02-25,PAYOUT,248.07
  2027-02-26,PAYOUT,194.65
  """

pub fn open_with(taken: Str, banked: Str, percent: Str = "2.6", fixed: Str = "0.15") -> BrowserTab {
  tab = open_tab("/")
  tab.paste("Your takings", taken)
  tab.paste("Your bank deposits", banked)
  tab.type("Card fee in percent", percent)
  tab.type("Plus, on each payment", fixed)
  tab.click("Match them up")
  tab
}

pub fn open_salon() -> BrowserTab { open_with(takings, statement) }

// The text of each match, with its line breaks and runs of spaces as one space.
pub fn read(tab: BrowserTab, selector: Str) -> List<Text> {
  tab.texts(css(selector)).map(text => text.words().list().map(it => Text(it)).join(" "))
}
