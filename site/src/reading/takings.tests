import ./pastes { calendar, lines_refused, pick, taken }
import ./statement

test "an export's price and tip are added, and what was called off is left out" {
  text = """
    Date,Time,Client name,Service,Price,Tip,Payment method,Status
    12/14/2026,9:30 AM,"Ruiz, Ana",Cut,$65.00,$10.00,Visa,Completed
    12/14/2026,11:00 AM,Bo,18" extensions,200,,Gift card,Completed
    12/14/2026,1:00 PM,Cy,Cut,65,,,No-show
    12/15/2026,,Ana,Cut,20,,Card,Refund
    """
  expect taken(text) == [
    "Dec 14 9:30 AM Ruiz, Ana/Cut 75.00 card",
    "Dec 14 11:00 AM Bo/18\" extensions 200.00 cash",
    "Dec 15 - Ana/Cut -20.00 card",
  ]
  expect read(text, calendar).summed == ["Price", "Tip"] and read(text, calendar).skipped == 1
}

test "notes are read, with dates as headings" {
  text = """
    My takings
    Mon Dec 14
    9:30 Johnny Cash 65 + 10 tip
    2pm Zoë - 90 min color $1,120 cash
    Total 1195
    Dec 15, 2026, 10:00 Ana refund 65
    Dec 15 total 130
    """
  expect taken(text) == [
    "Dec 14 9:30 AM Johnny Cash/ 75.00 card",
    "Dec 14 2:00 PM Zoë 90 min color/ 1120.00 cash",
    "Dec 15 10:00 AM Ana/ -65.00 card",
  ]
}

test "columns with no names are read by what's in them" {
  expect taken("2026-12-14,09:30,Ana,Cut,cash,65") == ["Dec 14 9:30 AM Ana/Cut 65.00 cash"]
}

test "a line that can't be read is reported, and never guessed at" {
  expect lines_refused("Ana 65\n12/14 Bo\n12/14 Cy 65 80\n12/14 Di 65 card / cash") == [1, 2, 3, 4]
  expect lines_refused("Date,Time,Amount\n12/14,soon,65\n12/14,9:00,tbc\n12/14,9:00,1,200")
    == [2, 3, 4]
}

test "no text makes the reader panic" (text: Text) { _ = read(text, calendar) }

type Piece = Int where 0 <= it < 16

test "no jumble of likely pieces makes the reader panic" (jumble: List<Piece>) {
  pieces = [
    "Dec 14", "12/", "9:30", "pm", "65", "1000000", "tip", "cash", ",", "\t", "\n", " ", "\"", "-",
    "T", "Date,Amount,Tip\n",
  ]
  _ = read(jumble.map(it => Text(pieces[it])).join(""), calendar)
}

test "no jumble of dates, headings and column names makes the reader panic" (jumble: List<u8>) {
  pieces: List<Str> = [
    "\nDec 14", "\n", "June", "25", "1/2", "head", "Mon", "**", "2026-12-14T9:30", "(65)", "Cash",
    "\"", ",", "\nDate,Price,Date Booked,Paid\n", "\nDate,Withdrawals\n", "−", "0.00",
  ]
  text = jumble.map(it => pick(it, pieces)).join(" ")
  _ = read(text, calendar)
  _ = statement.read(text, calendar)
}

test "no jumble of tips, times and sums makes the reader panic" (jumble: List<u8>) {
  pieces: List<Str> = [
    "12/15", "9.30", "pm", "65", "-1000000", "(10", "20%", "+", "tip", "incl", "not", "total",
    "cash", ",", "\t", "\n",
  ]
  top = each("Dec 15 2026\n", "Date,Price,Card,Venmo,Cash Tip,Total\n12/15,")
  _ = read(top + jumble.map(it => pick(it, pieces)).join(" "), calendar)
}
