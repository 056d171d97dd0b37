import ../rules/days
import ./pastes { calendar }
import ./statement
import ./takings

fn filed(text: Str) -> List<Text> {
  takings.read(text, calendar).items.map(it => "{days.show_date(it.day)} {it.amount}")
}

test "half a head of foils isn't January 2, and Marc's $25 isn't March 25" {
  expect filed("Dec 14\n9:30 Ana 1/2 head foils 85\nMarc 25\nBo 40")
    == ["Dec 14 8500", "Dec 14 2500", "Dec 14 4000"]
}

test "the lines under a heading with a colon aren't filed under the day before" {
  expect filed("Dec 14\nAna 65\nDec 15:\nBo 40") == ["Dec 14 6500", "Dec 15 4000"]
}

test "a date in a deposit's description isn't its day" {
  credits = statement.read("Dec 16, 2026 Square payout 12/14 $466.92", calendar).items
  expect credits.map(it => days.show_date(it.day)) == ["Dec 16"]
}

test "a payment isn't dated by the day that it was booked" {
  expect filed("Client,Date Booked,Appointment Date,Price\nAna,11/20,12/14,65") == ["Dec 14 6500"]
}
