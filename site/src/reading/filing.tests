import ../rules/days
import ./pastes { calendar, lines_refused, pick }
import ./statement
import ./takings

fn filed(text: Str) -> List<Text> {
  takings.read(text, calendar).items.map(it => "{days.show_date(it.day)} {it.amount}")
}

test "half a head of foils isn't January 2, and Marc's $25 isn't March 25" {
  expect filed("Dec 14\n9:30 Ana 1/2 head foils 85\nMarc 25\nBo 40")
    == ["Dec 14 8500", "Dec 14 2500", "Dec 14 4000"]
}

test "the lines under a heading with a colon aren't filed under the day before" {
  expect filed("Dec 14\nAna 65\nDec 15:\nBo 40") == ["Dec 14 6500", "Dec 15 4000"]
}

test "a date in a deposit's description isn't its day" {
  credits = statement.read("Dec 16, 2026 Square payout 12/14 $466.92", calendar).items
  expect credits.map(it => days.show_date(it.day)) == ["Dec 16"]
}

test "a payment isn't dated by the day that it was booked" {
  expect filed("Client,Date Booked,Appointment Date,Price\nAna,11/20,12/14,65") == ["Dec 14 6500"]
}

test "a client called June may have a date after her name" {
  expect filed("June 12/15 25") == ["Dec 15 2500"]
}

test "beside a sheet's only date, Booking Time is the time of the visit" {
  pasted = takings.read("Date,Booking Time,Price\n12/14,9:30,65", calendar)
  expect pasted.items.map(it => it.minute) == [some(570)]
}

const plain_headings: [Str] = [
  "Dec D", "W Dec D", "12/D", "Dec D:", "12/D:", "**Dec D**", "# W 12/D", "--- Dec D ---",
]

// These start a new day too, though the page needn't be able to read them.
const odd_headings: [Str] = [
  "W", "W - rain", "W D", "Dec D.", "DecD", "W Dec D (busy)", "Today Dec D", "Dec D Zoe 1.11",
  "W 9:00 Zoe 1.11",
]

const plain_entries: [Str] = ["Ana P", "9:30 Ana 1/2 head P", "Ana 3/4 head foils $P", "Marc P"]

const odd_entries: [Str] = [
  "Ana color 7/1 P",
  "Ana P rebook 1/5",
  "Ana $P back on Nov 3",
  "April P",
  "June P + 0 tip",
  "10:00 May P tip 0",
]

type Dollars = Int where 10 <= it <= 30
data Workday { heading: u8, entries: List<(u8, Dollars)> }

// Each line of the notes, with its true day and the dollars paid on it. The days run from Dec 1.
fn notes_of(workdays: [Workday], headings: [Str], entries: [Str]) -> List<(Text, Int, Int)> {
  var lines = List<(Text, Int, Int)>()
  for at, workday in workdays.first_items(31) {
    (day, weekday) = (20_788 + at, days.weekday_names[days.weekday(20_788 + at)])
    heading = if at == 0 { "Dec D" } else { pick(workday.heading, headings) }
    written = heading.replace("Dec", "dec").replace("D", "{at + 1}").replace("W", weekday)
    lines.push((written, day, 0))
    for (wording, dollars) in workday.entries {
      lines.push((pick(wording, entries).replace("P", "{dollars}"), day, dollars))
    }
  }

  lines
}

// A line may be pointed out, but the rest have to be on their true days.
fn expect_filed(lines: [(Text, Int, Int)]) {
  pasted = takings.read(lines.map(it => it.0).join("\n"), calendar)
  var truth = List<(Int, Int)>()
  for at, (text, day, dollars) in lines {
    if pasted.problems.any(it => it.line == at + 1) { continue }
    if dollars > 0 { truth.push((day, dollars * 100)) }
    if text.contains("Zoe") { truth.push((day, 111)) }
  }

  expect pasted.items.map(it => (Int(it.day), Int(it.amount))) == truth
}

test "plain notes are all read, each line on its true day" (workdays: List<Workday>) {
  lines = notes_of(workdays, plain_headings, plain_entries)
  expect takings.read(lines.map(it => it.0).join("\n"), calendar).problems == []
  expect_filed(lines)
}

test "whatever looks like a date in her notes, no line is filed under another day" (
  workdays: List<Workday>,
) {
  expect_filed(notes_of(workdays, plain_headings + odd_headings, plain_entries))
  for entry in odd_entries {
    for workday in workdays.first_items(3) {
      expect_filed(notes_of([workday], plain_headings, [entry, "Ana P"]))
    }
  }
}

type InDecember = Int where 1 <= it <= 31

test "a line that begins with its date keeps it, whatever follows" (day: InDecember, other: u8) {
  mention = pick(other, ["11/30", "2026-11-30", "(11/30)", "30-Nov-26"])
  for date in ["Dec {day}", "{day} Dec 2026", "12/{day}"] {
    text = "{date} Acme {mention} $65.00"
    expect filed(text) == ["Dec {day} 6500"]
    expect statement.read(text, calendar).items.map(it => Int(it.day)) == [20_787 + day]
  }
}

test "a sheet's payment has the day and time of the visit, in any order of columns" (
  titles: (u8, u8),
  is_visit_first: Bool,
) {
  visit =
    pick(titles.0, ["Appointment Date", "Scheduled date", "Start Time", "Payment Date", "Date"])
  other = pick(titles.1, ["Date Booked", "Created date", "Date Scheduled", "Date of Birth"])
  text = if is_visit_first {
    "{visit},{other},Time Booked,Price\n12/14 9:30,11/20,8:00,65"
  } else {
    "Time Booked,{other},{visit},Price\n8:00,11/20,12/14 9:30,65"
  }

  expect takings.read(text, calendar).items.map(it => (Int(it.day), it.minute else 0))
    == [(20_801, 570)]
}

test "an appointment that's still to come isn't a payment" {
  expect lines_refused("Jan 8 Ana 65\nJan 9 Bo 65") == [2]
  expect lines_refused("Date,Amount\n2027-01-08,65\n2072-01-08,65") == [3]
}

test "a mistyped date doesn't fall back on the heading above it" {
  expect lines_refused("Dec 14\n2/30 Ana 65") == [2]
  expect lines_refused("Mon Dec 14\nAna 65\nTuesday:\nBo 80") == [4]
  expect lines_refused("Mon Dec 14\nTue 15th\nBo 80") == [2, 3]
  expect lines_refused("Feb 27\nFeb 30\nAna 65") == [2, 3]
}
