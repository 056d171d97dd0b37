// Which day a line is filed under, by its headings, its own date, its year and its weekday.
import ../rules/days { Weekday }
import ./pastes { calendar, lines_refused, pick }
import ./statement
import ./takings

// Monday, March 1, 2027. The tests of years and weekdays have this as today, so that a February
// with no year is this year's.
const march = Calendar { ..calendar, today: 20_878 }

// Each payment's date and cents.
fn filed(text: Str, on: Calendar = calendar) -> List<Text> {
  takings.read(text, on).items.map(it => "{days.date_of(it.day)} {it.amount}")
}

test "half a head of foils isn't January 2, and Marc's $25 isn't March 25" {
  expect filed("Dec 14\n9:30 Ana 1/2 head foils 85\nMarc 25\nBo 40")
    == ["2026-12-14 8500", "2026-12-14 2500", "2026-12-14 4000"]
}

test "the lines under a heading with a colon aren't filed under the day before" {
  expect filed("Dec 14\nAna 65\nDec 15:\nBo 40") == ["2026-12-14 6500", "2026-12-15 4000"]
}

test "a date in a deposit's description isn't its day" {
  credits = statement.read("Dec 16, 2026 Square payout 12/14 $466.92", calendar).items
  expect credits.map(it => days.show_date(it.day)) == ["Dec 16"]
}

test "a payment isn't dated by the day that it was booked" {
  expect filed("Client,Date Booked,Appointment Date,Price\nAna,11/20,12/14,65")
    == ["2026-12-14 6500"]
}

test "a client called June may have a date after her name" {
  expect filed("June 12/15 25") == ["2026-12-15 2500"]
}

test "beside a sheet's only date, Booking Time is the time of the visit" {
  pasted = takings.read("Date,Booking Time,Price\n12/14,9:30,65", calendar)
  expect pasted.items.map(it => it.minute) == [some(570)]
}

const plain_headings: [Str] = [
  "Dec D", "W Dec D", "12/D", "Dec D:", "12/D:", "**Dec D**", "# W 12/D", "--- Dec D ---",
]

// These start a new day too, though the page needn't be able to read them.
const odd_headings: [Str] = [
  "W", "W - rain", "W D", "Dec D.", "DecD", "W Dec D (busy)", "Today Dec D", "Dec D Zoe 1.11",
  "W 9:00 Zoe 1.11",
]

const plain_entries: [Str] = ["Ana P", "9:30 Ana 1/2 head P", "Ana 3/4 head foils $P", "Marc P"]

const odd_entries: [Str] = [
  "Ana color 7/1 P",
  "Ana P rebook 1/5",
  "Ana $P back on Nov 3",
  "April P",
  "June P + 0 tip",
  "10:00 May P tip 0",
]

type Dollars = Int where 10 <= it <= 30
data Workday { heading: u8, entries: List<(u8, Dollars)> }

// Each line of the notes, with its true day and the dollars paid on it. The days run from Dec 1.
fn notes_of(workdays: [Workday], headings: [Str], entries: [Str]) -> List<(Text, Int, Int)> {
  var lines = List<(Text, Int, Int)>()
  for at, workday in workdays.first_items(31) {
    (day, weekday) = (20_788 + at, days.weekday_names[days.weekday(20_788 + at)])
    heading = if at == 0 { "Dec D" } else { pick(workday.heading, headings) }
    written = heading.replace("Dec", "dec").replace("D", "{at + 1}").replace("W", weekday)
    lines.push((written, day, 0))
    for (wording, dollars) in workday.entries {
      lines.push((pick(wording, entries).replace("P", "{dollars}"), day, dollars))
    }
  }

  lines
}

// A line may be pointed out, but the rest have to be on their true days.
fn expect_filed(lines: [(Text, Int, Int)]) {
  pasted = takings.read(lines.map(it => it.0).join("\n"), calendar)
  var truth = List<(Int, Int)>()
  for at, (text, day, dollars) in lines {
    if pasted.problems.any(it => it.line == at + 1) { continue }
    if dollars > 0 { truth.push((day, dollars * 100)) }
    if text.contains("Zoe") { truth.push((day, 111)) }
  }

  expect pasted.items.map(it => (Int(it.day), Int(it.amount))) == truth
}

test "plain notes are all read, each line on its true day" (workdays: List<Workday>) {
  lines = notes_of(workdays, plain_headings, plain_entries)
  expect takings.read(lines.map(it => it.0).join("\n"), calendar).problems == []
  expect_filed(lines)
}

test "whatever looks like a date in her notes, no line is filed under another day" (
  workdays: List<Workday>,
) {
  expect_filed(notes_of(workdays, plain_headings + odd_headings, plain_entries))
  for entry in odd_entries {
    for workday in workdays.first_items(3) {
      expect_filed(notes_of([workday], plain_headings, [entry, "Ana P"]))
    }
  }
}

type InDecember = Int where 1 <= it <= 31

test "a line that begins with its date keeps it, whatever follows" (day: InDecember, other: u8) {
  mention = pick(other, ["11/30", "2026-11-30", "(11/30)", "30-Nov-26"])
  for date in ["Dec {day}", "{day} Dec 2026", "12/{day}"] {
    text = "{date} Acme {mention} $65.00"
    expect filed(text) == ["2026-12-{day.zero_pad(2)} 6500"]
    expect statement.read(text, calendar).items.map(it => Int(it.day)) == [20_787 + day]
  }
}

test "a sheet's payment has the day and time of the visit, in any order of columns" (
  titles: (u8, u8),
  is_visit_first: Bool,
) {
  visit =
    pick(titles.0, ["Appointment Date", "Scheduled date", "Start Time", "Payment Date", "Date"])
  other = pick(titles.1, ["Date Booked", "Created date", "Date Scheduled", "Date of Birth"])
  text = if is_visit_first {
    "{visit},{other},Time Booked,Price\n12/14 9:30,11/20,8:00,65"
  } else {
    "Time Booked,{other},{visit},Price\n8:00,11/20,12/14 9:30,65"
  }

  expect takings.read(text, calendar).items.map(it => (Int(it.day), it.minute else 0))
    == [(20_801, 570)]
}

test "an appointment that's still to come isn't a payment" {
  expect lines_refused("Jan 8 Ana 65\nJan 9 Bo 65") == [2]
  expect lines_refused("Date,Amount\n2027-01-08,65\n2072-01-08,65") == [3]
}

test "a mistyped date doesn't fall back on the heading above it" {
  expect lines_refused("Dec 14\n2/30 Ana 65") == [2]
  expect lines_refused("Mon Dec 14\nAna 65\nTuesday:\nBo 80") == [4]
  expect lines_refused("Mon Dec 14\nTue 15th\nBo 80") == [2, 3]
  expect lines_refused("Feb 27\nFeb 30\nAna 65") == [2, 3]
}

test "last year's Monday isn't filed under this year's Tuesday" {
  notes = "Mon Jan 5\n9:00 Ana 65\nTue Dec 15\n9:00 Di 50"
  expect filed(notes, on: march) == ["2026-12-15 5000"]
    and lines_refused(notes, on: march) == [1, 2]
}

test "a short year in a sheet's date is its year" {
  expect filed("Date,Client,Amount\n16 Feb 26,Ana,65", on: march) == ["2026-02-16 6500"]
}

// The days of the four years up to today.
type PastDay = Int where 20_878 - 4 * 365 <= it <= 20_878

// W is the weekday, M the month's name and N its number, D the day and Y the year.
const with_weekday: [Str] = [
  "W M D", "W, M D", "W. D M", "W N/D", "W - M D", "(W) M D", "M D W", "M D (W)", "N/D - W",
  "W M D, Y", "W N/D/Y", "M D Y W",
]

// In these, # is the date.
const takings_layouts: [Str] = [
  "#\n9:00 Ana 65",
  "Feb 1 2020\n#\nAna 65",
  "# 9:00 Ana 65",
  "9:00 # $65.00",
  "Date\tClient\tAmount\n#\tAna\t65",
]

const statement_layouts: [Str] = ["# 65.00", "Date\tAmount\n#\t65.00"]

fn written(wording: Str, day: Int, weekday: Int) -> Text {
  date = days.date_of(day)
  pieces = wording.bytes.map(letter => match letter {
    'W' => Text(days.weekday_names[weekday])
    'M' => Text(days.show_date(day).cut(' ').0)
    'N' => "{date.month}"
    'D' => "{date.day}"
    'Y' => "{date.year}"
    'y' => "{date.year % 100}"
    else => "{Char(letter)}"
  })

  pieces.join("")
}

// The days of a paste's payments or deposits. Having none, it has to point out its last line.
fn days_in(text: Str, is_statement: Bool, on: Calendar) -> List<Int> {
  (found, problems) = if is_statement {
    pasted = statement.read(text, on)
    (pasted.items.map(it => Int(it.day)), pasted.problems)
  } else {
    pasted = takings.read(text, on)
    (pasted.items.map(it => Int(it.day)), pasted.problems)
  }

  expect (text, found.is_empty()) == (text, problems.last()?.line == text.lines().size)
  found
}

// Each paste that has this date on its one payment or deposit, and whether it's a statement.
fn pastes_of(date: Str) -> List<(Text, Bool)> {
  // A bare Sun before a figure is somebody's name.
  plain = if date.ends_with(" Sun") { "{date}day" } else { Text(date) }
  takings_layouts.map(it => (it.replace("#", plain), false))
    + statement_layouts.map(it => (it.replace("#", plain), true))
}

test "no line is filed under a day that isn't the weekday that it gives" (
  day: PastDay,
  weekday: Weekday,
) {
  in_column = "Day,Date,Amount\n{written("W,N/D,65", day, weekday)}"
  pastes = with_weekday.flat_map(it => pastes_of(written(it, day, weekday)))
  for (text, is_statement) in pastes + [(in_column, false), (in_column, true)] {
    for found in days_in(text, is_statement, march) {
      expect (text, days.date_of(found).weekday()) == (text, weekday + 1)
    }
  }
}

test "a date in a sheet keeps its year, however that's written" (day: PastDay) {
  for wording in ["D M y", "M D, y", "D M 'y", "D M y 9:30", "W D M y", "D-M-y", "N/D/y", "D M Y"] {
    text = "Date\tAmount\n{written(wording, day, days.weekday(day))}\t65"
    for is_statement in [false, true] {
      expect (text, days_in(text, is_statement, march)) == (text, [Int(day)])
    }
  }
}

test "a recent date whose weekday fits is read" (day: PastDay) {
  that_day = Calendar { ..march, today: day }
  for wording in ["W M D", "W N/D", "W M D, Y"] {
    for (text, is_statement) in pastes_of(written(wording, day, days.weekday(day))) {
      expect (text, days_in(text, is_statement, that_day)) == (text, [Int(day)])
    }
  }
}

test "a heading whose weekday fits is read, wherever that's written" (day: PastDay, before: Bool) {
  that_day = Calendar { ..march, today: day }
  above = if before { "Feb 1 2020\n" } else { "" }
  for wording in with_weekday + ["N/D W", "D M, W.", "**M D (W)**", "M D - W:", "M D [W]"] {
    text = "{above}{written(wording, day, days.weekday(day))}\n9:00 Ana 65"
    pasted = takings.read(text, that_day)
    expect (text, pasted.items.map(it => Int(it.day)), pasted.problems) == (text, [Int(day)], [])
  }
}

test "every line under a weekday that doesn't fit is pointed out, until the next date" {
  notes = "Mon Jan 5\nAna 65\nJan 5 Bo 40\nCy 1/5 30\nDi 20\nWeds Jan 6\nEd 50\n- Thu Flo 10"
  expect filed(notes, on: march) == ["2027-01-06 5000"]
    and lines_refused(notes, on: march) == [1, 2, 3, 4, 5, 8]
  expect lines_refused("Jan 5\nAna 65\nMon Jan 5 Bo 40\nCy 30", on: march) == [3, 4]
  expect lines_refused("Mon 2027-01-05T09:30 Ana 65", on: march) == [1]
  expect lines_refused(",Date,Amount\nMon,1/5,65", on: march) == [2]
}

test "such lines aren't taken for a title above the column names" {
  expect lines_refused("Mon Jan 5\nAna 65\nDate,Amount\n2/16,40", on: march) == [1, 2]
}

test "a row with the wrong weekday still shows the balance before the next" {
  pasted = statement.read("Mon Jan 5 Square 63.16 1,063.16\nJan 6 Rent 300.00 763.16", march)
  expect pasted.items == [] and pasted.problems.map(it => it.line) == [1] and pasted.skipped == 1
}

test "Sun and Frida are clients, and an hour isn't a year" {
  text = each(
    "Feb 16 Sun 65",
    "Feb 16 Sun Li 65",
    "Sun Li 2/16 65",
    "Feb 16 Frida 65",
    "Frida 2/16 65",
    "Date,Client,Amount\n2/16,Sun,65",
    "Date,Amount\nFeb 16 10 am,65",
    "Date,Amount\nFeb 16 10 - 11am,65",
  )
  expect filed(text, on: march) == ["2027-02-16 6500"]
}

test "a date with no year has the one that she chose, and any other keeps its own" (
  day: PastDay,
  other: PastDay,
) {
  for (wording, year_from) in [
    ("M Dth", day),
    ("D M", day),
    ("W N/D", day),
    ("D-M", day),
    ("M D Y", other),
    ("N/D/y", other),
  ] {
    on = Calendar { ..march, year: days.date_of(year_from).year }
    for (text, is_statement) in pastes_of(written(wording, day, days.weekday(day))) {
      lacks_year = if is_statement {
        statement.read(text, on).lacks_year
      } else {
        takings.read(text, on).lacks_year
      }

      expect (text, days_in(text, is_statement, on)) == (text, [Int(day)])
      expect (text, lacks_year) == (text, not wording.lower_ascii().has('y'))
    }
  }
}

test "a date that her year doesn't have, or hasn't reached, is pointed out" {
  text = each("Feb 28\nFeb 29\nAna 65", "\nDec 15\nAna 65", "\nDec 15\nAna 65\nDate,Amount")
  pasted = takings.read(text, Calendar { ..march, year: 2027 })
  expect pasted.items == [] and pasted.problems.last()?.line == 3
}

test "a heading may have its weekday after its date" {
  notes = "Feb 16 (Tue)\n9:00 Ana 60\n2/17 Wed\n11:00 Bo 80"
  expect filed(notes, on: march) == ["2027-02-16 6000", "2027-02-17 8000"]
    and lines_refused(notes, on: march) == []
  wrong = notes.replace("Wed", "Tue")
  expect filed(wrong, on: march) == ["2027-02-16 6000"]
    and lines_refused(wrong, on: march) == [3, 4]
}
