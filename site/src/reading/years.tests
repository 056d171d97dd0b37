import ../rules/days { Weekday }
import ./dates { Calendar }
import ./statement
import ./takings

// Monday, March 1, 2027.
const march = Calendar { is_month_first: true, today: 20_878 }

fn filed(text: Str) -> List<Text> {
  takings.read(text, march).items.map(it => "{days.date_of(it.day)}")
}

fn pointed_out(text: Str) -> List<Int> { takings.read(text, march).problems.map(it => it.line) }

test "last year's Monday isn't filed under this year's Tuesday" {
  notes = "Mon Jan 5\n9:00 Ana 65\nTue Dec 15\n9:00 Di 50"
  expect filed(notes) == ["2026-12-15"] and pointed_out(notes) == [1, 2]
}

test "a short year in a sheet's date is its year" {
  expect filed("Date,Client,Amount\n16 Feb 26,Ana,65") == ["2026-02-16"]
}

// The days of the four years up to today.
type PastDay = Int where 20_878 - 4 * 365 <= it <= 20_878

// W is the weekday, M the month's name and N its number, D the day and Y the year.
const with_weekday: [Str] = [
  "W M D", "W, M D", "W. D M", "W N/D", "W - M D", "(W) M D", "M D W", "M D (W)", "N/D - W",
  "W M D, Y", "W N/D/Y", "M D Y W",
]

// In these, # is the date.
const takings_layouts: [Str] = [
  "#\n9:00 Ana 65",
  "Feb 1 2020\n#\nAna 65",
  "# 9:00 Ana 65",
  "9:00 # $65.00",
  "Date\tClient\tAmount\n#\tAna\t65",
]

const statement_layouts: [Str] = ["# 65.00", "Date\tAmount\n#\t65.00"]

fn written(wording: Str, day: Int, weekday: Int) -> Text {
  date = days.date_of(day)
  pieces = wording.bytes.map(letter => match letter {
    'W' => Text(days.weekday_names[weekday])
    'M' => Text(days.show_date(day).cut(' ').0)
    'N' => "{date.month}"
    'D' => "{date.day}"
    'Y' => "{date.year}"
    'y' => "{date.year % 100}"
    else => "{Char(letter)}"
  })

  pieces.join("")
}

// The days of a paste's payments or deposits. Having none, it has to point out its last line.
fn days_in(text: Str, is_statement: Bool, calendar: Calendar) -> List<Int> {
  (found, problems) = if is_statement {
    pasted = statement.read(text, calendar)
    (pasted.items.map(it => Int(it.day)), pasted.problems)
  } else {
    pasted = takings.read(text, calendar)
    (pasted.items.map(it => Int(it.day)), pasted.problems)
  }

  expect (text, found.is_empty()) == (text, problems.last()?.line == text.lines().size)
  found
}

// Each paste that has this date on its one payment or deposit, and whether it's a statement.
fn pastes_of(date: Str) -> List<(Text, Bool)> {
  // A bare Sun before a figure is somebody's name.
  plain = if date.ends_with(" Sun") { "{date}day" } else { Text(date) }
  takings_layouts.map(it => (it.replace("#", plain), false))
    + statement_layouts.map(it => (it.replace("#", plain), true))
}

test "no line is filed under a day that isn't the weekday that it gives" (
  day: PastDay,
  weekday: Weekday,
) {
  in_column = "Day,Date,Amount\n{written("W,N/D,65", day, weekday)}"
  pastes = with_weekday.flat_map(it => pastes_of(written(it, day, weekday)))
  for (text, is_statement) in pastes + [(in_column, false), (in_column, true)] {
    for found in days_in(text, is_statement, march) {
      expect (text, days.date_of(found).weekday()) == (text, weekday + 1)
    }
  }
}

test "a date in a sheet keeps its year, however that's written" (day: PastDay) {
  for wording in ["D M y", "M D, y", "D M 'y", "D M y 9:30", "W D M y", "D-M-y", "N/D/y", "D M Y"] {
    text = "Date\tAmount\n{written(wording, day, days.weekday(day))}\t65"
    for is_statement in [false, true] {
      expect (text, days_in(text, is_statement, march)) == (text, [Int(day)])
    }
  }
}

test "a recent date whose weekday fits is read" (day: PastDay) {
  that_day = Calendar { ..march, today: day }
  for wording in ["W M D", "W N/D", "W M D, Y"] {
    for (text, is_statement) in pastes_of(written(wording, day, days.weekday(day))) {
      expect (text, days_in(text, is_statement, that_day)) == (text, [Int(day)])
    }
  }
}

test "a heading whose weekday fits is read, wherever that's written" (day: PastDay, before: Bool) {
  that_day = Calendar { ..march, today: day }
  above = if before { "Feb 1 2020\n" } else { "" }
  for wording in with_weekday + ["N/D W", "D M, W.", "**M D (W)**", "M D - W:", "M D [W]"] {
    text = "{above}{written(wording, day, days.weekday(day))}\n9:00 Ana 65"
    pasted = takings.read(text, that_day)
    expect (text, pasted.items.map(it => Int(it.day)), pasted.problems) == (text, [Int(day)], [])
  }
}

test "every line under a weekday that doesn't fit is pointed out, until the next date" {
  notes = "Mon Jan 5\nAna 65\nJan 5 Bo 40\nCy 1/5 30\nDi 20\nWeds Jan 6\nEd 50\n- Thu Flo 10"
  expect filed(notes) == ["2027-01-06"] and pointed_out(notes) == [1, 2, 3, 4, 5, 8]
  expect pointed_out("Jan 5\nAna 65\nMon Jan 5 Bo 40\nCy 30") == [3, 4]
  expect pointed_out("Mon 2027-01-05T09:30 Ana 65") == [1]
  expect pointed_out(",Date,Amount\nMon,1/5,65") == [2]
}

test "such lines aren't taken for a title above the column names" {
  expect pointed_out("Mon Jan 5\nAna 65\nDate,Amount\n2/16,40") == [1, 2]
}

test "a row with the wrong weekday still shows the balance before the next" {
  pasted = statement.read("Mon Jan 5 Square 63.16 1,063.16\nJan 6 Rent 300.00 763.16", march)
  expect pasted.items == [] and pasted.problems.map(it => it.line) == [1] and pasted.skipped == 1
}

test "Sun and Frida are clients, and an hour isn't a year" {
  text = each(
    "Feb 16 Sun 65",
    "Feb 16 Sun Li 65",
    "Sun Li 2/16 65",
    "Feb 16 Frida 65",
    "Frida 2/16 65",
    "Date,Client,Amount\n2/16,Sun,65",
    "Date,Amount\nFeb 16 10 am,65",
    "Date,Amount\nFeb 16 10 - 11am,65",
  )
  expect filed(text) == ["2027-02-16"]
}

test "a date with no year has the one that she chose, and any other keeps its own" (
  day: PastDay,
  other: PastDay,
) {
  for (wording, year_from) in [
    ("M Dth", day),
    ("D M", day),
    ("W N/D", day),
    ("D-M", day),
    ("M D Y", other),
    ("N/D/y", other),
  ] {
    calendar = Calendar { ..march, year: days.date_of(year_from).year }
    for (text, is_statement) in pastes_of(written(wording, day, days.weekday(day))) {
      lacks_year = if is_statement {
        statement.read(text, calendar).lacks_year
      } else {
        takings.read(text, calendar).lacks_year
      }

      expect (text, days_in(text, is_statement, calendar)) == (text, [Int(day)])
      expect (text, lacks_year) == (text, not wording.lower_ascii().has('y'))
    }
  }
}

test "a date that her year doesn't have, or hasn't reached, is pointed out" {
  text = each("Feb 28\nFeb 29\nAna 65", "\nDec 15\nAna 65", "\nDec 15\nAna 65\nDate,Amount")
  pasted = takings.read(text, Calendar { ..march, year: 2027 })
  expect pasted.items == [] and pasted.problems.last()?.line == 3
}

test "a heading may have its weekday after its date" {
  notes = "Feb 16 (Tue)\n9:00 Ana 60\n2/17 Wed\n11:00 Bo 80"
  expect filed(notes) == ["2027-02-16", "2027-02-17"] and pointed_out(notes) == []
  wrong = notes.replace("Wed", "Tue")
  expect filed(wrong) == ["2027-02-16"] and pointed_out(wrong) == [3, 4]
}
