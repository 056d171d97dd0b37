// Dates as people and banks write them.
import time
import ../rules/days { BookDay, Day, Weekday }
import ./words { Word }

// What's needed to read 3/4, which doesn't say its order or its year. She may have chosen one.
pub data Calendar { is_month_first: Bool, today: Day, year: Int? = none }

// A date in a paste, and the weekday that it's said to be, which may not fit.
pub data Dated { day: BookDay, has_year: Bool, weekday: Weekday? = none }

const separators = ascii_set("/-.")

pub const weekdays: [Str] = [
  "Monday", "Tuesday", "Wednesday", "Thursday", "Friday", "Saturday", "Sunday",
]

// Removes the first date from a row's words, along with a weekday's name before it. Figures are
// looked for first, since a client may well be called April or June.
pub fn take_date(edit row: List<Word>, calendar: Calendar, is_date_cell: Bool = false) -> Dated? {
  for at in 0..row.size {
    if take_joined(edit row, at, calendar) is some(date) { return date }
  }

  for at in 0..row.size {
    if take_spaced(edit row, at, calendar, is_date_cell) is some(date) { return date }
  }

  none
}

// Removes the date that a row begins with, whatever else in it looks like one.
pub fn take_leading(edit row: List<Word>, calendar: Calendar) -> Dated? {
  at = try row.find_where(it => not is_filler(it.text))
  take_joined(edit row, at, calendar) else take_spaced(edit row, at, calendar, false)
}

// Whether a word is a mark or a weekday, which may stand beside a date without adding to it.
pub fn is_filler(word: Str) -> Bool { words.is_mark(word) or read_weekday(word) is not none }

fn take_joined(edit row: List<Word>, at: Int, calendar: Calendar) -> Dated? {
  if row[at].text.cut('T') is (date, some(clock)) and time.Date.parse(date) is some(parsed) {
    day = try BookDay.of(parsed.day_number())
    row[at].text = Text(clock)
    return Dated { day, has_year: true, weekday: weekday_beside(row, at, at + 1) }
  }

  if is_fraction(row, at) { return none }
  date = try read_joined(bare_at(row, at), calendar)
  Dated { ..date, weekday: remove(edit row, at, at + 1) }
}

fn take_spaced(edit row: List<Word>, at: Int, calendar: Calendar, is_date_cell: Bool) -> Dated? {
  (date, size) = try read_spaced(row, at, calendar, is_date_cell)
  Dated { ..date, weekday: remove(edit row, at, at + size) }
}

const decoration = ascii_set("*_#:()[]")

fn bare_at(row: [Word], at: Int) -> Text { words.lower_at(row, at).trim_chars(decoration) }

// As in "1/2 head of foils".
fn is_fraction(row: [Word], at: Int) -> Bool {
  bare_at(row, at) is "1/2" | "1/3" | "1/4" | "3/4"
    and bare_at(row, at + 1) is "head" | "set" | "hr" | "hour" | "price" | "off"
}

// These are the names of people as well as of months or days.
pub const first_names: [Str] = ["jan", "mar", "april", "may", "jun", "june", "august", "sun"]

// Whether a row begins like "April 25", which may be a client and what she paid.
pub fn may_be_client(row: [Word]) -> Bool {
  first_names.has(words.lower_at(row, 0))
    and number(words.lower_at(row, 1)) is some(10..=31)
    and not is_long_year(bare_at(row, 2))
    and weekday_beside(row, 0, 2) is none
}

// Whether a row has something like 2/30 or "Feb 30", which was meant for a date and isn't one.
pub fn has_false_date(row: [Word]) -> Bool {
  for at, word in row {
    parts = word.text.split_in(separators)
    is_joined = parts.size >= (if word.text.has('/') { 2 } else { 3 })
      and parts.all(it => number(it) is not none)
    if is_joined and not is_fraction(row, at) { return true }
  }

  [(0, 1), (1, 0)].any(((month, day)) => {
    read_month(words.lower_at(row, month)) is not none
      and read_ordinal(words.lower_at(row, day)) is some(29..=31)
  })
}

// Whether a row is just "Tuesday" or "Tue 15th", which starts a new day without saying which.
pub fn is_part_of_date(row: [Word]) -> Bool {
  row.all(word => {
    lower = word.text.lower_ascii().trim_suffix(":")
    read_weekday(lower) is not none or (read_ordinal(lower) is not none and number(lower) is none)
  })
}

pub fn names_day_or_month(word: Str) -> Bool {
  read_weekday(word) is not none or read_month(word) is not none
}

pub fn read_weekday(word: Str) -> Weekday? {
  lower = word.lower_ascii()
  bare = lower.trim_chars(decoration)
  if bare == "frida" { return none }
  if bare == "weds" { return 2 }
  try weekdays.find_where(it => abbreviates(bare, it))
}

// The weekday that comes before a date's words, or else just after them.
fn weekday_beside(row: [Word], start: Int, end: Int) -> Weekday? {
  for at in reverse 0..start {
    if at + 1 < start and is_called_sun(row, at) { continue }
    if read_weekday(row[at].text) is some(weekday) { return weekday }
  }

  after = end + try row[end..].find_where(it => not words.is_mark(it.text))
  if is_called_sun(row, after) { none } else { read_weekday(row[after].text) }
}

// As in "Sun Li" or "Sun 65", and not "Sun 9:30".
fn is_called_sun(row: [Word], at: Int) -> Bool {
  next = words.lower_at(row, at + 1)
  words.lower_at(row, at) == "sun" and not words.is_mark(next) and not next.has(':')
}

// Removes a date's words, and returns its weekday.
fn remove(edit row: List<Word>, start: Int, end: Int) -> Weekday? {
  weekday = weekday_beside(row, start, end)
  is_just_before = read_weekday(words.lower_at(row, start - 1)) is not none
  row.remove_range(if is_just_before { start - 1 } else { start }, end)
  weekday
}

fn abbreviates(word: Str, name: Str) -> Bool {
  short = word.trim_suffix(".")
  short.size >= 3 and name.first_bytes(short.size).equals_no_case_ascii(short)
}

// Reads 2026-12-14, 12/14/26, 14.12.2026, 12/14 or 14-Dec-26.
fn read_joined(word: Str, calendar: Calendar) -> Dated? {
  parts = word.split_in(separators)
  if not 2 <= parts.size <= 3 { return none }
  year = if parts.size == 3 { some(try read_year(parts[2])) } else { none }
  if read_month(parts[1]) is some(month) {
    return dated(year, month, try number(parts[0]), calendar)
  }

  // Two numbers with a point or a dash between them are more likely a price or a range.
  if parts.size == 2 and not word.has('/') { return none }
  (first, second) = (try number(parts[0]), try number(parts[1]))
  if parts[0].size == 4 {
    return dated(first, second, try number(try parts.get(2)), calendar)
  }

  if calendar.is_month_first {
    dated(year, first, second, calendar)
  } else {
    dated(year, second, first, calendar)
  }
}

// Reads "Dec 14, 2026" or "14th December", and says how many words that took.
fn read_spaced(row: [Word], at: Int, calendar: Calendar, is_date_cell: Bool) -> (Dated, Int)? {
  (first, second) = (bare_at(row, at), bare_at(row, at + 1))
  if row.get(at + 1)?.cell != row[at].cell { return none }
  (month, day) = if read_month(first) is some(month) {
    (month, try read_ordinal(second))
  } else {
    (try read_month(second), try read_ordinal(first))
  }

  // A short year could as well be a price, unless it ends a cell that others follow. Under a
  // column such as Date, it could only be an hour.
  third = bare_at(row, at + 2)
  ends_cell = row.get(at + 2)?.cell == row[at].cell and row.get(at + 3)?.cell != row[at].cell
  has_columns = row[0].cell != row[row.size - 1].cell
  digits = third.trim_prefix("'").trim_prefix("’")
  is_short_year = (ends_cell and has_columns) or (is_date_cell and number(digits) is some(13..=99))
  year = if is_long_year(third) or is_short_year { read_year(digits) } else { none }
  (try dated(year, month, day, calendar), if year is none { 2 } else { 3 })
}

fn is_long_year(word: Str) -> Bool {
  word.size == 4 and (word.starts_with("19") or word.starts_with("20"))
}

fn number(text: Str) -> Int? {
  if text.size <= 4 { text.parse_digits(10) } else { none }
}

fn read_year(text: Str) -> Int? {
  year = try number(text)
  if text.size <= 2 { 2_000 + year } else { year }
}

fn read_month(word: Str) -> Int? {
  if word == "marc" { return none }
  (try time.month_names.find_where(name => abbreviates(word, name))) + 1
}

fn read_ordinal(word: Str) -> Int? {
  number(word.trim_suffix("st").trim_suffix("nd").trim_suffix("rd").trim_suffix("th"))
}

fn dated(written_year: Int?, month: Int, day: Int, calendar: Calendar) -> Dated? {
  year = written_year else calendar.year else recent_year(month, day, calendar.today)
  date = try time.Date.of(year, month, day)
  Dated { day: try BookDay.of(date.day_number()), has_year: written_year is not none }
}

// The latest year in which a date is no more than a month from now.
fn recent_year(month: Int, day: Int, today: Day) -> Int {
  limit = days.date_of(today + 31)
  if (month, day) <= (Int(limit.month), Int(limit.day)) { limit.year } else { limit.year - 1 }
}
