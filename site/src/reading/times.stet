// Times of day as people write them.
import ../rules/days { Minute }
import ./words { Word }

const separators = ascii_set(":.h")
const zone_marks = ascii_set("z+")

pub const noon = 12 * 60

// Removes the times from a row's words, and returns the last, since a client pays as she leaves.
// `is_late` says that the morning is over, so that a bare 7:00 is in the evening.
pub fn take_time(edit row: List<Word>, is_late: Bool = false) -> Minute? {
  var found: Minute? = none, at = 0
  while at < row.size {
    (word, next) = (words.lower_at(row, at), words.lower_at(row, at + 1).replace(".", ""))
    size = if next == "am" or next == "pm" { 2 } else { 1 }
    if read_range(if size == 2 { word + next } else { word }, is_late) is some(minute) {
      found = minute
      row.remove_range(at, at + size)
    } else {
      at += 1
    }
  }

  found
}

// Reads a field that has just a time, and so no range, seconds or zone.
pub fn read_alone(text: Str) -> Minute? {
  lower = text.trim().lower_ascii().replace("a.m.", "am").replace("p.m.", "pm")
  figures = lower.strip_suffix("am") else lower.trim_suffix("pm")
  parts = figures.trim().split_in(separators)
  if parts.size > 2 or not parts.all(it => it.bytes.all(byte => byte.is_digit())) { return none }
  read(lower.replace(" ", ""), false)
}

// Whether a word such as 9.30 could as well be a time as an amount.
pub fn is_dotted(word: Str) -> Bool {
  word.count(".") == 1
    and word.bytes.all(it => it.is_digit() or it == '.')
    and read(word.replace(".", ":"), false) is not none
}

// Finds such a word at the start of a line, or just after its date. `rest` is the line less its
// date.
pub fn find_leading(line: [Word], rest: [Word]) -> Int? {
  for start in [0, line.common_prefix(rest).size] {
    gap = rest[start..].find_where(it => it.text is not "-" | "–" | "*" | "•" | "@" | "at")
      else continue
    if is_dotted(rest[start + gap].text) { return start + gap }
  }

  none
}

fn read_range(word: Str, is_late: Bool) -> Minute? {
  plain = word.replace("–", "-")
  (start, some(end)) = plain.cut('-') else return read(plain, is_late)
  if start.is_empty() { return none }

  // After a time with seconds, a dash begins a zone's offset and not the end of a range.
  read(if start.count(":") == 2 { start } else { end }, is_late)
}

// Reads 17:30, 17:30:05Z, 5:30pm, 5.30pm, 5pm or 17h30.
fn read(word: Str, is_late: Bool) -> Minute? {
  (is_am, is_pm) = (word.ends_with("am"), word.ends_with("pm"))
  digits = word.trim_suffix("am").trim_suffix("pm").cut_in(zone_marks).0
  if not (is_am or is_pm or digits.has(':') or digits.has('h')) { return none }

  parts = digits.split_in(separators)
  minutes = parts.get(1) else "00"
  if parts[0].size > 2 or minutes.size != 2 { return none }
  (hour, minute) = (try parts[0].parse_digits(10), try minutes.parse_digits(10))
  if minute > 59 or ((is_am or is_pm) and not 1 <= hour <= 12) { return none }
  if is_am { return Minute.of(hour % 12 * 60 + minute) }

  // Nobody has a haircut at 2:30 in the night.
  is_afternoon = is_pm or (parts[0].size == 1 and 1 <= hour <= (if is_late { 8 } else { 6 }))
  Minute.of((if is_afternoon { hour % 12 + 12 } else { hour }) * 60 + minute)
}

fn time_in(text: Str) -> Minute? {
  var row = words.split([Text(text)])
  take_time(edit row)
}

test "times are read in the ways that they're written" {
  expect time_in(each("17:30", "5:30 PM", "5.30pm", "17h30", "5:30", "5:30 p.m.")) == 1_050
  expect time_in(each("17:30:59.120Z", "17:30:00-05:00", "17:30:00+01:00")) == 1_050
  expect time_in(each("4:00-5:30pm", "4:00 PM - 5:30 PM")) == 1_050
  expect ["12 am", "12pm", "05:30", "9:05"].map(time_in) == [some(0), 720, 330, 545]
}

test "a price or a name isn't a time" {
  expect time_in(each("17.30", "65", "Pam", "2h", "25:00", "9:75", "13pm", "Ash")) is none
}

test "a time that the page shows reads back" {
  for minute in 0..days.minutes_per_day { expect read_alone(days.show_time(minute)) == minute }
}

test "a field holds one real time, and nothing else" {
  expect read_alone(each("17:30", " 5:30 PM ", "5.30pm", "17h30", "5:30", "5:30 p.m.")) == 1_050
  expect read_alone(each("24:00", "9:60", "13:00 PM", "0:30 AM", "5:30:99", "5:3", "5")) is none
  expect read_alone(each("4:00-5:30", "5:30z", "5:30 Ana", "1 1:00", "-5:30", ":30", "pm")) is none
  expect read_alone(each("5:30 pmam", "5:30 am pm")) is none
}
