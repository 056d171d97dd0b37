// Days and times of day. They're the salon's own, and belong to no time zone.
import time

// A count of days from January 1, 1970.
pub type Day = Int

// The days that a payment or a deposit can have, which run from 2000 to 2099.
pub type BookDay = Int where 10_957 <= it <= 47_481

pub const first_year = 2_000

pub const minutes_per_day = 24 * 60

// Minutes since midnight.
pub type Minute = Int where 0 <= it < minutes_per_day

// Monday is 0, and Sunday is 6.
pub type Weekday = Int where 0 <= it < 7

pub const weekday_names: [Str; 7] = ["Mon", "Tue", "Wed", "Thu", "Fri", "Sat", "Sun"]

// The claims' own calendar, which shares nothing with the code. Day 4 was a Monday.
pub spec fn days_since_monday(day: Day) -> Int { (day - 4).floor_mod(7) }

pub spec fn is_business_day(day: Day) -> Bool { days_since_monday(day) < 5 }

// Counts them one at a time, from `first` up to the day before `end`.
pub spec fn business_days(first: Day, end: Day) -> Int {
  decreases max(end - first, 0)

  if end <= first { return 0 }
  business_days(first, end - 1) + if is_business_day(end - 1) { 1 } else { 0 }
}

// The same count by whole weeks, from the Monday above. The prover can do sums with this one.
pub spec fn business_days_before(day: Day) -> Int {
  (day - 4).floor_div(7) * 5 + min(days_since_monday(day), 5)
}

pub proof fn counts_by_weeks(first: Day, end: Day) {
  about business_days
  claim business_days(first, end) == max(business_days_before(end) - business_days_before(first), 0)

  decreases max(end - first, 0)

  if end > first { counts_by_weeks(first, end - 1) }
}

// Monday is 0, and Sunday is 6.
pub fn weekday(day: Day) -> Int {
  claim result == days_since_monday(day)

  (day.floor_mod(7) + 3) % 7
}

pub fn is_weekend(day: Day) -> Bool { weekday(day) >= 5 }

// The day itself, or the Monday after a weekend.
pub fn next_open(day: Day) -> Day {
  if is_weekend(day) { day + 7 - weekday(day) } else { day }
}

// Counts on by weekdays. From a weekend, the first of them is Monday.
pub fn plus_business_days(day: Day, count: Size) -> Day {
  claim result >= day + count and not is_weekend(result)
  claim if count == 0 { business_days(day, result) == 0 }
  claim if count > 0 { business_days(day + 1, result + 1) == count }

  if count == 0 { return next_open(day) }
  monday = day - weekday(day)
  steps = min(weekday(day), 4) + count
  monday + steps / 5 * 7 + steps % 5
}

pub fn date_of(day: Day) -> time.Date { time.Date.from_day_number(day) }

// As in "Dec 14".
pub fn show_date(day: Day) -> Text {
  date = date_of(day)
  "{time.month_names[date.month - 1].first_bytes(3)} {date.day}"
}

// As in "Mon Dec 14".
pub fn show_day(day: Day) -> Text { "{weekday_names[weekday(day)]} {show_date(day)}" }

// As in "Dec 14 to Dec 20, 2026".
pub fn show_span(first: Day, last: Day, joined_by: Str = "to") -> Text {
  (since, until) = (date_of(first).year, date_of(last).year)
  end = "{show_date(last)}, {until}"
  if first == last { return end }
  if since == until {
    "{show_date(first)} {joined_by} {end}"
  } else {
    "{show_date(first)}, {since} {joined_by} {end}"
  }
}

// As in "5:30 PM". The end of the day is "midnight".
pub fn show_time(minute: Int) -> Text {
  if minute == minutes_per_day { return "midnight" }
  hour = minute / 60
  "{(hour + 11) % 12 + 1}:{(minute % 60).zero_pad(2)} {if hour < 12 { "AM" } else { "PM" }}"
}

// As in "5 PM" or "5:30 PM".
pub fn show_short_time(minute: Int) -> Text { show_time(minute).replace(":00", "") }

test "weekdays agree with the calendar" (day: BookDay) {
  expect weekday(day) + 1 == date_of(day).weekday()
  expect 2000 <= date_of(day).year <= 2099
}

test "business days are those that you'd count on your fingers" (day: BookDay, count: u8) {
  var reached: Day = day
  for _ in 0..count { reached = next_open(reached + 1) }
  expect plus_business_days(day, count) == next_open(reached)
}

expect show_day(20_801) == "Mon Dec 14"
expect [0, 750, 1_020, 1_440].map(show_time) == ["12:00 AM", "12:30 PM", "5:00 PM", "midnight"]
expect show_span(20_801, 20_826) == "Dec 14, 2026 to Jan 8, 2027"
expect show_span(20_801, 20_802) == "Dec 14 to Dec 15, 2026"
