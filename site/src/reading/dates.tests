import ./pastes { calendar }

fn read(cells: [Text], on: Calendar = calendar) -> Text {
  var row = words.split(cells)
  day = take_date(edit row, on)?.day else return "none"
  "{days.date_of(day)} {words.cells(row).join("|")}".trim()
}

test "dates are read in the ways that they're written" {
  expect read([each("2026-12-14", "2026/12/14", "12/14/26", "12-14-2026", "12/14")]) == "2026-12-14"
  expect read([each("Mon, Dec 14, 2026", "14th December", "14-Dec-26", "14 Dec 26")])
    .starts_with("2026-12-14")
  expect read(["14.12.2026"], on: Calendar { ..calendar, is_month_first: false }) == "2026-12-14"
  expect read(["2026-12-14T17:30:00Z"]) == "2026-12-14 17:30:00Z"
}

test "a date with no year is a recent one" {
  expect read(["Jan 20"]) == "2027-01-20" and read(["Mar 1"]) == "2026-03-01"
}

test "a name or a price isn't taken for part of the date" {
  expect read(["June 25 12/14"]) == "2026-12-14 June 25"
  expect read(["14 Dec 25"]) == "2026-12-14 25"
  expect read(["14 Dec 25", "65"]) == "2025-12-14 65"
}

test "a date that can't be is refused" {
  expect read([each("2/30/2026", "13/13/26", "1999-12-31", "2100-01-01", "12.14", "Dec")]) == "none"
}
