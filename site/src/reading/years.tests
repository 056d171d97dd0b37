import ../rules/days
import ./dates { Calendar }
import ./takings

// Monday, March 1, 2027.
const march = Calendar { is_month_first: true, today: 20_878 }

fn filed(text: Str) -> List<Text> {
  takings.read(text, march).items.map(it => "{days.date_of(it.day)}")
}

fn pointed_out(text: Str) -> List<Int> { takings.read(text, march).problems.map(it => it.line) }

test "last year's Monday isn't filed under this year's Tuesday" {
  notes = "Mon Jan 5\n9:00 Ana 65\nTue Dec 15\n9:00 Di 50"
  expect filed(notes) == ["2026-12-15"] and pointed_out(notes) == [1, 2]
}

test "a short year in a sheet's date is its year" {
  expect filed("Date,Client,Amount\n16 Feb 26,Ana,65") == ["2026-02-16"]
}
