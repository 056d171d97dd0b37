// Whether a paste's days or its months come first. Only its lines' own dates say, since a shade
// such as 9/16 and a shop such as 24/7 Fitness look like dates too.
import ./dates { Calendar, Dated }
import ./splitting { Row }
import ./words { Word }

pub type Order = month_first | day_first | unclear | irrelevant

// This is none unless the dates settle it.
pub table Order.is_month_first(self) -> Bool? {
  :month_first => true
  :day_first   => false
  else         => none
}

// One date such as 12/14 settles it for them all.
pub fn of_all(shown: [Order]) -> Order {
  shown.first_where(it => it is :month_first | :day_first)
    else if shown.has(:unclear) { Order.unclear } else { Order.irrelevant }
}

pub fn of_column(rows: [Row], column: Int?) -> Order {
  of_all(rows.filter_map(row => shown_by(calendar => row.date(column, none, calendar).0)))
}

// With no column names, the surest dates are those that begin a line. One further along isn't the
// line's own if it's under a heading, which notes have and a statement doesn't.
pub fn of_lines(rows: [Row], are_notes: Bool) -> Order {
  var leading = List<Order>(), further = List<Order>(), is_under_heading = false
  for row in rows {
    line = row.loose_words()
    if of_leading(line) is some(order) {
      leading.push(order)
      if are_notes and is_only_date(line) { is_under_heading = true }
    } else if not is_under_heading
        and shown_by(calendar => first_date(line, calendar)) is some(order) {
      further.push(order)
    }
  }

  order = of_all(leading)
  if order == :irrelevant { of_all(further) } else { order }
}

// "24/7 Fitness 02/01/2027" begins with a date in one order, but has a fuller one in the other.
fn of_leading(line: [Word]) -> Order? {
  shown_by(calendar => {
    if leading_date(line, calendar) is some(date) { return date }
    other =
      try leading_date(line, Calendar { ..calendar, is_month_first: not calendar.is_month_first })
    later = try first_date(line, calendar)
    if later.has_year and not other.has_year { later } else { none }
  })
}

const either_way = [true, false].map(is_month_first => Calendar { is_month_first, today: 20_000 })

// This is none if there's no date in either order.
pub fn shown_by(read: fn(Calendar) -> Dated?) -> Order? {
  match (read(either_way[0]), read(either_way[1])) {
    (none, none) => none
    (some(_), none) => :month_first
    (none, some(_)) => :day_first
    (some(by_month), some(by_day)) => if by_month == by_day { :irrelevant } else { :unclear }
  }
}

fn leading_date(line: [Word], calendar: Calendar) -> Dated? {
  var rest = line.list()
  dates.take_leading(edit rest, calendar)
}

fn first_date(line: [Word], calendar: Calendar) -> Dated? {
  var rest = line.list()
  dates.take_date(edit rest, calendar)
}

fn is_only_date(line: [Word]) -> Bool {
  either_way.any(calendar => {
    var rest = line.list()
    dates.take_leading(edit rest, calendar) is not none and rest.all(it => dates.is_filler(it.text))
  })
}
