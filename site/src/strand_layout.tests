import ./rules/fixtures { book_of, one_rate, confirm, credit, monday, sale }
import ./rules/records { Taking }
import ./rules/schedule
import ./rules/standing

fn layout_of(takings: [Taking]) -> Layout {
  var book = book_of(takings, [credit(2, 14_093), credit(2, 100), credit(400, 100)])
  expect confirm(edit book, 0, ["Ana", "Bo"])
  arrange(standing.lines(book, schedule.usual, one_rate, monday), book.deposits_by_day())
}

const three = [sale("Ana", 0, 9, 6_500), sale("Bo", 1, 13, 8_000), sale("Cy", 1, 13, 5_000)]

test "only a day with something in it has a row, which grows to hold its deposits" {
  layout = layout_of(three)
  expect layout.rows.map(it => (it.day - monday, it.top)) == [(0, 0), (1, 36), (2, 72), (400, 144)]
  expect layout.bundles.map(it => it.y) == [90, 126, 162] and layout.height == 180
}

test "each strand runs from a payment's day and time to its deposit" {
  layout = layout_of(three)
  expect layout.bundles[0].strands() == "M25 18C415 42 870 90 1000 90M412 54C647 66 870 90 1000 90"
  expect layout.strays.map(it => (it.x, it.y)) == [(412, 45)]
}

test "payments with no times are spread along their row" {
  layout = layout_of(three.map(it => Taking { ..it, minute: none }))
  expect layout.hours is none and layout.bundles[0].dots.map(it => it.x) == [412, 218]
}
