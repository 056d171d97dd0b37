import ./fee { Fee }
import ./fixtures { book_of, one_rate, confirm, credit, monday, on_file, sale, set_rate, two_rates }

test "a payment is pending for two business days after it's due, and then overdue" {
  // Tuesday's payment is due on Thursday, so the weekend comes before its deadline.
  book = book_of([sale("Ana", 1, 10, 6_500)], [])
  on = [0, 3, 7, 8].map(day => lines(book, schedule.usual, one_rate, monday + day)[0].standing)
  due = monday + 3
  expect on == [Standing.pending(due), :pending(due), :pending(due), :overdue(due)]
}

test "a confirmed payment keeps its fee when the rate goes up" {
  var book = book_of([sale("Ana", 0, 10, 6_500), sale("Bo", 9, 10, 6_500)], [credit(2, 6_316)])
  expect confirm(edit book, 0, ["Ana"])
  found = lines(book, schedule.usual, Rates { usual: Fee { rate: 300, fixed: 0 } }, monday + 9)
  expect found.map(it => it.fee) == [184, 195]
  expect found[0].standing == :banked(monday + 2)
}

test "a payment that's a holiday late wasn't held back" {
  held = [4, 7].map(day => {
    var book = book_of([sale("Ana", 0, 10, 6_500)], [credit(day, 6_316)])
    expect confirm(edit book, 0, ["Ana"])
    days_held(lines(book, schedule.usual, one_rate, monday + 9)[0], schedule.usual)
  })

  expect held == [none, some(5)]
}

test "a payment has the rate that she set, which a confirmed group keeps once it's removed" {
  var book = book_of([sale("Ana", 0, 10, 8_000), sale("Bo", 9, 10, 8_000)], [credit(2, 7_705)])
  for client in ["Ana", "Bo"] { set_rate(edit book, client, :other(on_file.id)) }
  expect confirm(edit book, 0, ["Ana"], current: two_rates)
  expect lines(book, schedule.usual, two_rates, monday + 9).map(it => it.fee) == [295, 295]
  expect lines(book, schedule.usual, one_rate, monday + 9).map(it => it.fee) == [295, 223]
}
