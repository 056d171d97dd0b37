import ./fixtures { book_of, card_fee, confirm, credit, monday, sale }

test "a payment is pending for two business days after it's due, and then overdue" {
  // Tuesday's payment is due on Thursday, so the weekend comes before its deadline.
  book = book_of([sale("Ana", 1, 10, 6_500)], [])
  on = [0, 3, 7, 8].map(day => lines(book, schedule.usual, card_fee, monday + day)[0].standing)
  due = monday + 3
  expect on == [Standing.pending(due), :pending(due), :pending(due), :overdue(due)]
}

test "a confirmed payment keeps its fee when the rate goes up" {
  var book = book_of([sale("Ana", 0, 10, 6_500), sale("Bo", 9, 10, 6_500)], [credit(2, 6_316)])
  expect confirm(edit book, 0, ["Ana"])
  found = lines(book, schedule.usual, Fee { rate: 300, fixed: 0 }, monday + 9)
  expect found.map(it => it.fee) == [184, 195]
  expect found[0].standing == :banked(monday + 2)
}

test "a payment that's a holiday late wasn't held back" {
  held = [4, 7].map(day => {
    var book = book_of([sale("Ana", 0, 10, 6_500)], [credit(day, 6_316)])
    expect confirm(edit book, 0, ["Ana"])
    days_held(lines(book, schedule.usual, card_fee, monday + 9)[0], schedule.usual)
  })

  expect held == [none, some(5)]
}
