import ./fixtures { book_of, confirm, credit, sale }

fn group_for(deposited: Int) -> Group {
  takings = [sale("Bo", 0, 12, 8_000), sale("Ana", 0, 10, 6_500), sale("Cy", 0, 14, -5_000)]
  var book = book_of(takings, [credit(2, deposited)])
  expect confirm(edit book, 0, ["Ana", "Bo", "Cy"])
  behind(book, book.deposits_by_day()[0]) else panic("it was just confirmed")
}

test "a group is its sales, less refunds and fees" {
  group = group_for(9_093)
  expect group.tally == Tally { sales: 14_500, refunds: 5_000, fees: 407, deposited: 9_093 }
  expect group.payments.map(it => it.taking.client) == ["Ana", "Bo", "Cy"]
  expect group.verdict == :exact
}

test "one cent either way isn't exact" {
  expect group_for(9_092).verdict == :short(1)
  expect group_for(9_094).verdict == :over(1)
}
