import ./fixtures { book_of, confirm, credit, grouping, id_of, nth_deposit, redate, sale, set_rate }

fn small_book() -> Book {
  cash = Taking { ..sale("Di", 0, 15, 5_000), tender: :cash }
  takings = [sale("Ana", 0, 10, 6_500), sale("Bo", 1, 10, 8_000), sale("Cy", 2, 10, 5_000), cash]
  book_of(takings, [credit(1, 14_093), credit(2, 4_855)])
}

test "a payment can't join a second deposit" {
  var book = small_book()
  expect confirm(edit book, 0, ["Ana", "Bo"])
  expect not confirm(edit book, 1, ["Cy", "Bo"])
  expect grouping(book) == "Ana Bo | "
}

test "a payment can join a deposit of its own day, but not an earlier one" {
  var book = small_book()
  expect not confirm(edit book, 0, ["Cy"])
  expect confirm(edit book, 1, ["Cy"])
}

test "cash can't join a deposit, and nothing can join one that's set aside" {
  var book = small_book()
  expect not confirm(edit book, 0, ["Di"])
  book.set_aside(nth_deposit(book, 0))
  expect not confirm(edit book, 0, ["Ana"])
}

test "correcting or removing a payment undoes its group and no other" {
  var book = small_book()
  expect confirm(edit book, 0, ["Ana", "Bo"]) and confirm(edit book, 1, ["Cy"])
  book.amend(id_of(book, "Ana"), sale("Ana", 0, 10, 6_500), none)
  expect grouping(book) == "Ana Bo | Cy"
  book.amend(id_of(book, "Ana"), sale("Ana", 0, 10, 7_000), none)
  expect grouping(book) == " | Cy"
  book.remove_payment(id_of(book, "Cy"))
  expect book.deposits_by_day().all(it => it.status == :open)
}

test "setting or unsetting a payment's rate undoes its group and no other" {
  var book = small_book()
  expect confirm(edit book, 1, ["Cy"])
  for rate in [some(RateChoice.usual), none] {
    expect confirm(edit book, 0, ["Ana", "Bo"])
    set_rate(edit book, "Bo", rate)
    expect grouping(book) == " | Cy"
  }
}

test "correcting when a payment was taken leaves it in its group" {
  var book = small_book()
  expect confirm(edit book, 0, ["Ana", "Bo"]) and confirm(edit book, 1, ["Cy"])
  expect redate(edit book, "Ana", each(-30, 0, 1), 18)
  expect grouping(book).words().list().sorted() == ["Ana", "Bo", "Cy", "|"]
  expect book.deposits_by_day().all(it => it.is_confirmed())
}

test "a payment can't be moved past its deposit, until that's reopened" {
  var book = small_book()
  expect confirm(edit book, 0, ["Ana", "Bo"])
  before = copy book
  expect not redate(edit book, "Ana", 2, 10) and book == before
  book.reopen(nth_deposit(book, 0))
  expect redate(edit book, "Ana", 2, 10)
}

test "a payment's first day and time outlast later corrections, and are saved" {
  var book = small_book()
  ana = id_of(book, "Ana")
  expect redate(edit book, "Ana", 1, 11) and redate(edit book, "Ana", 2, 12)
  book.amend(ana, sale("Ana", 2, 12, 7_000), none)
  expect book.payments[ana].when_as_pasted() == sale("Ana", 0, 10, 0).when()
  expect json.try_decode<Book>(json.encode(book)) == book
}

test "removing a deposit frees its payments" {
  var book = small_book()
  expect confirm(edit book, 0, ["Ana", "Bo"])
  book.remove_deposit(nth_deposit(book, 0))
  expect confirm(edit book, 0, ["Ana"])
}

test "a saved book reads back, unless it breaks a rule" {
  var book = small_book()
  expect confirm(edit book, 0, ["Ana", "Bo"])
  saved = json.encode(book)
  expect json.try_decode<Book>(saved) == book

  // This moves the deposit to the day before Bo's appointment.
  backdated = saved.replace(`"credit":{"day":20802`, `"credit":{"day":20801`)
  expect backdated != saved and json.try_decode<Book>(backdated) is none
}
