import ./book { Book }
import ./fixtures { book_of, card_fee, confirm, credit, id_of, monday, nth_deposit, sale }
import ./records { Taking }
import ./schedule

// Ana and Bo's deposit comes in January, and is a dollar over.
fn mixed_book() -> Book {
  takings = [
    sale("Ana", 16, 10, 12_000),
    sale("Bo", 16, 11, -5_000),
    Taking { ..sale("Cy", 16, 12, 4_000), tender: :cash },
    sale("Di", 16, 13, 8_000),
    sale("Ed", 21, 10, 6_500),
    sale("Flo", 24, 10, 5_000),
  ]
  var book = book_of(takings, [credit(18, 6_773), credit(23, 6_000)])
  expect confirm(edit book, 0, ["Ana", "Bo"])
  expect book.gather(nth_deposit(book, 1), [id_of(book, "Ed")], card_fee, false)
  book
}

fn lines_of(book: Book) -> List<Line> {
  standing.lines(book, schedule.usual, card_fee, monday + 25)
}

test "income is the takings less refunds and fees, and each part of it has a place" {
  book = mixed_book()
  totals = add_up(lines_of(book), group.all_in(book))
  expect totals == Totals {
    sales: 35_500,
    refunds: 5_000,
    fees: 879,
    differences: 100,
    cash: 4_000,
    banked: 6_773,
    matched: 6_316,
    pending: 4_855,
    overdue: 7_777,
  }

  expect totals.income() == 29_721 and totals.outstanding() == 12_632
}

test "a payment counts in its own month, and a difference in its deposit's" {
  book = mixed_book()
  months = by_month(lines_of(book), group.all_in(book))
  expect months.map(it => "{it.month} {it.totals.income()}") == ["2026-12 18450", "2027-01 11271"]
}
