import ./days { Minute }
import ./fixtures { book_of, credit, id_of, sale }

test "pasting the same lines again adds nothing" (takings: List<Taking>, credits: List<Credit>) {
  var book = Book()
  for _ in 0..2 {
    add_new(edit book, takings, credits)
    expect book.payments.size == takings.size and book.deposits.size == credits.size
  }
}

test "a second line that's just like the first is new" {
  book = book_of([sale("Ana", 0, 9, 6_500)], [credit(2, 6_316)])
  expect new_takings(book, [sale("Ana", 0, 9, 6_500), sale("ANA", 0, 9, 6_500)]).size == 1
  expect new_credits(book, [credit(2, 6_316), credit(2, 6_316), credit(3, 6_316)]).size == 2
}

test "a corrected payment is known by either amount" {
  var book = book_of([sale("Ana", 0, 9, 6_500)], [])
  book.amend(id_of(book, "Ana"), Taking { ..sale("Ana", 0, 9, 7_500), tender: :cash }, none)
  expect new_takings(book, [sale("Ana", 0, 9, each(6_500, 7_500))]) == []
  expect new_takings(book, [sale("Ana", 0, 9, -6_500)]).size == 1
}

test "a new payment is a lookalike of a saved one that the paste doesn't account for" {
  (saved, tipped) = (sale("Ana", 0, 9, 6_500), sale("Ana", 0, 9, 7_500))
  book = book_of([saved], [])
  expect lookalikes(book, [tipped, tipped]) == [(tipped, saved)]
  expect lookalikes(book, [tipped, saved]) == []

  other = each(
    sale("Bo", 0, 9, 7_500),
    sale("Ana", 1, 9, 7_500),
    sale("Ana", 0, 10, 7_500),
    sale("Ana", 0, 9, -6_500),
  )
  expect lookalikes(book, [other]) == []

  misread = Taking { ..saved, client: "Ana 65", minute: none, amount: 900 }
  expect lookalikes(book_of([misread], []), [saved]) == [(saved, misread)]
}

test "notes with no times are lookalikes of an export that has them" {
  saved = sale("Ana", 0, 9, 6_500)
  jotted = Taking { ..saved, minute: none }
  expect lookalikes(book_of([saved], []), [jotted]) == [(jotted, saved)]
}

test "a corrected payment doesn't take the place of another that has its new amount" {
  var book = book_of([sale("", 0, 9, 6_500), sale("", 0, 9, 7_500)], [])
  book.amend(id_of(book, ""), sale("", 0, 9, 7_500), none)
  expect new_takings(book, [sale("", 0, 9, 7_500), sale("", 0, 9, 6_500)]) == []
}

type Few = Int where 0 <= it <= 2

// With so few clients, days and prices, many lines are alike without being repeats.
test "two pastes that overlap count each line once" (
  visits: List<(Few, Few, Few)>,
  first_ends: Few,
  second_begins: Few,
) {
  takings = visits.map(((client, day, price)) => sale("Client {client}", day, 9, price * 1_000))
  credits = visits.map(((_, day, price)) => credit(day, price + 1))
  (end, start) =
    (fixtures.monday + first_ends, fixtures.monday + min(second_begins, first_ends + 1))
  var book = Book()
  add_new(edit book, takings.filter(it => it.day <= end), credits.filter(it => it.day <= end))
  add_new(edit book, takings.filter(it => it.day >= start), credits.filter(it => it.day >= start))

  saved = book.payments.values().map(it => "{it.taking.day} {it.taking.client} {it.taking.amount}")
  expect saved.sorted() == takings.map(it => "{it.day} {it.client} {it.amount}").sorted()
  expect book.deposits.values().map(it => (it.credit.day, it.credit.amount)).sorted()
    == credits.map(it => (it.day, it.amount)).sorted()
}

test "a saved payment is never added again unannounced, whatever time each source gives it" (
  saved: Taking,
  minute: Minute?,
) {
  (book, again) = (book_of([saved], []), Taking { ..saved, minute })
  expect lookalikes(book, [again]).map(it => it.0) == new_takings(book, [again])
}

// Each visit has the price that was pasted, the one that she corrected it to, and a place.
test "whatever she has corrected, the same lines in any order add nothing" (
  visits: List<(Few, Few, u8)>,
) {
  var book = book_of(visits.map(it => sale("", 0, 9, it.0)), [])
  for at, id in book.payments.keys() { book.amend(id, sale("", 0, 9, visits[at].1), none) }
  shuffled = visits.sorted_by(it => it.2)
  expect new_takings(book, shuffled.map(it => sale("", 0, 9, it.0))) == []
  expect new_takings(book, shuffled.map(it => sale("", 0, 9, it.1))) == []
}
