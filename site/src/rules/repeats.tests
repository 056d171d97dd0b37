import ./days { Minute }
import ./fixtures { book_of, credit, id_of, redate, sale }

test "pasting the same lines again adds nothing" (takings: List<Taking>, credits: List<Credit>) {
  var book = Book()
  for _ in 0..2 {
    add_new(edit book, takings, credits)
    expect book.payments.size == takings.size and book.deposits.size == credits.size
  }
}

test "a second line that's just like the first is new" {
  book = book_of([sale("Ana", 0, 9, 6_500)], [credit(2, 6_316)])
  expect new_takings(book, [sale("Ana", 0, 9, 6_500), sale("ANA", 0, 9, 6_500)]).size == 1
  expect new_credits(book, [credit(2, 6_316), credit(2, 6_316), credit(3, 6_316)]).size == 2
}

test "a corrected payment is known by either amount" {
  var book = book_of([sale("Ana", 0, 9, 6_500)], [])
  book.amend(id_of(book, "Ana"), Taking { ..sale("Ana", 0, 9, 7_500), tender: :cash }, none)
  expect new_takings(book, [sale("Ana", 0, 9, each(6_500, 7_500))]) == []
  expect new_takings(book, [sale("Ana", 0, 9, -6_500)]).size == 1
}

test "a new payment is a lookalike of a saved one that the paste doesn't account for" {
  (saved, tipped) = (sale("Ana", 0, 9, 6_500), sale("Ana", 0, 9, 7_500))
  book = book_of([saved], [])
  expect lookalikes(book, [tipped, tipped]) == [(tipped, saved)]
  expect lookalikes(book, [tipped, saved]) == []

  other = each(
    sale("Bo", 0, 9, 7_500),
    sale("Ana", 1, 9, 7_500),
    sale("Ana", 0, 10, 7_500),
    sale("Ana", 0, 9, -6_500),
  )
  expect lookalikes(book, [other]) == []

  misread = Taking { ..saved, client: "Ana 65", minute: none, amount: 900 }
  expect lookalikes(book_of([misread], []), [saved]) == [(saved, misread)]
}

test "notes with no times are lookalikes of an export that has them" {
  saved = sale("Ana", 0, 9, 6_500)
  jotted = Taking { ..saved, minute: none }
  expect lookalikes(book_of([saved], []), [jotted]) == [(jotted, saved)]
}

test "a corrected payment doesn't take the place of another that has its new amount" {
  var book = book_of([sale("", 0, 9, 6_500), sale("", 0, 9, 7_500)], [])
  book.amend(id_of(book, ""), sale("", 0, 9, 7_500), none)
  expect new_takings(book, [sale("", 0, 9, 7_500), sale("", 0, 9, 6_500)]) == []
}

type Few = Int where 0 <= it <= 2

// With so few clients, days and prices, many lines are alike without being repeats.
test "two pastes that overlap count each line once" (
  visits: List<(Few, Few, Few)>,
  first_ends: Few,
  second_begins: Few,
) {
  takings = visits.map(((client, day, price)) => sale("Client {client}", day, 9, price * 1_000))
  credits = visits.map(((_, day, price)) => credit(day, price + 1))
  (end, start) =
    (fixtures.monday + first_ends, fixtures.monday + min(second_begins, first_ends + 1))
  var book = Book()
  add_new(edit book, takings.filter(it => it.day <= end), credits.filter(it => it.day <= end))
  add_new(edit book, takings.filter(it => it.day >= start), credits.filter(it => it.day >= start))

  saved = book.payments.values().map(it => "{it.taking.day} {it.taking.client} {it.taking.amount}")
  expect saved.sorted() == takings.map(it => "{it.day} {it.client} {it.amount}").sorted()
  expect book.deposits.values().map(it => (it.credit.day, it.credit.amount)).sorted()
    == credits.map(it => (it.day, it.amount)).sorted()
}

test "a saved payment is never added again unannounced, whatever time each source gives it" (
  saved: Taking,
  minute: Minute?,
) {
  (book, again) = (book_of([saved], []), Taking { ..saved, minute })
  expect lookalikes(book, [again]).map(it => it.0) == new_takings(book, [again])
}

// Each visit has the price that was pasted, the one that she corrected it to, and a place.
test "whatever she has corrected, the same lines in any order add nothing" (
  visits: List<(Few, Few, u8)>,
) {
  var book = book_of(visits.map(it => sale("", 0, 9, it.0)), [])
  for at, id in book.payments.keys() { book.amend(id, sale("", 0, 9, visits[at].1), none) }
  shuffled = visits.sorted_by(it => it.2)
  expect new_takings(book, shuffled.map(it => sale("", 0, 9, it.0))) == []
  expect new_takings(book, shuffled.map(it => sale("", 0, 9, it.1))) == []
}

// Cy's line said 2 PM on day 7. She moved it to day 3, and then to 10 AM on day 0.
fn moved_book() -> Book {
  var book = book_of([sale("Cy", 7, 14, 12_000)], [])
  expect redate(edit book, "Cy", 3, 14) and redate(edit book, "Cy", 0, 10)
  book
}

test "a payment is known by its day and time as first pasted, or as they now stand" {
  var book = moved_book()
  book.amend(id_of(book, "Cy"), sale("Cy", 0, 10, 13_000), none)
  amount = each(12_000, 13_000)
  known = [(7, 14), (0, 10), (3, 14), (7, 10), (0, 14)].map(((day, hour)) => {
    new_takings(book, [sale("Cy", day, hour, amount)]).is_empty()
  })

  expect known == [true, true, false, false, false]
}

test "a moved payment accounts for one line, which is the one first pasted if that's there" {
  (first, now) = (sale("Cy", 7, 14, 12_000), sale("Cy", 0, 10, 12_000))
  expect new_takings(moved_book(), each([first, now], [now, first], [now, now])) == [now]
}

test "a moved payment is a lookalike on either day, but only once" {
  now = sale("Cy", 0, 10, 12_000)
  tipped = [sale("Cy", 7, 14, 13_000), sale("Cy", 0, 10, 13_000)]
  for line in tipped { expect lookalikes(moved_book(), [line]) == [(line, now)] }
  expect lookalikes(moved_book(), tipped) == [(tipped[0], now)]
}

data Jotting { day: Few, is_late: Bool, is_dear: Bool }

fn taking_of(line: Jotting) -> Taking {
  sale("", line.day, if line.is_late { 18 } else { 9 }, if line.is_dear { 8_000 } else { 6_500 })
}

// Each payment is given as it was pasted, and as she corrected it.
fn corrected_book(payments: [(Jotting, Jotting)]) -> Book {
  var book = book_of(payments.map(it => taking_of(it.0)), [])
  for at, id in book.payments.keys() {
    now = taking_of(payments[at].1)
    expect book.redate(id, now.when())
    book.amend(id, now, none)
  }

  book
}

test "whatever she has moved, the same lines add nothing, in any order and either form" (
  visits: List<(Jotting, Jotting, u8, Bool)>,
) {
  book = corrected_book(visits.map(it => (it.0, it.1)))
  shuffled = visits.sorted_by(it => it.2)
  expect new_takings(book, shuffled.map(it => taking_of(it.0))) == []
  expect new_takings(book, shuffled.map(it => taking_of(if it.3 { it.0 } else { it.1 }))) == []
}

// The most lines that the payments can account for, by trying every way.
fn most_known(payments: [(Jotting, Jotting)], lines: [Jotting]) -> Int {
  (first, now) = payments.first() else return 0
  var most = most_known(payments[1..], lines)
  for at, line in lines {
    has_time = [first, now].any(it => it.day == line.day and it.is_late == line.is_late)
    if has_time and [first, now].any(it => it.is_dear == line.is_dear) {
      most = max(most, 1 + most_known(payments[1..], lines[..at].list() + lines[at + 1..].list()))
    }
  }

  most
}

test "the repeats are as many as trying every pairing gives" (
  payments: [(Jotting, Jotting); 4],
  lines: [Jotting; 5],
) {
  fresh = new_takings(corrected_book(payments), lines.map(taking_of))
  expect fresh.size == lines.size - most_known(payments, lines)
}
