import csv
import ../spreadsheet
import ./book { Book }
import ./fee { Fee }
import ./fixtures { book_of, one_rate, confirm, credit, id_of, monday, nth_deposit, sale }
import ./rates { OtherRate, RateId }
import ./records { Taking }
import ./schedule
import ./terms { Guess, Terms }

// Ana and Bo's deposit comes in January, and is a dollar over.
fn mixed_book() -> Book {
  takings = [
    sale("Ana", 16, 10, 12_000),
    sale("Bo", 16, 11, -5_000),
    Taking { ..sale("Cy", 16, 12, 4_000), tender: :cash },
    sale("Di", 16, 13, 8_000),
    sale("Ed", 21, 10, 6_500),
    sale("Flo", 24, 10, 5_000),
  ]
  var book = book_of(takings, [credit(18, 6_773), credit(23, 6_000)])
  expect confirm(edit book, 0, ["Ana", "Bo"])
  expect book.gather(nth_deposit(book, 1), [id_of(book, "Ed")], Terms.of([], one_rate), false)
  book
}

fn lines_of(book: Book) -> List<Line> {
  standing.lines(book, schedule.usual, one_rate, monday + 25)
}

test "income is the takings less refunds and fees, and each part of it has a place" {
  book = mixed_book()
  totals = add_up(lines_of(book), group.all_in(book))
  expect totals == Totals {
    sales: 35_500,
    refunds: 5_000,
    fees: 879,
    differences: 100,
    cash: 4_000,
    banked: 6_773,
    matched: 6_316,
    pending: 4_855,
    overdue: 7_777,
  }

  expect totals.income() == 29_721 and totals.outstanding() == 12_632
}

test "a payment counts in its own month, and a difference in its deposit's" {
  book = mixed_book()
  months = by_month(lines_of(book), group.all_in(book))
  expect months.map(it => "{it.month} {it.totals.income()}") == ["2026-12 18450", "2027-01 11271"]
}

// These days run from December 14 into February, and a payment may be grouped with any deposit.
type Soon = Int where 0 <= it <= 60
type Dollars = Int where -50 <= it <= 200
type Paid = usual | five_percent | stated
data Visit { day: Soon, dollars: Dollars, is_cash: Bool, paid: Paid, deposit: u8 }
data Payout { day: Soon, cents: u16, is_confirmed: Bool, is_instant: Bool }

const five_percent = OtherRate { id: RateId(1), name: "Keyed in", rate: 500, fixed: 0 }

const drawn_rates = Rates {
  usual: Fee { rate: 200, fixed: 0 },
  others: [five_percent],
  instant: 175,
}

fn drawn_book(visits: [Visit], payouts: [Payout]) -> Book {
  takings = visits.map(it => {
    Taking {
      ..sale("", it.day, 10, it.dollars * 100),
      tender: if it.is_cash { :cash } else { :card },
      stated_fee: if it.paid == :stated { it.dollars.abs() * 7 } else { none },
    }
  })

  var book = book_of(takings, payouts.map(it => credit(it.day, Int(it.cents) + 1)))
  (payments, deposits) = (book.payments.keys(), book.deposits.keys())
  for at, visit in visits {
    if visit.paid == :five_percent {
      book.amend(payments[at], takings[at], :other(five_percent.id))
    }
  }

  for at, payout in payouts {
    var members = List<records.PaymentId>()
    for index, visit in visits {
      is_its_own = Int(visit.deposit) % (payouts.size + 1) == at
      if is_its_own and not visit.is_cash and visit.day <= payout.day {
        members.push(payments[index])
      }
    }

    guess = Guess { is_instant: payout.is_instant }
    terms = Terms.of(members.map(it => book.payments[it]), drawn_rates, guess)
    expect book.gather(deposits[at], members, terms, payout.is_confirmed) == (members.size > 0)
  }

  book
}

fn plain_fee(payment: Payment) -> Int {
  dollars = payment.taking.amount / 100
  if payment.taking.tender == :cash { return 0 }
  if payment.taking.stated_fee is not none { return dollars * 7 }
  max(dollars, 0) * if payment.rate is none { 2 } else { 5 }
}

fn plain_net(payment: Payment) -> Int { payment.taking.amount - plain_fee(payment) }

// Her fees and her income from `first` up to the day before `end`, straight from the book.
fn plain_figures(book: Book, first: Day, end: Day) -> (Int, Int) {
  payments = book.payments.values()
  taken = payments.filter(it => first <= it.taking.day < end)
  var fees = taken.sum(plain_fee), income = taken.sum(plain_net)
  for id, deposit in book.deposits {
    if not first <= deposit.credit.day < end { continue }
    brought = payments.filter(it => it.deposit == id).sum(plain_net)
    is_instant = deposit.terms()?.instant is not none and brought > 0
    instant_fee = if is_instant { (brought * 7 + 200) / 400 } else { 0 }
    fees += instant_fee
    income += if deposit.status is :confirmed(_) {
      deposit.credit.amount - brought
    } else {
      -instant_fee
    }
  }

  (fees, income)
}

fn column_total(rows: [List<Text>], column: Int) -> Int {
  filled = rows.map(it => it[column]).filter(it => it != "")
  filled.sum(it => it.replace(".", "").to_int() else panic("that isn't an amount"))
}

test "each month's fees and income, and the download's, are what the book plainly says" (
  visits: List<Visit>,
  payouts: List<Payout>,
) {
  book = drawn_book(visits, payouts)
  (lines, groups) =
    (standing.lines(book, schedule.usual, drawn_rates, monday + 60), group.all_in(book))
  months = by_month(lines, groups)
  spans = [("2026-12", 0, 18), ("2027-01", 18, 49), ("2027-02", 49, 61)]
  for (name, first, end) in spans {
    found = months.filter(it => "{it.month}" == name)
    expect found.size <= 1
    expect (found.sum(it => it.totals.all_fees()), found.sum(it => it.totals.income()))
      == plain_figures(book, monday + first, monday + end)
  }

  rows = csv.rows(spreadsheet.write(lines, groups), ',')[1..].list()
  in_all = plain_figures(book, monday, monday + 61)
  expect (column_total(rows, 6), column_total(rows, 7)) == in_all and rows.all(it => it[7] != "")
  expect (add_up(lines, groups).all_fees(), add_up(lines, groups).income()) == in_all
  expect rows.count(it => it[5] != "") == visits.size
}
