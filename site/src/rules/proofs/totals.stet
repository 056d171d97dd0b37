// Why what's in the bank is the sum of the confirmed deposits. Picture a table with a row for each
// payment and a column for each deposit. The lines add it up by rows, and the groups by columns.
part of totals

// One cell: what a payment brought to a deposit that she has confirmed.
spec fn share(payment: Payment, deposit: Deposit) -> Int {
  :confirmed(terms) = deposit.status else return 0
  if payment.deposit == deposit.id { payment.taking.amount - terms.on(payment) } else { 0 }
}

spec fn row_sum(book: Book, payment: Payment) -> Int {
  book.deposits.values().sum(it => share(payment, it))
}

spec fn column_sum(book: Book, deposit: Deposit) -> Int {
  book.payments.values().sum(it => share(it, deposit))
}

proof fn line_is_a_row(book: Book, line: Line, current: Rates) {
  require line.agrees_with(book, current) and book.payments.get(line.payment.id) == line.payment
  claim in_bank(line) == row_sum(book, line.payment)

  deposits = book.deposits.values()
  if deposits.find_where(it => it.id == line.payment.deposit) is some(at) {
    sum_differs_at(deposits, at, it => share(line.payment, it), _ => 0)
  }
}

proof fn group_is_a_column(book: Book, group: Group) {
  require group.agrees_with(book)
  claim beyond_worth(group) == confirmed_amount(group.deposit) - column_sum(book, group.deposit)
}

proof fn lines_are_the_rows(book: Book, lines: [Line], current: Rates) {
  require is_permutation(lines.map(it => it.payment), book.payments.values())
  require every line in lines { line.agrees_with(book, current) }
  claim lines.sum(in_bank) == book.payments.values().sum(it => row_sum(book, it))

  prove every line in lines { in_bank(line) == row_sum(book, line.payment) } by {
    line_is_a_row(book, line, current)
  }

  permutation_sum(lines.map(it => it.payment), book.payments.values(), it => row_sum(book, it))
}

proof fn groups_are_the_columns(book: Book, groups: [Group]) {
  require is_permutation(
    groups.map(it => it.deposit),
    book.deposits.values().filter(it => it.terms() is not none),
  )
  require every group in groups { group.agrees_with(book) }
  claim groups.sum(beyond_worth)
    == book.deposits.values().sum(it => confirmed_amount(it) - column_sum(book, it))

  deposits = book.deposits.values()
  prove every group in groups {
    beyond_worth(group) == confirmed_amount(group.deposit) - column_sum(book, group.deposit)
  } by {
    group_is_a_column(book, group)
  }

  permutation_sum(
    groups.map(it => it.deposit),
    deposits.filter(it => it.terms() is not none),
    it => confirmed_amount(it) - column_sum(book, it),
  )
  prove every deposit in deposits {
    if deposit.terms() is none { column_sum(book, deposit) == 0 }
  }
}

proof fn rows_are_the_columns(book: Book) {
  claim book.payments.values().sum(it => row_sum(book, it))
    == book.deposits.values().sum(it => column_sum(book, it))

  sum_by_rows_or_columns(
    book.payments.values(),
    book.deposits.values(),
    share,
    it => row_sum(book, it),
    it => column_sum(book, it),
  )
}
