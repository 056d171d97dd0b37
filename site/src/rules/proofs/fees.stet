// Why each fee counts once. As in totals.stet, picture a table with a row for each payment and a
// column for each deposit. The lines add it up by rows, and the receipts by columns.
part of totals

// One cell: the fee that a payment paid in a deposit's group.
spec fn fee_cell(payment: Payment, deposit: Deposit) -> Int {
  terms = deposit.terms() else return 0
  if payment.deposit == deposit.id { terms.on(payment) } else { 0 }
}

spec fn fee_row(book: Book, payment: Payment) -> Int {
  book.deposits.values().sum(it => fee_cell(payment, it))
}

spec fn fee_column(book: Book, deposit: Deposit) -> Int {
  book.payments.values().sum(it => fee_cell(it, deposit))
}

proof fn line_fee_is_a_row(book: Book, line: Line, current: Rates) {
  require line.agrees_with(book, current) and book.payments.get(line.payment.id) == line.payment
  claim line.fee == fee_row(book, line.payment) + outstanding_fee(line)

  deposits = book.deposits.values()
  if deposits.find_where(it => it.id == line.payment.deposit) is some(at) {
    sum_differs_at(deposits, at, it => fee_cell(line.payment, it), _ => 0)
  }
}

proof fn receipt_is_a_column(book: Book, group: Group) {
  require group.agrees_with(book)
  claim group.tally.fees == fee_column(book, group.deposit)
}

proof fn line_fees_are_the_rows(book: Book, lines: [Line], current: Rates) {
  require is_permutation(lines.map(it => it.payment), book.payments.values())
  require every line in lines { line.agrees_with(book, current) }
  claim lines.sum(it => it.fee)
    == book.payments.values().sum(it => fee_row(book, it)) + lines.sum(outstanding_fee)

  prove every line in lines {
    line.fee == fee_row(book, line.payment) + outstanding_fee(line)
  } by {
    line_fee_is_a_row(book, line, current)
  }

  permutation_sum(lines.map(it => it.payment), book.payments.values(), it => fee_row(book, it))
}

proof fn receipts_are_the_columns(book: Book, groups: [Group]) {
  require is_permutation(
    groups.map(it => it.deposit),
    book.deposits.values().filter(it => it.terms() is not none),
  )
  require every group in groups { group.agrees_with(book) }
  claim groups.sum(it => it.tally.fees) == book.deposits.values().sum(it => fee_column(book, it))

  deposits = book.deposits.values()
  prove every group in groups { group.tally.fees == fee_column(book, group.deposit) } by {
    receipt_is_a_column(book, group)
  }

  permutation_sum(
    groups.map(it => it.deposit),
    deposits.filter(it => it.terms() is not none),
    it => fee_column(book, it),
  )
  prove every deposit in deposits {
    if deposit.terms() is none { fee_column(book, deposit) == 0 }
  }
}

proof fn fee_rows_are_the_columns(book: Book) {
  claim book.payments.values().sum(it => fee_row(book, it))
    == book.deposits.values().sum(it => fee_column(book, it))

  sum_by_rows_or_columns(
    book.payments.values(),
    book.deposits.values(),
    fee_cell,
    it => fee_row(book, it),
    it => fee_column(book, it),
  )
}
