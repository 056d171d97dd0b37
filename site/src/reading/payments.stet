// What one row of a sheet says was paid, by card and in cash. Each kind of sheet takes the same
// four steps, and each step needs the one before it:
//
// 1. Read the payment as it's written.
// 2. If some of it is missing, take that from the other columns, as she chose. Until then there's
//    nothing to compare with the bill.
// 3. Add the tax and the tips that the bill or the total doesn't show to be in it.
// 4. Apply her choices for the columns that it still doesn't account for. Only a payment that has
//    its tips can show which those are.
import ../rules/money { Amount, Cents }
import ../rules/records { Tender }
import ./amounts
import ./bills { Stated }
import ./money_columns { MoneyColumns }
import ./other_columns { OtherColumn, extras_in }
import ./parts { Parts }
import ./splitting { Row }
import ./tenders
import ./troubles { Trouble }

pub fn in_row(row: Row, columns: MoneyColumns, method: Str) -> List<(Amount, Tender)> {
  match columns.layout {
    :one_amount(amount) => from_one_amount(row, columns, amount, method).payments()
    :by_tender(ways) => from_each_tender(row, columns, ways, method).payments()
  }
}

fn from_one_amount(row: Row, columns: MoneyColumns, amount: Int?, method: Str) -> Parts {
  tender = sole_tender(method)
  var paid = Parts([(row.amount(amount), tender)], tender)
  if not paid.is_empty() and columns.quantities.any(it => is_over_one(row.cell(it))) {
    fail Trouble.several_sold
  }

  stated = Stated(row, columns)
  var others = with_figures(row, columns, paid)

  // Other columns may be all of a blank payment, but can't stand in for an unpaid price or total.
  if row.is_blank(amount) {
    if stated.price is none and stated.total is none and not others.is_empty() {
      paid.apply_choices(row, others)
      others.clear()
    } else {
      check_nothing_stray(row, columns)
    }
  }

  // A price that is the amount says nothing about what's in it.
  (written, is_bare_price) = (paid.sum(), amount == columns.price)
  price = if is_bare_price { none } else { stated.price }
  prices = bills.possible_prices(row, columns, price)
  bill = stated.bill_at(stated.fitting(prices, written, unchosen_extras(row, others)) else price)

  // The card is charged for the tax too, and anything but a bare price usually has it already.
  tax = if is_bare_price and bill is none { row.amount(columns.tax) } else { 0 }
  included = bills.tips_included(row, columns, stated, others, bill, written + tax)

  // A single amount may include a tip that was paid the other way, so each is moved to its own.
  paid.add(tax + stated.tips.plain - included.sum(), paid.main_tender())
  paid.add(stated.tips.card, :card)
  paid.add(stated.tips.cash, :cash)

  uncounted = others.filter(it => not repeats_payment(it, row, stated, paid.sum()))
  is_included = bills.shows_included(row, columns, stated, uncounted, bill, paid.sum())
  settle(edit paid, row, stated, others, if is_included { [] } else { uncounted }, bill, written)
  paid
}

fn from_each_tender(row: Row, columns: MoneyColumns, ways: [(Int, Tender)], method: Str) -> Parts {
  amounts_paid = ways.map(((column, tender)) => (row.amount(column), tender))
  var paid = Parts(amounts_paid, tenders.named_in(method) else :card)
  stated = Stated(row, columns)
  var others = with_figures(row, columns, paid)

  // If the payment is blank, or can't reach the total, the rest may be under a way of paying that
  // the page doesn't know. What was bought isn't one.
  is_blank = paid.is_empty() and row.is_blank(columns.total)
  to_reach = (if is_blank { stated.price } else { stated.total }) else 0
  is_short = is_blank or (paid.sum() + stated.tips.sum() + stated.tax).abs() < to_reach.abs()
  if is_short and others.any(it => not it.is_purchase) {
    paid.apply_choices(row, others.filter(it => not it.is_purchase))
    others.retain(it => it.is_purchase)
  } else if is_blank {
    check_nothing_stray(row, columns)
  }

  // She isn't asked about what was bought, which may be the whole price.
  written = paid.sum()
  var prices = bills.possible_prices(row, columns, stated.price)
  bought = unchosen_extras(row, others.filter(it => it.is_purchase))
  if stated.price is none and bought != 0 { prices.push(bought) }
  fitting = stated.fitting(prices, written, unchosen_extras(row, others))
  bill = stated.bill_at(fitting else stated.price)

  // The ways of paying have the tax already, unless the total shows that they don't.
  lacks_tax = written + stated.tips.sum() + stated.tax == stated.total
  tax = if lacks_tax { row.amount(columns.tax) } else { 0 }
  included = bills.tips_included(row, columns, stated, others, bill, written + tax)

  // A tip can be included only in its own way of paying.
  paid.add(tax + stated.tips.plain - included.plain, paid.main_tender())
  paid.add(stated.tips.card - (if paid.has(:card) { included.card } else { 0 }), :card)
  paid.add(stated.tips.cash - (if paid.has(:cash) { included.cash } else { 0 }), :cash)
  if paid.sum().abs() < to_reach.abs() { fail Trouble.unplaced_money }

  // Whatever was bought, it was paid for in one of the ways that have a column. So was anything
  // else, once they have reached a total.
  uncounted = others.filter(it => {
    not repeats_payment(it, row, stated, paid.sum()) and not (it.is_purchase and paid.sum() != 0)
  })

  is_included = stated.total is not none
    or bills.shows_included(row, columns, stated, uncounted, bill, paid.sum())
  settle(edit paid, row, stated, others, if is_included { [] } else { uncounted }, bill, written)
  paid
}

// What a row that was called off paid, which is the fee in one column and never its price.
pub fn fee_alone(row: Row, columns: MoneyColumns, at: Int, method: Str) -> List<(Amount, Tender)> {
  fee = amounts.read(row.cell(at)) else fail Trouble.may_have_fee
  says_otherwise = not columns.said_paid().is_empty()
    or bills.tips_in(row, columns).sum() != 0
    or columns.chosen(:take_off).has(at)
  if fee < 0 or says_otherwise { fail Trouble.may_have_fee }
  [(fee, sole_tender(method))]
}

fn sole_tender(method: Str) -> Tender {
  if tenders.is_split(method) { fail Trouble.split_tender }
  tenders.named_in(method) else :card
}

// As in "2", "1.5" or "x2". As an amount, "1.000" would be a thousand.
fn is_over_one(quantity: Str) -> Bool {
  if quantity.to_float() is some(number) { return number.abs() > 1.0 }
  (amounts.read_within(quantity) else 0) > 100
}

// The other columns that this row has a figure in. A discount has nothing to come off a free visit.
fn with_figures(row: Row, columns: MoneyColumns, paid: Parts) -> List<OtherColumn> {
  others = columns.others.filter(it => it.has_figure(row))
  if paid.is_empty() and others.all(it => it.kind == :discount) { [] } else { others }
}

// A row that leaves its payment blank mustn't be skipped while it has money anywhere but its tips.
fn check_nothing_stray(row: Row, columns: MoneyColumns) {
  for column in columns.possible {
    is_tip = column == columns.tip_total or columns.tips.any(it => it.0 == column)
    if not is_tip and bills.figure_in(row, column) is not none { fail Trouble.unplaced_money }
  }
}

fn unchosen_extras(row: Row, others: [OtherColumn]) -> Cents {
  extras_in(row, others.filter(it => it.use is none))
}

// Whether a column such as a lone Card only gives the payment again, with or without its tips.
fn repeats_payment(column: OtherColumn, row: Row, stated: Stated, payment: Cents) -> Bool {
  column.use is none
    and column.kind is :echo | :card
    and [payment, payment - stated.tips.sum(), stated.price else 0].has(column.money_in(row))
}

// The last step. `unplaced` has those of the `others` that the payment isn't shown to have, and
// `written` is the payment before its tax and tips were added.
fn settle(
  edit paid: Parts,
  row: Row,
  stated: Stated,
  others: [OtherColumn],
  unplaced: [OtherColumn],
  bill: Cents?,
  written: Cents,
) {
  doubtful = others.filter(column => {
    unplaced.has(column)
      or column.use == some(:take_off)
      or (bill is not none and may_hide_tips(column, row, paid.sum() - written))
  })

  placed = extras_in(row, others.filter(it => not doubtful.has(it)))
  over_bill = bill.map(it => paid.sum() - stated.tips.sum() - placed - it) else 0
  paid.apply_choices(row, doubtful, over_bill: over_bill)
}

// A total of 65 on a price of 60 seems to have a figure of 5, and to lack a tip of 10. But it may
// as well have the tip, less that figure. So where both come to the same, she's asked.
fn may_hide_tips(column: OtherColumn, row: Row, added_tips: Cents) -> Bool {
  if column.use is not none or column.kind != :unknown or column.is_purchase { return false }
  figure = column.money_in(row)
  added_tips != 0 and figure == added_tips - figure
}
