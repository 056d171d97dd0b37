// What one row of a sheet says was paid, by card and in cash.
import ../rules/money { Amount, Cents }
import ../rules/records { Tender }
import ./amounts
import ./money_columns { MoneyColumns }
import ./other_columns { OtherColumn }
import ./splitting { Row }
import ./tenders
import ./troubles { Trouble }

data Part { cents: Cents, tender: Tender }

// `plain` is a tip that doesn't say how it was paid.
data Tips { plain: Cents = 0, card: Cents = 0, cash: Cents = 0 }

fn Tips.sum(self) -> Cents { @plain + @card + @cash }

pub fn in_row(row: Row, columns: MoneyColumns, method: Str) -> List<(Amount, Tender)> {
  var parts = written_parts(row, columns, method).filter(it => it.cents != 0)
  if not parts.is_empty() and columns.quantities.any(it => is_over_one(row.cell(it))) {
    fail Trouble.several_sold
  }

  tips = tips_in(row, columns)
  is_blank = parts.is_empty() and row.is_blank(amount_column(columns) else columns.total)
  unpaid_price = if is_blank { stated(row, columns.price) } else { none }
  due = stated(row, columns.total) else unpaid_price else 0

  // A discount has nothing to come off a visit that was free.
  var others = columns.others.filter(it => it.has_figure(row))
  if parts.is_empty() and others.all(it => it.kind == :discount) { others.clear() }

  // If the payment is missing, or falls short of the total, the rest may be under another name.
  at_most = parts.sum(it => it.cents) + tips.sum() + (stated(row, columns.tax) else 0)
  missing = others.filter(column => if columns.layout is :one_amount(_) {
    is_blank and due == 0
  } else {
    (is_blank or at_most.abs() < due.abs()) and not column.is_purchase
  })

  apply_choices(edit parts, row, missing, method, 0)
  others.retain(it => not missing.has(it))
  if is_blank and missing.is_empty() and has_stray_money(row, columns) {
    fail Trouble.unplaced_money
  }

  written = parts.sum(it => it.cents)
  owed = bill(row, columns, others, written, tips)
  add_tax_and_tips(edit parts, row, columns, others, tips, owed, method)
  paid = parts.sum(it => it.cents)
  if columns.layout is :by_tender(_) and paid.abs() < due.abs() { fail Trouble.unplaced_money }

  unplaced = unplaced_columns(row, columns, others, paid, tips.sum(), owed)
  added_tips = if owed is none { 0 } else { paid - written }
  doubtful = others.filter(
    it => unplaced.has(it) or it.use == some(:take_off) or may_hide_tips(it, row, added_tips)
  )
  placed = extras_in(row, others.filter(it => not doubtful.has(it)))
  beyond = owed.map(it => paid - tips.sum() - it - placed) else 0
  apply_choices(edit parts, row, doubtful, method, beyond)
  parts
    .filter(it => it.cents != 0)
    .map(it => (Amount.of(it.cents) else fail Trouble.no_amount, it.tender))
}

// What a row that was called off paid, which is the fee in one column and never its price.
pub fn fee_alone(row: Row, columns: MoneyColumns, at: Int, method: Str) -> List<(Amount, Tender)> {
  fee = amounts.read(row.cell(at)) else fail Trouble.may_have_fee
  says_otherwise = not columns.said_paid().is_empty()
    or tipped(row, columns) != 0
    or columns.chosen(:take_off).has(at)
  if fee < 0 or says_otherwise { fail Trouble.may_have_fee }
  if tenders.is_split(method) { fail Trouble.split_tender }
  [(fee, tenders.named_in(method) else :card)]
}

fn add_tax_and_tips(
  edit parts: List<Part>,
  row: Row,
  columns: MoneyColumns,
  others: [OtherColumn],
  tips: Tips,
  owed: Cents?,
  method: Str,
) {
  (written, total) = (parts.sum(it => it.cents), stated(row, columns.total))

  // The card is charged for the tax too, and anything but a bare price usually has it already.
  lacks_tax = if columns.layout is :one_amount(_) {
    amount_column(columns) == columns.price and owed is none
  } else {
    written + tips.sum() + (stated(row, columns.tax) else 0) == total
  }

  tax = if lacks_tax { row.amount(columns.tax) } else { 0 }
  included = tips_included(row, columns, others, written + tax, tips, owed)

  main = main_tender(parts, method)
  add(edit parts, tax + tips.plain - included.plain, main)
  for (tender, tip, inside) in [
    (Tender.card, tips.card, included.card),
    (Tender.cash, tips.cash, included.cash),
  ] {
    if columns.layout is :one_amount(_) {
      // A single amount may include a tip that was paid the other way.
      add(edit parts, -inside, main)
    } else if parts.any(it => it.tender == tender and it.cents != 0) {
      add(edit parts, -inside, tender)
    }

    add(edit parts, tip, tender)
  }
}

fn amount_column(columns: MoneyColumns) -> Int? {
  if columns.layout is :one_amount(column) { column } else { none }
}

fn written_parts(row: Row, columns: MoneyColumns, method: Str) -> List<Part> {
  if columns.layout is :by_tender(ways) {
    return ways.map(((column, tender)) => Part { cents: row.amount(column), tender })
  }

  if tenders.is_split(method) { fail Trouble.split_tender }
  [Part { cents: row.amount(amount_column(columns)), tender: tenders.named_in(method) else :card }]
}

// What's added to a payment goes on the card, if any of it was paid that way.
fn main_tender(parts: [Part], method: Str) -> Tender {
  used = parts.filter(it => it.cents != 0).map(it => it.tender)
  if used.has(:card) { :card } else { used.first() else tenders.named_in(method) else :card }
}

fn add(edit parts: List<Part>, cents: Cents, tender: Tender) {
  if parts.find_where(it => it.tender == tender) is some(at) {
    parts[at].cents += cents
  } else {
    parts.push(Part { cents, tender })
  }
}

// As in "2", "1.5" or "x2". As an amount, "1.000" would be a thousand.
fn is_over_one(quantity: Str) -> Bool {
  if quantity.to_float() is some(number) { return number.abs() > 1.0 }
  (amounts.read_within(quantity) else 0) > 100
}

// A figure that only explains the others, so a cell that's empty or can't be read says nothing.
fn stated(row: Row, column: Int?) -> Cents? {
  cents = try amounts.read(row.cell(column))
  if cents == 0 { none } else { cents }
}

// What the client owed before any tip. A figure such as a Fee is part of that only if the row adds
// up to what's `written` with it, and not without it.
fn bill(
  row: Row,
  columns: MoneyColumns,
  others: [OtherColumn],
  written: Cents,
  tips: Tips,
) -> Cents? {
  price = if columns.price == amount_column(columns) { none } else { stated(row, columns.price) }
  var prices = [price].filter_map(it => it)
  for column in columns.possible_prices {
    figure = stated(row, column) else continue
    prices.append([figure, figure + (price else 0)])
  }

  // Beside the ways of paying, she isn't asked about what was bought, which may be the whole price.
  unchosen = others.filter(it => it.use is none)
  bought = extras_in(row, unchosen.filter(it => it.is_purchase))
  if price is none and bought != 0 and columns.layout is :by_tender(_) { prices.push(bought) }

  adjustment = (stated(row, columns.tax) else 0) - (stated(row, columns.discount) else 0).abs()
  bare = [0, tips.sum(), tips.sum() - tips.cash].map(tip => written - tip - adjustment)
  fitting = prices.first_where(it => bare.has(it) or bare.has(it + extras_in(row, unchosen)))
  (try (fitting else price)) + adjustment
}

// What may have been charged on top of that.
fn extras_in(row: Row, others: [OtherColumn]) -> Cents {
  others.filter(it => it.kind is :unknown | :service).sum(it => it.money_in(row))
}

pub fn tipped(row: Row, columns: MoneyColumns) -> Cents { tips_in(row, columns).sum() }

fn tips_in(row: Row, columns: MoneyColumns) -> Tips {
  var tips = Tips {}
  for (column, tender) in columns.tips {
    match tender {
      none => tips.plain += row.amount(column)
      some(:card) => tips.card += row.amount(column)
      some(:cash) => tips.cash += row.amount(column)
    }
  }

  // Beside Card Tip and Cash Tip, a third column may only add them up.
  has_both = Tender.all.all(tender => columns.tips.any(it => it.1 == tender))
  if has_both and tips.plain == tips.card + tips.cash { tips.plain = 0 }
  all = row.amount(columns.tip_total)
  if all != 0 { tips.plain = all - tips.card - tips.cash }

  has_percent = row.cell(columns.tip_percent).bytes.any(it => it is '1'..='9')
  if has_percent and tips.sum() == 0 and columns.total is none { fail Trouble.tip_in_percent }
  tips
}

// Which tips the amount paid already has. It has none unless the bill or the total shows it.
fn tips_included(
  row: Row,
  columns: MoneyColumns,
  others: [OtherColumn],
  paid: Cents,
  tips: Tips,
  owed: Cents?,
) -> Tips {
  if tips.sum() == 0 { return tips }
  total = stated(row, columns.total)
  choices = [tips, Tips { ..tips, cash: 0 }, Tips {}]

  // The price doesn't overrule a final total, which can lack only a tip that was handed to her.
  by_bill = choices[..if columns.is_total_final and paid == total { 2 } else { 3 }]
  if owed is some(bare) {
    extras = extras_in(row, others.filter(it => it.use is none))
    changes = others.filter(it => it.use is not none).map(it => change(it, row, paid < 0))
    for due in sums_of_some(changes).map(it => bare + extras + it) + [bare] {
      if by_bill.first_where(it => paid - it.sum() == due) is some(found) { return found }
    }
  }

  if total is none { return Tips {} }
  if paid - tips.sum() == total { return tips }
  choices.first_where(it => paid - it.sum() + tips.sum() == total) else fail Trouble.unplaced_money
}

// Whether a row that leaves its payment blank has money in a column that isn't counted.
fn has_stray_money(row: Row, columns: MoneyColumns) -> Bool {
  columns.possible.any(column => {
    is_tip = column == columns.tip_total or columns.tips.any(it => it.0 == column)
    not is_tip and stated(row, column) is not none
  })
}

// Those of a row's other columns whose money isn't shown to be in `paid`.
fn unplaced_columns(
  row: Row,
  columns: MoneyColumns,
  others: [OtherColumn],
  paid: Cents,
  tips: Cents,
  owed: Cents?,
) -> List<OtherColumn> {
  is_by_tender = columns.layout is :by_tender(_)
  repeated = [paid, paid - tips, stated(row, columns.price) else 0]
  unplaced = others.filter(column => {
    is_repeat =
      column.use is none and column.kind is :echo | :card and repeated.has(column.money_in(row))

    // Whatever was bought, it was paid for in one of the ways that have a column.
    not is_repeat and not (column.is_purchase and is_by_tender and paid != 0)
  })

  has_total = stated(row, columns.total) is not none
  is_included = if has_total and (columns.is_total_final or is_by_tender) {
    true
  } else if owed is some(bare) {
    beyond = paid - tips - bare
    beyond == unplaced.sum(it => it.money_in(row)) or (has_total and columns.is_price_whole)
  } else {
    has_total and paid != tips
  }

  if is_included { [] } else { unplaced }
}

// A total that seems to have a figure and lack the tips may instead have the tips, less that
// figure.
fn may_hide_tips(column: OtherColumn, row: Row, added_tips: Cents) -> Bool {
  column.use is none
    and column.kind == :unknown
    and not column.is_purchase
    and added_tips != 0
    and 2 * column.money_in(row) == added_tips
}

// Adds each column's figure or takes it off, as she chose. If some of those changes come to just
// what the payment has `beyond` its bill, they've been made already.
fn apply_choices(
  edit parts: List<Part>,
  row: Row,
  doubtful: [OtherColumn],
  method: Str,
  beyond: Cents,
) {
  if doubtful.is_empty() { return }
  waiting = doubtful.filter(it => it.use is none)
  if not waiting.is_empty() { fail Trouble.doubtful(waiting) }

  parts.retain(it => it.cents != 0)
  tender = main_tender(parts, method)
  before = parts.first_where(it => it.tender == tender)?.cents else 0
  changes = doubtful.map(it => change(it, row, before < 0))
  is_made = beyond != 0 and sums_of_some(changes).has(beyond)
  after = before + changes.sum() - if is_made { beyond } else { 0 }

  is_reversed = after != 0 and (after < 0) != (before < 0)
  if is_reversed and doubtful.any(it => it.use == some(:take_off)) { fail Trouble.too_much_off }
  add(edit parts, after - before, tender)
}

// What's taken off makes a sale or a refund smaller, whatever sign it's written with.
fn change(column: OtherColumn, row: Row, is_refund: Bool) -> Cents {
  cents = column.money_in(row)
  if column.use == some(:add) { cents } else if is_refund { cents.abs() } else { -cents.abs() }
}

// What any few of these come to, beginning with all of them.
fn sums_of_some(changes: [Cents]) -> List<Cents> {
  var sums = Set.of([changes.sum()])
  for cents in changes {
    for sum in copy sums { sums.add(sum - cents) }
  }

  sums.keys()
}
