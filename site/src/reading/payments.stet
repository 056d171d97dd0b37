// What one row of a sheet says was paid, by card and in cash.
import ../rules/money { Amount, Cents }
import ../rules/records { Tender }
import ./amounts
import ./money_columns { MoneyColumns }
import ./sheet { Row, Trouble }
import ./tenders

data Part { cents: Cents, tender: Tender }

// `plain` is a tip that doesn't say how it was paid.
data Tips { plain: Cents = 0, card: Cents = 0, cash: Cents = 0 }

fn Tips.sum(self) -> Cents { @plain + @card + @cash }

pub fn in_row(row: Row, columns: MoneyColumns, method: Str) -> List<(Amount, Tender)> {
  var parts = written_parts(row, columns, method).filter(it => it.cents != 0)
  (written, tips) = (parts.sum(it => it.cents), tips_in(row, columns))
  total = stated(row, columns.total)
  if parts.is_empty() and has_stray_money(row, columns) { fail Trouble.unplaced_money }
  if not parts.is_empty() and may_lack_discount(row, columns) { fail Trouble.discounted }

  // The card is charged for the tax too, and anything but a bare price usually has it already.
  lacks_tax = if columns.by_tender.is_empty() {
    columns.amount == columns.price
  } else {
    written + tips.sum() + (stated(row, columns.tax) else 0) == total
  }

  tax = if lacks_tax { row.amount(columns.tax) } else { 0 }
  included = tips_included(row, columns, written + tax, tips)

  main: Tender = if parts.any(it => it.tender == :card) {
    :card
  } else {
    parts.first()?.tender else tenders.named_in(method) else :card
  }

  add(edit parts, tax + tips.plain - included.plain, main)
  for (tender, tip, inside) in [
    (Tender.card, tips.card, included.card),
    (Tender.cash, tips.cash, included.cash),
  ] {
    if columns.by_tender.is_empty() {
      // A single amount may include a tip that was paid the other way.
      add(edit parts, -inside, main)
    } else if parts.any(it => it.tender == tender and it.cents != 0) {
      add(edit parts, -inside, tender)
    }

    add(edit parts, tip, tender)
  }

  if not columns.by_tender.is_empty() and parts.sum(it => it.cents).abs() < (total else 0).abs() {
    fail Trouble.unplaced_money
  }

  check_others(row, columns, parts.sum(it => it.cents), tips.sum())
  parts
    .filter(it => it.cents != 0)
    .map(it => (Amount.of(it.cents) else fail Trouble.no_amount, it.tender))
}

fn written_parts(row: Row, columns: MoneyColumns, method: Str) -> List<Part> {
  if not columns.by_tender.is_empty() {
    return columns.by_tender.map(((column, tender)) => Part { cents: row.amount(column), tender })
  }

  if tenders.is_split(method) { fail Trouble.split_tender }
  [Part { cents: row.amount(columns.amount), tender: tenders.named_in(method) else :card }]
}

fn add(edit parts: List<Part>, cents: Cents, tender: Tender) {
  if parts.find_where(it => it.tender == tender) is some(at) {
    parts[at].cents += cents
  } else {
    parts.push(Part { cents, tender })
  }
}

// A figure that only explains the others, so a cell that's empty or can't be read says nothing.
fn stated(row: Row, column: Int?) -> Cents? {
  cents = try amounts.read(row.cell(column))
  if cents == 0 { none } else { cents }
}

// A bare price doesn't say whether a discount has come off it yet.
fn may_lack_discount(row: Row, columns: MoneyColumns) -> Bool {
  is_bare = columns.by_tender.is_empty() and columns.paid is none and columns.total is none
  is_bare and row.cell(columns.discount).bytes.any(it => it is '1'..='9')
}

// What the client owed before any tip.
fn bill(row: Row, columns: MoneyColumns) -> Cents? {
  if columns.price == columns.amount { return none }
  (tax, discount) = (stated(row, columns.tax) else 0, stated(row, columns.discount) else 0)
  (try stated(row, columns.price)) + tax - discount.abs()
}

fn tips_in(row: Row, columns: MoneyColumns) -> Tips {
  var tips = Tips {}
  for (column, tender) in columns.tips {
    match tender {
      none => tips.plain += row.amount(column)
      some(:card) => tips.card += row.amount(column)
      some(:cash) => tips.cash += row.amount(column)
    }
  }

  // Beside Card Tip and Cash Tip, a third column may only add them up.
  has_both = Tender.all.all(tender => columns.tips.any(it => it.1 == tender))
  if has_both and tips.plain == tips.card + tips.cash { tips.plain = 0 }
  all = row.amount(columns.tip_total)
  if all != 0 { tips.plain = all - tips.card - tips.cash }

  has_percent = row.cell(columns.tip_percent).bytes.any(it => it is '1'..='9')
  if has_percent and tips.sum() == 0 and columns.total is none { fail Trouble.tip_in_percent }
  tips
}

// Which tips the amount paid already has. It has none unless the bill or the total shows it.
fn tips_included(row: Row, columns: MoneyColumns, paid: Cents, tips: Tips) -> Tips {
  if tips.sum() == 0 { return tips }
  (owed, total) = (bill(row, columns), stated(row, columns.total))
  choices = [tips, Tips { ..tips, cash: 0 }, Tips {}]

  // The price doesn't overrule a final total, which can lack only a tip that was handed to her.
  by_bill = choices[..if columns.is_total_final and paid == total { 2 } else { 3 }]
  extras = columns.others.filter(it => it.kind is :unknown | :service).sum(it => it.money_in(row))
  for due in [owed.map(it => it + extras), owed] {
    if by_bill.first_where(it => paid - it.sum() == due) is some(found) { return found }
  }

  if total is none { return Tips {} }
  if paid - tips.sum() == total { return tips }
  choices.first_where(it => paid - it.sum() + tips.sum() == total) else fail Trouble.unplaced_money
}

// Whether a row that leaves its payment blank has money in a column that isn't counted.
fn has_stray_money(row: Row, columns: MoneyColumns) -> Bool {
  row.is_blank(columns.amount else columns.total) and columns.possible.any(column => {
    is_tip = column == columns.tip_total or columns.tips.any(it => it.0 == column)
    not is_tip and stated(row, column) is not none
  })
}

// Fails if a row has money in another column, unless something shows that `paid` includes it.
fn check_others(row: Row, columns: MoneyColumns, paid: Cents, tips: Cents) {
  is_by_tender = not columns.by_tender.is_empty()
  repeated = [paid, paid - tips, stated(row, columns.price) else 0]
  unplaced = columns.others.filter(column => {
    cents = column.money_in(row)
    is_repeat = column.kind is :echo | :card and repeated.has(cents)

    // Whatever was bought, it was paid for in one of the ways that have a column.
    cents != 0 and not is_repeat and not (column.is_purchase and is_by_tender and paid != 0)
  })

  first = unplaced.first() else return
  has_total = stated(row, columns.total) is not none
  is_included = if has_total and (columns.is_total_final or is_by_tender) {
    true
  } else if bill(row, columns) is some(owed) {
    beyond = paid - tips - owed
    beyond == unplaced.sum(it => it.money_in(row)) or (has_total and columns.is_price_whole)
  } else {
    has_total and paid != tips
  }

  if not is_included { fail Trouble.unknown_column(first.name) }
}
