// The figures on a sheet's row that explain its payment. Its *bill* is what the client owed before
// any tip, and comparing that with the payment shows what's in the payment already.
import ../rules/money { Cents }
import ../rules/records { Tender }
import ./amounts
import ./money_columns { MoneyColumns }
import ./other_columns { OtherColumn, extras_in, sums_of_some }
import ./splitting { Row }
import ./troubles { Trouble }

// `plain` is a tip that doesn't say how it was paid.
pub data Tips { plain: Cents = 0, card: Cents = 0, cash: Cents = 0 }

pub fn Tips.sum(self) -> Cents { @plain + @card + @cash }

pub fn tips_in(row: Row, columns: MoneyColumns) -> Tips {
  var tips = Tips {}
  for (column, tender) in columns.tips {
    match tender {
      none => tips.plain += row.amount(column)
      some(:card) => tips.card += row.amount(column)
      some(:cash) => tips.cash += row.amount(column)
    }
  }

  // Beside Card Tip and Cash Tip, a third column may only add them up.
  has_both = Tender.all.all(tender => columns.tips.any(it => it.1 == tender))
  if has_both and tips.plain == tips.card + tips.cash { tips.plain = 0 }
  all = row.amount(columns.tip_total)
  if all != 0 { tips.plain = all - tips.card - tips.cash }

  has_percent = row.cell(columns.tip_percent).bytes.any(it => it is '1'..='9')
  if has_percent and tips.sum() == 0 and columns.total is none { fail Trouble.tip_in_percent }
  tips
}

// What a row states beside its payment.
pub data Stated { price: Cents?, total: Cents?, tax: Cents, discount: Cents, tips: Tips }

pub fn Stated.new(row: Row, columns: MoneyColumns) -> Stated {
  Stated {
    price: figure_in(row, columns.price),
    total: figure_in(row, columns.total),
    tax: figure_in(row, columns.tax) else 0,
    discount: (figure_in(row, columns.discount) else 0).abs(),
    tips: tips_in(row, columns),
  }
}

// Such a figure only explains the others, so a cell that's empty or can't be read says nothing.
pub fn figure_in(row: Row, column: Int?) -> Cents? {
  cents = try amounts.read(row.cell(column))
  if cents == 0 { none } else { cents }
}

// What may stand for the price: the `price` itself, and a figure such as a Fee, with it or alone.
pub fn possible_prices(row: Row, columns: MoneyColumns, price: Cents?) -> List<Cents> {
  var prices = [price].filter_map(it => it)
  for column in columns.possible_prices {
    figure = figure_in(row, column) else continue
    prices.append([figure, figure + (price else 0)])
  }

  prices
}

// The first of these prices with which the row adds up to what's `written` as its payment. The
// payment may have all the tips, none or all but a cash one, and may have some `extras`.
pub fn Stated.fitting(self, prices: [Cents], written: Cents, extras: Cents) -> Cents? {
  bare = [0, @tips.sum(), @tips.sum() - @tips.cash].map(tip => written - tip - @tax + @discount)
  prices.first_where(it => bare.has(it) or bare.has(it + extras))
}

pub fn Stated.bill_at(self, price: Cents?) -> Cents? { (try price) + @tax - @discount }

// Which tips a `payment` already has. It has none unless the bill or the total shows it.
pub fn tips_included(
  row: Row,
  columns: MoneyColumns,
  stated: Stated,
  others: [OtherColumn],
  bill: Cents?,
  payment: Cents,
) -> Tips {
  Stated { tips, total, .. } = stated
  if tips.sum() == 0 { return tips }
  choices = [tips, Tips { ..tips, cash: 0 }, Tips {}]

  // The price doesn't overrule a final total, which can lack only a tip that was handed to her.
  by_bill = choices[..if columns.is_total_final and payment == total { 2 } else { 3 }]
  if bill is some(bare) {
    extras = extras_in(row, others.filter(it => it.use is none))
    changes = others.filter(it => it.use is not none).map(it => it.change_in(row, payment < 0))
    for charged in sums_of_some(changes).map(it => bare + extras + it) + [bare] {
      if by_bill.first_where(it => payment - it.sum() == charged) is some(found) { return found }
    }
  }

  if total is none { return Tips {} }
  if payment - tips.sum() == total { return tips }
  choices.first_where(it => payment - it.sum() + tips.sum() == total)
    else fail Trouble.unplaced_money
}

// Whether the total or the bill shows that a `payment`, tips and all, has these columns' figures.
pub fn shows_included(
  row: Row,
  columns: MoneyColumns,
  stated: Stated,
  others: [OtherColumn],
  bill: Cents?,
  payment: Cents,
) -> Bool {
  (has_total, untipped) = (stated.total is not none, payment - stated.tips.sum())
  if has_total and columns.is_total_final { return true }
  bare = bill else return has_total and untipped != 0
  untipped - bare == others.sum(it => it.money_in(row)) or (has_total and columns.is_price_whole)
}
