// Which of a sheet's columns hold money, and what each one means.
import ../rules/records { Tender }
import ./amounts
import ./other_columns { OtherColumn }
import ./questions { Use }
import ./sheet { Header }
import ./splitting { Row }
import ./tenders
import ./tip_words
import ./words

pub const total_names: [Str] = [
  "total collected", "total paid", "grand total", "total", "total amount",
]

pub const price_names: [Str] = [
  "amount", "gross", "price", "takings", "charge", "cost", "paid", "card",
]

const final_total_names: [Str] = ["total collected", "total paid", "total charged"]

const paid_names: [Str] = [
  "amount paid", "paid amount", "price paid", "amount received", "amount collected",
  "amount charged", "payment amount",
]

const bill_names: [Str] = ["amount", "gross", "price", "takings", "cost", "subtotal"]

// These don't change what a column holds, so "Paid by card" is "Card", though "Card fee" isn't.
const plain_words: [Str] = [
  "amount", "total", "paid", "payment", "payments", "sales", "takings", "collected", "received",
  "by", "on", "or", "and", "usd", "cad", "aud", "gbp", "eur", "square", "bank", "e", "app", "pay",
  "certificate", "tender", "other", "apple", "google",
]

// The numbers under these aren't money.
const count_words: [Str] = [
  "date", "day", "week", "month", "year", "time", "start", "end", "id", "no", "number", "ref",
  "invoice", "phone", "duration", "min", "mins", "minutes", "hours", "qty", "quantity",
]

// There are two kinds of sheet. One has a single amount, and may give a method beside it. That
// amount is what was paid, or else the total, or else the price. The other has a column for each
// way of paying.
pub type Layout = one_amount(Int?) | by_tender(List<(Int, Tender)>)

pub data MoneyColumns {
  layout: Layout,
  paid: Int?,
  total: Int?,
  price: Int?,
  // Whether the total is known to be all that was charged, as "Total Collected" is.
  is_total_final: Bool,
  tax: Int?,
  discount: Int?,
  // Each has a tender if its name gives one.
  tips: List<(Int, Tender?)>,
  tip_total: Int?,
  tip_percent: Int?,
  // Those such as Fee, which are taken for the price only on a row that adds up with them.
  possible_prices: List<Int>,
  // How many were sold, if the amount may be only the price of one.
  quantities: List<Int>,
  // Every column in which a number might be money.
  possible: List<Int>,
  // Those that aren't added to a payment, though a client may have paid what's in them.
  others: List<OtherColumn>,
  // Whether the price is known to have those in it, as a Subtotal is.
  is_price_whole: Bool,
}

pub fn MoneyColumns.new(header: Header, rows: [Row]) -> MoneyColumns {
  tip_columns = header.all_where(it => is_tip(it) and not it.has('%'))
  tip_total = tip_columns.first_where(it => {
    words.mentions(header.names[it], ["total"]) and tenders.named_in(header.names[it]) is none
  })

  by_tender = tender_columns(header.without(tip_columns), rows)
  rest = header.without(tip_columns + by_tender.map(it => it.0))
  final_total = rest.find(final_total_names)
  paid = final_total else paid_column(rest, rows)

  // What was paid is the total of the ways of paying.
  total =
    (if by_tender.is_empty() { final_total } else { paid }) else rest.find_exactly(total_names)
  price = price_column(rest, paid, total)
  price_name = price.map(it => header.names[it]) else ""
  tax = rest.find_exactly(["tax", "sales tax", "tax amount"])
  discount = rest.find(["discount", "discounts"])
  read = [paid, total, price, tax, discount].filter_map(it => it)
  counted = read + tip_columns + by_tender.map(it => it.0)

  // Where only the price says what was paid, it may be for one of several, or lack its discount.
  has_sum = (paid else total) is not none
  is_bare = by_tender.is_empty() and not has_sum
  MoneyColumns {
    layout: if by_tender.is_empty() {
      :one_amount(paid else total else price)
    } else {
      :by_tender(by_tender)
    },
    paid,
    total,
    price,
    is_total_final: final_total is not none,
    tax,
    discount,
    tips: tip_columns
      .filter(it => it != tip_total)
      .map(it => (it, tenders.named_in(header.names[it]))),
    tip_total,
    tip_percent: header.all_where(it => is_tip(it) and it.has('%')).first(),
    possible_prices: if is_bare and is_plainly_price(price_name) {
      []
    } else {
      header.without(read).all_where(may_be_price)
    },
    quantities: if is_bare { quantity_columns(header, price) } else { [] },
    possible: header.all_where(it => not it.has('#') and not words.mentions(it, count_words)),
    others: uncounted(header, rows, counted, price, has_sum)
      + if is_bare { as_uncounted(header, discount) } else { [] },
    is_price_whole: other_columns.is_whole_bill(price_name),
  }
}

// Beside a total, a lone Card column only repeats it.
fn price_column(header: Header, paid: Int?, total: Int?) -> Int? {
  rest = header.without([paid, total].filter_map(it => it))
  if total is none { rest.find(price_names + total_names) else paid } else { rest.find(bill_names) }
}

// An Amount or a Gross may add up other columns, but one with such a name doesn't.
fn is_plainly_price(name: Str) -> Bool { words.mentions(name, ["price", "cost"]) }

// The columns that may hold more money than the `counted` ones show. `has_sum` is whether one of
// those is a total, or what was paid.
fn uncounted(
  header: Header,
  rows: [Row],
  counted: [Int],
  price: Int?,
  has_sum: Bool,
) -> List<OtherColumn> {
  // A subtotal is only a step on the way to that sum.
  others = other_columns.find(header, counted, price).filter(it => {
    not (has_sum and it.kind == :echo and other_columns.is_whole_bill(it.name))
  })

  is_itemized = price is some(at)
    and not is_plainly_price(header.names[at])
    and other_columns.only_itemize(others, at, rows)
  if is_itemized { others.filter(it => it.kind is not :unknown | :service) } else { others }
}

fn as_uncounted(header: Header, discount: Int?) -> List<OtherColumn> {
  at = discount else return []
  [OtherColumn { at, name: header.names[at], kind: :discount, is_purchase: false }]
}

// The columns that are added up for each row, unless a total has them already.
pub fn MoneyColumns.summed(self) -> List<Int> {
  :one_amount(some(amount)) = @layout else return []
  if @total is not none { return [] }
  ([some(amount)] + @tips.map(it => some(it.0)) + [@tax]).filter_map(it => it) + @chosen(:add)
}

pub fn MoneyColumns.chosen(self, use: Use) -> List<Int> {
  @others.filter(it => it.use == use).map(it => it.at)
}

// The columns whose names say that their money was paid, as a price or a bare total doesn't.
pub fn MoneyColumns.said_paid(self) -> List<Int> {
  ways = if @layout is :by_tender(columns) { columns.map(it => it.0) } else { [] }
  [@paid].filter_map(it => it) + ways
}

pub fn MoneyColumns.gives_payment(self, row: Row) -> Bool {
  @said_paid().any(it => (amounts.read(row.cell(it)) else 0) != 0)
}

// A Fee may be what she charged as well as what the processor kept, though a Card Fee can't.
fn may_be_price(name: Str) -> Bool {
  words.spelled(name).filter(it => not plain_words.has(it)) is ["fee" | "fees" | "subtotal"]
}

// There are none unless the price may be for one. An Amount or a Total Price is for the whole row,
// and so is a Price beside a Unit Price.
fn quantity_columns(header: Header, price: Int?) -> List<Int> {
  at = price else return []
  may_be_for_one = words.mentions(header.names[at], ["price", "cost", "unit", "each"])
    and not words.mentions(header.names[at], ["total"])
    and header.without([at]).find_exactly(["unit price"]) is none
  if may_be_for_one {
    header.all_where(it => words.mentions(it, ["qty", "quantity"]))
  } else {
    []
  }
}

fn paid_column(header: Header, rows: [Row]) -> Int? {
  if header.find(paid_names) is some(column) { return column }

  // One that's just called Paid may hold a date, or a yes or no, which some write as 1 or 0.
  header
    .all_where(
      it => words.simplified(it) is "paid" | "collected" | "received" | "charged" | "payment"
    )
    .first_where(column => {
      found = rows.filter_map(it => amounts.read(it.cell(column)))
      not found.is_empty() and not (found.has(100) and found.all(it => it is 0 | 100))
    })
}

pub fn is_plain(name: Str) -> Bool {
  words.spelled(name).all(it => {
    plain_words.has(it) or tip_words.in_column_names.has(it) or tenders.named_in(it) is not none
  })
}

fn is_tip(name: Str) -> Bool {
  words.mentions(name, tip_words.in_column_names) and is_plain(name)
}

const plurals: [Str] = ["cards", "checks", "cheques", "vouchers", "transfers", "certificates"]

fn tender_of(title: Str) -> Tender? {
  var name = title.lower_ascii()
  for plural in plurals { name = name.replace(plural, plural.trim_suffix("s")) }

  // Gift card sales are what was bought, and not how it was paid for.
  is_sold = words.mentions(name, ["gift", "voucher"]) and words.mentions(name, ["sales"])
  if is_sold or name.has('#') or name.has('%') or not is_plain(name) { return none }
  if words.mentions(name, ["apple pay", "google pay"]) { return :card }
  if tenders.named_in(name) is some(tender) { return tender }
  if words.mentions(name, ["other"]) { :cash } else { none }
}

// A Card column by itself may hold a card's brand or its last digits, so it takes two to count.
fn tender_columns(header: Header, rows: [Row]) -> List<(Int, Tender)> {
  var found = List<(Int, Tender)>()
  for column, name in header.names {
    tender = tender_of(name) else continue
    is_sure = words.simplified(name) is "card" | "cash"
    if is_sure or not holds_only_words(rows, column) { found.push((column, tender)) }
  }

  has_no_other_amount =
    header.without(found.map(it => it.0)).find(total_names + price_names) is none
  is_by_tender = found.size > 1
    and found.any(it => it.1 == :card)
    and (found.any(it => it.1 == :cash) or has_no_other_amount)
  if is_by_tender { found } else { [] }
}

fn holds_only_words(rows: [Row], column: Int) -> Bool {
  rows.any(it => not it.is_blank(column)) and rows.all(it => amounts.read(it.cell(column)) is none)
}
