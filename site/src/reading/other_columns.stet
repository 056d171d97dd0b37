// The columns that aren't added to a payment. A figure under one may still be money that a client
// paid, such as Retail, unless the column's name shows that it's something else.
import ../rules/money { Cents }
import ./amounts
import ./money_columns { is_plain }
import ./prices
import ./questions { Use }
import ./sheet { Header }
import ./splitting { Row }
import ./sums
import ./troubles { Trouble }
import ./words

pub type Kind =
  | unknown
  | label     // A number such as Booking ID or Duration, unless it has a currency's sign.
  | service   // Its text may quote a price, but a cell that's only a figure may be money.
  | echo      // It may just repeat the payment, as a lone Card column does.
  | card      // The same, or else it has the card's last four digits.
  | discount  // A bare price doesn't say whether it has come off yet.

// `use` is what she chose for it. One that she ignores isn't in the sheet any more.
pub data OtherColumn { at: Int, name: Text, kind: Kind, is_purchase: Bool, use: Use? = none }

// A name is a label if it has one of the first words, or ends in one of the others.
const label_words: [Str] = ["id", "number", "phone", "duration", "qty", "quantity"]

const label_endings: [Str] = [
  "no", "num", "ref", "reference", "invoice", "receipt", "ticket", "code", "mobile", "zip",
  "postcode", "suffix", "digits", "four", "last", "date", "time", "start", "end", "at", "since",
  "min", "mins", "minutes", "hr", "hrs", "hour", "hours", "count", "points", "rating", "method",
  "type", "status", "name", "percent", "percentage", "pct",
]

// These are labels only by themselves, since Extra Length or Special Order may be a charge.
const label_names: [Str] = [
  "day", "week", "month", "year", "when", "length", "order", "row", "age", "visit", "visits",
  "client", "customer", "who", "staff", "stylist", "employee", "chair", "room", "station",
  "location", "tel", "telephone", "cell", "sku", "paid",
]

// Money that a client didn't hand over. "Card fee" is the processor's, and "Late fee" isn't.
const unpaid_words: [Str] = [
  "fee", "fees", "net", "payout", "profit", "balance", "due", "owed", "owing", "outstanding",
  "change", "back", "discount", "discounts", "coupon", "promo", "refunded",
]

const unpaid_qualifiers: [Str] = [
  "processing", "processor", "transaction", "merchant", "stripe", "fixed", "percentage", "rate",
  "given",
]

// Beside the amount that's read, these only say what the same thing was listed at.
const list_prices: [Str] = ["price", "list price", "unit price", "cost", "total"]
const bill_words: [Str] = ["subtotal", "gross"]

// The columns that can give a payment its service.
pub const service_names: [Str] = ["service", "services", "treatment", "description", "item"]

// Items may quote a price as those do, but it may also be a count, so it never names the service.
const describing_names: List<Str> = service_names + ["items"]

const purchase_words: [Str] = [
  "retail", "product", "products", "service", "services", "treatment", "gift card sales",
  "voucher sales",
]

// `counted` has the columns that are read already, and `price` is one of them.
pub fn find(header: Header, counted: [Int], price: Int?) -> List<OtherColumn> {
  price_words = price.map(it => words.spelled(header.names[it]))
  var found = List<OtherColumn>()
  for at, name in header.names {
    is_row_number = at == 0 and name.is_empty()
    if counted.has(at) or is_row_number { continue }

    // A second Price column is for something else that she sold.
    kind = if words.spelled(name) == price_words {
      Kind.unknown
    } else {
      kind_of(name) else continue
    }

    is_purchase = kind != :label and words.mentions(name, purchase_words)
    found.push(OtherColumn { at, name, kind, is_purchase })
  }

  found
}

// This is none if the column can't hold anything more that a client paid.
fn kind_of(name: Str) -> Kind? {
  all = words.spelled(name)
  (plain, last) = (all.join(" "), all.last() else "")
  if is_unpaid(name) or list_prices.has(plain) or last is "commission" | "refunded" { return none }
  if words.mentions(name, label_words) { return :label }

  // In "Tax (8%)" or "Add-on #1", the mark goes with the name's own figure.
  if name.bytes.any(it => it.is_digit())
      and last is not "last" | "digits"
      and not describing_names.has(plain) {
    return :unknown
  }

  if name.has('#') or name.has('%') { return :label }
  if label_endings.has(last) or label_names.has(plain) { return :label }
  if describing_names.has(plain) { return :service }
  if plain is "card" | "credit card" { return :card }
  is_echo = all.all(it => is_plain(it) or bill_words.has(it))
    and not words.mentions(name, ["other"] + purchase_words)
  if is_echo and not all.is_empty() { :echo } else { :unknown }
}

fn is_unpaid(name: Str) -> Bool {
  if words.mentions(name, ["paid", "received", "collected"]) { return false }
  is_running_total = sums.has_only_sum_words(name) and words.mentions(name, [
    "running", "day", "daily", "week", "weekly", "month", "monthly", "mtd", "ytd",
  ])
  is_running_total
    or (words.mentions(name, unpaid_words)
      and words.spelled(name)
        .all(it => is_plain(it) or unpaid_words.has(it) or unpaid_qualifiers.has(it)))
}

pub fn OtherColumn.has_figure(self, row: Row) -> Bool {
  if @kind != :discount and @use is none { return @noticed_in(row) != 0 }
  row.cell(@at).bytes.any(it => it is '1'..='9')
}

// The money that a row has in this column. If she has chosen to count it, it has to be plain.
pub fn OtherColumn.money_in(self, row: Row) -> Cents {
  if @use is none or not @has_figure(row) { return @noticed_in(row) }
  @sole_amount(row) else fail Trouble.not_an_amount(self)
}

// What her choice adds to a payment. What's taken off makes a sale or a refund smaller, whatever
// sign it's written with.
pub fn OtherColumn.change_in(self, row: Row, is_refund: Bool) -> Cents {
  cents = @money_in(row)
  if @use == some(:add) { cents } else if is_refund { cents.abs() } else { -cents.abs() }
}

// What any few of these changes come to, beginning with all of them.
pub fn sums_of_some(changes: [Cents]) -> List<Cents> {
  var sums = Set.of([changes.sum()])
  for cents in changes {
    for sum in copy sums { sums.add(sum - cents) }
  }

  sums.keys()
}

// What these columns may have charged on top of the price.
pub fn extras_in(row: Row, others: [OtherColumn]) -> Cents {
  others.filter(it => it.kind is :unknown | :service).sum(it => it.money_in(row))
}

// "Shampoo 20" has just one amount, but "10%" and "2 gels at 20" don't.
fn OtherColumn.sole_amount(self, row: Row) -> Cents? {
  is_rate = @name.has('%') or words.mentions(@name, ["percent", "percentage", "pct", "rate"])
  if @kind == :discount and is_rate { return none }
  cell = row.cell(@at)
  if amounts.read(cell) is some(cents) { return cents }

  [figure] =
    cell.words().list().filter(word => word.bytes.any(it => it.is_digit())) else return none
  has_minus = ["-", "−", "–"].any(it => figure.contains(it))
  if has_minus or @noticed_in(row) == 0 { none } else { @noticed_in(row) }
}

// The money that a row may have in this column.
fn OtherColumn.noticed_in(self, row: Row) -> Cents {
  cell = row.cell(@at)
  if not cell.bytes.any(it => it.is_digit()) { return 0 }
  has_sign = amounts.currency_in(cell) is not none
  is_last_digits = @kind == :card and cell.size == 4 and cell.bytes.all(it => it.is_digit())
  if (@kind == :label and not has_sign) or is_last_digits { return 0 }
  if amounts.read(cell) is some(cents) { return cents }
  if @kind == :service { return 0 }

  // "Shampoo 20" is money under Retail. Under Notes, only a currency's sign shows that it is.
  all = words.split([Text(cell)])
  var cents = 0
  for at, word in all {
    is_money =
      amounts.currency_in(word.text) is not none or (@is_purchase and prices.may_be_money(all, at))
    if is_money { cents += amounts.read_within(word.text) else 0 }
  }

  cents
}

// Whether a price's name says that it has everything that was bought in it.
pub fn is_whole_bill(name: Str) -> Bool { words.mentions(name, bill_words) }

// Whether the other columns only itemize an amount, as Service and Retail may. It takes two of
// them, and every row, since one figure may equal another by chance.
pub fn only_itemize(others: [OtherColumn], amount: Int, rows: [Row]) -> Bool {
  items = others.filter(
    column => column.kind is :unknown | :service and rows.any(it => column.noticed_in(it) != 0)
  )
  items.size > 1
    and rows.all(
      row => items.sum(it => it.noticed_in(row)) == (amounts.read(row.cell(amount)) else 0)
    )
}
