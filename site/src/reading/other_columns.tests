import ../rules/money
import ./pastes { Price, Tip, calendar, is_pointed_out, jotted, paid, pick, row_of }
import ./takings
import ./troubles

test "money in a column that the page doesn't know is pointed out, by that column's name" {
  text = "Date,Client,Price,Retail,Method\n2026-12-15,Ana,65,20,Card\n2026-12-15,Bo,80,,Card"
  pasted = takings.read(text, calendar)
  expect pasted.items.map(it => (it.client, Int(it.amount))) == [("Bo", 8_000)]
  expect pasted.problems.map(it => it.line) == [2]
  expect troubles.reason(pasted.problems[0].trouble).contains("“Retail”")
}

// Several of these have a word that the page knows from another kind of column.
const extra_titles: [Str] = [
  "Retail", "Products", "Add-on", "Extras", "Product Price", "Retail Total", "Stylist Tip", "VAT",
  "Late Fee", "No-show fee", "Booking Fee", "Day rate", "Extra Length", "Special Order", "Service",
  "Deposit Paid", "Balance Paid", "Paid by client", "Price", "Other", "Produits", "小费",
  "",
]

type Letter = Int where 0 <= it < 26
type ExtraTitle = listed(u8) | made_up(Letter, Letter, Letter)

// A sale of something besides the appointment. It may cost just what the appointment did.
data Sale { price: Price, other_price: Price?, tip: Tip?, title: ExtraTitle, has_sign: Bool }

fn Sale.extra(self) -> Int { @other_price else @price }

fn Sale.all(self) -> Int { @price + @extra() + (@tip else 0) }

// Its row, with the price under `price_title`, and then any sum under `sum_title`.
fn Sale.written(self, price_title: Str, sum_title: Str = "Notes", sum: Int? = none) -> Text {
  title = match @title {
    :listed(drawn) => pick(drawn, extra_titles)
    :made_up(a, b, c) => "Z{[a, b, c].map(it => "{Char(u8(97 + it))}").join("")}"
  }

  extra = if @has_sign { "${money.plain(@extra())}" } else { jotted(@extra()) }
  (tip, last) = (@tip.map(it => jotted(it)) else "", sum.map(it => jotted(it)) else "")
  row_of("{price_title},{title},Tip,{sum_title}", "{jotted(@price)},{extra},{tip},{last}")
}

test "whatever its column is called, money that nothing adds up is pointed out" (sale: Sale) {
  expect is_pointed_out(sale.written("Price"))

  // This sum leaves it out.
  short = sale.price + (sale.tip else 0)
  for title in ["Total", "Amount Paid"] {
    expect is_pointed_out(sale.written("Price", sum_title: title, sum: short))
  }
}

test "whatever its column is called, money that a total has is counted once" (sale: Sale) {
  for title in ["Total", "Amount Paid", "Total Paid"] {
    expect paid(sale.written("Price", sum_title: title, sum: sale.all())) == [(sale.all(), :card)]
  }
}

test "a way of paying that the page doesn't know is pointed out beside one that it does" (
  card: Price,
  other: Price,
) {
  for name in ["Revolut", "Afterpay", "Klarna"] {
    expect is_pointed_out(row_of("Card,Cash,{name}", "{jotted(card)},,{jotted(other)}"))
    expect is_pointed_out(row_of("Card,{name}", "{jotted(card)},{jotted(other)}"))
  }
}

test "an amount needn't have the other column in it, even if it's what was paid" {
  expect is_pointed_out(row_of("{each("Amount", "Amount Paid", "Service Total")},Retail", "65,20"))
  expect is_pointed_out(row_of("Price,Retail", each("0,20", ",20", "65,-20", "65,Shampoo $20")))
  expect is_pointed_out(row_of("Price,Retail,Total", "0,20,0"))
  expect is_pointed_out(row_of("Price,{each("Cash", "Venmo", "Card", "Subtotal")}", "65,85"))
  expect is_pointed_out(row_of("Price,Extra time", "65,$15"))
}

test "a figure beside the name of what was sold is pointed out" (cents: Price, style: u8) {
  figure = pick(style, [jotted(cents), money.plain(cents), "${jotted(cents)}"])
  for title in ["Retail", "Products", "Product sold"] {
    for cell in ["Shampoo #", "# shampoo", "gel (#)", "2 gels #"] {
      expect is_pointed_out(row_of("Price,{title}", "65,{cell.replace("#", figure)}"))
    }
  }
}

test "something that was sold needs no currency's sign to be noticed" {
  expect is_pointed_out(row_of("Price,Retail", "65,Shampoo 20"))
}

test "a tip isn't lost or doubled beside another column" {
  expect paid(row_of("Price,Retail,Tip,{each("Total", "Amount Paid")}", "65,20,10,{each(85, 95)}"))
    == [(9_500, :card)]
}

test "what was bought is in a total, a subtotal or the ways of paying" {
  expect paid(row_of("Service,Retail,Total", "65,20,85")) == [(8_500, :card)]
  expect paid(row_of("Retail,Subtotal,Tax,Total", "20,85,5,90")) == [(9_000, :card)]
  expect paid(row_of("Price,Retail,Subtotal,Tax,Total", "65,20,85,5,90")) == [(9_000, :card)]
  expect paid(row_of("Price,Discount,Subtotal,Tax,Total", "95,10,85,5,90")) == [(9_000, :card)]
  expect paid(row_of("Retail,Card,Cash", "20,85,")) == [(8_500, :card)]
}

test "columns that add up to the amount on every row only itemize it" {
  sheet = row_of("Service,Retail,Amount", "65,20,85\n12/15,Bo,,20,20")
  expect paid(sheet) == [(8_500, :card), (2_000, :card)]
  expect takings.read("{sheet}\n12/15,Cy,65,20,65", calendar).items == []
  expect is_pointed_out(row_of("Price,Retail,Add-on", "40,20,20"))
  expect is_pointed_out(row_of("Amount,Retail", "20,20"))
}

const quiet_titles: [Str] = [
  "Booking ID", "Invoice No.", "Check #", "Phone", "Duration (min)", "Length", "Chair",
  "Card last four", "PAN Suffix", "Loyalty points", "Number of visits", "Fee", "Processing Fee",
  "Fee Percentage Rate", "Net Total", "Commission", "Balance", "Change", "Running Total", "Cost",
]

test "a figure that isn't a client's money changes nothing" (price: Price, figure: Price) {
  for title in quiet_titles {
    text = row_of("Price,{title}", "{jotted(price)},{jotted(figure)}")
    expect (title, paid(text)) == (title, [(Int(price), :card)])
  }
}

test "nor does a blank, a remark, a row's number or a repeat of the payment" {
  expect paid(row_of("Price,Retail", "65,{each("", "-", "0", "$0.00", "2 foils")}"))
    == [(6_500, :card)]
  expect paid(row_of("Price,Service", "65,Cut ($65)")) == [(6_500, :card)]
  expect paid(",Date,Price\n7,12/15,65") == [(6_500, :card)]
  expect paid(row_of("Price,Tip,Card", "65,10,{each("65", "75", "4242")}")) == [(7_500, :card)]
}

test "a column whose name has a digit in it is like any other" {
  extra = each("Price 2", "Tax (8%)", "Add-on #1", "Extra 1 hr")
  expect is_pointed_out(row_of("Price,{extra}", "65,20"))
  expect paid(row_of("Price,{each("Card last 4", "Last 4 digits", "Phone 2")}", "65,4242"))
    == [(6_500, :card)]
}
