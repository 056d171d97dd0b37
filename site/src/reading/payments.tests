import ../rules/records { Tender }
import ./pastes { Price, Tip, is_pointed_out, jotted, paid, pick, unnamed_row_of }

// A sheet of one row, from each column's name and amount.
fn sheet_of(columns: [(Text, Int)], method: Str = "") -> Text {
  cells = columns.map(it => if it.1 == 0 { "" } else { jotted(it.1) })
  "Date,Client,Method,{columns.map(it => it.0).join(",")}\n12/15,Ana,{method},{cells.join(",")}"
}

fn card_and_cash(text: Str) -> (Int, Int) {
  all = paid(text)
  (all.filter(it => it.1 == :card).sum(it => it.0), all.filter(it => it.1 == :cash).sum(it => it.0))
}

const card_titles: [Str] = ["Card", "Credit Card", "Card Amount", "Card ($)", "Paid by card"]
const tip_titles: [Str] = ["Tip", "Tips", "Gratuity", "Tip Amount", "Total Tips"]

const cash_titles: [Str] = [
  "Cash", "Venmo", "Other Tender", "Zelle", "Check", "Gift Card", "Square Gift Card", "Cash App",
  "Bank Transfer", "PayPal", "Other", "Checks", "Gift Cards",
]

// Whether the sheet has a total, and if so, whether the amounts paid have the tip in them.
type Layout = no_total | tip_apart | tip_inside

data Visit { card: Price?, cash: Price?, tip: Tip? }

test "with a column for each way of paying, every cent is counted once" (
  visit: Visit,
  layout: Layout,
  titles: (u8, u8, u8),
) {
  (card, cash, tip) = (Int(visit.card else 0), Int(visit.cash else 0), Int(visit.tip else 0))
  truth = if card == 0 and cash > 0 { (0, cash + tip) } else { (card + tip, cash) }
  written = if layout == :tip_inside { truth } else { (card, cash) }
  var columns: List<(Text, Int)> = [
    (pick(titles.0, card_titles), written.0),
    (pick(titles.1, cash_titles), written.1),
    (pick(titles.2, tip_titles), tip),
  ]
  if layout != :no_total { columns.push(("Total", card + cash + tip)) }
  expect card_and_cash(sheet_of(columns)) == truth
}

data Tipped { price: Price, by: Tender, card_tip: Tip?, cash_tip: Tip? }

test "with a column for each kind of tip, every cent is counted once" (
  visit: Tipped,
  has_method: Bool,
  has_total: Bool,
) {
  (card_tip, cash_tip) = (Int(visit.card_tip else 0), Int(visit.cash_tip else 0))
  (card, cash) = if visit.by == :card { (Int(visit.price), 0) } else { (0, Int(visit.price)) }
  var columns: List<(Text, Int)> = [("Card Tip", card_tip), ("Cash Tip", cash_tip)]
  if has_method {
    columns.push(("Amount", card + cash))
  } else {
    columns.push(("Card", card))
    columns.push(("Cash", cash))
  }

  if has_total { columns.push(("Total", card + cash + card_tip + cash_tip)) }
  expect card_and_cash(sheet_of(columns, method: if has_method { visit.by.label } else { "" }))
    == (card + card_tip, cash + cash_tip)
}

test "a price shows whether the tip is in the other figures" {
  expect card_and_cash(unnamed_row_of("Price,Tax,Total,Tip", "65,5,70,10")) == (8_000, 0)
  expect card_and_cash(unnamed_row_of("Price,Discounts,Tip,Total", "65,-10,10,65")) == (6_500, 0)
  expect card_and_cash(unnamed_row_of("Price,Tip,Card,Cash", "65,10,75,")) == (7_500, 0)
  expect card_and_cash(unnamed_row_of("Price,Card Tip,Cash Tip,Total", "65,5,10,70"))
    == (7_000, 1_000)
}

test "a total that's all that was charged has the tip in it" {
  names = each("Card,Tip,Total", "Gross,Tip,Total Collected")
  expect paid(unnamed_row_of(names, "75,10,75")) == [(7_500, :card)]
}

test "a column that adds up the tips isn't another tip" {
  names = "Amount,Card Tip,Cash Tip,{each("Tips", "Total Tips")}"
  expect card_and_cash(unnamed_row_of(names, "65,5,10,15")) == (7_000, 1_000)
}

test "a column that's only about a way of paying holds no payment" {
  name = each("Check #", "Card Fee", "Gift Card Sales", "Card Number", "Cash Back", "Tip %")
  expect paid(unnamed_row_of("Card,Cash,Tip,{name}", "65,,13,20")) == [(7_800, :card)]
  expect paid(unnamed_row_of("Card,Cash,Other", "65,,came late")) == [(6_500, :card)]
}

test "a row is pointed out if some of its money can't be placed" {
  expect is_pointed_out(unnamed_row_of("Card,Cash,Revolut", ",,80"))
  expect is_pointed_out(unnamed_row_of("Card,Cash,Total", each("50,,80", "0,0,80")))
  expect is_pointed_out(unnamed_row_of("Price,Total", "65,"))
  expect is_pointed_out(unnamed_row_of("Amount,Tip %", "65,20"))
  expect paid(unnamed_row_of("Card,Cash,Duration,Booking ID", ",,45,1234")) == []
}

const price_titles: [Str] = ["Price", "List Price", "Amount", "Amount Due", "Cost", "Total"]

const paid_titles: [Str] = [
  "Amount Paid", "Paid", "Paid Amount", "Amount Paid (USD)", "Total Paid", "Collected",
  "Amount Received", "Amount Charged", "Price Paid",
]

test "whatever the price, she took what was paid" (
  price: Price,
  taken: Price?,
  titles: (u8, u8),
  is_price_first: Bool,
) {
  names = [pick(titles.0, price_titles), pick(titles.1, paid_titles)]
  cells = [jotted(price), jotted(taken else 0)]
  (a, b) = if is_price_first { (0, 1) } else { (1, 0) }
  expect card_and_cash(unnamed_row_of("{names[a]},{names[b]}", "{cells[a]},{cells[b]}"))
    == (Int(taken else 0), 0)
}

test "a tip or a tax that's in the amount paid isn't added again" {
  expect paid(unnamed_row_of("Price,Tip,Amount Paid", each("65,10,75", "65,10,65", "100,10,65")))
    == [(7_500, :card)]
  expect paid(unnamed_row_of("Price,Tax,Amount Paid", "100,6,86")) == [(8_600, :card)]
  expect paid(unnamed_row_of("Total,Tip,Amount Paid", "75,10,75")) == [(7_500, :card)]
  expect paid(unnamed_row_of("Total,Amount Paid,Card,Cash", "100,80,80,")) == [(8_000, :card)]
}

test "a discounted row is what was paid, or is pointed out" (price: Price, discount: Tip) {
  (full, less) = (jotted(price), jotted(price - discount))
  for off in [jotted(discount), jotted(-discount), "10%"] {
    for name in ["Price", "Amount", "Cost"] {
      expect is_pointed_out(unnamed_row_of("{name},Discount", "{full},{off}"))
      expect paid(unnamed_row_of("{name},Discount", "{full},")) == [(Int(price), :card)]
    }

    for name in ["Total", "Amount Paid"] {
      expect paid(unnamed_row_of("Price,Discount,{name}", "{full},{off},{less}"))
        == [(price - discount, :card)]
    }
  }
}

test "a discounted price isn't counted in full" {
  expect is_pointed_out(unnamed_row_of("Price,Discount", "100,20"))
}

test "a Paid column that only says whether or when isn't an amount" {
  expect paid(unnamed_row_of("Price,Paid", "65,{each("Yes", "1", "12/15", "")}"))
    == [(6_500, :card)]
}

test "a price with nothing under Amount Paid is pointed out" {
  expect is_pointed_out(unnamed_row_of("Price,Amount Paid", "65,"))
}

test "a tip isn't added again where the price is called Fee" {
  expect paid(unnamed_row_of("Fee,Tip,Amount Paid", "65,10,75")) == [(7_500, :card)]
}

const fee_titles: [Str] = ["Fee", "Fees", "Fee ($)", "Fee Amount"]

test "whatever the price is called, a row that adds up is what was paid, or is pointed out" (
  price: Price,
  extras: (Tip, Tip?),
  title: u8,
) {
  (tip, tax) = (Int(extras.0), Int(extras.1 else 0))
  all = price + tip + tax
  top: List<(Text, Int)> = [("Tip", tip), ("Tax", tax)]
  for rest in [
    [(pick(title, paid_titles), all)].list(),
    [(Text("Amount"), all)].list(),
    [(Text("Total"), all)].list(),
    [(Text("Card"), all), (Text("Cash"), 0)].list(),
  ] {
    for name in fee_titles + ["Subtotal", "Service Fee", "Rate", "Service"] {
      text = sheet_of([(Text(name), Int(price))].list() + top + rest)

      // With only Collected for an amount, the names aren't known as a sheet's.
      if (fee_titles.has(name) and rest[0].0 != "Collected") or not is_pointed_out(text) {
        expect (text, card_and_cash(text)) == (text, (all, 0))
      }
    }
  }
}

test "a fee shows where the tip is only if the row adds up with it" {
  expect paid(unnamed_row_of("Fee,Tip,{each("Amount Paid", "Total")}", "65,10,65"))
    == [(7_500, :card)]
  expect paid(unnamed_row_of("Price,Fee,Tip,Amount Paid", "60,5,10,75")) == [(7_500, :card)]
  expect paid(unnamed_row_of("Fee,Retail,Tip,Amount Paid", "45,20,10,75")) == [(7_500, :card)]
  expect paid(unnamed_row_of("Fee,Tip,Amount Paid", "2.10,10,65")) == [(7_500, :card)]
  expect paid(unnamed_row_of("{each("Duration", "Net", "Card Fee")},Tip,Amount Paid", "55,10,65"))
    == [(7_500, :card)]
  expect paid(unnamed_row_of("Fee,Tip,Price", "10,10,20")) == [(3_000, :card)]
}
