import ../rules/records { Tender }
import ./pastes {
  Price, Tip, calendar, describe, is_pointed_out, jotted, lines_refused, paid, pick, taken,
  unnamed_row_of,
}
import ./takings

// A sheet of one row, from each column's name and amount.
fn sheet_of(columns: [(Text, Int)], method: Str = "") -> Text {
  cells = columns.map(it => if it.1 == 0 { "" } else { jotted(it.1) })
  "Date,Client,Method,{columns.map(it => it.0).join(",")}\n12/15,Ana,{method},{cells.join(",")}"
}

fn card_and_cash(text: Str) -> (Int, Int) {
  all = paid(text)
  (all.filter(it => it.1 == :card).sum(it => it.0), all.filter(it => it.1 == :cash).sum(it => it.0))
}

const card_titles: [Str] = ["Card", "Credit Card", "Card Amount", "Card ($)", "Paid by card"]
const tip_titles: [Str] = ["Tip", "Tips", "Gratuity", "Tip Amount", "Total Tips"]

const cash_titles: [Str] = [
  "Cash", "Venmo", "Other Tender", "Zelle", "Check", "Gift Card", "Square Gift Card", "Cash App",
  "Bank Transfer", "PayPal", "Other", "Checks", "Gift Cards",
]

// Whether the sheet has a total, and if so, whether the amounts paid have the tip in them.
type Layout = no_total | tip_apart | tip_inside

data Visit { card: Price?, cash: Price?, tip: Tip? }

test "with a column for each way of paying, every cent is counted once" (
  visit: Visit,
  layout: Layout,
  titles: (u8, u8, u8),
) {
  (card, cash, tip) = (Int(visit.card else 0), Int(visit.cash else 0), Int(visit.tip else 0))
  truth = if card == 0 and cash > 0 { (0, cash + tip) } else { (card + tip, cash) }
  written = if layout == :tip_inside { truth } else { (card, cash) }
  var columns: List<(Text, Int)> = [
    (pick(titles.0, card_titles), written.0),
    (pick(titles.1, cash_titles), written.1),
    (pick(titles.2, tip_titles), tip),
  ]
  if layout != :no_total { columns.push(("Total", card + cash + tip)) }
  expect card_and_cash(sheet_of(columns)) == truth
}

data Tipped { price: Price, by: Tender, card_tip: Tip?, cash_tip: Tip? }

test "with a column for each kind of tip, every cent is counted once" (
  visit: Tipped,
  has_method: Bool,
  has_total: Bool,
) {
  (card_tip, cash_tip) = (Int(visit.card_tip else 0), Int(visit.cash_tip else 0))
  (card, cash) = if visit.by == :card { (Int(visit.price), 0) } else { (0, Int(visit.price)) }
  var columns: List<(Text, Int)> = [("Card Tip", card_tip), ("Cash Tip", cash_tip)]
  if has_method {
    columns.push(("Amount", card + cash))
  } else {
    columns.push(("Card", card))
    columns.push(("Cash", cash))
  }

  if has_total { columns.push(("Total", card + cash + card_tip + cash_tip)) }
  expect card_and_cash(sheet_of(columns, method: if has_method { visit.by.label } else { "" }))
    == (card + card_tip, cash + cash_tip)
}

test "a price shows whether the tip is in the other figures" {
  expect card_and_cash(unnamed_row_of("Price,Tax,Total,Tip", "65,5,70,10")) == (8_000, 0)
  expect card_and_cash(unnamed_row_of("Price,Discounts,Tip,Total", "65,-10,10,65")) == (6_500, 0)
  expect card_and_cash(unnamed_row_of("Price,Tip,Card,Cash", "65,10,75,")) == (7_500, 0)
  expect card_and_cash(unnamed_row_of("Price,Card Tip,Cash Tip,Total", "65,5,10,70"))
    == (7_000, 1_000)
}

test "a total that's all that was charged has the tip in it" {
  names = each("Card,Tip,Total", "Gross,Tip,Total Collected")
  expect paid(unnamed_row_of(names, "75,10,75")) == [(7_500, :card)]
}

test "a column that adds up the tips isn't another tip" {
  names = "Amount,Card Tip,Cash Tip,{each("Tips", "Total Tips")}"
  expect card_and_cash(unnamed_row_of(names, "65,5,10,15")) == (7_000, 1_000)
}

test "a column that's only about a way of paying holds no payment" {
  name = each("Check #", "Card Fee", "Gift Card Sales", "Card Number", "Cash Back", "Tip %")
  expect paid(unnamed_row_of("Card,Cash,Tip,{name}", "65,,13,20")) == [(7_800, :card)]
  expect paid(unnamed_row_of("Card,Cash,Other", "65,,came late")) == [(6_500, :card)]
}

test "a row is pointed out if some of its money can't be placed" {
  expect is_pointed_out(unnamed_row_of("Card,Cash,Revolut", ",,80"))
  expect is_pointed_out(unnamed_row_of("Card,Cash,Total", each("50,,80", "0,0,80")))
  expect is_pointed_out(unnamed_row_of("Price,Total", "65,"))
  expect is_pointed_out(unnamed_row_of("Amount,Tip %", "65,20"))
  expect paid(unnamed_row_of("Card,Cash,Duration,Booking ID", ",,45,1234")) == []
}

const price_titles: [Str] = ["Price", "List Price", "Amount", "Amount Due", "Cost", "Total"]

const paid_titles: [Str] = [
  "Amount Paid", "Paid", "Paid Amount", "Amount Paid (USD)", "Total Paid", "Collected",
  "Amount Received", "Amount Charged", "Price Paid",
]

test "whatever the price, she took what was paid" (
  price: Price,
  taken: Price?,
  titles: (u8, u8),
  is_price_first: Bool,
) {
  names = [pick(titles.0, price_titles), pick(titles.1, paid_titles)]
  cells = [jotted(price), jotted(taken else 0)]
  (a, b) = if is_price_first { (0, 1) } else { (1, 0) }
  expect card_and_cash(unnamed_row_of("{names[a]},{names[b]}", "{cells[a]},{cells[b]}"))
    == (Int(taken else 0), 0)
}

test "a tip or a tax that's in the amount paid isn't added again" {
  expect paid(unnamed_row_of("Price,Tip,Amount Paid", each("65,10,75", "65,10,65", "100,10,65")))
    == [(7_500, :card)]
  expect paid(unnamed_row_of("Price,Tax,Amount Paid", "100,6,86")) == [(8_600, :card)]
  expect paid(unnamed_row_of("Total,Tip,Amount Paid", "75,10,75")) == [(7_500, :card)]
  expect paid(unnamed_row_of("Total,Amount Paid,Card,Cash", "100,80,80,")) == [(8_000, :card)]
}

test "a discounted row is what was paid, or is pointed out" (price: Price, discount: Tip) {
  (full, less) = (jotted(price), jotted(price - discount))
  for off in [jotted(discount), jotted(-discount), "10%"] {
    for name in ["Price", "Amount", "Cost"] {
      expect is_pointed_out(unnamed_row_of("{name},Discount", "{full},{off}"))
      expect paid(unnamed_row_of("{name},Discount", "{full},")) == [(Int(price), :card)]
    }

    for name in ["Total", "Amount Paid"] {
      expect paid(unnamed_row_of("Price,Discount,{name}", "{full},{off},{less}"))
        == [(price - discount, :card)]
    }
  }
}

test "a discounted price isn't counted in full" {
  expect is_pointed_out(unnamed_row_of("Price,Discount", "100,20"))
}

test "a Paid column that only says whether or when isn't an amount" {
  expect paid(unnamed_row_of("Price,Paid", "65,{each("Yes", "1", "12/15", "")}"))
    == [(6_500, :card)]
}

test "a price with nothing under Amount Paid is pointed out" {
  expect is_pointed_out(unnamed_row_of("Price,Amount Paid", "65,"))
}

test "a tip isn't added again where the price is called Fee" {
  expect paid(unnamed_row_of("Fee,Tip,Amount Paid", "65,10,75")) == [(7_500, :card)]
}

const fee_titles: [Str] = ["Fee", "Fees", "Fee ($)", "Fee Amount"]

test "whatever the price is called, a row that adds up is what was paid, or is pointed out" (
  price: Price,
  extras: (Tip, Tip?),
  title: u8,
) {
  (tip, tax) = (Int(extras.0), Int(extras.1 else 0))
  all = price + tip + tax
  top: List<(Text, Int)> = [("Tip", tip), ("Tax", tax)]
  for rest in [
    [(pick(title, paid_titles), all)].list(),
    [(Text("Amount"), all)].list(),
    [(Text("Total"), all)].list(),
    [(Text("Card"), all), (Text("Cash"), 0)].list(),
  ] {
    for name in fee_titles + ["Subtotal", "Service Fee", "Rate", "Service"] {
      text = sheet_of([(Text(name), Int(price))].list() + top + rest)

      // With only Collected for an amount, the names aren't known as a sheet's.
      if (fee_titles.has(name) and rest[0].0 != "Collected") or not is_pointed_out(text) {
        expect (text, card_and_cash(text)) == (text, (all, 0))
      }
    }
  }
}

test "a fee shows where the tip is only if the row adds up with it" {
  expect paid(unnamed_row_of("Fee,Tip,{each("Amount Paid", "Total")}", "65,10,65"))
    == [(7_500, :card)]
  expect paid(unnamed_row_of("Price,Fee,Tip,Amount Paid", "60,5,10,75")) == [(7_500, :card)]
  expect paid(unnamed_row_of("Fee,Retail,Tip,Amount Paid", "45,20,10,75")) == [(7_500, :card)]
  expect paid(unnamed_row_of("Fee,Tip,Amount Paid", "2.10,10,65")) == [(7_500, :card)]
  expect paid(unnamed_row_of("{each("Duration", "Net", "Card Fee")},Tip,Amount Paid", "55,10,65"))
    == [(7_500, :card)]
  expect paid(unnamed_row_of("Fee,Tip,Price", "10,10,20")) == [(3_000, :card)]
}

test "tips and other ways of paying count beside a Card column" {
  text = """
    Date,Client,Card,Cash,Venmo,Tip
    2026-12-15,Ana,65,,,10
    2026-12-15,Bo,,40,,5
    2026-12-15,Cy,,,80,
    2026-12-15,Di,50,20,,8
    """
  expect taken(text) == [
    "Dec 15 - Ana/ 75.00 card",
    "Dec 15 - Bo/ 45.00 cash",
    "Dec 15 - Cy/ 80.00 cash",
    "Dec 15 - Di/ 58.00 card",
    "Dec 15 - Di/ 20.00 cash",
  ]
}

test "a total shows that the tip is included, and selling a gift card isn't a way of paying" {
  text = """
    Date,Customer Name,Gross Sales,Gift Card Sales,Tip,Total Collected,Card,Cash,Other Tender,Fees,Net Total
    2026-12-15,Ana,65,0,10,75,75,0,0,-2.10,72.90
    2026-12-15,Bo,50,0,0,50,0,0,50,0,50
    2026-12-15,Cy,0,100,0,100,100,0,0,-2.75,97.25
    """
  expect taken(text)
    == ["Dec 15 - Ana/ 75.00 card", "Dec 15 - Bo/ 50.00 cash", "Dec 15 - Cy/ 100.00 card"]
}

test "a card tip goes on the card, and a cash tip is a payment of its own" {
  text = """
    Date,Client,Amount,Card Tip,Cash Tip,Method
    2026-12-15,Ana,65,10,,Card
    2026-12-15,Bo,65,,10,Card
    """
  expect taken(text)
    == ["Dec 15 - Ana/ 75.00 card", "Dec 15 - Bo/ 65.00 card", "Dec 15 - Bo/ 10.00 cash"]
}

test "what was paid counts, and not the list price" {
  expect taken("Date,Client,Price,Amount Paid\n2026-12-15,Ana,100,80")
    == ["Dec 15 - Ana/ 80.00 card"]
}

test "a total is used alone, and a net total is never used" {
  text = "Date\tTime Zone\tNet Total\tGross Sales\tTip\tTotal Collected\n2026-12-14 17:05\tEST\t72.90\t65\t10\t75"
  expect taken(text) == ["Dec 14 5:05 PM / 75.00 card"]
}

test "a sheet may have a column for card and one for cash" {
  expect taken("Day;Client;Card;Cash\n14 Dec;Ana;40,50;25\n14 Dec;Bo;;30")
    == ["Dec 14 - Ana/ 40.50 card", "Dec 14 - Ana/ 25.00 cash", "Dec 14 - Bo/ 30.00 cash"]
}

test "two at a price of 20 isn't $20" {
  text = "Date,Client,Item,Qty,Price\n2026-02-16,Ana,Shampoo,2,20\n2026-02-16,Bo,Cut,1,65"
  expect takings.read(text, calendar).items.map(describe) == ["Feb 16 - Bo/Cut 65.00 card"]
  expect lines_refused(text) == [2]

  totaled = text.replace("Price", "Price,Total").replace(",20\n", ",20,40\n") + ",65"
  expect paid(totaled) == [(4_000, :card), (6_500, :card)]
}

type Count = Int where 1 <= it <= 12

test "a row that sold several is counted in full, or is pointed out" (
  count: Count,
  price: Price,
  styles: (u8, u8),
) {
  quantity = pick(styles.0, ["#", "#.0", "#.000", "x#", "# pcs"]).replace("#", "{count}")
  title = pick(styles.1, ["Qty", "Quantity", "Qty sold", "Item quantity"])
  (one, all) = (jotted(price), jotted(count * price))
  for name in ["Price", "Unit Price", "Price each", "Cost"] {
    text = "Date,{title},{name}\n12/15,{quantity},{one}"
    expect if count > 1 { is_pointed_out(text) } else { paid(text) == [(count * price, :card)] }
  }

  for (names, cells) in [
    ("Price,Total", "{one},{all}"),
    ("Price,Amount", "{one},{all}"),
    ("Price,Amount Paid", "{one},{all}"),
    ("Price,Card,Cash", "{one},{all},"),
    ("Unit Price,Price", "{one},{all}"),
    ("Total Price", all),
    ("Gross Sales", all),
  ] {
    text = "Date,{title},{names}\n12/15,{quantity},{cells}"
    expect (names, paid(text)) == (names, [(count * price, :card)])
  }
}
