import ./pastes { Price, is_pointed_out, jotted, paid }

test "cash is cash, even if it's said before the amount or under another column's name" {
  expect paid("Dec 14\nAna cash 65\nBo venmo 40") == [(6_500, :cash), (4_000, :cash)]
  expect paid("Date,Client,Price,Paid\n12/14,Ana,65,Cash") == [(6_500, :cash)]
}

test "Cash is a surname only after a name" {
  expect paid("Dec 14\n{each("Ana - Cash - 40", "Ana paid with Cash 40")}") == [(4_000, :cash)]
}

test "a card payment isn't lost among the cash" {
  expect is_pointed_out("Dec 14\nAna 80 gift card + visa")
}

table Way   | text: Str    | tender: Tender {
  card      | "card"       | :card
  visa      | "Visa"       | :card
  debit     | "debit card" | :card
  cash      | "cash"       | :cash
  shouted   | "CASH"       | :cash
  venmo     | "Venmo"      | :cash
  zelle     | "zelle"      | :cash
  paypal    | "PayPal"     | :cash
  cash_app  | "cash app"   | :cash
  check     | "check"      | :cash
  transfer  | "transfer"   | :cash
  gift_card | "gift card"  | :cash
}

// In these, P is the price and @ is the way of paying.
const after_the_price: [Str] = [
  "Dec 14\nAna P @",
  "Dec 14\nAna P (@)",
  "Date,Price,Method\n12/14,P,@",
  "Date,Price,Paid\n12/14,P,@",
  "Date,Price,Cash/Card\n12/14,P,@",
  "Date,Price,Payment Status,Paid via\n12/14,P,Paid,@",
  "Date,Price,Type,Notes\n12/14,P,New,paid by @",
  "Date,How paid,Amount\n12/14,@,P",
]

const before_the_price: [Str] = ["Dec 14\nAna @ P", "Dec 14\n9:00 Ana paid @ $P", "Dec 14\n@ P Ana"]

fn filled(layout: Str, price: Price, way: Str) -> Text {
  layout.replace("Price", "price").replace("Pa", "pa").replace("P", jotted(price)).replace("@", way)
}

test "a payment has the way of paying that its line gives, wherever it's written" (
  price: Price,
  way: Way,
) {
  for layout in after_the_price + before_the_price {
    text = filled(layout, price, way.text)

    // Before the price, these may be what she sold or did.
    if before_the_price.has(layout) and way is :check | :transfer | :gift_card {
      expect (text, is_pointed_out(text)) == (text, true)
    } else {
      expect (text, paid(text)) == (text, [(Int(price), way.tender)])
    }
  }
}

test "a payment that's partly by card is pointed out, whatever the rest was" (price: Price) {
  for other in Way.all.filter(it => it.tender == :cash) {
    texts = [
      filled("Dec 14\nAna P @", price, "{other.text} + visa"),
      filled("Date,Price,Method\n12/14,P,@", price, "Card / {other.text}"),
      filled("Dec 14\nAna P + 10 tip in @", price, other.text),
      filled("Dec 14\nAna P + 10 @ tip", price, other.text),
    ]
    for text in texts { expect (text, is_pointed_out(text)) == (text, true) }
  }
}

test "a name, a service or a remark isn't a way of paying" {
  text = each(
    "Dec 14\nJohnny Cash 65",
    "Dec 14\nAna color check 65 card",
    "Date,First Name,Last Name,Price\n12/14,Johnny,Cash,65",
    "Date,Service,Category,Price\n12/14,Gift card,Gift card,65",
    "Date,Price,Notes\n12/14,65,check her roots",
    "Date,Price,Method,Notes\n12/14,65,Visa,gift card",
  )
  expect paid(text) == [(6_500, :card)]
}

test "Other is cash as a method, as it is as a column" {
  expect paid("Date,Price,Method\n12/14,65,{each("Other", "Other Tender")}") == [(6_500, :cash)]
}
