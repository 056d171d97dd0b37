import ../rules/days
import ../rules/money
import ./pastes { calendar }
import ./statement

fn describe(taking: Taking) -> Text {
  at = taking.minute.map(it => days.show_time(it)) else "-"
  names = "{taking.client}/{taking.service}"
  "{days.show_date(taking.day)} {at} {names} {money.plain(taking.amount)} {taking.tender.name}"
}

fn taken(text: Str) -> List<Text> {
  pasted = read(text, calendar)
  expect pasted.problems == []
  pasted.items.map(describe)
}

test "an export's price and tip are added, and what was called off is left out" {
  text = """
    Date,Time,Client name,Service,Price,Tip,Payment method,Status
    12/14/2026,9:30 AM,"Ruiz, Ana",Cut,$65.00,$10.00,Visa,Completed
    12/14/2026,11:00 AM,Bo,18" extensions,200,,Gift card,Completed
    12/14/2026,1:00 PM,Cy,Cut,65,,,No-show
    12/15/2026,,Ana,Cut,20,,Card,Refund
    """
  expect taken(text) == [
    "Dec 14 9:30 AM Ruiz, Ana/Cut 75.00 card",
    "Dec 14 11:00 AM Bo/18\" extensions 200.00 cash",
    "Dec 15 - Ana/Cut -20.00 card",
  ]
  expect read(text, calendar).summed == ["Price", "Tip"] and read(text, calendar).skipped == 1
}

test "a total is used alone, and a net total is never used" {
  text = "Date\tTime Zone\tNet Total\tGross Sales\tTip\tTotal Collected\n2026-12-14 17:05\tEST\t72.90\t65\t10\t75"
  expect taken(text) == ["Dec 14 5:05 PM / 75.00 card"]
}

test "a sheet may have a column for card and one for cash" {
  expect taken("Day;Client;Card;Cash\n14 Dec;Ana;40,50;25\n14 Dec;Bo;;30")
    == ["Dec 14 - Ana/ 40.50 card", "Dec 14 - Ana/ 25.00 cash", "Dec 14 - Bo/ 30.00 cash"]
}

test "notes are read, with dates as headings" {
  text = """
    My takings
    Mon Dec 14
    9:30 Johnny Cash 65 + 10 tip
    2pm Zoë - 90 min color $1,120 cash
    Total 1195
    Dec 15, 2026, 10:00 Ana refund 65
    Dec 15 total 130
    """
  expect taken(text) == [
    "Dec 14 9:30 AM Johnny Cash/ 75.00 card",
    "Dec 14 2:00 PM Zoë 90 min color/ 1120.00 cash",
    "Dec 15 10:00 AM Ana/ -65.00 card",
  ]
}

test "columns with no names are read by what's in them" {
  expect taken("2026-12-14,09:30,Ana,Cut,cash,65") == ["Dec 14 9:30 AM Ana/Cut 65.00 cash"]
}

fn lines_refused(text: Str) -> List<Int> { read(text, calendar).problems.map(it => it.line) }

test "a line that can't be read is reported, and never guessed at" {
  expect lines_refused("Ana 65\n12/14 Bo\n12/14 Cy 65 80\n12/14 Di 65 card / cash") == [1, 2, 3, 4]
  expect lines_refused("Date,Time,Amount\n12/14,soon,65\n12/14,9:00,tbc\n12/14,9:00,1,200")
    == [2, 3, 4]
}

test "an appointment that's still to come isn't a payment" {
  expect lines_refused("Jan 8 Ana 65\nJan 9 Bo 65") == [2]
  expect lines_refused("Date,Amount\n2027-01-08,65\n2072-01-08,65") == [3]
}

test "a mistyped date doesn't fall back on the heading above it" {
  expect lines_refused("Dec 14\n2/30 Ana 65") == [2]
  expect lines_refused("Mon Dec 14\nAna 65\nTuesday:\nBo 80") == [4]
  expect lines_refused("Mon Dec 14\nTue 15th\nBo 80") == [2, 3]
  expect lines_refused("Feb 27\nFeb 30\nAna 65") == [2, 3]
}

test "no text makes the reader panic" (text: Text) { _ = read(text, calendar) }

type Piece = Int where 0 <= it < 16

test "no jumble of likely pieces makes the reader panic" (jumble: List<Piece>) {
  pieces = [
    "Dec 14", "12/", "9:30", "pm", "65", "1000000", "tip", "cash", ",", "\t", "\n", " ", "\"", "-",
    "T", "Date,Amount,Tip\n",
  ]
  _ = read(jumble.map(it => Text(pieces[it])).join(""), calendar)
}

test "her own sums aren't clients" {
  text = """
    Dec 15 2026
    9:00 Ana 65
    10:00 Bo 80 cash
    Cy 75 total
    Day total 220
    Card total 140
    Week: 900
    """
  expect taken(text) == [
    "Dec 15 9:00 AM Ana/ 65.00 card",
    "Dec 15 10:00 AM Bo/ 80.00 cash",
    "Dec 15 - Cy total/ 75.00 card",
  ]
  expect read(text, calendar).skipped == 0
}

test "tips and other ways of paying count beside a Card column" {
  text = """
    Date,Client,Card,Cash,Venmo,Tip
    2026-12-15,Ana,65,,,10
    2026-12-15,Bo,,40,,5
    2026-12-15,Cy,,,80,
    2026-12-15,Di,50,20,,8
    """
  expect taken(text) == [
    "Dec 15 - Ana/ 75.00 card",
    "Dec 15 - Bo/ 45.00 cash",
    "Dec 15 - Cy/ 80.00 cash",
    "Dec 15 - Di/ 58.00 card",
    "Dec 15 - Di/ 20.00 cash",
  ]
}

test "a total shows that the tip is included, and selling a gift card isn't a way of paying" {
  text = """
    Date,Customer Name,Gross Sales,Gift Card Sales,Tip,Total Collected,Card,Cash,Other Tender,Fees,Net Total
    2026-12-15,Ana,65,0,10,75,75,0,0,-2.10,72.90
    2026-12-15,Bo,50,0,0,50,0,0,50,0,50
    2026-12-15,Cy,0,100,0,100,100,0,0,-2.75,97.25
    """
  expect taken(text)
    == ["Dec 15 - Ana/ 75.00 card", "Dec 15 - Bo/ 50.00 cash", "Dec 15 - Cy/ 100.00 card"]
}

test "a card tip goes on the card, and a cash tip is a payment of its own" {
  text = """
    Date,Client,Amount,Card Tip,Cash Tip,Method
    2026-12-15,Ana,65,10,,Card
    2026-12-15,Bo,65,,10,Card
    """
  expect taken(text)
    == ["Dec 15 - Ana/ 75.00 card", "Dec 15 - Bo/ 65.00 card", "Dec 15 - Bo/ 10.00 cash"]
}

test "what was paid counts, and not the list price" {
  expect taken("Date,Client,Price,Amount Paid\n2026-12-15,Ana,100,80")
    == ["Dec 15 - Ana/ 80.00 card"]
}

test "a time written with a point isn't the price" {
  expect taken("Dec 15 2026\n9.30 Ana 65\n2.15 Bo 80 cash\nFlo 12.50") == [
    "Dec 15 9:30 AM Ana/ 65.00 card",
    "Dec 15 2:15 PM Bo/ 80.00 cash",
    "Dec 15 - Flo/ 12.50 card",
  ]
}

test "a tip that's included isn't added, and one that's unclear isn't guessed at" {
  text = """
    Dec 15 2026
    9.30 Ana 65
    2.15 Bo 80 cash
    3:00 Rae 75 incl 10 tip
    4:00 Quin 65 (10 tip)
    5:00 Oz $65 + 20% tip
    Flo 12.50
    """
  expect read(text, calendar).items.map(describe) == [
    "Dec 15 9:30 AM Ana/ 65.00 card",
    "Dec 15 2:15 PM Bo/ 80.00 cash",
    "Dec 15 3:00 PM Rae/ 75.00 card",
    "Dec 15 - Flo/ 12.50 card",
  ]
  expect lines_refused(text) == [5, 6]
}

test "a refunded sale isn't income" {
  text = """
    Date,Client,Price,Amount Paid,Status
    2026-12-15,Ana,100,80,Paid
    2026-12-15,Bo,65,65,Refunded
    2026-12-15,Cy,90,90,Partially refunded
    2026-12-16,Di,20,-20,Refunded
    """
  expect read(text, calendar).items.map(describe)
    == ["Dec 15 - Ana/ 80.00 card", "Dec 16 - Di/ -20.00 card"]
  expect lines_refused(text) == [3, 4]
}

type Outcome = sale | refund | undated_refund

table Status | text: Str            | outcome: Outcome {
  paid       | "Paid"               | :sale
  kept       | "Not refunded"       | :sale
  refund     | "Refund"             | :refund
  refunded   | "Refunded"           | :undated_refund
  partly     | "Partially refunded" | :undated_refund
  coded      | "PARTIALLY_REFUNDED" | :undated_refund
}

test "money that went back is never counted as a sale" (cents: pastes.Price, is_negative: Bool) {
  amount = money.plain(if is_negative { -cents } else { cents })
  for status in Status.all {
    layouts = [
      "Date,Amount,Status\n12/15,{amount},{status.text}",
      "Date,Card,Cash,Type\n12/15,{amount},,{status.text}",
      "Date,Total,Booking Status,Payment Status\n12/15,{amount},Completed,{status.text}",
      "12/15 Ana {amount} {status.text}",
    ]
    for text in layouts {
      if is_negative or status.outcome == :refund {
        expect pastes.paid(text) == [(-cents, :card)]
      } else if status.outcome == :sale {
        expect pastes.paid(text) == [(Int(cents), :card)]
      } else {
        expect pastes.is_pointed_out(text)
      }
    }
  }
}

test "a row whose type is Refund is a refund, even if its status is Refunded" {
  expect pastes.paid("Date,Amount,Type,Status\n12/15,20,Refund,Refunded") == [(-2_000, :card)]
}

test "a sale may be marked as refunded in a column of its own" {
  names = "Date,Amount,{each("Refunded", "Amount Refunded")}"
  expect pastes.is_pointed_out("{names}\n12/15,65,{each("Yes", "20.00")}")
  expect pastes.paid("{names}\n12/15,65,{each("No", "0.00", "")}") == [(6_500, :card)]
}

test "no jumble of dates, headings and column names makes the reader panic" (jumble: List<u8>) {
  pieces: List<Str> = [
    "\nDec 14", "\n", "June", "25", "1/2", "head", "Mon", "**", "2026-12-14T9:30", "(65)", "Cash",
    "\"", ",", "\nDate,Price,Date Booked,Paid\n", "\nDate,Withdrawals\n", "−", "0.00",
  ]
  text = jumble.map(it => pastes.pick(it, pieces)).join(" ")
  _ = read(text, calendar)
  _ = statement.read(text, calendar)
}

test "no jumble of tips, times and sums makes the reader panic" (jumble: List<u8>) {
  pieces: List<Str> = [
    "12/15", "9.30", "pm", "65", "-1000000", "(10", "20%", "+", "tip", "incl", "not", "total",
    "cash", ",", "\t", "\n",
  ]
  top = each("Dec 15 2026\n", "Date,Price,Card,Venmo,Cash Tip,Total\n12/15,")
  _ = read(top + jumble.map(it => pastes.pick(it, pieces)).join(" "), calendar)
}

test "two at a price of 20 isn't $20" {
  text = "Date,Client,Item,Qty,Price\n2026-02-16,Ana,Shampoo,2,20\n2026-02-16,Bo,Cut,1,65"
  expect read(text, calendar).items.map(describe) == ["Feb 16 - Bo/Cut 65.00 card"]
  expect lines_refused(text) == [2]

  totaled = text.replace("Price", "Price,Total").replace(",20\n", ",20,40\n") + ",65"
  expect pastes.paid(totaled) == [(4_000, :card), (6_500, :card)]
}

type Count = Int where 1 <= it <= 12

test "a row that sold several is counted in full, or is pointed out" (
  count: Count,
  price: pastes.Price,
  styles: (u8, u8),
) {
  quantity = pastes.pick(styles.0, ["#", "#.0", "#.000", "x#", "# pcs"]).replace("#", "{count}")
  title = pastes.pick(styles.1, ["Qty", "Quantity", "Qty sold", "Item quantity"])
  (one, all) = (pastes.jotted(price), pastes.jotted(count * price))
  for name in ["Price", "Unit Price", "Price each", "Cost"] {
    text = "Date,{title},{name}\n12/15,{quantity},{one}"
    expect if count > 1 {
      pastes.is_pointed_out(text)
    } else {
      pastes.paid(text) == [(count * price, :card)]
    }
  }

  for (names, cells) in [
    ("Price,Total", "{one},{all}"),
    ("Price,Amount", "{one},{all}"),
    ("Price,Amount Paid", "{one},{all}"),
    ("Price,Card,Cash", "{one},{all},"),
    ("Unit Price,Price", "{one},{all}"),
    ("Total Price", all),
    ("Gross Sales", all),
  ] {
    text = "Date,{title},{names}\n12/15,{quantity},{cells}"
    expect (names, pastes.paid(text)) == (names, [(count * price, :card)])
  }
}
