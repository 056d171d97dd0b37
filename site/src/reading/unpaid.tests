import ./pastes { Price, Tip, calendar, is_pointed_out, jotted, outcome, paid, pick }
import ./takings

test "money that was paid isn't dropped for a word such as declined" {
  expect is_pointed_out("Dec 14\nAna 65 cash (card declined)")
  expect is_pointed_out("Date,Price,Amount Paid,Status\n12/14,65,30,No-show")
}

test "a bill that wasn't paid isn't income" {
  text = "Date,Price,Booking Status,Payment Status\n12/14,65,Completed,Unpaid"
  expect paid(text) == [] and takings.read(text, calendar).skipped == 1
}

const statuses: [Str] = [
  "Canceled", "Cancelled", "Late cancel", "No-show", "NoShow", "Void", "Declined", "Failed",
  "Unpaid", "Not paid",
]

test "a row that was called off is skipped, unless it also says that money was paid" (
  price: Price,
  drawn: u8,
) {
  (status, amount) = (pick(drawn, statuses), jotted(price))
  unpaid = [
    "Date,Price,Status\n12/14,{amount},{status}",
    "Date,Total,Booking Status,Payment Status\n12/14,{amount},Completed,{status}",
    "Date,Price,Amount Paid,Status\n12/14,{amount},0,{status}",
    "Date,Price,Card,Cash,Status\n12/14,{amount},,,{status}",
  ]
  for text in unpaid {
    expect (text, paid(text), takings.read(text, calendar).skipped) == (text, [], 1)
  }

  in_doubt = [
    "Date,Price,Amount Paid,Status\n12/14,900,{amount},{status}",
    "Date,Card,Cash,Status\n12/14,,{amount},{status}",
    "Date,Price,Booking Status,Payment Status\n12/14,{amount},{status},Paid",
    "Date,Price,Status,Paid\n12/14,{amount},{status},Yes",
    "Dec 14\nAna {amount} cash, first try {status}",
    "Dec 14\nAna {status} charged {amount}",
  ]
  for text in in_doubt { expect (text, is_pointed_out(text)) == (text, true) }
}

test "a line that says that it's still owed is pointed out" {
  text = each(
    "Dec 14\nAna owes 65",
    "Dec 14\nAna 65 cancelled, no fee",
    "Date,Price,Paid?\n12/14,65,{each("No", "N", "FALSE")}",
  )
  expect is_pointed_out(text)
}

test "a fee for calling off is a payment" {
  text = each("Dec 14\nAna no show fee 25", "Date,Price,Type\n12/14,25,Late cancel fee")
  expect paid(text) == [(2_500, :card)]
}

test "so it is on a row that's marked as called off, where a bare price is skipped" {
  by_service = "Date,Client,Service,Amount,Status\n12/14,Ana,Cut,60,Completed"
  expect paid("{by_service}\n12/14,Bo,No-show fee,25,No-show") == [(6_000, :card), (2_500, :card)]
  expect paid("{by_service}\n12/14,Bo,Cut,80,No-show") == [(6_000, :card)]
  by_column = "Date,Client,Price,Cancellation Fee,Status\n12/14,Ana,60,,Completed"
  expect outcome("{by_column}\n12/14,Bo,80,25,Cancelled") == ([6_000, 2_500], [])
}

const missed: [Str] = ["Canceled", "Cancelled", "Late cancel", "No-show", "NoShow"]

const fee_names: [Str] = [
  "No-show fee", "Cancellation Fee", "Late cancel fee", "NOSHOW FEE", "No show charge",
  "Late Cancellation Fee", "Missed appointment fee",
]

// In these, N is the fee's name, F its amount, P the visit's price and S the status.
fn filled_in(names: Str, cells: Str, drawn: (u8, u8), price: Int, fee: Int) -> Text {
  filled = "{names}\n{cells}".split_text(",").map(cell => match cell {
    "N" => pick(drawn.0, fee_names)
    "S" => pick(drawn.1, missed)
    "F" => jotted(fee)
    "P" => jotted(price)
    else => Text(cell)
  })

  filled.join(",")
}

test "a fee for calling off is counted once, or is pointed out, and the price never is" (
  price: Price,
  fee: Tip,
  drawn: (u8, u8),
) {
  for (names, cells) in [
    ("Date,Service,Amount,Status", "12/14,N,F,S"),
    ("Date,Description,Price,Amount Paid,Booking Status", "12/14,N,P,F,S"),
    ("Date,Item,Card,Cash,Status", "12/14,N,F,,S"),
    ("Date,Service,Price,Booking Status,Payment Status", "12/14,N,F,S,Paid"),
    ("Date,Price,N,Status", "12/14,P,F,S"),
    ("Date,N,Service,Total,Status", "12/14,F,Cut,P,S"),
    ("Date,Service,Price,N,Status", "12/14,N,F,F,S"),
    ("Date,Price,N,Status", "12/14,P,F,No-show (fee charged)"),
    ("Date,Price,N,Status", "12/14,P,F,Late Cancellation"),
    ("Date,Service,Amount,Status", "12/14,Fee,F,S"),
  ] {
    text = filled_in(names, cells, drawn, price, fee)
    expect (text, outcome(text)) == (text, ([Int(fee)], []))
  }

  for (names, cells) in [
    ("Date,Service,Notes,Price,Status", "12/14,Cut,N,P,S"),
    ("Date,Service,Notes,Price,Status", "12/14,Cut,paid a $25 fee,P,S"),
    ("Date,Service,Price,Status", "12/14,Cut (no-show fee applies),P,S"),
    ("Date,Service,Price,Paid,Status", "12/14,N,F,No,S"),
    ("Date,Price,N,Paid,Status", "12/14,P,F,No,S"),
    ("Date,Price,N,Status", "12/14,P,50%,S"),
    ("Date,Price,N,Status", "12/14,P,Yes,S"),
    ("Date,Price,N,Amount Paid,Status", "12/14,P,F,P,S"),
    ("Date,Price,N,Late Fee,Status", "12/14,P,F,F,S"),
  ] {
    text = filled_in(names, cells, drawn, price, fee)
    expect (text, is_pointed_out(text)) == (text, true)
  }

  for (names, cells) in [
    ("Date,Service,Price,Status", "12/14,Consultation fee,P,S"),
    ("Date,Service,Price,Status", "12/14,No-show fee waived,F,S"),
    ("Date,Service,Notes,Price,Status", "12/14,Cut,no cancellation fee,P,S"),
    ("Date,Service,Price,Status", "12/14,N,F,Declined"),
    ("Date,Service,Price,Booking Status,Payment Status", "12/14,N,F,S,Unpaid"),
    ("Date,Price,N,Status", "12/14,P,,S"),
    ("Date,Price,N,Status", "12/14,P,0.00,S"),
    ("Date,Price,N,Status", "12/14,P,Waived,S"),
    ("Date,Price,Processing Fee,Status", "12/14,P,F,S"),
  ] {
    text = filled_in(names, cells, drawn, price, fee)
    expect (text, outcome(text)) == (text, ([], []))
  }
}
