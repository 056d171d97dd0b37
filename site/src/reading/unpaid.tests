import ./pastes { Price, calendar, is_pointed_out, jotted, outcome, paid, pick }
import ./takings

test "money that was paid isn't dropped for a word such as declined" {
  expect is_pointed_out("Dec 14\nAna 65 cash (card declined)")
  expect is_pointed_out("Date,Price,Amount Paid,Status\n12/14,65,30,No-show")
}

test "a bill that wasn't paid isn't income" {
  text = "Date,Price,Booking Status,Payment Status\n12/14,65,Completed,Unpaid"
  expect paid(text) == [] and takings.read(text, calendar).skipped == 1
}

const statuses: [Str] = [
  "Canceled", "Cancelled", "Late cancel", "No-show", "NoShow", "Void", "Declined", "Failed",
  "Unpaid", "Not paid",
]

test "a row that was called off is skipped, unless it also says that money was paid" (
  price: Price,
  drawn: u8,
) {
  (status, amount) = (pick(drawn, statuses), jotted(price))
  unpaid = [
    "Date,Price,Status\n12/14,{amount},{status}",
    "Date,Total,Booking Status,Payment Status\n12/14,{amount},Completed,{status}",
    "Date,Price,Amount Paid,Status\n12/14,{amount},0,{status}",
    "Date,Price,Card,Cash,Status\n12/14,{amount},,,{status}",
  ]
  for text in unpaid {
    expect (text, paid(text), takings.read(text, calendar).skipped) == (text, [], 1)
  }

  in_doubt = [
    "Date,Price,Amount Paid,Status\n12/14,900,{amount},{status}",
    "Date,Card,Cash,Status\n12/14,,{amount},{status}",
    "Date,Price,Booking Status,Payment Status\n12/14,{amount},{status},Paid",
    "Date,Price,Status,Paid\n12/14,{amount},{status},Yes",
    "Dec 14\nAna {amount} cash, first try {status}",
    "Dec 14\nAna {status} charged {amount}",
  ]
  for text in in_doubt { expect (text, is_pointed_out(text)) == (text, true) }
}

test "a line that says that it's still owed is pointed out" {
  text = each(
    "Dec 14\nAna owes 65",
    "Dec 14\nAna 65 cancelled, no fee",
    "Date,Price,Paid?\n12/14,65,{each("No", "N", "FALSE")}",
  )
  expect is_pointed_out(text)
}

test "a fee for calling off is a payment" {
  text = each("Dec 14\nAna no show fee 25", "Date,Price,Type\n12/14,25,Late cancel fee")
  expect paid(text) == [(2_500, :card)]
}

test "so it is on a row that's marked as called off, where a bare price is skipped" {
  by_service = "Date,Client,Service,Amount,Status\n12/14,Ana,Cut,60,Completed"
  expect paid("{by_service}\n12/14,Bo,No-show fee,25,No-show") == [(6_000, :card), (2_500, :card)]
  expect paid("{by_service}\n12/14,Bo,Cut,80,No-show") == [(6_000, :card)]
  by_column = "Date,Client,Price,Cancellation Fee,Status\n12/14,Ana,60,,Completed"
  expect outcome("{by_column}\n12/14,Bo,80,25,Cancelled") == ([6_000, 2_500], [])
}
