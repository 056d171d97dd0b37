import ../rules/money
import ./pastes { Price, Tip, calendar, jotted, pick, row_of }
import ./results { Pasted }
import ./takings

// Reads one row, once she has said that each column that's asked about is the card fee.
fn with_fees(names: Str, cells: Str) -> Pasted<Taking> {
  text = row_of(names, cells)
  card_fees = Set.of(takings.read(text, calendar).fee_columns.map(it => it.column))
  takings.read(text, calendar, card_fees: card_fees)
}

fn amounts_and_fees(names: Str, cells: Str) -> List<(Int, Int?)> {
  pasted = with_fees(names, cells)
  expect pasted.problems == []
  pasted.items.map(it => (Int(it.amount), it.stated_fee.map(cents => Int(cents))))
}

fn troubles(names: Str, cells: Str) -> List<Trouble> {
  pasted = with_fees(names, cells)
  expect pasted.items == []
  pasted.problems.map(it => it.trouble)
}

const fee_names: [Str] = [
  "Fees", "Fee", "Processing Fee", "Card Fee", "Total Fees", "SumUp fee (USD)",
]

test "a fee of either sign is its row's, and changes no payment" (
  price: Price,
  tip: Tip,
  fee: Tip?,
  is_refund: Bool,
  style: (u8, u8),
) {
  cell = fee.map(it => pick(style.0, ["#", "-#", "$#", "(#)"]).replace("#", money.plain(it)))
    else pick(style.0, ["", "-"])
  (kind, sign) = if is_refund { ("Refund", -1) } else { ("Sale", 1) }
  expect amounts_and_fees(
    "Type,{pick(style.1, fee_names)},Price,Tip",
    "{kind},{cell},{jotted(price)},{jotted(tip)}",
  ) == [(sign * (price + tip), fee.map(it => Int(it)))]
}

test "until she says so, no fee is read" {
  pasted = takings.read("Date,Amount,Fees\n12/15,60,2.04\n12/15,60,lots", calendar)
  expect pasted.items.map(it => it.stated_fee) == [none, none] and pasted.problems == []
}

test "she isn't asked about a client's fee, or a rate" {
  name = each("Late Fee", "No-show fee", "Fee Percentage Rate", "Fee %", "Net of fees", "Coffee")
  expect with_fees("Amount,{name}", "60,").fee_columns == []
}

test "a fee is on the card part alone, and counts once" {
  expect amounts_and_fees("Card,Cash,Fees", "50,70,1.45") == [(5_000, some(145)), (7_000, none)]
  expect amounts_and_fees("Card,Apple Pay,Cash,Fees", "20,50,,2")
    == [(2_000, some(0)), (5_000, some(200))]
  expect amounts_and_fees("Amount,Method,Fees", "20,Cash,{each("3", "25", "n/a")}")
    == [(2_000, none)]
  expect amounts_and_fees("Amount,Card Fee,Platform Fee", "60,-1.71,0.30") == [(6_000, some(201))]
}

test "a fee may be nothing or the whole payment, but no more" {
  expect amounts_and_fees("Amount,Fees", "20,0.00") == [(2_000, some(0))]
  expect amounts_and_fees("Amount,Fees", "20,20") == [(2_000, some(2_000))]
  expect amounts_and_fees("Amount,Fees", "0,0") == []
  for cells in ["20,,20.01", "-20,,-25", "5,60,6", "0,,15"] {
    expect troubles("Card,Cash,Fees", cells) == [Trouble.fee_over_payment]
  }
}

test "a cell that isn't one amount is pointed out" {
  expect troubles("Amount,Fees", "60,{each("2.6%", "1.56 + 0.15", "waived")}")
    == [Trouble.unclear_fee]
}

test "her answer for one export leaves another's column of that name alone" {
  text = "Date,Amount,Fee\n12/15,60,2\nDate,Client,Price,Fee\n12/15,Bo,60,5"
  asked = takings.read(text, calendar).fee_columns
  expect asked.map(it => it.label) == ["Fee, on line 1", "Fee, on line 3"]
  pasted = takings.read(text, calendar, card_fees: Set.of([asked[0].column]))
  expect pasted.items.map(it => it.stated_fee) == [some(200), none]
}
