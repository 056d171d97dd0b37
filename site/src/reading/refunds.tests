import ../rules/money
import ./pastes { Price, calendar, describe, is_pointed_out, jotted, lines_refused, paid }
import ./takings

test "a price in brackets, or with a dash after it, isn't a refund" {
  expect is_pointed_out("Dec 14\nAna cut ($65)")
  expect is_pointed_out("Dec 14\nBo $40- cash")
}

test "a sale with no refund isn't one" {
  expect paid("Dec 14\nCy 50 no refund") == [(5_000, :card)]
}

test "however a sale is punctuated or remarked on, it's never taken off her income" (
  price: Price,
  has_sign: Bool,
) {
  amount = if has_sign { "${jotted(price)}" } else { jotted(price) }
  for figure in ["#", "(#)", "#-", "#–", "- #", "[#]"] {
    for remark in ["", "cash", "no refund", "(not a refund)", "non-refund", "non-refundable"] {
      text = "Dec 14\n9:00 Ana cut {figure.replace("#", amount)} {remark}"
      is_right = is_pointed_out(text) or paid(text).map(it => it.0) == [Int(price)]
      expect (text, is_right) == (text, true)
    }
  }

  expect paid("Date,Service,Price\n12/14,Deposit (no refund),{amount}") == [(Int(price), :card)]
}

test "a refund that's plainly one is still read" (price: Price) {
  for layout in [
    "12/14 Ana -#",
    "12/14 Ana refund (#)",
    "12/14,Ana,(#)",
    "Date,Amount\n12/14,(#)",
  ] {
    expect paid(layout.replace("#", jotted(price))) == [(-price, :card)]
  }
}

test "a refunded sale isn't income" {
  text = """
    Date,Client,Price,Amount Paid,Status
    2026-12-15,Ana,100,80,Paid
    2026-12-15,Bo,65,65,Refunded
    2026-12-15,Cy,90,90,Partially refunded
    2026-12-16,Di,20,-20,Refunded
    """
  expect takings.read(text, calendar).items.map(describe)
    == ["Dec 15 - Ana/ 80.00 card", "Dec 16 - Di/ -20.00 card"]
  expect lines_refused(text) == [3, 4]
}

type Outcome = sale | refund | undated_refund

table Status | text: Str            | outcome: Outcome {
  paid       | "Paid"               | :sale
  kept       | "Not refunded"       | :sale
  refund     | "Refund"             | :refund
  refunded   | "Refunded"           | :undated_refund
  partly     | "Partially refunded" | :undated_refund
  coded      | "PARTIALLY_REFUNDED" | :undated_refund
}

test "money that went back is never counted as a sale" (cents: Price, is_negative: Bool) {
  amount = money.plain(if is_negative { -cents } else { cents })
  for status in Status.all {
    layouts = [
      "Date,Amount,Status\n12/15,{amount},{status.text}",
      "Date,Card,Cash,Type\n12/15,{amount},,{status.text}",
      "Date,Total,Booking Status,Payment Status\n12/15,{amount},Completed,{status.text}",
      "12/15 Ana {amount} {status.text}",
    ]
    for text in layouts {
      if is_negative or status.outcome == :refund {
        expect paid(text) == [(-cents, :card)]
      } else if status.outcome == :sale {
        expect paid(text) == [(Int(cents), :card)]
      } else {
        expect is_pointed_out(text)
      }
    }
  }
}

test "a row whose type is Refund is a refund, even if its status is Refunded" {
  expect paid("Date,Amount,Type,Status\n12/15,20,Refund,Refunded") == [(-2_000, :card)]
}

test "a sale may be marked as refunded in a column of its own" {
  names = "Date,Amount,{each("Refunded", "Amount Refunded")}"
  expect is_pointed_out("{names}\n12/15,65,{each("Yes", "20.00")}")
  expect paid("{names}\n12/15,65,{each("No", "0.00", "")}") == [(6_500, :card)]
}
