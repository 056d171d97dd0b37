import ./pastes { Price, is_pointed_out, jotted, paid }

test "a price in brackets, or with a dash after it, isn't a refund" {
  expect is_pointed_out("Dec 14\nAna cut ($65)")
  expect is_pointed_out("Dec 14\nBo $40- cash")
}

test "a sale with no refund isn't one" {
  expect paid("Dec 14\nCy 50 no refund") == [(5_000, :card)]
}

test "however a sale is punctuated or remarked on, it's never taken off her income" (
  price: Price,
  has_sign: Bool,
) {
  amount = if has_sign { "${jotted(price)}" } else { jotted(price) }
  for figure in ["#", "(#)", "#-", "#–", "- #", "[#]"] {
    for remark in ["", "cash", "no refund", "(not a refund)", "non-refund", "non-refundable"] {
      text = "Dec 14\n9:00 Ana cut {figure.replace("#", amount)} {remark}"
      is_right = is_pointed_out(text) or paid(text).map(it => it.0) == [Int(price)]
      expect (text, is_right) == (text, true)
    }
  }

  expect paid("Date,Service,Price\n12/14,Deposit (no refund),{amount}") == [(Int(price), :card)]
}

test "a refund that's plainly one is still read" (price: Price) {
  for layout in [
    "12/14 Ana -#",
    "12/14 Ana refund (#)",
    "12/14,Ana,(#)",
    "Date,Amount\n12/14,(#)",
  ] {
    expect paid(layout.replace("#", jotted(price))) == [(-price, :card)]
  }
}
