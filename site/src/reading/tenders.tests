import ./pastes { is_pointed_out, paid }

test "cash is cash, even if it's said before the amount or under another column's name" {
  expect paid("Dec 14\nAna cash 65\nBo venmo 40") == [(6_500, :cash), (4_000, :cash)]
  expect paid("Date,Client,Price,Paid\n12/14,Ana,65,Cash") == [(6_500, :cash)]
}

test "a card payment isn't lost among the cash" {
  expect is_pointed_out("Dec 14\nAna 80 gift card + visa")
}
