import ./pastes { is_pointed_out, paid }

test "a price in brackets, or with a dash after it, isn't a refund" {
  expect is_pointed_out("Dec 14\nAna cut ($65)")
  expect is_pointed_out("Dec 14\nBo $40- cash")
}

test "a sale with no refund isn't one" {
  expect paid("Dec 14\nCy 50 no refund") == [(5_000, :card)]
}
