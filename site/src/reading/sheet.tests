import ./pastes { calendar, paid }
import ./statement
import ./takings

test "a row with a line break in a cell isn't lost" {
  expect paid("Client,Service,Date,Amount\nAna,\"Cut\nColor\",12/15,65") == [(6_500, :card)]
}

test "a payment above the column names isn't lost" {
  pasted = takings.read("Dec 14 Ana 65\nDate,Client,Amount\n12/15,Bo,40", calendar)
  expect pasted.items.size == 1 and pasted.problems.map(it => it.line) == [1]
}

test "a second export is read by its own column names" {
  text = "Date,Client,Price,Tip\n12/14,Ana,65,10\nDate,Client,Phone,Price\n12/15,Bo,5551,40"
  expect paid(text) == [(7_500, :card), (4_000, :card)]
}

test "a column's name may have a digit in it" {
  text = "Date,Description 1,Debit,Credit\n12/16,Square,,72.90\n12/17,Rent,300.00,"
  expect statement.read(text, calendar).items.map(it => Int(it.amount)) == [7_290]
}

test "a deposit from a processor called Total isn't lost" {
  pasted = statement.read("Description,Date,Amount\nTOTAL MERCHANT SVC,12/16,72.90", calendar)
  expect pasted.items.size + pasted.problems.size == 1
}
