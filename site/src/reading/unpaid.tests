import ./pastes { calendar, is_pointed_out, paid }
import ./takings

test "money that was paid isn't dropped for a word such as declined" {
  expect is_pointed_out("Dec 14\nAna 65 cash (card declined)")
  expect is_pointed_out("Date,Price,Amount Paid,Status\n12/14,65,30,No-show")
}

test "a bill that wasn't paid isn't income" {
  text = "Date,Price,Booking Status,Payment Status\n12/14,65,Completed,Unpaid"
  expect paid(text) == [] and takings.read(text, calendar).skipped == 1
}
