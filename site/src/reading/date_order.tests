import ./statement
import ./takings

fn order_in(text: Str) -> Order {
  expect takings.order_in(text) == statement.order_in(text)
  takings.order_in(text)
}

test "one date that can only be read one way settles the order" {
  top = each("", "Date,Amount\n")
  expect order_in("{top}3/4/26 a\n14/4/26,b") == :day_first
  expect order_in("{top}3/4/26\n4/14/26") == :month_first
  expect order_in("{top}3/4/26\n5/4/26") == :unclear
  expect order_in("{top}2026-03-04\n4/4/26 3.04") == :irrelevant
}

test "a line's own date may be dressed up, or come after its name" {
  expect order_in(each("**Sat 13/2**", "(13/2): Ana 60", "Ana 1/2 60\nBo 13/2 80")) == :day_first
  expect order_in("Feb 1 Ana 60\nBo 2/13 80") == :month_first
  expect order_in("Ana 1/2 toner 9/16 60") == :unclear
}

test "a date that's spelled out leaves nothing to settle" {
  expect order_in(each("Feb 16 24/7 Fitness 30", "2027-02-16T09:00 9/16 60")) == :irrelevant
  expect takings.order_in("Feb 16\nAna toner 9/16 60") == :irrelevant
}

test "a date further along is the line's own above a heading, and anywhere in a statement" {
  expect order_in("Ana 3/2 60\nFeb 16\nBo 80") == :unclear
  expect statement.order_in("Feb 16 2027\nSquare 3/2 60") == :unclear
}

test "it's the visit's date that settles it, and not the booking's" {
  name = each("Appointment Date", "Appointment", "Paid on")
  expect takings.order_in("Date Booked,{name},Price\n1/13,13/2 Sat,60") == :day_first
  expect takings.order_in("Date Booked,Appointment,Price\n1/2,Toner 9/16,60") == :unclear
}
