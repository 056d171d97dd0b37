import ./fixtures { book_of, card_fee, sale }
import ./processor { busy_weeks, pay_on_time }

fn book_under(fee: Fee) -> Book {
  takings = busy_weeks(3, 3) + [sale("Refunded", 8, 11, -6_500)]
  book_of(takings, pay_on_time(takings, fee, schedule.usual))
}

test "the small print is recovered" (rounding: Rounding, refunding: Refunding) {
  truth = Fee { rate: 275, fixed: 10, rounding, refunding }
  expect with_small_print(book_under(truth), schedule.usual, Fee { rate: 275, fixed: 10 }) == truth
}

test "a wrong fee gets a hint with the right one" {
  truth = each(card_fee, Fee { rate: 169, fixed: 0 }, Fee { rate: 290, fixed: 30 })
  hint = better_fee(book_under(truth), schedule.usual, Fee { rate: 260, fixed: 10 })
  expect hint == Hint { fee: truth, exact: 15 }
}

test "the right fee gets no hint" {
  expect better_fee(book_under(card_fee), schedule.usual, card_fee) is none
}
