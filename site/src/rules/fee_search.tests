import ./days
import ./fixtures { all_rates, book_of, card_fee, credit, one_rate, sale }
import ./processor { busy_weeks, pay_on_time, pay_with_extras }
import ./records { Taking }

fn book_under(fee: Fee) -> Book {
  takings = busy_weeks(3, 3) + [sale("Refunded", 8, 11, -6_500)]
  book_of(takings, pay_on_time(takings, fee, schedule.usual))
}

test "the small print is recovered" (rounding: Rounding, refunding: Refunding) {
  truth = Fee { rate: 275, fixed: 10, rounding, refunding }
  expect with_small_print(book_under(truth), schedule.usual, Rates {
    usual: Fee { rate: 275, fixed: 10 },
  }).usual == truth
}

test "a wrong fee gets a hint with the right one" {
  truth = each(card_fee, Fee { rate: 169, fixed: 0 }, Fee { rate: 290, fixed: 30 })
  hint =
    better_fee(book_under(truth), schedule.usual, Rates { usual: Fee { rate: 260, fixed: 10 } })
  expect hint == Hint { fee: truth, exact: 15 }
}

test "the right fee gets no hint" {
  expect better_fee(book_under(card_fee), schedule.usual, one_rate) is none
}

test "the small print is recovered from a batch with a card on file, or from an instant payout" {
  // With the fee returned, Ana's sale and refund bring $58.44. Bo's card on file brings $77.05.
  takings = [sale("Ana", 0, 9, 12_000), sale("Ana", 0, 10, -6_000), sale("Bo", 0, 11, 8_000)]
  book = book_of(takings, [each(credit(2, 5_844 + 7_705), credit(0, 5_742))])
  expect with_small_print(book, schedule.usual, all_rates).usual.refunding == :fee_returned
}

test "cards on file and instant payouts aren't mistaken for a wrong fee" {
  (takings, every_nth) = (busy_weeks(each(0..4), 3), each(1, 100))
  credits = pay_with_extras(
    takings,
    card_fee,
    schedule.usual,
    day => day % every_nth == 0 and days.weekday(day) < 5,
  )
  book = book_of(takings, credits)
  expect with_small_print(book, schedule.usual, all_rates) == all_rates
  expect better_fee(matcher.suggest(book, schedule.usual, all_rates), schedule.usual, all_rates)
    is none
}

test "a usual fee that she left blank is worked out among stated ones" {
  // The first sale of each day has a stated fee, and so has every sale of the first week.
  plain = busy_weeks(3, 3)
  takings = List.filled_by(plain.size, at => {
    is_stated = plain[at].day < fixtures.monday + 7 or plain[at - 1].day != plain[at].day
    Taking {
      ..plain[at],
      stated_fee: if is_stated { card_fee.on(plain[at].amount) + 40 } else { none },
    }
  })

  credits = pay_on_time(plain, card_fee, schedule.usual).map(paid => {
    stated = takings.count(it => it.stated_fee is not none and it.due(schedule.usual) == paid.day)
    records.Credit { ..paid, amount: paid.amount - 40 * stated }
  })

  blank = Rates { usual: Fee { rate: 0, fixed: 0 } }
  expect better_fee(book_of(takings, credits), schedule.usual, blank)
    == Hint { fee: card_fee, exact: 10 }
}
