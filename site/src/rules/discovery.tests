import ./days
import ./fee { Fee }
import ./fixtures {
  all_rates, book_of, card_fee, credit, id_of, nth_deposit, one_rate, sale, set_rate,
}
import ./processor { busy_weeks, pay_on_time, pay_with_extras }
import ./records { Taking }
import ./terms { Guess, Terms }

fn discover(book: Book, fee: Fee) -> Trial? { best(try_all(Evidence(book, Rates { usual: fee }))) }

test "the schedule that's found pays every payment on its true day" (rhythm: Rhythm) {
  delay = each(0, 2, 5)
  truth = Schedule { cutoff: 15 * 60 + 30, delay, rhythm }
  takings = busy_weeks(delay, 4)
  credits = pay_on_time(takings, card_fee, truth)
  found = discover(book_of(takings, credits), card_fee) else panic("nothing was found")
  expect found.fits == credits.size
  expect takings.all(it => it.due(found.schedule) == it.due(truth))
}

test "the cutoff is known only to lie between two payments" {
  takings = [sale("Ana", 0, 16, 6_500), sale("Bo", 0, 18, 8_000), sale("Cy", 1, 10, 5_000)]
  trials = try_all(Evidence(book_of(takings, [credit(1, 6_316), credit(2, 12_632)]), one_rate))
  found = best(trials) else panic("nothing was found")
  expect found.schedule == Schedule { cutoff: 18 * 60, delay: 1, rhythm: :with_friday }
  expect cutoff_range(trials, found) == (16 * 60 + 15, 18 * 60)
}

test "the schedule shows through a wrong fee" {
  truth = Schedule { cutoff: 17 * 60, delay: 2, rhythm: :with_monday }
  takings = busy_weeks(each(0..20), 2)
  book = book_of(takings, pay_on_time(takings, card_fee, truth))
  found = discover(book, Fee { rate: 0, fixed: 0 }) else panic("nothing was found")
  expect takings.all(it => it.due(found.schedule) == it.due(truth))
}

test "batches that arrive on the same day may be separate deposits" {
  takings = [sale("Ana", 4, 10, 6_500), sale("Bo", 5, 10, 8_000)]
  expect discover(book_of(takings, [credit(7, 6_316), credit(7, 7_777)]), card_fee)?.fits == 2
}

test "nothing is found where nothing fits" {
  expect discover(Book(), card_fee) is none
  expect discover(book_of([sale("Ana", 0, 10, 6_500)], [credit(1, 90_000)]), card_fee) is none
}

test "the schedule explains every deposit, with cards on file and instant payouts among them" {
  set_time_limit(120s)
  truth = Schedule { cutoff: 16 * 60, delay: each(1, 2), rhythm: :with_monday }
  (takings, every_nth) = (busy_weeks(each(0..3), 3), each(1, 3, 100))
  credits = pay_with_extras(
    takings,
    card_fee,
    truth,
    day => day % every_nth == 0 and days.weekday(day) is 1..=4,
  )
  found =
    best(try_all(Evidence(book_of(takings, credits), all_rates))) else panic("nothing was found")
  expect found.fits == credits.size
  expect takings.all(it => it.due(found.schedule) == it.due(truth))
}

test "a stated fee and a rate that she set are allowed for, and neither is tried at other rates" {
  takings = [Taking { ..sale("Ana", 0, 10, 6_000), stated_fee: 900 }, sale("Bo", 0, 11, 8_000)]
  fits = [0, 72, -54].map(more => {
    var book = book_of(takings, [credit(3, 5_100 + 7_705 + more)])
    set_rate(edit book, "Bo", :other(all_rates.others[0].id))
    best(try_all(Evidence(book, all_rates)))?.fits else 0
  })

  expect fits == [1, 0, 0]
}

test "a confirmed instant payout is left out, even once she has no percentage for it" {
  takings = [sale("Ana", 0, 9, 6_000), sale("Bo", 0, 11, 8_000), sale("Cy", 0, 14, 12_000)]
  var book = book_of(takings, [credit(0, 13_368), credit(3, 11_673)])
  terms = Terms.of([], all_rates, Guess { is_instant: true })
  expect book.gather(nth_deposit(book, 0), [id_of(book, "Ana"), id_of(book, "Bo")], terms, true)
  found = discover(book, card_fee)
  expect found?.fits == 1 and found?.schedule.delay == 3 and Evidence(book, one_rate).size == 1
}
