import ./fee { Fee }
import ./fixtures { book_of, card_fee, credit, one_rate, sale }
import ./processor { busy_weeks, pay_on_time }

fn discover(book: Book, fee: Fee) -> Trial? { best(try_all(Evidence(book, Rates { usual: fee }))) }

test "the schedule that's found pays every payment on its true day" (rhythm: Rhythm) {
  delay = each(0, 2, 5)
  truth = Schedule { cutoff: 15 * 60 + 30, delay, rhythm }
  takings = busy_weeks(delay, 4)
  credits = pay_on_time(takings, card_fee, truth)
  found = discover(book_of(takings, credits), card_fee) else panic("nothing was found")
  expect found.fits == credits.size
  expect takings.all(it => it.due(found.schedule) == it.due(truth))
}

test "the cutoff is known only to lie between two payments" {
  takings = [sale("Ana", 0, 16, 6_500), sale("Bo", 0, 18, 8_000), sale("Cy", 1, 10, 5_000)]
  trials = try_all(Evidence(book_of(takings, [credit(1, 6_316), credit(2, 12_632)]), one_rate))
  found = best(trials) else panic("nothing was found")
  expect found.schedule == Schedule { cutoff: 18 * 60, delay: 1, rhythm: :with_friday }
  expect cutoff_range(trials, found) == (16 * 60 + 15, 18 * 60)
}

test "the schedule shows through a wrong fee" {
  truth = Schedule { cutoff: 17 * 60, delay: 2, rhythm: :with_monday }
  takings = busy_weeks(each(0..20), 2)
  book = book_of(takings, pay_on_time(takings, card_fee, truth))
  found = discover(book, Fee { rate: 0, fixed: 0 }) else panic("nothing was found")
  expect takings.all(it => it.due(found.schedule) == it.due(truth))
}

test "batches that arrive on the same day may be separate deposits" {
  takings = [sale("Ana", 4, 10, 6_500), sale("Bo", 5, 10, 8_000)]
  expect discover(book_of(takings, [credit(7, 6_316), credit(7, 7_777)]), card_fee)?.fits == 2
}

test "nothing is found where nothing fits" {
  expect discover(Book(), card_fee) is none
  expect discover(book_of([sale("Ana", 0, 10, 6_500)], [credit(1, 90_000)]), card_fee) is none
}
