import ./reading/dates { Calendar }
import ./reading/statement as bank
import ./reading/takings
import ./rules/book { Book }
import ./rules/discovery { Evidence }
import ./rules/group
import ./rules/matcher
import ./rules/rates { Rates }
import ./rules/repeats

test "on any day of the week, the example's schedule and incidents are found" {
  today = each(20_822..20_829)
  (example, calendar) = (until(today), Calendar { is_month_first: true, today })
  var book = Book()
  credits = bank.read(example.statement, calendar).items
  repeats.add_new(edit book, takings.read(example.takings, calendar).items, credits)
  expect discovery.best(discovery.try_all(Evidence(book, Rates { usual: card_fee })))?.schedule
    == payouts

  draft = matcher.suggest(book, payouts, Rates { usual: card_fee })
  expect group.all_in(draft).map(it => it.verdict).filter(it => it != :exact)
    == [group.Verdict.over(974)]
  unexplained = draft.deposits_by_day().filter(it => it.status == :open)
  expect unexplained.map(it => it.credit.memo) == ["TRANSFER FROM SAVINGS"]
  expect draft.card_payments().count(it => it.deposit is none and it.taking.due(payouts) <= today)
    == 1
}
