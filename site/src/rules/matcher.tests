import ./fixtures {
  all_rates, book_of, card_fee, confirm, credit, grouping, monday, one_rate, sale, two_rates,
}
import ./group
import ./processor { busy_weeks, pay_on_time, pay_out, pay_with_extras }
import ./records { Credit, Taking }

const next_day = Schedule { cutoff: 17 * 60, delay: 1, rhythm: :with_friday }

// Monday's batch is worth $189.48, and Tuesday's $160.41.
fn two_days() -> List<Taking> {
  [
    sale("Ana", 0, 9, 6_500),
    sale("Bo", 0, 11, 8_000),
    sale("Cy", 0, 13, 5_000),
    sale("Di", 0, 18, 12_000),
    sale("Ed", 1, 10, 4_500),
  ]
}

// The clients behind each deposit, as in "Ana Bo+ | Cy*". A sale at another rate has +, an instant
// payout has *, and a group that isn't exact has ?.
fn matched(takings: [Taking], credits: [Credit], at: Rates = one_rate) -> Text {
  draft = suggest(book_of(takings, credits), next_day, at)
  groups = draft.deposits_by_day().map(deposit => {
    found = group.behind(draft, deposit) else return ""
    names = found.payments.map(it => {
      "{it.taking.client}{mark("+", found.terms.charge(it) is :other(_, _))}"
    })

    "{names.join(" ")}{mark("*", found.is_instant())}{mark("?", found.verdict != :exact)}"
  })

  groups.join(" | ")
}

fn mark(sign: Str, is_shown: Bool) -> Str {
  if is_shown { sign } else { "" }
}

test "a payment after the cutoff goes with the next day's" {
  expect matched(two_days(), [credit(1, 18_948), credit(2, 16_041)]) == "Ana Bo Cy | Di Ed"
}

test "batches may come late, or together" {
  expect matched(two_days(), [credit(2, 18_948), credit(3, 16_041)]) == "Ana Bo Cy | Di Ed"
  expect matched(two_days(), [credit(2, 34_989)]) == "Ana Bo Cy Di Ed"
}

test "cash that was marked as card is left out" {
  expect matched(two_days(), [credit(1, 11_171), credit(2, 16_041)]) == "Ana Cy | Di Ed"
}

test "a held-back payment is found in a later deposit, or in one of its own" {
  expect matched(two_days(), [credit(1, 11_171), credit(2, 23_818)]) == "Ana Cy | Bo Di Ed"
  alone = [credit(1, 11_171), credit(2, 16_041), credit(40, 7_777)]
  expect matched(two_days(), alone) == "Ana Cy | Di Ed | Bo"
}

test "two payments may be held back and released together" {
  takings =
    two_days() + [sale("Flo", 0, 8, 3_000), sale("Gus", 0, 12, 3_700), sale("Hal", 21, 9, 3_000)]
  credits = [credit(1, 14_078), credit(2, 16_041), credit(22, 14_273)]
  expect matched(takings, credits) == "Flo Ana Cy | Di Ed | Bo Gus Hal"
}

test "one payment may be released as another is held back" {
  takings = two_days() + [sale("Flo", 1, 9, 30_000), sale("Gus", 1, 8, 3_000)]
  expect matched(takings, [credit(1, 11_171), credit(2, 26_725)]) == "Ana Cy | Bo Di Gus Ed"
}

test "a refund that's larger than its day's sales comes out of the next deposit" {
  takings = [sale("Ana", 0, 9, -6_500), sale("Bo", 1, 9, 12_000)]
  expect matched(takings, [credit(2, 5_173)]) == "Ana Bo"
}

test "a deposit that's a little off gets its batch, and a stranger gets nothing" {
  expect matched(two_days(), [credit(1, 19_922), credit(2, 50_000)]) == "Ana Bo Cy? | "
}

test "a batch that's a cent off isn't passed over for a lucky sum" {
  takings = two_days()[..3].list() + [sale("Di", 0, 18, 6_499)]
  expect matched(takings, [credit(1, 18_947)]) == "Ana Bo Cy?"
}

test "a payout that she asked for at once is a run that ends on its own day" {
  expect matched(two_days(), [credit(0, 14_093)]) == "Ana Bo"
}

test "a sum that fits isn't taken from a later day" {
  expect matched([sale("Ana", 3, 9, 6_500)], [credit(2, 6_316)]) == ""
}

test "a confirmed group is left as it is, even where another would fit better" {
  var book = book_of(two_days(), [credit(1, 18_948), credit(2, 16_041)])
  expect confirm(edit book, 1, ["Ana"])
  expect grouping(suggest(book, next_day, one_rate)) == " | Ana"
}

fn count_exact(book: Book) -> Int {
  book.deposits_by_day().count(it => group.behind(book, it)?.verdict == :exact)
}

test "a month with cash marked as card, a hold and a holiday is explained in full" {
  takings = busy_weeks(each(0..40), 4)
  (cash, held) = (takings[12], takings[41])
  credits = pay_out(takings, card_fee, taking => {
    if taking == cash { return none }
    due = if taking == held { monday + 23 } else { taking.due(next_day) }
    if due == monday + 17 { due + 1 } else { due }
  })

  draft = suggest(book_of(takings, credits), next_day, one_rate)
  expect count_exact(draft) == credits.size
  left_over = draft.card_payments().filter(it => it.deposit is none)
  expect left_over.map(it => it.taking.amount) == [cash.amount]
}

test "runs are found from the order of the paste where there are no times" {
  takings = busy_weeks(each(0..20), 3)
  credits = pay_on_time(takings, card_fee, next_day)
  book = book_of(takings.map(it => Taking { ..it, minute: none }), credits)
  expect count_exact(suggest(book, Schedule { ..schedule.usual, delay: 1 }, one_rate))
    == credits.size
}

type Nearby = Int where 0 <= it <= 9
type Price = Int where -3 <= it <= 8

// The few prices make many sums fit by luck, which is when the search is likeliest to overreach.
test "whatever is pasted, no deposit has a later payment, and exact means to the cent" (
  sales: List<(Nearby, Nearby, Price)>,
  sums: List<(Nearby, Nearby)>,
  by: Schedule,
) {
  takings = sales.map(((day, hour, price)) => sale("", day, hour + 10, price * 1_000))
  credits = sums.map(((day, size)) => credit(day, (size + 1) * 980))
  draft = suggest(book_of(takings, credits), by, Rates { usual: fee.Fee { rate: 200, fixed: 0 } })
  for deposit in draft.deposits_by_day() {
    found = group.behind(draft, deposit) else continue
    expect found.payments.all(it => it.taking.day <= deposit.credit.day)
    amounts = found.payments.map(it => Int(it.taking.amount))
    net = amounts.sum(it => if it > 0 { it * 98 / 100 } else { it })
    expect (found.verdict == :exact) == (net == deposit.credit.amount)
  }
}

test "an instant payout starts at the first payment that's due on its day, or due later" {
  expect matched(two_days(), [credit(1, 13_846), credit(1, 4_855)], at: all_rates) == "Ana Bo* | Cy"
  expect matched(two_days(), [credit(1, 11_469), credit(2, 4_368)], at: all_rates) == "Di* | Ed"
  expect matched(two_days(), [credit(0, 7_641)], at: all_rates) == ""
}

test "two instant payouts on one day are found in either order, and the rest at another rate" {
  (first, second, rest) = (credit(0, 6_205), credit(0, 7_641), credit(1, 4_810))
  expect matched(two_days(), [first, second, rest], at: all_rates) == "Ana* | Bo* | Cy+"
  expect matched(two_days(), [second, first, rest], at: all_rates) == "Bo* | Ana* | Cy+"
}

test "a deposit that's otherwise exact isn't taken to be instant" {
  // Bo's payment brings $62.05, and so would Ana's if it were paid at once.
  expect matched(
    [sale("Ana", 0, 9, 6_500), sale("Bo", 0, 11, 6_386)],
    [credit(1, 6_205)],
    at: all_rates,
  ) == "Bo"
}

test "what's left of a batch isn't found by luck among an instant payout's payments" {
  takings = [sale("Ana", 0, 9, 6_500), sale("Bo", 0, 11, 8_000), sale("Cy", 0, 13, 6_500)]
  expect matched(takings, [credit(0, 13_846), credit(1, 6_316)], at: all_rates) == "Ana Bo* | Cy"
}

test "a month with cards on file and instant payouts is explained in full" {
  takings = busy_weeks(each(0..12), 4)
  (by, every_nth) = (Schedule { ..next_day, delay: each(1, 2) }, each(1, 3, 100))
  credits =
    pay_with_extras(takings, card_fee, by, day => day % every_nth == 0 and days.weekday(day) < 5)
  draft = suggest(book_of(takings, credits), by, all_rates)
  expect count_exact(draft) == credits.size
    and draft.card_payments().all(it => it.deposit is not none)
  expect group.all_in(draft).all(it => it.is_instant() == (it.deposit.credit.memo == "instant"))
}

test "whatever is pasted, the page chooses another rate or an instant fee only if that's exact" (
  sales: List<(Nearby, Nearby, Price)>,
  sums: List<(Nearby, Nearby, Nearby, Bool)>,
  by: Schedule,
) {
  takings = sales.map(((day, hour, price)) => sale("", day, hour + 10, price * 1_000))
  credits = sums.map(((day, size, on_file, is_instant)) => {
    net = (size + 1) * 980 - on_file * 10
    credit(day, if is_instant { net * 9 / 10 } else { net })
  })

  other = rates.OtherRate { ..fixtures.on_file, rate: 300, fixed: 0 }
  current = Rates { usual: fee.Fee { rate: 200, fixed: 0 }, others: [other], instant: 1_000 }
  for found in group.all_in(suggest(book_of(takings, credits), by, current)) {
    expect found.terms.others.size <= 3
    if found.is_instant() or not found.terms.others.is_empty() { expect found.verdict == :exact }
  }
}

// Card on file costs Ana $0.59 more, Bo $0.72, Cy $0.45 and Di $1.08.
test "batches that came late or together are tried at other rates" {
  current = each(two_rates, all_rates)
  expect matched(two_days(), [credit(2, 18_876), credit(3, 15_933)], at: current)
    == "Ana Bo+ Cy | Di+ Ed"
  expect matched(two_days(), [credit(each(1, 2), 34_809)], at: current) == "Ana Bo+ Cy Di+ Ed"
  expect matched(two_days(), [credit(each(8, 15), 18_876)], at: current) == "Ana Bo+ Cy"
}

test "a fourth sale, a missing payment or a batch that's early or long overdue isn't" {
  takings = two_days()[..4].list()
  expect matched(takings, [credit(3, 30_621 - 59 - 72 - 45)], at: two_rates) == "Ana+ Bo+ Cy+ Di"
  expect matched(takings, [credit(3, 30_621 - 59 - 72 - 45 - 108)], at: two_rates) == ""
  expect matched(takings, [credit(3, 14_093 - 72), credit(9, 4_855)], at: two_rates) == " | Cy"
  expect matched(takings, [credit(each(0, 16), 18_876)], at: two_rates) == ""
}

test "a late batch at other rates comes before a group that's a little off, but not an exact one" {
  monday_only = two_days()[..3].list()

  // The first brings $188.76, which is also what Monday's batch brings with Bo at Card on file.
  (flo, nearly) = (sale("Flo", 1, 9, 19_395), sale("Flo", 1, 9, each(19_396, 19_500)))
  expect matched(monday_only + [nearly], [credit(2, 18_876)], at: two_rates) == "Ana Bo+ Cy"
  expect matched(monday_only + [flo, sale("Gus", 1, 10, 3_000)], [credit(2, 18_876)], at: two_rates)
    == "Flo"
}

test "a late batch at other rates doesn't take what another deposit needs to be exact" {
  monday_only = two_days()[..3].list()
  expect matched(monday_only, [credit(1, 14_093), credit(2, 18_876)], at: two_rates) == "Ana Bo | "

  // A sum that happens to fit is no stand-in for them.
  lucky = sale("Flo", -14, 9, 14_485)
  expect matched([lucky] + monday_only, [credit(1, 14_093), credit(2, 18_876)], at: two_rates)
    == "Ana Bo | "

  // The last deposit fits Cy's payment, but fits one that was held back as well.
  held = sale("Flo", -14, 9, 5_000)
  expect matched([held] + monday_only, [credit(2, 18_876), credit(20, 4_855)], at: two_rates)
    == "Ana Bo+ Cy | Flo"
}

test "a month with cards on file and a bank holiday is explained in full" {
  takings = busy_weeks(each(0..20), 4)
  (holiday, is_all_late) = (monday + 15, each(false, true))
  var sums = Map<Int, Int>()
  for paid in pay_with_extras(takings, card_fee, next_day, _ => false) {
    is_late = paid.day == holiday or (is_all_late and holiday < paid.day < holiday + 3)
    sums.get_or_insert(if is_late { paid.day + 1 } else { paid.day }, 0) += paid.amount
  }

  credits = sums.map((day, amount) => Credit { day, amount, memo: "" })
  draft = suggest(book_of(takings, credits), next_day, two_rates)
  expect count_exact(draft) == credits.size
    and draft.card_payments().all(it => it.deposit is not none)
}

test "weekly payouts aren't both split to make a sum at other rates" {
  weekly = Schedule { ..next_day, rhythm: :fridays }
  takings =
    [0, 1, 7, 8].map(day => sale("{day}", day, 9, [5_000, 8_000][day % 7] + day / 7 * 4_000))

  // The sale of day 1 brings $77.05 at Card on file. The others bring $48.55, $87.51 and $116.73.
  (amount, clients) = each((7_705 + 8_751, ""), (7_705 + 8_751 + 11_673, "1 7 8"))
  draft = suggest(book_of(takings, [credit(14, amount)]), weekly, two_rates)
  expect grouping(draft) == clients
}
