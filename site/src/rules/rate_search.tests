import ./fee { Fee }
import ./fixtures { book_of, card_fee, credit, id_of, on_file, sale, set_rate, two_rates }
import ./group { Group }
import ./matcher
import ./rates { OtherRate, RateChoice, RateId }
import ./records
import ./schedule

// One rate costs more than the usual one, and the other costs less on most sales.
const debit = OtherRate { id: RateId(2), name: "Debit", rate: 170, fixed: 33 }
const three_rates = Rates { usual: card_fee, others: [on_file, debit] }
const names: [Str] = ["usual", "Card on file", "Debit"]

// Few prices, so that several choices often fit.
type Price = Int where -1 <= it <= 5
type Which = Int where 0 <= it <= 2
data Visit { price: Price, paid_at: Which, is_set: Bool }

fn plain_net(visit: Visit, which: Int) -> Int {
  cents = visit.price * 2_000
  if cents <= 0 {
    cents
  } else {
    cents - cents * [260, 350, 170][which] / 10_000 - [15, 15, 33][which]
  }
}

// Every way to give each visit a rate, in which those that she set have hers.
fn assignments(visits: [Visit]) -> List<List<Int>> {
  var all: List<List<Int>> = [[]]
  for visit in visits {
    options: List<Int> = if visit.is_set {
      [visit.paid_at]
    } else if visit.price > 0 {
      [0, 1, 2]
    } else {
      [0]
    }

    all = all.flat_map(start => options.map(it => start + [it]))
  }

  all
}

fn indexes(size: Int) -> List<Int> { List.filled_by(size, it => it) }

fn rate_names(group: Group) -> List<Text> {
  group.payments.map(it => if group.terms.charge(it) is :other(name, _) { name } else { "usual" })
}

test "the rates that are found are those that trying every choice gives" (
  visits: [Visit; 6],
  is_off: Bool,
) {
  deposited = visits.sum(it => plain_net(it, it.paid_at)) + if is_off { 18 } else { 0 }
  if deposited <= 0 { return }
  takings = indexes(6).map(at => sale("{at}", 0, 9 + at, visits[at].price * 2_000))
  var book = book_of(takings, [credit(2, deposited)])
  choices = [RateChoice.usual, :other(on_file.id), :other(debit.id)]
  for at, visit in visits {
    if visit.is_set { set_rate(edit book, "{at}", choices[visit.paid_at]) }
  }

  var fits = List<(Int, List<Int>, List<Int>)>()
  for tried in assignments(visits) {
    chosen = indexes(6).filter(at => tried[at] != 0 and not visits[at].is_set)
    is_exact = indexes(6).sum(at => plain_net(visits[at], tried[at])) == deposited
    if is_exact and chosen.size <= 3 { fits.push((chosen.size, chosen, tried)) }
  }

  groups = group.all_in(matcher.suggest(book, schedule.usual, three_rates))
  if fits.min() is some((count, _, best)) {
    expect groups.map(it => (it.verdict, rate_names(it)))
      == [(:exact, best.map(it => Text(names[it])))]
    expect groups[0].terms.has_rival == (count > 0 and fits.size > 1)
  } else {
    for found in groups {
      expect found.terms.others.all(it => book.payments[it.payment].rate is not none)
    }
  }
}

test "three sales may be at another rate, but not four" {
  takings = indexes(5).map(at => sale("{at}", 0, 9 + at, 6_000))
  found = [3, 4].map(count => {
    book = book_of(takings, [credit(2, 5 * 5_829 - count * 54)])
    first = group.all_in(matcher.suggest(book, schedule.usual, two_rates))[0]
    (first.verdict, first.terms.others.size)
  })

  expect found == [(group.Verdict.exact, 3), (:short(216), 0)]
}

test "other rates share the usual fee's small print" {
  // 2.75% of $30 is 82.5 cents.
  keyed = OtherRate { ..on_file, rate: 275, fixed: 0 }
  current = Rates {
    usual: Fee { ..card_fee, rounding: :half_even, refunding: :fee_returned },
    others: [keyed],
  }

  var book = book_of([sale("Ana", 0, 9, 3_000), sale("Bo", 0, 9, -3_000)], [])
  for client in ["Ana", "Bo"] { set_rate(edit book, client, :other(keyed.id)) }
  expect ["Ana", "Bo"].map(it => current.on(book.payments[id_of(book, it)])) == [82, -82]
}

test "the earliest sales win, whichever rates they need" {
  // The first and last fit at the first rate, but the first two fit as well.
  sales: List<List<Cents>> = [[10, 20], [30, 99], [40, 99]]
  expect ways(sales, 50, 50).map(way => way.map(it => (it.sale, it.other)))
    == [[(0, 1), (1, 0)], [(0, 0), (2, 0)]]
}

test "a sale with a stated fee isn't tried at other rates" {
  stated = records.Taking { ..sale("Ana", 0, 9, 6_000), stated_fee: 171 }
  book = book_of([stated, sale("Bo", 0, 10, 6_000)], [credit(2, 2 * 5_829 - 54)])
  found = group.all_in(matcher.suggest(book, schedule.usual, two_rates))[0]
  expect found.terms.others.map(it => it.payment) == [id_of(book, "Bo")]
    and not found.terms.has_rival
}
