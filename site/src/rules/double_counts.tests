import ./book { Book }
import ./fixtures { all_rates, book_of, confirm, credit, id_of, nth_deposit, one_rate, sale }
import ./records { Taking }
import ./terms { Guess, Terms }

// These are due on Wednesday, and are worth $189.48.
const three = [sale("Ana", 0, 9, 6_500), sale("Bo", 0, 11, 8_000), sale("Cy", 0, 13, 5_000)]

fn confirmed(others: [Taking], deposited: Int) -> Book {
  var book = book_of(three.list() + others, [credit(2, deposited)])
  expect confirm(edit book, 0, ["Ana", "Bo", "Cy"])
  book
}

// Who is named, and then any twins.
fn named(book: Book, current: Rates = one_rate) -> Text {
  outstanding = book.card_payments().filter(it => it.deposit is none)
  found = find(group.all_in(book)[0], outstanding, schedule.usual, current) else return ""
  (found.payments.map(it => it.taking.client) + found.twins.map(it => "({it.taking.client})")).join(
    " "
  )
}

test "a payment of any age counts, up to the deposit's own day, and just to the cent" {
  expect named(confirmed([sale("Di", each(-400, 0, 2), 9, 3_000)], 18_948 + 2_907)) == "Di"
  expect named(confirmed([sale("Di", 3, 9, 3_000)], 18_948 + 2_907)) == ""
  expect named(confirmed([sale("Di", 0, 9, 3_000)], 18_948 + each(0, 2_906, 2 * 2_907))) == ""
}

test "the one that was due then is named first, and any of the same amount after it" {
  others = [sale("Di", 0, 9, 3_000), sale("Ed", 1, 9, 3_000), sale("Flo", 1, 10, 4_000)]
  expect named(confirmed(others, 18_948 + 2_907)) == "Di (Ed)"
  expect named(confirmed(others, 18_948 + 2 * 2_907)) == "Di Ed"
  expect named(confirmed(others, 18_948 + 2 * 2_907 + 3_881)) == ""
}

test "a stated fee, another rate and a fee that has changed since are allowed for" {
  (old_one, due_then) = (sale("Di", -30, 9, 6_000), sale("Di", 0, 15, 6_000))
  expect named(confirmed([Taking { ..old_one, stated_fee: 300 }], 18_948 + 5_700)) == "Di"
  expect named(confirmed([old_one], 18_948 + 5_829 - 54), current: all_rates) == "Di"
  expect named(confirmed([old_one], 18_948 + 5_829 - 54)) == ""

  // Here it's Bo who paid the other rate.
  expect named(confirmed([due_then], 18_948 + 5_829 - 72), current: all_rates) == "Di"

  dearer = Rates { usual: fee.Fee { rate: 260, fixed: 25 } }
  expect named(confirmed([old_one], 18_948 + 5_829), current: dearer) == "Di"
  expect named(confirmed([due_then], 18_948 + 5_829 - 40), current: dearer) == "Di"
}

// With so few amounts, they often explain a difference, alone or in pairs.
type Tens = Int where -2 <= it <= 4 and it != 0
type Offset = Int where -3 <= it <= 3

test "there's a warning just when trying every one or two finds some, and it names such" (
  drawn: List<(Tens, Offset)>,
  truth: (Tens, Tens?),
  is_instant: Bool,
) {
  others = List.filled_by(min(drawn.size, 6), at => {
    sale("Client {at}", drawn[at].1, 9, drawn[at].0 * 1_000)
  })

  terms = Terms.of([], all_rates, Guess { is_instant })
  net = 18_948 + [truth.0, truth.1 else 0].sum(it => all_rates.usual.net(it * 1_000))
  var book = book_of(three.list() + others, [credit(2, net - fee.instant_fee(terms.instant, net))])
  expect book.gather(nth_deposit(book, 0), three.map(it => id_of(book, it.client)), terms, true)

  made = group.all_in(book)[0]
  outstanding = book.card_payments().filter(it => it.deposit is none)
  var fitting = List<List<Payment>>()
  for at, first in outstanding {
    for few in [[first].list()].list() + outstanding[at + 1..].map(it => [first, it].list()) {
      is_exact = Group.of(made.deposit, made.payments + few, terms).verdict == :exact
      if is_exact and few.all(it => it.taking.day <= made.deposit.credit.day) { fitting.push(few) }
    }
  }

  found = find(made, outstanding, schedule.usual, Rates { ..all_rates, others: [] })
  expect if found is some(it) { fitting.has(it.payments) } else { fitting.is_empty() }
}
