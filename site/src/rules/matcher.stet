// Suggests a group for each open deposit. The search only proposes: the book refuses a group that
// breaks a rule, and group.stet alone says whether one is exact.
import ./book { Book }
import ./days { Day }
import ./fee { Rate }
import ./money { Cents }
import ./rate_search
import ./rates { Rates }
import ./records { Deposit, Payment }
import ./schedule { Schedule }
import ./tactics { Found, Loose, Tactic }
import ./terms { Guess, Terms }
import ./turns { Turns }

// A payment that's older than this is no longer looked for.
pub const longest_hold = 120

// How many open deposits are asked whether they need a late batch's payments. Asking them all is
// slow in a book where every deposit is late.
const max_rivals = 12

// Nothing is added, nothing that she pasted is altered, no group that she confirmed gains or loses
// a payment, and nothing is confirmed for her. Each suggestion is made with today's rates.
spec fn respects(draft: Book, book: Book, current: Rates) -> Bool {
  adds_no_payment = every id, _ in draft.payments { book.payments.has(id) }
  adds_no_deposit = every id, _ in draft.deposits { book.deposits.has(id) }

  keeps_payments = every id, payment in book.payments {
    draft.payments.get(id) is some(now)
      and now.taking == payment.taking
      and now.pasted_amount == payment.pasted_amount
      and now.pasted_when == payment.pasted_when
      and now.rate == payment.rate
      and (now.deposit == payment.deposit
        or (payment.deposit is none
          and now.deposit is some(joined)
          and draft.deposits.has(joined)
          and draft.deposits[joined].status is :suggested(_)))
  }

  keeps_deposits = every id, deposit in book.deposits {
    draft.deposits.get(id) is some(now)
      and now.credit == deposit.credit
      and (now.status == deposit.status
        or (deposit.status == :open
          and now.status is :suggested(terms)
          and terms.are_from(current)))
  }

  adds_no_payment and adds_no_deposit and keeps_payments and keeps_deposits
}

// Returns the book with the suggestions added.
pub fn suggest(book: Book, by: Schedule, current: Rates) -> Book {
  claim respects(result, book, current)

  var draft = copy book
  var loose =
    book.card_payments().filter(it => it.deposit is none).map(it => loosen(it, by, current))
  waiting = book.deposits_by_day().filter(it => it.status == :open)
  var to_come = Turns(waiting, current.instant is not none)
  while to_come.next() is some((tactic, id)) {
    invariant respects(draft, book, current)

    if draft.deposits[id].status != :open { continue }
    deposit = book.deposits[id]
    Found { payments, guess } =
      offer(tactic, deposit, current.instant, loose, waiting, draft) else continue
    members = payments.map(it => it.id)
    terms = Terms.of(members.map(it => book.payments[it]), current, guess)
    if not draft.gather(id, members, terms, false) { continue }
    loose.retain(it => not members.has(it.id))
    if guess.is_instant {
      to_come.follow_instant(deposit.credit.day, payments[payments.size - 1].due, waiting)
    }
  }

  draft
}

// The group that a tactic finds for a deposit, unless it has to give way.
fn offer(
  tactic: Tactic,
  deposit: Deposit,
  instant: Rate?,
  loose: [Loose],
  waiting: [Deposit],
  draft: Book,
) -> Found? {
  (day, amount) = (deposit.credit.day, deposit.credit.amount)
  pool = in_reach(loose, day)
  found = try tactic.find(pool, day, amount, instant)
  is_passed_over = match turns.gives_way(tactic) {
    :to_nothing => false
    :to_own_group => ordinary_exact(pool, day, amount) is not none
    :to_any_deposit => ordinary_exact(pool, day, amount) is not none
      or is_needed(found.payments, loose, waiting, draft)
  }

  if is_passed_over { none } else { found }
}

// The group that a deposit would get from the ordinary tactics alone, if that's exact.
fn ordinary_exact(pool: [Loose], day: Day, amount: Cents) -> List<Loose>? {
  for tactic in turns.ordinary {
    found = tactic.find(pool, day, amount, none) else continue
    return if found.is_exact(amount) { found.payments } else { none }
  }

  none
}

// The terms for payments that she has picked by hand. They're tried at other rates as a batch is.
pub fn terms_for(
  picked: [Payment],
  deposit: Deposit,
  by: Schedule,
  current: Rates,
  is_instant: Bool,
) -> Terms {
  claim result.are_from(current)

  group = picked.sorted_by(it => it.order()).map(it => loosen(it, by, current))
  instant = if is_instant { current.instant } else { none }
  found = tactics.at_any_rates([group], deposit.credit.amount, instant)
  Terms.of(picked, current, found?.guess else Guess { is_instant })
}

fn loosen(payment: Payment, by: Schedule, current: Rates) -> Loose {
  taking = payment.taking
  (batch, due) = (taking.batch_day(by), taking.due(by))
  extras = rate_search.extras(payment, current)
  Loose { id: payment.id, day: taking.day, batch, due, net: current.net(payment), extras }
}

// Whether an open deposit would be exact with any of these payments, and has no others of the same
// amounts to put in their place.
fn is_needed(payments: [Loose], loose: [Loose], waiting: [Deposit], draft: Book) -> Bool {
  first = payments.first() else return false
  later = waiting[waiting.partition_point(it => it.credit.day < first.day)..]
  later.filter(it => draft.deposits[it.id].status == :open).first_items(max_rivals).any(deposit => {
    (day, amount) = (deposit.credit.day, deposit.credit.amount)
    pool = in_reach(loose, day)
    own = ordinary_exact(pool, day, amount) else return false
    if not own.any(it => payments.has(it)) { return false }
    rest = pool.filter(it => not payments.has(it))
    instead = ordinary_exact(rest, day, amount) else return true
    instead.map(it => it.net).sorted() != own.map(it => it.net).sorted()
  })
}

// The payments that may be behind a deposit of some day.
fn in_reach(loose: [Loose], day: Day) -> [Loose] {
  start = loose.partition_point(it => it.day < day - longest_hold)
  loose[start..loose.partition_point(it => it.day <= day)]
}
