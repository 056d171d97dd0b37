// One week's paste often overlaps the last. These leave out what the book has already, a line for
// a line, so that two clients who really did pay the same both count.
import ./book { Book }
import ./money { Amount }
import ./records { Credit, Payment, PaymentId, Taking, When }

pub fn new_takings(book: Book, pasted: [Taking]) -> List<Taking> { unpaired(book, pasted).0 }

// What a line is known by. The tender is left out, since she may have corrected that.
data Identity { when: When, client: Text, amount: Amount }

fn identity(taking: Taking) -> Identity {
  Identity { when: taking.when(), client: taking.client.lower_ascii(), amount: taking.amount }
}

// The saved payments that each line could be.
type Candidates = Map<Identity, List<PaymentId>>

// What's only in the paste, and what's only in the book.
fn unpaired(book: Book, pasted: [Taking]) -> (List<Taking>, List<Payment>) {
  saved = book.payments.values()
  var candidates = Candidates(), paired = Map<PaymentId, Identity>()

  // Lines as first pasted have the first turn, so that it's never one of those that's added again.
  for payment in saved { know(edit candidates, payment, payment.when_as_pasted()) }
  rest = left_over(pasted, candidates, edit paired)
  for payment in saved {
    when = payment.taking.when()
    if when != payment.when_as_pasted() { know(edit candidates, payment, when) }
  }

  fresh = left_over(rest, candidates, edit paired)
  (fresh, saved.filter(it => not paired.has(it.id)))
}

// A corrected payment is known by either amount.
fn know(edit candidates: Candidates, payment: Payment, when: When) {
  line = identity(payment.taking.at(when))
  candidates.get_or_insert(line, []).push(payment.id)
  if payment.pasted_amount != line.amount {
    candidates.get_or_insert(Identity { ..line, amount: payment.pasted_amount }, [])
      .push(payment.id)
  }
}

// Pairs as many lines as it can with saved payments, and returns the rest.
fn left_over(
  lines: [Taking],
  candidates: Candidates,
  edit paired: Map<PaymentId, Identity>,
) -> List<Taking> {
  var rest = List<Taking>()
  for taking in lines {
    var tried = Set<Identity>()
    if not pair(identity(taking), candidates, edit paired, edit tried) { rest.push(taking) }
  }

  rest
}

// A corrected payment fits several lines, so an earlier line may have to move to another.
fn pair(
  line: Identity,
  candidates: Candidates,
  edit paired: Map<PaymentId, Identity>,
  edit tried: Set<Identity>,
) -> Bool {
  if tried.has(line) { return false }
  alike = candidates.get(line) else return false
  tried.add(line)
  if alike.first_where(it => not paired.has(it)) is some(id) {
    paired[id] = line
    return true
  }

  for id in alike {
    if pair(copy paired[id], candidates, edit paired, edit tried) {
      paired[id] = line
      return true
    }
  }

  false
}

// Each new payment that may be a saved one with other figures, as when a tip was left off the
// first time, along with that saved one.
pub fn lookalikes(book: Book, pasted: [Taking]) -> List<(Taking, Taking)> {
  (fresh, saved) = unpaired(book, pasted)
  versions = saved.flat_map(it => [(it.id, it.taking), (it.id, it.taking.at(it.when_as_pasted()))])
  by_visit = versions.group_by(it => visit(it.1))
  var named = Set<PaymentId>(), found = List<(Taking, Taking)>()
  for taking in fresh {
    alike = by_visit.get(visit(taking)) else continue
    (id, _) =
      alike.first_where(it => not named.has(it.0) and may_be_same(it.1, taking)) else continue
    named.add(id)
    found.push((taking, book.payments[id].taking))
  }

  found
}

// One source may give no time, and another the time that she paid in place of the time booked.
fn may_be_same(a: Taking, b: Taking) -> Bool {
  a.minute is none or b.minute is none or a.minute == b.minute or a.amount == b.amount
}

fn visit(taking: Taking) -> (Int, Text, Bool) {
  (taking.day, taking.client.cut(' ').0.lower_ascii(), taking.amount < 0)
}

// A bank words a line differently on its site and in its files, so the memo is ignored.
pub fn new_credits(book: Book, pasted: [Credit]) -> List<Credit> {
  var known = Map<(Int, Int), Int>(), fresh = List<Credit>()
  for _, deposit in book.deposits { known.increment((deposit.credit.day, deposit.credit.amount)) }
  for credit in pasted {
    edit unclaimed = known.get_or_insert((credit.day, credit.amount), 0)
    if unclaimed > 0 { unclaimed -= 1 } else { fresh.push(credit) }
  }

  fresh
}

pub fn add_new(edit book: Book, takings: [Taking], credits: [Credit]) {
  for taking in new_takings(book, takings) { book.add_payment(taking) }
  for credit in new_credits(book, credits) { book.add_deposit(credit) }
}
