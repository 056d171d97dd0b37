// One week's paste often overlaps the last. These leave out what the book has already, a line for
// a line, so that two clients who really did pay the same both count.
import ./book { Book }
import ./money { Amount }
import ./records { Credit, Payment, Taking }

pub fn new_takings(book: Book, pasted: [Taking]) -> List<Taking> { unpaired(book, pasted).0 }

// A saved payment, and the amount of the pasted line that it accounts for.
data Known { payment: Payment, line: Amount? = none }

// What's only in the paste, and what's only in the book.
fn unpaired(book: Book, pasted: [Taking]) -> (List<Taking>, List<Taking>) {
  saved = book.payments.values().map(payment => Known { payment })
  var known = saved.group_by(it => identity(it.payment.taking)), fresh = List<Taking>()
  for taking in pasted {
    var tried = Set<Amount>()
    edit alike = known.get_or_insert(identity(taking), [])
    if not pair(edit alike, taking.amount, edit tried) { fresh.push(taking) }
  }

  (fresh, known.values().flatten().filter(it => it.line is none).map(it => it.payment.taking))
}

// A corrected payment is known by either amount, so an earlier line may have to move to another.
fn pair(edit alike: List<Known>, amount: Amount, edit tried: Set<Amount>) -> Bool {
  if tried.has(amount) { return false }
  tried.add(amount)
  if alike.find_where(it => it.line is none and it.fits(amount)) is some(at) {
    alike[at].line = amount
    return true
  }

  for at in 0..alike.size {
    earlier = copy alike[at].line else continue
    if alike[at].fits(amount) and pair(edit alike, earlier, edit tried) {
      alike[at].line = amount
      return true
    }
  }

  false
}

fn Known.fits(self, amount: Amount) -> Bool {
  amount == @payment.pasted_amount or amount == @payment.taking.amount
}

// Each new payment that may be a saved one with other figures, as when a tip was left off the
// first time, along with that saved one.
pub fn lookalikes(book: Book, pasted: [Taking]) -> List<(Taking, Taking)> {
  (fresh, saved) = unpaired(book, pasted)
  var by_visit = saved.group_by(it => visit(it)), found = List<(Taking, Taking)>()
  for taking in fresh {
    edit alike = by_visit.get_or_insert(visit(taking), [])
    at = alike.find_where(it => may_be_same(it, taking)) else continue
    found.push((taking, alike.remove(at)))
  }

  found
}

// One source may give no time, and another the time that she paid in place of the time booked.
fn may_be_same(a: Taking, b: Taking) -> Bool {
  a.minute is none or b.minute is none or a.minute == b.minute or a.amount == b.amount
}

fn visit(taking: Taking) -> (Int, Text, Bool) {
  (taking.day, taking.client.cut(' ').0.lower_ascii(), taking.amount < 0)
}

// The tender is left out, since she may have corrected that.
fn identity(taking: Taking) -> (Int, Int?, Text) {
  (taking.day, taking.minute, taking.client.lower_ascii())
}

// A bank words a line differently on its site and in its files, so the memo is ignored.
pub fn new_credits(book: Book, pasted: [Credit]) -> List<Credit> {
  var known = Map<(Int, Int), Int>(), fresh = List<Credit>()
  for _, deposit in book.deposits { known.increment((deposit.credit.day, deposit.credit.amount)) }
  for credit in pasted {
    edit unclaimed = known.get_or_insert((credit.day, credit.amount), 0)
    if unclaimed > 0 { unclaimed -= 1 } else { fresh.push(credit) }
  }

  fresh
}

pub fn add_new(edit book: Book, takings: [Taking], credits: [Credit]) {
  for taking in new_takings(book, takings) { book.add_payment(taking) }
  for credit in new_credits(book, credits) { book.add_deposit(credit) }
}
