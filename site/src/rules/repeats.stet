// One week's paste often overlaps the last. These leave out what the book has already, a line for
// a line, so that two clients who really did pay the same both count.
import ./book { Book }
import ./records { Credit, Taking }

pub fn new_takings(book: Book, pasted: [Taking]) -> List<Taking> { unpaired(book, pasted).0 }

// What's only in the paste, and what's only in the book.
fn unpaired(book: Book, pasted: [Taking]) -> (List<Taking>, List<Taking>) {
  var known = book.payments.values().group_by(it => identity(it.taking))
  var fresh = List<Taking>()
  for taking in pasted {
    edit alike = known.get_or_insert(identity(taking), [])
    same =
      alike.find_where(it => taking.amount == it.pasted_amount or taking.amount == it.taking.amount)
    if same is some(at) { _ = alike.remove(at) } else { fresh.push(taking) }
  }

  (fresh, known.values().flatten().map(it => it.taking))
}

// Each new payment that may be a saved one with other figures, as when a tip was left off the
// first time, along with that saved one.
pub fn lookalikes(book: Book, pasted: [Taking]) -> List<(Taking, Taking)> {
  (fresh, saved) = unpaired(book, pasted)
  var by_visit = saved.group_by(it => visit(it)), found = List<(Taking, Taking)>()
  for taking in fresh {
    edit alike = by_visit.get_or_insert(visit(taking), [])
    at = alike.find_where(it => it.minute is none or it.minute == taking.minute) else continue
    found.push((taking, alike.remove(at)))
  }

  found
}

fn visit(taking: Taking) -> (Int, Text, Bool) {
  (taking.day, taking.client.cut(' ').0.lower_ascii(), taking.amount < 0)
}

// The tender is left out, since she may have corrected that.
fn identity(taking: Taking) -> (Int, Int?, Text) {
  (taking.day, taking.minute, taking.client.lower_ascii())
}

// A bank words a line differently on its site and in its files, so the memo is ignored.
pub fn new_credits(book: Book, pasted: [Credit]) -> List<Credit> {
  var known = Map<(Int, Int), Int>(), fresh = List<Credit>()
  for _, deposit in book.deposits { known.increment((deposit.credit.day, deposit.credit.amount)) }
  for credit in pasted {
    edit unclaimed = known.get_or_insert((credit.day, credit.amount), 0)
    if unclaimed > 0 { unclaimed -= 1 } else { fresh.push(credit) }
  }

  fresh
}

pub fn add_new(edit book: Book, takings: [Taking], credits: [Credit]) {
  for taking in new_takings(book, takings) { book.add_payment(taking) }
  for credit in new_credits(book, credits) { book.add_deposit(credit) }
}
