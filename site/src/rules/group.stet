// A deposit with the payments behind it, and whether they add up to it.
import ./book { Book }
import ./fee { instant_fee, is_instant_fee }
import ./money { Cents }
import ./records { Deposit, Payment }
import ./terms { Terms }

// The sum on a receipt. Refunds are counted as a positive number, and `fees` are the payments' own.
pub data Tally {
  sales: Cents,
  refunds: Cents,
  fees: Cents,
  instant_fee: Cents = 0,
  deposited: Cents,
}

fn add_up(payments: [Payment], terms: Terms, deposited: Cents) -> Tally {
  claim result.sales == payments.sum(it => max(Int(it.taking.amount), 0))
  claim result.sales - result.refunds == payments.sum(it => Int(it.taking.amount))
  claim result.fees == payments.sum(it => terms.on(it))
  claim is_instant_fee(
    terms.instant,
    result.sales - result.refunds - result.fees,
    result.instant_fee,
  )

  var sum = Tally { sales: 0, refunds: 0, fees: 0, deposited }
  for payment in payments {
    amount = payment.taking.amount
    if amount >= 0 { sum.sales += amount } else { sum.refunds -= amount }
    sum.fees += terms.on(payment)
  }

  sum.instant_fee = instant_fee(terms.instant, sum.sales - sum.refunds - sum.fees)
  sum
}

// What the payments should have brought to the bank.
pub fn Tally.net(self) -> Cents { @sales - @refunds - @fees - @instant_fee }

// How much more than that arrived. It's negative if the deposit is short.
pub fn Tally.difference(self) -> Cents { @deposited - @net() }

pub type Verdict = exact | short(Cents) | over(Cents)

pub fn Tally.verdict(self) -> Verdict {
  difference = @difference()
  if difference == 0 { return :exact }
  if difference < 0 { :short(-difference) } else { :over(difference) }
}

// Only `of` makes a group, so its verdict can't be out of step with its payments.
pub type Group {
  pub readonly deposit: Deposit,
  pub readonly terms: Terms,
  pub readonly payments: List<Payment>,
  pub readonly tally: Tally,
  pub readonly verdict: Verdict,
}
  // It's exact just when the payments, less refunds and fees, equal the deposit to the cent.
  // Otherwise it says by how much they miss.
  claim {
    net = @payments.sum(it => it.taking.amount - @terms.on(it)) - @tally.instant_fee
    match @verdict {
      :exact => net == @deposit.credit.amount
      :short(cents) => cents > 0 and net - cents == @deposit.credit.amount
      :over(cents) => cents > 0 and net + cents == @deposit.credit.amount
    }
  }
  // Its receipt has those same payments' figures.
  claim @tally.sales == @payments.sum(it => max(Int(it.taking.amount), 0))
  claim @tally.sales - @tally.refunds == @payments.sum(it => Int(it.taking.amount))
  claim @tally.fees == @payments.sum(it => @terms.on(it))
  claim is_instant_fee(
    @terms.instant,
    @tally.sales - @tally.refunds - @tally.fees,
    @tally.instant_fee,
  )
  claim @tally.deposited == @deposit.credit.amount

pub fn Group.is_instant(self) -> Bool { @terms.instant is not none }

// Whether a group has the terms and just the payments that the book has for its deposit.
pub spec fn Group.agrees_with(self, book: Book) -> Bool {
  @terms == @deposit.terms()
    and is_permutation(@payments, book.payments.values().filter(it => it.deposit == @deposit.id))
}

pub fn Group.of(deposit: Deposit, payments: [Payment], terms: Terms) -> Group {
  claim result.deposit == deposit and result.payments == payments and result.terms == terms

  sum = add_up(payments, terms, deposit.credit.amount)
  Group { deposit, terms, payments, tally: sum, verdict: sum.verdict() }
}

// The group that the book has for a deposit, if it has one.
pub fn behind(book: Book, deposit: Deposit) -> Group? {
  claim (result is none) == (deposit.terms() is none)
  claim if result is some(group) { group.deposit == deposit and group.agrees_with(book) }

  terms = try deposit.terms()
  var members = List<Payment>()
  for _, payment in book.payments {
    if payment.deposit == deposit.id { members.push(payment) }
  }

  members.sort_by(it => it.order())
  Group.of(deposit, members, terms)
}

// Every group in the book, in the order of their deposits.
pub fn all_in(book: Book) -> List<Group> {
  // No group is listed twice or left out, and each has its own payments.
  claim is_permutation(
    result.map(it => it.deposit),
    book.deposits.values().filter(it => it.terms() is not none),
  )
  claim every group in result { group.agrees_with(book) }

  // She's never shown one payment behind two deposits, or behind one that came before it.
  claim every later, second in result {
    every first in result[..later] {
      every a in first.payments {
        every b in second.payments { a.id != b.id }
      }
    }
  }

  claim every group in result {
    every payment in group.payments {
      payment.taking.tender == :card and payment.taking.day <= group.deposit.credit.day
    }
  }

  deposits = book.deposits_by_day()
  var found = List<Group>()
  for at, deposit in deposits {
    invariant found.map(it => it.deposit) == deposits[..at].filter(it => it.terms() is not none)
    invariant every group in found { group.agrees_with(book) }

    if behind(book, deposit) is some(group) { found.push(group) }
  }

  proof permutation_filter(deposits, book.deposits.values(), it => it.terms() is not none)

  // Two groups have different deposits, and each payment names just one.
  proof permutation_distinct(deposits, book.deposits.values(), it => it.id)
  prove deposits.all_distinct(it => it.id)
  prove deposits.filter(it => it.terms() is not none).all_distinct(it => it.id)
  prove found.map(it => it.deposit).all_distinct(it => it.id)
  prove every later, second in found {
    every first in found[..later] { first.deposit.id != second.deposit.id }
  }

  prove every group in found {
    every payment in group.payments { book.payments.get(payment.id)?.deposit == group.deposit.id }
  }

  found
}
