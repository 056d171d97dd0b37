// A deposit with the payments behind it, and whether they add up to it.
import ./book { Book }
import ./fee { Fee }
import ./money { Cents }
import ./records { Deposit, Payment }

// The sum on a receipt. Refunds are counted as a positive number.
pub data Tally { sales: Cents, refunds: Cents, fees: Cents, deposited: Cents }

fn add_up(payments: [Payment], fee: Fee, deposited: Cents) -> Tally {
  claim result.sales == payments.sum(it => max(Int(it.taking.amount), 0))
  claim result.sales - result.refunds == payments.sum(it => Int(it.taking.amount))
  claim result.fees == payments.sum(it => fee.on(it.taking.amount))

  var sum = Tally { sales: 0, refunds: 0, fees: 0, deposited }
  for payment in payments {
    amount = payment.taking.amount
    if amount >= 0 { sum.sales += amount } else { sum.refunds -= amount }
    sum.fees += fee.on(amount)
  }

  sum
}

// What the payments should have brought to the bank.
pub fn Tally.net(self) -> Cents { @sales - @refunds - @fees }

// How much more than that arrived. It's negative if the deposit is short.
pub fn Tally.difference(self) -> Cents { @deposited - @net() }

pub type Verdict = exact | short(Cents) | over(Cents)

pub fn Tally.verdict(self) -> Verdict {
  difference = @difference()
  if difference == 0 { return :exact }
  if difference < 0 { :short(-difference) } else { :over(difference) }
}

// Only `of` makes a group, so its verdict can't be out of step with its payments.
pub type Group {
  pub readonly deposit: Deposit,
  pub readonly fee: Fee,
  pub readonly payments: List<Payment>,
  pub readonly tally: Tally,
  pub readonly verdict: Verdict,
}
  // It's exact just when the payments, less refunds and fees, equal the deposit to the cent.
  // Otherwise it says by how much they miss.
  claim {
    net = @payments.sum(it => it.taking.amount - @fee.on(it.taking.amount))
    match @verdict {
      :exact => net == @deposit.credit.amount
      :short(cents) => cents > 0 and net - cents == @deposit.credit.amount
      :over(cents) => cents > 0 and net + cents == @deposit.credit.amount
    }
  }

pub fn Group.of(deposit: Deposit, payments: [Payment], fee: Fee) -> Group {
  claim result.deposit == deposit and result.payments == payments and result.fee == fee

  sum = add_up(payments, fee, deposit.credit.amount)
  Group { deposit, fee, payments, tally: sum, verdict: sum.verdict() }
}

// The group that the book has for a deposit, if it has one.
pub fn behind(book: Book, deposit: Deposit) -> Group? {
  claim (result is none) == (deposit.fee() is none)
  claim if result is some(group) {
    group.deposit == deposit
      and group.fee == deposit.fee()
      and is_permutation(
        group.payments,
        book.payments.values().filter(it => it.deposit == deposit.id),
      )
  }

  fee = try deposit.fee()
  var members = List<Payment>()
  for _, payment in book.payments {
    if payment.deposit == deposit.id { members.push(payment) }
  }

  members.sort_by(it => it.order())
  Group.of(deposit, members, fee)
}

// Every group in the book, in the order of their deposits.
pub fn all_in(book: Book) -> List<Group> {
  book.deposits_by_day().filter_map(it => behind(book, it))
}
