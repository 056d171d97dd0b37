// The two things that a stylist pastes: what her clients paid, and what reached her bank.
import json { Json }
import ./days { BookDay, Day, Minute }
import ./money { Amount }
import ./rates { RateChoice }
import ./schedule { Schedule }
import ./terms { Terms }

pub type PaymentId = distinct Int
pub type DepositId = distinct Int

// Cash stands for anything that doesn't go through the card processor, such as a bank transfer.
pub table Tender | label: Str {
  card           | "Card"
  cash           | "Cash"
}

pub data When { day: BookDay, minute: Minute? }

// One appointment's payment, or a refund if the amount is negative.
pub data Taking {
  day: BookDay,
  minute: Minute?,
  client: Text,
  service: Text,
  amount: Amount,
  tender: Tender,
  // The fee that her sheet gave for it, or on a refund the fee that came back.
  stated_fee: Amount? = none,
} where 0 <= (stated_fee else 0) <= amount.abs()

// One sum that came into the bank.
pub data Credit { day: BookDay, amount: Amount, memo: Text } where amount > 0

// A payment has room for just one deposit, so it can never be counted in two.
pub data Payment {
  key id: PaymentId,
  taking: Taking,
  // The amount before any correction, by which the same line is known if it's pasted again.
  pasted_amount: Amount,
  // The same for its day and time, once she has corrected those.
  pasted_when: When? = none,
  deposit: DepositId? = none,
  // The rate that she set. Those that the page finds are kept only in a group's terms.
  rate: RateChoice? = none,
}

// A group keeps the fees that it was made with, so a later price rise doesn't unsettle it.
pub type Status = open | suggested(Terms) | confirmed(Terms) | set_aside

pub data Deposit { key id: DepositId, credit: Credit, status: Status = :open }

pub Payment is Json
pub Deposit is Json

// The terms of a deposit that has a group of payments.
pub fn Deposit.terms(self) -> Terms? {
  match @status {
    :suggested(kept) | :confirmed(kept) => kept
    :open | :set_aside => none
  }
}

pub fn Deposit.is_confirmed(self) -> Bool { @status is :confirmed(_) }

// The order in which payments were taken. Those with no time stay in the order of the paste.
pub fn Payment.order(self) -> (Int, Int, Int) { (@taking.day, @taking.minute else 0, Int(@id)) }

pub fn Payment.when_as_pasted(self) -> When { @pasted_when else @taking.when() }

pub fn Taking.when(self) -> When { When { day: @day, minute: @minute } }

pub fn Taking.at(self, when: When) -> Taking {
  Taking { ..self, day: when.day, minute: when.minute }
}

pub fn Taking.name(self) -> Str {
  if @client.is_empty() { "Unnamed client" } else { @client }
}

// A stated fee stands until she corrects the amount or sets a rate.
pub fn Taking.corrected(self, amount: Amount, tender: Tender, has_rate: Bool) -> Taking {
  Taking {
    ..self,
    amount,
    tender,
    stated_fee: if amount == @amount and not has_rate { @stated_fee } else { none },
  }
}

// The day whose batch this joins.
pub fn Taking.batch_day(self, by: Schedule) -> Day { schedule.batch_day(@day, @minute, by.cutoff) }

// The day on which this should reach the bank.
pub fn Taking.due(self, by: Schedule) -> Day {
  spec batch = if @minute is some(at) and at >= by.cutoff { @day + 1 } else { @day }
  claim by.can_pay(batch, result)
  claim every day in batch..result { not by.can_pay(batch, day) }

  by.payday(@batch_day(by))
}
