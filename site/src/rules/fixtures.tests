// Small books for the tests. Days are counted from Monday, December 14, 2026.
import ./book { Book }
import ./fee { Fee }
import ./money { Amount }
import ./rates { OtherRate, RateChoice, RateId, Rates }
import ./records { Credit, DepositId, PaymentId, Taking }
import ./terms { Terms }

pub const monday = 20_801

// Under this fee, $50 brings $48.55, $65 brings $63.16, $80 brings $77.77 and $120 brings $116.73.
pub const card_fee = Fee { rate: 260, fixed: 15 }
pub const one_rate = Rates { usual: card_fee }

// This costs $0.54 more on $60, $0.72 more on $80 and $1.08 more on $120.
pub const on_file = OtherRate { id: RateId(1), name: "Card on file", rate: 350, fixed: 15 }
pub const two_rates = Rates { usual: card_fee, others: [on_file] }
pub const all_rates = Rates { ..two_rates, instant: 175 }

pub fn sale(client: Str, day: Int, hour: Int, amount: Amount) -> Taking {
  Taking { day: monday + day, minute: hour * 60, client, service: "", amount, tender: :card }
}

pub fn credit(day: Int, amount: Amount) -> Credit { Credit { day: monday + day, amount, memo: "" } }

pub fn book_of(takings: [Taking], credits: [Credit]) -> Book {
  var made = Book()
  for taking in takings { made.add_payment(taking) }
  for each_credit in credits { made.add_deposit(each_credit) }
  made
}

pub fn id_of(from: Book, client: Str) -> PaymentId {
  from.payments.values().first_where(it => it.taking.client == client)?.id else panic("no client")
}

pub fn nth_deposit(from: Book, index: Int) -> DepositId { from.deposits_by_day()[index].id }

pub fn set_rate(edit into: Book, client: Str, rate: RateChoice?) {
  id = id_of(into, client)
  into.amend(id, copy into.payments[id].taking, rate)
}

pub fn redate(edit into: Book, client: Str, day: Int, hour: Int) -> Bool {
  into.redate(id_of(into, client), sale(client, day, hour, 0).when())
}

// Confirms that some clients' payments are behind the deposit at this position.
pub fn confirm(edit into: Book, index: Int, clients: [Str], current: Rates = one_rate) -> Bool {
  members = clients.map(it => id_of(into, it))
  terms = Terms.of(members.map(it => into.payments[it]), current)
  into.gather(nth_deposit(into, index), members, terms, true)
}

// The clients behind each deposit, as in "Ana Bo | Cy".
pub fn grouping(of: Book) -> Text {
  groups = of.deposits_by_day().map(deposit => {
    of.card_payments().filter(it => it.deposit == deposit.id).map(it => it.taking.client).join(" ")
  })

  groups.join(" | ")
}
