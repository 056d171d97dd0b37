// Small books for the tests. Days are counted from Monday, December 14, 2026.
import ./book { Book }
import ./fee { Fee }
import ./money { Amount }
import ./records { Credit, DepositId, PaymentId, Taking }

pub const monday = 20_801

// Under this fee, $50 brings $48.55, $65 brings $63.16, $80 brings $77.77 and $120 brings $116.73.
pub const card_fee = Fee { rate: 260, fixed: 15 }

pub fn sale(client: Str, day: Int, hour: Int, amount: Amount) -> Taking {
  Taking { day: monday + day, minute: hour * 60, client, service: "", amount, tender: :card }
}

pub fn credit(day: Int, amount: Amount) -> Credit { Credit { day: monday + day, amount, memo: "" } }

pub fn book_of(takings: [Taking], credits: [Credit]) -> Book {
  var made = Book()
  for taking in takings { made.add_payment(taking) }
  for each_credit in credits { made.add_deposit(each_credit) }
  made
}

pub fn id_of(from: Book, client: Str) -> PaymentId {
  from.payments.values().first_where(it => it.taking.client == client)?.id else panic("no client")
}

pub fn nth_deposit(from: Book, index: Int) -> DepositId { from.deposits_by_day()[index].id }

// Confirms that some clients' payments are behind the deposit at this position.
pub fn confirm(edit into: Book, index: Int, clients: [Str]) -> Bool {
  members = clients.map(it => id_of(into, it))
  into.gather(nth_deposit(into, index), members, card_fee, true)
}

// The clients behind each deposit, as in "Ana Bo | Cy".
pub fn grouping(of: Book) -> Text {
  groups = of.deposits_by_day().map(deposit => {
    of.card_payments().filter(it => it.deposit == deposit.id).map(it => it.taking.client).join(" ")
  })

  groups.join(" | ")
}
