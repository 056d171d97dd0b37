// The words that say that no money changed hands.
import ./sheet { Header, Row, Trouble }
import ./words

const called_off: [Str] = [
  "cancel", "canceled", "cancelled", "no show", "noshow", "void", "voided", "declined", "failed",
  "unpaid", "not paid",
]

fn is_called_off(text: Str) -> Bool {
  has_fee = words.mentions(text, ["fee"]) and not words.mentions(text, ["no fee", "fee waived"])
  words.mentions(text, called_off) and not has_fee
}

// In notes, such a word may be about a first try or another client, so she's asked.
pub fn check_note(line: Str) {
  if is_called_off(line) or words.mentions(line, ["owes", "owed", "owing"]) {
    fail Trouble.may_be_unpaid
  }
}

// The columns of a sheet that say whether a row was paid.
pub data Marks { statuses: List<Int>, flag: Int? }

// `notes` has the columns that are known to describe a row. A Reminder Status doesn't.
pub fn Marks.new(header: Header, notes: [Int]) -> Marks {
  statuses = header.all_where(it => {
    words.mentions(it, ["status"]) and words.mentions(it, ["payment", "booking", "appointment"])
  })

  Marks { statuses: notes + statuses, flag: header.find_exactly(["paid"]) }
}

// Fails unless a row stands as a payment. `has_payment` is whether it gives an amount as paid.
pub fn Marks.check(self, row: Row, has_payment: Bool) {
  statuses = @statuses.map(it => words.simplified(row.cell(it)))
  flag = words.simplified(row.cell(@flag))
  is_said_paid = has_payment
    or flag is "yes" | "y" | "true" | "1"
    or statuses.any(it => it is "paid" | "partially paid")

  if is_called_off(statuses.join(" ")) {
    fail if is_said_paid { Trouble.may_be_unpaid } else { Trouble.unwanted }
  }

  if flag is "no" | "n" | "false" | "0" | "unpaid" and not is_said_paid {
    fail Trouble.may_be_unpaid
  }
}
