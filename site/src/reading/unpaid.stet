// The words that say that no money changed hands, or only a fee for calling off.
import ./amounts
import ./sheet { Header }
import ./splitting { Row }
import ./troubles { Trouble }
import ./words

// The first are about the visit, which may then have a fee. The others are about the money.
const no_visit: [Str] = ["cancel", "canceled", "cancelled", "no show", "noshow"]
const not_paid: [Str] = ["void", "voided", "declined", "failed", "unpaid", "not paid"]
const called_off: List<Str> = no_visit + not_paid

const fee_words: [Str] = ["fee", "fees", "charge"]
const fee_statuses: List<Str> = no_visit + ["cancellation", "cancelation", "missed"]
const fee_reasons: List<Str> = fee_statuses + ["late"]

fn is_called_off(text: Str) -> Bool {
  is_fee = words.mentions(text, ["fee"]) and not words.mentions(text, ["no fee", "fee waived"])
  words.mentions(text, called_off) and not is_fee
}

// In notes, such a word may be about a first try or another client, so she's asked.
pub fn check_note(line: Str) {
  if is_called_off(line) or words.mentions(line, ["owes", "owed", "owing"]) {
    fail Trouble.may_be_unpaid
  }
}

// Whether a text speaks of a fee, other than to say that there's none.
fn has_fee(text: Str) -> Bool {
  plain = words.simplified(text).replace("no show", "noshow")
  words.mentions(plain, fee_words) and not words.mentions(plain, ["no", "not", "waived"])
}

fn names_fee(text: Str) -> Bool { has_fee(text) and words.mentions(text, fee_reasons) }

// "No-show fee" is, and "Cut (no-show fee applies)" isn't.
fn is_only_fee(service: Str) -> Bool {
  known = fee_words + fee_reasons + ["no", "show", "appointment", "for"]
  has_fee(service) and words.spelled(service).all(it => known.has(it))
}

fn hints_at_fee(cell: Str) -> Bool {
  says_paid = words.mentions(cell, ["paid", "charged"]) or amounts.currency_in(cell) is not none
  names_fee(cell) or (has_fee(cell) and says_paid)
}

// The columns of a sheet that say whether a row was paid, and those such as Cancellation Fee.
pub data Marks { statuses: List<Int>, flag: Int?, fees: List<Int> }

// `notes` has the columns that are known to describe a row. A Reminder Status doesn't.
pub fn Marks.new(header: Header, notes: [Int]) -> Marks {
  statuses = header.all_where(it => {
    words.mentions(it, ["status"]) and words.mentions(it, ["payment", "booking", "appointment"])
  })

  flag = header.find_exactly(["paid"])
  Marks { statuses: notes + statuses, flag, fees: header.all_where(names_fee) }
}

// What a row charged for. One that was called off may have a fee in place of its price.
pub type Charged = as_written | only_fee(column: Int) | nothing

// Fails if that's in doubt. `has_payment` is whether the row gives an amount as paid.
pub fn Marks.charged(self, row: Row, service: Str, has_payment: Bool) -> Charged {
  statuses = @statuses.map(it => words.simplified(row.cell(it)))
  (status, flag) = (statuses.join(" "), words.simplified(row.cell(@flag)))
  is_said_paid = has_payment
    or flag is "yes" | "y" | "true" | "1"
    or statuses.any(it => it is "paid" | "partially paid")

  may_have_fee = words.mentions(status, fee_statuses)
    and not words.mentions(status, not_paid + ["no fee", "no charge"])
    and not words.mentions(row.text, ["waived"])
  fees = @fees.filter(it => may_have_fee and not is_nothing(row.cell(it)))
  if fees.size > 1 { fail Trouble.may_have_fee }

  if is_called_off(status) and fees.is_empty() and not (may_have_fee and is_only_fee(service)) {
    if is_said_paid { fail Trouble.may_be_unpaid }
    if may_have_fee and row.cells.any(it => hints_at_fee(it)) { fail Trouble.may_have_fee }
    return :nothing
  }

  if flag is "no" | "n" | "false" | "0" | "unpaid" and not is_said_paid {
    fail Trouble.may_be_unpaid
  }

  :only_fee(fees.first() else return :as_written)
}

fn is_nothing(cell: Str) -> Bool {
  amounts.read(cell) == some(0)
    or words.simplified(cell) is "" | "no" | "n" | "false" | "none" | "n a"
}
