// One row's payment while it's being added up, as a part for each way that it was paid.
import ../rules/money { Amount, Cents }
import ../rules/records { Tender }
import ./other_columns { OtherColumn }
import ./splitting { Row }
import ./troubles { Trouble }

data Part { cents: Cents, tender: Tender }

// `by_method` is how the row's method says that it was paid.
pub type Parts { all: List<Part>, by_method: Tender }

pub fn Parts.new(written: [(Amount, Tender)], by_method: Tender) -> Parts {
  all = written.filter(it => it.0 != 0).map(((cents, tender)) => Part { cents, tender })
  Parts { all, by_method }
}

pub fn Parts.sum(self) -> Cents { @all.sum(it => it.cents) }

pub fn Parts.is_empty(self) -> Bool { @all.all(it => it.cents == 0) }

pub fn Parts.has(self, tender: Tender) -> Bool {
  @all.any(it => it.tender == tender and it.cents != 0)
}

// What's added to a payment goes on the card, if any of it was paid that way.
pub fn Parts.main_tender(self) -> Tender {
  if @has(:card) { :card } else if @has(:cash) { :cash } else { @by_method }
}

pub fn Parts.add(edit self, cents: Cents, tender: Tender) {
  if @all.find_where(it => it.tender == tender) is some(at) {
    @all[at].cents += cents
  } else {
    @all.push(Part { cents, tender })
  }
}

// Adds each column's figure or takes it off, as she chose. If some of those changes come to just
// what the payment has `over_bill`, they've been made already.
pub fn Parts.apply_choices(edit self, row: Row, doubtful: [OtherColumn], over_bill: Cents = 0) {
  if doubtful.is_empty() { return }
  waiting = doubtful.filter(it => it.use is none)
  if not waiting.is_empty() { fail Trouble.doubtful(waiting) }

  @all.retain(it => it.cents != 0)
  tender = @main_tender()
  before = @all.first_where(it => it.tender == tender)?.cents else 0
  changes = doubtful.map(it => it.change_in(row, before < 0))
  is_made = over_bill != 0 and other_columns.sums_of_some(changes).has(over_bill)
  after = before + changes.sum() - if is_made { over_bill } else { 0 }

  is_reversed = after != 0 and (after < 0) != (before < 0)
  if is_reversed and doubtful.any(it => it.use == some(:take_off)) { fail Trouble.too_much_off }
  @add(after - before, tender)
}

pub fn Parts.payments(self) -> List<(Amount, Tender)> {
  @all
    .filter(it => it.cents != 0)
    .map(it => (Amount.of(it.cents) else fail Trouble.no_amount, it.tender))
}
