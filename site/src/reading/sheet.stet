// Pasted text as rows of cells. It may be a spreadsheet's columns, a CSV file or plain notes.
import csv
import unicode
import ../rules/days { BookDay, Weekday }
import ../rules/money { Amount }
import ./amounts
import ./dates { Calendar, Dated }
import ./doubts { Doubt }
import ./other_columns { OtherColumn }
import ./words { Word }

pub data Row { number: Int, text: Text, cells: List<Text> }

// A line that seemed to matter, and couldn't be read.
pub data Problem { line: Int, text: Text, trouble: Trouble }

// What came of a paste. `skipped` counts the lines that were understood and aren't wanted.
pub data Pasted<T: Owned> {
  items: List<T> = [],
  problems: List<Problem> = [],
  skipped: Int = 0,
  // The names of the columns that were added up for each amount, and taken off it, if it has names.
  summed: List<Text> = [],
  taken_off: List<Text> = [],
  // The columns that she has to make a choice for, or has made one for.
  doubts: List<Doubt> = [],
  // The columns that may be the card fee.
  fee_columns: List<Doubt> = [],
  // Whether any of its dates has no year.
  lacks_year: Bool = false,
}

pub type Trouble =
  | unwanted
  | no_date
  | unclear_date
  | wrong_weekday(BookDay, Weekday)
  | in_future
  | no_time
  | no_amount
  | several_amounts
  | uncounted_figure
  | split_tender
  | unclear_method
  | may_be_sum
  | bare_sum
  | unplaced_money
  | doubtful(List<OtherColumn>)
  | not_an_amount(OtherColumn)
  | too_much_off
  | unclear_fee
  | fee_over_payment
  | several_sold
  | tip_in_percent
  | time_or_amount
  | unclear_tip
  | refunded
  | unclear_sign
  | may_be_unpaid
  | may_have_fee
  | extra_cells
  | above_names
  | may_be_bank_sum
  | not_arrived

pub fn Pasted.note_date<T: Owned>(edit self, date: Dated?) {
  if date?.has_year == false { @lacks_year = true }
}

pub fn Pasted.note<T: Owned>(edit self, row: Row, trouble: Trouble) {
  if trouble == :unwanted {
    @skipped += 1
  } else {
    @problems.push(Problem { line: row.number, text: row.text, trouble })
  }
}

pub table reason(trouble: Trouble) -> Text {
  :unwanted                 => "isn't wanted"
  :no_date                  => "has no date that can be read"
  :unclear_date             => "has something that may be a date, so begin it with its day, like “Mon Dec 14”"
  :wrong_weekday(day, said) => "is dated a {dates.weekdays[said]}, but {days.show_span(day, day)} is a {dates.weekdays[days.weekday(day)]}, so check its year"
  :in_future                => "is dated after today"
  :no_time                  => "has a time that can't be read"
  :no_amount                => "has no amount that can be read"
  :several_amounts          => "has several amounts, so it needs a row of column names above it"
  :uncounted_figure         => "has a figure that isn't counted, so add it like “65 + 20”, or take it out if it isn't money"
  :split_tender             => "was paid in two ways, so it needs a line for each"
  :unclear_method           => "may say how it was paid, so put that after the amount, like “65 card” or “65 check”"
  :may_be_sum               => "looks like a total, so if it's a payment, begin it with the client's full name"
  :bare_sum                 => "may be the sum of the lines above it, so if it's a payment, give it a name or a time"
  :unplaced_money           => "has amounts that don't add up to a payment, so fill in what was paid"
  :doubtful(columns)        => "has a figure under {quoted(columns)} that isn't counted, so choose above what to do with it"
  :not_an_amount(column)    => "has something other than one amount under {quoted([column])}, so write just the amount there"
  :too_much_off             => "has more to take off than was paid"
  :unclear_fee              => "has something other than one amount as its card fee, so write just the fee there, or leave it blank"
  :fee_over_payment         => "has a card fee that's more than its card payment"
  :several_sold             => "has a quantity over 1 and only a price, so add a Total column, or write the whole price with a quantity of 1"
  :tip_in_percent           => "gives its tip as a percentage, so it needs a Tip column with the amount"
  :time_or_amount           => "has a figure that could be a time or an amount, so write it like 9:30 or $9.30"
  :unclear_tip              => "doesn't make its tip clear, so write it like “65 + 10 tip” or “75 incl 10 tip”"
  :refunded                 => "was refunded, so it needs a line for the sale and a line for the refund"
  :unclear_sign             => "could be a sale or a refund, so write it like “65” or “refund 65”"
  :may_be_unpaid            => "may not have been paid, so if it was, take out what says otherwise"
  :may_have_fee             => "was called off but may have a fee, so if one was paid, make that its only amount, and clear its status"
  :extra_cells              => "has more cells than there are column names"
  :above_names              => "is above the column names, so paste it by itself"
  :may_be_bank_sum          => "looks like a total, so if it's a deposit, take out its first word"
  :not_arrived              => "is pending or didn't go through, so paste it again once it has reached your account"
}

fn quoted(columns: [OtherColumn]) -> Text {
  columns
    .map(it => if it.name.is_empty() { "a column with no name" } else { "“{it.name}”" })
    .join(" and ")
}

// A weekday that doesn't fit its date usually means that it's from another year.
pub fn fitting_day(date: Dated) -> BookDay {
  if date.weekday is some(said) and said != days.weekday(date.day) {
    fail Trouble.wrong_weekday(date.day, said)
  }

  date.day
}

// The day of a payment or a deposit. A booking app's export may run on into appointments that
// nobody has paid for yet.
pub fn past_day(found: Dated?, calendar: Calendar) -> BookDay {
  claim succeeds
    == (found is some(date)
      and date.day <= calendar.today
      and (date.weekday is none or date.weekday == days.days_since_monday(date.day)))
  claim if succeeds { found?.day == result }

  day = fitting_day(found else fail Trouble.no_date)
  if day > calendar.today { fail Trouble.in_future }
  day
}

pub fn rows(pasted: Str) -> List<Row> {
  spaced = pasted.replace("\u{a0}", " ").replace("\u{202f}", " ").trim_prefix("\u{feff}")
  text = spaced.replace("\r\n", "\n").replace("\r", "\n")
  separator: csv.Separator = if text.has('\t') { '\t' } else { csv.guess_separator(text) }
  lines = text.lines()

  // A quote that's never closed, as in 18" extensions, means that this isn't really CSV.
  all = read_csv(text, separator, lines) catch _ { read_plainly(lines, separator) }
  all.filter(row => row.cells.any(it => not it.is_empty()))
}

fn read_csv(text: Str, separator: csv.Separator, lines: [Str]) -> List<Row> {
  repaired = csv.repair(text, separator, csv.Leniency { quotes: :allow_bare })
  var reader = csv.reader(repaired, separator), found = List<Row>()
  while reader.next() {
    cells = reader.row.map(it => Text(unicode.trim(it)))

    // A quoted cell may run over several lines.
    breaks = reader.row.sum(it => it.count("\n"))
    own_lines = lines[reader.line - 1..].first_items(breaks + 1)
    found.push(Row { number: reader.line, text: own_lines.join(" "), cells })
  }

  found
}

fn read_plainly(lines: [Str], separator: csv.Separator) -> List<Row> {
  List.filled_by(lines.size, at => {
    cells = lines[at].split(separator).list().map(it => Text(unicode.trim(it)))
    Row { number: at + 1, text: lines[at], cells }
  })
}

// The words of a row that has no column names above it. In notes such as "Dec 14, Ana $1,200", the
// commas don't separate cells.
pub fn Row.loose_words(self) -> List<Word> {
  has_cells = @text.words().list().any(word => {
    inner = word.trim_suffix(",")
    inner.has(',') and amounts.read(inner) is none
  })

  is_split_otherwise = @text.has('\t') or (@cells.size > 1 and (@text.has(';') or @text.has('|')))
  words.split(if has_cells or is_split_otherwise { @cells } else { [@text] })
}

// A row with no figures is a title or a remark, and so not a payment.
pub fn Row.has_figures(self) -> Bool { @text.bytes.any(it => it.is_digit()) }

pub fn Row.cell(self, column: Int?) -> Str { @cells.get(column else return "") else "" }

pub fn Row.is_blank(self, column: Int?) -> Bool { @cell(column) is "" | "-" | "–" }

// The date in a row's cell, and the rest of that cell. Its weekday may have a column of its own.
pub fn Row.date(
  self,
  column: Int?,
  weekday_column: Int?,
  calendar: Calendar,
) -> (Dated?, List<Word>) {
  var rest = words.split([Text(@cell(column))])
  date = dates.take_date(edit rest, calendar, is_date_cell: true) else return (none, rest)
  (Dated { ..date, weekday: date.weekday else dates.read_weekday(@cell(weekday_column)) }, rest)
}

// A cell that's left blank, or has a dash, is zero.
pub fn Row.amount(self, column: Int?) -> Amount {
  if @is_blank(column) { return 0 }
  amounts.read(@cell(column)) else fail Trouble.no_amount
}

// A row of column names.
pub data Header { names: List<Text> }

// Column names, the line that they're on, and the rows under them.
pub data Section { header: Header, line: Int, rows: List<Row> }

// The same section, as if she had deleted these columns from it.
pub fn Section.without(self, columns: [Int]) -> Section {
  if columns.is_empty() { return self }
  rows = @rows.map(row => {
    cells = deleted(row.cells, columns)
    Row { ..row, text: cells.join(","), cells }
  })

  Section { header: Header { names: deleted(@header.names, columns) }, line: @line, rows }
}

fn deleted(cells: [Text], columns: [Int]) -> List<Text> {
  var kept = List<Text>()
  for at, cell in cells {
    if not columns.has(at) { kept.push(cell) }
  }

  kept
}

// The rows above any column names, and then a section for each export in the paste. The first
// names have to be near the top, under no more than a title.
pub fn sections(all: [Row], amount_names: [Str]) -> (List<Row>, List<Section>) {
  var above = List<Row>(), found = List<Section>()
  for at, row in all {
    may_be_names = at < 10 or not found.is_empty()
    if may_be_names and is_header(row, amount_names, found.is_empty()) {
      found.push(Section { header: Header { names: row.cells }, line: row.number, rows: [] })
    } else if found.is_empty() {
      above.push(row)
    } else {
      found[found.size - 1].rows.push(row)
    }
  }

  (above, found)
}

fn is_header(row: Row, amount_names: [Str], is_first: Bool) -> Bool {
  if row.cells.size < 2 or not row.cells.all(it => is_name(it)) { return false }
  header = Header { names: row.cells }
  date = header.date() else return false

  // A line such as "day off, paid" needs more than its words to go on.
  is_clear = words.mentions(row.cells[date], ["date"]) or words.spelled(row.cells[date]).size == 1
  (is_clear or (is_first and not row.has_figures()))
    and header.without([date]).find(amount_names) is not none
}

// A name may have one digit, as in "Description 1" or "Card last 4".
fn is_name(cell: Str) -> Bool {
  digits = cell.bytes.count(it => it.is_digit())
  digits == 0 or (digits == 1 and not cell[0].is_digit() and amounts.read(cell) is none)
}

// What's above the column names is a title, unless some of it reads as money.
pub fn Pasted.note_above<T: Owned>(edit self, above: [Row], as_read: Pasted<T>) {
  has_money = not as_read.items.is_empty()
    or as_read.problems.any(it => it.trouble is :wrong_weekday(_, _) | :in_future | :not_arrived)
  if not has_money { return }
  for row in above.filter(it => it.has_figures()) { @note(row, :above_names) }
}

pub fn Header.date(self) -> Int? { @find(["date", "day", "when", "posted", "start", "created"]) }

pub fn Header.weekday(self) -> Int? {
  @find_exactly(["weekday", "day of week", "day of the week", "dow", "day", ""])
}

// These words turn a column into something else, as in "Net total" or "Tip amount".
const qualifiers: [Str] = [
  "net", "fee", "fees", "balance", "id", "zone", "tip", "tax", "discount", "refunded", "number",
]

// The column with one of these names, or else one that has it among its words. Earlier names win.
pub fn Header.find(self, wanted: [Str]) -> Int? {
  if @find_exactly(wanted) is some(column) { return column }
  for name in wanted {
    others = qualifiers.filter(it => it != name)
    found = @names.find_where(it => words.mentions(it, [name]) and not words.mentions(it, others))
    if found is not none { return found }
  }

  none
}

pub fn Header.find_exactly(self, wanted: [Str]) -> Int? {
  wanted.filter_map(name => @names.find_where(it => words.simplified(it) == name)).first()
}

pub fn Header.all_where(self, is_wanted: fn(Str) -> Bool) -> List<Int> {
  List.filled_by(@names.size, it => it).filter(it => is_wanted(@names[it]))
}

// The same header, in which these columns can't be found.
pub fn Header.without(self, columns: [Int]) -> Header {
  var names = @names
  for column in columns { names[column] = "" }
  Header { names }
}

// An unquoted comma, as in 1,200.00, would push every later cell into the wrong column.
pub fn Header.check_width(self, row: Row) {
  if row.cells.size > @names.size and row.cells[@names.size..].any(it => not it.is_empty()) {
    fail Trouble.extra_cells
  }
}
