// Finds the column names in a paste that has them, and the column that goes by some name.
import ./amounts
import ./splitting { Row }
import ./troubles { Trouble }
import ./words

// A row of column names.
pub data Header { names: List<Text> }

// Column names, the line that they're on, and the rows under them.
pub data Section { header: Header, line: Int, rows: List<Row> }

// The same section, as if she had deleted these columns from it.
pub fn Section.without(self, columns: [Int]) -> Section {
  if columns.is_empty() { return self }
  rows = @rows.map(row => {
    cells = deleted(row.cells, columns)
    Row { ..row, text: cells.join(","), cells }
  })

  Section { header: Header { names: deleted(@header.names, columns) }, line: @line, rows }
}

fn deleted(cells: [Text], columns: [Int]) -> List<Text> {
  var kept = List<Text>()
  for at, cell in cells {
    if not columns.has(at) { kept.push(cell) }
  }

  kept
}

// The rows above any column names, and then a section for each export in the paste. The first
// names have to be near the top, under no more than a title.
pub fn sections(all: [Row], amount_names: [Str]) -> (List<Row>, List<Section>) {
  var above = List<Row>(), found = List<Section>()
  for at, row in all {
    may_be_names = at < 10 or not found.is_empty()
    if may_be_names and is_header(row, amount_names, found.is_empty()) {
      found.push(Section { header: Header { names: row.cells }, line: row.number, rows: [] })
    } else if found.is_empty() {
      above.push(row)
    } else {
      found[found.size - 1].rows.push(row)
    }
  }

  (above, found)
}

fn is_header(row: Row, amount_names: [Str], is_first: Bool) -> Bool {
  if row.cells.size < 2 or not row.cells.all(it => is_name(it)) { return false }
  header = Header { names: row.cells }
  date = header.date() else return false

  // A line such as "day off, paid" needs more than its words to go on.
  is_clear = words.mentions(row.cells[date], ["date"]) or words.spelled(row.cells[date]).size == 1
  (is_clear or (is_first and not row.has_figures()))
    and header.without([date]).find(amount_names) is not none
}

// A name may have one digit, as in "Description 1" or "Card last 4".
fn is_name(cell: Str) -> Bool {
  digits = cell.bytes.count(it => it.is_digit())
  digits == 0 or (digits == 1 and not cell[0].is_digit() and amounts.read(cell) is none)
}

pub fn Header.date(self) -> Int? { @find(["date", "day", "when", "posted", "start", "created"]) }

pub fn Header.weekday(self) -> Int? {
  @find_exactly(["weekday", "day of week", "day of the week", "dow", "day", ""])
}

// These words turn a column into something else, as in "Net total" or "Tip amount".
const qualifiers: [Str] = [
  "net", "fee", "fees", "balance", "id", "zone", "tip", "tax", "discount", "refunded", "number",
]

// The column with one of these names, or else one that has it among its words. Earlier names win.
pub fn Header.find(self, wanted: [Str]) -> Int? {
  if @find_exactly(wanted) is some(column) { return column }
  for name in wanted {
    others = qualifiers.filter(it => it != name)
    found = @names.find_where(it => words.mentions(it, [name]) and not words.mentions(it, others))
    if found is not none { return found }
  }

  none
}

pub fn Header.find_exactly(self, wanted: [Str]) -> Int? {
  wanted.filter_map(name => @names.find_where(it => words.simplified(it) == name)).first()
}

pub fn Header.all_where(self, is_wanted: fn(Str) -> Bool) -> List<Int> {
  List.filled_by(@names.size, it => it).filter(it => is_wanted(@names[it]))
}

// The same header, in which these columns can't be found.
pub fn Header.without(self, columns: [Int]) -> Header {
  var names = @names
  for column in columns { names[column] = "" }
  Header { names }
}

// An unquoted comma, as in 1,200.00, would push every later cell into the wrong column.
pub fn Header.check_width(self, row: Row) {
  if row.cells.size > @names.size and row.cells[@names.size..].any(it => not it.is_empty()) {
    fail Trouble.extra_cells
  }
}
