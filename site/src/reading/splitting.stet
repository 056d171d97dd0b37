// Splits pasted text into rows of cells. It may be a spreadsheet's rows, a CSV file or plain notes.
import csv
import unicode
import ../rules/money { Amount }
import ./amounts
import ./dates { Calendar, Dated }
import ./troubles { Trouble }
import ./words { Word }

pub data Row { number: Int, text: Text, cells: List<Text> }

pub fn rows(pasted: Str) -> List<Row> {
  spaced = pasted.replace("\u{a0}", " ").replace("\u{202f}", " ").trim_prefix("\u{feff}")
  text = spaced.replace("\r\n", "\n").replace("\r", "\n")
  separator: csv.Separator = if text.has('\t') { '\t' } else { csv.guess_separator(text) }
  lines = text.lines()

  // A quote that's never closed, as in 18" extensions, means that this isn't really CSV.
  all = read_csv(text, separator, lines) catch _ { read_plainly(lines, separator) }
  all.filter(row => row.cells.any(it => not it.is_empty()))
}

fn read_csv(text: Str, separator: csv.Separator, lines: [Str]) -> List<Row> {
  repaired = csv.repair(text, separator, csv.Leniency { quotes: :allow_bare })
  var reader = csv.reader(repaired, separator), found = List<Row>()
  while reader.next() {
    cells = reader.row.map(it => Text(unicode.trim(it)))

    // A quoted cell may run over several lines.
    breaks = reader.row.sum(it => it.count("\n"))
    own_lines = lines[reader.line - 1..].first_items(breaks + 1)
    found.push(Row { number: reader.line, text: own_lines.join(" "), cells })
  }

  found
}

fn read_plainly(lines: [Str], separator: csv.Separator) -> List<Row> {
  List.filled_by(lines.size, at => {
    cells = lines[at].split(separator).list().map(it => Text(unicode.trim(it)))
    Row { number: at + 1, text: lines[at], cells }
  })
}

// The words of a row that has no column names above it. In notes such as "Dec 14, Ana $1,200", the
// commas don't separate cells.
pub fn Row.loose_words(self) -> List<Word> {
  has_cells = @text.words().list().any(word => {
    inner = word.trim_suffix(",")
    inner.has(',') and amounts.read(inner) is none
  })

  is_split_otherwise = @text.has('\t') or (@cells.size > 1 and (@text.has(';') or @text.has('|')))
  words.split(if has_cells or is_split_otherwise { @cells } else { [@text] })
}

// A row with no figures is a title or a remark, and so not a payment.
pub fn Row.has_figures(self) -> Bool { @text.bytes.any(it => it.is_digit()) }

pub fn Row.cell(self, column: Int?) -> Str { @cells.get(column else return "") else "" }

pub fn Row.is_blank(self, column: Int?) -> Bool { @cell(column) is "" | "-" | "–" }

// The date in a row's cell, and the rest of that cell. Its weekday may have a column of its own.
pub fn Row.date(
  self,
  column: Int?,
  weekday_column: Int?,
  calendar: Calendar,
) -> (Dated?, List<Word>) {
  var rest = words.split([Text(@cell(column))])
  date = dates.take_date(edit rest, calendar, is_date_cell: true) else return (none, rest)
  (Dated { ..date, weekday: date.weekday else dates.read_weekday(@cell(weekday_column)) }, rest)
}

// A cell that's left blank, or has a dash, is zero.
pub fn Row.amount(self, column: Int?) -> Amount {
  if @is_blank(column) { return 0 }
  amounts.read(@cell(column)) else fail Trouble.no_amount
}
