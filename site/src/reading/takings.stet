// Reads her takings from a paste of a booking app's export, a spreadsheet or plain notes.
import ../rules/records { Taking }
import ./amounts
import ./bills
import ./date_order { Order }
import ./dates { Calendar }
import ./diary
import ./filing
import ./lines_above { LinesAbove, Paid }
import ./money_columns { MoneyColumns, price_names, total_names }
import ./other_columns { service_names }
import ./payments
import ./questions { Answered, Choices, Column, Question }
import ./refunds
import ./results { Pasted }
import ./sheet { Header, Section }
import ./splitting { Row }
import ./stated_fees
import ./sums
import ./tenders
import ./times
import ./troubles { Trouble }
import ./unpaid { Marks }
import ./words

const time_names: [Str] = ["checkout time", "payment time", "end time", "time", "start"]
const client_names: [Str] = ["client name", "customer name", "client", "customer", "name", "who"]

const booking_words: [Str] = ["booked", "booking", "created", "date scheduled", "birth"]

const visit_names: [Str] = [
  "payment", "paid", "appointment", "visit", "service", "scheduled", "start",
]

const method_names: [Str] = [
  "payment method", "method", "payment type", "tender", "paid by", "paid with", "payment", "type",
]

const method_words: [Str] = [
  "method", "payment", "paid", "pay", "how", "via", "mode", "tender", "cash", "card", "note",
  "notes",
]

// `card_fees` has the columns that she says are the card fee.
pub fn read(
  text: Str,
  calendar: Calendar,
  choices: Choices = Map(),
  card_fees: Set<Column> = Set(),
) -> Pasted<Taking> {
  (above, sections) = sections_in(text)
  notes = diary.read(above, calendar)
  if sections.is_empty() { return notes }

  var pasted = Pasted<Taking> {}
  pasted.note_above(above, notes)
  is_mixed = sections.any(it => it.header != sections[0].header)
  for section in sections {
    line = if is_mixed { some(section.line) } else { none }
    for column in read_section(edit pasted, Answered(section, choices, card_fees), calendar) {
      ask_once(edit pasted.doubts, column, line)
    }

    for at in section.header.all_where(stated_fees.may_be_card_fee) {
      ask_once(edit pasted.fee_columns, Column { header: copy section.header, at }, line)
    }
  }

  // No one sum describes exports that have different columns.
  if is_mixed { pasted.summed = [] }
  pasted
}

fn sections_in(text: Str) -> (List<Row>, List<Section>) {
  sheet.sections(splitting.rows(text), total_names + price_names)
}

pub fn order_in(text: Str) -> Order {
  (above, sections) = sections_in(text)
  if sections.is_empty() { return date_order.of_lines(above, true) }
  date_order.of_all(
    sections.map(it => date_order.of_column(it.rows, date_column(it.header, it.rows)))
  )
}

fn ask_once(edit asked: List<Question>, column: Column, line: Int?) {
  if not asked.any(it => it.column == column) { asked.push(Question(column, line)) }
}

// Returns the columns that she has to make a choice for, or has made one for.
fn read_section(edit pasted: Pasted<Taking>, export: Answered, calendar: Calendar) -> List<Column> {
  Section { header, rows, .. } = export.section
  var columns = Columns(header, rows), doubtful = Set<Int>()
  for edit other in columns.money.others {
    other.use = export.uses[other.at]
    if other.use is not none { doubtful.add(other.at) }
  }

  pasted.summed = columns.money.summed().map(it => header.names[it])
  pasted.taken_off = columns.money.chosen(:take_off).map(it => header.names[it])
  var above = LinesAbove()
  for at, row in rows {
    if not row.has_figures() or is_total_row(row, columns, calendar) { continue }
    date = row.date(columns.date, columns.weekday, calendar).0
    pasted.note_date(date)
    paid = {
      entry = read_row(row, export.fee_cells(at), header, columns, calendar)
      if entry is some(found) { above.add(found) }
      entry
    } catch trouble {
      pasted.point_out(export.as_pasted(at), trouble)
      if trouble is :doubtful(others) {
        for other in others { doubtful.add(other.at) }
      }

      above.add_unread(date?.day, trouble, "{row.cell(columns.client)} {row.cell(columns.service)}")
      continue
    }

    if paid is some(found) { pasted.items.append(found.parts) } else { pasted.skipped += 1 }
  }

  export.with_ignored(doubtful)
}

data Columns {
  date: Int?,
  weekday: Int?,
  time: Int?,
  client: Int?,
  service: Int?,
  method: Int?,
  // A row may say how it was paid under one of these instead.
  other_methods: List<Int>,
  // These say whether it's a refund, or was called off.
  notes: List<Int>,
  // An export may have several statuses, and a column such as Amount Refunded.
  statuses: List<Int>,
  refunded: List<Int>,
  marks: Marks,
  money: MoneyColumns,
}

fn Columns.new(header: Header, rows: [Row]) -> Columns {
  note_names = ["status", "type", "event type", "transaction type", "method", "payment method"]
  notes = note_names.filter_map(name => header.find([name]))
  money = MoneyColumns(header, rows)
  (of_visit, date) = (without_booking(header), date_column(header, rows))
  dated = header.all_where(it => words.mentions(it, ["date"]))
  has_booking_date = dated.any(it => it != date and of_visit.names[it].is_empty())

  Columns {
    date,
    weekday: header.weekday(),
    time: if has_booking_date { of_visit.find(time_names) } else { header.find(time_names) },
    client: header.find(client_names),
    service: header.find(service_names),
    method: header.find(method_names),
    other_methods: header.all_where(it => words.mentions(it, method_words)),
    notes,
    statuses: header.all_where(it => words.mentions(it, ["status", "state"])),
    refunded: header.all_where(it => words.mentions(it, ["refunded"])),
    marks: Marks(header.without([money.paid].filter_map(it => it)), notes),
    money,
  }
}

fn without_booking(header: Header) -> Header {
  header.without(header.all_where(it => words.mentions(it, booking_words)))
}

// A date such as Date Booked is used only if the sheet has none for the visit.
fn date_column(header: Header, rows: [Row]) -> Int? {
  (first, of_visit) = (try header.date(), without_booking(header))
  if not of_visit.names[first].is_empty() { return first }
  columns = visit_names.flat_map(name => of_visit.all_where(it => words.mentions(it, [name])))
  columns.first_where(column => holds_dates(header.names[column], rows, column)) else first
}

// A column such as Service or Appointment may have a shade such as "Toner 9/16" instead.
fn holds_dates(name: Str, rows: [Row], column: Int) -> Bool {
  is_for_dates = words.mentions(name, ["date", "day", "time", "start"])
  if not is_for_dates and words.mentions(name, service_names + ["note", "notes"]) { return false }
  rows.any(
    row => date_order.shown_by(calendar => {
      var (date, rest) = row.date(column, none, calendar)
      has_time = times.take_time(edit rest) is not none
      if is_for_dates or has_time or rest.all(it => dates.is_filler(it.text)) { date } else { none }
    }) is not none
  )
}

fn has_date(cell: Str, calendar: Calendar) -> Bool {
  var when = words.split([Text(cell)])
  dates.take_date(edit when, calendar) is not none
}

fn is_total_row(row: Row, columns: Columns, calendar: Calendar) -> Bool {
  if sums.is_surely_total(row.text)
      or sums.is_surely_total(row.cell(columns.client else columns.service)) {
    return true
  }

  sums.begins_with_total(row.text) and not has_date(row.cell(columns.date), calendar)
}

// This is none if the row was called off, or paid nothing.
fn read_row(
  row: Row,
  fee_cells: [Text],
  header: Header,
  columns: Columns,
  calendar: Calendar,
) -> Paid? {
  header.check_width(row)
  notes = columns.notes.map(it => Text(row.cell(it))).join(" ")
  (client, service) = (row.cell(columns.client), row.cell(columns.service))
  charged = columns.marks.charged(row, service, columns.money.gives_payment(row))
  if charged == :nothing { return none }

  (date, beside_date) = row.date(columns.date, columns.weekday, calendar)
  day = filing.past_day(date, calendar)
  var clock = words.split([Text(row.cell(columns.time))]), when = beside_date
  minute = times.take_time(edit clock) else times.take_time(edit when)
  if minute is none and columns.time != columns.date and not clock.is_empty() {
    fail Trouble.no_time
  }

  if sums.begins_with_total(row.text)
      or (minute is none and sums.reads_like_sum("{client} {service}")) {
    fail Trouble.may_be_sum
  }

  remarks = "{notes} {service} {refund_marks(row, columns)}"
  method = method_in(row, columns)
  amounts_paid = if charged is :only_fee(at) {
    payments.fee_alone(row, columns.money, at, method)
  } else {
    payments.in_row(row, columns.money, method)
  }

  var parts = amounts_paid.map(((amount, tender)) => {
    Taking { day, minute, client, service, amount: refunds.signed(amount, remarks), tender }
  })

  // A fee on a row that paid nothing is pointed out, so this comes before such a row is skipped.
  stated_fees.apply(edit parts, fee_cells)
  if parts.is_empty() { return none }
  Paid {
    parts,
    tips: bills.tips_in(row, columns.money).sum(),
    has_method: columns.money.layout is :by_tender(_) or tenders.named_in(method) is not none,
  }
}

fn method_in(row: Row, columns: Columns) -> Text {
  named = row.cell(columns.method)
  if tenders.named_in(named) is not none or tenders.is_split(named) { return named }
  for column in columns.other_methods {
    cell = row.cell(column)
    if tenders.named_in(cell) is not none and money_columns.is_plain(cell) { return cell }
  }

  // Under a bare Type, Other may be a kind of appointment.
  is_other = words.simplified(named) is "other" | "other tender"
  if is_other and columns.other_methods.any(it => it == columns.method) { "cash" } else { named }
}

fn refund_marks(row: Row, columns: Columns) -> Text {
  var marks = columns.statuses
    .map(it => words.simplified(row.cell(it)))
    .filter(it => it == "refund" or it.contains("refunded"))
  for column in columns.refunded {
    cell = row.cell(column)
    if (amounts.read(cell) is some(cents) and cents != 0) or words.mentions(cell, ["yes", "true"]) {
      marks.push("refunded")
    }
  }

  marks.join(" ")
}
