// Reads the deposits from a paste of her bank statement.
import ../rules/money { Amount }
import ../rules/records { Credit }
import ./amounts
import ./date_order { Order }
import ./dates { Calendar, Dated }
import ./directions { Direction, Step }
import ./figures { Figure }
import ./filing
import ./results { Pasted }
import ./sheet { Header, Section }
import ./splitting { Row }
import ./sums
import ./times
import ./troubles { Trouble }
import ./words { Word }

const amount_names: [Str] = [
  "amount", "credit", "credits", "paid in", "money in", "deposit", "deposits", "value", "net", "in",
  "received", "inflow", "additions",
]

const outgoing_names: [Str] = ["withdrawals", "debits", "paid out", "money out"]

const memo_names: [Str] = [
  "description", "details", "memo", "payee", "narrative", "name", "reference",
]

const type_names: [Str] = [
  "type", "direction", "debit credit", "credit debit", "dr cr", "cr dr", "d c",
]

const not_arrived_words: [Str] = ["pending", "reverted", "failed", "declined"]

// A row by itself. Whether it's a deposit may depend on the rows around it.
data Line {
  row: Row,
  date: Dated?,
  // This is none if the row only states a balance or a total.
  amount: Amount? = none,
  memo: Text = "",
  balance: Amount?,
  has_arrived: Bool = true,
  // What a sign, a column or a label says outright, and what the wording only suggests.
  stated: Direction? = none,
  hinted: Direction? = none,
  // A dash before the amount is a minus sign only if other rows have a plus.
  has_plus: Bool = false,
  has_dash: Bool = false,
  // In "9.30 Square 72.90", the amount and the balance may really be a time and the amount.
  may_be_time: Bool = false,
  amount_after_time: Amount? = none,
  // In "Rent 300 700.00", the amount may really be a balance. These are then the amount and memo.
  if_bare: (Amount, Text)? = none,
}

pub fn read(text: Str, calendar: Calendar) -> Pasted<Credit> {
  (above, sections) = sections_in(text)
  unnamed = above.map(it => Placed { row: it, columns: none })
  loose = read_rows(unnamed, calendar)
  if sections.is_empty() { return loose }

  titles = unnamed.filter(it => not it.row.has_figures())
  var pasted = read_rows(titles + sections.flat_map(place), calendar)
  pasted.note_above(above, loose)
  pasted.problems.sort_by(it => it.line)
  pasted
}

fn sections_in(text: Str) -> (List<Row>, List<Section>) {
  sheet.sections(splitting.rows(text), amount_names + outgoing_names)
}

pub fn order_in(text: Str) -> Order {
  (above, sections) = sections_in(text)
  if sections.is_empty() { return date_order.of_lines(above, false) }
  date_order.of_all(sections.map(it => date_order.of_column(it.rows, it.header.date())))
}

// A row, and the columns that it's under.
data Placed { row: Row, columns: Columns? }

fn place(section: Section) -> List<Placed> {
  columns = Columns(section.header)
  section.rows.map(row => Placed { row, columns })
}

fn read_rows(rows: [Placed], calendar: Calendar) -> Pasted<Credit> {
  var pasted = Pasted<Credit> {}
  unsettled = read_lines(rows, calendar, edit pasted)
  lines = settle_times(settle_bare_amounts(unsettled), edit pasted)
  moved = directions.by_balance(steps(lines))

  // Where spending has a minus sign, "PayPal withdrawal 50.00" is money coming in.
  has_signs = lines.any(it => (it.amount else 0) < 0)
  has_pluses = lines.any(it => it.has_plus)
  for line in lines {
    amount = line.amount else continue
    hinted: Direction? = if has_pluses and line.has_dash {
      :money_out
    } else if has_signs {
      none
    } else {
      line.hinted
    }

    direction = line.stated else moved.get(line.row.number)?.direction else hinted else :money_in
    credit = deposit(line, amount, direction, calendar) catch trouble {
      pasted.point_out(line.row, trouble)
      continue
    }

    if credit is some(found) { pasted.items.push(found) } else { pasted.skipped += 1 }
  }

  pasted.problems.sort_by(it => it.line)
  pasted
}

// This is none if no money came in.
fn deposit(line: Line, amount: Amount, direction: Direction, calendar: Calendar) -> Credit? {
  day = filing.past_day(line.date, calendar)
  if amount <= 0 or direction == :money_out { return none }
  if not line.has_arrived { fail Trouble.not_arrived }
  Credit { day, amount, memo: line.memo }
}

// The numbers of the lines whose figures the running balance bears out.
fn borne_out(lines: [Line]) -> Set<Int> {
  var found = Set<Int>()
  for number, move in directions.by_balance(steps(lines)) {
    found.add(number)
    found.add(move.previous_line)
  }

  found
}

fn settle_bare_amounts(lines: [Line]) -> List<Line> {
  reread = lines.map(line => {
    (amount, memo) = line.if_bare else return line
    Line { ..line, amount, memo, balance: line.amount }
  })

  in_balance = borne_out(reread)
  List.filled_by(lines.size, at => {
    if in_balance.has(lines[at].row.number) { reread[at] } else { lines[at] }
  })
}

// A figure that could be a time is an amount only if the running balance bears that out.
fn settle_times(lines: [Line], edit pasted: Pasted<Credit>) -> List<Line> {
  in_balance = borne_out(lines)
  var settled = List<Line>()
  has_balances = lines.any(it => {
    it.amount is not none and it.balance is not none and not it.may_be_time
  })

  for line in lines {
    if not line.may_be_time or in_balance.has(line.row.number) {
      settled.push(line)
    } else if line.amount_after_time is some(amount) and not has_balances {
      settled.push(Line { ..line, amount, balance: none })
    } else {
      pasted.point_out(line.row, :time_or_amount)
    }
  }

  settled
}

// An opening balance may have no date, and then takes its neighbor's.
fn steps(lines: [Line]) -> List<Step> {
  var day = lines.filter_map(it => it.date?.day).first() else return []
  var found = List<Step>()
  for line in lines {
    day = line.date?.day else day
    found.push(Step { line: line.row.number, day, amount: line.amount, balance: line.balance })
  }

  found
}

fn read_lines(rows: [Placed], calendar: Calendar, edit pasted: Pasted<Credit>) -> List<Line> {
  var lines = List<Line>(), heading: Direction? = none
  for Placed { row, columns } in rows {
    if not row.has_figures() {
      if is_heading(row) { heading = directions.of_title(row.text) }
      continue
    }

    var line = read_row(row, columns, calendar) catch trouble {
      pasted.point_out(row, trouble)
      continue
    }

    if line.amount is not none { pasted.note_date(line.date) }
    line.has_arrived = not words.mentions(status_of(row, columns), not_arrived_words)
    line.hinted = heading else line.hinted
    lines.push(line)
  }

  lines
}

// With no column for it, a status may have any cell to itself. With no names, it may be anywhere.
fn status_of(row: Row, columns: Columns?) -> Text {
  named = columns else return row.text
  if named.statuses.is_empty() {
    row.cells.filter(it => words.spelled(it).size == 1).join(" ")
  } else {
    named.statuses.map(it => Text(row.cell(it))).join(" ")
  }
}

// A printed statement lists its deposits under one heading, and its withdrawals under another.
fn is_heading(row: Row) -> Bool {
  words.mentions(row.text, [
    "deposits", "credits", "money in", "withdrawals", "debits", "money out",
  ])
}

fn read_row(row: Row, columns: Columns?, calendar: Calendar) -> Line {
  if columns is some(named) {
    read_columns(row, named, calendar)
  } else {
    read_loose(row, calendar)
  }
}

data Columns {
  header: Header,
  date: Int?,
  weekday: Int?,
  memo: Int?,
  balance: Int?,
  types: List<Int>,
  statuses: List<Int>,
  amount: Int?,
  // Some banks have an amount for each direction.
  is_amount_incoming: Bool,
  outgoing: List<Int>,
}

fn Columns.new(header: Header) -> Columns {
  outgoing = header.all_where(it => directions.of_title(it) == some(:money_out))
  rest = header.without(outgoing + [header.date()].filter_map(it => it))
  amount = rest.find(["credit amount"]) else rest.find(amount_names)
  Columns {
    header,
    date: header.date(),
    weekday: header.weekday(),
    memo: header.find(memo_names),
    balance: header.find(["balance", "bal"]),
    types: header.all_where(it => words.mentions(it, type_names)),
    statuses: header.all_where(it => words.mentions(it, ["status", "state"])),
    amount,
    is_amount_incoming: amount is some(at)
      and directions.of_title(header.names[at]) == some(:money_in),
    outgoing,
  }
}

fn read_columns(row: Row, columns: Columns, calendar: Calendar) -> Line {
  date = row.date(columns.date, columns.weekday, calendar).0
  (memo, balance) = (row.cell(columns.memo), amounts.read(row.cell(columns.balance)))
  if states_sum(row, memo, date) { return Line { row, date, balance } }

  columns.header.check_width(row)
  if date is none { fail Trouble.no_date }

  // Money that came in may be under a name that the page doesn't know.
  is_unplaced =
    columns.amount is none and columns.outgoing.all(it => (amounts.read(row.cell(it)) else 0) == 0)
  if is_unplaced { fail Trouble.no_amount }

  amount = row.amount(columns.amount)
  by_type = columns.types.filter_map(it => directions.of_type(row.cell(it))).first()
  is_under_outgoing = columns.outgoing.any(it => amounts.read(row.cell(it))?.abs() == amount)
  is_withdrawal =
    columns.types.any(it => words.mentions(row.cell(it), ["withdrawal", "withdrawals"]))
  stated: Direction? = if columns.is_amount_incoming or by_type == some(:money_in) {
    :money_in
  } else if is_under_outgoing or is_withdrawal {
    :money_out
  } else {
    none
  }

  Line {
    row,
    date,
    amount,
    memo,
    balance,
    stated: if has_outgoing_label(row) { :money_out } else { stated },
    hinted: by_type else directions.of_wording(memo),
  }
}

// A dated row that only begins like a total may be from a processor such as Total Merchant.
fn states_sum(row: Row, memo: Str, date: Dated?) -> Bool {
  if sums.is_bank_sum(row.text) or sums.is_bank_sum(memo) { return true }
  if not sums.begins_with_total(row.text) { return false }
  if date is not none { fail Trouble.may_be_bank_sum }
  true
}

fn has_outgoing_label(row: Row) -> Bool {
  row.cells.any(it => words.simplified(it) is "debit" | "dr" | "withdrawal")
}

fn read_loose(row: Row, calendar: Calendar) -> Line {
  all = row.loose_words()
  var rest = copy all
  date = dates.take_leading(edit rest, calendar) else dates.take_date(edit rest, calendar)
  time_at = take_sure_time(all, edit rest)
  found = figures.likeliest(rest)
  last = found.last().map(it => signed(rest, it))
  memo = memo_in(rest, found)
  if states_sum(row, memo, date) {
    has_balance = found.size > 1 or words.mentions(memo, ["balance", "bal", "forward"])
    return Line { row, date, balance: if has_balance { last } else { none } }
  }

  if date is none { fail Trouble.no_date }

  // In "0.00 72.90 1,072.90", the first is an empty column for money going out.
  leading = found.first() else fail Trouble.no_amount
  first = if found.size > 2 and leading.amount == 0 { found[1] } else { leading }

  // A statement often has the running balance after each amount.
  if found.size > 1 and not found.all(it => it.is_money) { fail Trouble.several_amounts }
  if found.size > 1 and first.amount == 0 { fail Trouble.several_amounts }
  bare = figures.all_in(rest).first_where(it => it.end == first.start and found.size == 1)
  is_set_apart = found.size == 2 and found[1].start > first.end
  before = words.lower_at(rest, first.start - 1)
  has_plus = rest[first.start].text.starts_with("+") or before == "+"
  is_marked_in = has_plus or words.lower_at(rest, first.end) == "cr"
  Line {
    row,
    date,
    amount: signed(rest, first),
    memo,
    balance: if found.size > 1 { last } else { none },
    stated: if has_outgoing_label(row) {
      :money_out
    } else if is_marked_in {
      :money_in
    } else {
      none
    },
    hinted: directions.of_wording(memo),
    has_plus,
    has_dash: before is "-" | "–",
    may_be_time: time_at == first.start and figures.all_in(rest).size > 1,
    amount_after_time: if is_set_apart { last } else { none },
    if_bare: bare.map(it => (it.amount, memo_in(rest, [it, first]))),
  }
}

fn memo_in(row: [Word], found: [Figure]) -> Text {
  words.cells(figures.without(row, found)).join(" ")
}

// Removes a time such as 9.30 that has AM or PM, or comes before both an amount and a balance.
// Otherwise, returns the place of a leading figure that could still be one.
fn take_sure_time(all: [Word], edit rest: List<Word>) -> Int? {
  has_am_or_pm = rest.any(it => it.text.lower_ascii().replace(".", "") is "am" | "pm")
  if has_am_or_pm and times.take_time(edit rest) is not none { return none }
  at = try times.find_leading(all, rest)
  later = figures.likeliest(rest).filter(it => it.start > at)
  if later.size < 2 or later[0].amount == 0 { return at }
  _ = rest.remove(at)
  none
}

// Some banks write DR, or OD for overdrawn, in place of a minus sign, or set it apart.
fn signed(row: [Word], figure: Figure) -> Amount {
  before = words.lower_at(row, figure.start - 1)
  has_minus = before.replace("−", "-") is "-$" | "-£" | "-€" or before == "−"
  if has_minus or words.lower_at(row, figure.end) is "dr" | "od" {
    -figure.amount.abs()
  } else {
    figure.amount
  }
}
