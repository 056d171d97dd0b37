// Reads the deposits from a paste of her bank statement.
import ../rules/records { Credit }
import ./dates { Calendar }
import ./figures
import ./sheet { Header, Pasted, Row, Trouble }
import ./sums
import ./words

const amount_names: [Str] = [
  "amount", "credit", "credits", "paid in", "money in", "deposit", "deposits", "value", "net",
]

const memo_names: [Str] = [
  "description", "details", "memo", "payee", "narrative", "name", "reference",
]

pub fn read(text: Str, calendar: Calendar) -> Pasted<Credit> {
  rows = sheet.rows(text)
  header = sheet.find_header(rows, amount_names)
  var pasted = Pasted<Credit> {}
  for row in rows[(header?.at else -1) + 1..] {
    if not row.has_figures() or sums.begins_as_total(row.text) { continue }
    credit = read_row(row, header, calendar) catch trouble {
      pasted.note(row, trouble)
      continue
    }

    pasted.items.push(credit)
  }

  pasted
}

fn read_row(row: Row, header: Header?, calendar: Calendar) -> Credit {
  if header is some(named) { read_columns(row, named, calendar) } else { read_loose(row, calendar) }
}

fn read_columns(row: Row, header: Header, calendar: Calendar) -> Credit {
  header.check_width(row)
  var date_words = words.split([Text(row.cell(header.date()))])
  day = sheet.past_day(dates.take_date(edit date_words, calendar), calendar)

  // Some banks have an amount for each direction, and some a word that says which it is.
  amount = row.amount(header.find(["credit amount"]) else header.find(amount_names))
  is_debit = row.cells.any(it => words.simplified(it) is "debit" | "dr")
  if amount <= 0 or is_debit { fail Trouble.unwanted }
  Credit { day, amount, memo: row.cell(header.find(memo_names)) }
}

fn read_loose(row: Row, calendar: Calendar) -> Credit {
  var rest = row.loose_words()
  day = sheet.past_day(dates.take_date(edit rest, calendar), calendar)
  found = figures.likeliest(rest)
  first = found.first() else fail Trouble.no_amount

  // A statement often has the running balance after each amount.
  if found.size > 1 and not found.all(it => it.is_money) { fail Trouble.several_amounts }
  if first.amount <= 0 or words.lower_at(rest, first.end) == "dr" { fail Trouble.unwanted }
  Credit { day, amount: first.amount, memo: words.cells(figures.without(rest, found)).join(" ") }
}
