// Helpers for the tests that draw what really happened, write it down in the ways that people do,
// and expect to read the same money back.
import ../rules/days
import ../rules/money
import ../rules/records { Taking, Tender }
import ./dates { Calendar }
import ./questions { Choices, Use }
import ./results { Pasted }
import ./takings

// Friday, January 8, 2027.
pub const calendar = Calendar { is_month_first: true, today: 20_826 }

pub type Price = Int where 2_000 <= it <= 90_000
pub type Tip = Int where 100 <= it < 2_000

pub fn pick(drawn: u8, choices: [Str]) -> Text { choices[Int(drawn) % choices.size] }

// As she'd jot it down, without the cents if there are none.
pub fn jotted(cents: Int) -> Text { money.plain(cents).trim_suffix(".00") }

// A sheet of one row, with no client. Such a row is also tried as one of her own sums.
pub fn unnamed_row_of(names: Str, cells: Str) -> Text { "Date,{names}\n12/15,{cells}" }

pub fn row_of(names: Str, cells: Str) -> Text { unnamed_row_of("Client,{names}", "Ana,{cells}") }

// Reads a paste as she would have it, answering for each column by its label until none is left.
pub fn answered(text: Str, answers: [(Str, Use)]) -> Pasted<Taking> {
  var choices: Choices = Map()
  loop {
    pasted = takings.read(text, calendar, choices: choices)
    asked = choices.size
    for doubt in pasted.doubts {
      if answers.first_where(it => it.0 == doubt.label) is some((_, use)) {
        choices[doubt.column] = use
      }
    }

    if choices.size == asked { return pasted }
  }
}

// The payments in a paste of which no line is pointed out.
pub fn paid(text: Str, answers: [(Str, Use)] = []) -> List<(Int, Tender)> {
  pasted = answered(text, answers)
  expect (text, pasted.problems) == (text, [])
  pasted.items.map(it => (Int(it.amount), it.tender))
}

// Whether a paste's last line is pointed out, just as she wrote it, and nothing is counted.
pub fn is_pointed_out(text: Str, answers: [(Str, Use)] = []) -> Bool {
  (pasted, lines) = (answered(text, answers), text.lines())
  pasted.items.is_empty()
    and pasted.problems.map(it => (it.line, it.text))
      == [(Int(lines.size), Text(lines[lines.size - 1]))]
}

// The amounts that are counted, and the numbers of the lines that are pointed out.
pub fn outcome(text: Str) -> (List<Int>, List<Int>) {
  pasted = takings.read(text, calendar)
  (pasted.items.map(it => Int(it.amount)), pasted.problems.map(it => it.line))
}

// The numbers of the lines that are pointed out.
pub fn lines_refused(text: Str, on: Calendar = calendar) -> List<Int> {
  takings.read(text, on).problems.map(it => it.line)
}

pub fn describe(taking: Taking) -> Text {
  at = taking.minute.map(it => days.show_time(it)) else "-"
  names = "{taking.client}/{taking.service}"
  "{days.show_date(taking.day)} {at} {names} {money.plain(taking.amount)} {taking.tender.name}"
}

// The same payments as `paid` gives, with all that was read of each.
pub fn taken(text: Str) -> List<Text> {
  pasted = takings.read(text, calendar)
  expect pasted.problems == []
  pasted.items.map(describe)
}
