// Helpers for the tests that draw what really happened, write it down in the ways that people do,
// and expect to read the same money back.
import ../rules/money
import ../rules/records { Tender }
import ./dates { Calendar }
import ./takings

pub const calendar = Calendar { is_month_first: true, today: 20_826 }

pub type Price = Int where 2_000 <= it <= 90_000
pub type Tip = Int where 100 <= it < 2_000

pub fn pick(drawn: u8, choices: [Str]) -> Text { choices[Int(drawn) % choices.size] }

// As she'd jot it down, without the cents if there are none.
pub fn jotted(cents: Int) -> Text { money.plain(cents).trim_suffix(".00") }

// The payments in a paste of which no line is pointed out.
pub fn paid(text: Str) -> List<(Int, Tender)> {
  pasted = takings.read(text, calendar)
  expect pasted.problems == []
  pasted.items.map(it => (Int(it.amount), it.tender))
}

// Whether a paste's last line is pointed out, and nothing is counted.
pub fn is_pointed_out(text: Str) -> Bool {
  pasted = takings.read(text, calendar)
  pasted.items.is_empty() and pasted.problems.map(it => it.line) == [text.lines().size]
}

// The amounts that are counted, and the numbers of the lines that are pointed out.
pub fn outcome(text: Str) -> (List<Int>, List<Int>) {
  pasted = takings.read(text, calendar)
  (pasted.items.map(it => Int(it.amount)), pasted.problems.map(it => it.line))
}
