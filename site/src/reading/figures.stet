// Picks out the amounts from a row that has no column names to say where they are.
import ../rules/money { Amount }
import ./amounts
import ./words { Word }

// An amount, and the words that it was written in.
pub data Figure { amount: Amount, start: Int, end: Int, is_money: Bool, is_whole_cell: Bool }

// Every number in the row.
pub fn all_in(row: [Word]) -> List<Figure> {
  var found = List<Figure>(), start = 0
  for cell in row.chunks_by(it => it.cell) {
    end = start + cell.size
    if row.size > cell.size and figure(row, start, end, true) is some(whole) {
      found.push(whole)
    } else {
      for at in start..end { found.push(figure(row, at, at + 1, false) else continue) }
    }

    start = end
  }

  found
}

fn figure(row: [Word], start: Int, end: Int, is_whole_cell: Bool) -> Figure? {
  text = row[start..end].map(it => it.text).join(" ")
  amount = try amounts.read(text)
  Figure { amount, start, end, is_money: amounts.is_plainly_money(text), is_whole_cell }
}

// The numbers that may be amounts. A bare one, as in "90 min", counts only if there's no other.
pub fn likeliest(row: [Word]) -> List<Figure> {
  all = all_in(row)
  likely = all.filter(it => it.is_money or it.is_whole_cell)
  if likely.is_empty() { all } else { likely }
}

pub fn without(row: [Word], figures: [Figure]) -> List<Word> {
  var rest = row.list()
  for found in reverse figures { rest.remove_range(found.start, found.end) }
  rest.filter(it => it.text is not "$" | "£" | "€" | "+" | "-" | "–" | "*")
}

pub const units: [Str] = ["min", "mins", "minutes", "hr", "hrs", "hour", "hours"]

// Every number in the row, apart from a length of time such as "90 min".
pub fn without_durations(row: [Word]) -> List<Figure> {
  all_in(row).filter(it => not units.has(words.simplified(words.lower_at(row, it.end))))
}
