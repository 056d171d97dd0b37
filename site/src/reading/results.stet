// What a reader makes of a paste, for the form to show.
import ./dates { Dated }
import ./questions { Question }
import ./splitting { Row }
import ./troubles { Trouble }

// A line that seemed to matter, and couldn't be read.
pub data Problem { line: Int, text: Text, trouble: Trouble }

// What came of a paste. `skipped` counts the lines that were understood and brought no money in.
pub data Pasted<T: Owned> {
  items: List<T> = [],
  problems: List<Problem> = [],
  skipped: Int = 0,
  // The names of the columns that were added up for each amount, and taken off it, if it has names.
  summed: List<Text> = [],
  taken_off: List<Text> = [],
  // The doubtful columns, which she has to make a choice for, or has made one for.
  doubts: List<Question> = [],
  // The columns that may be the card fee.
  fee_columns: List<Question> = [],
  // Whether any of its dates has no year.
  lacks_year: Bool = false,
}

pub fn Pasted.note_date<T: Owned>(edit self, date: Dated?) {
  if date?.has_year == false { @lacks_year = true }
}

pub fn Pasted.point_out<T: Owned>(edit self, row: Row, trouble: Trouble) {
  @problems.push(Problem { line: row.number, text: row.text, trouble })
}

// What's above the column names is a title, unless some of it reads as money.
pub fn Pasted.note_above<T: Owned>(edit self, above: [Row], as_read: Pasted<T>) {
  has_money = not as_read.items.is_empty()
    or as_read.problems.any(it => it.trouble is :wrong_weekday(_, _) | :in_future | :not_arrived)
  if not has_money { return }
  for row in above.filter(it => it.has_figures()) { @point_out(row, :above_names) }
}
