// The form asks two things about a sheet's columns: what to do with one whose figures aren't
// counted, which makes it doubtful, and whether one is the card fee.
import ./sheet { Header, Section }
import ./splitting { Row }

// What she may answer for a doubtful column.
pub table Use | label: Str {
  add         | "Add it"
  take_off    | "Take it off"
  ignore      | "Ignore it"
}

// A column of one export. In another, the same name may be the payment itself.
pub data Column { header: Header, at: Int }

pub type Choices = Map<Column, Use>

// A column that she's asked about, for either reason, and what the form calls it.
pub data Question { column: Column, label: Text }

// `line` has its column names, and is given if the paste has other exports too.
pub fn Question.new(column: Column, line: Int?) -> Question {
  name = column.header.names[column.at]
  is_unique = column.header.names.count(it => it == name) == 1
  title = if name.is_empty() {
    "Column {column.at + 1}"
  } else if is_unique {
    name
  } else {
    "{name} (column {column.at + 1})"
  }

  Question { column, label: if line is some(number) { "{title}, on line {number}" } else { title } }
}

// An export as she has answered for it. Neither a column that she ignores nor the card fee is part
// of what a client paid, so `section` is as if she had deleted them. That renumbers the rest, and
// only this type knows where they were. Every position that it takes is one in `section`.
pub type Answered {
  pub readonly section: Section,
  // Her choice for each of that section's columns.
  pub readonly uses: List<Use?>,
  whole: read Section,
  kept: List<Column>,
  ignored: List<Column>,
  card_fees: List<Column>,
}

pub fn Answered.new(whole: Section, choices: Choices, card_fees: Set<Column>) -> Answered {
  all = List.filled_by(whole.header.names.size, at => Column { header: whole.header, at })
  fees = all.filter(it => card_fees.has(it))
  ignored = all.filter(it => choices.get(it) == some(:ignore) and not card_fees.has(it))
  deleted = (ignored + fees).map(it => it.at)
  kept = all.filter(it => not deleted.has(it.at))
  Answered {
    section: whole.without(deleted),
    uses: kept.map(it => choices.get(it)),
    whole,
    kept,
    ignored,
    card_fees: fees,
  }
}

// A row with all its cells, which is how she's shown it.
pub fn Answered.as_pasted(self, row_at: Int) -> read Row { @whole.rows[row_at] }

// What a row has under the card fee, apart from blanks.
pub fn Answered.fee_cells(self, row_at: Int) -> List<Text> {
  row = @as_pasted(row_at)
  @card_fees.filter(it => not row.is_blank(it.at)).map(it => Text(row.cell(it.at)))
}

// The columns at these positions and those that she ignores, in the order that they were pasted.
pub fn Answered.with_ignored(self, positions: Set<Int>) -> List<Column> {
  (@ignored + positions.keys().map(it => @kept[it])).sorted_by(it => it.at)
}
