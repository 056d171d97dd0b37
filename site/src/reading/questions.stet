// The form asks two things about a sheet's columns: what to do with one whose figures aren't
// counted, which makes it doubtful, and whether one is the card fee.
import ./sheet { Header }

// What she may answer for a doubtful column.
pub table Use | label: Str {
  add         | "Add it"
  take_off    | "Take it off"
  ignore      | "Ignore it"
}

// A column of one export. In another, the same name may be the payment itself.
pub data Column { header: Header, at: Int }

pub type Choices = Map<Column, Use>

// A column that she's asked about, for either reason, and what the form calls it.
pub data Question { column: Column, label: Text }

// `line` has its column names, and is given if the paste has other exports too.
pub fn Question.new(column: Column, line: Int?) -> Question {
  name = column.header.names[column.at]
  is_unique = column.header.names.count(it => it == name) == 1
  title = if name.is_empty() {
    "Column {column.at + 1}"
  } else if is_unique {
    name
  } else {
    "{name} (column {column.at + 1})"
  }

  Question { column, label: if line is some(number) { "{title}, on line {number}" } else { title } }
}
