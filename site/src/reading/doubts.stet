// What she's asked about a column whose figures aren't counted, and what she may answer.
import ./sheet { Header }

pub table Use | label: Str {
  add         | "Add it"
  take_off    | "Take it off"
  ignore      | "Ignore it"
}

// A column of one export. In another, the same name may be the payment itself.
pub data Column { header: Header, at: Int }

pub type Choices = Map<Column, Use>

pub data Doubt { column: Column, label: Text }

// `line` has its column names, and is given if the paste has other exports too.
pub fn Doubt.new(column: Column, line: Int?) -> Doubt {
  name = column.header.names[column.at]
  is_unique = column.header.names.count(it => it == name) == 1
  title = if name.is_empty() {
    "Column {column.at + 1}"
  } else if is_unique {
    name
  } else {
    "{name} (column {column.at + 1})"
  }

  Doubt { column, label: if line is some(number) { "{title}, on line {number}" } else { title } }
}
