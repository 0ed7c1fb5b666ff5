// Lines up columns of text under their headings.
import unicode { Align }

pub data Column { heading: Text, alignment: Align, cells: List<Text> }

pub fn left(heading: Str, take cells: List<Text>) -> Column {
  Column { heading, alignment: :left, cells }
}

pub fn right(heading: Str, take cells: List<Text>) -> Column {
  Column { heading, alignment: :right, cells }
}

// A column has a cell for each row, or else it has none and is left out. Each line is indented.
pub fn text(take columns: List<Column>) -> Text {
  require columns.any(column => not column.cells.is_empty())

  columns.retain(column => not column.cells.is_empty())
  var rows: List<List<Text>> = [columns.map(column => column.heading)]
  for index in 0..columns[0].cells.size {
    // The cells are moved and not copied, since an exact fraction can have thousands of digits.
    rows.push(List.filled_by(columns.size, at => replace(edit columns[at].cells[index], "")))
  }

  var indented = ""
  for line in unicode.format_table(rows, columns.map(column => column.alignment)).lines() {
    indented.add("  {line}\n")
  }

  indented
}

test "a column with no cells is left out, and a blank cell adds no spaces to the end of its line" {
  columns: List<Column> = [
    right("#", ["9", "10"]),
    right("Income", []),
    left("Limit", ["kept", "broken"]),
    left("", ["", "slow"]),
  ]
  expect text(columns) == "   #  Limit\n   9  kept\n  10  broken  slow\n"
}
