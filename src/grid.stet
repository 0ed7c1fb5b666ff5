// Lines up columns of text under their headings.
import unicode { Align }

pub data Column { heading: Text, alignment: Align, cells: List<Text> }

pub fn left(heading: Str, take cells: List<Text>) -> Column {
  Column { heading, alignment: :left, cells }
}

pub fn right(heading: Str, take cells: List<Text>) -> Column {
  Column { heading, alignment: :right, cells }
}

// A column has a cell for each row, or else it has none and is left out. Each line is indented.
pub fn text(take columns: List<Column>) -> Text {
  var rows = List<List<Text>>(), alignments = List<Align>()
  for column in take columns {
    if column.cells.is_empty() { continue }
    alignments.push(column.alignment)
    rows.grow_to(column.cells.size + 1, [])
    rows[0].push(column.heading)
    for index, cell in take column.cells { rows[index + 1].push(cell) }
  }

  unicode.format_table(rows, alignments).lines().map(line => "  {line}\n").join("")
}

test "a column with no cells is left out, and a blank cell adds no spaces to the end of its line" {
  columns: List<Column> = [
    right("#", ["9", "10"]),
    right("Income", []),
    left("Limit", ["kept", "broken"]),
    left("", ["", "slow"]),
  ]
  expect text(columns) == "   #  Limit\n   9  kept\n  10  broken  slow\n"
}
