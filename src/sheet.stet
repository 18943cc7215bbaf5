// A table of results, and how it's written out.
import csv
import unicode { Align }

pub data Column { heading: Text, align: Align }

// An empty cell is one that has no value, which is never the same as 0.
pub data Sheet { columns: List<Column>, rows: List<List<Text>> = [] }

pub fn words(heading: Str) -> Column { Column { heading, align: :left } }
pub fn figures(heading: Str) -> Column { Column { heading, align: :right } }

pub fn Sheet.add(edit self, take row: List<Text>) {
  require row.size == @columns.size

  @rows.push(row)
}

pub fn Sheet.aligned(self) -> Text {
  var lines: List<List<Text>> = [@columns.map(column => column.heading)]
  for row in @rows {
    lines.push(row.map(cell => if cell.is_empty() { "-" } else { cell }))
  }

  unicode.format_table(lines, @columns.map(column => column.align))
}

// Names come from a file, so they're written in a way that no spreadsheet will run as a formula.
pub fn Sheet.csv(self) -> Text {
  var writer = csv.Writer.for_people(',', line_ending: :lf)
  writer.write_row(@columns.map(column => column.heading))
  for row in @rows { writer.write_row(row) }
  writer.take_text()
}
