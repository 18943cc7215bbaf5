// What the trial's CSV files have in common.
import csv

// A mistake in a file, which the team has to mend before any figure can be trusted.
pub data Mistake { line: Int, message: Text }

// Passes each row's line number and its trimmed cells, in the order of `columns`, to `handle`.
// Other columns are ignored, and an empty file has no rows.
pub fn each_row(text: Str, columns: [Str], handle: fn(Int, [Str]) fails Mistake) {
  {
    var reader = csv.named_reader(text, ',')
    if reader.names.is_empty() { return }
    reader.rename_columns(name => name.trim().lower_ascii())
    positions = columns.map(column => position_of(reader.names, column))
    while reader.next() {
      cells = positions.map(at => reader.row[at].trim())

      // A spreadsheet saves a row that was cleared as a line of commas.
      if cells.any(cell => not cell.is_empty()) { handle(reader.line, cells) }
    }
  } catch csv.ParseError(e) {
    fail Mistake { line: e.line, message: "{e.kind.message()}" }
  }
}

fn position_of(names: [Text], column: Str) -> Int {
  names.find_where(name => name == column)
    else fail Mistake { line: 1, message: "there's no column called {column}" }
}
