// What the trial's CSV files have in common.
import csv
import ./units { Minute }

// A mistake in a file, which the team has to mend before any figure can be trusted.
pub data Mistake { line: Int, message: Text }

// Passes each row's line number and its trimmed cells, in the order of `columns`, to `handle`.
// Other columns are ignored, and an empty file has no rows. Those that are also in `optional` may
// be missing, and are then blank.
pub fn each_row(
  text: Str,
  columns: [Str],
  handle: fn(Int, [Str]) fails Mistake,
  optional: [Str] = [],
) {
  {
    var reader = csv.named_reader(text, ',')
    if reader.names.is_empty() { return }
    reader.rename_columns(name => name.trim().lower_ascii())
    positions = columns.map(column => position_of(reader.names, column, optional))
    while reader.next() {
      cells =
        positions.map(position => if position is some(at) { reader.row[at].trim() } else { "" })

      // A spreadsheet saves a row that was cleared as a line of commas.
      if cells.any(cell => not cell.is_empty()) { handle(reader.line, cells) }
    }
  } catch csv.ParseError(e) {
    fail Mistake { line: e.line, message: "{e.kind.message()}" }
  }
}

fn position_of(names: [Text], column: Str, optional: [Str]) -> Int? {
  position = names.find_where(name => name == column)
  if position is none and not optional.has(column) {
    fail Mistake { line: 1, message: "there's no column called {column}" }
  }

  position
}

pub fn parse_time(text: Str, line: Int) -> Minute {
  units.parse_minute(text)
    else fail Mistake { line, message: "\"{text}\" isn't a time like 2026-03-02 06:30" }
}
