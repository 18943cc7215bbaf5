// Gathers the entries that count for each stove, from its own log or from its rows of
// placements.csv.
import ./logs { Entry }
import ./placements { Placement, Stay }
import ./roster { Stove }
import ./trial_files { read_log }
import ./warnings

// A file is read just once, so `waiting` keeps what counts for each of its rows, by line, until
// that row's turn.
pub type StoveLogs { folder: Path, rows: List<Placement>, waiting: Map<Int, List<Entry>> = Map() }

pub fn StoveLogs.new(take folder: Path, take rows: List<Placement>) -> StoveLogs {
  StoveLogs { folder, rows }
}

pub fn StoveLogs.entries_of(edit self, stove: Stove) -> List<Entry> {
  if stove.log is some(log) {
    return placements.counted(read_log(@folder, log, :stove), Stay {}, stove.dates)
  }

  var entries = List<Entry>()
  for row in @rows.filter(each => each.is_on(stove)) {
    if not @waiting.has(row.line) { @read_file_of(row) }
    own = @waiting.swap_remove(row.line) else panic("its file has been read")
    if own.all(entry => entry.temperature is none) { warnings.about_empty_row(row) }
    entries.append(own)
  }

  entries
}

fn StoveLogs.read_file_of(edit self, row: Placement) {
  log = read_log(@folder, row.log, :stove)
  for other in @rows {
    if other.file == row.file {
      @waiting[other.line] = placements.counted(log, other.stay, other.stove.dates)
    }
  }
}
