// When each logger was on which stove, from placements.csv.
import unicode
import ./input { Mistake }
import ./logs { Entry }
import ./roster { Household, Stove }
import ./units { Dates, Minute }

// A logger needs this many minutes to reach its stove's heat.
const settling_minutes = 10

// The time for which a logger was on a stove. None sets no limit.
pub data Stay { placed: Minute? = none, removed: Minute? = none }

// A file can have several names, through a link or on a disk that ignores case.
pub data FileId { device: Int, inode: Int }

// A row of placements.csv.
pub data Placement { line: Int, stove: Stove, log: Text, file: FileId, stay: Stay }

fn Stay.counts(self, minute: Minute) -> Bool {
  (@placed is not some(placed) or placed + settling_minutes <= minute)
    and (@removed is not some(removed) or minute <= removed)
}

// The entries of a log that count for its stove. The others have to go before the log is cleaned,
// or they could make one of these look like a spike or part of a stuck run.
pub fn counted(entries: [Entry], stay: Stay, dates: Dates) -> List<Entry> {
  entries.filter(entry => stay.counts(entry.at) and dates.has_minute(entry.at))
}

// `identify` is given each row's line and log, and may refuse that file.
pub fn parse(
  text: Str,
  households: [Household],
  identify: fn(Int, Str) -> FileId fails Mistake,
) -> List<Placement> {
  var stoves = Map<(Text, Text), Stove>(), rows = List<Placement>()
  for household in households {
    for stove in household.stoves { stoves[key_of(household.name, stove.name)] = stove }
  }

  input.each_row(text, ["household", "stove", "log", "placed", "removed"], (line, cells) => {
    [home, name, log, placed, removed] = cells else panic("there's a cell for each column")
    if [home, name, log].any(cell => cell.is_empty()) {
      fail Mistake { line, message: "a row needs a household, a stove and a log" }
    }

    stove = stoves.get(key_of(home, name))
      else fail Mistake { line, message: "{home}'s {name} isn't in stoves.csv" }
    if stove.log is not none {
      fail Mistake {
        line,
        message: "{home}'s {name} already has a log in stoves.csv, line {stove.line}",
      }
    }

    stay = parse_stay(placed, removed, line)
    rows.push(Placement { line, stove, log, file: identify(line, log), stay })
  })

  check_overlaps(rows)
  rows
}

fn key_of(home: Str, stove: Str) -> (Text, Text) {
  (unicode.name_key(home), unicode.name_key(stove))
}

fn parse_stay(placed: Str, removed: Str, line: Int) -> Stay {
  stay = Stay { placed: parse_limit(placed, line), removed: parse_limit(removed, line) }
  if stay.placed is some(from) and stay.removed is some(to) and to <= from {
    fail Mistake { line, message: "removed, {removed}, isn't after placed, {placed}" }
  }

  stay
}

fn parse_limit(text: Str, line: Int) -> Minute? {
  if text.is_empty() { none } else { input.parse_time(text, line) }
}

pub fn Placement.is_on(self, stove: Stove) -> Bool { @stove.line == stove.line }

fn Stay.starts_before_end_of(self, other: Stay) -> Bool {
  @placed is not some(placed) or other.removed is not some(removed) or placed < removed
}

// A stove has one logger at a time, and a logger is on one stove at a time. Rows may touch.
fn Placement.clashes_with(self, other: Placement) -> Bool {
  (@is_on(other.stove) or @file == other.file)
    and @stay.starts_before_end_of(other.stay)
    and other.stay.starts_before_end_of(@stay)
}

fn check_overlaps(rows: [Placement]) {
  for at, row in rows {
    earlier = rows[..at].first_where(other => row.clashes_with(other)) else continue
    shared = if row.is_on(earlier.stove) { "stove" } else { "file" }
    fail Mistake {
      line: row.line,
      message: "its times overlap those of line {earlier.line}, which has the same {shared}",
    }
  }
}
