// When each logger was on which stove, from placements.csv.
import unicode
import ./input { Mistake }
import ./logs { Entry }
import ./roster { Household, Stove }
import ./units { Dates, Minute }

// A logger needs this many minutes to reach its stove's heat.
const settling_minutes = 10

// The time for which a logger was on a stove. None sets no limit.
pub data Stay { placed: Minute? = none, removed: Minute? = none }

// A file can have several names, through a link or on a disk that ignores case.
pub data FileId { device: Int, inode: Int }

// A row of placements.csv.
pub data Placement { line: Int, stove: Stove, log: Text, file: FileId, stay: Stay }

fn Stay.counts(self, minute: Minute) -> Bool {
  (@placed is not some(placed) or placed + settling_minutes <= minute)
    and (@removed is not some(removed) or minute <= removed)
}

// The logger was on the stove in this minute, and had been for at least `minutes`.
spec fn was_on(stay: Stay, minute: Int, minutes: Int) -> Bool {
  (if stay.placed is some(placed) { placed + minutes <= minute })
    and (if stay.removed is some(removed) { minute <= removed })
}

// The entries of a log that count for its stove. The others have to go before the log is cleaned,
// or they could make one of these look like a spike or part of a stuck run.
pub fn counted(entries: [Entry], stay: Stay, dates: Dates) -> List<Entry> {
  claim result == entries.filter(
    entry => was_on(stay, entry.at, 10) and units.is_minute_within(dates, entry.at)
  )

  entries.filter(entry => stay.counts(entry.at) and dates.has_minute(entry.at))
}

// Two logs that differ only while the logger was off the stove give it the same entries.
pub proof fn time_off_is_ignored(one: [Entry], other: [Entry], stay: Stay, dates: Dates) {
  require one.filter(entry => was_on(stay, entry.at, 0))
    == other.filter(entry => was_on(stay, entry.at, 0))
  claim counted(one, stay, dates) == counted(other, stay, dates)
}

// `identify` is given each row's line and log, and may refuse that file.
pub fn parse(
  text: Str,
  households: [Household],
  identify: fn(Int, Str) -> FileId fails Mistake,
) -> List<Placement> {
  // No reading counts for two rows, and no stove has two loggers' readings for one minute.
  claim if succeeds {
    every i in 0..result.size {
      every j in 0..i {
        if are_rivals(result[i], result[j]) {
          every minute: Int {
            not (was_on(result[i].stay, minute, 10) and was_on(result[j].stay, minute, 10))
          }
        }
      }
    }
  }

  var stoves = Map<(Text, Text), Stove>(), rows = List<Placement>()
  for household in households {
    for stove in household.stoves { stoves[key_of(household.name, stove.name)] = stove }
  }

  input.each_row(text, ["household", "stove", "log", "placed", "removed"], (line, cells) => {
    [home, name, log, placed, removed] = cells else panic("there's a cell for each column")
    if [home, name, log].any(cell => cell.is_empty()) {
      fail Mistake { line, message: "a row needs a household, a stove and a log" }
    }

    stove = stoves.get(key_of(home, name))
      else fail Mistake { line, message: "{home}'s {name} isn't in stoves.csv" }
    if stove.log is not none {
      fail Mistake {
        line,
        message: "{home}'s {name} already has a log in stoves.csv, line {stove.line}",
      }
    }

    stay = parse_stay(placed, removed, line)
    rows.push(Placement { line, stove, log, file: identify(line, log), stay })
  })

  check_overlaps(rows)
  rows
}

fn key_of(home: Str, stove: Str) -> (Text, Text) {
  (unicode.name_key(home), unicode.name_key(stove))
}

fn parse_stay(placed: Str, removed: Str, line: Int) -> Stay {
  stay = Stay { placed: parse_limit(placed, line), removed: parse_limit(removed, line) }
  if stay.placed is some(from) and stay.removed is some(to) and to <= from {
    fail Mistake { line, message: "removed, {removed}, isn't after placed, {placed}" }
  }

  stay
}

fn parse_limit(text: Str, line: Int) -> Minute? {
  if text.is_empty() { none } else { input.parse_time(text, line) }
}

pub fn Placement.is_on(self, stove: Stove) -> Bool { @stove.line == stove.line }

fn Stay.starts_before_end_of(self, other: Stay) -> Bool {
  @placed is not some(placed) or other.removed is not some(removed) or placed < removed
}

// A stove has one logger at a time, and a logger is on one stove at a time. Rows may touch.
fn Placement.clashes_with(self, other: Placement) -> Bool {
  (@is_on(other.stove) or @file == other.file)
    and @stay.starts_before_end_of(other.stay)
    and other.stay.starts_before_end_of(@stay)
}

spec fn are_rivals(one: Placement, other: Placement) -> Bool {
  one.stove.line == other.stove.line or one.file == other.file
}

// One is removed no later than the other is placed.
spec fn are_in_turn(one: Stay, other: Stay) -> Bool {
  (one.removed is some(removed) and other.placed is some(placed) and removed <= placed)
    or (other.removed is some(ended) and one.placed is some(began) and ended <= began)
}

fn check_overlaps(rows: [Placement]) {
  claim succeeds == every i in 0..rows.size {
    every j in 0..i {
      if are_rivals(rows[i], rows[j]) { are_in_turn(rows[i].stay, rows[j].stay) }
    }
  }

  for at, row in rows {
    earlier = rows[..at].first_where(other => row.clashes_with(other)) else continue
    shared = if row.is_on(earlier.stove) { "stove" } else { "file" }
    fail Mistake {
      line: row.line,
      message: "its times overlap those of line {earlier.line}, which has the same {shared}",
    }
  }
}
