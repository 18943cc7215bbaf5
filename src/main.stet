// stove-meals TRIAL [--table NAME [--csv]] [--margin DEGREES] [--pause MINUTES]
//
// Reads a trial's folder and prints the report. This is the only module that touches files.
import cli
import io
import system
import ./behavior { Margin }
import ./households { HouseholdUse }
import ./input { Mistake }
import ./logs { Entry, Reading, Sensor }
import ./meals { Pause }
import ./placements { FileId, Placement, Stay }
import ./report
import ./roster { Household, Stove }
import ./units { degree }
import ./usage
import ./warnings

const outdoor_log = "outdoor.csv"
const placements_file = "placements.csv"

// Finds cooking and meals in stove temperature logs.
data Options {
  trial: cli.File,       // a folder with stoves.csv, outdoor.csv and the stoves' logs
  only: report.Table?,   // print just this table
  csv: Bool,             // print that table as CSV
  margin: Degrees = 25,  // how many °C a fire must add to the outdoor air and sunshine
  pause: Pause = 0,      // join episodes into one meal if they're less than this far apart
} where only is not none or not csv, "--csv needs a --table"

type Degrees = Int where 5 <= it <= 1000

Options is cli.Cli {
  trial as "TRIAL", only as "--table", margin as "--margin DEGREES", pause as "--pause MINUTES"
}

// The trial can't be read. The message says which file is at fault.
data BadTrial { message: Text }

fn path_of(folder: Path, name: Str) -> Path {
  folder.resolve_inside(name) catch _ {
    fail BadTrial { message: "{name} is outside the trial's folder" }
  }
}

fn read_file<T: Owned>(folder: Path, name: Str, parse: fn(Str) -> T fails Mistake) -> T {
  path = path_of(folder, name)
  bytes = io.read(path) catch e { fail BadTrial { message: "{e.unquoted()}" } }
  text = bytes.utf8() else fail BadTrial { message: "{name} isn't UTF-8 text" }
  parse(text) catch e {
    fail BadTrial { message: "{name}, line {e.line}: {e.message}" }
  }
}

fn read_log(folder: Path, name: Str, sensor: Sensor) -> List<Entry> {
  read_file(folder, name, text => logs.parse(text, sensor))
}

// Refuses a file that already has an owner, and returns none for one that's missing.
fn unowned_file(folder: Path, name: Str, owners: Map<FileId, Text>) -> FileId? {
  path = path_of(folder, name)
  found = io.stat(path) catch e { fail BadTrial { message: "{e.unquoted()}" } }
  file = try found.map(stat => FileId { device: stat.device, inode: stat.inode })
  if owners.get(file) is some(owner) {
    fail BadTrial { message: "{name} is already the log of {owner}" }
  }

  file
}

// Whose the outdoor log and each log in stoves.csv are, which nothing else may share. A missing one
// is reported when it's read.
fn owners_of_logs(folder: Path, households: [Household]) -> Map<FileId, Text> {
  var loggers: List<(Text, Text)> = [(outdoor_log, "the outdoor air")]
  for household in households {
    for stove in household.stoves {
      if stove.log is some(log) { loggers.push((log, household.name_of(stove))) }
    }
  }

  var owners = Map<FileId, Text>()
  for (name, owner) in loggers {
    if unowned_file(folder, name, owners) is some(file) { owners[file] = owner }
  }

  owners
}

fn read_placements(
  folder: Path,
  households: [Household],
  owners: Map<FileId, Text>,
) -> List<Placement> {
  path = path_of(folder, placements_file)
  has_file = io.exists(path) catch e { fail BadTrial { message: "{e.unquoted()}" } }
  if not has_file { return [] }
  read_file(folder, placements_file, text => placements.parse(text, households, (line, log) => {
    found = unowned_file(folder, log, owners) catch e { fail Mistake { line, message: e.message } }
    found else fail Mistake { line, message: "{log}: no such file or folder" }
  }))
}

fn check_all_logged(households: [Household], rows: [Placement]) {
  for household in households {
    for stove in household.stoves {
      if stove.log is none and not rows.any(row => row.is_on(stove)) {
        fail BadTrial {
          message: "stoves.csv, line {stove.line}: {household.name_of(stove)} needs a log, or a row in {placements_file}",
        }
      }
    }
  }
}

// The entries that count for a stove, from its own log or from all of its rows. A file is read just
// once, so `waiting` keeps what counts for each of its rows, by line, until that row's turn.
fn read_entries(
  folder: Path,
  stove: Stove,
  rows: [Placement],
  edit waiting: Map<Int, List<Entry>>,
) -> List<Entry> {
  if stove.log is some(log) {
    return placements.counted(read_log(folder, log, :stove), Stay {}, stove.dates)
  }

  var entries = List<Entry>()
  for row in rows {
    if not row.is_on(stove) { continue }
    if not waiting.has(row.line) {
      log = read_log(folder, row.log, :stove)
      for other in rows {
        if other.file == row.file {
          waiting[other.line] = placements.counted(log, other.stay, other.stove.dates)
        }
      }
    }

    own = waiting.swap_remove(row.line) else panic("its file has been read")
    if own.all(entry => entry.temperature is none) { warnings.about_empty_row(row) }

    entries.append(own)
  }

  entries
}

fn clean_log(name: Str, entries: [Entry], sensor: Sensor) -> List<Reading> {
  log = logs.clean(entries, sensor)
  warnings.about_log(name, log, sensor)
  log.readings
}

// Only one stove's readings are in memory at a time, beside those of loggers that it shared.
fn read_trial(folder: Path, margin: Margin, pause: Pause) -> List<HouseholdUse> {
  households = read_file(folder, "stoves.csv", text => roster.parse(text))
  rows = read_placements(folder, households, owners_of_logs(folder, households))
  check_all_logged(households, rows)
  outdoor = clean_log(outdoor_log, read_log(folder, outdoor_log, :outdoor), :outdoor)
  var waiting = Map<Int, List<Entry>>()
  households.map(household => {
    stoves = household.stoves.map(stove => {
      name = stove.log else household.name_of(stove)
      readings = clean_log(name, read_entries(folder, stove, rows, edit waiting), :stove)
      found = usage.study(stove, readings, outdoor, margin)
      warnings.about_stove(name, found)
      found
    })

    HouseholdUse(household.name, stoves, pause)
  })
}

fn run(options: Options) -> Text {
  trial = read_trial(options.trial.path(), options.margin * degree, options.pause)
  which = options.only else return report.summary(trial, options.pause)
  sheet = report.build(which, trial)
  if options.csv { sheet.csv() } else { sheet.aligned() }
}

fn main() -> u8 {
  options = cli.read<Options>("stove-meals") catch e { return cli.report(e) }
  output = run(options) catch e {
    return io.report(1, "stove-meals: {system.unquoted_line(e.message)}")
  }

  io.with_stdout(add => add(output)) catch e {
    return io.report(3, "stove-meals: the output is incomplete: {e}")
  }

  0
}
