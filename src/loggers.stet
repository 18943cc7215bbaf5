// Checks that every stove has a logger, and that no file stands for two loggers.
import ./input { Mistake }
import ./placements { FileId, Placement }
import ./roster { Household }
import ./trial_files { BadTrial, outdoor_log, placements_file, read_file }

// Returns the rows of placements.csv, once they and the logs in stoves.csv have passed.
pub fn checked_placements(folder: Path, households: [Household]) -> List<Placement> {
  rows = read_placements(folder, households, owners_of_logs(folder, households))
  check_all_logged(households, rows)
  rows
}

// Whose the outdoor log and each log in stoves.csv are, which nothing else may share. A missing one
// is reported when it's read.
fn owners_of_logs(folder: Path, households: [Household]) -> Map<FileId, Text> {
  var loggers: List<(Text, Text)> = [(outdoor_log, "the outdoor air")]
  for household in households {
    for stove in household.stoves {
      if stove.log is some(log) { loggers.push((log, household.name_of(stove))) }
    }
  }

  var owners = Map<FileId, Text>()
  for (name, owner) in loggers {
    if unowned_file(folder, name, owners) is some(file) { owners[file] = owner }
  }

  owners
}

// Refuses a file that already has an owner, and returns none for one that's missing.
fn unowned_file(folder: Path, name: Str, owners: Map<FileId, Text>) -> FileId? {
  file = try trial_files.identify(folder, name)
  if owners.get(file) is some(owner) {
    fail BadTrial { message: "{name} is already the log of {owner}" }
  }

  file
}

fn read_placements(
  folder: Path,
  households: [Household],
  owners: Map<FileId, Text>,
) -> List<Placement> {
  if not trial_files.exists(folder, placements_file) { return [] }
  read_file(folder, placements_file, text => placements.parse(text, households, (line, log) => {
    found = unowned_file(folder, log, owners) catch e { fail Mistake { line, message: e.message } }
    found else fail Mistake { line, message: "{log}: no such file or folder" }
  }))
}

fn check_all_logged(households: [Household], rows: [Placement]) {
  for household in households {
    for stove in household.stoves {
      if stove.log is none and not rows.any(row => row.is_on(stove)) {
        fail BadTrial {
          message: "stoves.csv, line {stove.line}: {household.name_of(stove)} needs a log, or a row in {placements_file}",
        }
      }
    }
  }
}
