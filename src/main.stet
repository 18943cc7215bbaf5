// stove-meals TRIAL [--table NAME [--csv]] [--margin DEGREES] [--pause MINUTES]
//
// Reads a trial's folder and prints the report.
import cli
import io
import system
import ./behavior { Margin }
import ./households { HouseholdUse }
import ./loggers
import ./logs { Entry, Reading, Sensor }
import ./meals { Pause }
import ./report
import ./roster
import ./stove_logs { StoveLogs }
import ./trial_files { outdoor_log, read_file, read_log }
import ./units { degree }
import ./usage
import ./warnings

// Finds cooking and meals in stove temperature logs.
data Options {
  trial: cli.File,       // a folder with stoves.csv, outdoor.csv and the stoves' logs
  only: report.Table?,   // print just this table
  csv: Bool,             // print that table as CSV
  margin: Degrees = 25,  // how many °C a fire must add to the outdoor air and sunshine
  pause: Pause = 0,      // join episodes into one meal if they're less than this far apart
} where only is not none or not csv, "--csv needs a --table"

type Degrees = Int where 5 <= it <= 1000

Options is cli.Cli {
  trial as "TRIAL", only as "--table", margin as "--margin DEGREES", pause as "--pause MINUTES"
}

fn clean_log(name: Str, entries: [Entry], sensor: Sensor) -> List<Reading> {
  log = logs.clean(entries, sensor)
  warnings.about_log(name, log, sensor)
  log.readings
}

// Only one stove's readings are in memory at a time, beside those of loggers that it shared.
fn read_trial(folder: Path, margin: Margin, pause: Pause) -> List<HouseholdUse> {
  households = read_file(folder, "stoves.csv", text => roster.parse(text))
  var stove_logs = StoveLogs(folder, loggers.checked_placements(folder, households))
  outdoor = clean_log(outdoor_log, read_log(folder, outdoor_log, :outdoor), :outdoor)
  households.map(household => {
    stoves = household.stoves.map(stove => {
      name = stove.log else household.name_of(stove)
      readings = clean_log(name, stove_logs.entries_of(stove), :stove)
      found = usage.study(stove, readings, outdoor, margin)
      warnings.about_stove(name, found)
      found
    })

    HouseholdUse(household.name, stoves, pause)
  })
}

fn run(options: Options) -> Text {
  trial = read_trial(options.trial.path(), options.margin * degree, options.pause)
  which = options.only else return report.summary(trial, options.pause)
  sheet = report.build(which, trial)
  if options.csv { sheet.csv() } else { sheet.aligned() }
}

pub fn main() -> u8 {
  options = cli.read<Options>("stove-meals") catch e { return cli.report(e) }
  output = run(options) catch e {
    return io.report(1, "stove-meals: {system.unquoted_line(e.message)}")
  }

  io.with_stdout(add => add(output)) catch e {
    return io.report(3, "stove-meals: the output is incomplete: {e}")
  }

  0
}
