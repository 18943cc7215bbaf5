// stove-meals TRIAL
//
// Reads a trial's folder and prints the report. This is the only module that touches files.
import cli
import io
import system
import ./input { Mistake }
import ./roster

// Finds cooking and meals in stove temperature logs.
data Options {
  trial: cli.File,  // a folder with stoves.csv, outdoor.csv and the stoves' logs
}

Options is cli.Cli { trial as "TRIAL" }

// The trial can't be read. The message says which file is at fault.
data BadTrial { message: Text }

fn read_file<T: Owned>(folder: Path, name: Str, parse: fn(Str) -> T fails Mistake) -> T {
  path = folder.inside(name) else fail BadTrial { message: "{name} is outside the trial's folder" }
  bytes = io.read(path) catch e { fail BadTrial { message: "{e.unquoted()}" } }
  text = bytes.utf8() else fail BadTrial { message: "{name} isn't UTF-8 text" }
  parse(text) catch e {
    fail BadTrial { message: "{name}, line {e.line}: {e.message}" }
  }
}

fn run(options: Options) -> Text {
  var output = ""
  for household in read_file(options.trial.path(), "stoves.csv", text => roster.parse(text)) {
    for stove in household.stoves {
      output.add("{household.name} {stove.name} {stove.kind.name}\n")
    }
  }

  output
}

fn main() -> u8 {
  options = cli.read<Options>("stove-meals") catch e { return cli.report(e) }
  output = run(options) catch e {
    return io.report(1, "stove-meals: {system.unquoted_line(e.message)}")
  }

  io.with_stdout(add => add(output)) catch e {
    return io.report(3, "stove-meals: the output is incomplete: {e}")
  }

  0
}
