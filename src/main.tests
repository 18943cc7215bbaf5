// These tests run the real main on a simulated machine.
import server/scenarios { CommandResult, run_command, write_file }

const stoves = "household,stove,kind,log\nAkinyi,jiko,new,jiko.csv\nAkinyi,hearth,old,hearth.csv\n"

fn with_trial(scene: fn()) {
  scenarios.run(main, autostart: false, files: [("trial/stoves.csv", stoves)], scene)
}

fn refusal(message: Str) -> CommandResult {
  CommandResult { exit_code: 1, stderr: "stove-meals: {message}\n" }
}

test "the stoves are listed" with scenarios {
  with_trial(() => {
    expect run_command("trial") == CommandResult { stdout: "Akinyi jiko new\nAkinyi hearth old\n" }
  })
}

test "a trial that can't be read is refused, with the file and the line" with scenarios {
  with_trial(() => {
    expect run_command("other") == refusal("other/stoves.csv: no such file or folder")
    write_file("trial/stoves.csv", "{stoves}Baraka,jiko,newer,b.csv\n")
    expect run_command("trial")
      == refusal("stoves.csv, line 4: the kind must be new or old, not \"newer\"")
  })
}
