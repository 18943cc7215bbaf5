// What the command refuses. The rest of its tests are in command/, by subject.
import server/scenarios { run_command, write_file }
import ./command/trials {
  akinyis_stoves, idle_except, log_with, lone_jiko, mild_outdoor, refusal, weekend, with_trial,
}

test "a trial that can't be read is refused, with the file and the line" with scenarios {
  with_trial(weekend(), () => {
    expect run_command("other") == refusal("other/stoves.csv: no such file or folder")
    write_file("trial/jiko.csv", "time,celsius\n2026-03-07 00:00,hot\n")
    expect run_command("trial") == refusal("jiko.csv, line 2: \"hot\" isn't a temperature")
    write_file("trial/stoves.csv", "household,stove,kind,log\nBaraka,jiko,new,../b.csv\n")
    expect run_command("trial") == refusal("../b.csv is outside the trial's folder")
    write_file("trial/stoves.csv", "{akinyis_stoves}Baraka,jiko,newer,b.csv\n")
    expect run_command("trial")
      == refusal("stoves.csv, line 4: the kind must be new or old, not \"newer\"")
  })
}

test "a log's name may start with ./" with scenarios {
  with_trial(weekend(), () => {
    plain = run_command("trial")
    write_file("trial/stoves.csv", akinyis_stoves.replace("hearth.csv", "./hearth.csv"))
    expect run_command("trial") == plain
    write_file("trial/stoves.csv", akinyis_stoves.replace("hearth.csv", "./jiko.csv"))
    expect run_command("trial") == refusal("./jiko.csv is already the log of Akinyi's jiko")
  })
}

test "one logger's file can't stand for two" with scenarios {
  (log, owner) = each(("outdoor.csv", "the outdoor air"), ("Jiko.csv", "Akinyi's jiko"))
  with_trial(weekend(), () => {
    scenarios.main_host().edit_disk(disk => { disk.ignores_case = true })
    write_file("trial/stoves.csv", akinyis_stoves.replace("hearth.csv", log))
    expect run_command("trial") == refusal("{log} is already the log of {owner}")
  })
}

test "one temperature that can't be read stops the run, however good the rest are" with scenarios {
  with_trial(lone_jiko(log_with(idle_except(1, [(60, "warm")])), mild_outdoor(1)), () => {
    expect run_command("trial") == refusal("jiko.csv, line 4: \"warm\" isn't a temperature")
  })
}
