// Stoves that a household has for only part of the trial.
import server/scenarios { run_command, write_file }
import ./trials {
  Trial, dated_header, fire, mild_log, mild_outdoor, placed, printed, refusal, with_trial,
}

test "a stove is absent outside its dates, and only unknown within them" with scenarios {
  list = "{dated_header}H1,hearth,old,hearth.csv,,\nH1,jiko,new,jiko.csv,2026-03-03,2026-03-05\n"
  jiko_log = mild_log(0, 3, [fire(0, 12, 60), fire(1, 12, 90)]) + "2026-03-06 00:01,NA\n"
  trial = Trial {
    outdoor: mild_outdoor(5),
    stoves: list,
    logs: [("hearth.csv", mild_log(0, 5, [])), ("jiko.csv", jiko_log)],
  }

  with_trial(trial, () => {
    days = run_command("trial --table days --csv")
    expect days.stderr == "" and days.stdout.ends_with("""
      H1,jiko,2026-03-02,absent,0,
      H1,jiko,2026-03-03,used,1440,90
      H1,jiko,2026-03-04,unused,1440,0
      H1,jiko,2026-03-05,no data,0,
      H1,jiko,2026-03-06,absent,0,

      """)
    expect run_command("trial --table stoves --csv").stdout.contains("H1,jiko,new,90,45,1,0,1,1,1,")
  })
}

test "a fire stops at the midnight that ends its stove's last day" with scenarios {
  list = "{dated_header}H1,jiko,new,jiko.csv,,2026-03-02\n"
  trial = Trial {
    outdoor: mild_outdoor(2),
    stoves: list,
    logs: [("jiko.csv", mild_log(0, 2, [fire(0, 23, 120)]))],
  }

  with_trial(trial, () => {
    expect run_command("trial --table episodes --csv") == printed("""
      household,stove,lit,ended,minutes,peak,refueled,note
      H1,jiko,2026-03-02 23:00,2026-03-03 00:00,60,120,,readings stop
      """)
    write_file("trial/jiko.csv", "time,celsius\n2026-03-09 00:00,hot\n")
    expect run_command("trial") == refusal("jiko.csv, line 2: \"hot\" isn't a temperature")
  })
}

// The jiko's logger was tried on a fire on Sunday, the day before it was delivered.
test "a baseline week counts in the share and the change" with scenarios {
  suppers = List.filled_by(8, day => fire(day, 18, if day < 7 { 120 } else { 30 }))
  trial = Trial {
    outdoor: mild_outdoor(8),
    stoves: "{dated_header}H1,hearth,old,hearth.csv,,\nH1,jiko,new,jiko.csv,2026-03-09,\n",
    logs: [
      ("hearth.csv", mild_log(0, 8, suppers)),
      ("jiko.csv", mild_log(6, 8, [fire(6, 10, 60), fire(7, 12, 90)])),
    ],
  }

  with_trial(trial, () => {
    expect run_command("trial --table weeks") == printed("""
      week of     days  left out  new only  old only  both  new min  old min  new %  compared  change
      2026-03-02     7         0         0         7     0        0      840      0         0       -
      2026-03-09     1         0         1         1     0       90       30     75         1     +75
      """)
    expect not run_command("trial --table meals").stdout.contains("unsure")
  })
}

test "a household with no stove keeps its weeks, with no day counted or left out" with scenarios {
  trial = Trial {
    outdoor: mild_outdoor(8),
    stoves: "{dated_header}H1,jiko,new,a.csv,,\nH2,hearth,old,b.csv,,2026-03-02\n",
    logs: [
      ("a.csv", mild_log(0, 8, [])),
      ("b.csv", mild_log(0, 8, [fire(0, 7, 90), fire(7, 7, 60)])),
    ],
  }

  with_trial(trial, () => {
    expect run_command("trial --table household-weeks --csv").stdout.ends_with("""
      H2,2026-03-02,1,0,0,1,0,0,90,0,0,
      H2,2026-03-09,0,0,,,,,,,0,

      """)
  })
}

test "a stove that came before its logger has a day with no data" with scenarios {
  list = "{dated_header}H1,hearth,old,one.csv,,\nH1,jiko,new,,2026-03-03,\nH2,hearth,old,two.csv,,2026-03-02\n"
  trial = Trial {
    outdoor: mild_outdoor(3),
    stoves: list,
    placements: placed(["H1,jiko,a.csv,2026-03-03 23:50,"]),
    logs: [
      ("one.csv", mild_log(0, 3, List.filled_by(3, day => fire(day, 18, 60)))),
      ("a.csv", mild_log(1, 3, [fire(2, 12, 180)])),
      ("two.csv", mild_log(0, 2, [fire(0, 7, 90), fire(1, 7, 60)])),
    ],
  }

  with_trial(trial, () => {
    expect run_command("trial --table days --csv") == printed("""
      household,stove,date,status,observed,minutes
      H1,hearth,2026-03-02,used,1440,60
      H1,hearth,2026-03-03,used,1440,60
      H1,hearth,2026-03-04,used,1440,60
      H1,jiko,2026-03-02,absent,0,
      H1,jiko,2026-03-03,no data,0,
      H1,jiko,2026-03-04,used,1440,180
      H2,hearth,2026-03-02,used,1440,90
      H2,hearth,2026-03-03,absent,0,
      H2,hearth,2026-03-04,absent,0,
      """)
    expect run_command("trial --table households --csv") == printed("""
      household,days,left out,new only,old only,both,new min,old min,new %
      H1,2,1,1,2,0,180,120,60
      H2,1,0,0,1,0,0,90,0
      """)
  })
}
