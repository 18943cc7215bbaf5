// What becomes of the days, meals and shares that a dead logger leaves unknown.
import server/scenarios { CommandResult, run_command, write_file }
import ../kitchen { Kitchen }
import ../units
import ./trials {
  akinyis_stoves, first_monday, idle_except, log_of, log_with, meals_header, mild_outdoor, printed,
  quick_tail, saturday, trial_of, weekend, weekend_hearth, with_trial,
}

test "an episode that a dead logger cuts short says so" with scenarios {
  with_trial(weekend(), () => {
    write_file(
      "trial/hearth.csv",
      log_of(weekend_hearth().filter(reading => reading.at <= 1200), saturday),
    )
    output = run_command("trial --table episodes").stdout
    expect output.count("readings stop") == 1
    expect output.lines()[6].starts_with("Akinyi     hearth  2026-03-07 19:00  2026-03-07 20:00")
    expect output.lines()[6].ends_with("readings stop")
  })
}

// The ways in which the hearth's logger can die at noon on Sunday.
type Death = falls_silent | writes_blanks | writes_error_codes | sticks

fn hearth_log(death: Death) -> Text {
  var text = log_of(weekend_hearth().filter(reading => reading.at <= 2160), saturday)
  value = match death {
    :falls_silent => return text
    :writes_blanks => ""
    :writes_error_codes => "-127"
    :sticks => "33"
  }

  for minute in 2170..=4320 by 10 {
    text.add("{units.minute_text(first_monday + saturday * 1440 + minute)},{value}\n")
  }

  text
}

test "however a logger dies, its days aren't unused" with scenarios {
  death = each(Death.all)
  with_trial(weekend(), () => {
    write_file("trial/hearth.csv", hearth_log(death))
    result = run_command("trial --table days")
    expect result.stdout == """
      household  stove   date        status   observed  minutes
      Akinyi     jiko    2026-03-07  used         1440      120
      Akinyi     jiko    2026-03-08  used         1440       60
      Akinyi     jiko    2026-03-09  used         1440      150
      Akinyi     hearth  2026-03-07  used         1440      120
      Akinyi     hearth  2026-03-08  partial       720        -
      Akinyi     hearth  2026-03-09  no data         0        -

      """
    expect result.stderr.contains("hearth.csv: left out 216 readings")
      == (death is not :falls_silent)
  })
}

test "a meal isn't called new only while the old stove's logger is dead" with scenarios {
  with_trial(weekend(), () => {
    write_file("trial/hearth.csv", hearth_log(:falls_silent))
    output = run_command("trial --table meals").stdout
    expect [output.count("new only"), output.count("both"), output.count("unsure")] == [1, 1, 3]
  })
}

test "a dead logger takes its household's whole day out of the share, and not a neighbor's"
    with scenarios {
  with_trial(weekend(), () => {
    write_file("trial/hearth.csv", hearth_log(:sticks))
    write_file("trial/neighbor.csv", log_of(weekend_hearth(), saturday))
    write_file("trial/stoves.csv", "{akinyis_stoves}Baraka,hearth,old,neighbor.csv\n")
    expect run_command("trial --table household-weeks").stdout == """
      household  week of     days  left out  new only  old only  both  new min  old min  new %  compared  change
      Akinyi     2026-03-02     1         1         1         0     1      120      120     50         0       -
      Akinyi     2026-03-09     0         1         -         -     -        -        -      -         0       -
      Baraka     2026-03-02     2         0         0         1     0        0      120      0         0       -
      Baraka     2026-03-09     1         0         0         1     0        0       50      0         0       -

      """
    expect run_command("trial --table weeks").stdout == """
      week of     days  left out  new only  old only  both  new min  old min  new %  compared  change
      2026-03-02     3         1         1         1     1      120      240     33         0       -
      2026-03-09     1         1         0         1     0        0       50      0         0       -

      """
  })
}

test "a day without the outdoor logger is left out" with scenarios {
  with_trial(weekend(), () => {
    write_file(
      "trial/outdoor.csv",
      log_of(Kitchen {}.outdoor().filter(each => not (2000 < each.at < 2400)), saturday),
    )
    expect run_command("trial --table days").stdout.count("2026-03-08  partial") == 2
  })
}

test "a stove that was never observed has no totals" with scenarios {
  with_trial(weekend(), () => {
    write_file("trial/hearth.csv", "")
    result = run_command("trial --table stoves")
    expect result.stdout.lines()[2].words().list().join(" ") == "Akinyi hearth old - - - - 0 0 3 -"
    expect result.stderr.contains("hearth.csv: no data")
  })
}

test "a logger is stuck once it holds one value for six hours, and not before" with scenarios {
  trial = trial_of(mild_outdoor(1), [
    ("H1,jiko,new,H1.csv", log_with(idle_except(1, [(720, "22 ".repeat(13))]))),
    ("H2,jiko,new,H2.csv", log_with(idle_except(1, [(720, "22 ".repeat(12))]))),
  ])
  with_trial(trial, () => {
    expect run_command("trial --table days --csv") == CommandResult {
      stdout: """
        household,stove,date,status,observed,minutes
        H1,jiko,2026-03-02,partial,1020,
        H2,jiko,2026-03-02,unused,1440,0

        """,
      stderr: "stove-meals: H1.csv: left out 13 readings that held one value for 6 hours or more\n",
    }
  })
}

test "a meal is unsure if it burns past midnight into a day with a dead logger" with scenarios {
  jiko = idle_except(2, [(450, "120 120 {quick_tail}"), (1410, "120 120 120 120 {quick_tail}")])
  trial = trial_of(mild_outdoor(2), [
    ("H1,jiko,new,jiko.csv", log_with(jiko)),
    ("H1,hearth,old,hearth.csv", log_with(idle_except(1, []))),
  ])
  with_trial(trial, () => {
    expect run_command("trial --table meals --csv") == printed("""
      {meals_header}
      H1,2026-03-02 07:00,2026-03-02 08:00,60,new only,jiko
      H1,2026-03-02 23:00,2026-03-03 01:00,120,unsure,jiko
      """)
  })
}

test "a lost logger leaves its stove's totals empty in CSV, and changes no other's" with scenarios {
  jiko = idle_except(3, [(450, "120 120 {quick_tail}"), (1410, "120 120 120 {quick_tail}")])
  trial = trial_of(mild_outdoor(3), [
    ("H1,jiko,new,jiko.csv", log_with(jiko)),
    ("H1,hearth,old,hearth.csv", ""),
  ])
  with_trial(trial, () => {
    result = run_command("trial --table stoves --csv")
    expect result.exit_code == 0 and result.stderr.contains("hearth.csv: no data")
    expect result.stdout == """
      household,stove,kind,minutes,per day,lightings,refuelings,days used,unused,unknown,half-life
      H1,jiko,new,150,50,2,0,2,1,0,15
      H1,hearth,old,,,,,0,0,3,

      """
  })
}
