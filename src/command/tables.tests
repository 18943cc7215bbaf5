// What each table holds, and how it's printed.
import server/scenarios { run_command, write_file }
import ./trials { akinyis_stoves, printed, weekend, with_trial }

test "each stove's cooking is added up" with scenarios {
  with_trial(weekend(), () => {
    expect run_command("trial --table stoves") == printed("""
      household  stove   kind  minutes  per day  lightings  refuelings  days used  unused  unknown  half-life
      Akinyi     jiko    new       330      110          5           0          3       0        0         21
      Akinyi     hearth  old       170       57          2           0          2       1        0         37
      """)
  })
}

test "each episode is listed" with scenarios {
  with_trial(weekend(), () => {
    lines = run_command("trial --table episodes").stdout.lines().map(line => Text(line))
    expect lines.size == 8
    expect lines[7].starts_with("Akinyi     hearth  2026-03-09 12:00  2026-03-09 12:50       50")
  })
}

test "the new stove's share is given by household and by week" with scenarios {
  with_trial(weekend(), () => {
    expect run_command("trial --table households") == printed("""
      household  days  left out  new only  old only  both  new min  old min  new %
      Akinyi        3         0         4         1     1      330      170     66
      """)
    expect run_command("trial --table weeks") == printed("""
      week of     days  left out  new only  old only  both  new min  old min  new %  compared  change
      2026-03-02     2         0         2         0     1      180      120     60         0       -
      2026-03-09     1         0         2         1     0      150       50     75         0       -
      """)
  })
}

test "the report has the stoves, the households and the weeks" with scenarios {
  with_trial(weekend(), () => {
    output = run_command("trial").stdout
    for name in ["stoves", "households", "weeks"] {
      expect output.contains(run_command("trial --table {name}").stdout)
    }
  })
}

test "a table can be CSV, where an unknown is empty and a name is never a formula" with scenarios {
  with_trial(weekend(), () => {
    expect run_command("trial --table household-weeks --csv") == printed("""
      household,week of,days,left out,new only,old only,both,new min,old min,new %,compared,change
      Akinyi,2026-03-02,2,0,2,0,1,180,120,60,0,
      Akinyi,2026-03-09,1,0,2,1,0,150,50,75,0,
      """)
    write_file("trial/stoves.csv", akinyis_stoves.replace("Akinyi", "=A1"))
    expect run_command("trial --table households --csv").stdout.contains("\n\"'=A1\",")
    expect run_command("trial --csv").exit_code == 2
  })
}

test "a meal on two stoves is quoted in CSV at every pause" with scenarios {
  pause = each("", "--pause 0", "--pause 1", "--pause 120")
  with_trial(weekend(), () => {
    expect run_command("trial --table meals --csv {pause}").stdout.lines()[2]
      == `"Akinyi","2026-03-07 18:00","2026-03-07 21:00","180","both","jiko + hearth"`
  })
}

test "with a pause, a name is still never a formula" with scenarios {
  name = each("=A1", "+A1", "-A1", "@A1", "a;=A1", "a,=A1", "a\t=A1", "a;")
  with_trial(weekend(), () => {
    write_file("trial/stoves.csv", akinyis_stoves.replace(",jiko,", ",\"{name}\","))
    guarded = run_command("trial --table meals --csv")
    expect guarded.stdout.contains(if name == "a;" { `"a; + hearth"` } else { "'" })
    expect run_command("trial --table meals --csv --pause 1") == guarded
  })
}
