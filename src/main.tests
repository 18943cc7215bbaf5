// These tests run the real main on a simulated machine.
import server/scenarios { CommandResult, run_command, write_file }
import ./kitchen { Fire, Kitchen }
import ./command/trials {
  Trial, akinyis_stoves, dated_header, fire, first_monday, heavy_hearth, hot_warning, log_of,
  log_through, lone_jiko, mild_log, mild_outdoor, one_days_air, placed, placed_jiko, placed_pair,
  printed, refusal, saturday, trial_of_hearths, two_meals_a_day, weekend, weekend_hearth,
  with_trial,
}

test "a trial that can't be read is refused, with the file and the line" with scenarios {
  with_trial(weekend(), () => {
    expect run_command("other") == refusal("other/stoves.csv: no such file or folder")
    write_file("trial/jiko.csv", "time,celsius\n2026-03-07 00:00,hot\n")
    expect run_command("trial") == refusal("jiko.csv, line 2: \"hot\" isn't a temperature")
    write_file("trial/stoves.csv", "household,stove,kind,log\nBaraka,jiko,new,../b.csv\n")
    expect run_command("trial") == refusal("../b.csv is outside the trial's folder")
    write_file("trial/stoves.csv", "{akinyis_stoves}Baraka,jiko,newer,b.csv\n")
    expect run_command("trial")
      == refusal("stoves.csv, line 4: the kind must be new or old, not \"newer\"")
  })
}

test "a log's name may start with ./" with scenarios {
  with_trial(weekend(), () => {
    plain = run_command("trial")
    write_file("trial/stoves.csv", akinyis_stoves.replace("hearth.csv", "./hearth.csv"))
    expect run_command("trial") == plain
    write_file("trial/stoves.csv", akinyis_stoves.replace("hearth.csv", "./jiko.csv"))
    expect run_command("trial") == refusal("./jiko.csv is already the log of Akinyi's jiko")
  })
}

test "one logger's file can't stand for two" with scenarios {
  (log, owner) = each(("outdoor.csv", "the outdoor air"), ("Jiko.csv", "Akinyi's jiko"))
  with_trial(weekend(), () => {
    scenarios.main_host().edit_disk(disk => { disk.ignores_case = true })
    write_file("trial/stoves.csv", akinyis_stoves.replace("hearth.csv", log))
    expect run_command("trial") == refusal("{log} is already the log of {owner}")
  })
}

// The hearth rests on Sunday, and its logger dies after Monday's lunch.
test "each stove is warned of once, for its hot unused days alone, whatever is printed"
    with scenarios {
  options = each("", "--table meals", "--table days --csv")
  with_trial(weekend(), () => {
    write_file(
      "trial/hearth.csv",
      log_of(weekend_hearth().filter(reading => reading.at <= 3700), saturday),
    )
    result = run_command("trial --margin 130 {options}")
    expect result.exit_code == 0
    expect result.stderr
      == hot_warning("jiko.csv", "3 unused days", "2026-03-07")
        + hot_warning("hearth.csv", "1 unused day", "2026-03-07")
  })
}

test "last night's tail gives no warning" with scenarios {
  late = Kitchen {
    fires: [Fire { start: 1300, end: 1430, power: 240 }],
    half_life: 80,
    interval: 1,
  }

  with_trial(weekend(), () => {
    write_file("trial/hearth.csv", log_of(late.stove(), saturday))
    result = run_command("trial --table days --csv")
    expect result.stdout.contains("hearth,2026-03-08,unused") and result.stderr == ""
  })
}

test "a stove is absent outside its dates, and only unknown within them" with scenarios {
  list = "{dated_header}H1,hearth,old,hearth.csv,,\nH1,jiko,new,jiko.csv,2026-03-03,2026-03-05\n"
  jiko_log = mild_log(0, 3, [fire(0, 12, 60), fire(1, 12, 90)]) + "2026-03-06 00:01,NA\n"
  trial = Trial {
    outdoor: mild_outdoor(5),
    stoves: list,
    logs: [("hearth.csv", mild_log(0, 5, [])), ("jiko.csv", jiko_log)],
  }

  with_trial(trial, () => {
    days = run_command("trial --table days --csv")
    expect days.stderr == "" and days.stdout.ends_with("""
      H1,jiko,2026-03-02,absent,0,
      H1,jiko,2026-03-03,used,1440,90
      H1,jiko,2026-03-04,unused,1440,0
      H1,jiko,2026-03-05,no data,0,
      H1,jiko,2026-03-06,absent,0,

      """)
    expect run_command("trial --table stoves --csv").stdout.contains("H1,jiko,new,90,45,1,0,1,1,1,")
  })
}

test "a fire stops at the midnight that ends its stove's last day" with scenarios {
  list = "{dated_header}H1,jiko,new,jiko.csv,,2026-03-02\n"
  trial = Trial {
    outdoor: mild_outdoor(2),
    stoves: list,
    logs: [("jiko.csv", mild_log(0, 2, [fire(0, 23, 120)]))],
  }

  with_trial(trial, () => {
    expect run_command("trial --table episodes --csv") == printed("""
      household,stove,lit,ended,minutes,peak,refueled,note
      H1,jiko,2026-03-02 23:00,2026-03-03 00:00,60,120,,readings stop
      """)
    write_file("trial/jiko.csv", "time,celsius\n2026-03-09 00:00,hot\n")
    expect run_command("trial") == refusal("jiko.csv, line 2: \"hot\" isn't a temperature")
  })
}

// The jiko's logger was tried on a fire on Sunday, the day before it was delivered.
test "a baseline week counts in the share and the change" with scenarios {
  suppers = List.filled_by(8, day => fire(day, 18, if day < 7 { 120 } else { 30 }))
  trial = Trial {
    outdoor: mild_outdoor(8),
    stoves: "{dated_header}H1,hearth,old,hearth.csv,,\nH1,jiko,new,jiko.csv,2026-03-09,\n",
    logs: [
      ("hearth.csv", mild_log(0, 8, suppers)),
      ("jiko.csv", mild_log(6, 8, [fire(6, 10, 60), fire(7, 12, 90)])),
    ],
  }

  with_trial(trial, () => {
    expect run_command("trial --table weeks") == printed("""
      week of     days  left out  new only  old only  both  new min  old min  new %  compared  change
      2026-03-02     7         0         0         7     0        0      840      0         0       -
      2026-03-09     1         0         1         1     0       90       30     75         1     +75
      """)
    expect not run_command("trial --table meals").stdout.contains("unsure")
  })
}

test "a household with no stove keeps its weeks, with no day counted or left out" with scenarios {
  trial = Trial {
    outdoor: mild_outdoor(8),
    stoves: "{dated_header}H1,jiko,new,a.csv,,\nH2,hearth,old,b.csv,,2026-03-02\n",
    logs: [
      ("a.csv", mild_log(0, 8, [])),
      ("b.csv", mild_log(0, 8, [fire(0, 7, 90), fire(7, 7, 60)])),
    ],
  }

  with_trial(trial, () => {
    expect run_command("trial --table household-weeks --csv").stdout.ends_with("""
      H2,2026-03-02,1,0,0,1,0,0,90,0,0,
      H2,2026-03-09,0,0,,,,,,,0,

      """)
  })
}

test "what a logger read in the office isn't its stove's" with scenarios {
  fires = [fire(0, 9, 60), fire(0, 18, 90), fire(1, 12, 60), fire(2, 19, 60)]
  trial = Trial {
    outdoor: mild_outdoor(3),
    stoves: placed_jiko,
    placements: placed(["H1,jiko,a.csv,2026-03-02 11:50,2026-03-04 18:00"]),
    logs: [("a.csv", mild_log(0, 3, fires))],
  }

  with_trial(trial, () => {
    expect run_command("trial --table days --csv") == printed("""
      household,stove,date,status,observed,minutes
      H1,jiko,2026-03-02,partial,720,90
      H1,jiko,2026-03-03,used,1440,60
      H1,jiko,2026-03-04,partial,1080,
      """)
  })
}

// The first swap is in the middle of lunch, and the second in the tail of supper.
fn swapped_jiko(second_placed: Str) -> Trial {
  tail = "100 84 71 61 53 46 41 37 33 31 29 27 26 25 24 23 23 22 22 22"
  hour = "120 ".repeat(6)
  a = "{"20.5 ".repeat(6)} 20 {hour} {tail} {"20.5 ".repeat(9)} 20 {"120 ".repeat(5)} 24 25 24 25"
  b = "22 23 22 23 22 23 22 {hour} {tail} 20.5 20.5 20.5 20 {hour} 100 84 23 22 23 22 23 22"
  c = "22 21 22 21 22 21 22 61 53 46 41 37 33 31 29 27 26 25 24 23 23 22"
  rows = placed([
    "H1,jiko,b.csv,2026-03-02 {second_placed},2026-03-02 19:22",
    "H1,jiko,a.csv,,2026-03-02 12:52",
    "H1,jiko,c.csv,2026-03-02 19:25,",
  ])
  Trial {
    outdoor: mild_outdoor(1),
    stoves: placed_jiko,
    placements: rows,
    logs: [
      ("a.csv", log_through(a, 10, from: 300)),
      ("b.csv", log_through(b, 10, from: 720)),
      ("c.csv", log_through(c, 10, from: 1110)),
    ],
  }
}

test "a fire that burns through a swap is one episode" with scenarios {
  with_trial(swapped_jiko(each("12:52", "12:55", "13:10")), () => {
    expect run_command("trial --table episodes --csv") == printed("""
      household,stove,lit,ended,minutes,peak,refueled,note
      H1,jiko,2026-03-02 06:00,2026-03-02 07:00,60,120,,
      H1,jiko,2026-03-02 12:00,2026-03-02 14:00,120,120,,
      H1,jiko,2026-03-02 18:00,2026-03-02 19:00,60,120,,
      """)
    expect run_command("trial --table days --csv").stdout.ends_with("partial,1020,240\n")
  })
}

test "a swap that leaves a gap of over half an hour is a dead logger" with scenarios {
  with_trial(swapped_jiko("13:11"), () => {
    expect run_command("trial --table episodes --csv").stdout
      .contains("H1,jiko,2026-03-02 12:00,2026-03-02 12:50,50,120,,readings stop\n")
  })
}

test "a logger can be moved to another stove" with scenarios {
  rows = placed(["H1,jiko,a.csv,,2026-03-02 12:00", "H2,hearth,a.csv,2026-03-02 12:00,"])
  log = mild_log(0, 1, [fire(0, 6, 60), fire(0, 18, 90)])
  trial = Trial {
    outdoor: mild_outdoor(1),
    stoves: placed_pair,
    placements: rows,
    logs: [("a.csv", log)],
  }

  with_trial(trial, () => {
    expect run_command("trial --table days --csv") == printed("""
      household,stove,date,status,observed,minutes
      H1,jiko,2026-03-02,partial,720,60
      H2,hearth,2026-03-02,partial,690,90
      """)
  })
}

test "a stove that came before its logger has a day with no data" with scenarios {
  list = "{dated_header}H1,hearth,old,one.csv,,\nH1,jiko,new,,2026-03-03,\nH2,hearth,old,two.csv,,2026-03-02\n"
  trial = Trial {
    outdoor: mild_outdoor(3),
    stoves: list,
    placements: placed(["H1,jiko,a.csv,2026-03-03 23:50,"]),
    logs: [
      ("one.csv", mild_log(0, 3, List.filled_by(3, day => fire(day, 18, 60)))),
      ("a.csv", mild_log(1, 3, [fire(2, 12, 180)])),
      ("two.csv", mild_log(0, 2, [fire(0, 7, 90), fire(1, 7, 60)])),
    ],
  }

  with_trial(trial, () => {
    expect run_command("trial --table days --csv") == printed("""
      household,stove,date,status,observed,minutes
      H1,hearth,2026-03-02,used,1440,60
      H1,hearth,2026-03-03,used,1440,60
      H1,hearth,2026-03-04,used,1440,60
      H1,jiko,2026-03-02,absent,0,
      H1,jiko,2026-03-03,no data,0,
      H1,jiko,2026-03-04,used,1440,180
      H2,hearth,2026-03-02,used,1440,90
      H2,hearth,2026-03-03,absent,0,
      H2,hearth,2026-03-04,absent,0,
      """)
    expect run_command("trial --table households --csv") == printed("""
      household,days,left out,new only,old only,both,new min,old min,new %
      H1,2,1,1,2,0,180,120,60
      H2,1,0,0,1,0,0,90,0
      """)
  })
}

test "a stove needs either a log or rows" with scenarios {
  trial = Trial {
    outdoor: mild_outdoor(1),
    stoves: placed_pair,
    logs: [("a.csv", ""), ("b.csv", "")],
  }

  with_trial(trial, () => {
    expect run_command("trial")
      == refusal("stoves.csv, line 2: H1's jiko needs a log, or a row in placements.csv")
    write_file("trial/placements.csv", placed(["H1,jiko,a.csv,,"]))
    expect run_command("trial")
      == refusal("stoves.csv, line 3: H2's hearth needs a log, or a row in placements.csv")
    write_file("trial/stoves.csv", placed_jiko.replace("new,", "new,b.csv"))
    expect run_command("trial")
      == refusal("placements.csv, line 2: H1's jiko already has a log in stoves.csv, line 2")
  })
}

test "rows that overlap on one stove or one file are refused" with scenarios {
  (second, shared) =
    each(("H1,jiko,b.csv", "stove"), ("H2,hearth,a.csv", "file"), ("H2,hearth,./A.csv", "file"))
  rows = placed(["H1,jiko,a.csv,,2026-03-02 12:01", "{second},2026-03-02 12:00,"])
  trial = Trial {
    outdoor: mild_outdoor(1),
    stoves: placed_pair,
    placements: rows,
    logs: [("a.csv", ""), ("b.csv", "")],
  }

  with_trial(trial, () => {
    scenarios.main_host().edit_disk(disk => { disk.ignores_case = true })
    expect run_command("trial") == refusal(
      "placements.csv, line 3: its times overlap those of line 2, which has the same {shared}"
    )
  })
}

// The row is outside its stove's dates, which excuses nothing.
test "a row needs a readable log that's nobody else's" with scenarios {
  (log, message) = each(
    ("outdoor.csv", "placements.csv, line 2: outdoor.csv is already the log of the outdoor air"),
    ("./a.csv", "placements.csv, line 2: ./a.csv is already the log of H2's hearth"),
    ("../a.csv", "placements.csv, line 2: ../a.csv is outside the trial's folder"),
    ("lost.csv", "placements.csv, line 2: lost.csv: no such file or folder"),
    ("bad.csv", "bad.csv, line 2: \"hot\" isn't a temperature"),
  )
  trial = Trial {
    outdoor: mild_outdoor(1),
    stoves: "{dated_header}H1,jiko,new,,,2026-03-02\nH2,hearth,old,a.csv,,2026-03-02\n",
    placements: placed(["H1,jiko,{log},2026-03-09 12:00,"]),
    logs: [("a.csv", ""), ("bad.csv", "time,celsius\n2026-03-05 00:00,hot\n")],
  }

  with_trial(trial, () => { expect run_command("trial") == refusal(message) })
}

fn empty_row_warning(line: Int) -> Text {
  "stove-meals: placements.csv, line {line}: no reading of a.csv counts, so check its times\n"
}

// The rows have the wrong year, end before the logger settles, have only a blank, and are too late.
test "each row in which no reading counts is warned of" with scenarios {
  rows = placed([
    "H1,jiko,a.csv,2025-03-02 00:00,2025-03-03 00:00",
    "H1,jiko,a.csv,2026-03-02 00:00,2026-03-02 00:09",
    "H1,jiko,a.csv,2026-03-02 00:30,2026-03-02 00:50",
    "H1,jiko,a.csv,2026-03-02 01:00,2026-03-03 00:00",
    "H1,jiko,a.csv,2026-03-03 00:00,",
  ])
  trial = Trial {
    outdoor: mild_outdoor(2),
    stoves: "{dated_header}H1,jiko,new,,,2026-03-02\n",
    placements: rows,
    logs: [("a.csv", mild_log(0, 2, []) + "2026-03-02 00:45,NA\n2026-03-02 00:55,NA\n")],
  }

  with_trial(trial, () => {
    expect run_command("trial --table days --csv") == CommandResult {
      stdout: "household,stove,date,status,observed,minutes\nH1,jiko,2026-03-02,partial,1350,\n",
      stderr: [2, 3, 4, 6].map(line => empty_row_warning(line)).join("")
        + "stove-meals: H1's jiko: left out 1 reading as blank or faulty\n",
    }
  })
}

// Neither of the hearth's loggers holds its value for six hours, but together they do.
test "warnings about a stove with rows name the household and the stove" with scenarios {
  rows = placed([
    "H1,jiko,a.csv,,",
    "H2,hearth,b.csv,,2026-03-02 03:00",
    "H2,hearth,c.csv,2026-03-02 03:00,",
  ])
  trial = Trial {
    outdoor: mild_outdoor(1),
    stoves: placed_pair,
    placements: rows,
    logs: [
      ("a.csv", mild_log(0, 1, [fire(0, 12, 60)])),
      ("b.csv", log_through("33 ".repeat(7), 30)),
      ("c.csv", log_through("33 ".repeat(6), 30, from: 210)),
    ],
  }

  with_trial(trial, () => {
    expect run_command("trial --margin 130").stderr
      == hot_warning("H1's jiko", "1 unused day", "2026-03-02") + """
        stove-meals: H2's hearth: left out 13 readings that held one value for 6 hours or more
        stove-meals: H2's hearth: no data, which takes readings at most 30 minutes apart while outdoor.csv has them too

        """
  })
}

type Visit = Int where 0 <= it <= 4 * 1440
type ListedDay = Int where 0 <= it < 4

// The logger falls off an idle stove and is put back. Meanwhile it's cool, or in a fire, or stuck.
test "a day is unused exactly if the stove was there and watched, whatever was read off it" (
  visits: [Visit; 4],
  dates: [ListedDay; 2],
  off_stove: [u8; 3],
) with scenarios {
  times = visits.sorted()
  stays = [(times[0], times[1] + 1), (times[2] + 1, times[3] + 2)]
  (first, last) = (min(dates[0], dates[1]), max(dates[0], dates[1]))
  var celsius = List<Text>(), watched = List<Int>()
  for minute in 0..=4 * 1440 by 10 {
    is_on = stays.any(((from, to)) => from + 10 <= minute <= to)
      and first * 1440 <= minute <= (last + 1) * 1440
    if is_on { watched.push(minute) }

    // The stove drifts, since one value on both sides of a long silence is a stuck logger's.
    idle = 20.0 + F64(minute) / 1000.0
    celsius.push(if is_on { idle.to_fixed(2) } else { "{off_stove[minute / 10 % 3]}" })
  }

  var observed = [0; 4]
  for at in 1..watched.size {
    if watched[at] - watched[at - 1] > 30 { continue }
    for minute in watched[at - 1]..watched[at] { observed[minute / 1440] += 1 }
  }

  rows = stays.map(
    ((
      from,
      to,
    )) => "H1,jiko,a.csv,{units.minute_text(first_monday + from)},{units.minute_text(first_monday + to)}"
  )
  listed = [first, last].map(day => units.date_text(units.day_of(first_monday) + day)).join(",")
  trial = Trial {
    outdoor: mild_outdoor(4),
    stoves: "{dated_header}H1,jiko,new,,{listed}\nH1,hearth,old,b.csv,,\n",
    placements: placed([rows[0], rows[1]]),
    logs: [("a.csv", log_through(celsius.join(" "), 10)), ("b.csv", mild_log(0, 4, []))],
  }

  with_trial(trial, () => {
    output = run_command("trial --table days --csv").stdout
    for day, minutes in observed {
      status = match minutes {
        _ if not (first <= day <= last) => "absent"
        0 => "no data"
        1..=1409 => "partial"
        else => "unused"
      }

      expect output.contains("jiko,2026-03-0{day + 2},{status},{minutes},")
    }

    counted = 4 - (last - first + 1) + observed.count(minutes => minutes >= 1410)
    expect run_command("trial --table households --csv").stdout
      .contains("H1,{counted},{4 - counted},")
  })
}

fn disagreement(name: Str, minutes: Str, first: Str) -> Text {
  "stove-meals: {name}: readings disagree by more than 20 °C in {minutes}, first at {first}\n"
}

test "an idle logger's download under a stove's own is warned of" with scenarios {
  with_trial(trial_of_hearths([heavy_hearth(two_meals_a_day) + heavy_hearth([])]), () => {
    expect run_command("trial --table days --csv") == CommandResult {
      stdout: """
        household,stove,date,status,observed,minutes
        H1,hearth,2026-03-02,unused,1440,0
        H1,hearth,2026-03-03,unused,1440,0

        """,
      stderr: disagreement("H1.csv", "108 minutes", "2026-03-02 06:15"),
    }
  })
}

const idle_from_ten = """
  17 17 16.5 16 16 16 15.5 15 15 15 14.5 14 14 14 13.5 13 13 14 15 16.5 18 19.5 21 22 23.5 24.5 25.5
  26 27 27 27.5 27 27 26.5 26 25 24.5 23.5 22.5 21.5 20.5 20 19 18.5 18 18 17.5 17 17 17 16.5 16 16
  """

// These come before the stove's first day, differ by just 20 °C, are an error code, and disagree.
const second_readings = """
  2026-03-01 22:30,90
  2026-03-02 03:00,34.5
  2026-03-02 05:00,-127
  2026-03-02 09:00:20,31
  2026-03-02 09:00:40,41.5
  """

test "only readings that count can disagree, and only by more than 20 °C" with scenarios {
  log = log_through(idle_from_ten, 30, from: -120) + second_readings
  with_trial(lone_jiko(log, log_through(one_days_air, 60)), () => {
    write_file("trial/stoves.csv", "{dated_header}H1,jiko,new,jiko.csv,2026-03-02,\n")
    expect run_command("trial --table days --csv") == CommandResult {
      stdout: "household,stove,date,status,observed,minutes\nH1,jiko,2026-03-02,unused,1440,0\n",
      stderr: "stove-meals: jiko.csv: left out 1 reading as blank or faulty\n"
        + disagreement("jiko.csv", "1 minute", "2026-03-02 09:00"),
    }
  })
}

type Slot = Int where 0 <= it < 5
type Cell = blank | error_code | cool | warm | just_over | hot

table cell_text(cell: Cell) -> Str {
  :blank      => ""
  :error_code => "-127"
  :cool       => "20"
  :warm       => "40"
  :just_over  => "40.01"
  :hot        => "90"
}

// The logger is placed at 11:52 and removed at 12:03, so only 12:02 and 12:03 count. The outdoor
// log is the same, and is never warned of.
test "a stove is warned of exactly the minutes in which readings that count disagree" (
  rows: List<(Slot, Cell)>,
) with scenarios {
  lines = rows.map(((slot, cell)) => "2026-03-02 12:0{slot},{cell_text(cell)}\n")
  log = "time,celsius\n{lines.join("")}"
  disputed = [2, 3].filter(minute => {
    has = [Cell.cool, :warm, :just_over, :hot].map(cell => rows.has((minute, cell)))
    (has[0] and (has[2] or has[3])) or (has[3] and (has[1] or has[2]))
  })

  with_trial(lone_jiko(log, log), () => {
    write_file("trial/stoves.csv", "{dated_header}H1,jiko,new,,,\n")
    write_file("trial/placements.csv", placed([
      "H1,jiko,jiko.csv,2026-03-02 11:52,2026-03-02 12:03",
    ]))
    result = run_command("trial")
    expect result.exit_code == 0 and result.stderr.count("disagree") == min(disputed.size, 1)
    if disputed.first() is some(first) {
      minutes = if disputed.size == 1 { "1 minute" } else { "2 minutes" }
      expect result.stderr.contains(disagreement("H1's jiko", minutes, "2026-03-02 12:0{first}"))
    }
  })
}
