// Loggers that are placed on stoves, swapped and moved.
import server/scenarios { run_command, write_file }
import ../units
import ./trials {
  Trial, dated_header, fire, first_monday, log_through, mild_log, mild_outdoor, placed, placed_jiko,
  placed_pair, printed, refusal, with_trial,
}

test "what a logger read in the office isn't its stove's" with scenarios {
  fires = [fire(0, 9, 60), fire(0, 18, 90), fire(1, 12, 60), fire(2, 19, 60)]
  trial = Trial {
    outdoor: mild_outdoor(3),
    stoves: placed_jiko,
    placements: placed(["H1,jiko,a.csv,2026-03-02 11:50,2026-03-04 18:00"]),
    logs: [("a.csv", mild_log(0, 3, fires))],
  }

  with_trial(trial, () => {
    expect run_command("trial --table days --csv") == printed("""
      household,stove,date,status,observed,minutes
      H1,jiko,2026-03-02,partial,720,90
      H1,jiko,2026-03-03,used,1440,60
      H1,jiko,2026-03-04,partial,1080,
      """)
  })
}

// The first swap is in the middle of lunch, and the second in the tail of supper.
fn swapped_jiko(second_placed: Str) -> Trial {
  tail = "100 84 71 61 53 46 41 37 33 31 29 27 26 25 24 23 23 22 22 22"
  hour = "120 ".repeat(6)
  a = "{"20.5 ".repeat(6)} 20 {hour} {tail} {"20.5 ".repeat(9)} 20 {"120 ".repeat(5)} 24 25 24 25"
  b = "22 23 22 23 22 23 22 {hour} {tail} 20.5 20.5 20.5 20 {hour} 100 84 23 22 23 22 23 22"
  c = "22 21 22 21 22 21 22 61 53 46 41 37 33 31 29 27 26 25 24 23 23 22"
  rows = placed([
    "H1,jiko,b.csv,2026-03-02 {second_placed},2026-03-02 19:22",
    "H1,jiko,a.csv,,2026-03-02 12:52",
    "H1,jiko,c.csv,2026-03-02 19:25,",
  ])
  Trial {
    outdoor: mild_outdoor(1),
    stoves: placed_jiko,
    placements: rows,
    logs: [
      ("a.csv", log_through(a, 10, from: 300)),
      ("b.csv", log_through(b, 10, from: 720)),
      ("c.csv", log_through(c, 10, from: 1110)),
    ],
  }
}

test "a fire that burns through a swap is one episode" with scenarios {
  with_trial(swapped_jiko(each("12:52", "12:55", "13:10")), () => {
    expect run_command("trial --table episodes --csv") == printed("""
      household,stove,lit,ended,minutes,peak,refueled,note
      H1,jiko,2026-03-02 06:00,2026-03-02 07:00,60,120,,
      H1,jiko,2026-03-02 12:00,2026-03-02 14:00,120,120,,
      H1,jiko,2026-03-02 18:00,2026-03-02 19:00,60,120,,
      """)
    expect run_command("trial --table days --csv").stdout.ends_with("partial,1020,240\n")
  })
}

test "a swap that leaves a gap of over half an hour is a dead logger" with scenarios {
  with_trial(swapped_jiko("13:11"), () => {
    expect run_command("trial --table episodes --csv").stdout
      .contains("H1,jiko,2026-03-02 12:00,2026-03-02 12:50,50,120,,readings stop\n")
  })
}

test "a logger can be moved to another stove" with scenarios {
  rows = placed(["H1,jiko,a.csv,,2026-03-02 12:00", "H2,hearth,a.csv,2026-03-02 12:00,"])
  log = mild_log(0, 1, [fire(0, 6, 60), fire(0, 18, 90)])
  trial = Trial {
    outdoor: mild_outdoor(1),
    stoves: placed_pair,
    placements: rows,
    logs: [("a.csv", log)],
  }

  with_trial(trial, () => {
    expect run_command("trial --table days --csv") == printed("""
      household,stove,date,status,observed,minutes
      H1,jiko,2026-03-02,partial,720,60
      H2,hearth,2026-03-02,partial,690,90
      """)
  })
}

type Visit = Int where 0 <= it <= 4 * 1440
type ListedDay = Int where 0 <= it < 4

// The logger falls off an idle stove and is put back. Meanwhile it's cool, or in a fire, or stuck.
test "a day is unused exactly if the stove was there and watched, whatever was read off it" (
  visits: [Visit; 4],
  dates: [ListedDay; 2],
  off_stove: [u8; 3],
) with scenarios {
  times = visits.sorted()
  stays = [(times[0], times[1] + 1), (times[2] + 1, times[3] + 2)]
  (first, last) = (min(dates[0], dates[1]), max(dates[0], dates[1]))
  var celsius = List<Text>(), watched = List<Int>()
  for minute in 0..=4 * 1440 by 10 {
    is_on = stays.any(((from, to)) => from + 10 <= minute <= to)
      and first * 1440 <= minute <= (last + 1) * 1440
    if is_on { watched.push(minute) }

    // The stove drifts, since one value on both sides of a long silence is a stuck logger's.
    idle = 20.0 + F64(minute) / 1000.0
    celsius.push(if is_on { idle.to_fixed(2) } else { "{off_stove[minute / 10 % 3]}" })
  }

  var observed = [0; 4]
  for at in 1..watched.size {
    if watched[at] - watched[at - 1] > 30 { continue }
    for minute in watched[at - 1]..watched[at] { observed[minute / 1440] += 1 }
  }

  rows = stays.map(
    ((
      from,
      to,
    )) => "H1,jiko,a.csv,{units.minute_text(first_monday + from)},{units.minute_text(first_monday + to)}"
  )
  listed = [first, last].map(day => units.date_text(units.day_of(first_monday) + day)).join(",")
  trial = Trial {
    outdoor: mild_outdoor(4),
    stoves: "{dated_header}H1,jiko,new,,{listed}\nH1,hearth,old,b.csv,,\n",
    placements: placed([rows[0], rows[1]]),
    logs: [("a.csv", log_through(celsius.join(" "), 10)), ("b.csv", mild_log(0, 4, []))],
  }

  with_trial(trial, () => {
    output = run_command("trial --table days --csv").stdout
    for day, minutes in observed {
      status = match minutes {
        _ if not (first <= day <= last) => "absent"
        0 => "no data"
        1..=1409 => "partial"
        else => "unused"
      }

      expect output.contains("jiko,2026-03-0{day + 2},{status},{minutes},")
    }

    counted = 4 - (last - first + 1) + observed.count(minutes => minutes >= 1410)
    expect run_command("trial --table households --csv").stdout
      .contains("H1,{counted},{4 - counted},")
  })
}

test "a stove needs either a log or rows" with scenarios {
  trial = Trial {
    outdoor: mild_outdoor(1),
    stoves: placed_pair,
    logs: [("a.csv", ""), ("b.csv", "")],
  }

  with_trial(trial, () => {
    expect run_command("trial")
      == refusal("stoves.csv, line 2: H1's jiko needs a log, or a row in placements.csv")
    write_file("trial/placements.csv", placed(["H1,jiko,a.csv,,"]))
    expect run_command("trial")
      == refusal("stoves.csv, line 3: H2's hearth needs a log, or a row in placements.csv")
    write_file("trial/stoves.csv", placed_jiko.replace("new,", "new,b.csv"))
    expect run_command("trial")
      == refusal("placements.csv, line 2: H1's jiko already has a log in stoves.csv, line 2")
  })
}

test "rows that overlap on one stove or one file are refused" with scenarios {
  (second, shared) =
    each(("H1,jiko,b.csv", "stove"), ("H2,hearth,a.csv", "file"), ("H2,hearth,./A.csv", "file"))
  rows = placed(["H1,jiko,a.csv,,2026-03-02 12:01", "{second},2026-03-02 12:00,"])
  trial = Trial {
    outdoor: mild_outdoor(1),
    stoves: placed_pair,
    placements: rows,
    logs: [("a.csv", ""), ("b.csv", "")],
  }

  with_trial(trial, () => {
    scenarios.main_host().edit_disk(disk => { disk.ignores_case = true })
    expect run_command("trial") == refusal(
      "placements.csv, line 3: its times overlap those of line 2, which has the same {shared}"
    )
  })
}

// The row is outside its stove's dates, which excuses nothing.
test "a row needs a readable log that's nobody else's" with scenarios {
  (log, message) = each(
    ("outdoor.csv", "placements.csv, line 2: outdoor.csv is already the log of the outdoor air"),
    ("./a.csv", "placements.csv, line 2: ./a.csv is already the log of H2's hearth"),
    ("../a.csv", "placements.csv, line 2: ../a.csv is outside the trial's folder"),
    ("lost.csv", "placements.csv, line 2: lost.csv: no such file or folder"),
    ("bad.csv", "bad.csv, line 2: \"hot\" isn't a temperature"),
  )
  trial = Trial {
    outdoor: mild_outdoor(1),
    stoves: "{dated_header}H1,jiko,new,,,2026-03-02\nH2,hearth,old,a.csv,,2026-03-02\n",
    placements: placed(["H1,jiko,{log},2026-03-09 12:00,"]),
    logs: [("a.csv", ""), ("bad.csv", "time,celsius\n2026-03-05 00:00,hot\n")],
  }

  with_trial(trial, () => { expect run_command("trial") == refusal(message) })
}
