// What is said on standard error about a trial that can be read.
import server/scenarios { CommandResult, run_command, write_file }
import ../kitchen { Fire, Kitchen }
import ../units
import ./trials {
  Trial, dated_header, episodes_header, fire, first_monday, heavy_hearth, hot_warning, idle_except,
  log_of, log_through, lone_jiko, mild_log, mild_outdoor, one_days_air, placed, placed_pair,
  quick_tail, saturday, trial_of_hearths, two_meals_a_day, weekend, weekend_hearth, with_trial,
}

// The hearth rests on Sunday, and its logger dies after Monday's lunch.
test "each stove is warned of once, for its hot unused days alone, whatever is printed"
    with scenarios {
  options = each("", "--table meals", "--table days --csv")
  with_trial(weekend(), () => {
    write_file(
      "trial/hearth.csv",
      log_of(weekend_hearth().filter(reading => reading.at <= 3700), saturday),
    )
    result = run_command("trial --margin 130 {options}")
    expect result.exit_code == 0
    expect result.stderr
      == hot_warning("jiko.csv", "3 unused days", "2026-03-07")
        + hot_warning("hearth.csv", "1 unused day", "2026-03-07")
  })
}

test "last night's tail gives no warning" with scenarios {
  late = Kitchen {
    fires: [Fire { start: 1300, end: 1430, power: 240 }],
    half_life: 80,
    interval: 1,
  }

  with_trial(weekend(), () => {
    write_file("trial/hearth.csv", log_of(late.stove(), saturday))
    result = run_command("trial --table days --csv")
    expect result.stdout.contains("hearth,2026-03-08,unused") and result.stderr == ""
  })
}

fn empty_row_warning(line: Int) -> Text {
  "stove-meals: placements.csv, line {line}: no reading of a.csv counts, so check its times\n"
}

// The rows have the wrong year, end before the logger settles, have only a blank, and are too late.
test "each row in which no reading counts is warned of" with scenarios {
  rows = placed([
    "H1,jiko,a.csv,2025-03-02 00:00,2025-03-03 00:00",
    "H1,jiko,a.csv,2026-03-02 00:00,2026-03-02 00:09",
    "H1,jiko,a.csv,2026-03-02 00:30,2026-03-02 00:50",
    "H1,jiko,a.csv,2026-03-02 01:00,2026-03-03 00:00",
    "H1,jiko,a.csv,2026-03-03 00:00,",
  ])
  trial = Trial {
    outdoor: mild_outdoor(2),
    stoves: "{dated_header}H1,jiko,new,,,2026-03-02\n",
    placements: rows,
    logs: [("a.csv", mild_log(0, 2, []) + "2026-03-02 00:45,NA\n2026-03-02 00:55,NA\n")],
  }

  with_trial(trial, () => {
    expect run_command("trial --table days --csv") == CommandResult {
      stdout: "household,stove,date,status,observed,minutes\nH1,jiko,2026-03-02,partial,1350,\n",
      stderr: [2, 3, 4, 6].map(line => empty_row_warning(line)).join("")
        + "stove-meals: H1's jiko: left out 1 reading as blank or faulty\n",
    }
  })
}

// Neither of the hearth's loggers holds its value for six hours, but together they do.
test "warnings about a stove with rows name the household and the stove" with scenarios {
  rows = placed([
    "H1,jiko,a.csv,,",
    "H2,hearth,b.csv,,2026-03-02 03:00",
    "H2,hearth,c.csv,2026-03-02 03:00,",
  ])
  trial = Trial {
    outdoor: mild_outdoor(1),
    stoves: placed_pair,
    placements: rows,
    logs: [
      ("a.csv", mild_log(0, 1, [fire(0, 12, 60)])),
      ("b.csv", log_through("33 ".repeat(7), 30)),
      ("c.csv", log_through("33 ".repeat(6), 30, from: 210)),
    ],
  }

  with_trial(trial, () => {
    expect run_command("trial --margin 130").stderr
      == hot_warning("H1's jiko", "1 unused day", "2026-03-02") + """
        stove-meals: H2's hearth: left out 13 readings that held one value for 6 hours or more
        stove-meals: H2's hearth: no data, which takes readings at most 30 minutes apart while outdoor.csv has them too

        """
  })
}

fn disagreement(name: Str, minutes: Str, first: Str) -> Text {
  "stove-meals: {name}: readings disagree by more than 20 °C in {minutes}, first at {first}\n"
}

test "an idle logger's download under a stove's own is warned of" with scenarios {
  with_trial(trial_of_hearths([heavy_hearth(two_meals_a_day) + heavy_hearth([])]), () => {
    expect run_command("trial --table days --csv") == CommandResult {
      stdout: """
        household,stove,date,status,observed,minutes
        H1,hearth,2026-03-02,unused,1440,0
        H1,hearth,2026-03-03,unused,1440,0

        """,
      stderr: disagreement("H1.csv", "108 minutes", "2026-03-02 06:15"),
    }
  })
}

const idle_from_ten = """
  17 17 16.5 16 16 16 15.5 15 15 15 14.5 14 14 14 13.5 13 13 14 15 16.5 18 19.5 21 22 23.5 24.5 25.5
  26 27 27 27.5 27 27 26.5 26 25 24.5 23.5 22.5 21.5 20.5 20 19 18.5 18 18 17.5 17 17 17 16.5 16 16
  """

// These come before the stove's first day, differ by just 20 °C, are an error code, and disagree.
const second_readings = """
  2026-03-01 22:30,90
  2026-03-02 03:00,34.5
  2026-03-02 05:00,-127
  2026-03-02 09:00:20,31
  2026-03-02 09:00:40,41.5
  """

test "only readings that count can disagree, and only by more than 20 °C" with scenarios {
  log = log_through(idle_from_ten, 30, from: -120) + second_readings
  with_trial(lone_jiko(log, log_through(one_days_air, 60)), () => {
    write_file("trial/stoves.csv", "{dated_header}H1,jiko,new,jiko.csv,2026-03-02,\n")
    expect run_command("trial --table days --csv") == CommandResult {
      stdout: "household,stove,date,status,observed,minutes\nH1,jiko,2026-03-02,unused,1440,0\n",
      stderr: "stove-meals: jiko.csv: left out 1 reading as blank or faulty\n"
        + disagreement("jiko.csv", "1 minute", "2026-03-02 09:00"),
    }
  })
}

type Slot = Int where 0 <= it < 5
type Cell = blank | error_code | cool | warm | just_over | hot

table cell_text(cell: Cell) -> Str {
  :blank      => ""
  :error_code => "-127"
  :cool       => "20"
  :warm       => "40"
  :just_over  => "40.01"
  :hot        => "90"
}

// The logger is placed at 11:52 and removed at 12:03, so only 12:02 and 12:03 count. The outdoor
// log is the same, and is never warned of.
test "a stove is warned of exactly the minutes in which readings that count disagree" (
  rows: List<(Slot, Cell)>,
) with scenarios {
  lines = rows.map(((slot, cell)) => "2026-03-02 12:0{slot},{cell_text(cell)}\n")
  log = "time,celsius\n{lines.join("")}"
  disputed = [2, 3].filter(minute => {
    has = [Cell.cool, :warm, :just_over, :hot].map(cell => rows.has((minute, cell)))
    (has[0] and (has[2] or has[3])) or (has[3] and (has[1] or has[2]))
  })

  with_trial(lone_jiko(log, log), () => {
    write_file("trial/stoves.csv", "{dated_header}H1,jiko,new,,,\n")
    write_file("trial/placements.csv", placed([
      "H1,jiko,jiko.csv,2026-03-02 11:52,2026-03-02 12:03",
    ]))
    result = run_command("trial")
    expect result.exit_code == 0 and result.stderr.count("disagree") == min(disputed.size, 1)
    if disputed.first() is some(first) {
      minutes = if disputed.size == 1 { "1 minute" } else { "2 minutes" }
      expect result.stderr.contains(disagreement("H1's jiko", minutes, "2026-03-02 12:0{first}"))
    }
  })
}

test "a log in UTC and newest first is read, without its blank and its spike" with scenarios {
  rows = idle_except(1, [(1110, "120 120 120 {quick_tail}")]) + [(190, "NA"), (615, "90")]
  lines = rows.sorted().reversed().map(((minute, celsius)) => {
    utc = units.minute_text(first_monday + minute - 180)
    "{utc.replace(" ", "T")}:00Z,{celsius}\n"
  })

  with_trial(lone_jiko("time,celsius\n{lines.join("")}", mild_outdoor(1)), () => {
    expect run_command("trial --table episodes --csv") == CommandResult {
      stdout: "{episodes_header}\nH1,jiko,2026-03-02 18:00,2026-03-02 19:30,90,120,,\n",
      stderr: "stove-meals: jiko.csv: left out 2 readings as blank or faulty\n",
    }
  })
}
