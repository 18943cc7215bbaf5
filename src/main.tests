// These tests run the real main on a simulated machine.
import server/scenarios { CommandResult, run_command, write_file }
import ./hearth as written { Hearth }
import ./kitchen { Fire, Kitchen }

const akinyis_stoves =
  "household,stove,kind,log\nAkinyi,jiko,new,jiko.csv\nAkinyi,hearth,old,hearth.csv\n"

fn fire(day: Int, hour: Int, minutes: Int) -> Fire {
  start = day * 1440 + hour * 60
  Fire { start, end: start + minutes }
}

fn jiko() -> List<Reading> {
  fires: List<Fire> = [
    fire(0, 7, 30),
    fire(0, 18, 90),
    fire(1, 18, 60),
    fire(2, 7, 30),
    fire(2, 18, 120),
  ]
  Kitchen { fires, half_life: 20, sun: 20 }.stove()
}

// It's lit beside the jiko on Saturday night, rests on Sunday, and cooks Monday's lunch alone.
fn hearth() -> List<Reading> {
  Kitchen { fires: [fire(0, 19, 120), fire(2, 12, 50)], half_life: 40, seed: 1 }.stove()
}

// The files of a trial's folder. Each log is its file's name and its text.
data Trial { outdoor: Text, stoves: Text, placements: Text? = none, logs: List<(Text, Text)> = [] }

// Runs `scene` on a simulated machine that has this trial in the folder `trial`.
fn with_trial(trial: Trial, scene: fn()) {
  var named: List<(Text, Text)> = [("outdoor.csv", trial.outdoor), ("stoves.csv", trial.stoves)]
  if trial.placements is some(rows) { named.push(("placements.csv", rows)) }
  files = (named + trial.logs).map(((name, text)) => ("trial/{name}", text))
  scenarios.run(main, autostart: false, files: files.map(file => (file.0[..], file.1[..])), scene)
}

// Each stove is its row of stoves.csv, with the text of the log that the row names.
fn trial_of(outdoor: Str, listed: [(Text, Text)]) -> Trial {
  var trial = Trial { outdoor, stoves: "household,stove,kind,log\n" }
  for (row, log) in listed {
    trial.stoves.add("{row}\n")
    trial.logs.push((row.cut_last(',').1 else panic("it has a log"), log))
  }

  trial
}

// Every trial's days and minutes count from this Monday.
const first_monday = units.parse_minute("2026-03-02 00:00") else panic("it's a time")

// Each row is a minute and a temperature.
fn log_with(rows: [(Int, Text)]) -> Text {
  lines = rows.map(((minute, celsius)) => "{units.minute_text(first_monday + minute)},{celsius}\n")
  "time,celsius\n{lines.join("")}"
}

fn log_of(readings: [Reading], from_day: Int = 0) -> Text {
  log_with(readings.map(each => (from_day * 1440 + each.at, "{F64(each.temperature) / 100.0}")))
}

// The weekend trial's three days run from this day into the next week.
const saturday = 5

fn weekend() -> Trial {
  Trial {
    outdoor: log_of(Kitchen {}.outdoor(), saturday),
    stoves: akinyis_stoves,
    logs: [("jiko.csv", log_of(jiko(), saturday)), ("hearth.csv", log_of(hearth(), saturday))],
  }
}

fn printed(lines: Str) -> CommandResult { CommandResult { stdout: "{lines}\n" } }

fn refusal(message: Str) -> CommandResult {
  CommandResult { exit_code: 1, stderr: "stove-meals: {message}\n" }
}

test "each stove's cooking is added up" with scenarios {
  with_trial(weekend(), () => {
    expect run_command("trial --table stoves") == printed("""
      household  stove   kind  minutes  per day  lightings  refuelings  days used  unused  unknown  half-life
      Akinyi     jiko    new       330      110          5           0          3       0        0         21
      Akinyi     hearth  old       170       57          2           0          2       1        0         37
      """)
  })
}

test "each episode is listed" with scenarios {
  with_trial(weekend(), () => {
    lines = run_command("trial --table episodes").stdout.lines().map(line => Text(line))
    expect lines.size == 8
    expect lines[7].starts_with("Akinyi     hearth  2026-03-09 12:00  2026-03-09 12:50       50")
  })
}

test "an episode that a dead logger cuts short says so" with scenarios {
  with_trial(weekend(), () => {
    write_file("trial/hearth.csv", log_of(hearth().filter(reading => reading.at <= 1200), saturday))
    output = run_command("trial --table episodes").stdout
    expect output.count("readings stop") == 1
    expect output.lines()[6].starts_with("Akinyi     hearth  2026-03-07 19:00  2026-03-07 20:00")
    expect output.lines()[6].ends_with("readings stop")
  })
}

test "an idle stove that reads four times the outdoor swing is unused" with scenarios {
  idle = Kitchen { gain: 4.0, sky: :broken, outdoor_interval: 60 }
  with_trial(weekend(), () => {
    write_file("trial/outdoor.csv", log_of(idle.outdoor(), saturday))
    write_file("trial/hearth.csv", log_of(idle.stove(), saturday))
    row = run_command("trial --table stoves").stdout.lines()[2].words().list().join(" ")
    expect row == "Akinyi hearth old 0 0 0 0 0 3 0 -"
  })
}

// No simulated fire takes its stove more than 120 °C above the air.
test "a higher margin leaves out the fires that don't reach it" with scenarios {
  with_trial(weekend(), () => {
    expect run_command("trial --table episodes --margin 130") == CommandResult {
      stdout: "household  stove  lit  ended  minutes  peak  refueled  note\n",
      stderr: hot_warning("jiko.csv", "3 unused days", "2026-03-07")
        + hot_warning("hearth.csv", "2 unused days", "2026-03-07"),
    }

    expect run_command("trial --margin 4").exit_code == 2
  })
}

test "two stoves burning together make one meal" with scenarios {
  with_trial(weekend(), () => {
    expect run_command("trial --table meals") == printed("""
      household  began             ended             minutes  cooked on  stoves
      Akinyi     2026-03-07 07:00  2026-03-07 07:30       30  new only   jiko
      Akinyi     2026-03-07 18:00  2026-03-07 21:00      180  both       jiko + hearth
      Akinyi     2026-03-08 18:00  2026-03-08 19:00       60  new only   jiko
      Akinyi     2026-03-09 07:00  2026-03-09 07:30       30  new only   jiko
      Akinyi     2026-03-09 12:00  2026-03-09 12:50       50  old only   hearth
      Akinyi     2026-03-09 18:00  2026-03-09 20:00      120  new only   jiko
      """)
  })
}

test "the stoves of different households never share a meal" with scenarios {
  with_trial(weekend(), () => {
    write_file("trial/stoves.csv", akinyis_stoves.replace("Akinyi,hearth", "Baraka,hearth"))
    output = run_command("trial --table meals").stdout
    expect output.lines().size == 8 and not output.contains("both")
  })
}

test "the new stove's share is given by household and by week" with scenarios {
  with_trial(weekend(), () => {
    expect run_command("trial --table households") == printed("""
      household  days  left out  new only  old only  both  new min  old min  new %
      Akinyi        3         0         4         1     1      330      170     66
      """)
    expect run_command("trial --table weeks") == printed("""
      week of     days  left out  new only  old only  both  new min  old min  new %  compared  change
      2026-03-02     2         0         2         0     1      180      120     60         0       -
      2026-03-09     1         0         2         1     0      150       50     75         0       -
      """)
  })
}

test "the report has the stoves, the households and the weeks" with scenarios {
  with_trial(weekend(), () => {
    output = run_command("trial").stdout
    for name in ["stoves", "households", "weeks"] {
      expect output.contains(run_command("trial --table {name}").stdout)
    }
  })
}

test "a table can be CSV, where an unknown is empty and a name is never a formula" with scenarios {
  with_trial(weekend(), () => {
    expect run_command("trial --table household-weeks --csv") == printed("""
      household,week of,days,left out,new only,old only,both,new min,old min,new %,compared,change
      Akinyi,2026-03-02,2,0,2,0,1,180,120,60,0,
      Akinyi,2026-03-09,1,0,2,1,0,150,50,75,0,
      """)
    write_file("trial/stoves.csv", akinyis_stoves.replace("Akinyi", "=A1"))
    expect run_command("trial --table households --csv").stdout.contains("\n\"'=A1\",")
    expect run_command("trial --csv").exit_code == 2
  })
}

// The ways in which the hearth's logger can die at noon on Sunday.
type Death = falls_silent | writes_blanks | writes_error_codes | sticks

fn hearth_log(death: Death) -> Text {
  var text = log_of(hearth().filter(reading => reading.at <= 2160), saturday)
  value = match death {
    :falls_silent => return text
    :writes_blanks => ""
    :writes_error_codes => "-127"
    :sticks => "33"
  }

  for minute in 2170..=4320 by 10 {
    text.add("{units.minute_text(first_monday + saturday * 1440 + minute)},{value}\n")
  }

  text
}

test "however a logger dies, its days aren't unused" with scenarios {
  death = each(Death.all)
  with_trial(weekend(), () => {
    write_file("trial/hearth.csv", hearth_log(death))
    result = run_command("trial --table days")
    expect result.stdout == """
      household  stove   date        status   observed  minutes
      Akinyi     jiko    2026-03-07  used         1440      120
      Akinyi     jiko    2026-03-08  used         1440       60
      Akinyi     jiko    2026-03-09  used         1440      150
      Akinyi     hearth  2026-03-07  used         1440      120
      Akinyi     hearth  2026-03-08  partial       720        -
      Akinyi     hearth  2026-03-09  no data         0        -

      """
    expect result.stderr.contains("hearth.csv: left out 216 readings")
      == (death is not :falls_silent)
  })
}

test "a meal isn't called new only while the old stove's logger is dead" with scenarios {
  with_trial(weekend(), () => {
    write_file("trial/hearth.csv", hearth_log(:falls_silent))
    output = run_command("trial --table meals").stdout
    expect [output.count("new only"), output.count("both"), output.count("unsure")] == [1, 1, 3]
  })
}

test "a dead logger takes its household's whole day out of the share, and not a neighbor's"
    with scenarios {
  with_trial(weekend(), () => {
    write_file("trial/hearth.csv", hearth_log(:sticks))
    write_file("trial/neighbor.csv", log_of(hearth(), saturday))
    write_file("trial/stoves.csv", "{akinyis_stoves}Baraka,hearth,old,neighbor.csv\n")
    expect run_command("trial --table household-weeks").stdout == """
      household  week of     days  left out  new only  old only  both  new min  old min  new %  compared  change
      Akinyi     2026-03-02     1         1         1         0     1      120      120     50         0       -
      Akinyi     2026-03-09     0         1         -         -     -        -        -      -         0       -
      Baraka     2026-03-02     2         0         0         1     0        0      120      0         0       -
      Baraka     2026-03-09     1         0         0         1     0        0       50      0         0       -

      """
    expect run_command("trial --table weeks").stdout == """
      week of     days  left out  new only  old only  both  new min  old min  new %  compared  change
      2026-03-02     3         1         1         1     1      120      240     33         0       -
      2026-03-09     1         1         0         1     0        0       50      0         0       -

      """
  })
}

test "a day without the outdoor logger is left out" with scenarios {
  with_trial(weekend(), () => {
    write_file(
      "trial/outdoor.csv",
      log_of(Kitchen {}.outdoor().filter(each => not (2000 < each.at < 2400)), saturday),
    )
    expect run_command("trial --table days").stdout.count("2026-03-08  partial") == 2
  })
}

test "a stove that was never observed has no totals" with scenarios {
  with_trial(weekend(), () => {
    write_file("trial/hearth.csv", "")
    result = run_command("trial --table stoves")
    expect result.stdout.lines()[2].words().list().join(" ") == "Akinyi hearth old - - - - 0 0 3 -"
    expect result.stderr.contains("hearth.csv: no data")
  })
}

test "a trial that can't be read is refused, with the file and the line" with scenarios {
  with_trial(weekend(), () => {
    expect run_command("other") == refusal("other/stoves.csv: no such file or folder")
    write_file("trial/jiko.csv", "time,celsius\n2026-03-07 00:00,hot\n")
    expect run_command("trial") == refusal("jiko.csv, line 2: \"hot\" isn't a temperature")
    write_file("trial/stoves.csv", "household,stove,kind,log\nBaraka,jiko,new,../b.csv\n")
    expect run_command("trial") == refusal("../b.csv is outside the trial's folder")
    write_file("trial/stoves.csv", "{akinyis_stoves}Baraka,jiko,newer,b.csv\n")
    expect run_command("trial")
      == refusal("stoves.csv, line 4: the kind must be new or old, not \"newer\"")
  })
}

test "a log's name may start with ./" with scenarios {
  with_trial(weekend(), () => {
    plain = run_command("trial")
    write_file("trial/stoves.csv", akinyis_stoves.replace("hearth.csv", "./hearth.csv"))
    expect run_command("trial") == plain
    write_file("trial/stoves.csv", akinyis_stoves.replace("hearth.csv", "./jiko.csv"))
    expect run_command("trial") == refusal("./jiko.csv is already the log of Akinyi's jiko")
  })
}

test "one logger's file can't stand for two" with scenarios {
  (log, owner) = each(("outdoor.csv", "the outdoor air"), ("Jiko.csv", "Akinyi's jiko"))
  with_trial(weekend(), () => {
    scenarios.main_host().edit_disk(disk => { disk.ignores_case = true })
    write_file("trial/stoves.csv", akinyis_stoves.replace("hearth.csv", log))
    expect run_command("trial") == refusal("{log} is already the log of {owner}")
  })
}

// The days on which a stove's logger was alive, each with the minutes that it cooked from noon.
type Lunches = List<(Int, Int)>

data Home { name: Text, jiko: Lunches, hearth: Lunches }

// A cold stove wavers by a degree, so that its logger doesn't look stuck.
fn tidy_log(lunches: Lunches, interval: Int) -> Text {
  var rows = List<(Int, Text)>()
  for (day, cooked) in lunches {
    for minute in 0..=1440 by interval {
      cold = 20 + day / 7 % 2 + minute / interval % 2
      celsius = if cooked == 0 or minute <= 720 {
        cold
      } else if minute <= 720 + cooked {
        120
      } else {
        [70, 45, 32, 26].get((minute - 750 - cooked) / 30) else cold
      }

      rows.push((day * 1440 + minute, "{celsius}"))
    }
  }

  log_with(rows)
}

// The outdoor logger is alive whenever the first household's jiko's is.
fn tidy_trial(homes: [Home]) -> Trial {
  var listed = List<(Text, Text)>()
  for home in homes {
    for (stove, kind, lunches) in [("jiko", "new", home.jiko), ("hearth", "old", home.hearth)] {
      log = "{home.name.lower_ascii()}-{stove}.csv"
      listed.push(("{home.name},{stove},{kind},{log}", tidy_log(lunches, 30)))
    }
  }

  trial_of(tidy_log(homes[0].jiko.map(((day, _)) => (day, 0)), 180), listed)
}

// Nobody cooks differently in the second week, when the logger on Baraka's hearth is dead.
const steady_homes: List<Home> = [
  Home { name: "Akinyi", jiko: [(0, 90), (7, 90)], hearth: [(0, 0), (7, 0)] },
  Home { name: "Baraka", jiko: [(0, 0), (7, 0)], hearth: [(0, 90)] },
]

test "a dead logger isn't a change in the weekly share" with scenarios {
  with_trial(tidy_trial(steady_homes), () => {
    expect run_command("trial --table weeks") == printed("""
      week of     days  left out  new only  old only  both  new min  old min  new %  compared  change
      2026-03-02     2        12         1         1     0       90       90     50         0       -
      2026-03-09     1         1         1         0     0       90        0    100         1       0
      """)
  })
}

// The writer quotes every cell of a row that has a sign in it.
test "a real change has its sign" with scenarios {
  home = Home {
    name: "Akinyi",
    jiko: [(0, 60), (7, 90), (14, 60)],
    hearth: [(0, 60), (7, 30), (14, 90)],
  }

  with_trial(tidy_trial([home]), () => {
    expect run_command("trial --table household-weeks --csv") == printed("""
      household,week of,days,left out,new only,old only,both,new min,old min,new %,compared,change
      Akinyi,2026-03-02,1,6,0,0,1,60,60,50,0,
      "Akinyi","2026-03-09","1","6","0","0","1","90","30","75","1","+25"
      "Akinyi","2026-03-16","1","0","0","0","1","60","90","40","1","-35"
      """)
  })
}

test "the report says which days are compared" with scenarios {
  with_trial(tidy_trial(steady_homes), () => {
    expect run_command("trial").stdout.ends_with("""
      THE NEW STOVE'S SHARE BY WEEK
      The same days, with all households together. The change is in percentage points.
      It compares only the days that a household also had counted seven days before.

      {run_command("trial --table weeks").stdout}
      """)
  })
}

test "a day that's left out takes the day a week before it out of the change" with scenarios {
  home = Home {
    name: "Akinyi",
    jiko: [(0, 60), (1, 0), (7, 60), (8, 0)],
    hearth: [(0, 0), (1, 180), (7, 0)],
  }

  with_trial(tidy_trial([home]), () => {
    expect run_command("trial --table household-weeks --csv") == printed("""
      household,week of,days,left out,new only,old only,both,new min,old min,new %,compared,change
      Akinyi,2026-03-02,2,5,1,1,0,60,180,25,0,
      Akinyi,2026-03-09,1,1,1,0,0,60,0,100,1,0
      """)
  })
}

// Akinyi goes from 33⅓% to 66⅔%, which is +34 only if each is rounded first.
test "a household that joins late isn't in that week's change" with scenarios {
  homes = [
    Home { name: "Akinyi", jiko: [(0, 60), (7, 120)], hearth: [(0, 120), (7, 60)] },
    Home { name: "Baraka", jiko: [(7, 0)], hearth: [(7, 300)] },
  ]
  with_trial(tidy_trial(homes), () => {
    expect run_command("trial --table weeks") == printed("""
      week of     days  left out  new only  old only  both  new min  old min  new %  compared  change
      2026-03-02     1        13         0         0     1       60      120     33         0       -
      2026-03-09     2         0         0         1     1      120      360     25         1     +34
      """)
  })
}

test "each week's change pools the minutes of the households that it can compare" with scenarios {
  homes = [
    Home {
      name: "Akinyi",
      jiko: [(0, 60), (7, 30), (14, 60)],
      hearth: [(0, 60), (7, 90), (14, 60)],
    },
    Home { name: "Baraka", jiko: [(0, 180), (7, 0)], hearth: [(0, 0), (7, 120)] },
  ]
  with_trial(tidy_trial(homes), () => {
    expect run_command("trial --table weeks") == printed("""
      week of     days  left out  new only  old only  both  new min  old min  new %  compared  change
      2026-03-02     2        12         1         0     1      240       60     80         0       -
      2026-03-09     2        12         0         1     1       30      210     13         2     -67
      2026-03-16     1         1         0         0     1       60       60     50         1     +25
      """)
  })
}

test "a day is compared with the one seven days before, and no other" with scenarios {
  home = Home {
    name: "Akinyi",
    jiko: [(0, 60), (8, 60), (14, 60)],
    hearth: [(0, 60), (8, 0), (14, 180)],
  }

  with_trial(tidy_trial([home]), () => {
    expect run_command("trial --table weeks") == printed("""
      week of     days  left out  new only  old only  both  new min  old min  new %  compared  change
      2026-03-02     1         6         0         0     1       60       60     50         0       -
      2026-03-09     1         6         1         0     0       60        0    100         0       -
      2026-03-16     1         0         0         0     1       60      180     25         0       -
      """)
  })
}

test "the change is unknown if the compared days had no cooking a week before" with scenarios {
  home = Home {
    name: "Akinyi",
    jiko: [(0, 0), (1, 60), (7, 90)],
    hearth: [(0, 0), (1, 60), (7, 0)],
  }

  with_trial(tidy_trial([home]), () => {
    expect run_command("trial --table weeks --csv") == printed("""
      week of,days,left out,new only,old only,both,new min,old min,new %,compared,change
      2026-03-02,2,5,0,0,1,60,60,50,0,
      2026-03-09,1,0,1,0,0,90,0,100,1,
      """)
  })
}

// The temperatures are written out, with spaces between them.
fn log_through(celsius: Str, interval: Int, from: Int = 0) -> Text {
  cells = celsius.words().list()
  log_with(List.filled_by(cells.size, at => (from + at * interval, Text(cells[at]))))
}

fn lone_jiko(log: Str, outdoor: Str) -> Trial { trial_of(outdoor, [("H1,jiko,new,jiko.csv", log)]) }

const hourly_air = """
  15 14.3 13.9 13.6 13.4 13.3 13.2 13.3 14.8 17.1 19.9 21.7 24.1 26.2 27.4 26.1 24.6 23.6 20.9
  18.5 16.7 15.4 14.6 14.1 13.7 13.5 13.3 13.2 13.1 13.1 13.1 13.1 14.2 16.7 19.6 22.5 24.9 26.8
  27.8 27.9 27 25.2 22.4 19.3 17.2 15.8 14.9 14.3 13.8 13.6 13.4 13.3 13.2 13.1 13.1 13.3 14.7
  16.1 16.5 20.4 23.5 25.8 27.2 23.7 21.2 19.2 17.5 16.1 15 14.4 13.9 13.6 13.4
  """

const beans_in_the_sun = """
  14.9 14.7 14.2 14.1 13.8 13.7 13.6 13.5 13.5 13.3 13.2 13.1 13.2 13 14.5 17.5 21.1 24.6 28.6
  32.2 35.7 54.6 62.5 77 88.6 96.8 102.4 106.3 108.9 102.2 104.9 83.5 76.2 66.8 57.4 45.1 39.1
  32.6 27.8 24.2 21.9 20.1 18.7 17.4 16.6 15.7 15.4 14.7 14.4 14.1 13.8 13.7 13.7 13.6 13.3 13.2
  13.3 13.3 13.2 13 13.2 13.1 13.5 14.2 19.4 23.9 28.1 31.9 35.3 54.3 69.3 81.3 90.6 97.9 103.1
  107 109.3 110.7 110.8 94.8 81.1 69.4 59.4 50.2 40.5 33.3 28.5 25.1 22.6 20.5 18.9 17.8 16.9 16.1
  15.3 14.8 14.7
  """

test "a heavy stove that simmers through the hottest hours is cooking" with scenarios {
  two_days = hourly_air.words().list()[..49].join(" ")
  with_trial(lone_jiko(log_through(beans_in_the_sun, 30), log_through(two_days, 60)), () => {
    expect run_command("trial --table episodes --csv") == printed("""
      household,stove,lit,ended,minutes,peak,refueled,note
      H1,jiko,2026-03-02 10:00,2026-03-02 15:00,300,109,,
      H1,jiko,2026-03-03 10:00,2026-03-03 15:00,300,111,,
      """)
  })
}

const dawn_to_night = """
  14.9 14.7 14.2 14.1 13.8 13.7 13.6 13.5 13.5 13.3 13.2 13.1 13.2 28.6 41 51 59.2 65.8 71.7 76.4
  80.5 84.1 85.9 88.4 90.5 92.6 94 95.2 96 95.5 95.4 93.9 94.1 94 93.2 91.8 90.8 89.4 88.5 87.3
  86.6 85.9 85.5 69.3 57 47.2 39.8 33.7 29.2 25.7 22.8 20.7 19.1 17.8 16.6 15.8 15.3 14.8 14.4 14
  13.9 29.2 41.3 50.7 58.9 65.6 71.5 76.3 80.2 83.9 86.9 89.5 91.5 93.4 94.7 95.9 96.5 97 97 97.1
  96.6 95.9 95 93.7 92.2 90.7 89.3 88.2 87.3 86.4 85.7 69.7 57.3 47.6 39.8 33.9 29.5 25.8 23 20.8
  19.2 17.6 16.7 15.8 15.3 14.9 14.5 14.2 13.9 29.2 41.5 51.2 59.3 66 70.6 74.1 77.1 81.4 84.9
  87.6 90.1 92.3 93.8 95.1 95.9 94.3 93 91.9 90.8 89.9 89 88 87.3 86.7 86.1 85.3 85.1 84.7 84.2
  68.6 56.2 46.7 39.2 33.5 29
  """

test "a heavy stove that burns from dawn to night is used" with scenarios {
  with_trial(lone_jiko(log_through(dawn_to_night, 30), log_through(hourly_air, 60)), () => {
    expect run_command("trial --table days --csv") == printed("""
      household,stove,date,status,observed,minutes
      H1,jiko,2026-03-02,used,1440,900
      H1,jiko,2026-03-03,used,1440,900
      H1,jiko,2026-03-04,used,1440,900
      """)
  })
}

const half_hourly_air = """
  15 14.6 14.3 14.1 13.9 13.7 13.6 13.5 13.4 13.3 13.3 13.2 13.2 13.1 13.3 13.9 14.8 15.9 17.1
  18.5 19.9 21.3 21.7 22.7 24.1 25.2 26.2 26.9 27.4 26.4 26.1 24.6 24.6 24.2 23.6 22.1 20.9 19.7
  18.5 17.5 16.7 16 15.4 15 14.6 14.3 14.1 13.9 13.7 13.6 13.5 13.4 13.3 13.3 13.2 13.2 13.1 13.1
  13.1 13.1 13.1 13.1 13.1 13.2 14.2 15.4 16.7 18.2 19.6 21.1 22.5 23.8 24.9 26 26.8 27.4 27.8 28
  27.9 27.6 27 26.2 25.2 24 22.4 20.7 19.3 18.2 17.2 16.5 15.8 15.3 14.9 14.6 14.3 14 13.8
  """

const idle_tin = """
  27.8 26 24.2 22.4 21.4 20.6 19.8 19.4 18 18.2 17.4 17.4 17.2 17 17.6 21.2 27 33.8 41 49.2 57.6
  65.6 68 74 83 89.4 94.8 99 102.2 96.8 94.2 85.6 85.2 83.2 79.8 71 63.6 56.4 49.2 43.4 38.4 33.8
  30.4 27.6 25.2 23.6 22.8 21.2 20.2 19.8 19 18.6 18.2 18 17.6 17.2 17 17 16.8 17 16.4 16.6 16.2
  17.2 23.6 30.2 38.2 47.6 56 65 72.6 80.6 87.8 94 98.8 102 104.4 106.2 105.6 103.2 100 94.8 89.4
  81.8 72 62.2 54 47.4 40.8 36.6 33.2 30.2 27 25.8 24.2 22 21.2
  """

fn hot_warning(log: Str, days: Str, first: Str) -> Text {
  "stove-meals: {log}: rose to more than 50 °C above the outdoor air on {days}, first on {first}\n"
}

test "a stove that follows the air by night and day is idle, however hot it gets" with scenarios {
  with_trial(lone_jiko(log_through(idle_tin, 30), log_through(half_hourly_air, 30)), () => {
    result = run_command("trial --table days --csv")
    expect result.exit_code == 0
    expect result.stdout == """
      household,stove,date,status,observed,minutes
      H1,jiko,2026-03-02,unused,1440,0
      H1,jiko,2026-03-03,unused,1440,0

      """
    expect result.stderr == hot_warning("jiko.csv", "2 unused days", "2026-03-02")
  })
}

// It gains 1.3 °C every five minutes from 06:00 to 10:20, and then has a half-life of three hours.
fn brick_log(interval: Int) -> Text {
  var celsius = List<Text>()
  for minute in 0..=1440 by interval {
    reading = if minute < 360 {
      20.0 + [0.0, 0.1, 0.2, 0.1][minute / 30 % 4]
    } else {
      20.0 + 0.26 * F64(min(minute, 620) - 360) * F64(0.5).pow(F64(max(minute - 620, 0)) / 180.0)
    }

    celsius.push(reading.to_fixed(1))
  }

  log_through(celsius.join(" "), interval)
}

const still_air = "20 20.1 20.2 20.1 20 20.1 20.2 20.1 20"

test "a slow fire is found whether it's logged every five minutes or every ten" with scenarios {
  with_trial(lone_jiko(brick_log(each(5, 10)), log_through(still_air, 180)), () => {
    expect run_command("trial --table episodes --csv") == printed("""
      household,stove,lit,ended,minutes,peak,refueled,note
      H1,jiko,2026-03-02 06:00,2026-03-02 10:20,260,88,,
      """)
  })
}

// The stove is doused after every fire but its third. These readings follow that from 09:20 to
// 10:30.
fn relit_jiko(between: Str) -> Trial {
  doused = "20 120 120 120 60 36 26 22"
  celsius = "{doused} {doused} 20 120 120 120 {between} 130 130 130 60 36 26 22 21"
  lone_jiko(log_through(celsius, 10, from: 360), log_through("20 20.5 20", 180, from: 360))
}

test "a slow tail isn't cooking when the stove is lit again" with scenarios {
  with_trial(relit_jiko("107 96 86 77 70 63 58 53"), () => {
    expect run_command("trial --table episodes --csv") == printed("""
      household,stove,lit,ended,minutes,peak,refueled,note
      H1,jiko,2026-03-02 06:00,2026-03-02 06:30,30,120,,
      H1,jiko,2026-03-02 07:20,2026-03-02 07:50,30,120,,
      H1,jiko,2026-03-02 08:40,2026-03-02 09:10,30,120,,
      H1,jiko,2026-03-02 10:30,2026-03-02 11:00,30,130,,
      """)
  })
}

test "a simmer that levels off before a refueling is cooking" with scenarios {
  with_trial(relit_jiko("100 91 87 85 84 84 83.5 83.5"), () => {
    expect run_command("trial --table episodes --csv") == printed("""
      household,stove,lit,ended,minutes,peak,refueled,note
      H1,jiko,2026-03-02 06:00,2026-03-02 06:30,30,120,,
      H1,jiko,2026-03-02 07:20,2026-03-02 07:50,30,120,,
      H1,jiko,2026-03-02 08:40,2026-03-02 11:00,140,130,10:30,
      """)
  })
}

// The hearth rests on Sunday, and its logger dies after Monday's lunch.
test "each stove is warned of once, for its hot unused days alone, whatever is printed"
    with scenarios {
  options = each("", "--table meals", "--table days --csv")
  with_trial(weekend(), () => {
    write_file("trial/hearth.csv", log_of(hearth().filter(reading => reading.at <= 3700), saturday))
    result = run_command("trial --margin 130 {options}")
    expect result.exit_code == 0
    expect result.stderr
      == hot_warning("jiko.csv", "3 unused days", "2026-03-07")
        + hot_warning("hearth.csv", "1 unused day", "2026-03-07")
  })
}

test "last night's tail gives no warning" with scenarios {
  late = Kitchen {
    fires: [Fire { start: 1300, end: 1430, power: 240 }],
    half_life: 80,
    interval: 1,
  }

  with_trial(weekend(), () => {
    write_file("trial/hearth.csv", log_of(late.stove(), saturday))
    result = run_command("trial --table days --csv")
    expect result.stdout.contains("hearth,2026-03-08,unused") and result.stderr == ""
  })
}

// The air is at 20 °C, give or take half a degree.
fn mild_air(minute: Int) -> F64 { 20.0 + F64(minute / 180 % 2) / 2.0 }

// It has a reading at both ends of these days, and `offset` minutes into each half hour between. A
// fire is at 120 °C, and then fades quickly.
fn mild_log(from_day: Int, to_day: Int, fires: [Fire], offset: Int = 0) -> Text {
  (from, to) = (from_day * 1440, to_day * 1440)
  var rows = List<(Int, Text)>(), excess = 0.0
  for minute in from..=to {
    if from < minute < to and minute % 30 != offset { continue }
    air = mild_air(minute)
    is_lit = fires.any(each => each.start < minute <= each.end)
    excess = if is_lit { 120.0 - air } else { excess / 4.0 }
    rows.push((minute, "{if excess < 1.0 { air } else { (air + excess).round() }}"))
  }

  log_with(rows)
}

fn mild_outdoor(days: Int) -> Text {
  log_with(List.filled_by(days * 8 + 1, at => (at * 180, "{mild_air(at * 180)}")))
}

const dated_header = "household,stove,kind,log,first,last\n"

test "a stove is absent outside its dates, and only unknown within them" with scenarios {
  list = "{dated_header}H1,hearth,old,hearth.csv,,\nH1,jiko,new,jiko.csv,2026-03-03,2026-03-05\n"
  jiko_log = mild_log(0, 3, [fire(0, 12, 60), fire(1, 12, 90)]) + "2026-03-06 00:01,NA\n"
  trial = Trial {
    outdoor: mild_outdoor(5),
    stoves: list,
    logs: [("hearth.csv", mild_log(0, 5, [])), ("jiko.csv", jiko_log)],
  }

  with_trial(trial, () => {
    days = run_command("trial --table days --csv")
    expect days.stderr == "" and days.stdout.ends_with("""
      H1,jiko,2026-03-02,absent,0,
      H1,jiko,2026-03-03,used,1440,90
      H1,jiko,2026-03-04,unused,1440,0
      H1,jiko,2026-03-05,no data,0,
      H1,jiko,2026-03-06,absent,0,

      """)
    expect run_command("trial --table stoves --csv").stdout.contains("H1,jiko,new,90,45,1,0,1,1,1,")
  })
}

test "a fire stops at the midnight that ends its stove's last day" with scenarios {
  list = "{dated_header}H1,jiko,new,jiko.csv,,2026-03-02\n"
  trial = Trial {
    outdoor: mild_outdoor(2),
    stoves: list,
    logs: [("jiko.csv", mild_log(0, 2, [fire(0, 23, 120)]))],
  }

  with_trial(trial, () => {
    expect run_command("trial --table episodes --csv") == printed("""
      household,stove,lit,ended,minutes,peak,refueled,note
      H1,jiko,2026-03-02 23:00,2026-03-03 00:00,60,120,,readings stop
      """)
    write_file("trial/jiko.csv", "time,celsius\n2026-03-09 00:00,hot\n")
    expect run_command("trial") == refusal("jiko.csv, line 2: \"hot\" isn't a temperature")
  })
}

// The jiko's logger was tried on a fire on Sunday, the day before it was delivered.
test "a baseline week counts in the share and the change" with scenarios {
  suppers = List.filled_by(8, day => fire(day, 18, if day < 7 { 120 } else { 30 }))
  trial = Trial {
    outdoor: mild_outdoor(8),
    stoves: "{dated_header}H1,hearth,old,hearth.csv,,\nH1,jiko,new,jiko.csv,2026-03-09,\n",
    logs: [
      ("hearth.csv", mild_log(0, 8, suppers)),
      ("jiko.csv", mild_log(6, 8, [fire(6, 10, 60), fire(7, 12, 90)])),
    ],
  }

  with_trial(trial, () => {
    expect run_command("trial --table weeks") == printed("""
      week of     days  left out  new only  old only  both  new min  old min  new %  compared  change
      2026-03-02     7         0         0         7     0        0      840      0         0       -
      2026-03-09     1         0         1         1     0       90       30     75         1     +75
      """)
    expect not run_command("trial --table meals").stdout.contains("unsure")
  })
}

test "a household with no stove keeps its weeks, with no day counted or left out" with scenarios {
  trial = Trial {
    outdoor: mild_outdoor(8),
    stoves: "{dated_header}H1,jiko,new,a.csv,,\nH2,hearth,old,b.csv,,2026-03-02\n",
    logs: [
      ("a.csv", mild_log(0, 8, [])),
      ("b.csv", mild_log(0, 8, [fire(0, 7, 90), fire(7, 7, 60)])),
    ],
  }

  with_trial(trial, () => {
    expect run_command("trial --table household-weeks --csv").stdout.ends_with("""
      H2,2026-03-02,1,0,0,1,0,0,90,0,0,
      H2,2026-03-09,0,0,,,,,,,0,

      """)
  })
}

const placed_jiko = "household,stove,kind,log\nH1,jiko,new,\n"
const placed_pair = "{placed_jiko}H2,hearth,old,\n"

fn placed(rows: [Str]) -> Text { "household,stove,log,placed,removed\n{rows.join("\n")}\n" }

test "what a logger read in the office isn't its stove's" with scenarios {
  fires = [fire(0, 9, 60), fire(0, 18, 90), fire(1, 12, 60), fire(2, 19, 60)]
  trial = Trial {
    outdoor: mild_outdoor(3),
    stoves: placed_jiko,
    placements: placed(["H1,jiko,a.csv,2026-03-02 11:50,2026-03-04 18:00"]),
    logs: [("a.csv", mild_log(0, 3, fires))],
  }

  with_trial(trial, () => {
    expect run_command("trial --table days --csv") == printed("""
      household,stove,date,status,observed,minutes
      H1,jiko,2026-03-02,partial,720,90
      H1,jiko,2026-03-03,used,1440,60
      H1,jiko,2026-03-04,partial,1080,
      """)
  })
}

// The first swap is in the middle of lunch, and the second in the tail of supper.
fn swapped_jiko(second_placed: Str) -> Trial {
  tail = "100 84 71 61 53 46 41 37 33 31 29 27 26 25 24 23 23 22 22 22"
  hour = "120 ".repeat(6)
  a = "{"20.5 ".repeat(6)} 20 {hour} {tail} {"20.5 ".repeat(9)} 20 {"120 ".repeat(5)} 24 25 24 25"
  b = "22 23 22 23 22 23 22 {hour} {tail} 20.5 20.5 20.5 20 {hour} 100 84 23 22 23 22 23 22"
  c = "22 21 22 21 22 21 22 61 53 46 41 37 33 31 29 27 26 25 24 23 23 22"
  rows = placed([
    "H1,jiko,b.csv,2026-03-02 {second_placed},2026-03-02 19:22",
    "H1,jiko,a.csv,,2026-03-02 12:52",
    "H1,jiko,c.csv,2026-03-02 19:25,",
  ])
  Trial {
    outdoor: mild_outdoor(1),
    stoves: placed_jiko,
    placements: rows,
    logs: [
      ("a.csv", log_through(a, 10, from: 300)),
      ("b.csv", log_through(b, 10, from: 720)),
      ("c.csv", log_through(c, 10, from: 1110)),
    ],
  }
}

test "a fire that burns through a swap is one episode" with scenarios {
  with_trial(swapped_jiko(each("12:52", "12:55", "13:10")), () => {
    expect run_command("trial --table episodes --csv") == printed("""
      household,stove,lit,ended,minutes,peak,refueled,note
      H1,jiko,2026-03-02 06:00,2026-03-02 07:00,60,120,,
      H1,jiko,2026-03-02 12:00,2026-03-02 14:00,120,120,,
      H1,jiko,2026-03-02 18:00,2026-03-02 19:00,60,120,,
      """)
    expect run_command("trial --table days --csv").stdout.ends_with("partial,1020,240\n")
  })
}

test "a swap that leaves a gap of over half an hour is a dead logger" with scenarios {
  with_trial(swapped_jiko("13:11"), () => {
    expect run_command("trial --table episodes --csv").stdout
      .contains("H1,jiko,2026-03-02 12:00,2026-03-02 12:50,50,120,,readings stop\n")
  })
}

test "a logger can be moved to another stove" with scenarios {
  rows = placed(["H1,jiko,a.csv,,2026-03-02 12:00", "H2,hearth,a.csv,2026-03-02 12:00,"])
  log = mild_log(0, 1, [fire(0, 6, 60), fire(0, 18, 90)])
  trial = Trial {
    outdoor: mild_outdoor(1),
    stoves: placed_pair,
    placements: rows,
    logs: [("a.csv", log)],
  }

  with_trial(trial, () => {
    expect run_command("trial --table days --csv") == printed("""
      household,stove,date,status,observed,minutes
      H1,jiko,2026-03-02,partial,720,60
      H2,hearth,2026-03-02,partial,690,90
      """)
  })
}

test "a stove that came before its logger has a day with no data" with scenarios {
  list = "{dated_header}H1,hearth,old,one.csv,,\nH1,jiko,new,,2026-03-03,\nH2,hearth,old,two.csv,,2026-03-02\n"
  trial = Trial {
    outdoor: mild_outdoor(3),
    stoves: list,
    placements: placed(["H1,jiko,a.csv,2026-03-03 23:50,"]),
    logs: [
      ("one.csv", mild_log(0, 3, List.filled_by(3, day => fire(day, 18, 60)))),
      ("a.csv", mild_log(1, 3, [fire(2, 12, 180)])),
      ("two.csv", mild_log(0, 2, [fire(0, 7, 90), fire(1, 7, 60)])),
    ],
  }

  with_trial(trial, () => {
    expect run_command("trial --table days --csv") == printed("""
      household,stove,date,status,observed,minutes
      H1,hearth,2026-03-02,used,1440,60
      H1,hearth,2026-03-03,used,1440,60
      H1,hearth,2026-03-04,used,1440,60
      H1,jiko,2026-03-02,absent,0,
      H1,jiko,2026-03-03,no data,0,
      H1,jiko,2026-03-04,used,1440,180
      H2,hearth,2026-03-02,used,1440,90
      H2,hearth,2026-03-03,absent,0,
      H2,hearth,2026-03-04,absent,0,
      """)
    expect run_command("trial --table households --csv") == printed("""
      household,days,left out,new only,old only,both,new min,old min,new %
      H1,2,1,1,2,0,180,120,60
      H2,1,0,0,1,0,0,90,0
      """)
  })
}

test "a stove needs either a log or rows" with scenarios {
  trial = Trial {
    outdoor: mild_outdoor(1),
    stoves: placed_pair,
    logs: [("a.csv", ""), ("b.csv", "")],
  }

  with_trial(trial, () => {
    expect run_command("trial")
      == refusal("stoves.csv, line 2: H1's jiko needs a log, or a row in placements.csv")
    write_file("trial/placements.csv", placed(["H1,jiko,a.csv,,"]))
    expect run_command("trial")
      == refusal("stoves.csv, line 3: H2's hearth needs a log, or a row in placements.csv")
    write_file("trial/stoves.csv", placed_jiko.replace("new,", "new,b.csv"))
    expect run_command("trial")
      == refusal("placements.csv, line 2: H1's jiko already has a log in stoves.csv, line 2")
  })
}

test "rows that overlap on one stove or one file are refused" with scenarios {
  (second, shared) =
    each(("H1,jiko,b.csv", "stove"), ("H2,hearth,a.csv", "file"), ("H2,hearth,./A.csv", "file"))
  rows = placed(["H1,jiko,a.csv,,2026-03-02 12:01", "{second},2026-03-02 12:00,"])
  trial = Trial {
    outdoor: mild_outdoor(1),
    stoves: placed_pair,
    placements: rows,
    logs: [("a.csv", ""), ("b.csv", "")],
  }

  with_trial(trial, () => {
    scenarios.main_host().edit_disk(disk => { disk.ignores_case = true })
    expect run_command("trial") == refusal(
      "placements.csv, line 3: its times overlap those of line 2, which has the same {shared}"
    )
  })
}

// The row is outside its stove's dates, which excuses nothing.
test "a row needs a readable log that's nobody else's" with scenarios {
  (log, message) = each(
    ("outdoor.csv", "placements.csv, line 2: outdoor.csv is already the log of the outdoor air"),
    ("./a.csv", "placements.csv, line 2: ./a.csv is already the log of H2's hearth"),
    ("../a.csv", "placements.csv, line 2: ../a.csv is outside the trial's folder"),
    ("lost.csv", "placements.csv, line 2: lost.csv: no such file or folder"),
    ("bad.csv", "bad.csv, line 2: \"hot\" isn't a temperature"),
  )
  trial = Trial {
    outdoor: mild_outdoor(1),
    stoves: "{dated_header}H1,jiko,new,,,2026-03-02\nH2,hearth,old,a.csv,,2026-03-02\n",
    placements: placed(["H1,jiko,{log},2026-03-09 12:00,"]),
    logs: [("a.csv", ""), ("bad.csv", "time,celsius\n2026-03-05 00:00,hot\n")],
  }

  with_trial(trial, () => { expect run_command("trial") == refusal(message) })
}

fn empty_row_warning(line: Int) -> Text {
  "stove-meals: placements.csv, line {line}: no reading of a.csv counts, so check its times\n"
}

// The rows have the wrong year, end before the logger settles, have only a blank, and are too late.
test "each row in which no reading counts is warned of" with scenarios {
  rows = placed([
    "H1,jiko,a.csv,2025-03-02 00:00,2025-03-03 00:00",
    "H1,jiko,a.csv,2026-03-02 00:00,2026-03-02 00:09",
    "H1,jiko,a.csv,2026-03-02 00:30,2026-03-02 00:50",
    "H1,jiko,a.csv,2026-03-02 01:00,2026-03-03 00:00",
    "H1,jiko,a.csv,2026-03-03 00:00,",
  ])
  trial = Trial {
    outdoor: mild_outdoor(2),
    stoves: "{dated_header}H1,jiko,new,,,2026-03-02\n",
    placements: rows,
    logs: [("a.csv", mild_log(0, 2, []) + "2026-03-02 00:45,NA\n2026-03-02 00:55,NA\n")],
  }

  with_trial(trial, () => {
    expect run_command("trial --table days --csv") == CommandResult {
      stdout: "household,stove,date,status,observed,minutes\nH1,jiko,2026-03-02,partial,1350,\n",
      stderr: [2, 3, 4, 6].map(line => empty_row_warning(line)).join("")
        + "stove-meals: H1's jiko: left out 1 reading as blank or faulty\n",
    }
  })
}

// Neither of the hearth's loggers holds its value for six hours, but together they do.
test "warnings about a stove with rows name the household and the stove" with scenarios {
  rows = placed([
    "H1,jiko,a.csv,,",
    "H2,hearth,b.csv,,2026-03-02 03:00",
    "H2,hearth,c.csv,2026-03-02 03:00,",
  ])
  trial = Trial {
    outdoor: mild_outdoor(1),
    stoves: placed_pair,
    placements: rows,
    logs: [
      ("a.csv", mild_log(0, 1, [fire(0, 12, 60)])),
      ("b.csv", log_through("33 ".repeat(7), 30)),
      ("c.csv", log_through("33 ".repeat(6), 30, from: 210)),
    ],
  }

  with_trial(trial, () => {
    expect run_command("trial --margin 130").stderr
      == hot_warning("H1's jiko", "1 unused day", "2026-03-02") + """
        stove-meals: H2's hearth: left out 13 readings that held one value for 6 hours or more
        stove-meals: H2's hearth: no data, which takes readings at most 30 minutes apart while outdoor.csv has them too

        """
  })
}

type Visit = Int where 0 <= it <= 4 * 1440
type ListedDay = Int where 0 <= it < 4

// The logger falls off an idle stove and is put back. Meanwhile it's cool, or in a fire, or stuck.
test "a day is unused exactly if the stove was there and watched, whatever was read off it" (
  visits: [Visit; 4],
  dates: [ListedDay; 2],
  off_stove: [u8; 3],
) with scenarios {
  times = visits.sorted()
  stays = [(times[0], times[1] + 1), (times[2] + 1, times[3] + 2)]
  (first, last) = (min(dates[0], dates[1]), max(dates[0], dates[1]))
  var celsius = List<Text>(), watched = List<Int>()
  for minute in 0..=4 * 1440 by 10 {
    is_on = stays.any(((from, to)) => from + 10 <= minute <= to)
      and first * 1440 <= minute <= (last + 1) * 1440
    if is_on { watched.push(minute) }

    // The stove drifts, since one value on both sides of a long silence is a stuck logger's.
    idle = 20.0 + F64(minute) / 1000.0
    celsius.push(if is_on { idle.to_fixed(2) } else { "{off_stove[minute / 10 % 3]}" })
  }

  var observed = [0; 4]
  for at in 1..watched.size {
    if watched[at] - watched[at - 1] > 30 { continue }
    for minute in watched[at - 1]..watched[at] { observed[minute / 1440] += 1 }
  }

  rows = stays.map(
    ((
      from,
      to,
    )) => "H1,jiko,a.csv,{units.minute_text(first_monday + from)},{units.minute_text(first_monday + to)}"
  )
  listed = [first, last].map(day => units.date_text(units.day_of(first_monday) + day)).join(",")
  trial = Trial {
    outdoor: mild_outdoor(4),
    stoves: "{dated_header}H1,jiko,new,,{listed}\nH1,hearth,old,b.csv,,\n",
    placements: placed([rows[0], rows[1]]),
    logs: [("a.csv", log_through(celsius.join(" "), 10)), ("b.csv", mild_log(0, 4, []))],
  }

  with_trial(trial, () => {
    output = run_command("trial --table days --csv").stdout
    for day, minutes in observed {
      status = match minutes {
        _ if not (first <= day <= last) => "absent"
        0 => "no data"
        1..=1409 => "partial"
        else => "unused"
      }

      expect output.contains("jiko,2026-03-0{day + 2},{status},{minutes},")
    }

    counted = 4 - (last - first + 1) + observed.count(minutes => minutes >= 1410)
    expect run_command("trial --table households --csv").stdout
      .contains("H1,{counted},{4 - counted},")
  })
}

// The times are on the clock, where 2430 is 00:30 the next day.
fn fire_from(lit: Int, ended: Int, day: Int = 0) -> Fire {
  midnight = day * 1440
  Fire {
    start: midnight + lit / 100 * 60 + lit % 100,
    end: midnight + ended / 100 * 60 + ended % 100,
  }
}

// Each stove is its household, name and kind, with its fires. Its readings keep in step with the
// first of those.
fn mild_trial(listed: [(Str, List<Fire>)], from_day: Int = 0, to_day: Int = 1) -> Trial {
  trial_of(
    mild_outdoor(to_day),
    listed.map(((stove, fires)) => {
      log = mild_log(from_day, to_day, fires, offset: fires[0].start % 30)
      ("{stove},{stove.replace(",", "-")}.csv", log)
    }),
  )
}

const h1_jiko = "H1,jiko,new"
const h1_hearth = "H1,three-stone,old"
const meals_header = "household,began,ended,minutes,cooked on,stoves"
const households_header = "household,days,left out,new only,old only,both,new min,old min,new %"

fn tea_after_ugali() -> Trial {
  teas: List<Fire> = [fire_from(640, 710), fire_from(1910, 1940)]
  mild_trial([(h1_jiko, teas), (h1_hearth, [fire_from(1800, 1900)])])
}

test "tea ten minutes after ugali is one meal from a pause of 11, with no more cooking"
    with scenarios {
  with_trial(tea_after_ugali(), () => {
    expect run_command("trial --table meals --csv --pause 10") == printed("""
      {meals_header}
      H1,2026-03-02 06:40,2026-03-02 07:10,30,new only,jiko
      H1,2026-03-02 18:00,2026-03-02 19:00,60,old only,three-stone
      H1,2026-03-02 19:10,2026-03-02 19:40,30,new only,jiko
      """)
    expect run_command("trial --table meals --csv --pause 11") == printed("""
      {meals_header}
      H1,2026-03-02 06:40,2026-03-02 07:10,30,new only,jiko
      "H1","2026-03-02 18:00","2026-03-02 19:40","90","both","three-stone + jiko"
      """)
    expect run_command("trial --table households --csv --pause 11")
      == printed("{households_header}\nH1,1,0,1,0,1,60,60,50")
  })
}

test "the report says which pauses are joined" with scenarios {
  with_trial(tea_after_ugali(), () => {
    expect run_command("trial --pause 30") == printed("""
      COOKING ON EACH STOVE
      A day is unknown, and not in the minutes per day, if a logger was dead for part of it.
      The half-life is the minutes that the stove takes to cool halfway to the outdoor air.

      household  stove        kind  minutes  per day  lightings  refuelings  days used  unused  unknown  half-life
      H1         jiko         new        60       60          2           0          1       0        0         15
      H1         three-stone  old        60       60          1           0          1       0        0         15

      MEALS IN EACH HOUSEHOLD
      Meals cooked on the new stove only, on the old only, or on both. Pauses under 30 min are joined.
      A day is left out unless all of the household's loggers were alive.

      household  days  left out  new only  old only  both  new min  old min  new %
      H1            1         0         1         0     1       60       60     50

      THE NEW STOVE'S SHARE BY WEEK
      The same days, with all households together. The change is in percentage points.
      It compares only the days that a household also had counted seven days before.

      week of     days  left out  new only  old only  both  new min  old min  new %  compared  change
      2026-03-02     1         0         1         0     1       60       60     50         0       -
      """)
    plain = run_command("trial")
    expect plain.stdout.contains("the new stove only, on the old only, or on both at once.\n")
    expect run_command("trial --pause 0") == plain
  })
}

test "a pause is a whole number from 0 to 120" with scenarios {
  with_trial(tea_after_ugali(), () => {
    for wrong in ["121", "-1", "1.5", "10m", "ten", "0x10", "1e1", "99999999999999999999", ""] {
      result = run_command("trial --pause {wrong}")
      expect result.exit_code == 2 and result.stdout == "" and result.stderr.contains("pause")
    }

    expect run_command("--help").stdout.contains("--pause MINUTES")
  })
}

test "a pause of 1 joins episodes that touch, and the default doesn't" with scenarios {
  trial = mild_trial([(h1_jiko, [fire_from(1900, 1930)]), (h1_hearth, [fire_from(1800, 1900)])])
  with_trial(trial, () => {
    expect run_command("trial --table meals --csv --pause 1") == printed("""
      {meals_header}
      "H1","2026-03-02 18:00","2026-03-02 19:30","90","both","three-stone + jiko"
      """)
    expect run_command("trial --table meals --csv").stdout.lines().size == 3
  })
}

test "a meal may have several pauses, and never takes in a neighbor's fire" with scenarios {
  listed: List<(Str, List<Fire>)> = [
    (h1_jiko, [fire_from(1040, 1110), fire_from(1310, 1340)]),
    (h1_hearth, [fire_from(1000, 1300), fire_from(1400, 1430)]),
    ("H2,jiko,new", [fire_from(1440, 1510)]),
  ]
  with_trial(mild_trial(listed), () => {
    expect run_command("trial --table households --csv --pause 30")
      == printed("{households_header}\nH1,1,0,0,0,1,60,210,22\nH2,1,0,1,0,0,30,0,100")
    expect run_command("trial --table meals --csv --pause 30") == printed("""
      {meals_header}
      "H1","2026-03-02 10:00","2026-03-02 14:30","240","both","three-stone + jiko"
      H2,2026-03-02 14:40,2026-03-02 15:10,30,new only,jiko
      """)
  })
}

test "the longest pause joins one stove's fires, unless they're two hours apart" with scenarios {
  fires: List<Fire> = [fire_from(1200, 1300), fire_from(1430, 1500), fire_from(1700, 1800)]
  with_trial(mild_trial([(h1_jiko, fires)]), () => {
    expect run_command("trial --table households --csv --pause 120")
      == printed("{households_header}\nH1,1,0,2,0,0,150,0,100")
  })
}

test "a meal that pauses over Sunday midnight is Sunday's, and its minutes stay in their weeks"
    with scenarios {
  listed: List<(Str, List<Fire>)> = [
    (h1_jiko, [fire_from(2400, 2430, day: 6)]),
    (h1_hearth, [fire_from(2240, 2340, day: 6)]),
  ]
  with_trial(mild_trial(listed, from_day: 6, to_day: 8), () => {
    expect run_command("trial --table weeks --csv --pause 30") == printed("""
      week of,days,left out,new only,old only,both,new min,old min,new %,compared,change
      2026-03-02,1,0,0,0,1,0,60,0,0,
      2026-03-09,1,0,0,0,0,30,0,100,0,
      """)
  })
}

test "a meal is unsure if it goes on after a pause into a day with a dead logger" with scenarios {
  trial = Trial {
    outdoor: mild_outdoor(2),
    stoves: akinyis_stoves,
    logs: [
      ("jiko.csv", mild_log(0, 2, [fire_from(2200, 2300), fire_from(2430, 2500)])),
      ("hearth.csv", mild_log(0, 1, [])),
    ],
  }

  with_trial(trial, () => {
    expect run_command("trial --table meals --csv --pause 90").stdout.contains("23:00,60,new only")
    expect run_command("trial --table meals --csv --pause 91")
      == printed("{meals_header}\nAkinyi,2026-03-02 22:00,2026-03-03 01:00,90,unsure,jiko")
    expect run_command("trial --table households --csv --pause 91")
      == printed("{households_header}\nAkinyi,1,1,0,0,0,60,0,100")
  })
}

test "a meal on two stoves is quoted in CSV at every pause" with scenarios {
  pause = each("", "--pause 0", "--pause 1", "--pause 120")
  with_trial(weekend(), () => {
    expect run_command("trial --table meals --csv {pause}").stdout.lines()[2]
      == `"Akinyi","2026-03-07 18:00","2026-03-07 21:00","180","both","jiko + hearth"`
  })
}

test "with a pause, a name is still never a formula" with scenarios {
  name = each("=A1", "+A1", "-A1", "@A1", "a;=A1", "a,=A1", "a\t=A1", "a;")
  with_trial(weekend(), () => {
    write_file("trial/stoves.csv", akinyis_stoves.replace(",jiko,", ",\"{name}\","))
    guarded = run_command("trial --table meals --csv")
    expect guarded.stdout.contains(if name == "a;" { `"a; + hearth"` } else { "'" })
    expect run_command("trial --table meals --csv --pause 1") == guarded
  })
}

// Each log is the hearth of a household, from H1 on.
fn trial_of_hearths(readings: [List<Reading>]) -> Trial {
  listed = List.filled_by(
    readings.size,
    at => ("H{at + 1},hearth,old,H{at + 1}.csv", log_of(readings[at])),
  )
  trial_of(log_of(written.outdoor()), listed)
}

// Each fire is the hour in which it burns, and the half-life of its tail.
fn fires_at(hours: [(Int, Int)]) -> List<written.Fire> {
  hours.map(((hour, half_life)) => written.Fire { lit: hour * 60, half_life })
}

const episodes_header = "household,stove,lit,ended,minutes,peak,refueled,note"

test "a slow tail isn't cooking if the logger rounds to whole degrees" with scenarios {
  fires = fires_at([(6, 15), (12, 15), (18, 180), (30, 15), (42, 15)])
  with_trial(trial_of_hearths([Hearth { fires, rounding: :wholes }.readings()]), () => {
    expect run_command("trial --table episodes --csv") == printed("""
      {episodes_header}
      H1,hearth,2026-03-02 06:00,2026-03-02 07:00,60,117,,
      H1,hearth,2026-03-02 12:00,2026-03-02 13:00,60,127,,
      H1,hearth,2026-03-02 18:00,2026-03-02 19:00,60,116,,
      H1,hearth,2026-03-03 06:00,2026-03-03 07:00,60,117,,
      H1,hearth,2026-03-03 18:00,2026-03-03 19:00,60,116,,
      """)
  })
}

test "a slow tail isn't cooking as the morning warms" with scenarios {
  fires = fires_at([(6, 15), (12, 15), (18, 15), (30, 180), (42, 15)])
  with_trial(trial_of_hearths([Hearth { fires }.readings()]), () => {
    expect run_command("trial --table episodes --csv") == printed("""
      {episodes_header}
      H1,hearth,2026-03-02 06:00,2026-03-02 07:00,60,117,,
      H1,hearth,2026-03-02 12:00,2026-03-02 13:00,60,128,,
      H1,hearth,2026-03-02 18:00,2026-03-02 19:00,60,117,,
      H1,hearth,2026-03-03 06:00,2026-03-03 07:00,60,117,,
      H1,hearth,2026-03-03 18:00,2026-03-03 19:00,60,117,,
      """)
  })
}

// H2's log goes on past its last day, and H3's fire is still burning.
test "a slow tail isn't cooking if the readings stop in it" with scenarios {
  fires = fires_at([(6, 15), (12, 15), (20, 120)])
  burning = fires[..2] + [written.Fire { lit: 1200, minutes: 240 }]
  hearths = [
    Hearth { fires, until: 1440 },
    Hearth { fires },
    Hearth { fires: burning, until: 1440 },
  ]
  with_trial(trial_of_hearths(hearths.map(each => each.readings())), () => {
    write_file(
      "trial/stoves.csv",
      """
        household,stove,kind,log,last
        H1,hearth,old,H1.csv,
        H2,hearth,old,H2.csv,2026-03-02
        H3,hearth,old,H3.csv,
        """,
    )
    expect run_command("trial --table episodes --csv") == printed("""
      {episodes_header}
      H1,hearth,2026-03-02 06:00,2026-03-02 07:00,60,117,,
      H1,hearth,2026-03-02 12:00,2026-03-02 13:00,60,128,,
      H1,hearth,2026-03-02 20:00,2026-03-02 21:00,60,116,,
      H2,hearth,2026-03-02 06:00,2026-03-02 07:00,60,117,,
      H2,hearth,2026-03-02 12:00,2026-03-02 13:00,60,128,,
      H2,hearth,2026-03-02 20:00,2026-03-02 21:00,60,116,,
      H3,hearth,2026-03-02 06:00,2026-03-02 07:00,60,117,,
      H3,hearth,2026-03-02 12:00,2026-03-02 13:00,60,128,,
      H3,hearth,2026-03-02 20:00,2026-03-03 00:00,240,116,,readings stop
      """)
  })
}

// Each fire is the hours from and to which it burns, and the heat that it would settle at. A hot
// stove cools faster.
fn heavy_hearth(fires: [(Int, Int, Int)]) -> List<Reading> {
  var heats: List<F64> = [0.0]
  for minute in 0..2880 {
    level = F64(fires.filter(fire => fire.0 <= minute / 60 < fire.1).sum(fire => fire.2))
    heat = heats[minute]
    heats.push(heat + (level * (1.0 + level / 300.0) - heat * (1.0 + heat / 300.0)) / 90.0)
  }

  Hearth {}.readings_of(minute => heats[minute])
}

const two_meals_a_day: List<(Int, Int, Int)> = [
  (6, 7, 100),
  (18, 19, 100),
  (30, 31, 100),
  (42, 43, 100),
]

test "a long simmer after a hard boil is cooking, and that boil's tail alone isn't" with scenarios {
  boil = two_meals_a_day + [(10, 11, 300)]
  with_trial(trial_of_hearths([heavy_hearth(boil + [(11, 14, 80)]), heavy_hearth(boil)]), () => {
    expect run_command("trial --table episodes --csv") == printed("""
      {episodes_header}
      H1,hearth,2026-03-02 06:00,2026-03-02 07:00,60,80,,
      H1,hearth,2026-03-02 10:00,2026-03-02 14:00,240,273,,
      H1,hearth,2026-03-02 18:00,2026-03-02 19:00,60,80,,
      H1,hearth,2026-03-03 06:00,2026-03-03 07:00,60,80,,
      H1,hearth,2026-03-03 18:00,2026-03-03 19:00,60,78,,
      H2,hearth,2026-03-02 06:00,2026-03-02 07:00,60,80,,
      H2,hearth,2026-03-02 10:00,2026-03-02 11:00,60,273,,
      H2,hearth,2026-03-02 18:00,2026-03-02 19:00,60,79,,
      H2,hearth,2026-03-03 06:00,2026-03-03 07:00,60,80,,
      H2,hearth,2026-03-03 18:00,2026-03-03 19:00,60,78,,
      """)
  })
}

const one_days_air = """
  16 15.5 15 14.5 14 13.5 13 15 18 21 23.5 25.5 27 27.5 27 26 24.5 22.5 20.5 19 18 17.5 17 16.5 16
  """

const boil_simmer_boil = """
  16 16 16 16 15.5 15.5 15.5 15.5 15.5 15.5 15 15 15 15 15 15 14.5 14.5 14.5 14.5 14.5 14.5 14 14 14
  14 14 14 13.5 13.5 13.5 13.5 13.5 13.5 13 13 13 13.5 13.5 14 14.5 14.5 15 15.5 16 16.5 17 17.5 18
  18.5 19 19.5 20 20.5 21 21.5 22 22.5 22.5 23 23.5 24 24 24.5 25 25 25.5 26 26 26.5 26.5 27 27 27
  27 27.5 27.5 27.5 27.5 27.5 27.5 27.5 27 27 27 27 26.5 26.5 26.5 26 26 26 25.5 25.5 25 25 24.5 24
  24 23.5 23 23 22.5 90.5 131 155 169.5 178 182.5 141.5 116.5 101.5 92.5 87 83.5 81.5 80.5 79.5 123
  149 164.5 174 179.5 182.5 116.5 76.5 53 38.5 30 25 21.5 20 18.5 18 17.5 17 17 16.5 16.5 16.5 16.5
  16.5 16 16 16
  """

test "a simmer between two boils is one fire, however fast the stove falls to it" with scenarios {
  with_trial(lone_jiko(log_through(boil_simmer_boil, 10), log_through(one_days_air, 60)), () => {
    expect run_command("trial --table meals --csv")
      == printed("{meals_header}\nH1,2026-03-02 17:00,2026-03-02 20:30,210,new only,jiko")
  })
}

// The logs below have downloads that overlap.
fn disagreement(name: Str, minutes: Str, first: Str) -> Text {
  "stove-meals: {name}: readings disagree by more than 20 °C in {minutes}, first at {first}\n"
}

test "an idle logger's download under a stove's own is warned of" with scenarios {
  with_trial(trial_of_hearths([heavy_hearth(two_meals_a_day) + heavy_hearth([])]), () => {
    expect run_command("trial --table days --csv") == CommandResult {
      stdout: """
        household,stove,date,status,observed,minutes
        H1,hearth,2026-03-02,unused,1440,0
        H1,hearth,2026-03-03,unused,1440,0

        """,
      stderr: disagreement("H1.csv", "108 minutes", "2026-03-02 06:15"),
    }
  })
}

const idle_from_ten = """
  17 17 16.5 16 16 16 15.5 15 15 15 14.5 14 14 14 13.5 13 13 14 15 16.5 18 19.5 21 22 23.5 24.5 25.5
  26 27 27 27.5 27 27 26.5 26 25 24.5 23.5 22.5 21.5 20.5 20 19 18.5 18 18 17.5 17 17 17 16.5 16 16
  """

// These come before the stove's first day, differ by just 20 °C, are an error code, and disagree.
const second_readings = """
  2026-03-01 22:30,90
  2026-03-02 03:00,34.5
  2026-03-02 05:00,-127
  2026-03-02 09:00:20,31
  2026-03-02 09:00:40,41.5
  """

test "only readings that count can disagree, and only by more than 20 °C" with scenarios {
  log = log_through(idle_from_ten, 30, from: -120) + second_readings
  with_trial(lone_jiko(log, log_through(one_days_air, 60)), () => {
    write_file("trial/stoves.csv", "{dated_header}H1,jiko,new,jiko.csv,2026-03-02,\n")
    expect run_command("trial --table days --csv") == CommandResult {
      stdout: "household,stove,date,status,observed,minutes\nH1,jiko,2026-03-02,unused,1440,0\n",
      stderr: "stove-meals: jiko.csv: left out 1 reading as blank or faulty\n"
        + disagreement("jiko.csv", "1 minute", "2026-03-02 09:00"),
    }
  })
}

type Slot = Int where 0 <= it < 5
type Cell = blank | error_code | cool | warm | just_over | hot

table cell_text(cell: Cell) -> Str {
  :blank      => ""
  :error_code => "-127"
  :cool       => "20"
  :warm       => "40"
  :just_over  => "40.01"
  :hot        => "90"
}

// The logger is placed at 11:52 and removed at 12:03, so only 12:02 and 12:03 count. The outdoor
// log is the same, and is never warned of.
test "a stove is warned of exactly the minutes in which readings that count disagree" (
  rows: List<(Slot, Cell)>,
) with scenarios {
  lines = rows.map(((slot, cell)) => "2026-03-02 12:0{slot},{cell_text(cell)}\n")
  log = "time,celsius\n{lines.join("")}"
  disputed = [2, 3].filter(minute => {
    has = [Cell.cool, :warm, :just_over, :hot].map(cell => rows.has((minute, cell)))
    (has[0] and (has[2] or has[3])) or (has[3] and (has[1] or has[2]))
  })

  with_trial(lone_jiko(log, log), () => {
    write_file("trial/stoves.csv", "{dated_header}H1,jiko,new,,,\n")
    write_file("trial/placements.csv", placed([
      "H1,jiko,jiko.csv,2026-03-02 11:52,2026-03-02 12:03",
    ]))
    result = run_command("trial")
    expect result.exit_code == 0 and result.stderr.count("disagree") == min(disputed.size, 1)
    if disputed.first() is some(first) {
      minutes = if disputed.size == 1 { "1 minute" } else { "2 minutes" }
      expect result.stderr.contains(disagreement("H1's jiko", minutes, "2026-03-02 12:0{first}"))
    }
  })
}
