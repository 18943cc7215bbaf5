// The tests in this folder run the real main on a simulated machine. These are the trials and the
// helpers that they share.
import server/scenarios { CommandResult }
import ../hearth { Hearth }
import ../kitchen { Fire, Kitchen }
import ../logs { Reading }
import ../main
import ../units

// The files of a trial's folder. Each log is its file's name and its text.
pub data Trial {
  outdoor: Text,
  stoves: Text,
  placements: Text? = none,
  logs: List<(Text, Text)> = [],
}

// Runs `scene` on a simulated machine that has this trial in the folder `trial`.
pub fn with_trial(trial: Trial, scene: fn()) {
  var named: List<(Text, Text)> = [("outdoor.csv", trial.outdoor), ("stoves.csv", trial.stoves)]
  if trial.placements is some(rows) { named.push(("placements.csv", rows)) }
  files = (named + trial.logs).map(((name, text)) => ("trial/{name}", text))
  scenarios.run(
    main.main,
    autostart: false,
    files: files.map(file => (file.0[..], file.1[..])),
    scene,
  )
}

// Each stove is its row of stoves.csv, with the text of the log that the row names.
pub fn trial_of(outdoor: Str, listed: [(Text, Text)]) -> Trial {
  var trial = Trial { outdoor, stoves: "household,stove,kind,log\n" }
  for (row, log) in listed {
    trial.stoves.add("{row}\n")
    trial.logs.push((row.cut_last(',').1 else panic("it has a log"), log))
  }

  trial
}

pub fn lone_jiko(log: Str, outdoor: Str) -> Trial {
  trial_of(outdoor, [("H1,jiko,new,jiko.csv", log)])
}

pub fn printed(lines: Str) -> CommandResult { CommandResult { stdout: "{lines}\n" } }

pub fn refusal(message: Str) -> CommandResult {
  CommandResult { exit_code: 1, stderr: "stove-meals: {message}\n" }
}

pub fn hot_warning(log: Str, days: Str, first: Str) -> Text {
  "stove-meals: {log}: rose to more than 50 °C above the outdoor air on {days}, first on {first}\n"
}

// Every trial's days and minutes count from this Monday.
pub const first_monday = units.parse_minute("2026-03-02 00:00") else panic("it's a time")

// Each row is a minute and a temperature.
pub fn log_with(rows: [(Int, Text)]) -> Text {
  lines = rows.map(((minute, celsius)) => "{units.minute_text(first_monday + minute)},{celsius}\n")
  "time,celsius\n{lines.join("")}"
}

pub fn log_of(readings: [Reading], from_day: Int = 0) -> Text {
  log_with(readings.map(each => (from_day * 1440 + each.at, "{F64(each.temperature) / 100.0}")))
}

// The temperatures are written out, with spaces between them.
pub fn log_through(celsius: Str, interval: Int, from: Int = 0) -> Text {
  cells = celsius.words().list()
  log_with(List.filled_by(cells.size, at => (from + at * interval, Text(cells[at]))))
}

pub fn fire(day: Int, hour: Int, minutes: Int) -> Fire {
  start = day * 1440 + hour * 60
  Fire { start, end: start + minutes }
}

pub const akinyis_stoves =
  "household,stove,kind,log\nAkinyi,jiko,new,jiko.csv\nAkinyi,hearth,old,hearth.csv\n"

// The weekend trial's three days run from this day into the next week.
pub const saturday = 5

fn weekend_jiko() -> List<Reading> {
  fires: List<Fire> = [
    fire(0, 7, 30),
    fire(0, 18, 90),
    fire(1, 18, 60),
    fire(2, 7, 30),
    fire(2, 18, 120),
  ]
  Kitchen { fires, half_life: 20, sun: 20 }.stove()
}

// It's lit beside the jiko on Saturday night, rests on Sunday, and cooks Monday's lunch alone.
pub fn weekend_hearth() -> List<Reading> {
  Kitchen { fires: [fire(0, 19, 120), fire(2, 12, 50)], half_life: 40, seed: 1 }.stove()
}

pub fn weekend() -> Trial {
  Trial {
    outdoor: log_of(Kitchen {}.outdoor(), saturday),
    stoves: akinyis_stoves,
    logs: [
      ("jiko.csv", log_of(weekend_jiko(), saturday)),
      ("hearth.csv", log_of(weekend_hearth(), saturday)),
    ],
  }
}

// The air is at 20 °C, give or take half a degree.
fn mild_air(minute: Int) -> F64 { 20.0 + F64(minute / 180 % 2) / 2.0 }

pub fn mild_outdoor(days: Int) -> Text {
  log_with(List.filled_by(days * 8 + 1, at => (at * 180, "{mild_air(at * 180)}")))
}

// It has a reading at both ends of these days, and `offset` minutes into each half hour between. A
// fire is at 120 °C, and then fades quickly.
pub fn mild_log(from_day: Int, to_day: Int, fires: [Fire], offset: Int = 0) -> Text {
  (from, to) = (from_day * 1440, to_day * 1440)
  var rows = List<(Int, Text)>(), excess = 0.0
  for minute in from..=to {
    if from < minute < to and minute % 30 != offset { continue }
    air = mild_air(minute)
    is_lit = fires.any(each => each.start < minute <= each.end)
    excess = if is_lit { 120.0 - air } else { excess / 4.0 }
    rows.push((minute, "{if excess < 1.0 { air } else { (air + excess).round() }}"))
  }

  log_with(rows)
}

// An idle stove's readings, every half hour through these days. Each of `written` is a minute, and
// the temperatures that take the place of those from then on.
pub fn idle_except(days: Int, written: [(Int, Str)]) -> List<(Int, Text)> {
  var rows = List.filled_by(days * 48 + 1, at => (at * 30, "{20.0 + F64(at % 2) / 2.0}"))
  for (from, celsius) in written {
    for at, value in celsius.words().list() { rows[from / 30 + at].1 = value }
  }

  rows
}

// From 120 °C, it loses three quarters of its heat in each half hour.
pub const quick_tail = "45 26.25 21.5625"

pub const dated_header = "household,stove,kind,log,first,last\n"

pub const placed_jiko = "household,stove,kind,log\nH1,jiko,new,\n"
pub const placed_pair = "{placed_jiko}H2,hearth,old,\n"

pub fn placed(rows: [Str]) -> Text { "household,stove,log,placed,removed\n{rows.join("\n")}\n" }

pub const episodes_header = "household,stove,lit,ended,minutes,peak,refueled,note"
pub const meals_header = "household,began,ended,minutes,cooked on,stoves"

// Each log is the hearth of a household, from H1 on.
pub fn trial_of_hearths(readings: [List<Reading>]) -> Trial {
  listed = List.filled_by(
    readings.size,
    at => ("H{at + 1},hearth,old,H{at + 1}.csv", log_of(readings[at])),
  )
  trial_of(log_of(hearth.outdoor()), listed)
}

// Each fire is the hours from and to which it burns, and the heat that it would settle at. A hot
// stove cools faster.
pub fn heavy_hearth(fires: [(Int, Int, Int)]) -> List<Reading> {
  var heats: List<F64> = [0.0]
  for minute in 0..2880 {
    level = F64(fires.filter(fire => fire.0 <= minute / 60 < fire.1).sum(fire => fire.2))
    heat = heats[minute]
    heats.push(heat + (level * (1.0 + level / 300.0) - heat * (1.0 + heat / 300.0)) / 90.0)
  }

  Hearth {}.readings_of(minute => heats[minute])
}

pub const two_meals_a_day: List<(Int, Int, Int)> = [
  (6, 7, 100),
  (18, 19, 100),
  (30, 31, 100),
  (42, 43, 100),
]

pub const one_days_air = """
  16 15.5 15 14.5 14 13.5 13 15 18 21 23.5 25.5 27 27.5 27 26 24.5 22.5 20.5 19 18 17.5 17 16.5 16
  """
