import ./kitchen { Fire, Kitchen }
import ./logs
import ./units { degree }

// Studies these readings as those of a stove that has no dates.
pub fn studied(readings: [Reading], outdoor: [Reading], margin: Margin = 25 * degree) -> StoveUse {
  study(Stove { line: 2, name: "jiko", kind: :new, log: "jiko.csv" }, readings, outdoor, margin)
}

// Studies a stove whose logger is silent between these minutes.
fn with_silence(fires: [Fire], from: Int, to: Int) -> StoveUse {
  kitchen = Kitchen { fires }
  readings = kitchen.stove().filter(reading => not (from < reading.at < to))
  studied(readings, kitchen.outdoor())
}

test "a day isn't unused if its fire was lit while the logger was dead the night before" {
  stove = with_silence([Fire { start: 400, end: 460 }, Fire { start: 1200, end: 1560 }], 1190, 1430)
  expect [stove.diary.status(1), stove.diary.status(2)] == [days.Status.partial, :unused]
}

test "a logger that reads every minute doesn't lose its day to a pause of 28 minutes" {
  kitchen = Kitchen { interval: 1 }
  readings = kitchen.stove().filter(reading => not (1744 < reading.at < 1772))
  expect studied(readings, kitchen.outdoor()).diary.status(1) == :unused
}

type Start = Int where 0 <= it <= 4000
type Length = Int where 40 <= it <= 300

test "wherever a silence falls, a day with a fire is never unused" (
  lit: Start,
  burning: Length,
  died: Start,
  dead: Length,
) {
  stove = with_silence([Fire { start: lit, end: lit + burning }], died, died + dead)
  for day in 0..3 {
    fire_minutes = min(lit + burning, (day + 1) * 1440) - max(lit, day * 1440)
    dead_minutes = min(died + dead, (day + 1) * 1440) - max(died, day * 1440)
    if fire_minutes > 40 or dead_minutes > 30 { expect stove.diary.status(day) != :unused }
  }
}

// What a logger writes while it's dead.
table Fault | cell: Str? {
  silence   | none
  blank     | "NA"
  too_low   | "-127"
  too_high  | "9999"
  stuck     | "33"
}

fn log_with(
  readings: [Reading],
  sensor: logs.Sensor,
  fault: Fault,
  died: Int,
  back: Int,
) -> List<Reading> {
  var text = "time,celsius\n"
  for reading in readings {
    working = "{F64(reading.temperature) / 100.0}"
    cell = if died <= reading.at <= back { fault.cell else continue } else { working[..] }
    text.add("{units.minute_text(reading.at)},{cell}\n")
  }

  logs.clean(logs.parse(text, sensor), sensor).readings
}

test "however and whenever either logger dies, its dead days aren't unused and others are" (
  sensor: logs.Sensor,
  fault: Fault,
  died: Start,
  longer: Length,
) {
  // This is long enough for a stuck logger to be found out.
  back = died + longer + if sensor is :stove { 360 } else { 1470 }
  idle = Kitchen { days: 5 }
  var stove = idle.stove(), outdoor = idle.outdoor()
  edit dying = if sensor is :stove { stove } else { outdoor }
  dying = log_with(dying, sensor, fault, died, back)
  diary = studied(stove, outdoor).diary
  for day in 0..5 {
    dead_minutes = min(back, (day + 1) * 1440) - max(died, day * 1440)
    if dead_minutes > 30 { expect diary.status(day) is :partial | :no_data }

    // Equal readings on either side of a long silence are dropped too, as a stuck logger's.
    if dead_minutes <= -360 { expect diary.status(day) is :unused }
  }
}
