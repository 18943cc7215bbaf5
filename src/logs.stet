// Reads a logger's file, and leaves out what a dead or faulty logger wrote.
import ./input { Mistake }
import ./units { Minute, Temperature, degree }

// A reading outside its sensor's range is an error code, such as -127, or 0 on a stove. A sensor
// that repeats one value for `stuck_hours` is dead. The air can hold still through a night, but a
// stove keeps drifting toward it.
pub table Sensor | lowest: Temperature | highest: Temperature | stuck_hours: Int {
  stove          | 1 * degree          | 1400 * degree        | 6
  outdoor        | -20 * degree        | 70 * degree          | 24
}

// Readings in one minute that are further apart than this can't both be right.
pub const largest_spread = 20 * degree

pub data Reading { at: Minute, temperature: Temperature }

// A row of a logger's file. It has no temperature if that was blank or an error code.
pub data Entry { at: Minute, temperature: Temperature? }

pub data Log {
  readings: List<Reading>,  // in order of time
  faulty_count: Int,        // readings left out as blank, impossible or lone spikes
  stuck_count: Int,         // readings left out because the logger was stuck
  disputed: List<Minute>,   // those whose readings disagree, in order
}

// Each row is read by itself, so dropping some leaves no trace of them in the rest.
pub fn parse(text: Str, sensor: Sensor) -> List<Entry> {
  var entries = List<Entry>()
  input.each_row(text, ["time", "celsius"], (line, cells) => {
    [time_text, celsius] = cells else panic("there's a cell for each column")
    at = input.parse_time(time_text, line)
    entries.push(Entry { at, temperature: parse_temperature(celsius, sensor, line) })
  })

  entries
}

// Entries may be in any order and may repeat, as they do when downloads are pasted together.
pub fn clean(entries: [Entry], sensor: Sensor) -> Log {
  // Cleaning makes no reading up, so there's none from a time that didn't count.
  claim every reading in result.readings {
    entries.has(Entry { at: reading.at, temperature: reading.temperature })
  }

  var readings =
    entries.filter_map(entry => Reading { at: entry.at, temperature: try entry.temperature })
  faulty_count = entries.size - readings.size
  readings.sort_by(reading => (reading.at, reading.temperature))
  disputed = disputed_minutes(readings)
  readings.dedup_by(reading => reading.at)
  smooth = without_spikes(readings)
  live = without_stuck_runs(smooth, sensor)
  Log {
    readings: live,
    faulty_count: faulty_count + readings.size - smooth.size,
    stuck_count: smooth.size - live.size,
    disputed,
  }
}

// The readings are in order of time, and then of temperature.
fn disputed_minutes(readings: [Reading]) -> List<Minute> {
  var minutes = List<Minute>()
  for same in readings.chunks_by(reading => reading.at) {
    spread = same[same.size - 1].temperature - same[0].temperature
    if spread > largest_spread { minutes.push(same[0].at) }
  }

  minutes
}

// Returns none for the ways in which a logger says that it has no reading.
fn parse_temperature(text: Str, sensor: Sensor, line: Int) -> Temperature? {
  if text.lower_ascii() is "" | "na" | "n/a" | "nan" { return none }
  celsius = text.to_float() else fail Mistake { line, message: "\"{text}\" isn't a temperature" }
  hundredths = try (celsius * F64(degree)).round().to_int(sensor.lowest, sensor.highest)
  Temperature.of(hundredths)
}

// A fire leaves a stove warm, so one hot reading between two like cold ones is a glitch.
fn is_spike(before: Temperature, reading: Temperature, after: Temperature) -> Bool {
  neighbor = max(before, after)
  neighbor < 50 * degree
    and (after - before).abs() <= 3 * degree
    and reading - neighbor >= 20 * degree
}

fn without_spikes(readings: [Reading]) -> List<Reading> {
  claim every reading in result { readings.has(reading) }

  var kept = List<Reading>()
  for at, reading in readings {
    if 0 < at < readings.size - 1
        and is_spike(
          readings[at - 1].temperature,
          reading.temperature,
          readings[at + 1].temperature,
        ) {
      continue
    }

    kept.push(reading)
  }

  kept
}

fn without_stuck_runs(readings: [Reading], sensor: Sensor) -> List<Reading> {
  claim every reading in result { readings.has(reading) }

  var kept = List<Reading>()
  for run in readings.chunks_by(reading => reading.temperature) {
    if run[run.size - 1].at - run[0].at < sensor.stuck_hours * 60 { kept.extend(run) }
  }

  kept
}
