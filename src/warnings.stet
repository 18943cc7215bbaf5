// The wording of every warning. They go to standard error, and change no table or exit code.
import io
import printf
import ./logs { Log, Sensor }
import ./placements { Placement }
import ./sunshine
import ./trace
import ./units { degree }
import ./usage { StoveUse }

fn say(message: Str) {
  io.print_error("stove-meals: {printf.replace_control_chars(message)}")
}

// Says which readings were left out of a log, or can't be trusted.
pub fn about_log(name: Str, log: Log, sensor: Sensor) {
  if log.faulty_count > 0 {
    say("{name}: left out {log.faulty_count.with_noun("reading", "readings")} as blank or faulty")
  }

  if log.stuck_count > 0 {
    say(
      "{name}: left out {log.stuck_count} readings that held one value for {sensor.stuck_hours} hours or more"
    )
  }

  if sensor is :stove and log.disputed.first() is some(first) {
    count = log.disputed.size.with_noun("minute", "minutes")
    say(
      "{name}: readings disagree by more than {logs.largest_spread / degree} °C in {count}, first at {units.minute_text(first)}"
    )
  }
}

// Says if a stove was never observed, or if a fire on it may have been missed.
pub fn about_stove(name: Str, stove: StoveUse) {
  if stove.diary.observed.is_empty() {
    say(
      "{name}: no data, which takes readings at most {trace.longest_step} minutes apart while outdoor.csv has them too"
    )
  }

  if stove.hot_unused_days.first() is some(first) {
    count = stove.hot_unused_days.size.with_noun("unused day", "unused days")
    heat = sunshine.strongest_sun / degree
    say(
      "{name}: rose to more than {heat} °C above the outdoor air on {count}, first on {units.date_text(first)}"
    )
  }
}

pub fn about_empty_row(row: Placement) {
  say("placements.csv, line {row.line}: no reading of {row.log} counts, so check its times")
}
