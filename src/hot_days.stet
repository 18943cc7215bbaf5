// Finds the days on which a stove got hotter than any sunshine makes it, whatever that was put down
// to. It goes by every reading and the real outdoor air, so nothing that's learned can hide one.
import ./logs { Reading }
import ./rounding
import ./sunshine { strongest_sun }
import ./trace
import ./units { Day, minutes_per_day }

// The day that leads up to a reading. One at midnight shows what happened in the day that it ends.
fn day_before(reading: Reading) -> Int { (reading.at - 1).floor_div(minutes_per_day) }

// The reading at `at` is in the day, and is over 50 °C above the air. It's also over half a degree
// above an earlier one of that day, or the last before it.
spec fn rose_at(stove: [Reading], outdoor: [Reading], day: Int, at: Int) -> Bool {
  day * 1440 < stove[at].at <= (day + 1) * 1440
    and trace.outdoor_at(outdoor, stove[at].at) is some(air)
    and stove[at].temperature - air > 5000
    and any earlier in 0..at {
      stove[earlier + 1].at > day * 1440 and stove[at].temperature - stove[earlier].temperature > 50
    }
}

pub spec fn rose_on(stove: [Reading], outdoor: [Reading], day: Int) -> Bool {
  any at in 0..stove.size { rose_at(stove, outdoor, day, at) }
}

// Both logs are in order of time, and so are the days.
pub fn find(stove: [Reading], outdoor: [Reading]) -> List<Day> {
  claim if trace.is_by_time(stove) {
    every day: Day { result.has(day) == rose_on(stove, outdoor, day) }
  }

  claim if trace.is_by_time(stove) {
    every i in 1..result.size { result[i - 1] < result[i] }
  }

  var days = List<Day>(), coolest = 0
  for at in 1..stove.size {
    invariant 0 <= coolest < at
    invariant if trace.is_by_time(stove) and at > 1 {
      midnight = day_before(stove[at - 1]) * 1440
      coolest < at - 1 and stove[coolest + 1].at > midnight and every earlier in 0..at - 1 {
        if stove[earlier + 1].at > midnight {
          stove[coolest].temperature <= stove[earlier].temperature
        }
      }
    }

    invariant if trace.is_by_time(stove) {
      every listed in days { listed <= day_before(stove[at - 1]) }
    }

    (before, reading) = (stove[at - 1], stove[at])
    day = day_before(reading)
    if day != day_before(before) or before.temperature < stove[coolest].temperature {
      coolest = at - 1
    }

    // A reading in a tail can be over the one before it by rounding alone.
    has_risen = reading.temperature - stove[coolest].temperature > rounding.usual
    if has_risen and days.last() != day and is_hot(reading, outdoor) { days.push(day) }
  }

  days
}

fn is_hot(reading: Reading, outdoor: [Reading]) -> Bool {
  trace.outdoor_at(outdoor, reading.at) is some(air) and reading.temperature - air > strongest_sun
}
