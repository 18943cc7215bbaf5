// A simulated stove, for tests that need to know when the fire really burned. It's less tidy than
// the program's model: a hot stove cools faster, the logger lags, and readings are noisy and
// coarse.
import math { tau }
import random
import ./logs { Reading }
import ./trace { Step }

// `power` is about how many degrees above the air the stove would settle. A stove cools in minutes
// after a fire that's doused, whatever its half-life.
pub data Fire { start: Int, end: Int, power: Int = 120, is_doused: Bool = false }

// Broken cloud comes and goes every 10 to 45 minutes, so an hourly outdoor log misses much of it.
pub type Sky = clear | broken

pub data Kitchen {
  fires: List<Fire> = [],
  half_life: Int = 30,  // in minutes
  interval: Int = 10,   // minutes between readings
  sun: Int = 0,         // degrees that the midday sun adds to the stove
  glow: Int = 0,        // degrees that flames add to the logger alone, which fade in minutes
  gain: F64 = 1.0,      // the stove's reading swings by this many times what the air does
  sky: Sky = :clear,
  outdoor_interval: Int = 30,
  days: Int = 3,
  seed: Int = 0,
}

// These are the stoves and loggers that the program is expected to cope with.
pub type HalfLife = Int where 10 <= it <= 90
pub type Interval = Int where 1 <= it <= 15

// Breakfast, lunch and supper on each day.
pub fn three_meals(days: Int = 3) -> List<Fire> {
  var fires = List<Fire>()
  for day in 0..days {
    for (start, length) in [(393, 40), (727, 75), (1111, 110)] {
      fires.push(Fire { start: day * 1440 + start, end: day * 1440 + start + length })
    }
  }

  fires
}

// Runs from 0 at 02:00 to 1 at 14:00.
fn daylight(minute: Int) -> F64 { (1.0 - (tau * F64(minute - 120) / 1440.0).cos()) / 2.0 }

const night_air = 15.0

// Cloud cools the midday air by up to 3 °C.
fn air(minute: Int, cloud: F64) -> F64 { night_air + (13.0 - 3.0 * cloud) * daylight(minute) }

// The cover in each minute, from 0 to 1.
fn Kitchen.cloud(self) -> List<F64> {
  var rng = random.stream(@seed, 2), cover = 0.0, target = 0.0, changes_at = 0
  var by_minute = List<F64>()
  for minute in 0..=@days * 1440 {
    if @sky is :broken and minute == changes_at {
      target = F64(rng.below(2))
      changes_at += 10 + rng.below(36)
    }

    cover += (target - cover) / 10.0
    by_minute.push(cover)
  }

  by_minute
}

// Loggers commonly round to half a degree.
fn reading(minute: Int, celsius: F64, edit rng: random.Rng) -> Reading {
  halves = ((celsius + 0.15 * rng.normal()) * 2.0).round().to_int() else panic("it's finite")
  Reading { at: minute, temperature: halves * 50 }
}

pub fn Kitchen.outdoor(self) -> List<Reading> {
  var rng = random.stream(@seed, 0), readings = List<Reading>()
  for minute, cloud in @cloud() {
    if minute % @outdoor_interval == 0 {
      readings.push(reading(minute, air(minute, cloud), edit rng))
    }
  }

  readings
}

pub fn Kitchen.stove(self) -> List<Reading> {
  var rng = random.stream(@seed, 1), readings = List<Reading>()
  var body = air(0, 0.0), logger = air(0, 0.0), radiant = 0.0
  for minute, cloud in @cloud() {
    outdoors = air(minute, cloud)
    if minute % @interval == 0 {
      readings.push(reading(minute, logger + (@gain - 1.0) * (outdoors - night_air), edit rng))
    }

    power = @fires.filter(fire => fire.start <= minute < fire.end).sum(fire => fire.power)
    excess = body - outdoors - F64(@sun) * daylight(minute).powi(2) * (1.0 - 0.8 * cloud)
    is_wet = @fires.any(fire => fire.is_doused and fire.end <= minute < fire.end + 60)
    half_life = if is_wet { 6 } else { @half_life }
    body += (F64(power) - excess * (1.0 + excess / 600.0)) * 0.693 / F64(half_life)
    radiant += (F64(if power > 0 { @glow } else { 0 }) - radiant) / 5.0
    logger += (body + radiant - logger) / 3.0
  }

  readings
}

pub fn Kitchen.steps(self) -> List<Step> { trace.steps(@stove(), @outdoor()) }

// A reading every ten minutes from minute 0, through these whole degrees.
pub fn readings_through(celsius: [Int]) -> List<Reading> {
  List.filled_by(celsius.size, at => Reading { at: at * 10, temperature: celsius[at] * 100 })
}

// The steps between those readings, with 20 °C outdoors.
pub fn steps_through(celsius: [Int]) -> List<Step> {
  trace.steps(readings_through(celsius), readings_through(celsius.map(_ => 20)))
}
