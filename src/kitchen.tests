// A simulated stove, for tests that need to know when the fire really burned. It's less tidy than
// the program's model: a hot stove cools faster, the logger lags, and readings are noisy and
// coarse.
import math { tau }
import random
import ./logs { Reading }
import ./trace { Step }

// `power` is about how many degrees above the air the stove would settle.
pub data Fire { start: Int, end: Int, power: Int = 120 }

pub data Kitchen {
  fires: List<Fire> = [],
  half_life: Int = 30,  // in minutes
  interval: Int = 10,   // minutes between readings
  sun: Int = 0,         // degrees that the midday sun adds to the stove
  days: Int = 3,
  seed: Int = 0,
}

// These are the stoves and loggers that the program is expected to cope with.
pub type HalfLife = Int where 10 <= it <= 90
pub type Interval = Int where 1 <= it <= 15

// Breakfast, lunch and supper on each day.
pub fn three_meals(days: Int = 3) -> List<Fire> {
  var fires = List<Fire>()
  for day in 0..days {
    for (start, length) in [(393, 40), (727, 75), (1111, 110)] {
      fires.push(Fire { start: day * 1440 + start, end: day * 1440 + start + length })
    }
  }

  fires
}

// Runs from 0 at 02:00 to 1 at 14:00.
fn daylight(minute: Int) -> F64 { (1.0 - (tau * F64(minute - 120) / 1440.0).cos()) / 2.0 }

fn air(minute: Int) -> F64 { 15.0 + 13.0 * daylight(minute) }

// Loggers commonly round to half a degree.
fn reading(minute: Int, celsius: F64, edit rng: random.Rng) -> Reading {
  halves = ((celsius + 0.15 * rng.normal()) * 2.0).round().to_int() else panic("it's finite")
  Reading { at: minute, temperature: halves * 50 }
}

pub fn Kitchen.outdoor(self) -> List<Reading> {
  var rng = random.stream(@seed, 0), readings = List<Reading>()
  for minute in 0..=@days * 1440 by 30 { readings.push(reading(minute, air(minute), edit rng)) }
  readings
}

pub fn Kitchen.stove(self) -> List<Reading> {
  var rng = random.stream(@seed, 1), readings = List<Reading>()
  var body = air(0), logger = air(0)
  for minute in 0..=@days * 1440 {
    if minute % @interval == 0 { readings.push(reading(minute, logger, edit rng)) }
    power = @fires.filter(fire => fire.start <= minute < fire.end).sum(fire => fire.power)
    excess = body - air(minute) - F64(@sun) * daylight(minute).powi(2)
    body += (F64(power) - excess * (1.0 + excess / 600.0)) * 0.693 / F64(@half_life)
    logger += (body - logger) / 3.0
  }

  readings
}

pub fn Kitchen.steps(self) -> List<Step> { trace.steps(@stove(), @outdoor()) }

// Steps of ten minutes from minute 0, through these whole degrees, with 20 °C outdoors.
pub fn steps_through(celsius: [Int]) -> List<Step> {
  stove =
    List.filled_by(celsius.size, at => Reading { at: at * 10, temperature: celsius[at] * 100 })
  trace.steps(stove, stove.map(each => Reading { at: each.at, temperature: 2000 }))
}
