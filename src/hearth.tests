// A stove whose heat is written out, for tests of tails and simmers that are far from its usual
// ones. The air and the sun are simply added to that heat.
import math { pi }
import random
import ./episodes { Episode }
import ./logs { Reading }
import ./units { degree }
import ./usage

// The stove is `heat` degrees above the air for `minutes` from `lit`, and then falls toward `level`
// until the next spell. One of 0 minutes only changes how it falls.
pub data Spell { lit: Int, minutes: Int = 60, heat: Int = 100, half_life: Int = 15, level: Int = 0 }

pub type Rounding = halves | wholes

pub data Hearth {
  spells: List<Spell> = [],  // in order of time
  sun: Int = 0,              // degrees that the midday sun adds
  rounding: Rounding = :halves,
  noise: F64 = 0.0,   // in degrees
  interval: Int = 5,  // minutes between readings
  until: Int = 2 * 1440,
  seed: Int = 0,
}

// The first day's three meals, which are doused.
pub fn doused_meals() -> List<Spell> { [6, 12, 18].map(hour => Spell { lit: hour * 60 }) }

fn daylight(minute: Int) -> F64 { max((F64(minute % 1440 - 390) * pi / 720.0).sin(), 0.0) }

// It's never still for long, so that no logger seems stuck.
fn air(minute: Int) -> F64 { 15.0 + 12.0 * daylight(minute) + F64(minute / 60 % 2) / 2.0 }

fn Hearth.heat(self, minute: Int) -> F64 {
  spell = @spells.last_where(spell => spell.lit < minute) else return 0.0
  falling = max(minute - spell.lit - spell.minutes, 0)
  F64(spell.level)
    + F64(spell.heat - spell.level) * F64(0.5).pow(F64(falling) / F64(spell.half_life))
}

// What the logger reads on a stove with this heat in each minute.
pub fn Hearth.readings_of(self, heat: fn(Int) -> F64) -> List<Reading> {
  per_degree = if @rounding is :halves { 2 } else { 1 }
  var rng = random.new(@seed), readings = List<Reading>()
  for at in 0..=@until by @interval {
    celsius = air(at) + F64(@sun) * daylight(at) + heat(at) + @noise * rng.normal()
    rounded = (celsius * F64(per_degree)).round().to_int() else panic("it's finite")
    readings.push(Reading { at, temperature: rounded * degree / per_degree })
  }

  readings
}

pub fn Hearth.readings(self) -> List<Reading> { @readings_of(minute => @heat(minute)) }

pub fn outdoor() -> List<Reading> { Hearth { until: 3 * 1440 }.readings() }

// The episodes from the second day on.
pub fn Hearth.later_episodes(self) -> List<Episode> {
  usage.studied(@readings(), outdoor()).episodes.filter(episode => episode.span.start >= 1440)
}

pub type Hour = Int where 0 <= it < 24
type Sun = Int where 0 <= it <= 20
type Interval = Int where 1 <= it <= 15

pub data Setting { rounding: Rounding, is_noisy: Bool, sun: Sun, interval: Interval, seed: u8 }

// The stove is doused on the first day, and has these spells after that.
pub fn Setting.hearth(self, spells: [Spell]) -> Hearth {
  Hearth {
    spells: doused_meals() + spells,
    rounding: @rounding,
    noise: if @is_noisy { 0.15 } else { 0.0 },
    sun: @sun,
    interval: @interval,
    seed: @seed,
    until: 3 * 1440,
  }
}

// Rounding can blur the first few minutes of a slow tail.
pub fn Setting.is_near(self, found: Int, real: Int) -> Bool {
  (found - real).abs() <= Int(5).round_up(@interval) + 15
}
