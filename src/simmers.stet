// Finds a fire that was only turned down. Its stove may fall as fast as in any tail, but it levels
// off 55 °C or more above the air, and then falls faster or is refueled.
import ./cooling { HalfLife }
import ./falls
import ./fuel
import ./rounding
import ./slow_tails
import ./sunshine { Sunshine, strongest_sun }
import ./trace { Step }
import ./units { degree }

// That's 55 °C, less what the loggers' rounding can take off it.
pub const lowest_level = 55 * degree - rounding.usual

// A level lasts for at least this many minutes.
const shortest_level = 20

// A stove that falls more slowly than this for an hour, or all along, is level.
const flat: HalfLife = 330

// One that's still slowing down has to be slower than these. A knee is itself a sign of a fire, but
// fresh fuel may be a new one, and can slow the step before it.
const before_knee: HalfLife = 200
const before_fuel: HalfLife = 300
const well_before_fuel: HalfLife = 240

// No sunshine keeps the stove this hot, and it isn't being lit.
fn stays_hot(step: Step, margin: Int) -> Bool {
  step.height() > strongest_sun
    and step.excess_after() >= margin
    and step.rise() < fuel.smallest_flare
}

// Returns how many of the fall's steps there are up to the end of its last level.
pub fn end(fall: [Step], is_refueled: Bool, margin: Int, sunshine: Sunshine) -> Int? {
  claim if result is some(count) {
    0 <= count <= fall.size and every at in 0..count { stays_hot(fall[at], margin) }
  }

  unlit = if is_refueled { falls.unlit_count(fall, :level) } else { fall.size }
  hot = fall[..unlit].find_where(step => not stays_hot(step, margin)) else unlit
  if is_refueled
      and hot == unlit
      and levels_off(fall[..hot], before_fuel, margin, sunshine)
      and levels_off(fall[..hot - 1], well_before_fuel, margin, sunshine) {
    return hot
  }

  if hot == 0 or falls.minutes(fall[..hot]) <= shortest_level { return none }
  noise = falls.noise(fall[..hot])

  // The fire may have gone out in the step before a knee.
  falls.knees(fall[..unlit], min(hot + 1, unlit), margin, noise).first_where(knee => {
    0 < knee <= hot
      and [knee, knee - 1].any(size => levels_off(fall[..size], before_knee, margin, sunshine))
  })
}

fn levels_off(fall: [Step], half_life: HalfLife, margin: Int, sunshine: Sunshine) -> Bool {
  level = falls.last_minutes(fall, shortest_level) else return false
  warmth = sunshine.during(level[0])
  noise = falls.noise(fall)
  is_flat = falls.is_slower_than(flat, falls.last_minutes(fall, 60) else fall, warmth, noise)

  // A heavy stove slows too little for half an hour to show it.
  is_settling = falls.is_slower_than(half_life, level, warmth, noise)
    and (has_slowed(fall, minutes: 30) or has_slowed(fall, minutes: 60))
  (is_flat or is_settling) and slow_tails.start(fall, margin, sunshine) is none
}

// Its last minutes have at most two thirds of the pace of the hour before. A slow tail keeps more.
fn has_slowed(fall: [Step], minutes: Int) -> Bool {
  late = falls.last_minutes(fall, minutes) else return false
  earlier = fall[..fall.size - late.size]
  early = falls.last_minutes(earlier, 60) else earlier
  not early.is_empty()
    and 3 * falls.own_drop(late) * falls.minutes(early)
      <= 2 * falls.own_drop(early) * falls.minutes(late)
}
