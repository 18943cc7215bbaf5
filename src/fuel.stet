// Finds the steps in which fresh fuel shows. Most fires flare, but some warm their stove too slowly
// for that. Sunshine can climb as fast as those, so it takes more heat than any sunshine to show
// that a slow climb was a fire's.
import ./sunshine { strongest_sun }
import ./trace { Step }
import ./units { degree }

// Fresh fuel raises a stove by at least this much.
pub const smallest_flare = 5 * degree

// A climb that gains nothing for more minutes than this is over.
const longest_stall = 20

// Whether fresh fuel shows here, by a flare or by a slow climb.
pub fn is_fueled(steps: [Step], at: Int, margin: Int) -> Bool {
  require 0 <= at < steps.size

  // Both start by outpacing the air, and asking that first is much quicker.
  steps[at].outpaces_air() and (starts_flare(steps, at) or summit(steps, at, margin) is not none)
}

// Whether the stove climbs faster than the weather can explain. A stove in the sun can warm by more
// than the air does, so twice the ambient rise is set aside.
pub fn is_surge(step: Step) -> Bool {
  unexplained = step.rise() - 2 * max(step.ambient_rise(), 0)

  // That's at least 1.5 °C, which noise seldom gives, and 1 °C in every five minutes.
  2 * unexplained >= 3 * degree and 5 * unexplained >= step.minutes() * degree
}

// Whether a run of surges starts here that's large enough to be fresh fuel. One small surge may be
// only noise on top of the morning sun.
pub fn starts_flare(steps: [Step], first: Int) -> Bool {
  require 0 <= first < steps.size
  claim if result { is_surge(steps[first]) }
  claim if is_surge(steps[first]) and steps[first].rise() >= 5 * degree { result }

  for at in first..steps.size {
    if not is_surge(steps[at]) or (at > first and steps[at].start != steps[at - 1].end) { break }
    if steps[at].stove_after - steps[first].stove_before >= smallest_flare { return true }
  }

  false
}

// How far the stove and the air rose in some minutes.
data Pace { minutes: Int, rise: Int, ambient_rise: Int }

fn pace_between(first: Step, last: Step) -> Pace {
  Pace {
    minutes: last.end - first.start,
    rise: last.stove_after - first.stove_before,
    ambient_rise: last.ambient_after - first.ambient_before,
  }
}

// A step of under ten minutes is taken together with the next, since noise can swamp it alone.
fn pace_from(steps: [Step], at: Int) -> Pace {
  step = steps[at]
  if step.minutes() < 10 and steps.get(at + 1) is some(next) and next.start == step.end {
    return pace_between(step, next)
  }

  pace_between(step, step)
}

// That's 2 °C in ten minutes, beyond twice the ambient rise.
fn Pace.can_light(self) -> Bool { 5 * (@rise - 2 * max(@ambient_rise, 0)) >= @minutes * degree }

fn Pace.is_over_twice(self, other: Pace) -> Bool {
  @rise * other.minutes > 2 * other.rise * @minutes
}

// The stove didn't warm, or it stayed close to the air and warmed no faster than the weather
// explains.
pub spec fn is_stalled(step: Step, margin: Int) -> Bool {
  rise = step.stove_after - step.stove_before
  rise <= 0
    or (step.stove_after - step.ambient_after < margin
      and rise <= 2 * (step.ambient_after - step.ambient_before))
}

spec fn is_stall(steps: [Step], first: Int, last: Int, margin: Int) -> Bool {
  0 <= first <= last < steps.size and every at in first..last + 1 { is_stalled(steps[at], margin) }
}

// Of these steps, no run of stalled ones lasts over 20 minutes.
pub spec fn keeps_climbing(steps: [Step], from: Int, until: Int, margin: Int) -> Bool {
  every first in from..until + 1 {
    every last in first..until + 1 {
      if is_stall(steps, first, last, margin) { steps[last].end - steps[first].start <= 20 }
    }
  }
}

// Returns the last step of the climb that starts at `first`, if it's a fire's.
pub fn summit(steps: [Step], first: Int, margin: Int) -> Int? {
  require 0 <= first < steps.size
  claim if result is some(last) {
    steps[first].outpaces_air()
      and trace.is_unbroken(steps, first, last)
      and keeps_climbing(steps, first, last, margin)
  }

  if not steps[first].outpaces_air() or not pace_from(steps, first).can_light() { return none }

  var last = first, stall = 0
  for at in first + 1..steps.size {
    invariant first <= last < at and 0 <= stall <= 20 and trace.is_unbroken(steps, first, at - 1)
    invariant keeps_climbing(steps, first, at - 1, margin)
    invariant every from in first..at {
      if is_stall(steps, from, at - 1, margin) { steps[at - 1].end - steps[from].start <= stall }
    }

    step = steps[at]
    if step.start != steps[at - 1].end { break }

    // A fire that's lit on a stove that the sun is warming doesn't make the sunshine a fire.
    if pace_from(steps, at).is_over_twice(pace_between(steps[first], steps[at - 1])) { break }
    is_gain = step.stove_after > max(step.stove_before, steps[last].stove_after)
    if is_gain and not step.is_weather(margin) {
      last = at
      stall = 0
    } else {
      stall += step.minutes()
      if stall > longest_stall { break }
    }
  }

  is_large = steps[last].stove_after - steps[first].stove_before >= smallest_flare
  if is_large and steps[first..last + 1].any(step => step.excess_after() > strongest_sun) {
    last
  } else {
    none
  }
}
