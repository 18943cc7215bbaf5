// Finds when a fire is lit, and when it's refueled.
import ./behavior { Behavior }
import ./cooling { HalfLife }
import ./fire_rules { is_blaze, is_fireless, is_tail }
import ./fuel
import ./phases { is_hot, phase }
import ./sunshine { strongest_sun }
import ./trace { Step }
import ./units { Minute }

// If a fire is lit at `at`, returns the step from which it's plainly burning. That's `at` itself
// for a flare, but a slow climb is only plain once it's hotter than any sunshine.
pub fn catches_at(steps: [Step], at: Int, behavior: Behavior) -> Int? {
  require 0 <= at < steps.size
  claim if result is some(caught) {
    trace.is_unbroken(steps, at, caught)
      and fire_rules.outpaces_weather(steps[at])
      and fuel.is_fueled(steps, at, behavior.margin)
      and not is_tail(steps[caught], behavior.half_life)
      and not is_fireless(steps[caught], behavior.margin, behavior.half_life)
  }

  claim if result is some(caught) and caught != at {
    steps[caught].excess_after() > 5000
      and is_hot(steps[caught], behavior)
      and fuel.keeps_climbing(steps, at, caught, behavior.margin)
  }

  claim if is_blaze(steps[at], behavior) and not is_mostly_unlit(steps, at, behavior.half_life) {
    result == at
  }

  if not fuel.is_fueled(steps, at, behavior.margin)
      or is_mostly_unlit(steps, at, behavior.half_life) {
    return none
  }

  if phase(steps[at], behavior) is :burning and fuel.starts_flare(steps, at) { return at }
  summit = try fuel.summit(steps, at, behavior.margin)
  for later in at..summit + 1 {
    step = steps[later]
    if step.excess_after() > strongest_sun
        and is_hot(step, behavior)
        and phase(step, behavior) is :burning {
      return later
    }
  }

  none
}

// A step with under half of the next one's heat was lit in its second half, so the next reading is
// the nearer to the lighting. Counting it would add half a step to the average episode.
pub fn is_mostly_unlit(steps: [Step], at: Int, half_life: HalfLife) -> Bool {
  next = steps.get(at + 1) else return false
  next.start == steps[at].end
    and fuel.starts_flare(steps, at + 1)
    and 2 * cooling.heat(steps[at], half_life) < cooling.heat(next, half_life)
}

// The first climb is the lighting. A later one is a refueling if it's large and quick enough.
pub fn refuelings(fire: [Step]) -> List<Minute> {
  var times = List<Minute>()
  for rising in fire.chunks_by(step => step.rise() > 0) {
    if rising[0].start == fire[0].start { continue }
    is_large = rising.sum(step => step.rise()) >= fuel.smallest_flare
    if is_large and rising.any(step => fuel.is_surge(step)) { times.push(rising[0].start) }
  }

  times
}
