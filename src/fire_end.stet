// Finds where a fire ends.
import ./behavior { Behavior }
import ./cooling
import ./fire_rules { has_short_lulls, is_fireless, is_lull, is_one_fire, is_tail }
import ./fuel
import ./lightings { catches_at }
import ./phases { phase }
import ./relighting
import ./simmers
import ./slow_tails
import ./trace { Step }
import ./units { degree }

// A fire that has given no heat for more minutes than this is out, and the next is a new lighting.
const longest_lull = 20

// Rounding and the logger's lag can put a knee this many minutes out.
const knee_blur = 10

// Returns the last step of the fire that was lit at `lighting`, and whether the readings stopped
// before it was known to be out.
pub fn whole_fire(steps: [Step], lighting: Int, behavior: Behavior) -> (Int, Bool) {
  require 0 <= lighting < steps.size
  claim is_one_fire(steps, lighting, result.0, behavior)

  var from = lighting
  loop {
    // Each stretch starts on the burning step that ends the last, so no lull spans two.
    invariant is_one_fire(steps, lighting, from, behavior)

    (last, is_cut_short) = until_tail(steps, from, behavior)
    from = simmer_after(steps, last, behavior) else return (last, is_cut_short)
  }
}

// If the fire was only turned down after the step at `last`, returns the last step of its simmer.
fn simmer_after(steps: [Step], last: Int, behavior: Behavior) -> Int? {
  require 0 <= last < steps.size
  claim if result is some(end) { is_one_fire(steps, last, end, behavior) }

  fall = cooling.tail_after(steps, last, behavior.margin)
  is_refueled = is_fueled_next(steps, last + fall.size, behavior)
  count = try simmers.end(fall, is_refueled, behavior.margin, behavior.sunshine)

  // Some step near the level's end has to be hot enough, and more than the sun's doing.
  for at in reverse last + 1..last + 1 + count {
    if steps[last + count].end - steps[at].end > cooling.tail_sample { break }
    if is_simmering(steps[at], behavior) {
      prove every on in last + 1..at + 1 {
        fire_rules.falls_to_a_simmer(steps, on, behavior.margin, behavior.half_life)
      }

      return at
    }
  }

  none
}

// The whole level vouches for the step, so unlike `phase` this sets nothing aside for rounding.
fn is_simmering(step: Step, behavior: Behavior) -> Bool {
  claim if result {
    not is_tail(step, behavior.half_life)
      and not is_fireless(step, behavior.margin, behavior.half_life)
  }

  step.height() >= simmers.lowest_level
    and phase(step, behavior) is not :unheated
    and 2 * cooling.heat(step, behavior.half_life) > step.excess_before() + degree
}

fn is_fueled_next(steps: [Step], at: Int, behavior: Behavior) -> Bool {
  steps.get(at + 1) is some(next)
    and next.start == steps[at].end
    and fuel.is_fueled(steps, at + 1, behavior.margin)
}

// Follows a fire from the step at `from` as `whole_fire` does, but only to its first tail.
fn until_tail(steps: [Step], from: Int, behavior: Behavior) -> (Int, Bool) {
  require 0 <= from < steps.size
  claim is_one_fire(steps, from, result.0, behavior)

  (followed, is_cut_short) = follow_fire(steps, from, behavior)
  last = before_slow_tail(steps, from, followed, behavior)
  end = followed + 1 + cooling.tail_after(steps, followed, behavior.margin).size
  first = long_tail_to(steps, from, end, behavior) else return (last, is_cut_short)

  // Single steps time the end better, unless they've been misled far into the tail.
  if first > last or steps[last].end - steps[first].start <= knee_blur { return (last, false) }
  for at in reverse from + 1..first {
    if phase(steps[at], behavior) is :burning { return (at, false) }
  }

  (from, false)
}

// If the fall from the last fuel up to the step at `end` is shaped like a tail, returns that tail's
// first step.
fn long_tail_to(steps: [Step], lighting: Int, end: Int, behavior: Behavior) -> Int? {
  claim if result is some(first) { lighting < first }

  // The step before the fuel shows may hold some of it.
  unlit = if is_fueled_next(steps, end - 1, behavior) { end - 1 } else { end }
  var top = unlit
  while top > lighting + 1 and not fuel.is_fueled(steps, top - 1, behavior.margin) { top -= 1 }
  if top <= lighting { return none }
  top + try slow_tails.start(steps[top..unlit], behavior.margin, behavior.sunshine)
}

// Goes a step at a time, by the stove's usual half-life. Returns the last step that looks like
// burning, and whether the readings stopped before the fire looked to be out.
fn follow_fire(steps: [Step], lighting: Int, behavior: Behavior) -> (Int, Bool) {
  require 0 <= lighting < steps.size
  claim lighting <= result.0 < steps.size
  claim result.0 == lighting or not is_tail(steps[result.0], behavior.half_life)
  claim result.0 == lighting
    or not is_fireless(steps[result.0], behavior.margin, behavior.half_life)
  claim trace.is_unbroken(steps, lighting, result.0)
  claim has_short_lulls(steps, lighting, result.0, behavior)

  var last = lighting, lull = 0
  for at in lighting + 1..steps.size {
    invariant lighting <= last < at and 0 <= lull <= 20
    invariant has_short_lulls(steps, lighting, at - 1, behavior)
    invariant every first in lighting + 1..at {
      if is_lull(steps, first, at - 1, behavior) { steps[at - 1].end - steps[first].start <= lull }
    }

    if steps[at].start != steps[at - 1].end { break }
    if is_relit(steps, lighting, at, behavior) { return (last, false) }
    match phase(steps[at], behavior) {
      :burning if lull == 0 or is_revival(steps, at, behavior) => {
        last = at
        lull = 0
      }
      :burning | :easing => {}
      :unheated => lull += steps[at].minutes()
    }

    if lull > longest_lull { return (last, false) }
  }

  (last, true)
}

// Whether the fire from `lighting` was out by the time that the stove is lit at `at`.
fn is_relit(steps: [Step], lighting: Int, at: Int, behavior: Behavior) -> Bool {
  catches_at(steps, at, behavior) is not none
    and (tail_before(steps, lighting, at, behavior) is not none
      or long_tail_to(steps, lighting, at, behavior) is not none)
}

// If the stove is lit at `at` in the tail of the fire from `lighting`, returns that tail's first
// step.
fn tail_before(steps: [Step], lighting: Int, at: Int, behavior: Behavior) -> Int? {
  if at >= steps.size or catches_at(steps, at, behavior) is none { return none }
  first = try relighting.tail_start(steps, at, behavior.margin)
  if first > lighting { first } else { none }
}

// One noisy reading can make a step of a tail look like burning, so it takes more to end a lull.
fn is_revival(steps: [Step], at: Int, behavior: Behavior) -> Bool {
  fuel.starts_flare(steps, at) or phase(steps[at - 1], behavior) is :burning
}

// A tail that's far slower than the stove's usual one looks like burning. But a stove falls faster
// once its fire is out, so this goes back to the last step that held up against the fall after it.
fn before_slow_tail(steps: [Step], lighting: Int, followed: Int, behavior: Behavior) -> Int {
  require 0 <= lighting <= followed < steps.size
  claim lighting <= result <= followed
  claim if lighting < result < followed {
    not is_tail(steps[result], behavior.half_life)
      and not is_fireless(steps[result], behavior.margin, behavior.half_life)
  }

  end = measured_from(steps, lighting, followed, behavior)
  own_half_life = cooling.half_life_after(steps, end, behavior.margin) else return followed
  for at in reverse lighting + 1..end + 1 {
    if cooling.holds_up(steps[at], own_half_life) and phase(steps[at], behavior) is :burning {
      return at
    }
  }

  lighting
}

// Returns the step after which a fire's tail is measured. If the stove is lit again so soon after
// `followed` that there's too little to measure, that's the step before the whole tail.
fn measured_from(steps: [Step], lighting: Int, followed: Int, behavior: Behavior) -> Int {
  claim result <= followed

  if cooling.half_life_after(steps, followed, behavior.margin) is not none { return followed }
  fueled = followed + 1 + cooling.tail_after(steps, followed, behavior.margin).size

  // The lighting may be dated to the reading after the fuel.
  first = tail_before(steps, lighting, fueled, behavior)
    else tail_before(steps, lighting, fueled + 1, behavior)
    else return followed
  min(first - 1, followed)
}
