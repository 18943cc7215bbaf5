// Finds where a fire ends. It's followed a stretch at a time, and three measures judge each stretch
// in turn:
//
// 1. `by_usual_half_life` goes forward until the stove cools as it usually does.
// 2. `by_own_half_life` goes back from there, if this tail is slower than the usual one.
// 3. `by_shape` goes back further, if the whole fall shows a tail that single steps hid.
//
// Each can only move the end earlier. Then `simmer_after` has the last word: if the fall leads to
// a simmer, it was no tail, and the fire goes on with another stretch from the end of that simmer.
import ./behavior { Behavior }
import ./cooling
import ./falls
import ./fire_rules { has_short_lulls, is_cut_back, is_fireless, is_lull, is_one_fire, is_tail }
import ./fuel
import ./lightings
import ./phases { phase }
import ./relighting
import ./simmers
import ./slow_tails
import ./trace { Step }
import ./units { degree }

// A stretch ends once it has given no heat for more minutes than this. The next fuel is then a new
// lighting, unless the stove was falling to a simmer.
const longest_lull = 20

// Rounding and the logger's lag can put a knee this many minutes out.
const knee_blur = 10

pub data End {
  last: Int,           // the position of the fire's last step
  is_cut_short: Bool,  // the readings stop before the fire is known to be out
}

// Follows the fire that's plainly burning in the step at `lighting`.
pub fn find(steps: [Step], lighting: Int, behavior: Behavior) -> End {
  require 0 <= lighting < steps.size
  claim is_one_fire(steps, lighting, result.last, behavior)

  var from = lighting
  loop {
    // Each stretch starts on the burning step that ends the last, so no lull spans two.
    invariant is_one_fire(steps, lighting, from, behavior)

    end = stretch_end(steps, from, behavior)
    from = simmer_after(steps, end.last, behavior) else return end
  }
}

fn stretch_end(steps: [Step], from: Int, behavior: Behavior) -> End {
  require 0 <= from < steps.size
  claim is_one_fire(steps, from, result.last, behavior)

  usual = by_usual_half_life(steps, from, behavior)
  last = by_own_half_life(steps, from, usual.last, behavior)
  tail = slow_tail_to(steps, from, end_of_fall(steps, usual.last, behavior), behavior)
    else return End { ..usual, last }

  // A fall with a tail's shape shows that the fire is out, even if the readings stop in it.
  End { last: by_shape(steps, from, last, tail, behavior), is_cut_short: false }
}

// Goes a step at a time to the last that looks like burning, before a long lull, a gap or a new
// lighting.
fn by_usual_half_life(steps: [Step], from: Int, behavior: Behavior) -> End {
  require 0 <= from < steps.size
  claim is_one_fire(steps, from, result.last, behavior)

  var last = from, lull = 0
  for at in from + 1..steps.size {
    invariant from <= last < at and 0 <= lull <= 20
    invariant has_short_lulls(steps, from, at - 1, behavior)
    invariant every first in from + 1..at {
      if is_lull(steps, first, at - 1, behavior) { steps[at - 1].end - steps[first].start <= lull }
    }

    if steps[at].start != steps[at - 1].end { break }
    if is_relit(steps, from, at, behavior) { return End { last, is_cut_short: false } }
    match phase(steps[at], behavior) {
      :burning if lull == 0 or is_revival(steps, at, behavior) => {
        last = at
        lull = 0
      }
      :burning | :easing => {}
      :unheated => lull += steps[at].minutes()
    }

    if lull > longest_lull { return End { last, is_cut_short: false } }
  }

  End { last, is_cut_short: true }
}

// One noisy reading can make a step of a tail look like burning, so it takes more to end a lull.
fn is_revival(steps: [Step], at: Int, behavior: Behavior) -> Bool {
  fuel.starts_flare(steps, at) or phase(steps[at - 1], behavior) is :burning
}

// Whether the stove is lit at `at` after a tail, and so not just refueled. Each way of seeing that
// tail finds some that the other misses. `relighting` needs only a little curve, but the stove has
// to fall in every step. `slow_tails` puts up with level steps, but needs a clearer curve.
fn is_relit(steps: [Step], from: Int, at: Int, behavior: Behavior) -> Bool {
  is_lit(steps, at, behavior)
    and (relit_tail_to(steps, from, at, behavior) is not none
      or slow_tail_to(steps, from, at, behavior) is not none)
}

// A tail that's far slower than the stove's usual one looks like burning. But a stove falls faster
// once its fire is out, so this goes back to the last step that held up against the fall after it.
fn by_own_half_life(steps: [Step], from: Int, last: Int, behavior: Behavior) -> Int {
  require 0 <= from <= last < steps.size
  claim is_cut_back(steps, from, last, result, behavior)

  end = measured_from(steps, from, last, behavior)
  own_half_life = cooling.half_life_after(steps, end, behavior.margin) else return last
  for at in reverse from + 1..end + 1 {
    if cooling.holds_up(steps[at], own_half_life) and phase(steps[at], behavior) is :burning {
      return at
    }
  }

  from
}

// Returns the step after which a fire's tail is measured. If the stove is lit again so soon after
// `last` that there's too little to measure, that's the step before the whole tail.
fn measured_from(steps: [Step], from: Int, last: Int, behavior: Behavior) -> Int {
  claim result <= last

  if cooling.half_life_after(steps, last, behavior.margin) is not none { return last }

  // A lighting is dated a step after its fuel if `lightings.is_mostly_unlit` says so. Either way,
  // `falls.unlit_count` then decides where the tail before it stops.
  fueled = end_of_fall(steps, last, behavior)
  for lit in fueled..fueled + 2 {
    if is_lit(steps, lit, behavior) and relit_tail_to(steps, from, lit, behavior) is some(first) {
      return min(first - 1, last)
    }
  }

  last
}

// Goes back to the last burning step before the tail that starts at `tail`.
fn by_shape(steps: [Step], from: Int, last: Int, tail: Int, behavior: Behavior) -> Int {
  require 0 <= from <= last < steps.size
  claim is_cut_back(steps, from, last, result, behavior)

  // Single steps time the end better, unless they've been misled far into the tail.
  if tail > last or steps[last].end - steps[tail].start <= knee_blur { return last }
  for at in reverse from + 1..tail {
    if phase(steps[at], behavior) is :burning { return at }
  }

  from
}

// If the fire was only turned down after the step at `last`, returns the last step of its simmer.
fn simmer_after(steps: [Step], last: Int, behavior: Behavior) -> Int? {
  require 0 <= last < steps.size
  claim if result is some(end) { is_one_fire(steps, last, end, behavior) }

  fall = cooling.tail_after(steps, last, behavior.margin)
  is_refueled = ends_in_fuel(steps, last + 1 + fall.size, behavior)
  count = try simmers.end(fall, is_refueled, behavior.margin, behavior.sunshine)

  // Some step near the level's end has to be hot enough, and more than the sun's doing.
  for at in reverse last + 1..last + 1 + count {
    if steps[last + count].end - steps[at].end > cooling.tail_sample { break }
    if is_simmering(steps[at], behavior) {
      prove every on in last + 1..at + 1 {
        fire_rules.falls_to_a_simmer(steps, on, behavior.margin, behavior.half_life)
      }

      return at
    }
  }

  none
}

// The whole level vouches for the step, so unlike `phase` this sets nothing aside for rounding.
fn is_simmering(step: Step, behavior: Behavior) -> Bool {
  claim if result {
    not is_tail(step, behavior.half_life)
      and not is_fireless(step, behavior.margin, behavior.half_life)
  }

  step.height() >= simmers.lowest_level
    and phase(step, behavior) is not :unheated
    and 2 * cooling.heat(step, behavior.half_life) > step.excess_before() + degree
}

// Returns the first step of a tail that ends at the lighting in step `lit`, and starts after
// `from`.
fn relit_tail_to(steps: [Step], from: Int, lit: Int, behavior: Behavior) -> Int? {
  first = try relighting.tail_start(steps, lit, behavior.margin)
  if first > from { first } else { none }
}

// If the fall from the last fuel up to the step at `end` is shaped like a tail, returns that tail's
// first step.
fn slow_tail_to(steps: [Step], from: Int, end: Int, behavior: Behavior) -> Int? {
  claim if result is some(first) { from < first }

  is_refueled = ends_in_fuel(steps, end, behavior)
  unlit = if is_refueled { falls.unlit_count(steps[..end], :slow_tail) } else { end }
  var top = unlit
  while top > from + 1 and not fuel.is_fueled(steps, top - 1, behavior.margin) { top -= 1 }
  if top <= from { return none }
  top + try slow_tails.start(steps[top..unlit], behavior.margin, behavior.sunshine)
}

// The position just past the fall that follows the step at `at`, where fuel or a gap ends it.
fn end_of_fall(steps: [Step], at: Int, behavior: Behavior) -> Int {
  at + 1 + cooling.tail_after(steps, at, behavior.margin).size
}

fn is_lit(steps: [Step], at: Int, behavior: Behavior) -> Bool {
  at < steps.size and lightings.catches_at(steps, at, behavior) is not none
}

// Whether the fall that stops at `end` runs straight into fresh fuel there.
fn ends_in_fuel(steps: [Step], end: Int, behavior: Behavior) -> Bool {
  steps.get(end) is some(next)
    and next.start == steps[end - 1].end
    and fuel.is_fueled(steps, end, behavior.margin)
}
