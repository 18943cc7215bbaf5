// Learns how fast a stove cools once its fire is out.
import ./fuel
import ./rounding
import ./trace { Step }
import ./units { degree }

// The minutes that a stove with no fire takes to lose half of its excess over the air.
pub type HalfLife = Int where it >= 1

// For a stove that was never seen cooling. It's slow, so that nearly any fall counts as a tail.
pub const assumed_half_life: HalfLife = 240

// A tail is followed for no longer than this many minutes.
const longest_tail = 24 * 60

// This many minutes show how fast one tail falls, before the weather has had time to sway it.
pub const tail_sample = 30

// The weather sways a tail that's under both this and a quarter of its peak.
const cool_end = 25 * degree

// Thousandths of a stove's excess.
pub type Loss = Int where 1 <= it <= 1000

// How much of its excess a stove with no fire loses in this time.
pub fn loss(half_life: HalfLife, minutes: Int) -> Loss {
  kept = F64(0.5).pow(F64(minutes) / F64(half_life))
  max((1000.0 * (1.0 - kept)).round().to_int(0, 1000) else panic("it's a fraction"), 1)
}

// How far above the air the stove would settle if it went on as in this step. That's about
// 0 all the way down a tail, however hot the stove still is.
pub fn heat(step: Step, half_life: HalfLife) -> Int {
  step.excess_before() + step.rise() * 1000 / loss(half_life, step.minutes())
}

// A step's heat, less what may be only the logger's rounding. That's a lot for a heavy stove, which
// moves little in one step.
pub fn least_heat(step: Step, half_life: HalfLife) -> Int {
  heat(step, half_life) - rounding.usual * 1000 / loss(half_life, step.minutes())
}

// Whether the stove fell less than half as fast as it does in a tail with this half-life.
pub fn holds_up(step: Step, half_life: HalfLife) -> Bool {
  step.rise() >= 0 or 2 * least_heat(step, half_life) > step.excess_before()
}

// Returns the median half-life of the stove's tails.
pub fn learn(steps: [Step], margin: Int) -> HalfLife? {
  half_lives = half_lives_of(steps, margin)
  rounded(try half_lives.get(half_lives.size / 2))
}

// A stove that's usually doused has a second half-life, for when it's left to cool. That's the
// upper quartile, if it's further from the median than sunshine or embers would put it.
pub fn learn_slow(steps: [Step], margin: Int) -> HalfLife? {
  half_lives = half_lives_of(steps, margin)
  slow = try half_lives.get(half_lives.size * 3 / 4)
  if slow > 4.0 * half_lives[half_lives.size / 2] { rounded(slow) } else { none }
}

// There's one for each tail that began at least `margin` above the air, shortest first.
fn half_lives_of(steps: [Step], margin: Int) -> List<F64> {
  var half_lives = List<F64>()
  for at in 0..steps.size {
    if fuel.is_fueled(steps, at, margin)
        and fastest_halving(tail_after(steps, at, margin), margin) is some(minutes) {
      half_lives.push(minutes)
    }
  }

  half_lives.sort()
  half_lives
}

// How fast the stove cooled just after the step at `at`. There's none if it didn't, or if fuel or
// a gap came too soon.
pub fn half_life_after(steps: [Step], at: Int, margin: Int) -> HalfLife? {
  tail = tail_after(steps, at, margin)
  first = try tail.first()
  last =
    try tail.first_where(step => has_halved(first, step) or step.end - first.start >= tail_sample)
  half_life_over(first, last)
}

// How fast the stove cooled from the start of `first` to the end of `last`, if it did.
pub fn half_life_over(first: Step, last: Step) -> HalfLife? {
  if first.excess_before() <= max(last.excess_after(), degree) { return none }
  rounded(halving_time(first, last))
}

fn rounded(minutes: F64) -> HalfLife {
  max(minutes.round().to_int() else panic("a halving takes a finite time"), 1)
}

// The steps after the one at `at`, as far as the next fuel or gap.
pub fn tail_after(steps: [Step], at: Int, margin: Int) -> [Step] {
  require 0 <= at < steps.size
  claim trace.is_unbroken(steps, at, at + result.size)
  claim result == steps[at + 1..at + 1 + result.size]

  var end = at + 1
  while end < steps.size
      and steps[end].start == steps[end - 1].end
      and steps[end].end - steps[at].end <= longest_tail
      and not fuel.is_fueled(steps, end, margin) {
    end += 1
  }

  steps[at + 1..end]
}

// A simmer, embers and sunshine all slow a stove's fall, so the fastest halving in a tail is the
// one with least of them. After a low simmer, that's the last one.
fn fastest_halving(tail: [Step], margin: Int) -> F64? {
  peak = try tail.map(step => step.excess_before()).max()
  coolest = max(margin, min(peak / 4, cool_end))
  var half_lives = List<F64>()
  for at, first in tail {
    if first.excess_before() < coolest { continue }
    last = tail[at..].first_where(step => has_halved(first, step)) else continue
    half_lives.push(halving_time(first, last))
  }

  half_lives.min_by(minutes => minutes)
}

fn has_halved(first: Step, last: Step) -> Bool { 2 * last.excess_after() <= first.excess_before() }

// The minutes for each halving, as the stove falls from the start of `first` to the end of `last`.
fn halving_time(first: Step, last: Step) -> F64 {
  // A stove can end up colder than the air, which no number of halvings reaches.
  halvings = (F64(first.excess_before()) / F64(max(last.excess_after(), degree))).log2()
  F64(last.end - first.start) / halvings
}
