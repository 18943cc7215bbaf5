// Finds the tail at the end of a long fall by its shape, however slow it is for its stove.
import ./cooling { HalfLife }
import ./falls
import ./rounding
import ./sunshine { Sunshine }
import ./trace { Step }
import ./units { degree }

// A stove that nears the margin this slowly for an hour may have a fire in it, even with no knee.
const standstill: HalfLife = 360

// A slower fall may be a simmer that's drifting down, unless the stove is seen to cool.
const slowest_tail: HalfLife = 300

// A stove that's this far under the margin isn't only wavering about it.
const clearance = 3 * degree

// A knee is where a tail was doused, and not a fire, if that tail shows for this many minutes.
const shortest_doused = 90

// One knee can show at several readings in a row, so another is only a different knee if it's more
// than this many steps earlier. Otherwise the doused tail before it would never be looked at.
const knee_width = 2

// From this many minutes, a fall shows its curve through the weather.
const long_fall = 120

// Returns the first step of the tail that `fall` ends in, if the readings show that it's one.
pub fn start(fall: [Step], margin: Int, sunshine: Sunshine) -> Int? {
  claim if result is some(first) { 0 <= first < fall.size }

  last_hot =
    try fall.find_last_where(step => step.excess_before() - sunshine.during(step) >= margin)
  warmth = sunshine.during(fall[last_hot])

  // A knee that may be only noise still counts, since the fire may have burned until then.
  knees = falls.knees(fall, last_hot + 1, margin, noise_allowed: 0)
  first = knees.first_where(knee => 0 <= knee <= last_hot) else 0
  if falls.minutes(fall[first..]) < falls.shortest_tail { return none }

  tail = fall[first..last_hot + 1]
  has_cooled = fall[fall.size - 1].excess_after() < margin + warmth - clearance
  if not keeps_falling(tail, margin) or not (has_cooled or ends_tail_shaped(tail, margin, warmth)) {
    return none
  }

  earlier = knees.first_where(knee => 0 <= knee < first - knee_width) else 0
  if is_doused(fall[earlier..first], margin, warmth) { earlier } else { first }
}

// In every hour, the stove gets nearer to the margin.
fn keeps_falling(fall: [Step], margin: Int) -> Bool {
  for end in 1..=fall.size {
    hour = falls.last_minutes(fall[..end], 60) else continue
    if falls.is_slower_than(standstill, hour, floor: margin) { return false }
  }

  true
}

// A stove may cool fast at first and then slowly, so it's enough for the fall's later part to show.
fn ends_tail_shaped(fall: [Step], margin: Int, warmth: Int) -> Bool {
  settled = fall.count(step => step.start < fall[0].start + falls.settling_time)
  [settled, max(fall.size / 3, settled), max(fall.size / 2, settled)].any(
    from => is_tail_shaped(fall[from..], margin, warmth, allows_for_weather: true)
  )
}

fn is_doused(fall: [Step], margin: Int, warmth: Int) -> Bool {
  falls.last_minutes(fall, shortest_doused) is not none
    and keeps_falling(fall, margin)
    and is_tail_shaped(fall, margin, warmth, allows_for_weather: false)
}

// The fall slows as a tail does, which a fading simmer's doesn't, and is heading under the margin.
fn is_tail_shaped(fall: [Step], margin: Int, warmth: Int, allows_for_weather: Bool) -> Bool {
  if fall.size < 2 or falls.minutes(fall) < cooling.tail_sample { return false }
  (early, late) = (fall.first_items(fall.size / 2), fall.last_items(fall.size / 2))
  doubt = rounding.in_slow_fall(fall) + falls.noise(fall)
  if falls.is_slower_than(slowest_tail, fall, warmth)
      or falls.excess_drop(early) - falls.excess_drop(late) <= doubt {
    return false
  }

  // The curve has beaten the whole doubt once, and `heads_under` counts its own against both halves
  // of the fall. So that gets less, and three quarters is a compromise: with more, slow tails stay
  // in as cooking, and with less, a stove that's settling to a simmer passes for a tail.
  lesser_doubt = doubt * 3 / 4

  // A warming morning holds a tail up, but allowing for that in a short fall loses low simmers.
  is_long = allows_for_weather and falls.minutes(fall) >= long_fall
  falls.heads_under(margin + warmth, fall, doubt: lesser_doubt, drop: part => {
    falls.drop(part) + if is_long { 2 * max(falls.air_rise(part), 0) } else { 0 }
  })
}
