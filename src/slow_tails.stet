// Finds the tail at the end of a long fall by its shape, however slow it is for its stove.
import ./cooling { HalfLife }
import ./falls
import ./relighting
import ./sunshine { Sunshine }
import ./trace { Step }
import ./units { degree }

// A stove that nears the margin this slowly for an hour may have a fire in it, even with no knee.
const standstill: HalfLife = 360

// A stove that's this far under the margin isn't only wavering about it.
const clearance = 3 * degree

// Returns the first step of the tail that `fall` ends in, if the readings show that it's one.
pub fn start(fall: [Step], margin: Int, sunshine: Sunshine) -> Int? {
  claim if result is some(first) { 0 <= first < fall.size }

  last_hot =
    try fall.find_last_where(step => step.excess_before() - sunshine.during(step) >= margin)
  warmth = sunshine.during(fall[last_hot])

  // A knee that may be only noise still counts, since the fire may have burned until then.
  knees = falls.knees(fall, last_hot + 1, margin)
  first = knees.first_where(knee => 0 <= knee <= last_hot) else 0
  if falls.minutes(fall[first..]) < relighting.shortest_tail { return none }

  tail = fall[first..last_hot + 1]
  has_cooled = fall[fall.size - 1].excess_after() < margin + warmth - clearance
  is_tail = keeps_falling(tail, margin) and has_cooled
  if is_tail { first } else { none }
}

fn keeps_falling(fall: [Step], margin: Int) -> Bool {
  for end in 1..=fall.size {
    hour = falls.last_minutes(fall[..end], 60) else continue
    if falls.is_slower_than(standstill, hour, warmth: margin) { return false }
  }

  true
}
