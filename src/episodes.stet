// Finds each time that a stove was lit, when it was refueled, and when the cooking ended.
import ./cooling { HalfLife }
import ./trace { Step }
import ./units { Minute, Span, degree }

// A fire that has given no heat for more minutes than this is out, and the next is a new lighting.
const longest_lull = 20

const smallest_refueling = 5 * degree

// How far above the outdoor air a fire must take its stove.
pub type Margin = Int where 5 * degree <= it <= 1000 * degree

// What's known of one stove.
pub data Behavior { margin: Margin, half_life: HalfLife }

pub data Episode {
  span: Span,
  refuelings: List<Minute>,
  peak: Int,
  is_cut_short: Bool,  // the readings stop before the fire is known to be out
}

type Phase =
  | stoked   // climbing, from a lighting or from fresh fuel
  | burning  // holding up much better than it would with no fire
  | easing   // falling fast, but toward a level that only a fire could hold
  | unheated

fn phase(step: Step, behavior: Behavior) -> Phase {
  heat = cooling.heat(step, behavior.half_life)
  if heat < behavior.margin { return :unheated }
  if cooling.is_surge(step) { return :stoked }

  // This allows for a stove that cools at only half of the learned rate, as embers can make it.
  if 2 * heat > step.excess_before() { return :burning }
  if heat >= 2 * behavior.margin { :easing } else { :unheated }
}

// Returns the episodes in order of time. `steps` is in that order too.
pub fn find(steps: [Step], behavior: Behavior) -> List<Episode> {
  var episodes = List<Episode>(), at = 0
  while at < steps.size {
    if phase(steps[at], behavior) is not :stoked {
      at += 1
      continue
    }

    (last, is_cut_short) = follow_fire(steps, at, behavior)
    fire = steps[at..last + 1]
    if fire.any(step => step.excess_after() >= behavior.margin) {
      episodes.push(Episode {
        span: Span { start: steps[at].start, end: steps[last].end },
        refuelings: refuelings(fire),
        peak: fire.map(step => step.stove_after).max() else panic("a fire has a step"),
        is_cut_short,
      })
    }

    at = last + 1
  }

  episodes
}

// Returns the last step of the fire that was lit at `lighting`, and whether the readings stopped
// before it was known to be out.
fn follow_fire(steps: [Step], lighting: Int, behavior: Behavior) -> (Int, Bool) {
  var last = lighting, lull = 0
  for at in lighting + 1..steps.size {
    if steps[at].start != steps[at - 1].end { break }
    match phase(steps[at], behavior) {
      :stoked | :burning => {
        last = at
        lull = 0
      }
      :easing => {}
      :unheated => lull += steps[at].minutes()
    }

    if lull > longest_lull { return (last, false) }
  }

  (last, true)
}

// The first climb is the lighting. A later one is a refueling if it's large and quick enough.
fn refuelings(fire: [Step]) -> List<Minute> {
  var times = List<Minute>()
  for climb in fire.chunks_by(step => step.rise() > 0) {
    if climb[0].start == fire[0].start { continue }
    is_large = climb.sum(step => step.rise()) >= smallest_refueling
    if is_large and climb.any(step => cooling.is_surge(step)) { times.push(climb[0].start) }
  }

  times
}

// Learns how the stove behaves from its own trace, and then finds its episodes.
pub fn detect(steps: [Step], margin: Margin) -> List<Episode> {
  half_life = cooling.learn(steps, margin) else cooling.assumed_half_life
  find(steps, Behavior { margin, half_life })
}
