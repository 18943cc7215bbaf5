// Measures a fall, which is an unbroken run of steps with no fresh fuel. One step can't show
// whether a slowly falling stove has a fire in it, since rounding or the weather can hide all that
// it lost.
import ./cooling { HalfLife }
import ./rounding
import ./trace { Step }
import ./units { degree }

// A fall that lasts fewer minutes than this is left to the stove's usual half-life.
pub const shortest_tail = 40

// The fire may have burned into a fall's first minutes, and the logger lags behind it.
pub const settling_time = 10

pub fn minutes(fall: [Step]) -> Int { fall[fall.size - 1].end - fall[0].start }

// Returns the fewest last steps that take this many minutes.
pub fn last_minutes(fall: [Step], length: Int) -> [Step]? {
  last = try fall.last()
  first = try fall.find_last_where(step => last.end - step.start >= length)
  fall[first..]
}

pub fn drop(fall: [Step]) -> Int { fall[0].stove_before - fall[fall.size - 1].stove_after }

pub fn excess_drop(fall: [Step]) -> Int {
  fall[0].excess_before() - fall[fall.size - 1].excess_after()
}

// How far the outdoor air rose. Under a steep line, the first step alone counts at the line's rise.
pub fn air_rise(fall: [Step]) -> Int {
  fall[0].ambient_rise() + fall[fall.size - 1].outdoor_after - fall[0].outdoor_after
}

// What the stove would have lost in still weather. One in the sun can gain twice what the air does,
// which a steep line already allows for wherever it's above the outdoor air.
pub fn own_drop(fall: [Step]) -> Int {
  is_on_line = fall[0].ambient_after > fall[0].outdoor_after
  excess_drop(fall) + if is_on_line { 0 } else { max(air_rise(fall), 0) }
}

// Whether it lost less than a stove with this half-life does, as it heads for `floor` above the
// air.
pub fn is_slower_than(half_life: HalfLife, fall: [Step], floor: Int, doubt: Int = 0) -> Bool {
  height = fall[0].excess_before() - floor
  1000 * (own_drop(fall) + doubt) < height * cooling.loss(half_life, minutes(fall))
}

// A stove falls in proportion to its height above where it will settle. So if that's under `level`,
// the second half of the fall is the faster for its height above `level`.
pub fn heads_under(level: Int, fall: [Step], doubt: Int, drop: fn([Step]) -> Int) -> Bool {
  if fall.size < 2 { return false }
  (early, late) = (fall[..fall.size / 2], fall[fall.size / 2..])
  if area_above(level, early) <= 0 { return false }

  // A fall gets no credit for speeding up beyond a tail's pace, as noise or a cloud can make it.
  early_drop = drop(early)
  tail_drop = early_drop * area_above(0, late) / area_above(0, early)
  late_drop = min(drop(late), tail_drop)
  (late_drop - doubt) * area_above(level, early) > (early_drop + doubt) * area_above(level, late)
}

// The stove's height above `level`, added up over each minute.
fn area_above(level: Int, steps: [Step]) -> Int {
  steps.sum(step => ((step.excess_before() + step.excess_after()) / 2 - level) * step.minutes())
}

// How far noise can put a drop out, beyond what rounding does. A clean fall only speeds up once, so
// this goes by how much its other steps do.
pub fn noise(fall: [Step]) -> Int {
  if fall.size < 3 { return 0 }
  speedups = List.filled_by(fall.size - 1, at => max(fall[at].rise() - fall[at + 1].rise(), 0))
  average = speedups.sorted()[..speedups.size - 1].sum() / (speedups.size - 1)

  // That average is about the standard deviation of one reading's noise. A drop has the noise of
  // two readings, so four times as much is nearly three standard deviations of a drop.
  4 * max(average - rounding.usual / 2, 0)
}

// What a fall is searched for.
pub type Sought = relit_tail | slow_tail | level

// Fuel seldom goes on just at a reading, so the step before the one that shows it may hold some of
// it. Returns how many of the steps before some fuel can be judged as having none.
pub fn unlit_count(before_fuel: [Step], sought: Sought) -> Int {
  claim 0 <= result <= before_fuel.size

  last = before_fuel.last() else return 0
  is_in_doubt = match sought {
    // A short fall has no step to spare, so it keeps one that's still falling.
    :relit_tail => last.rise() >= 0

    // A long one can spare it, and a step that the fuel only slowed would add to its curve.
    :slow_tail => true

    // A level's own steps are flat, or rise by the logger's rounding, so only more is fuel.
    :level => last.rise() > degree
  }

  if is_in_doubt { before_fuel.size - 1 } else { before_fuel.size }
}

// A knee is looked for over as many as this many minutes on each side.
const knee_reach = 45

// A tail only ever slows down, so a fire goes out at a knee, where the stove starts to fall faster.
// Returns the first step after each knee that shows from the first `count` steps, latest first.
pub fn knees(fall: [Step], count: Int, margin: Int, noise_allowed: Int) -> List<Int> {
  doubt = rounding.in_slow_fall(fall) / 2 + degree + noise_allowed
  var found = List<Int>()
  for at in reverse 1..count {
    if knee_near(fall, at, margin, doubt) is some(knee) { _ = found.push_unique(knee) }
  }

  found
}

fn knee_near(fall: [Step], at: Int, margin: Int, doubt: Int) -> Int? {
  for reach in 1..=max(knee_reach / fall[at].minutes(), 1) {
    if not falls_faster(fall, at, reach, margin, doubt) { continue }

    // A knee shows from some way off, and is placed best with as many readings on either side.
    rough = corner(fall, at, reach)
    fine = corner(fall, rough, reach)
    return if falls_faster(fall, fine, reach, margin, doubt) { fine } else { rough }
  }

  none
}

// Compares the `reach` steps before `at` with those from it. Both the stove's own readings and its
// excess have to bend, since a turn in the weather can bend either.
fn falls_faster(fall: [Step], at: Int, reach: Int, margin: Int, doubt: Int) -> Bool {
  (before, after) = (fall[..at].last_items(reach), fall[at..].first_items(reach))
  (early, late) = (minutes(before), minutes(after))
  bend = min(
    drop(after) * early - drop(before) * late,
    excess_drop(after) * early - excess_drop(before) * late,
  )

  // The reading is more than `doubt` above a straight fall, and half the margin's heat has gone.
  bend > doubt * (early + late)
    and 2 * bend * after[0].excess_before() >= margin * excess_drop(after) * early
}

// Returns the step within `reach` of `at` that starts furthest above a straight fall. A steep line
// would multiply the outdoor logger's rounding, so this goes by the outdoor air.
fn corner(fall: [Step], at: Int, reach: Int) -> Int {
  from = max(at - reach, 0)
  around = fall[from..min(at + reach, fall.size)]
  real_drop = drop(around) + air_rise(around)
  highest = around[..around.size - 1].find_max_by(
    step => step.height() * minutes(around) + real_drop * step.end
  )
  from + 1 + (highest else panic("there's a step on each side"))
}
