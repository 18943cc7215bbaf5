// Finds a stove that swings with the outdoor reading, but several times as far, as a logger on thin
// metal in the sun does. Each break in the cloud would look like a lighting on it.
import sorted
import ./trace { Step }
import ./units { Temperature, degree }

// How many degrees a stove moves for each degree outdoors.
pub type Gain = Int where 1 <= it <= 10

// Every stove is allowed twice the outdoor rise, so a line with less gain than this isn't needed.
const least_steep = 3

// With no fire, the stove reads `gain` times the outdoor temperature, plus `offset`.
pub data Line { gain: Gain, offset: Int }

pub fn Line.at(self, outdoor: Temperature) -> Int { @gain * outdoor + @offset }

// A reading that's taken to have no fire in it.
data Rest { outdoor: Temperature, stove: Temperature }

// Beyond this far above a line, a rest is taken to be a fire or a tail, and costs the line no more.
const largest_miss = 8 * degree

// Returns a rest for each degree outdoors: the reading at the stove's lower quartile.
fn rests_of(steps: [Step]) -> List<Rest> {
  var by_degree = Map<Int, List<Rest>>()
  for step in steps {
    // A heavy stove's tails can fill the warm hours, and would look like a steep line.
    if step.rise() < 0 { continue }
    by_degree.get_or_insert(step.outdoor_after.floor_div(degree), [])
      .push(Rest { outdoor: step.outdoor_after, stove: step.stove_after })
  }

  var rests = List<Rest>()
  for _, readings in take by_degree {
    var group = readings
    quartile = group.size / 4
    sorted.select_nth(edit group, quartile, (a, b) => a.stove < b.stove)
    rests.push(group[quartile])
  }

  rests
}

fn miss(line: Line, rest: Rest) -> Int {
  min(rest.stove - line.at(rest.outdoor), largest_miss).abs()
}

// Fires that burn through every warm afternoon can look a little like a steep line, so it has to
// fit a quarter better than a stove that just keeps pace with the air.
fn misfit(line: Line, rests: [Rest]) -> Int {
  rests.sum(rest => miss(line, rest)) * if line.gain == 1 { 3 } else { 4 }
}

// Returns the line that fits the stove best, or none if it only ever falls.
fn best_line(steps: [Step]) -> Line? {
  rests = rests_of(steps)
  var lines = List<Line>()
  for gain in 1..11 {
    for rest in rests {
      lines.push(Line { gain, offset: rest.stove - gain * rest.outdoor })
    }
  }

  lines.min_by(line => misfit(line, rests))
}

// In under a day, one fire and its tail can fill all the warm hours and pass for a steep line. So a
// log that short has to keep close to the line throughout.
fn is_trusted(line: Line, steps: [Step]) -> Bool {
  steps.sum(step => step.minutes()) >= units.minutes_per_day
    or steps.all(step => (step.stove_after - line.at(step.outdoor_after)).abs() <= 15 * degree)
}

// Returns the stove's line if it's steep, which most stoves' aren't.
pub fn learn(steps: [Step]) -> Line? {
  line = try best_line(steps)
  if line.gain >= least_steep and is_trusted(line, steps) { line } else { none }
}

// What the weather alone brings the stove to. It's never taken to be under the air.
fn lifted(outdoor: Temperature, line: Line) -> Temperature { max(line.at(outdoor), outdoor) }

// Puts the line's temperatures in place of the outdoor ones, so that the later stages measure the
// stove from there.
pub fn lift(steps: [Step], line: Line) -> List<Step> {
  claim trace.are_raised(steps, result)

  steps.map(step => Step {
    ..step,
    outdoor_before: lifted(step.outdoor_before, line),
    outdoor_after: lifted(step.outdoor_after, line),
  })
}
