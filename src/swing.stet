// Finds a stove that swings with the outdoor reading, but several times as far, as a logger on thin
// metal in the sun does. Each break in the cloud would look like a lighting on it.
import ./fuel
import ./sunshine { strongest_sun }
import ./trace { Step }
import ./units { Temperature, degree }

// How many degrees a stove moves for each degree outdoors.
pub type Gain = Int where 1 <= it <= 10

// Every stove is allowed twice the outdoor rise, so a line with less gain than this isn't needed.
const least_steep = 3

// With no fire, the stove reads `gain` times the outdoor temperature, plus `offset`.
pub data Line { gain: Gain, offset: Int }

pub fn Line.at(self, outdoor: Temperature) -> Int { @gain * outdoor + @offset }

// At every reading, the stove is just where the line puts it.
pub spec fn keeps_to(line: Line, steps: [Step]) -> Bool {
  every step in steps {
    step.stove_before == line.gain * step.outdoor_before + line.offset
      and step.stove_after == line.gain * step.outdoor_after + line.offset
  }
}

// The stove was seen steady or rising at two outdoor temperatures, a degree or more apart.
pub spec fn shows_a_slope(steps: [Step]) -> Bool {
  any cool in steps {
    any warm in steps {
      cool.rise() >= 0 and warm.rise() >= 0 and warm.outdoor_after >= cool.outdoor_after + 100
    }
  }
}

// A reading that's taken to have no fire in it.
data Rest { outdoor: Temperature, stove: Temperature }

spec fn is_on(line: Line, rest: Rest) -> Bool {
  rest.stove == line.gain * rest.outdoor + line.offset
}

spec fn is_reading(rest: Rest, steps: [Step]) -> Bool {
  any step in steps {
    step.outdoor_after == rest.outdoor and step.stove_after == rest.stove
  }
}

// Beyond this far above a line, a rest is taken to be a fire or a tail, and costs the line no more.
const largest_miss = 8 * degree

// Returns a rest for each degree outdoors: the reading at the stove's lower quartile.
fn rests_of(steps: [Step]) -> List<Rest> {
  claim every rest in result { is_reading(rest, steps) }
  claim every step in steps {
    if step.rise() >= 0 {
      any rest in result {
        rest.outdoor.floor_div(100) == step.outdoor_after.floor_div(100)
      }
    }
  }

  var by_degree = Map<Int, List<Rest>>()
  for at, step in steps {
    invariant every key, group in by_degree {
      every rest in group {
        is_reading(rest, steps) and rest.outdoor.floor_div(100) == key
      }
    }

    invariant every done in steps[..at] {
      if done.rise() >= 0 { by_degree.has(done.outdoor_after.floor_div(100)) }
    }

    // A heavy stove's tails can fill the warm hours, and would look like a steep line.
    if step.rise() < 0 { continue }
    by_degree.get_or_insert(step.outdoor_after.floor_div(degree), [])
      .push(Rest { outdoor: step.outdoor_after, stove: step.stove_after })
  }

  by_degree.values().map(group => lower_quartile(group))
}

fn lower_quartile(group: [Rest]) -> Rest {
  claim group.has(result)

  var readings = copy group
  readings.sort_by_int(reading => reading.stove)
  readings[readings.size / 4]
}

fn miss(line: Line, rest: Rest) -> Int {
  min(rest.stove - line.at(rest.outdoor), largest_miss).abs()
}

// Fires that burn through every warm afternoon can look a little like a steep line, so it has to
// fit a quarter better than a stove that just keeps pace with the air.
fn misfit(line: Line, rests: [Rest]) -> Int {
  claim result >= 0
  claim (result == 0) == every rest in rests { is_on(line, rest) }

  rests.sum(rest => miss(line, rest)) * if line.gain == 1 { 3 } else { 4 }
}

// Returns the line that fits the stove best, or none if it only ever falls.
fn best_line(steps: [Step]) -> Line? {
  claim every line: Line {
    if keeps_to(line, steps) and shows_a_slope(steps) { result == line }
  }

  rests = rests_of(steps)
  best = lines_through(rests).min_by(line => misfit(line, rests))
  prove every line: Line {
    if keeps_to(line, steps) and shows_a_slope(steps) { best == line }
  } by {
    prove every rest in rests { is_on(line, rest) }
    prove any a in rests {
      any b in rests { a.outdoor < b.outdoor }
    }
  }

  best
}

fn lines_through(rests: [Rest]) -> List<Line> {
  claim every line: Line {
    if any rest in rests { is_on(line, rest) } { result.has(line) }
  }

  var lines = List<Line>()
  for gain in 1..11 {
    invariant every line: Line {
      if line.gain < gain and any rest in rests { is_on(line, rest) } { lines.has(line) }
    }

    lines.append(rests.map(rest => Line { gain, offset: rest.stove - gain * rest.outdoor }))
  }

  lines
}

// A stove that's this far from a line isn't keeping close to it.
const largest_stray = 15 * degree

// Whether the line is the weather's doing, and not a fire's.
fn is_trusted(line: Line, steps: [Step]) -> Bool {
  minutes = steps.sum(step => step.minutes())

  // A heavy stove that's lit each morning warms along with the air, but on most evenings it stays
  // hot as the air cools.
  if 2 * times_left_behind(line, steps) * units.minutes_per_day > minutes { return false }

  // A long fire on such a stove can match the line all day, so only the night tells them apart.
  if hides_great_heat(line, steps) and not is_followed_by_night(line, steps) { return false }

  // In under a day, one fire and its tail can fill all the warm hours and pass for a steep line. So
  // a log that short has to keep close to the line throughout.
  minutes >= units.minutes_per_day
    or steps.all(step => (step.stove_after - line.at(step.outdoor_after)).abs() <= largest_stray)
}

// A stove that lags the weather doesn't get this far above its line.
const largest_lag = 25 * degree

// Counts the times that the line fell far below the stove, while the stove gained next to nothing.
fn times_left_behind(line: Line, steps: [Step]) -> Int {
  claim if keeps_to(line, steps) { result == 0 }

  var times = 0, last_near: Temperature? = none
  for at, step in steps {
    if at > 0 and step.start != steps[at - 1].end { last_near = none }
    above = step.stove_after - lifted(step.outdoor_after, line)
    if above <= largest_miss {
      last_near = step.stove_after
    } else if above >= largest_lag and last_near is some(near) {
      if step.stove_after - near < largest_miss { times += 1 }
      last_near = none
    }
  }

  times
}

// Whether the line would take the stove to be at rest when it's hotter than any sunshine.
fn hides_great_heat(line: Line, steps: [Step]) -> Bool {
  rests_of(steps).any(
    rest => rest.stove - rest.outdoor > strongest_sun
      and rest.stove - line.at(rest.outdoor) < largest_lag
  )
}

// In minutes since midnight. Kenya's days are much the same all year.
const dawn = 6 * 60
const earliest_supper = 15 * 60
const nightfall = 19 * 60

fn time_of_day(step: Step) -> Int { step.start % units.minutes_per_day }
fn is_night(step: Step) -> Bool { not (dawn <= time_of_day(step) < nightfall) }

// A log with no night in it passes, since nothing then speaks against the line.
fn is_followed_by_night(line: Line, steps: [Step]) -> Bool {
  claim if keeps_to(line, steps) { result }

  // A fire only adds heat, so it can't explain a stove that's far under its line.
  night = steps.filter(step => is_night(step))
  lowest = height_above(line, night, percentile: 5) else return true
  if lowest < -largest_stray or 4 * steps_left_hot(line, steps) > night.size { return false }

  // Supper has cooled by the small hours. A stove that lags the weather is then a little above its
  // line, which was fitted to its rises, but it was no lower in the evening as the air fell.
  small_hours = night.filter(step => time_of_day(step) < dawn)
  settled = height_above(line, small_hours, percentile: 25) else return true
  settled <= 2 * line.gain * degree and settled - lowest <= line.gain * degree
}

// Counts the night's steps that are well above the line, with no supper lit to account for it.
fn steps_left_hot(line: Line, steps: [Step]) -> Int {
  claim if keeps_to(line, steps) { result == 0 }

  var count = 0, is_lit = false
  for at, step in steps {
    is_daytime = dawn <= time_of_day(step) < earliest_supper
    is_lit = not is_daytime and (is_lit or fuel.starts_flare(steps, at))
    is_hot = step.stove_after > line.at(step.outdoor_after) + 3 * line.gain * degree
    if is_night(step) and is_hot and not is_lit { count += 1 }
  }

  count
}

// How far the stove is above the line, at this percentile of the steps.
fn height_above(line: Line, steps: [Step], percentile: Int) -> Int? {
  claim if keeps_to(line, steps) and result is some(height) { height == 0 }

  heights = steps.map(step => step.stove_after - line.at(step.outdoor_after)).sorted()
  heights.get(heights.size * percentile / 100)
}

// Returns the stove's line if it's steep, which most stoves' aren't.
pub fn learn(steps: [Step]) -> Line? {
  claim every line: Line {
    if line.gain >= 3 and keeps_to(line, steps) and shows_a_slope(steps) { result == line }
  }

  best = try best_line(steps)
  if best.gain >= least_steep and is_trusted(best, steps) { best } else { none }
}

// What the weather alone brings the stove to. It's never taken to be under the air.
fn lifted(outdoor: Temperature, line: Line) -> Temperature { max(line.at(outdoor), outdoor) }

// Raises the ambient temperature to the line, so that the later stages measure the stove from
// there.
pub fn lift(steps: [Step], line: Line) -> List<Step> {
  proved require trace.are_as_measured(steps)
  claim trace.are_raised(steps, result)
  claim if keeps_to(line, steps) {
    every step in result { step.stove_after <= step.ambient_after }
  }

  steps.map(step => Step {
    ..step,
    ambient_before: lifted(step.outdoor_before, line),
    ambient_after: lifted(step.outdoor_after, line),
  })
}
