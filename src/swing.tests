import ./kitchen { Fire, Kitchen, three_meals }
import ./logs

test "a stove's gain is learned through broken cloud" {
  gain = each(1..=6)
  steps = Kitchen { gain: F64(gain), sky: :broken, outdoor_interval: 60 }.steps()
  expect best_line(steps)?.gain == gain
  expect (learn(steps) is not none) == (gain >= 3)
}

test "a stove in the shade has no steep line, however it's used" (
  half_life: kitchen.HalfLife,
  interval: kitchen.Interval,
  sky: kitchen.Sky,
  seed: u8,
) {
  all_day = [0, 1, 2].map(day => Fire { start: day * 1440 + 480, end: day * 1440 + 1050 })
  for fires in [List<Fire>(), three_meals(), all_day] {
    expect learn(Kitchen { fires, half_life, interval, sky, seed }.steps()) is none
  }
}

// These whole degrees, at half-hour intervals from 06:00, and the night's reading at other times.
fn day_through(celsius: [Int]) -> List<logs.Reading> {
  List.filled_by(49, at => logs.Reading {
    at: at * 30,
    temperature: (celsius.get(at - 12) else 14) * degree,
  })
}

test "a stove that warms with the morning has no line if it stays hot as the evening cools" {
  morning = List.filled_by(15, at => 14 + at)
  air = day_through(morning + morning.reversed())
  warming = morning.map(outdoor => 14 + 6 * (outdoor - 14))
  expect learn(trace.steps(day_through(warming + warming.reversed()), air))?.gain == 6
  expect learn(trace.steps(day_through(warming + List.filled(15, 98) + [56, 35, 24]), air)) is none
}

// The stove swings eight times as far as the air, and reads this much more between these hours.
fn line_with(degrees: Int, from: Int, to: Int) -> Line? {
  swinging = Kitchen { gain: 8.0 }
  readings = swinging.stove().map(reading => {
    is_moved = from * 60 <= reading.at % 1440 < to * 60
    logs.Reading {
      ..reading,
      temperature: reading.temperature + if is_moved { degrees * degree } else { 0 },
    }
  })

  learn(trace.steps(readings, swinging.outdoor()))
}

test "a line that reaches great heat has to be followed through the night, except for a supper" {
  expect line_with(0, 0, 0)?.gain == 8
  expect line_with(100, 19, 23)?.gain == 8
  expect line_with(-12, 19, 21) is none
}

test "sunshine that's gone by night has a line only up to 50 °C" {
  expect learn(Kitchen { sun: 45, half_life: 10 }.steps()) is not none
  expect learn(Kitchen { sun: 70, half_life: 10 }.steps()) is none
}

test "a short log's lunch isn't taken for a steep line" {
  steps = Kitchen { fires: three_meals(), interval: 6 }.steps()
  midday = steps.filter(step => 660 <= step.start < 840)
  expect best_line(midday) is some(line) and line.gain >= least_steep
  expect learn(midday) is none
}

test "a short log that keeps to a steep line has it" {
  morning = Kitchen { gain: 4.0 }.steps().filter(step => 360 <= step.start < 840)
  expect learn(morning)?.gain == 4
}

fn step_at(minute: Int, outdoor: Temperature, stove: Temperature) -> Step {
  Step {
    start: minute,
    end: minute + 10,
    stove_before: stove,
    stove_after: stove,
    outdoor_before: outdoor,
    outdoor_after: outdoor,
    ambient_before: outdoor,
    ambient_after: outdoor,
  }
}

test "a line is never under the air" {
  steep = List.filled_by(30, at => step_at(10 * at, (20 + at) * degree, (10 + 4 * at) * degree))
  line = Line { gain: 4, offset: -70 * degree }
  expect learn(steep) == line
  lifted_to = lift(steep, line).map(step => Int(step.ambient_after) / degree)
  expect lifted_to[..6] == [20, 21, 22, 23, 26, 30]
}

test "the steepest line from the hottest reading is still a temperature" {
  (stove, outdoor) = (logs.Sensor.stove, logs.Sensor.outdoor)
  line = Line { gain: 10, offset: stove.highest - 10 * outdoor.lowest }
  expect lifted(outdoor.highest, line) == 2300 * degree
}

expect learn([]) is none
