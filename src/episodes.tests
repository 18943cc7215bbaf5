import ./behavior { Margin }
import ./cooling
import ./kitchen { Fire, Kitchen, steps_through, three_meals }
import ./logs
import ./units { degree }
import ./usage

const margin = 25 * degree

// Loses half of its excess in each step.
const light_stove = Behavior { margin, half_life: 10 }

fn times(episodes: [Episode]) -> List<(Int, Int)> {
  episodes.map(episode => (Int(episode.span.start), Int(episode.span.end)))
}

// This goes by the same stages as main does.
fn found_in(kitchen: Kitchen, at_margin: Margin = margin) -> List<Episode> {
  usage.studied(kitchen.stove(), kitchen.outdoor(), at_margin).episodes
}

test "cooking runs from the lighting to the start of the tail" {
  expect find(steps_through([20, 20, 80, 110, 120, 120, 70, 45, 33, 26]), light_stove) == [
    Episode { span: Span { start: 10, end: 50 }, refuelings: [], peak: 12000, is_cut_short: false },
  ]
}

test "a lighting is dated to the nearer reading" {
  expect times(find(steps_through([20, 60, 100, 120, 70]), light_stove)) == [(0, 30)]
  expect times(find(steps_through([20, 40, 90, 115, 68]), light_stove)) == [(10, 30)]
}

test "the same fall is cooking on a light stove and a tail on a heavy one" {
  steps = steps_through([20, 120, 110, 101, 93, 86])
  expect times(find(steps, light_stove)) == [(0, 50)]
  expect times(find(steps, Behavior { margin, half_life: 66 })) == [(0, 10)]
}

test "a stove that's usually doused isn't cooking while it's left to cool" {
  doused: List<Int> = [20, 120, 120, 120, 60, 36, 26, 22]
  left: List<Int> = [20, 120, 120, 120, 107, 96, 86, 77, 70, 63, 58, 53, 49, 45, 42, 39, 36, 34, 32]
  steps = steps_through(doused + doused + left)
  learned = Behavior(steps, margin, cooling.learn(steps, margin), line: none)
  expect times(find(steps, learned)) == [(0, 30), (80, 110), (160, 190)]
}

test "a steady fire isn't a tail, however slowly the stove falls after it" {
  low = each(46..=48)
  steps = steps_through([20, low, low, low, low, 45, 45, 45, 45])
  expect times(find(steps, light_stove)) == [(0, 40)]
}

test "fuel within twenty minutes is a refueling, and after that a new lighting" {
  refueled = find(steps_through([20, 100, 60, 40, 100, 60, 40, 30]), light_stove)
  expect times(refueled) == [(0, 40)] and refueled[0].refuelings == [30]
  relit = find(steps_through([20, 100, 60, 40, 30, 100, 60, 40, 30]), light_stove)
  expect times(relit) == [(0, 10), (40, 50)] and relit[0].refuelings == []
}

test "a flicker isn't a refueling" {
  expect find(steps_through([20, 100, 98, 102, 100]), light_stove)[0].refuelings == []
}

test "a fire has to reach the margin" {
  expect times(find(steps_through([20, 44, 44, 32]), light_stove)) == []
  expect times(find(steps_through([20, 45, 45, 32]), light_stove)) == [(0, 10)]
  expect times(find(steps_through([20, 46, 46, 33]), light_stove)) == [(0, 20)]
}

test "an episode stops where the readings do" {
  var steps = steps_through([20, 100, 120, 120, 120, 120, 70, 45, 33])
  _ = steps.remove(2)
  episodes = find(steps, light_stove)
  expect times(episodes) == [(0, 20)] and episodes[0].is_cut_short
}

test "a doused fire isn't kept going by the air warming after the rain" {
  stove = [20, 120, 21, 24, 27, 30, 33, 33, 33]
  outdoor = [20, 20, 20, 23, 26, 29, 32, 32, 32]
  steps = trace.steps(kitchen.readings_through(stove), kitchen.readings_through(outdoor))
  expect times(find(steps, Behavior { margin, half_life: 90 })) == [(0, 10)]
}

test "a fire that's turned down to a simmer is still cooking" {
  fires: List<Fire> = [
    Fire { start: 400, end: 440, power: 240 },
    Fire { start: 440, end: 600, power: 70 },
  ]
  expect times(found_in(Kitchen { fires })) == [(400, 600)]
}

test "a simmer at under twice the margin is still cooking after a hard boil" {
  (boil, simmer, half_life, interval) = each((240, 45, 30, 10), (247, 50, 10, 1))
  fires: List<Fire> = [
    Fire { start: 400, end: 440, power: boil },
    Fire { start: 440, end: 620, power: simmer },
  ]
  expect times(found_in(Kitchen { fires, half_life, interval })) == [(400, 620)]
}

type Boil = Int where 120 <= it <= 300

// Nearer the margin than this, the logger's rounding blurs the end of a heavy stove's simmer.
type Simmer = Int where 55 <= it <= 120

test "a fire lasts to the end of its simmer, however far it's turned down" (
  boil: Boil,
  simmer: Simmer,
  half_life: kitchen.HalfLife,
  interval: kitchen.Interval,
  seed: u8,
) {
  fires: List<Fire> = [
    Fire { start: 400, end: 440, power: boil },
    Fire { start: 440, end: 760, power: simmer },
  ]
  episodes = found_in(Kitchen { fires, half_life, interval, seed })
  expect episodes.size == 1
  expect (episodes[0].span.end - 760).abs() <= Int(5).round_up(interval) + 3
}

test "a simulated refueling is found" {
  fires: List<Fire> = [Fire { start: 400, end: 450 }, Fire { start: 465, end: 500 }]
  expect found_in(Kitchen { fires, interval: 5 }).map(episode => episode.refuelings) == [[465]]
}

// The simulated logger lags by three minutes, and no step is shorter than five.
test "simulated fires are found to within a reading and the logger's lag" (
  half_life: kitchen.HalfLife,
  interval: kitchen.Interval,
  seed: u8,
) {
  fires = three_meals()
  episodes = found_in(Kitchen { fires, half_life, interval, seed })
  expect episodes.size == fires.size
  step = Int(5).round_up(interval)
  for at, fire in fires {
    expect (episodes[at].span.start - fire.start).abs() <= step + 3
    expect (episodes[at].span.end - fire.end).abs() <= step + 3
    expect episodes[at].refuelings == []
  }
}

type Glow = Int where 0 <= it <= 300

test "no tail is cooking, however differently the stove cools from fire to fire or as it goes" (
  doused: [Bool; 9],
  glow: Glow,
  half_life: kitchen.HalfLife,
  interval: kitchen.Interval,
  seed: u8,
) {
  var fires = three_meals()
  for at, is_doused in doused { fires[at] = Fire { ..fires[at], power: 180, is_doused } }
  episodes = found_in(Kitchen { fires, glow, half_life, interval, seed })
  expect episodes.size == fires.size
  for at, fire in fires {
    expect (episodes[at].span.end - fire.end).abs() <= Int(5).round_up(interval) + 3
  }
}

test "the slow tails of a stove that's usually doused aren't learned as sunshine" {
  var fires = three_meals()
  for at, is_doused in [true, false, false, true, false, true, true, false, true] {
    fires[at] = Fire { ..fires[at], power: 180, is_doused }
  }

  expect found_in(Kitchen { fires, half_life: 84, interval: 5, seed: 243 }).size == fires.size
}

type Sun = Int where 0 <= it <= 40

test "an idle stove in the sun is never cooking" (
  sun: Sun,
  half_life: kitchen.HalfLife,
  interval: kitchen.Interval,
  seed: u8,
) {
  expect found_in(Kitchen { sun, half_life, interval, seed }) == []
}

test "sunshine doesn't keep a lunch going after its fire is out" (
  sun: Sun,
  half_life: kitchen.HalfLife,
  interval: kitchen.Interval,
  seed: u8,
) {
  fires: List<Fire> = [Fire { start: 1440 + 690, end: 1440 + 780 }]
  episodes = found_in(Kitchen { fires, sun, half_life, interval, seed })
  expect episodes.size == 1
  expect (episodes[0].span.end - fires[0].end).abs() <= Int(5).round_up(interval) + 3
}

// An hourly outdoor log can't show when this sun comes out, so the margin has to cover it, with the
// 3 °C that the air gains just then and a degree of noise.
test "sun between clouds is never cooking, under a margin that covers it" (
  sun: Sun,
  half_life: kitchen.HalfLife,
  interval: kitchen.Interval,
  seed: u8,
) {
  idle = Kitchen { sun, half_life, interval, seed, sky: :broken, outdoor_interval: 60 }
  expect found_in(idle, max(margin, (sun + 4) * degree)) == []
}

type MildSun = Int where 0 <= it <= 21

test "sun between clouds neither hides a fire nor adds one in its tail" (
  sun: MildSun,
  half_life: kitchen.HalfLife,
  interval: kitchen.Interval,
  seed: u8,
) {
  // At the usual power, breakfast barely takes the heaviest stove to the margin.
  fires = three_meals().map(fire => Fire { ..fire, power: 150 })
  episodes =
    found_in(Kitchen { fires, sun, half_life, interval, seed, sky: :broken, outdoor_interval: 60 })
  expect episodes.size == fires.size
  step = Int(5).round_up(interval)
  for at, fire in fires {
    expect (episodes[at].span.start - fire.start).abs() <= step + 3
    expect (episodes[at].span.end - fire.end).abs() <= step + 3
  }
}

test "an idle stove that reads four times the outdoor swing under broken cloud isn't cooking" {
  expect found_in(Kitchen { gain: 4.0, sky: :broken, outdoor_interval: 60 }) == []
}

// In tenths. At six times, the swings that fall between hourly readings come near the margin.
type Gain = Int where 10 <= it <= 60

test "an idle stove that swings further than the air is never cooking" (
  tenths: Gain,
  interval: kitchen.Interval,
  sky: kitchen.Sky,
  seed: u8,
) {
  gain = F64(tenths) / 10.0
  expect found_in(Kitchen { gain, half_life: 10, interval, sky, seed, outdoor_interval: 60 }) == []
}

// A heavier stove that cooks three meals is never at rest by day, so its line can't be seen.
type LightHalfLife = Int where 10 <= it <= 40

test "the fires on a stove that swings four times as far as the air are found, and no others" (
  half_life: LightHalfLife,
  interval: kitchen.Interval,
  seed: u8,
) {
  fires = three_meals(7).map(fire => Fire { ..fire, power: 180 })
  swinging = Kitchen { fires, half_life, interval, seed, gain: 4.0, sky: :broken, days: 7 }
  step = Int(5).round_up(interval)

  // A break in the cloud that falls between outdoor readings can pass for the start or end of a
  // fire that's beside it, and the longest is 45 minutes.
  for (outdoor_interval, unseen) in [(5, 0), (60, 45)] {
    episodes = found_in(Kitchen { ..swinging, outdoor_interval })
    expect episodes.size == fires.size
    for at, fire in fires {
      expect -step - 3 <= fire.start - episodes[at].span.start <= step + 3 + unseen
      expect -step - 3 <= episodes[at].span.end - fire.end <= step + 3 + unseen
    }
  }
}

// In tenths. From five times the swing, an idle stove gets over 50 °C above the air.
type SteepGain = Int where 50 <= it <= 100
type Suppers = Int where 0 <= it <= 3
type SupperHour = Int where 17 <= it <= 22

test "a stove that follows the air to any heat is only cooking on the nights when it's lit" (
  tenths: SteepGain,
  suppers: Suppers,
  hour: SupperHour,
  half_life: LightHalfLife,
  interval: kitchen.Interval,
  seed: u8,
) {
  fires = List.filled_by(suppers, day => {
    start = day * 1440 + hour * 60
    Fire { start, end: start + 90, power: 180 }
  })

  episodes = found_in(Kitchen { fires, gain: F64(tenths) / 10.0, half_life, interval, seed })
  expect episodes.size == fires.size
  for at, fire in fires {
    expect (episodes[at].span.start - fire.start).abs() <= Int(5).round_up(interval) + 3
  }
}

test "a stove with a steep line isn't charged for its sunshine twice" {
  fires = three_meals().map(fire => Fire { ..fire, power: 150 })
  sunny = Kitchen { fires, sun: 20, sky: :broken, outdoor_interval: 60 }
  expect found_in(Kitchen { ..sunny, half_life: 88, interval: 7, seed: 12 }).size == fires.size
}

test "a heavy stove in the shade loses no fire to the slope of its tails" {
  heavy = Kitchen { fires: three_meals(), half_life: 88, interval: 6, sky: :broken, seed: 144 }
  expect found_in(heavy).size == heavy.fires.size
}

test "a low fire at the same hours every day isn't learned as sunshine" {
  fires = three_meals(7).map(fire => Fire { ..fire, power: 42 })
  expect found_in(Kitchen { fires, half_life: 15, days: 7 }).size == fires.size
}

test "a fire that burns all day, hotter than any sun, isn't learned as sunshine" {
  fires = [0, 1, 2].map(day => Fire { start: day * 1440 + 540, end: day * 1440 + 1320, power: 65 })
  expect found_in(Kitchen { fires, half_life: 49, interval: 1, seed: 16 }).size == fires.size
}

test "noise on top of a steep morning sun isn't a lighting" {
  expect found_in(Kitchen { sun: 39, half_life: 10, interval: 7, seed: 23 }) == []
  fires: List<Fire> = [Fire { start: 1440 + 690, end: 1440 + 780 }]
  expect found_in(Kitchen { fires, sun: 32, half_life: 33, interval: 6, seed: 162 }).size == 1
}

test "one noisy reading in a heavy stove's tail doesn't revive the fire" {
  fires = three_meals()
  episodes = found_in(Kitchen { fires, half_life: 85, interval: 1, seed: 129 })
  for at, fire in fires { expect episodes[at].span.end <= fire.end + 8 }
}

test "the logger's rounding doesn't stretch a heavy stove's fire into its tail" {
  fires: List<Fire> = [Fire { start: 1440 + 690, end: 1440 + 780 }]
  expect found_in(Kitchen { fires, half_life: 89, interval: 5, seed: 42 })[0].span.end
    <= fires[0].end + 8
}

// In 20 °C air, the stove gains `pace` every ten minutes until it's `height` above the air.
data Climb { start: Int = 360, pace: Int, height: Int, half_life: Int = 180, interval: Int = 5 }

fn Climb.end(self) -> Int { @start + (10 * @height).ceil_div(@pace) }

fn Climb.readings(self) -> List<logs.Reading> {
  List.filled_by(1440 / @interval + 1, at => {
    minute = at * @interval
    gained = min(max(minute - @start, 0) * @pace / 10, @height)
    kept = F64(0.5).pow(F64(max(minute - @end(), 0)) / F64(@half_life))
    excess = (F64(gained) * kept).to_int() else panic("it's finite")
    logs.Reading { at: minute, temperature: 20 * degree + excess }
  })
}

fn study_in_still_air(readings: [logs.Reading], at_margin: Margin = margin) -> usage.StoveUse {
  usage.studied(readings, kitchen.readings_through(List.filled(145, 20)), at_margin)
}

type ClimbStart = Int where 300 <= it <= 400
type SlowPace = Int where 2 * degree <= it <= 4 * degree
type GreatHeight = Int where 60 * degree <= it <= 100 * degree
type AnyHalfLife = Int where 10 <= it <= 240

test "a slow climb to great heat is one fire, however often it's logged and however it cools" (
  start: ClimbStart,
  pace: SlowPace,
  height: GreatHeight,
  half_life: AnyHalfLife,
  interval: kitchen.Interval,
) {
  climb = Climb { start, pace, height, half_life, interval }
  episodes = study_in_still_air(climb.readings()).episodes
  expect episodes.size == 1
  step = Int(5).round_up(interval)
  expect (episodes[0].span.start - start).abs() <= step
  expect (episodes[0].span.end - climb.end()).abs() <= step
}

test "a slow climb isn't a lighting if it stops at 50 °C, or gains under 2 °C in ten minutes" {
  (pace, height) = each((260, 50 * degree), (190, 70 * degree))
  expect study_in_still_air(Climb { pace, height }.readings()).episodes == []
}

test "a slow climb still has to clear the margin" {
  readings = Climb { pace: 260, height: 65 * degree }.readings()
  expect times(study_in_still_air(readings, 60 * degree).episodes) == [(360, 610)]
  expect study_in_still_air(readings, 66 * degree).episodes == []
}

test "a fire doesn't date from the sunshine that was warming its stove" {
  var readings = Climb { pace: 260, height: 40 * degree }.readings()
  for edit reading in readings {
    if reading.at > 480 {
      reading.temperature += if reading.at <= 520 { (reading.at - 480) * 2 * degree } else { 0 }
    }
  }

  expect times(study_in_still_air(readings).episodes) == [(480, 520)]
}

test "a slow fire shows how its stove cools, and is seen by a logger that wakes during it" {
  readings = Climb { pace: 260, height: 70 * degree }.readings()
  expect study_in_still_air(readings).half_life == 180
  woken = study_in_still_air(readings.filter(reading => reading.at >= 500))
  expect times(woken.episodes) == [(500, 630)] and woken.diary.observed_on(0) == 940
}

// After the three doused meals of the first day, the stove boils for an hour, burns at `power` for
// `minutes`, and boils again. This returns the times of the second day's episodes.
fn around_a_pause(kitchen: Kitchen, from: Int, minutes: Int, power: Int) -> List<(Int, Int)> {
  fires = three_meals(1).map(fire => Fire { ..fire, power: 180, is_doused: true }) + [
    Fire { start: from - 60, end: from, power: 240 },
    Fire { start: from, end: from + minutes, power },
    Fire { start: from + minutes, end: from + minutes + 60, power: 240, is_doused: true },
  ]
  times(found_in(Kitchen { ..kitchen, fires, days: 2 })).filter(((start, _)) => start >= 1440)
}

type PauseStart = Int where 1800 <= it <= 2600

// A shorter fall on a heavier stove curves too little to be told from the start of a simmer.
type LongPause = Int where 70 <= it <= 180
type MiddlingHalfLife = Int where 10 <= it <= 50

test "a fire ends where its tail begins, whenever in the tail the stove is lit again" (
  from: PauseStart,
  minutes: LongPause,
  half_life: MiddlingHalfLife,
  interval: kitchen.Interval,
  seed: u8,
) {
  found = around_a_pause(Kitchen { half_life, interval, seed }, from, minutes, power: 0)
  expect found.size == 2
  step = Int(5).round_up(interval)
  expect (found[0].1 - from).abs() <= step + 3
  expect (found[1].0 - (from + minutes)).abs() <= step + 3
}

type Pause = Int where 10 <= it <= 180

test "a simmer between two boils is cooking, however long it takes to level off" (
  from: PauseStart,
  minutes: Pause,
  simmer: Simmer,
  half_life: kitchen.HalfLife,
  interval: kitchen.Interval,
  seed: u8,
) {
  expect around_a_pause(Kitchen { half_life, interval, seed }, from, minutes, simmer).size == 1
}

test "noise in a heavy stove's slow fall to a simmer doesn't make it a tail" {
  expect around_a_pause(Kitchen { half_life: 74, interval: 9, seed: 69 }, 2004, 48, 55).size == 1
}

test "a slow fall before a lighting is a tail from 40 minutes on" {
  expect times(find(steps_through([20, 120, 107, 96, 86, 130, 60]), light_stove)) == [(0, 50)]
  expect times(find(steps_through([20, 120, 107, 96, 86, 77, 130, 60]), light_stove))
    == [(0, 10), (50, 60)]
}

test "a slow tail ends its fire at whichever reading the stove is lit again" {
  relit = 50 + 5 * each(0..30)
  readings = List.filled_by(60, at => {
    minute = at * 5
    tail = (10000.0 * F64(0.5).pow(F64(minute - 10) / 40.0)).to_int() else panic("it's finite")
    excess = if minute == 0 { 0 } else if minute < 10 or minute > relit { 10000 } else { tail }
    logs.Reading { at: minute, temperature: 20 * degree + excess }
  })

  steps = trace.steps(readings, kitchen.readings_through(List.filled(31, 20)))
  expect times(find(steps, light_stove)) == [(0, 10), (relit, 295)]
}

// After two days of ordinary meals, this returns when each episode of the boil and its simmer ends.
fn ends_of_a_simmer(kitchen: Kitchen, boil: Int, simmer: Int) -> List<Int> {
  fires = three_meals(2)
    + [Fire { start: 3400, end: 3490, power: boil }, Fire { start: 3490, end: 3730, power: simmer }]
  times(found_in(Kitchen { ..kitchen, fires })).map(((_, end)) => end).filter(end => end > 3400)
}

test "a heavy stove that's still settling after four hours has leveled off" {
  expect ends_of_a_simmer(Kitchen { half_life: 77, interval: 4 }, 468, 70) == [3728]
  expect ends_of_a_simmer(Kitchen { half_life: 75, interval: 2, seed: 20 }, 460, 70) == [3732]
}

type HardBoil = Int where 250 <= it <= 500

// That's from 63 °C above the air, since the simulated stove loses more when it's hot.
type HighSimmer = Int where 70 <= it <= 120

test "a long simmer is cooking after a boil that's far hotter than the stove's other fires" (
  boil: HardBoil,
  simmer: HighSimmer,
  half_life: kitchen.HalfLife,
  interval: kitchen.Interval,
  seed: u8,
) {
  ends = ends_of_a_simmer(Kitchen { half_life, interval, seed }, boil, simmer)

  // Rounding and the logger's lag can put a knee ten minutes out.
  expect ends.size == 1 and (ends[0] - 3730).abs() <= Int(5).round_up(interval) + 10
}
