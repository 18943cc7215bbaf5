import ./hearth { Fire, Hearth, Hour, Setting }

type Heat = Int where 80 <= it <= 200
type TailHalfLife = Int where 15 <= it <= 180

test "a fire ends where its tail begins, however slow that is, and whatever the hour and logger" (
  setting: Setting,
  hour: Hour,
  heat: Heat,
  half_life: TailHalfLife,
) {
  fire = Fire { lit: 1455 + hour * 60, heat, half_life }
  found = setting.hearth([fire]).later_episodes()
  expect found.size == 1 and not found[0].is_cut_short
  expect setting.is_near(found[0].span.end, fire.lit + 60)
}

test "nor is a tail cooking if it's fast at first, and then slow" (
  setting: Setting,
  hour: Hour,
  half_life: TailHalfLife,
) {
  lit = 1455 + hour * 60
  fires: List<Fire> = [
    Fire { lit, heat: 200, half_life: 10 },
    Fire { lit: lit + 70, minutes: 0, half_life },
  ]
  found = setting.hearth(fires).later_episodes()
  expect found.size == 1 and setting.is_near(found[0].span.end, lit + 60)
}

// A slower tail, or one in the sun, may need longer than three hours to show its curve.
type CurvedHalfLife = Int where 15 <= it <= 120
type TailMinutes = Int where 180 <= it <= 360

test "a long tail isn't cooking, and leaves no note, wherever in it the readings stop" (
  setting: Setting,
  hour: Hour,
  heat: Heat,
  half_life: CurvedHalfLife,
  minutes: TailMinutes,
) {
  fire = Fire { lit: 1455 + hour * 60, heat, half_life }
  until = fire.lit + 60 + minutes
  found = Hearth { ..setting.hearth([fire]), sun: 0, until }.later_episodes()
  expect found.size == 1 and not found[0].is_cut_short
  expect setting.is_near(found[0].span.end, fire.lit + 60)
}

test "nor is it cooking wherever in it the stove is lit again" (
  setting: Setting,
  hour: Hour,
  heat: Heat,
  half_life: CurvedHalfLife,
  minutes: TailMinutes,
) {
  lit = 1455 + hour * 60
  fires: List<Fire> = [Fire { lit, heat, half_life }, Fire { lit: lit + 60 + minutes, heat }]
  found = Hearth { ..setting.hearth(fires), sun: 0 }.later_episodes()
  expect found.size == 2 and setting.is_near(found[0].span.end, lit + 60)
}

type Settling = Int where 20 <= it <= 90
type HighHeat = Int where 55 <= it <= 100
type FallMinutes = Int where 0 <= it <= 300

test "a fire that's still settling to a simmer when the readings stop keeps its note" (
  setting: Setting,
  hour: Hour,
  level: HighHeat,
  half_life: Settling,
  minutes: FallMinutes,
) {
  fire = Fire { lit: 1455 + hour * 60, heat: level + 50, half_life, level }
  until = fire.lit + 60 + minutes
  found = Hearth { ..setting.hearth([fire]), until }.later_episodes()
  expect found.size == 1 and found[0].is_cut_short
  expect setting.is_near(found[0].span.end, until)
}

test "a steep line that outruns the morning sun doesn't turn such a simmer into a tail" {
  fires = hearth.usual_fires() + [Fire { lit: 1635, heat: 105, half_life: 63, level: 55 }]
  sunny = Hearth { fires, sun: 20, noise: 0.15, interval: 1, seed: 142, until: 1928 }
  expect sunny.later_episodes().map(episode => episode.span.end) == [1928]
}

// A short or slow tail that's doused looks just like a simmer that's put out.
type DousedHalfLife = Int where 30 <= it <= 120

test "nor is it cooking if the stove is doused later on" (
  setting: Setting,
  hour: Hour,
  heat: Heat,
  half_life: DousedHalfLife,
  minutes: TailMinutes,
) {
  lit = 1455 + hour * 60
  left =
    (F64(heat) * F64(0.5).pow(F64(minutes) / F64(half_life))).to_int() else panic("it's finite")
  fires: List<Fire> = [
    Fire { lit, heat, half_life },
    Fire { lit: lit + 60 + minutes, minutes: 0, heat: left, half_life: 10 },
  ]
  found = Hearth { ..setting.hearth(fires), sun: 0 }.later_episodes()
  expect found.size == 1 and setting.is_near(found[0].span.end, lit + 60)
}

type LowHeat = Int where 55 <= it <= 100

// After less than this, the stove is still settling from the boil.
type SimmerMinutes = Int where 90 <= it <= 300

// In the morning sun, the knee between a low simmer and a slower tail can be lost in the rounding.
type KneeHalfLife = Int where 15 <= it <= 150

test "a steady simmer before a slow tail isn't taken for part of it" (
  setting: Setting,
  hour: Hour,
  level: LowHeat,
  minutes: SimmerMinutes,
  half_life: KneeHalfLife,
) {
  lit = 1455 + hour * 60
  fires: List<Fire> = [
    Fire { lit, heat: level + 30, level },
    Fire { lit: lit + 60 + minutes, minutes: 0, heat: level, half_life },
  ]
  found = setting.hearth(fires).later_episodes()
  expect found.size == 1 and setting.is_near(found[0].span.end, fires[1].lit)
}
