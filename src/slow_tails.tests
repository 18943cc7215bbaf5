import ./hearth { Hearth, Hour, Setting, Spell }

type Heat = Int where 80 <= it <= 200
type TailHalfLife = Int where 15 <= it <= 180

test "a fire ends where its tail begins, however slow that is, and whatever the hour and logger" (
  setting: Setting,
  hour: Hour,
  heat: Heat,
  half_life: TailHalfLife,
) {
  spell = Spell { lit: 1455 + hour * 60, heat, half_life }
  found = setting.hearth([spell]).later_episodes()
  expect found.size == 1 and not found[0].is_cut_short
  expect setting.is_near(found[0].span.end, spell.lit + 60)
}

test "a tail that's fast at first, and then slow, isn't cooking" (
  setting: Setting,
  hour: Hour,
  half_life: TailHalfLife,
) {
  lit = 1455 + hour * 60
  spells: List<Spell> = [
    Spell { lit, heat: 200, half_life: 10 },
    Spell { lit: lit + 70, minutes: 0, half_life },
  ]
  found = setting.hearth(spells).later_episodes()
  expect found.size == 1 and setting.is_near(found[0].span.end, lit + 60)
}

// A slower tail, or one in the sun, may need longer than three hours to show its curve.
type CurvedHalfLife = Int where 15 <= it <= 120
type TailMinutes = Int where 180 <= it <= 360

test "a long tail isn't cooking, and leaves no note, wherever in it the readings stop" (
  setting: Setting,
  hour: Hour,
  heat: Heat,
  half_life: CurvedHalfLife,
  minutes: TailMinutes,
) {
  spell = Spell { lit: 1455 + hour * 60, heat, half_life }
  until = spell.lit + 60 + minutes
  found = Hearth { ..setting.hearth([spell]), sun: 0, until }.later_episodes()
  expect found.size == 1 and not found[0].is_cut_short
  expect setting.is_near(found[0].span.end, spell.lit + 60)
}

test "a long tail isn't cooking, wherever in it the stove is lit again" (
  setting: Setting,
  hour: Hour,
  heat: Heat,
  half_life: CurvedHalfLife,
  minutes: TailMinutes,
) {
  lit = 1455 + hour * 60
  spells: List<Spell> = [Spell { lit, heat, half_life }, Spell { lit: lit + 60 + minutes, heat }]
  found = Hearth { ..setting.hearth(spells), sun: 0 }.later_episodes()
  expect found.size == 2 and setting.is_near(found[0].span.end, lit + 60)
}

type Settling = Int where 20 <= it <= 90
type HighHeat = Int where 55 <= it <= 100
type FallMinutes = Int where 0 <= it <= 300

test "a fire that's still settling to a simmer when the readings stop keeps its note" (
  setting: Setting,
  hour: Hour,
  level: HighHeat,
  half_life: Settling,
  minutes: FallMinutes,
) {
  spell = Spell { lit: 1455 + hour * 60, heat: level + 50, half_life, level }
  until = spell.lit + 60 + minutes
  found = Hearth { ..setting.hearth([spell]), until }.later_episodes()
  expect found.size == 1 and found[0].is_cut_short
  expect setting.is_near(found[0].span.end, until)
}

test "a steep line that outruns the morning sun doesn't make a settling simmer a tail" {
  spells = hearth.doused_meals() + [Spell { lit: 1635, heat: 105, half_life: 63, level: 55 }]
  sunny = Hearth { spells, sun: 20, noise: 0.15, interval: 1, seed: 142, until: 1928 }
  expect sunny.later_episodes().map(episode => episode.span.end) == [1928]
}

// A short or slow tail that's doused looks just like a simmer that's put out.
type DousedHalfLife = Int where 30 <= it <= 120

test "a long tail isn't cooking if the stove is doused later on" (
  setting: Setting,
  hour: Hour,
  heat: Heat,
  half_life: DousedHalfLife,
  minutes: TailMinutes,
) {
  lit = 1455 + hour * 60
  left =
    (F64(heat) * F64(0.5).pow(F64(minutes) / F64(half_life))).to_int() else panic("it's finite")
  spells: List<Spell> = [
    Spell { lit, heat, half_life },
    Spell { lit: lit + 60 + minutes, minutes: 0, heat: left, half_life: 10 },
  ]
  found = Hearth { ..setting.hearth(spells), sun: 0 }.later_episodes()
  expect found.size == 1 and setting.is_near(found[0].span.end, lit + 60)
}

type LowHeat = Int where 55 <= it <= 100

// After less than this, the stove is still settling from the boil.
type SimmerMinutes = Int where 90 <= it <= 300

// In the morning sun, the knee between a low simmer and a slower tail can be lost in the rounding.
type KneeHalfLife = Int where 15 <= it <= 150

test "a steady simmer before a slow tail isn't taken for part of it" (
  setting: Setting,
  hour: Hour,
  level: LowHeat,
  minutes: SimmerMinutes,
  half_life: KneeHalfLife,
) {
  lit = 1455 + hour * 60
  spells: List<Spell> = [
    Spell { lit, heat: level + 30, level },
    Spell { lit: lit + 60 + minutes, minutes: 0, heat: level, half_life },
  ]
  found = setting.hearth(spells).later_episodes()
  expect found.size == 1 and setting.is_near(found[0].span.end, spells[1].lit)
}
