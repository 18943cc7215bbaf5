import ./hearth { Hearth, Hour, Setting, Spell }

type Boil = Int where 120 <= it <= 400
type Level = Int where 55 <= it <= 110
type Quickness = Int where 1 <= it <= 20
type SimmerMinutes = Int where 180 <= it <= 360
type UsualHalfLife = Int where 15 <= it <= 90

// The stove is turned down far faster than it usually cools, and `next` follows the simmer.
data Pot { hour: Hour, boil: Boil, level: Level, quickness: Quickness, usual: UsualHalfLife }

fn Pot.lit(self) -> Int { 1755 + @hour * 45 }

fn Pot.on(self, setting: Setting, next: Spell) -> Hearth {
  spell = Spell { lit: @lit(), heat: @boil, half_life: @quickness, level: @level }
  usual = hearth.doused_meals().map(each => Spell { ..each, half_life: @usual })

  // More sun can give the stove a steep line, whose whole-number slope may hide a low level.
  Hearth { ..setting.hearth([]), spells: usual + [spell, next], sun: min(setting.sun, 15) }
}

test "a stove that levels off at 55 °C or more and then falls faster was only turned down" (
  setting: Setting,
  pot: Pot,
  minutes: SimmerMinutes,
) {
  out = Spell { lit: pot.lit() + 60 + minutes, minutes: 0, heat: pot.level, half_life: pot.usual }
  found = pot.on(setting, out).later_episodes()
  expect found.size == 1 and setting.is_near(found[0].span.end, out.lit)
}

test "a stove that levels off at 55 °C or more and is refueled was only turned down" (
  setting: Setting,
  pot: Pot,
  minutes: SimmerMinutes,
) {
  boil = Spell { lit: pot.lit() + 60 + minutes, heat: pot.boil + 30, half_life: pot.usual }
  found = pot.on(setting, boil).later_episodes()
  expect found.size == 1 and setting.is_near(found[0].span.end, boil.lit + 60)
  expect not found[0].refuelings.is_empty()
}

type TailHalfLife = Int where 30 <= it <= 120
type TailMinutes = Int where 30 <= it <= 180

test "a hot stove that falls fast and then slowly, but never levels off, isn't simmering" (
  setting: Setting,
  hour: Hour,
  half_life: TailHalfLife,
  minutes: TailMinutes,
) {
  lit = 1755 + hour * 45
  spells = hearth.doused_meals().map(each => Spell { ..each, half_life: 90 }) + [
    Spell { lit, heat: 400, half_life: 20 },
    Spell { lit: lit + 100, minutes: 0, half_life },
    Spell { lit: lit + 100 + minutes, heat: 200 },
  ]
  found = Hearth { ..setting.hearth([]), spells }.later_episodes()
  expect found.size == 2 and setting.is_near(found[0].span.end, lit + 60)
}

test "a level under 55 °C, or one that the readings stop in, isn't cooking" {
  (level, until) = each((52, 2 * 1440), (80, 2400))
  usual = hearth.doused_meals().map(each => Spell { ..each, half_life: 60 })
  spells = usual + [
    Spell { lit: 2160, heat: 300, half_life: 20, level },
    Spell { lit: 2460, minutes: 0, heat: level },
  ]
  expect Hearth { spells, until }.later_episodes().map(episode => episode.span.minutes()) == [60]
}

test "a fire may be turned down more than once" {
  usual = hearth.doused_meals().map(each => Spell { ..each, half_life: 60 })
  spells = usual + [
    Spell { lit: 2160, heat: 400, half_life: 15, level: 160 },
    Spell { lit: 2340, minutes: 0, heat: 160, half_life: 15, level: 60 },
    Spell { lit: 2460, minutes: 0, heat: 60 },
  ]
  expect Hearth { spells }.later_episodes().map(episode => episode.span.minutes()) == [300]
}

test "a level of just 55 °C is found although rounding blurs its last readings" {
  pot = Pot { hour: 12, boil: 207, level: 55, quickness: 19, usual: 88 }
  setting = Setting { rounding: :wholes, is_noisy: false, sun: 0, interval: 11, seed: 0 }
  out = Spell { lit: 2535, minutes: 0, heat: 55, half_life: 88 }
  expect pot.on(setting, out).later_episodes().map(episode => episode.span.end) == [2530]
}

test "a level is found although the fire goes out between two readings" {
  pot = Pot { hour: 5, boil: 347, level: 55, quickness: 20, usual: 24 }
  setting = Setting { rounding: :halves, is_noisy: false, sun: 2, interval: 11, seed: 0 }
  out = Spell { lit: 2220, minutes: 0, heat: 55, half_life: 24 }
  expect pot.on(setting, out).later_episodes().map(episode => episode.span.end) == [2222]
}

test "a heavy stove's simmer isn't cut short as the evening sun fades" {
  pot = Pot { hour: 11, boil: 120, level: 55, quickness: 1, usual: 89 }
  setting = Setting { rounding: :halves, is_noisy: true, sun: 11, interval: 1, seed: 11 }
  out = Spell { lit: 2491, minutes: 0, heat: 55, half_life: 89 }
  expect pot.on(setting, out).later_episodes().map(episode => episode.span.end) == [2490]
}
