import ./hearth { Fire, Hearth, Hour, Setting }

type Heat = Int where 80 <= it <= 200
type TailHalfLife = Int where 15 <= it <= 180

test "a fire ends where its tail begins, however slow that is, and whatever the hour and logger" (
  setting: Setting,
  hour: Hour,
  heat: Heat,
  half_life: TailHalfLife,
) {
  fire = Fire { lit: 1455 + hour * 60, heat, half_life }
  found = setting.hearth([fire]).later_episodes()
  expect found.size == 1 and not found[0].is_cut_short
  expect setting.is_near(found[0].span.end, fire.lit + 60)
}

test "nor is a tail cooking if it's fast at first, and then slow" (
  setting: Setting,
  hour: Hour,
  half_life: TailHalfLife,
) {
  lit = 1455 + hour * 60
  fires: List<Fire> = [
    Fire { lit, heat: 200, half_life: 10 },
    Fire { lit: lit + 70, minutes: 0, half_life },
  ]
  found = setting.hearth(fires).later_episodes()
  expect found.size == 1 and setting.is_near(found[0].span.end, lit + 60)
}
