import ./kitchen { Fire, Kitchen, steps_through, three_meals }

const margin = 25 * degree

expect loss(10, 10) == 500 and loss(10, 20) == 750 and loss(1, 30) == 1000

// The claims on tails take `loss` as given.
test "a stove that loses its `loss` in each step is halved in its half-life" {
  (minutes, steps) = (each(5, 10, 15, 30), each(1..=8))
  var excess = 1.0
  for _ in 0..steps { excess *= 1.0 - F64(loss(minutes * steps, minutes)) / 1000.0 }
  expect (excess - 0.5).abs() <= 0.0025
}

test "a clean tail gives its half-life" {
  expect learn(steps_through([20, 180, 100, 60, 40, 30]), margin) == 10
  expect learn(steps_through([20, 180, 133, 100, 77, 60, 48]), margin) == 20
}

test "one doused fire doesn't sway the learned half-life" {
  tail: List<Int> = [20, 180, 133, 100, 77, 60, 48, 40, 34, 30, 27, 25, 24, 23, 22, 21]
  expect learn(steps_through(tail + [20, 180, 21] + tail), margin) == 20
}

test "one tail's own half-life comes from its first halving, or its first half hour" {
  expect half_life_after(steps_through([20, 180, 100, 90, 85]), 0, margin) == 10
  expect half_life_after(steps_through([20, 180, 163, 147, 133, 40]), 0, margin) == 60
}

test "a tail that's cut off or doesn't fall has no half-life of its own" {
  after: List<Int> = each([], [163, 147], [163, 147, 200, 100], [180, 180, 180])
  expect half_life_after(steps_through([20, 180] + after), 0, margin) is none
}

test "nothing is learned from a stove that's never seen cooling from a fire" {
  expect learn(steps_through([20, 100, 150, 140]), margin) is none
  expect learn(Kitchen { sun: 35 }.steps(), margin) is none
  expect learn([], margin) is none
}

test "a simulated stove's half-life is learned to within a quarter" (
  half_life: kitchen.HalfLife,
  interval: kitchen.Interval,
  seed: u8,
) {
  steps = Kitchen { fires: three_meals(), half_life, interval, seed }.steps()
  expect learn(steps, margin) is some(learned) and 4 * (learned - half_life).abs() <= half_life
}

test "a long simmer isn't mistaken for slow cooling" {
  fires: List<Fire> = [
    Fire { start: 400, end: 430, power: 180 },
    Fire { start: 430, end: 600, power: 70 },
  ]

  // At 140 °C above the air, the simulated stove cools a sixth faster than it does when warm.
  expect learn(Kitchen { fires, half_life: 20 }.steps(), margin) == 17
}
