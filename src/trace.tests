fn readings_at(minutes: [Minute]) -> List<Reading> {
  minutes.map(at => Reading { at, temperature: 2000 })
}

fn observed(stove: [Minute], outdoor: [Minute]) -> List<(Int, Int)> {
  steps(readings_at(stove), readings_at(outdoor)).map(step => (Int(step.start), Int(step.end)))
}

test "the outdoor temperature is interpolated to the stove's times" {
  stove = [Reading { at: 15, temperature: 3000 }, Reading { at: 30, temperature: 5000 }]
  outdoor = [Reading { at: 0, temperature: 2000 }, Reading { at: 60, temperature: 1600 }]
  expect steps(stove, outdoor).map(step => (step.excess_before(), step.excess_after()))
    == [(1100, 3200)]
}

test "a fast logger is thinned to steps of five minutes" {
  expect observed([0, 1, 2, 4, 5, 6, 9, 11, 12], [0, 60]) == [(0, 5), (5, 11), (11, 12)]
}

test "the last reading before a pause is never thinned away" {
  expect observed([0, 2, 32, 34, 65], [0, 180]) == [(0, 2), (2, 32), (32, 34)]
}

test "a silence of over half an hour isn't observed" {
  expect observed([0, 30, 61, 71], [0, 180]) == [(0, 30), (61, 71)]
}

test "a stove isn't observed while the outdoor logger is dead" {
  expect observed([0, 10, 20, 30, 191, 201, 211, 221], [10, 20, 201, 211]) == [(10, 20), (201, 211)]
}

expect observed([], [0, 60]) == [] and observed([0, 10], []) == []
