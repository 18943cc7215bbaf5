import ./units { degree }

// The readings are minutes and tenths of a degree, and the air is at 20 °C for three days.
fn hot_days_in(readings: [(Int, Int)]) -> List<Day> {
  outdoor = List.filled_by(25, at => Reading { at: at * 180, temperature: 20 * degree })
  find(readings.map(((at, tenths)) => Reading { at, temperature: tenths * 10 }), outdoor)
}

test "a stove has to get more than 50 °C above the air" {
  expect hot_days_in([(0, 200), (10, 700), (20, 600)]) == []
  expect hot_days_in([(0, 200), (10, 701), (20, 600)]) == [0]
}

test "a rise counts however slow or brief it is" {
  expect hot_days_in(List.filled_by(600, at => (at, 200 + at))) == [0]
  expect hot_days_in([(0, 200), (1, 400), (2, 800), (3, 800), (4, 400), (5, 200)]) == [0]
}

test "a tail that wavers by the logger's rounding hasn't risen" {
  expect hot_days_in([(1430, 1000), (1440, 950), (1441, 955), (1450, 900)]) == []
  expect hot_days_in([(1430, 1000), (1440, 950), (1441, 960), (1450, 900)]) == [1]
}

test "a rise that ends at midnight is the day before's, and one across it is the next day's" {
  expect hot_days_in([(1430, 200), (1440, 900), (1450, 800)]) == [0]
  expect hot_days_in([(1435, 200), (1445, 900), (1455, 800)]) == [1]
}

expect hot_days_in([]) == [] and hot_days_in([(0, 900)]) == []
