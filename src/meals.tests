fn burn(stove: Size, start: units.Minute, end: units.Minute) -> Burn {
  Burn { stove, span: Span { start, end } }
}

fn times(meals: [Meal]) -> List<(Int, Int)> {
  meals.map(meal => (Int(meal.span.start), Int(meal.span.end)))
}

test "two stoves burning together make one meal" {
  expect times(join([burn(0, 30, 90), burn(1, 10, 40)])) == [(10, 90)]
}

test "a long fire holds two short ones in one meal" {
  expect times(join([burn(0, 10, 20), burn(0, 70, 80), burn(1, 10, 100)])) == [(10, 100)]
}

test "episodes that only touch are separate meals" {
  expect times(join([burn(0, 10, 40), burn(1, 40, 90)])) == [(10, 40), (40, 90)]
}

type Small = Int where 0 <= it < 20

test "meals match a minute-by-minute model" (fires: List<(Small, Small)>) {
  burns = fires.map(((start, length)) => burn(0, start, start + 1 + length / 4))

  // A meal goes on into a minute if some fire burns in both that minute and the one before.
  var expected = List<(Int, Int)>()
  for minute in 0..30 {
    if burns.any(each => each.span.start < minute < each.span.end) {
      expected[expected.size - 1].1 = minute + 1
    } else if burns.any(each => each.span.start == minute) {
      expected.push((minute, minute + 1))
    }
  }

  expect times(join(burns)) == expected
}
