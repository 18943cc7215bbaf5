fn burn(stove: Size, start: units.Minute, end: units.Minute) -> Burn {
  Burn { stove, span: Span { start, end } }
}

fn times(meals: [Meal]) -> List<(Int, Int)> {
  meals.map(meal => (Int(meal.span.start), Int(meal.span.end)))
}

test "two stoves burning together make one meal" {
  expect times(join([burn(0, 30, 90), burn(1, 10, 40)], 0)) == [(10, 90)]
}

test "a long fire holds two short ones in one meal" {
  expect times(join([burn(0, 10, 20), burn(0, 70, 80), burn(1, 10, 100)], 0)) == [(10, 100)]
}

test "episodes that only touch are separate meals, unless there may be a pause" {
  burns = [burn(0, 10, 40), burn(1, 40, 90)]
  expect times(join(burns, 0)) == [(10, 40), (40, 90)]
  expect times(join(burns, 1)) == [(10, 90)]
}

test "only a pause that's shorter than the limit is joined, on one stove or two" {
  burns = [burn(0, 10, 40), burn(each(0, 1), 50, 90)]
  expect times(join(burns, 10)) == [(10, 40), (50, 90)]
  expect times(join(burns, 11)) == [(10, 90)]
}

test "a pause runs from the latest end in the meal, and isn't cooking" {
  meals = join([burn(0, 130, 140), burn(1, 20, 30), burn(0, 10, 100), burn(1, 110, 120)], 11)
  expect times(meals) == [(10, 140)]
  expect meals[0].cooking_minutes == 110
}

type Small = Int where 0 <= it < 20

// They all end before minute 30.
fn small_burns(fires: [(Small, Small)]) -> List<Burn> {
  fires.map(((start, length)) => burn(0, start, start + 1 + length / 4))
}

test "meals match a minute-by-minute model" (fires: List<(Small, Small)>, longest: Small) {
  burns = small_burns(fires)
  pause = each(0, 1, longest)

  // A meal goes on into a minute of cooking if some fire burns in both that minute and the one
  // before, or if too few idle minutes have passed.
  var expected = List<(Int, Int)>(), cooked = List<Int>(), idle = 1000
  for minute in 0..30 {
    if not burns.any(each => each.span.start <= minute < each.span.end) {
      idle += 1
      continue
    }

    if idle < pause or burns.any(each => each.span.start < minute < each.span.end) {
      expected[expected.size - 1].1 = minute + 1
      cooked[cooked.size - 1] += 1
    } else {
      expected.push((minute, minute + 1))
      cooked.push(1)
    }

    idle = 0
  }

  meals = join(burns, pause)
  expect times(meals) == expected
  expect meals.map(meal => meal.cooking_minutes) == cooked
}

test "a longer pause splits no meal, and adds no cooking" (
  fires: List<(Small, Small)>,
  pause: Small,
  extra: Small,
) {
  burns = small_burns(fires)
  (shorter, longer) = (join(burns, pause), join(burns, pause + extra))
  for meal in shorter {
    expect longer.count(whole => meal.burns.all(part => whole.burns.has(part))) == 1
  }

  expect longer.sum(meal => meal.cooking_minutes) == shorter.sum(meal => meal.cooking_minutes)
}
