// Joins a household's episodes into meals, where they overlap or only a short pause parts them.
import ./units { Span }

// An episode, with its stove's position in the household's list.
pub data Burn { stove: Size, span: Span }

pub data Meal {
  span: Span,
  burns: List<Burn>,
  cooking_minutes: Int,  // those in which some stove was burning, so none from a pause
}

// A meal goes on through any pause that's shorter than this many minutes.
pub type Pause = Int where 0 <= it <= 120

// Every episode of a meal ends at least `pause` minutes before any episode of a later one starts.
pub spec fn are_separate(meals: [Meal], pause: Int) -> Bool {
  every i in 0..meals.size {
    every j in i + 1..meals.size {
      every earlier in meals[i].burns {
        every later in meals[j].burns { earlier.span.end + pause <= later.span.start }
      }
    }
  }
}

// Returns the meals in order of time. An episode that starts just as another ends doesn't overlap
// it, so it takes a pause of 1 to join them.
pub fn join(burns: [Burn], pause: Pause) -> List<Meal> {
  // Every episode is in exactly one meal, and lies within it.
  claim is_permutation(result.flat_map(meal => meal.burns), burns)
  claim every meal in result {
    every burn in meal.burns {
      meal.span.start <= burn.span.start and burn.span.end <= meal.span.end
    }
  }

  // No two meals overlap, so stoves that burn together are in the same one.
  claim every i in 1..result.size { result[i - 1].span.end + pause <= result[i].span.start }
  claim are_separate(result, pause)

  // Some stove is burning in every minute of a meal, except in a pause that's short enough.
  claim every meal in result {
    every minute in meal.span.start..meal.span.end {
      any burn in meal.burns {
        burn.span.start <= minute < burn.span.end + max(pause - 1, 0)
      }
    }
  }

  in_order = burns.sorted_by(each => each.span.start)
  var meals = List<Meal>()
  for at, burn in in_order {
    invariant meals.flat_map(meal => meal.burns) == in_order[..at]
    invariant if meals.last() is some(latest) {
      at > 0 and latest.span.start <= in_order[at - 1].span.start
    }

    var meal = Meal { span: burn.span, burns: [], cooking_minutes: burn.span.minutes() }
    if meals.last() is some(latest) and burn.span.start < latest.span.end + pause {
      meal = meals.remove(meals.size - 1)
      meal.cooking_minutes += max(burn.span.end - max(burn.span.start, meal.span.end), 0)
    }

    meal.span = Span { start: meal.span.start, end: max(meal.span.end, burn.span.end) }
    meal.burns.push(burn)
    meals.push(meal)
  }

  meals
}
