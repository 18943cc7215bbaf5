// Joins a household's episodes into meals, where they overlap or only a short pause parts them.
import ./units { Span }

// An episode, with its stove's position in the household's list.
pub data Burn { stove: Size, span: Span }

pub data Meal {
  span: Span,
  burns: List<Burn>,
  cooking_minutes: Int,  // those in which some stove was burning, so none from a pause
}

// A meal goes on through any pause that's shorter than this many minutes.
pub type Pause = Int where 0 <= it <= 120

// Every episode of a meal ends at least `pause` minutes before any episode of a later one starts.
pub spec fn are_separate(meals: [Meal], pause: Int) -> Bool {
  every i in 0..meals.size {
    every j in i + 1..meals.size {
      every earlier in meals[i].burns {
        every later in meals[j].burns { earlier.span.end + pause <= later.span.start }
      }
    }
  }
}

// How many of the minutes from `from` up to `to` are in some episode.
spec fn minutes_burning(burns: [Burn], from: Int, to: Int) -> Int {
  range_list(from, to).count(minute => is_burning(burns, minute))
}

spec fn is_burning(burns: [Burn], minute: Int) -> Bool {
  any burn in burns { burn.span.start <= minute < burn.span.end }
}

// An episode that's lit no earlier than the others adds just its minutes after their latest end.
proof fn adds_its_rest(burns: [Burn], last: Burn, end: Int, from: Int, to: Int) {
  require from <= last.span.start, from <= to
  require every burn in burns { burn.span.start <= last.span.start and burn.span.end <= end }
  require any burn in burns { burn.span.end == end }
  claim minutes_burning(burns + [last], from, to)
    == minutes_burning(burns, from, min(to, max(end, from)))
      + max(min(last.span.end, to) - max(last.span.start, end), 0)
  decreases to - from

  if from < to { adds_its_rest(burns, last, end, from, to - 1) }
}

// Each episode but the first is lit less than `pause` minutes after the end of one before it.
spec fn is_chained(burns: [Burn], pause: Int) -> Bool {
  every i in 1..burns.size {
    any j in 0..i {
      burns[j].span.start <= burns[i].span.start < burns[j].span.end + pause
    }
  }
}

// Returns the meals in order of time. An episode that starts just as another ends doesn't overlap
// it, so it takes a pause of 1 to join them.
pub fn join(burns: [Burn], pause: Pause) -> List<Meal> {
  // Every episode is in exactly one meal, and lies within it.
  claim is_permutation(result.flat_map(meal => meal.burns), burns)
  claim every meal in result {
    every burn in meal.burns {
      meal.span.start <= burn.span.start and burn.span.end <= meal.span.end
    }
  }

  // Meals are at least the pause apart, so stoves that burn together are in the same one.
  claim every i in 1..result.size { result[i - 1].span.end + pause <= result[i].span.start }
  claim are_separate(result, pause)

  // Some stove is burning in every minute of a meal, except in a pause that's short enough.
  claim every meal in result {
    every minute in meal.span.start..meal.span.end {
      any burn in meal.burns {
        burn.span.start <= minute < burn.span.end + max(pause - 1, 0)
      }
    }
  }

  // Nothing else joins episodes, and a meal begins and ends with one.
  claim every meal in result { is_chained(meal.burns, pause) }
  claim every meal in result {
    (any burn in meal.burns { burn.span.start == meal.span.start })
      and (any burn in meal.burns { burn.span.end == meal.span.end })
  }

  // A pause is never cooking, and two stoves don't make a minute count twice.
  claim every meal in result {
    meal.cooking_minutes == minutes_burning(meal.burns, meal.span.start, meal.span.end)
  }

  in_order = burns.sorted_by(each => each.span.start)
  var meals = List<Meal>()
  for at, burn in in_order {
    invariant meals.flat_map(meal => meal.burns) == in_order[..at]
    invariant every meal in meals {
      meal.cooking_minutes == minutes_burning(meal.burns, meal.span.start, meal.span.end)
    }

    var meal = Meal { span: burn.span, burns: [], cooking_minutes: burn.span.minutes() }
    if meals.last() is some(latest) and burn.span.start < latest.span.end + pause {
      meal = meals.remove(meals.size - 1)
      meal.cooking_minutes += max(burn.span.end - max(burn.span.start, meal.span.end), 0)
      proof adds_its_rest(
        meal.burns,
        burn,
        meal.span.end,
        meal.span.start,
        max(meal.span.end, burn.span.end),
      )
    }

    meal.span = Span { start: meal.span.start, end: max(meal.span.end, burn.span.end) }
    meal.burns.push(burn)
    meals.push(meal)
  }

  meals
}

// A chain of short pauses can't cross the gap between two meals.
proof fn stays_whole(chain: [Burn], meals: [Meal], pause: Int, home: Int, count: Int) {
  require pause >= 0, is_chained(chain, pause), are_separate(meals, pause)
  require every burn in chain {
    any meal in meals { meal.burns.has(burn) }
  }

  require 1 <= count <= chain.size, 0 <= home < meals.size, meals[home].burns.has(chain[0])
  claim every at in 0..count { meals[home].burns.has(chain[at]) }
  decreases count

  if count > 1 { stays_whole(chain, meals, pause, home, count - 1) }
}

pub proof fn longer_pause_never_splits(burns: [Burn], shorter: Pause, longer: Pause) {
  require shorter <= longer
  claim every meal in join(burns, shorter) {
    any whole in join(burns, longer) {
      every burn in meal.burns { whole.burns.has(burn) }
    }
  } by {
    joined = join(burns, longer)
    prove every burn in meal.burns { burns.has(burn) }
    prove every burn in meal.burns {
      any other in joined { other.burns.has(burn) }
    }

    if joined.find_where(other => other.burns.has(meal.burns[0])) is some(home) {
      stays_whole(meal.burns, joined, longer, home, meal.burns.size)
    }
  }
}
