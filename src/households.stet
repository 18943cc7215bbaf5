// A household's stoves, and the meals that their episodes make.
import ./meals { Burn, Meal, Pause }
import ./roster { Kind }
import ./units { Day }
import ./usage { StoveUse }

pub data HouseholdUse { name: Text, stoves: List<StoveUse>, meals: List<Meal> }

// Which kinds of stove cooked a meal.
pub table Mix | text: Str {
  new_only    | "new only"
  old_only    | "old only"
  both        | "both"
  unsure      | "unsure"
}

pub fn HouseholdUse.new(name: Str, take stoves: List<StoveUse>, pause: Pause = 0) -> HouseholdUse {
  claim identical(result.stoves, old stoves)

  // Every episode is in a meal, under its own stove, and the meals hold nothing else.
  claim every at, stove in result.stoves {
    every episode in stove.episodes {
      any meal in result.meals { meal.burns.has(Burn { stove: at, span: episode.span }) }
    }
  }

  claim result.meals.flat_map(meal => meal.burns).size
    == result.stoves.sum(stove => stove.episodes.size)

  // Two stoves that burn together are never in different meals, nor are two with a short pause.
  claim meals.are_separate(result.meals, pause)

  joined = meals.join(burns_of(stoves), pause)
  HouseholdUse { name, stoves, meals: joined }
}

fn burns_of(stoves: [StoveUse]) -> List<Burn> {
  claim result.size == stoves.sum(stove => stove.episodes.size)
  claim every at, stove in stoves {
    every episode in stove.episodes { result.has(Burn { stove: at, span: episode.span }) }
  }

  var burns = List<Burn>()
  for at, stove in stoves {
    burns.append(stove.episodes.map(episode => Burn { stove: at, span: episode.span }))
  }

  burns
}

pub fn HouseholdUse.meals_begun_on(self, day: Day) -> [Meal] {
  from = @meals.partition_point(meal => units.day_of(meal.span.start) < day)
  to = @meals.partition_point(meal => units.day_of(meal.span.start) <= day)
  @meals[from..to]
}

// A meal that was seen on one kind of stove is unsure if a logger on the other kind was dead that
// day.
pub fn HouseholdUse.mix(self, meal: Meal) -> Mix {
  has_new = meal.burns.any(burn => @stoves[burn.stove].kind is :new)
  has_old = meal.burns.any(burn => @stoves[burn.stove].kind is :old)
  if has_new and has_old { return :both }

  other_kind: Kind = if has_new { :old } else { :new }
  for day in units.day_of(meal.span.start)..=units.day_of(meal.span.end - 1) {
    if @stoves.any(stove => stove.kind == other_kind and stove.diary.status(day).is_unknown) {
      return :unsure
    }
  }

  if has_new { :new_only } else { :old_only }
}
