// What the logs show of each stove, once the readings themselves are no longer needed.
import ./behavior { Behavior, Margin }
import ./cooling { HalfLife }
import ./days { Diary }
import ./episodes { Episode }
import ./fire_rules
import ./fuel
import ./hot_days
import ./logs { Reading }
import ./meals { Burn, Meal, Pause }
import ./roster { Kind, Stove }
import ./swing
import ./trace { Step }
import ./units { Dates, Day, Span }

pub data StoveUse {
  name: Text,
  kind: Kind,
  half_life: HalfLife?,  // none if it was never seen cooling
  episodes: List<Episode>,
  diary: Diary,
  hot_unused_days: List<Day> = [],  // it rose to over 50 °C above the air, yet no fire was found
}

pub data HouseholdUse { name: Text, stoves: List<StoveUse>, meals: List<Meal> }

// Which kinds of stove cooked a meal.
pub table Mix | text: Str {
  new_only    | "new only"
  old_only    | "old only"
  both        | "both"
  unsure      | "unsure"
}

spec fn spans_of(found: [Episode]) -> [Span] { found.map(episode => episode.span) }

spec fn are_alive(stove: [Reading], outdoor: [Reading], minute: Int) -> Bool {
  trace.is_alive(stove, minute, 30) and trace.is_alive(outdoor, minute, 180)
}

spec fn minutes_alive(stove: [Reading], outdoor: [Reading], day: Int) -> Int {
  range_list(day * 1440, (day + 1) * 1440).count(minute => are_alive(stove, outdoor, minute))
}

spec fn are_within(readings: [Reading], dates: Dates) -> Bool {
  every reading in readings { units.is_minute_within(dates, reading.at) }
}

pub fn study(stove: Stove, readings: [Reading], outdoor: [Reading], margin: Margin) -> StoveUse {
  // No episode is only weather or a tail, by the outdoor log's own temperatures.
  claim every episode in result.episodes {
    half_life = result.half_life else cooling.assumed_half_life
    fire_rules.is_fire(episode.span, trace.steps(readings, outdoor), margin, half_life)
  }

  // A stove that only follows the outdoor reading is never cooking, at up to ten times its swing.
  claim every line: swing.Line {
    steps = trace.steps(readings, outdoor)
    if swing.keeps_to(line, steps) and swing.shows_a_slope(steps) { result.episodes.is_empty() }
  }

  // A day is complete only if both loggers were alive for all but half an hour of it. It's unused
  // only if no episode touches it either.
  claim every day: Day {
    if result.diary.status(day).is_complete { minutes_alive(readings, outdoor, day) >= 1410 }
  }

  claim every day: Day {
    if result.diary.status(day) is :unused {
      days.minutes_covered(spans_of(result.episodes), day) == 0
    }
  }

  // A stove is absent exactly outside its dates. With no readings from then, it has no minutes
  // then.
  claim result.diary.dates == stove.dates
  claim every day: Day {
    (result.diary.status(day) is :absent) == not units.is_day_within(stove.dates, day)
  }

  claim if are_within(readings, stove.dates) {
    every day: Day {
      if result.diary.status(day) is :absent {
        result.diary.observed_on(day) == 0 and result.diary.cooking_on(day) == 0
      }
    }
  }

  // Cooking is only found in observed time, so none falls outside the trial's days.
  claim every day: Day {
    result.diary.cooking_on(day) <= result.diary.observed_on(day)
  }

  // Each day's cooking is exactly its minutes that are in an episode, and none is in two.
  claim units.are_apart(spans_of(result.episodes))
  claim every day: Day {
    result.diary.cooking_on(day) == days.minutes_covered(spans_of(result.episodes), day)
  }

  // An unused day is listed for a warning exactly if the stove rose to over 50 °C above the air.
  claim if trace.is_by_time(readings) {
    every day: Day {
      result.hot_unused_days.has(day)
        == (result.diary.status(day) is :unused and hot_days.rose_on(readings, outdoor, day))
    }
  }

  var steps = trace.steps(readings, outdoor)
  spec measured = steps
  line = swing.learn(steps)
  if line is some(steep) { steps = swing.lift(steps, steep) }
  half_life = cooling.learn(steps, margin)
  found = episodes.find(steps, Behavior(steps, margin, half_life, line))

  // What's a fire against the raised air is one against the real air too.
  spec used_half_life = half_life else cooling.assumed_half_life
  prove trace.are_raised(measured, steps)
  prove every episode in found {
    fire_rules.is_fire(episode.span, measured, margin, used_half_life)
  } by {
    fire_rules.is_fire_as_measured(episode.span, measured, steps, margin, used_half_life)
  }

  // A stove on a steep line never gets hot, and one on a gentle line never outpaces the weather.
  prove every exact: swing.Line {
    if swing.keeps_to(exact, measured) and swing.shows_a_slope(measured) { found.is_empty() }
  } by {
    if exact.gain >= 3 {
      prove line == exact
    } else {
      prove every step in measured { step.rise() <= 2 * max(step.ambient_rise(), 0) }
    }

    if found.first() is some(episode) {
      prove fire_rules.is_fire(episode.span, measured, margin, used_half_life)
      prove false
    }
  }

  seen = observed(steps, margin)
  prove every span in seen {
    every minute in span.start..span.end { are_alive(readings, outdoor, minute) }
  }

  prove every day: Day {
    days.minutes_covered(seen, day) <= minutes_alive(readings, outdoor, day)
  }

  prove every day: Day {
    if are_within(readings, stove.dates) and not units.is_day_within(stove.dates, day) {
      days.minutes_covered(seen, day) == 0
    }
  } by {
    if are_within(readings, stove.dates) and not units.is_day_within(stove.dates, day) {
      prove every span in seen {
        units.is_minute_within(stove.dates, span.start)
          and units.is_minute_within(stove.dates, span.end)
      }

      prove every minute in day * 1440..(day + 1) * 1440 { not units.covers(seen, minute) }
    }
  }

  prove every minute: Int {
    if units.covers(spans_of(found), minute) { units.covers(seen, minute) }
  }

  diary = Diary(seen, found.map(episode => episode.span), stove.dates)
  hot_unused_days = hot_days.find(readings, outdoor).filter(day => diary.status(day) is :unused)
  StoveUse {
    name: stove.name,
    kind: stove.kind,
    half_life,
    episodes: found,
    diary,
    hot_unused_days,
  }
}

fn span_of(step: Step) -> Span { Span { start: step.start, end: step.end } }

// Since the last gap in its log, the stove has been seen cool or given fresh fuel.
spec fn is_in_view(steps: [Step], at: Int, margin: Int) -> Bool {
  any first in 0..at + 1 {
    trace.is_unbroken(steps, first, at)
      and (steps[first].excess_before() < margin or fuel.is_fueled(steps, first, margin))
  }
}

proof fn all_covered(steps: [Step], first: Int, last: Int, seen: [Span]) {
  require trace.is_unbroken(steps, first, last)
  require every at in first..last + 1 { seen.has(span_of(steps[at])) }
  claim every minute in steps[first].start..steps[last].end { units.covers(seen, minute) }
  decreases last - first

  if first < last { all_covered(steps, first, last - 1, seen) }
}

// A logger that wakes on a hot stove has missed the lighting, so no episode can show that fire.
// That time is unobserved too, until the stove cools or gets fresh fuel.
fn observed(steps: [Step], margin: Margin) -> List<Span> {
  proved require trace.are_in_order(steps)
  claim units.are_apart(result)
  claim every span: Span {
    if fire_rules.is_lit_in_view(span, steps, margin) {
      every minute in span.start..span.end { units.covers(result, minute) }
    }
  }

  claim every span in result {
    any at in 0..steps.size { span == span_of(steps[at]) and is_in_view(steps, at, margin) }
  }

  claim every at in 0..steps.size {
    if is_in_view(steps, at, margin) { result.has(span_of(steps[at])) }
  }

  var spans = List<Span>(), is_blind = true
  for at, step in steps {
    invariant if spans.last() is some(latest) { at > 0 and latest.end <= steps[at - 1].end }

    invariant is_blind == not is_in_view(steps, at - 1, margin)
    invariant every span in spans {
      any done in 0..at {
        span == span_of(steps[done]) and is_in_view(steps, done, margin)
      }
    }

    invariant every done in 0..at {
      if is_in_view(steps, done, margin) { spans.has(span_of(steps[done])) }
    }

    if at > 0 and step.start != steps[at - 1].end { is_blind = true }
    if step.excess_before() < margin or fuel.is_fueled(steps, at, margin) { is_blind = false }
    if not is_blind { spans.push(span_of(step)) }
  }

  prove every first in 0..steps.size {
    every last in first..steps.size {
      if trace.is_unbroken(steps, first, last) and fuel.is_fueled(steps, first, margin) {
        every minute in steps[first].start..steps[last].end { units.covers(spans, minute) }
      }
    }
  } by {
    prove every at in first..last + 1 { is_in_view(steps, at, margin) }
    all_covered(steps, first, last, spans)
  }

  spans
}

pub fn HouseholdUse.new(name: Str, take stoves: List<StoveUse>, pause: Pause = 0) -> HouseholdUse {
  claim identical(result.stoves, old stoves)

  // Every episode is in a meal, under its own stove, and the meals hold nothing else.
  claim every at, stove in result.stoves {
    every episode in stove.episodes {
      any meal in result.meals { meal.burns.has(Burn { stove: at, span: episode.span }) }
    }
  }

  claim result.meals.flat_map(meal => meal.burns).size
    == result.stoves.sum(stove => stove.episodes.size)

  // Two stoves that burn together are never in different meals, nor are two with a short pause.
  claim meals.are_separate(result.meals, pause)

  joined = meals.join(burns_of(stoves), pause)
  HouseholdUse { name, stoves, meals: joined }
}

fn burns_of(stoves: [StoveUse]) -> List<Burn> {
  claim result.size == stoves.sum(stove => stove.episodes.size)
  claim every at, stove in stoves {
    every episode in stove.episodes { result.has(Burn { stove: at, span: episode.span }) }
  }

  var burns = List<Burn>()
  for at, stove in stoves {
    burns.append(stove.episodes.map(episode => Burn { stove: at, span: episode.span }))
  }

  burns
}

pub fn HouseholdUse.meals_begun_on(self, day: Day) -> [Meal] {
  from = @meals.partition_point(meal => units.day_of(meal.span.start) < day)
  to = @meals.partition_point(meal => units.day_of(meal.span.start) <= day)
  @meals[from..to]
}

// A meal that was seen on one kind of stove is unsure if a logger on the other kind was dead that
// day.
pub fn HouseholdUse.mix(self, meal: Meal) -> Mix {
  has_new = meal.burns.any(burn => @stoves[burn.stove].kind is :new)
  has_old = meal.burns.any(burn => @stoves[burn.stove].kind is :old)
  if has_new and has_old { return :both }

  other_kind: Kind = if has_new { :old } else { :new }
  for day in units.day_of(meal.span.start)..=units.day_of(meal.span.end - 1) {
    if @stoves.any(stove => stove.kind == other_kind and stove.diary.status(day).is_unknown) {
      return :unsure
    }
  }

  if has_new { :new_only } else { :old_only }
}

// Every day from the first on which any stove was observed to the last.
pub fn trial_days(households: [HouseholdUse]) -> List<Day> {
  // No day is listed twice or skipped, and none that was observed is left off.
  claim every i in 1..result.size { result[i] == result[i - 1] + 1 }
  claim every household in households {
    every stove in household.stoves {
      every day: Day {
        if stove.diary.observed_on(day) != 0 { result.has(day) }
      }
    }
  }

  seen = households.flat_map(
    household => household.stoves.flat_map(stove => stove.diary.observed.keys())
  )
  var all = List<Day>()
  if seen.min() is some(first) and seen.max() is some(last) {
    for day in first..last + 1 {
      invariant all.size == day - first and every i in 0..all.size { all[i] == first + i }

      all.push(day)
    }

    prove every day in seen { all[day - first] == day }
  }

  all
}
