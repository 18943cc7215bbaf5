// What the logs show of each stove, once the readings themselves are no longer needed.
import ./behavior { Behavior, Margin }
import ./cooling { HalfLife }
import ./days { Diary }
import ./episodes { Episode }
import ./fire_rules
import ./hot_days
import ./logs { Reading }
import ./observed
import ./roster { Kind, Stove }
import ./swing
import ./trace
import ./units { Dates, Day, Span }

pub data StoveUse {
  name: Text,
  kind: Kind,
  half_life: HalfLife?,  // none if it was never seen cooling
  episodes: List<Episode>,
  diary: Diary,
  hot_unused_days: List<Day> = [],  // it rose to over 50 °C above the air, yet no fire was found
}

spec fn spans_of(found: [Episode]) -> [Span] { found.map(episode => episode.span) }

spec fn are_alive(stove: [Reading], outdoor: [Reading], minute: Int) -> Bool {
  trace.is_alive(stove, minute, 30) and trace.is_alive(outdoor, minute, 180)
}

spec fn minutes_alive(stove: [Reading], outdoor: [Reading], day: Int) -> Int {
  range_list(day * 1440, (day + 1) * 1440).count(minute => are_alive(stove, outdoor, minute))
}

spec fn are_within(readings: [Reading], dates: Dates) -> Bool {
  every reading in readings { units.is_minute_within(dates, reading.at) }
}

pub fn study(stove: Stove, readings: [Reading], outdoor: [Reading], margin: Margin) -> StoveUse {
  // No episode is only weather or a tail, by the outdoor log's own temperatures.
  claim every episode in result.episodes {
    half_life = result.half_life else cooling.assumed_half_life
    fire_rules.is_fire(episode.span, trace.steps(readings, outdoor), margin, half_life)
  }

  // A stove that only follows the outdoor reading is never cooking, at up to ten times its swing.
  claim every line: swing.Line {
    steps = trace.steps(readings, outdoor)
    if swing.keeps_to(line, steps) and swing.shows_a_slope(steps) { result.episodes.is_empty() }
  }

  // A day is complete only if both loggers were alive for all but half an hour of it. It's unused
  // only if no episode touches it either.
  claim every day: Day {
    if result.diary.status(day).is_complete { minutes_alive(readings, outdoor, day) >= 1410 }
  }

  claim every day: Day {
    if result.diary.status(day) is :unused {
      days.minutes_covered(spans_of(result.episodes), day) == 0
    }
  }

  // A stove is absent exactly outside its dates. With no readings from then, it has no minutes
  // then.
  claim result.diary.dates == stove.dates
  claim every day: Day {
    (result.diary.status(day) is :absent) == not units.is_day_within(stove.dates, day)
  }

  claim if are_within(readings, stove.dates) {
    every day: Day {
      if result.diary.status(day) is :absent {
        result.diary.observed_on(day) == 0 and result.diary.cooking_on(day) == 0
      }
    }
  }

  // Cooking is only found in observed time, so none falls outside the trial's days.
  claim every day: Day {
    result.diary.cooking_on(day) <= result.diary.observed_on(day)
  }

  // Each day's cooking is exactly its minutes that are in an episode, and none is in two.
  claim units.are_apart(spans_of(result.episodes))
  claim every day: Day {
    result.diary.cooking_on(day) == days.minutes_covered(spans_of(result.episodes), day)
  }

  // An unused day is listed for a warning exactly if the stove rose to over 50 °C above the air.
  claim if trace.is_by_time(readings) {
    every day: Day {
      result.hot_unused_days.has(day)
        == (result.diary.status(day) is :unused and hot_days.rose_on(readings, outdoor, day))
    }
  }

  var steps = trace.steps(readings, outdoor)
  spec measured = steps
  line = swing.learn(steps)
  if line is some(steep) { steps = swing.lift(steps, steep) }
  half_life = cooling.learn(steps, margin)
  found = episodes.find(steps, Behavior(steps, margin, half_life, line))

  // What's a fire against the raised air is one against the real air too.
  spec used_half_life = half_life else cooling.assumed_half_life
  prove trace.are_raised(measured, steps)
  prove every episode in found {
    fire_rules.is_fire(episode.span, measured, margin, used_half_life)
  } by {
    fire_rules.is_fire_as_measured(episode.span, measured, steps, margin, used_half_life)
  }

  // A stove on a steep line never gets hot, and one on a gentle line never outpaces the weather.
  prove every exact: swing.Line {
    if swing.keeps_to(exact, measured) and swing.shows_a_slope(measured) { found.is_empty() }
  } by {
    if exact.gain >= 3 {
      prove line == exact
    } else {
      prove every step in measured { step.rise() <= 2 * max(step.ambient_rise(), 0) }
    }

    if found.first() is some(episode) {
      prove fire_rules.is_fire(episode.span, measured, margin, used_half_life)
      prove false
    }
  }

  seen = observed.spans(steps, margin)
  prove every span in seen {
    every minute in span.start..span.end { are_alive(readings, outdoor, minute) }
  }

  prove every day: Day {
    days.minutes_covered(seen, day) <= minutes_alive(readings, outdoor, day)
  }

  prove every day: Day {
    if are_within(readings, stove.dates) and not units.is_day_within(stove.dates, day) {
      days.minutes_covered(seen, day) == 0
    }
  } by {
    if are_within(readings, stove.dates) and not units.is_day_within(stove.dates, day) {
      prove every span in seen {
        units.is_minute_within(stove.dates, span.start)
          and units.is_minute_within(stove.dates, span.end)
      }

      prove every minute in day * 1440..(day + 1) * 1440 { not units.covers(seen, minute) }
    }
  }

  prove every minute: Int {
    if units.covers(spans_of(found), minute) { units.covers(seen, minute) }
  }

  diary = Diary(seen, found.map(episode => episode.span), stove.dates)
  hot_unused_days = hot_days.find(readings, outdoor).filter(day => diary.status(day) is :unused)
  StoveUse {
    name: stove.name,
    kind: stove.kind,
    half_life,
    episodes: found,
    diary,
    hot_unused_days,
  }
}
