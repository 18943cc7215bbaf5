// What the logs show of each stove, once the readings themselves are no longer needed.
import ./behavior { Behavior, Margin }
import ./cooling { HalfLife }
import ./days { Diary }
import ./episodes { Episode }
import ./fire_rules
import ./hot_days
import ./logs { Reading }
import ./observed
import ./roster { Kind, Stove }
import ./swing
import ./trace { Step }
import ./units { Dates, Day, Span }

part usage_proofs

pub data StoveUse {
  name: Text,
  kind: Kind,
  half_life: HalfLife?,  // none if it was never seen cooling
  episodes: List<Episode>,
  diary: Diary,
  hot_unused_days: List<Day> = [],  // it rose to over 50 °C above the air, yet no fire was found
}

spec fn spans_of(found: [Episode]) -> [Span] { found.map(episode => episode.span) }

spec fn are_alive(stove: [Reading], outdoor: [Reading], minute: Int) -> Bool {
  trace.is_alive(stove, minute, 30) and trace.is_alive(outdoor, minute, 180)
}

spec fn minutes_alive(stove: [Reading], outdoor: [Reading], day: Int) -> Int {
  range_list(day * 1440, (day + 1) * 1440).count(minute => are_alive(stove, outdoor, minute))
}

spec fn are_within(readings: [Reading], dates: Dates) -> Bool {
  every reading in readings { units.is_minute_within(dates, reading.at) }
}

pub fn study(stove: Stove, readings: [Reading], outdoor: [Reading], margin: Margin) -> StoveUse {
  // No episode is only weather or a tail, by the outdoor log's own temperatures.
  claim every episode in result.episodes {
    half_life = result.half_life else cooling.assumed_half_life
    fire_rules.is_fire(episode.span, trace.steps(readings, outdoor), margin, half_life)
  }

  // A stove that only follows the outdoor reading is never cooking, at up to ten times its swing.
  claim every line: swing.Line {
    steps = trace.steps(readings, outdoor)
    if swing.keeps_to(line, steps) and swing.shows_a_slope(steps) { result.episodes.is_empty() }
  }

  // A day is complete only if both loggers were alive for all but half an hour of it. It's unused
  // only if no episode touches it either.
  claim every day: Day {
    if result.diary.status(day).is_complete { minutes_alive(readings, outdoor, day) >= 1410 }
  }

  claim every day: Day {
    if result.diary.status(day) is :unused {
      days.minutes_covered(spans_of(result.episodes), day) == 0
    }
  }

  // A stove is absent exactly outside its dates. With no readings from then, it has no minutes
  // then.
  claim result.diary.dates == stove.dates
  claim every day: Day {
    (result.diary.status(day) is :absent) == not units.is_day_within(stove.dates, day)
  }

  claim if are_within(readings, stove.dates) {
    every day: Day {
      if result.diary.status(day) is :absent {
        result.diary.observed_on(day) == 0 and result.diary.cooking_on(day) == 0
      }
    }
  }

  // Cooking is only found in observed time, so none falls outside the trial's days.
  claim every day: Day {
    result.diary.cooking_on(day) <= result.diary.observed_on(day)
  }

  // Each day's cooking is exactly its minutes that are in an episode, and none is in two.
  claim units.are_apart(spans_of(result.episodes))
  claim every day: Day {
    result.diary.cooking_on(day) == days.minutes_covered(spans_of(result.episodes), day)
  }

  // An unused day is listed for a warning exactly if the stove rose to over 50 °C above the air.
  claim if trace.is_by_time(readings) {
    every day: Day {
      result.hot_unused_days.has(day)
        == (result.diary.status(day) is :unused and hot_days.rose_on(readings, outdoor, day))
    }
  }

  var steps = trace.steps(readings, outdoor)
  spec measured = steps
  line = swing.learn(steps)
  if line is some(steep) { steps = swing.lift(steps, steep) }
  half_life = cooling.learn(steps, margin)
  found = episodes.find(steps, Behavior(steps, margin, half_life, line))
  seen = observed.spans(steps, margin)

  spec usual = half_life else cooling.assumed_half_life
  proof all_fires_as_measured(found, measured, steps, margin, usual)
  proof no_fire_on_a_line(found, measured, steps, margin, usual)
  proof seen_only_while_alive(seen, readings, outdoor, stove.dates)
  proof cooking_is_seen(found, seen)

  diary = Diary(seen, found.map(episode => episode.span), stove.dates)
  hot_unused_days = hot_days.find(readings, outdoor).filter(day => diary.status(day) is :unused)
  StoveUse {
    name: stove.name,
    kind: stove.kind,
    half_life,
    episodes: found,
    diary,
    hot_unused_days,
  }
}
