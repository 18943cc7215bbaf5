// Why the claims of `study` follow from those of its stages.
part of usage

spec fn are_fires(found: [Episode], steps: [Step], margin: Margin, half_life: HalfLife) -> Bool {
  every episode in found { fire_rules.is_fire(episode.span, steps, margin, half_life) }
}

// What's a fire against the raised air is one against the outdoor air too.
proof fn all_fires_as_measured(
  found: [Episode],
  measured: [Step],
  steps: [Step],
  margin: Margin,
  half_life: HalfLife,
) {
  require trace.are_raised(measured, steps), are_fires(found, steps, margin, half_life)
  claim every episode in found {
    fire_rules.is_fire(episode.span, measured, margin, half_life)
  } by {
    fire_rules.is_fire_as_measured(episode.span, measured, steps, margin, half_life)
  }
}

spec fn only_follows(exact: swing.Line, measured: [Step]) -> Bool {
  swing.keeps_to(exact, measured) and swing.shows_a_slope(measured)
}

// A stove on a steep line never gets hot, and one on a gentle line never outpaces the weather.
proof fn no_fire_on_a_line(
  found: [Episode],
  measured: [Step],
  steps: [Step],
  margin: Margin,
  half_life: HalfLife,
) {
  require trace.are_as_measured(measured)
  require are_fires(found, measured, margin, half_life), are_fires(found, steps, margin, half_life)
  require every exact: swing.Line {
    if exact.gain >= 3 and only_follows(exact, measured) {
      every step in steps { step.stove_after <= step.ambient_after }
    }
  }

  claim every exact: swing.Line {
    if only_follows(exact, measured) { found.is_empty() }
  }
}

// No day is observed for longer than both loggers were alive, or at all if it's outside the dates.
proof fn seen_only_while_alive(
  seen: [Span],
  readings: [Reading],
  outdoor: [Reading],
  dates: Dates,
) {
  require every span in seen {
    every minute in span.start..span.end { are_alive(readings, outdoor, minute) }
  }

  require every span in seen {
    (any first in readings { first.at == span.start })
      and (any last in readings { last.at == span.end })
  }

  claim every day: Day {
    days.minutes_covered(seen, day) <= minutes_alive(readings, outdoor, day)
  }

  claim every day: Day {
    if are_within(readings, dates) and not units.is_day_within(dates, day) {
      days.minutes_covered(seen, day) == 0
    }
  }
}

// No day has more cooking than observed time.
proof fn cooking_is_seen(found: [Episode], seen: [Span]) {
  require every episode in found {
    every minute in episode.span.start..episode.span.end { units.covers(seen, minute) }
  }

  claim every day: Day {
    days.minutes_covered(spans_of(found), day) <= days.minutes_covered(seen, day)
  }
}
