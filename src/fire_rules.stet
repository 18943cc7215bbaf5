// The specification of an episode, in the terms that the claims use. None of this is run. It spells
// out its own numbers and arithmetic, so that a slip in the code can't change it too.
import ./behavior { Behavior }
import ./cooling { HalfLife }
import ./fuel
import ./trace { Step }
import ./units { Span }

// The stove warmed, and by more than twice what the ambient temperature did.
pub spec fn outpaces_weather(step: Step) -> Bool {
  rise = step.stove_after - step.stove_before
  rise > 0 and rise > 2 * (step.ambient_after - step.ambient_before)
}

// The stove lost at least half of what it would have lost with no fire.
pub spec fn is_tail(step: Step, half_life: HalfLife) -> Bool {
  fall = step.stove_before - step.stove_after
  free_fall =
    (step.stove_before - step.ambient_before) * cooling.loss(half_life, step.end - step.start)
  2 * 1000 * fall >= free_fall
}

// The stove stayed close to the air, and warmed no faster than the weather can explain.
spec fn follows_weather(step: Step, margin: Int) -> Bool {
  step.stove_after - step.ambient_after < margin and not outpaces_weather(step)
}

// The stove did no better than one with no fire would in air that's `margin` warmer.
spec fn cools_freely(step: Step, margin: Int, half_life: HalfLife) -> Bool {
  fall = step.stove_before - step.stove_after
  above = step.stove_before - step.ambient_before - margin
  1000 * fall >= above * cooling.loss(half_life, step.end - step.start)
}

pub spec fn is_fireless(step: Step, margin: Int, half_life: HalfLife) -> Bool {
  follows_weather(step, margin) or cools_freely(step, margin, half_life)
}

// The stove stays over 50 °C above the air from the step at `at`, with no gap and no fresh fuel. It
// then holds up at 55 °C or more, to the logger's half degree.
pub spec fn falls_to_a_simmer(steps: [Step], at: Int, margin: Int, half_life: HalfLife) -> Bool {
  any level in at..steps.size {
    trace.is_unbroken(steps, at, level)
      and steps[level].height() >= 5450
      and not is_tail(steps[level], half_life)
      and every on in at..level + 1 {
        steps[on].height() > 5000 and steps[on].excess_after() >= margin and steps[on].rise() < 500
      }
  }
}

spec fn is_out(steps: [Step], at: Int, margin: Int, half_life: HalfLife) -> Bool {
  is_fireless(steps[at], margin, half_life) and not falls_to_a_simmer(steps, at, margin, half_life)
}

// Between these times, no run of fireless steps lasts over 20 minutes, unless it's a fall to a
// simmer.
pub spec fn lulls_are_short(
  steps: [Step],
  from: Int,
  to: Int,
  margin: Int,
  half_life: HalfLife,
) -> Bool {
  every first in 0..steps.size {
    every last in first..steps.size {
      if from <= steps[first].start
          and steps[last].end <= to
          and steps[last].end - steps[first].start > 20 {
        any at in first..last + 1 { not is_out(steps, at, margin, half_life) }
      }
    }
  }
}

// The span opens with a climb to over 50 °C above the air, and its lulls are short from there.
pub spec fn climbs_to_a_fire(span: Span, steps: [Step], margin: Int, half_life: HalfLife) -> Bool {
  any first in 0..steps.size {
    any top in first..steps.size {
      steps[first].start == span.start
        and steps[top].end <= span.end
        and steps[top].stove_after - steps[top].ambient_after > 5000
        and fuel.keeps_climbing(steps, first, top, margin)
        and lulls_are_short(steps, steps[top].start, span.end, margin, half_life)
    }
  }
}

// Rules 1 and 2 of NOTES.md, for one episode from its first step to its last.
pub spec fn is_fire(span: Span, steps: [Step], margin: Int, half_life: HalfLife) -> Bool {
  // It never starts with warming that follows the outdoor reading.
  starts = any step in steps { step.start == span.start and outpaces_weather(step) }

  // It takes the stove the margin above the air.
  gets_hot = any step in steps {
    span.start < step.end <= span.end and step.stove_after - step.ambient_after >= margin
  }

  // It never ends part of the way down a tail, or on the weather.
  ends = any step in steps {
    step.end == span.end
      and not is_tail(step, half_life)
      and not is_fireless(step, margin, half_life)
  }

  // Neither of those fills more than a short lull in its middle, and no gap in the log does.
  stays_lit = lulls_are_short(steps, span.start, span.end, margin, half_life)
    or climbs_to_a_fire(span, steps, margin, half_life)
  starts
    and gets_hot
    and ends
    and stays_lit
    and every minute in span.start..span.end { trace.is_watched(steps, minute) }
}

// The stove climbed 6 °C more than the weather explains, to a degree beyond the margin.
pub spec fn is_blaze(step: Step, behavior: Behavior) -> Bool {
  weather = 2 * max(step.ambient_after - step.ambient_before, 0)
  unlit = max(step.ambient_before, step.ambient_after) + behavior.sunshine.during(step)
  step.stove_after - step.stove_before >= weather + 600
    and step.stove_after >= unlit + behavior.margin + 100
}

// The span starts with fresh fuel, and the log has no gap in it.
pub spec fn is_lit_in_view(span: Span, steps: [Step], margin: Int) -> Bool {
  any first in 0..steps.size {
    any last in first..steps.size {
      (span.start, span.end) == (steps[first].start, steps[last].end)
        and trace.is_unbroken(steps, first, last)
        and fuel.is_fueled(steps, first, margin)
    }
  }
}

pub spec fn is_lull(steps: [Step], first: Int, last: Int, behavior: Behavior) -> Bool {
  0 <= first <= last < steps.size
    and every at in first..last + 1 { is_out(steps, at, behavior.margin, behavior.half_life) }
}

pub spec fn has_short_lulls(steps: [Step], after: Int, until: Int, behavior: Behavior) -> Bool {
  every first in after + 1..until + 1 {
    every last in first..until + 1 {
      if is_lull(steps, first, last, behavior) { steps[last].end - steps[first].start <= 20 }
    }
  }
}

// These steps have no gap and no long lull, and don't end in a tail.
pub spec fn is_one_fire(steps: [Step], first: Int, last: Int, behavior: Behavior) -> Bool {
  trace.is_unbroken(steps, first, last)
    and has_short_lulls(steps, first, last, behavior)
    and (last == first or not is_tail(steps[last], behavior.half_life))
    and (last == first or not is_fireless(steps[last], behavior.margin, behavior.half_life))
}

// An end at `last` stays where it is, or moves back to `first` or to a step with a fire in it.
pub spec fn is_cut_back(
  steps: [Step],
  first: Int,
  last: Int,
  end: Int,
  behavior: Behavior,
) -> Bool {
  first <= end <= last
    and if first < end < last {
      not is_tail(steps[end], behavior.half_life)
        and not is_fireless(steps[end], behavior.margin, behavior.half_life)
    }
}

// Raising the air only makes it harder to be a fire.
pub proof fn is_fire_as_measured(
  span: Span,
  measured: [Step],
  steps: [Step],
  margin: Int,
  half_life: HalfLife,
) {
  require trace.are_raised(measured, steps), is_fire(span, steps, margin, half_life)
  claim is_fire(span, measured, margin, half_life)

  prove every at in 0..steps.size {
    if is_out(measured, at, margin, half_life) { is_out(steps, at, margin, half_life) }
  }

  prove every from: Int {
    if lulls_are_short(steps, from, span.end, margin, half_life) {
      lulls_are_short(measured, from, span.end, margin, half_life)
    }
  }

  prove every first in 0..steps.size {
    every top in first..steps.size {
      if fuel.keeps_climbing(steps, first, top, margin) {
        fuel.keeps_climbing(measured, first, top, margin)
      }
    }
  }

  prove if climbs_to_a_fire(span, steps, margin, half_life) {
    climbs_to_a_fire(span, measured, margin, half_life)
  }

  prove every minute in span.start..span.end { trace.is_watched(measured, minute) }
}

// What `fire_end.find` shows by position holds by the clock.
pub proof fn all_lulls_short(steps: [Step], lighting: Int, end: Int, behavior: Behavior) {
  require trace.are_in_order(steps), 0 <= lighting <= end < steps.size
  require not is_fireless(steps[lighting], behavior.margin, behavior.half_life)
  require has_short_lulls(steps, lighting, end, behavior)
  claim lulls_are_short(
    steps,
    steps[lighting].start,
    steps[end].end,
    behavior.margin,
    behavior.half_life,
  )

  trace.all_in_order(steps)
}

pub proof fn all_watched(steps: [Step], first: Int, last: Int) {
  require trace.is_unbroken(steps, first, last)
  claim every minute in steps[first].start..steps[last].end { trace.is_watched(steps, minute) }
  decreases last - first

  if first < last { all_watched(steps, first, last - 1) }
}
