// Finds each time that a stove was lit, when it was refueled, and when the cooking ended.
import ./behavior { Behavior }
import ./fire_end { End }
import ./fire_rules { is_blaze, is_fire }
import ./lightings { catches_at, is_mostly_unlit }
import ./phases { is_hot }
import ./trace { Step }
import ./units { Minute, Span, Temperature }

pub data Episode {
  span: Span,
  refuelings: List<Minute>,
  peak: Temperature,
  is_cut_short: Bool,  // the readings stop before the fire is known to be out
}

spec fn is_in_one(step: Step, episodes: [Episode]) -> Bool {
  any episode in episodes {
    episode.span.start <= step.start and step.end <= episode.span.end
  }
}

// Returns the episodes in order of time.
pub fn find(steps: [Step], behavior: Behavior) -> List<Episode> {
  require every i in 1..steps.size { steps[i - 1].end <= steps[i].start }
  claim every episode in result {
    is_fire(episode.span, steps, behavior.margin, behavior.half_life)
  }

  claim every episode in result {
    fire_rules.is_lit_in_view(episode.span, steps, behavior.margin)
  }

  // A plain fire is never missed, though its lighting may be dated to the next reading.
  claim every at, step in steps {
    if is_blaze(step, behavior) and not is_mostly_unlit(steps, at, behavior.half_life) {
      is_in_one(step, result)
    }
  }

  // No minute is in two episodes.
  claim every i in 1..result.size { result[i - 1].span.end <= result[i].span.start }

  var episodes = List<Episode>(), at = 0
  while at < steps.size {
    invariant if episodes.last() is some(latest) and at < steps.size {
      latest.span.end <= steps[at].start
    }

    invariant every done in 0..min(at, steps.size) {
      if is_blaze(steps[done], behavior) and not is_mostly_unlit(steps, done, behavior.half_life) {
        is_in_one(steps[done], episodes)
      }
    }

    caught = catches_at(steps, at, behavior) else {
      at += 1
      continue
    }

    End { last, is_cut_short } = fire_end.find(steps, caught, behavior)
    fire = steps[at..last + 1]
    if fire.any(step => is_hot(step, behavior)) {
      span = Span { start: steps[at].start, end: steps[last].end }
      proof trace.all_in_order(steps)
      proof fire_rules.all_watched(steps, at, last)
      proof fire_rules.all_lulls_short(steps, caught, last, behavior)
      prove if caught != at {
        fire_rules.climbs_to_a_fire(span, steps, behavior.margin, behavior.half_life)
      }

      prove is_fire(span, steps, behavior.margin, behavior.half_life)
      episodes.push(Episode {
        span,
        refuelings: lightings.refuelings(steps[caught..last + 1]),
        peak: fire.map(step => step.stove_after).max() else panic("a fire has a step"),
        is_cut_short,
      })
    }

    at = last + 1
  }

  episodes
}
