// What the logs show of each stove, once the readings themselves are no longer needed.
import ./cooling { HalfLife }
import ./days { Diary }
import ./episodes { Episode, Margin }
import ./logs { Reading }
import ./roster { Kind, Stove }
import ./trace
import ./units { Day, Span }

pub data StoveUse {
  name: Text,
  kind: Kind,
  half_life: HalfLife?,  // none if it was never seen cooling
  episodes: List<Episode>,
  diary: Diary,
}

pub data HouseholdUse { name: Text, stoves: List<StoveUse> }

pub fn study(stove: Stove, readings: [Reading], outdoor: [Reading], margin: Margin) -> StoveUse {
  steps = trace.steps(readings, outdoor)
  half_life = cooling.learn(steps, margin)
  found = episodes.detect(steps, margin, half_life)
  observed = steps.map(step => Span { start: step.start, end: step.end })
  diary = Diary(observed, found.map(episode => episode.span))
  StoveUse { name: stove.name, kind: stove.kind, half_life, episodes: found, diary }
}

// Every day from the first on which any stove was observed to the last.
pub fn trial_days(households: [HouseholdUse]) -> List<Day> {
  seen = households.flat_map(
    household => household.stoves.flat_map(stove => stove.diary.observed.keys())
  )
  var all = List<Day>()
  if seen.min() is some(first) and seen.max() is some(last) {
    for day in first..=last { all.push(day) }
  }

  all
}
