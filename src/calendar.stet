// Which days a trial has.
import ./households { HouseholdUse }
import ./units { Day }

// Every day from the first on which any stove was observed to the last.
pub fn trial_days(households: [HouseholdUse]) -> List<Day> {
  // No day is listed twice or skipped, and none that was observed is left off.
  claim every i in 1..result.size { result[i] == result[i - 1] + 1 }
  claim every household in households {
    every stove in household.stoves {
      every day: Day {
        if stove.diary.observed_on(day) != 0 { result.has(day) }
      }
    }
  }

  seen = households.flat_map(
    household => household.stoves.flat_map(stove => stove.diary.observed.keys())
  )
  var all = List<Day>()
  if seen.min() is some(first) and seen.max() is some(last) {
    for day in first..last + 1 {
      invariant all.size == day - first and every i in 0..all.size { all[i] == first + i }

      all.push(day)
    }

    prove every day in seen { all[day - first] == day }
  }

  all
}
