// Lays out each of the tables.
import ./episodes { Episode }
import ./sheet { Sheet, figures, words }
import ./units { degree }
import ./usage { HouseholdUse, StoveUse }

pub type Table = stoves | meals | episodes | days

pub fn build(which: Table, trial: [HouseholdUse]) -> Sheet {
  match which {
    :stoves => stoves_sheet(trial)
    :meals => meals_sheet(trial)
    :episodes => episodes_sheet(trial)
    :days => days_sheet(trial)
  }
}

// Rounds to the nearest whole number. There's no value if `count` is 0.
fn average(total: Int, count: Int) -> Int? {
  if count == 0 { none } else { (2 * total + count).floor_div(2 * count) }
}

fn cell(number: Int?) -> Text {
  if number is some(value) { "{value}" } else { "" }
}

fn stoves_sheet(trial: [HouseholdUse]) -> Sheet {
  var out = Sheet {
    columns: [
      words("household"),
      words("stove"),
      words("kind"),
      figures("minutes"),
      figures("per day"),
      figures("lightings"),
      figures("refuelings"),
      figures("days used"),
      figures("unused"),
      figures("unknown"),
      figures("half-life"),
    ],
  }

  all_days = usage.trial_days(trial)
  for household in trial {
    for stove in household.stoves {
      complete = all_days.filter(day => stove.diary.status(day).is_complete)
      out.add([
        household.name,
        stove.name,
        stove.kind.name,
        total_cell(stove, episode => episode.span.minutes()),
        cell(average(complete.sum(day => stove.diary.cooking_on(day)), complete.size)),
        total_cell(stove, _ => 1),
        total_cell(stove, episode => episode.refuelings.size),
        cell(complete.count(day => stove.diary.status(day) is :used)),
        cell(complete.count(day => stove.diary.status(day) is :unused)),
        cell(all_days.size - complete.size),
        cell(stove.half_life),
      ])
    }
  }

  out
}

// A stove that was never observed has no total, since 0 would say that it wasn't used.
fn total_cell(stove: StoveUse, amount: fn(Episode) -> Int) -> Text {
  if stove.diary.observed.is_empty() { "" } else { cell(stove.episodes.sum(amount)) }
}

fn meals_sheet(trial: [HouseholdUse]) -> Sheet {
  var out = Sheet {
    columns: [
      words("household"),
      words("began"),
      words("ended"),
      figures("minutes"),
      words("cooked on"),
      words("stoves"),
    ],
  }

  for household in trial {
    for meal in household.meals {
      var names = List<Text>()
      for burn in meal.burns { _ = names.push_unique(household.stoves[burn.stove].name) }
      out.add([
        household.name,
        units.minute_text(meal.span.start),
        units.minute_text(meal.span.end),
        cell(meal.span.minutes()),
        household.mix(meal).text,
        names.join(" + "),
      ])
    }
  }

  out
}

fn episodes_sheet(trial: [HouseholdUse]) -> Sheet {
  var out = Sheet {
    columns: [
      words("household"),
      words("stove"),
      words("lit"),
      words("ended"),
      figures("minutes"),
      figures("peak"),
      words("refueled"),
      words("note"),
    ],
  }

  for household in trial {
    for stove in household.stoves {
      for episode in stove.episodes {
        out.add([
          household.name,
          stove.name,
          units.minute_text(episode.span.start),
          units.minute_text(episode.span.end),
          cell(episode.span.minutes()),
          cell(average(episode.peak, degree)),
          episode.refuelings.map(minute => units.clock_text(minute)).join(" "),
          if episode.is_cut_short { "readings stop" } else { "" },
        ])
      }
    }
  }

  out
}

fn days_sheet(trial: [HouseholdUse]) -> Sheet {
  var out = Sheet {
    columns: [
      words("household"),
      words("stove"),
      words("date"),
      words("status"),
      figures("observed"),
      figures("minutes"),
    ],
  }

  all_days = usage.trial_days(trial)
  for household in trial {
    for stove in household.stoves {
      for day in all_days {
        status = stove.diary.status(day)
        minutes = stove.diary.cooking_on(day)
        out.add([
          household.name,
          stove.name,
          units.date_text(day),
          status.text,
          cell(stove.diary.observed_on(day)),
          if status.is_complete or minutes > 0 { cell(minutes) } else { "" },
        ])
      }
    }
  }

  out
}
