// Lays out each of the tables.
import ./calendar
import ./episodes { Episode }
import ./households { HouseholdUse }
import ./meals { Pause }
import ./shares { Comparison, Tally }
import ./sheet { Column, Sheet, figures, words }
import ./units { Day, degree }
import ./usage { StoveUse }

pub type Table = stoves | households | weeks | household_weeks | meals | episodes | days

// The three tables that sum up a trial, each under a few words on how to read it.
pub fn summary(trial: [HouseholdUse], pause: Pause) -> Text {
  on_both = if pause == 0 {
    "on both at once."
  } else {
    "on both. Pauses under {pause} min are joined."
  }

  """
    COOKING ON EACH STOVE
    A day is unknown, and not in the minutes per day, if a logger was dead for part of it.
    The half-life is the minutes that the stove takes to cool halfway to the outdoor air.

    {stoves_sheet(trial).aligned()}
    MEALS IN EACH HOUSEHOLD
    Meals cooked on the new stove only, on the old only, or {on_both}
    A day is left out unless all of the household's loggers were alive.

    {households_sheet(trial).aligned()}
    THE NEW STOVE'S SHARE BY WEEK
    The same days, with all households together. The change is in percentage points.
    It compares only the days that a household also had counted seven days before.

    {weeks_sheet(trial).aligned()}
    """
}

pub fn build(which: Table, trial: [HouseholdUse]) -> Sheet {
  match which {
    :stoves => stoves_sheet(trial)
    :households => households_sheet(trial)
    :weeks => weeks_sheet(trial)
    :household_weeks => household_weeks_sheet(trial)
    :meals => meals_sheet(trial)
    :episodes => episodes_sheet(trial)
    :days => days_sheet(trial)
  }
}

// Rounds to the nearest whole number. There's no value if `count` is 0.
fn average(total: Int, count: Int) -> Int? {
  if count == 0 { none } else { (2 * total + count).floor_div(2 * count) }
}

fn cell(number: Int?) -> Text {
  if number is some(value) { "{value}" } else { "" }
}

fn stoves_sheet(trial: [HouseholdUse]) -> Sheet {
  var out = Sheet {
    columns: [
      words("household"),
      words("stove"),
      words("kind"),
      figures("minutes"),
      figures("per day"),
      figures("lightings"),
      figures("refuelings"),
      figures("days used"),
      figures("unused"),
      figures("unknown"),
      figures("half-life"),
    ],
  }

  all_days = calendar.trial_days(trial)
  for household in trial {
    for stove in household.stoves {
      complete = all_days.filter(day => stove.diary.status(day).is_complete)
      out.add([
        household.name,
        stove.name,
        stove.kind.name,
        total_cell(stove, episode => episode.span.minutes()),
        cell(average(complete.sum(day => stove.diary.cooking_on(day)), complete.size)),
        total_cell(stove, _ => 1),
        total_cell(stove, episode => episode.refuelings.size),
        cell(complete.count(day => stove.diary.status(day) is :used)),
        cell(complete.count(day => stove.diary.status(day) is :unused)),
        cell(all_days.count(day => stove.diary.status(day).is_unknown)),
        cell(stove.half_life),
      ])
    }
  }

  out
}

// A stove that was never observed has no total, since 0 would say that it wasn't used.
fn total_cell(stove: StoveUse, amount: fn(Episode) -> Int) -> Text {
  if stove.diary.observed.is_empty() { "" } else { cell(stove.episodes.sum(amount)) }
}

const tally_columns: List<Column> = [
  figures("days"),
  figures("left out"),
  figures("new only"),
  figures("old only"),
  figures("both"),
  figures("new min"),
  figures("old min"),
  figures("new %"),
]

fn tally_cells(tally: Tally) -> List<Text> {
  amounts = [
    tally.new_only_meals,
    tally.old_only_meals,
    tally.both_meals,
    tally.new_minutes,
    tally.old_minutes,
  ]
  var cells: List<Text> = [cell(tally.days_counted), cell(tally.days_left_out)]
  for amount in amounts {
    cells.push(if tally.days_counted == 0 { "" } else { cell(amount) })
  }

  cells.push(cell(tally.new_percent()))
  cells
}

fn households_sheet(trial: [HouseholdUse]) -> Sheet {
  var out = Sheet { columns: [words("household")] + tally_columns }
  all_days = calendar.trial_days(trial)
  for household in trial {
    out.add([household.name] + tally_cells(shares.tally(household, all_days)))
  }

  out
}

// A row for each week, with these households pooled.
fn week_rows(households: [HouseholdUse], all_days: [Day]) -> List<List<Text>> {
  var rows = List<List<Text>>()
  for week in all_days.chunks_by(day => units.week_of(day)) {
    tally = shares.pool(households, week)
    comparison = shares.compare(households, week)
    rows.push(["{units.week_of(week[0])}"] + tally_cells(tally) + comparison_cells(comparison))
  }

  rows
}

const comparison_columns: List<Column> = [figures("compared"), figures("change")]

fn comparison_cells(comparison: Comparison) -> List<Text> {
  [cell(comparison.later.days_counted), change_cell(comparison.change())]
}

fn change_cell(change: Int?) -> Text {
  if change is some(points) and points > 0 { "+{points}" } else { cell(change) }
}

fn weeks_sheet(trial: [HouseholdUse]) -> Sheet {
  Sheet {
    columns: [words("week of")] + tally_columns + comparison_columns,
    rows: week_rows(trial, calendar.trial_days(trial)),
  }
}

fn household_weeks_sheet(trial: [HouseholdUse]) -> Sheet {
  var out = Sheet {
    columns: [words("household"), words("week of")] + tally_columns + comparison_columns,
  }

  all_days = calendar.trial_days(trial)
  for at, household in trial {
    for row in week_rows(trial[at..at + 1], all_days) { out.add([household.name] + row) }
  }

  out
}

fn meals_sheet(trial: [HouseholdUse]) -> Sheet {
  var out = Sheet {
    columns: [
      words("household"),
      words("began"),
      words("ended"),
      figures("minutes"),
      words("cooked on"),
      words("stoves"),
    ],
  }

  for household in trial {
    for meal in household.meals {
      var names = List<Text>()
      for burn in meal.burns { _ = names.push_unique(household.stoves[burn.stove].name) }
      out.add([
        household.name,
        units.minute_text(meal.span.start),
        units.minute_text(meal.span.end),
        cell(meal.cooking_minutes),
        household.mix(meal).text,
        names.join(" + "),
      ])
    }
  }

  out
}

fn episodes_sheet(trial: [HouseholdUse]) -> Sheet {
  var out = Sheet {
    columns: [
      words("household"),
      words("stove"),
      words("lit"),
      words("ended"),
      figures("minutes"),
      figures("peak"),
      words("refueled"),
      words("note"),
    ],
  }

  for household in trial {
    for stove in household.stoves {
      for episode in stove.episodes {
        out.add([
          household.name,
          stove.name,
          units.minute_text(episode.span.start),
          units.minute_text(episode.span.end),
          cell(episode.span.minutes()),
          cell(average(episode.peak, degree)),
          episode.refuelings.map(minute => units.clock_text(minute)).join(" "),
          if episode.is_cut_short { "readings stop" } else { "" },
        ])
      }
    }
  }

  out
}

fn days_sheet(trial: [HouseholdUse]) -> Sheet {
  var out = Sheet {
    columns: [
      words("household"),
      words("stove"),
      words("date"),
      words("status"),
      figures("observed"),
      figures("minutes"),
    ],
  }

  all_days = calendar.trial_days(trial)
  for household in trial {
    for stove in household.stoves {
      for day in all_days {
        status = stove.diary.status(day)
        minutes = stove.diary.cooking_on(day)
        out.add([
          household.name,
          stove.name,
          units.date_text(day),
          status.text,
          cell(stove.diary.observed_on(day)),
          if status.is_complete or minutes > 0 { cell(minutes) } else { "" },
        ])
      }
    }
  }

  out
}
