// These tests draw whole trials, and read the weekly tables that come of them.
import ./days { Diary }
import ./roster { Kind }
import ./units { Span }

const monday = units.day_of(units.parse_minute("2026-03-02 00:00") else panic("it's a time"))

type Minutes = Int where 0 <= it <= 600
type TrialDay = Int where 0 <= it < 21

// The logger dies at the start of a day, or at noon, and is back some midnights later.
data Outage { day: TrialDay, is_from_noon: Bool, days: OutageDays }
type OutageDays = Int where 1 <= it <= 8
type Outages = List<Outage> where it.size <= 3

// A stove is lit at 09:00, for the minutes of each day in turn.
data DrawnStove { kind: Kind, minutes: [Minutes; 21], outages: Outages }
type DrawnHome = List<DrawnStove> where 1 <= it.size <= 3
type DrawnHomes = List<DrawnHome> where 1 <= it.size <= 4

fn DrawnStove.minutes_alive(self, day: Int) -> Int {
  dead = @outages.filter(outage => outage.day <= day < outage.day + outage.days)
  if dead.is_empty() { return 1440 }
  if dead.all(outage => outage.day == day and outage.is_from_noon) { 720 } else { 0 }
}

fn DrawnStove.studied(self) -> StoveUse {
  var observed = List<Span>(), cooking = List<Span>()
  for day, minutes in @minutes {
    midnight = (monday + day) * 1440
    died = midnight + @minutes_alive(day)
    if died == midnight { continue }
    observed.push(Span { start: midnight, end: died })
    lit = midnight + 540
    if minutes > 0 {
      cooking.push(Span { start: lit, end: min(lit + minutes, died) })
    }
  }

  diary = Diary(observed, cooking)
  StoveUse { name: "stove", kind: @kind, half_life: none, episodes: [], diary }
}

fn trial_of(homes: [DrawnHome]) -> List<HouseholdUse> {
  homes.map(home => HouseholdUse("home", home.map(stove => stove.studied())))
}

fn Sheet.under(self, heading: Str) -> List<Text> {
  at = @columns.find_where(column => column.heading == heading) else panic("it's a column")
  @rows.map(row => row[at])
}

test "if every week's cooking is the same, no dead loggers make a change" (homes: DrawnHomes) {
  var steady = homes
  for edit home in steady {
    for edit stove in home {
      for day in 7..21 { stove.minutes[day] = stove.minutes[day - 7] }
    }
  }

  for which in [Table.weeks, :household_weeks] {
    for change in build(which, trial_of(steady)).under("change") { expect change is "0" | "" }
  }
}
