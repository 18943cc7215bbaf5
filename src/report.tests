// These tests draw whole trials, and read the weekly tables that come of them.
import ./days { Diary }
import ./roster { Kind }
import ./units { Span }

const monday = units.day_of(units.parse_minute("2026-03-02 00:00") else panic("it's a time"))

type Minutes = Int where 0 <= it <= 600
type TrialDay = Int where 0 <= it < 21

// The logger dies at the start of a day, or at noon, and is back some midnights later.
data Outage { day: TrialDay, is_from_noon: Bool, days: OutageDays }
type OutageDays = Int where 1 <= it <= 8
type Outages = List<Outage> where it.size <= 3

// A stove is lit at 09:00, for the minutes of each day in turn.
data DrawnStove { kind: Kind, minutes: [Minutes; 21], outages: Outages }
type DrawnHome = List<DrawnStove> where 1 <= it.size <= 3
type DrawnHomes = List<DrawnHome> where 1 <= it.size <= 4

fn DrawnStove.minutes_alive(self, day: Int) -> Int {
  dead = @outages.filter(outage => outage.day <= day < outage.day + outage.days)
  if dead.is_empty() { return 1440 }
  if dead.all(outage => outage.day == day and outage.is_from_noon) { 720 } else { 0 }
}

fn DrawnStove.studied(self) -> StoveUse {
  var observed = List<Span>(), cooking = List<Span>()
  for day, minutes in @minutes {
    midnight = (monday + day) * 1440
    died = midnight + @minutes_alive(day)
    if died == midnight { continue }
    observed.push(Span { start: midnight, end: died })
    lit = midnight + 540
    if minutes > 0 {
      cooking.push(Span { start: lit, end: min(lit + minutes, died) })
    }
  }

  diary = Diary(observed, cooking)
  StoveUse { name: "stove", kind: @kind, half_life: none, episodes: [], diary }
}

fn trial_of(homes: [DrawnHome]) -> List<HouseholdUse> {
  homes.map(home => HouseholdUse("home", home.map(stove => stove.studied())))
}

fn Sheet.under(self, heading: Str) -> List<Text> {
  at = @columns.find_where(column => column.heading == heading) else panic("it's a column")
  @rows.map(row => row[at])
}

test "if every week's cooking is the same, no dead loggers make a change" (homes: DrawnHomes) {
  var steady = homes
  for edit home in steady {
    for edit stove in home {
      for day in 7..21 { stove.minutes[day] = stove.minutes[day - 7] }
    }
  }

  for which in [Table.weeks, :household_weeks] {
    for change in build(which, trial_of(steady)).under("change") { expect change is "0" | "" }
  }
}

fn plain_percent(homes: [DrawnHome], days: [(Int, Int)]) -> Int? {
  var on_new = 0, on_all = 0
  for (home, day) in days {
    for stove in homes[home] {
      on_all += stove.minutes[day]
      if stove.kind is :new { on_new += stove.minutes[day] }
    }
  }

  if on_all == 0 { return none }
  100 * on_new / on_all + if 2 * (100 * on_new % on_all) >= on_all { 1 } else { 0 }
}

// A week's `compared` and `change`, worked out from the cooking and outages that were drawn.
fn plain_cells(homes: [DrawnHome], week: Int) -> (Text, Text) {
  var compared = List<(Int, Int)>()
  for at, home in homes {
    for day in max(7 * week, 7)..7 * week + 7 {
      if home.all(stove => stove.minutes_alive(day) == 1440 == stove.minutes_alive(day - 7)) {
        compared.push((at, day))
      }
    }
  }

  now = plain_percent(homes, compared)
  then = plain_percent(homes, compared.map(((home, day)) => (home, day - 7)))
  (some(later), some(earlier)) = (now, then) else return ("{compared.size}", "")
  ("{compared.size}", "{if later > earlier { "+" } else { "" }}{later - earlier}")
}

test "the weekly tables compare what a plain model does" (homes: DrawnHomes) {
  // A trial has just the weeks from the first that any logger saw to the last.
  var seen = List<Int>()
  for day in 0..21 {
    if homes.any(home => home.any(stove => stove.minutes_alive(day) > 0)) { seen.push(day / 7) }
  }

  weeks =
    [0, 1, 2].filter(week => seen.any(each => each <= week) and seen.any(each => each >= week))
  var by_household = List<(Text, Text)>()
  for home in homes {
    by_household.append(weeks.map(week => plain_cells([home], week)))
  }

  pooled = weeks.map(week => plain_cells(homes, week))
  for (which, cells) in [(Table.weeks, pooled), (Table.household_weeks, by_household)] {
    sheet = build(which, trial_of(homes))
    expect sheet.under("compared") == cells.map(each => each.0)
    expect sheet.under("change") == cells.map(each => each.1)
  }
}

// A logger whose clock was reset can start there.
test "the first days of 1970 have no week before them" {
  diary = Diary([Span { start: 0, end: 8 * 1440 }], [])
  stove = StoveUse { name: "jiko", kind: :new, half_life: none, episodes: [], diary }
  expect build(:weeks, [HouseholdUse("Akinyi", [stove])]).under("compared") == ["0", "1"]
}
