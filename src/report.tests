// These tests draw whole trials, and read the tables that come of them.
import ./days { Diary }
import ./roster { Kind }
import ./units { Dates, Span }

const monday = units.day_of(units.parse_minute("2026-03-02 00:00") else panic("it's a time"))

type Minutes = Int where 0 <= it <= 600
type TrialDay = Int where 0 <= it < 21

// The logger dies at the start of a day, or at noon, and is back some midnights later.
data Outage { day: TrialDay, is_from_noon: Bool, days: OutageDays }
type OutageDays = Int where 1 <= it <= 8
type Outages = List<Outage> where it.size <= 3

// A household has a stove from one of the trial's days to another, whichever is drawn first.
data DrawnDates { one: TrialDay?, other: TrialDay? }

fn DrawnDates.ends(self) -> (TrialDay?, TrialDay?) {
  if @one is some(a) and @other is some(b) and a > b { (@other, @one) } else { (@one, @other) }
}

fn DrawnDates.has(self, day: Int) -> Bool {
  (first, last) = @ends()
  (first else day) <= day <= (last else day)
}

fn DrawnDates.listed(self) -> Dates {
  (first, last) = @ends()
  Dates { first: first.map(day => monday + day), last: last.map(day => monday + day) }
}

// A stove is lit at 09:00, for the minutes of each day in turn.
data DrawnStove { kind: Kind, minutes: [Minutes; 21], outages: Outages, dates: DrawnDates }
type DrawnHome = List<DrawnStove> where 1 <= it.size <= 3
type DrawnHomes = List<DrawnHome> where 1 <= it.size <= 4

fn DrawnStove.minutes_alive(self, day: Int) -> Int {
  if not @dates.has(day) { return 0 }
  dead = @outages.filter(outage => outage.day <= day < outage.day + outage.days)
  if dead.is_empty() { return 1440 }
  if dead.all(outage => outage.day == day and outage.is_from_noon) { 720 } else { 0 }
}

fn DrawnStove.studied(self) -> StoveUse {
  var observed = List<Span>(), cooking = List<Span>()
  for day, minutes in @minutes {
    midnight = (monday + day) * 1440
    died = midnight + @minutes_alive(day)
    if died == midnight { continue }
    observed.push(Span { start: midnight, end: died })
    lit = midnight + 540
    if minutes > 0 {
      cooking.push(Span { start: lit, end: min(lit + minutes, died) })
    }
  }

  diary = Diary(observed, cooking, @dates.listed())
  StoveUse { name: "stove", kind: @kind, half_life: none, episodes: [], diary }
}

fn trial_of(homes: [DrawnHome]) -> List<HouseholdUse> {
  homes.map(home => HouseholdUse("home", home.map(stove => stove.studied())))
}

fn Sheet.under(self, heading: Str) -> List<Text> {
  at = @columns.find_where(column => column.heading == heading) else panic("it's a column")
  @rows.map(row => row[at])
}

test "if every week's cooking is the same, no dead loggers make a change" (homes: DrawnHomes) {
  var steady = homes
  for edit home in steady {
    for edit stove in home {
      for day in 7..21 { stove.minutes[day] = stove.minutes[day - 7] }

      // Nobody can cook on a stove that they lack, so it rests on that day of every week.
      for day in 0..21 {
        if [0, 7, 14].any(week => not stove.dates.has(week + day % 7)) { stove.minutes[day] = 0 }
      }
    }
  }

  for which in [Table.weeks, :household_weeks] {
    for change in build(which, trial_of(steady)).under("change") { expect change is "0" | "" }
  }
}

fn plain_percent(homes: [DrawnHome], days: [(Int, Int)]) -> Int? {
  var on_new = 0, on_all = 0
  for (home, day) in days {
    for stove in homes[home].filter(each => each.dates.has(day)) {
      on_all += stove.minutes[day]
      if stove.kind is :new { on_new += stove.minutes[day] }
    }
  }

  if on_all == 0 { return none }
  100 * on_new / on_all + if 2 * (100 * on_new % on_all) >= on_all { 1 } else { 0 }
}

fn is_plainly_counted(home: [DrawnStove], day: Int) -> Bool {
  had = home.filter(stove => stove.dates.has(day))
  had.size > 0 and had.all(stove => stove.minutes_alive(day) == 1440)
}

// A week's `compared` and `change`, worked out from the cooking and outages that were drawn.
fn plain_cells(homes: [DrawnHome], week: Int) -> (Text, Text) {
  var compared = List<(Int, Int)>()
  for at, home in homes {
    for day in max(7 * week, 7)..7 * week + 7 {
      if is_plainly_counted(home, day) and is_plainly_counted(home, day - 7) {
        compared.push((at, day))
      }
    }
  }

  now = plain_percent(homes, compared)
  then = plain_percent(homes, compared.map(((home, day)) => (home, day - 7)))
  (some(later), some(earlier)) = (now, then) else return ("{compared.size}", "")
  ("{compared.size}", "{if later > earlier { "+" } else { "" }}{later - earlier}")
}

test "the weekly tables compare what a plain model does" (homes: DrawnHomes) {
  // A trial has just the weeks from the first that any logger saw to the last.
  var seen = List<Int>()
  for day in 0..21 {
    if homes.any(home => home.any(stove => stove.minutes_alive(day) > 0)) { seen.push(day / 7) }
  }

  weeks =
    [0, 1, 2].filter(week => seen.any(each => each <= week) and seen.any(each => each >= week))
  var by_household = List<(Text, Text)>()
  for home in homes {
    by_household.append(weeks.map(week => plain_cells([home], week)))
  }

  pooled = weeks.map(week => plain_cells(homes, week))
  for (which, cells) in [(Table.weeks, pooled), (Table.household_weeks, by_household)] {
    sheet = build(which, trial_of(homes))
    expect sheet.under("compared") == cells.map(each => each.0)
    expect sheet.under("change") == cells.map(each => each.1)
  }
}

// A logger whose clock was reset can start there.
test "the first days of 1970 have no week before them" {
  diary = Diary([Span { start: 0, end: 8 * 1440 }], [])
  stove = StoveUse { name: "jiko", kind: :new, half_life: none, episodes: [], diary }
  expect build(:weeks, [HouseholdUse("Akinyi", [stove])]).under("compared") == ["0", "1"]
}

// The trials below are drawn in slots of six hours, so fires often overlap, touch and pass
// midnight. They run for ten days from a Monday.
const slot_minutes = 360
const slot_count = 40

type Slot = Int where 0 <= it < slot_count
type DeadSlots = List<Slot> where it.size <= 3

data SlottedStove { kind: Kind, lit: [Bool; slot_count], dead: DeadSlots, dates: DrawnDates }
type SlottedHome = List<SlottedStove> where 1 <= it.size <= 3
type SlottedHomes = List<SlottedHome> where 1 <= it.size <= 2

const all_slots: List<Int> = List.filled_by(slot_count, slot => slot)

fn slots_of(day: Int) -> List<Int> { all_slots.filter(slot => slot / 4 == day) }

fn SlottedStove.is_alive(self, slot: Int) -> Bool {
  @dates.has(slot / 4) and not @dead.any(each => each == slot)
}

fn SlottedStove.is_complete(self, day: Int) -> Bool { slots_of(day).all(slot => @is_alive(slot)) }
fn SlottedStove.burns(self, slot: Int) -> Bool { @lit.get(slot) == true and @is_alive(slot) }

fn SlottedStove.minutes_on(self, day: Int) -> Int {
  slot_minutes * slots_of(day).count(slot => @burns(slot))
}

fn had_on(home: [SlottedStove], day: Int) -> List<SlottedStove> {
  home.filter(stove => stove.dates.has(day))
}

// The spans in which this holds of every slot.
fn runs(holds: fn(Int) -> Bool) -> List<Span> {
  all_slots.chunks_by(slot => holds(slot)).filter_map(run => if holds(run[0]) {
    start = monday * 1440 + run[0] * slot_minutes
    some(Span { start, end: start + run.size * slot_minutes })
  } else {
    none
  })
}

fn SlottedStove.studied(self) -> StoveUse {
  spans = runs(slot => @burns(slot))
  found = spans.map(span => Episode { span, refuelings: [], peak: 0, is_cut_short: false })
  diary = Diary(runs(slot => @is_alive(slot)), spans, @dates.listed())
  StoveUse { name: "stove", kind: @kind, half_life: none, episodes: found, diary }
}

fn slotted_trial(homes: [SlottedHome], pause: Pause = 0) -> List<HouseholdUse> {
  homes.map(home => HouseholdUse("home", home.map(stove => stove.studied()), pause))
}

fn Sheet.total(self, heading: Str) -> Int { @under(heading).sum(text => text.to_int() else 0) }

test "every table has the same minutes, and leaves out the same days" (homes: SlottedHomes) {
  var burned = 0, unused = 0, unknown = 0, absent = 0
  var counted = 0, left_out = 0, on_new = 0, on_old = 0
  seen = all_slots.filter(slot => homes.any(home => home.any(stove => stove.is_alive(slot))))
  trial_days = if seen.is_empty() { (0, 0) } else { (seen[0] / 4, seen[seen.size - 1] / 4 + 1) }
  for home in homes {
    for day in trial_days.0..trial_days.1 {
      had = had_on(home, day)
      absent += home.size - had.size
      if had.is_empty() { continue }
      is_counted = had.all(stove => stove.is_complete(day))
      if is_counted { counted += 1 } else { left_out += 1 }
      for stove in had {
        minutes = stove.minutes_on(day)
        burned += minutes
        if not stove.is_complete(day) { unknown += 1 } else if minutes == 0 { unused += 1 }
        if is_counted and stove.kind is :new { on_new += minutes }
        if is_counted and stove.kind is :old { on_old += minutes }
      }
    }
  }

  trial = slotted_trial(homes)
  for which in [Table.stoves, :episodes, :days] {
    expect build(which, trial).total("minutes") == burned
  }

  stoves = build(:stoves, trial)
  expect (stoves.total("unused"), stoves.total("unknown")) == (unused, unknown)
  expect build(:days, trial).under("status").count(status => status == "unused") == unused
  expect build(:days, trial).under("status").count(status => status == "absent") == absent
  for which in [Table.households, :weeks, :household_weeks] {
    sheet = build(which, trial)
    expect (sheet.total("new min"), sheet.total("old min")) == (on_new, on_old)
    expect (sheet.total("days"), sheet.total("left out")) == (counted, left_out)
  }
}

// Each meal's slots. It goes on into a slot if some fire burns in both that one and the one before.
// No pause is as long as a slot, but any lets those be two different fires.
fn plain_meals(home: [SlottedStove], pause: Int) -> List<List<Int>> {
  var meals = List<List<Int>>()
  for slot in all_slots {
    follows_on = home.any(stove => stove.burns(slot)) and home.any(stove => stove.burns(slot - 1))
    if home.any(stove => stove.burns(slot) and stove.burns(slot - 1))
        or (pause > 0 and follows_on) {
      meals[meals.size - 1].push(slot)
    } else if home.any(stove => stove.burns(slot)) {
      meals.push([slot])
    }
  }

  meals
}

fn plain_label(home: [SlottedStove], meal: [Int]) -> Text {
  used = Kind.all.filter(
    kind => home.any(stove => stove.kind == kind and meal.any(slot => stove.burns(slot)))
  )
  [kind] = used else return "both"
  is_sure = meal.all(
    slot => had_on(home, slot / 4).all(stove => stove.kind == kind or stove.is_complete(slot / 4))
  )
  if is_sure { "{kind.name} only" } else { "unsure" }
}

test "meals are labeled and counted as a plain model does" (homes: SlottedHomes) {
  pause: Pause = each(0, 120)
  var lengths = List<Text>(), labels = List<Text>(), counted = List<Text>()
  for home in homes {
    for meal in plain_meals(home, pause) {
      lengths.push("{meal.size * slot_minutes}")
      labels.push(plain_label(home, meal))
      day = meal[0] / 4
      if had_on(home, day).all(stove => stove.is_complete(day)) {
        counted.push(plain_label(home, meal))
      }
    }
  }

  trial = slotted_trial(homes, pause)
  expect build(:meals, trial).under("minutes") == lengths
  expect build(:meals, trial).under("cooked on") == labels
  for which in [Table.households, :weeks, :household_weeks] {
    for heading in ["new only", "old only", "both"] {
      expect build(which, trial).total(heading) == counted.count(label => label == heading)
    }
  }
}
