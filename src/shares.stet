// Adds up how a household's cooking divides between its new and old stoves.
import ./households { HouseholdUse }
import ./meals { Pause }
import ./roster { Kind }
import ./units { Day }
import ./usage

// Minutes and meals come only from the days that were counted.
pub data Tally {
  days_counted: Int = 0,
  days_left_out: Int = 0,
  new_minutes: Int = 0,
  old_minutes: Int = 0,
  new_only_meals: Int = 0,
  old_only_meals: Int = 0,
  both_meals: Int = 0,
}

pub fn Tally.add(edit self, other: Tally) {
  @days_counted += other.days_counted
  @days_left_out += other.days_left_out
  @new_minutes += other.new_minutes
  @old_minutes += other.old_minutes
  @new_only_meals += other.new_only_meals
  @old_only_meals += other.old_only_meals
  @both_meals += other.both_meals
}

// Counting just the stoves whose loggers were alive would hand them the share of the dead one.
fn is_left_out(household: HouseholdUse, day: Day) -> Bool {
  household.stoves.any(stove => stove.diary.status(day).is_unknown)
}

// A day on which every stove is absent is neither counted nor left out.
fn is_counted(household: HouseholdUse, day: Day) -> Bool {
  household.stoves.any(stove => stove.diary.status(day).is_complete)
    and not is_left_out(household, day)
}

fn minutes(household: HouseholdUse, kind: Kind, day: Day) -> Int {
  household.stoves.sum(stove => if stove.kind == kind { stove.diary.cooking_on(day) } else { 0 })
}

spec fn has_a_stove(household: HouseholdUse, day: Day) -> Bool {
  any stove in household.stoves { units.is_day_within(stove.diary.dates, day) }
}

// The household had a stove on this day, and a logger was alive on each one that it had.
spec fn is_seen(household: HouseholdUse, day: Day) -> Bool {
  has_a_stove(household, day) and every stove in household.stoves {
    if units.is_day_within(stove.diary.dates, day) {
      (stove.diary.observed.get(day) else 0) >= 1410
    }
  }
}

// The cooking of one kind of stove, on such a day.
spec fn comparable_minutes(household: HouseholdUse, kind: Kind, day: Day) -> Int {
  if not is_seen(household, day) { return 0 }
  household.stoves.sum(stove => if stove.kind == kind {
    stove.diary.cooking.get(day) else 0
  } else {
    0
  })
}

pub fn tally(household: HouseholdUse, days: [Day]) -> Tally {
  // A day with a dead logger adds nothing to either side, and every other day adds all its minutes.
  claim result.new_minutes == days.sum(day => comparable_minutes(household, :new, day))
  claim result.old_minutes == days.sum(day => comparable_minutes(household, :old, day))
  claim result.days_counted + result.days_left_out == days.count(day => has_a_stove(household, day))
  claim result.days_counted == days.count(day => is_seen(household, day))

  var total = Tally {}
  for day in days {
    if is_left_out(household, day) { total.days_left_out += 1 }
    if not is_counted(household, day) { continue }

    total.days_counted += 1
    total.new_minutes += minutes(household, :new, day)
    total.old_minutes += minutes(household, :old, day)
    for meal in household.meals_begun_on(day) {
      match household.mix(meal) {
        :new_only => total.new_only_meals += 1
        :old_only => total.old_only_meals += 1
        :both => total.both_meals += 1
        :unsure => {}  // It ran past midnight, into a day with a dead logger.
      }
    }
  }

  total
}

// Both sides of a share, and the days that it covers, are the same at any two pauses.
pub proof fn pause_changes_no_share(
  name: Str,
  stoves: List<usage.StoveUse>,
  days: [Day],
  one: Pause,
  other: Pause,
) {
  claim if tally(HouseholdUse(name, stoves, one), days) returns a {
    if tally(HouseholdUse(name, stoves, other), days) returns b {
      a.new_minutes == b.new_minutes
        and a.old_minutes == b.old_minutes
        and a.days_counted == b.days_counted
        and a.days_left_out == b.days_left_out
    }
  }
}

spec fn is_nearest_percent(percent: Int, part: Int, whole: Int) -> Bool {
  (2 * percent - 1) * whole <= 200 * part < (2 * percent + 1) * whole
}

// Adds up the tallies of these households over the same days.
pub fn pool(households: [HouseholdUse], days: [Day]) -> Tally {
  claim result.new_minutes
    == households.sum(household => days.sum(day => comparable_minutes(household, :new, day)))
  claim result.old_minutes
    == households.sum(household => days.sum(day => comparable_minutes(household, :old, day)))

  var total = Tally {}
  for household in households { total.add(tally(household, days)) }
  total
}

// The new stoves' part of the cooking minutes, to the nearest percent. With no cooking, there's
// none.
pub fn Tally.new_percent(self) -> Int? {
  claim (result is none) == (@new_minutes + @old_minutes == 0)
  claim if result is some(percent) and @new_minutes >= 0 and @old_minutes >= 0 {
    is_nearest_percent(percent, @new_minutes, @new_minutes + @old_minutes)
  }

  total = @new_minutes + @old_minutes
  if total == 0 { none } else { (200 * @new_minutes + total) / (2 * total) }
}

expect Tally { new_minutes: 2, old_minutes: 1 }.new_percent() == 67
expect Tally { old_minutes: 1 }.new_percent() == 0
expect Tally { days_counted: 7 }.new_percent() is none

// The days that can be compared, beside the same households' days seven days before.
pub data Comparison { later: Tally = Tally {}, earlier: Tally = Tally {} }

// The household was seen on this day, and on the one seven days before, whichever stoves it had.
spec fn is_seen_twice(household: HouseholdUse, day: Day) -> Bool {
  day >= 7 and is_seen(household, day) and is_seen(household, day - 7)
}

// This asks nothing of the other days, whose logs may show any part of their cooking.
spec fn cooks_as_before(household: HouseholdUse, days: [Day]) -> Bool {
  every day in days {
    if is_seen_twice(household, day) {
      every stove in household.stoves {
        stove.diary.cooking_on(day) == stove.diary.cooking_on(day - 7)
      }
    }
  }
}

spec fn has_equal_sides(both: Comparison) -> Bool {
  both.later.new_minutes == both.earlier.new_minutes
    and both.later.old_minutes == both.earlier.old_minutes
}

// All the minutes on one kind of stove, `back` days before this one, if this day can be compared.
spec fn side_minutes(household: HouseholdUse, kind: Kind, day: Day, back: Int) -> Int {
  if not is_seen_twice(household, day) or not (0 <= back <= 7) { return 0 }
  household.stoves.sum(stove => if stove.kind == kind {
    stove.diary.cooking.get(day - back) else 0
  } else {
    0
  })
}

spec fn side_total(households: [HouseholdUse], days: [Day], kind: Kind, back: Int) -> Int {
  households.sum(household => days.sum(day => side_minutes(household, kind, day, back)))
}

// A day that's missing from one side is dropped from both. Otherwise, a change in whose cooking was
// seen would pass for a change in the cooking.
pub fn compare(households: [HouseholdUse], days: [Day]) -> Comparison {
  spec is_steady = every household in households { cooks_as_before(household, days) }

  // If nobody cooks differently, no choice of left-out days shows a change.
  claim if is_steady { result.change() is none or result.change() == 0 }

  // No day that can be compared is passed over.
  claim result.later.days_counted
    == households.sum(household => days.count(day => is_seen_twice(household, day)))

  // Each side has every stove's minutes from just those days, or from the ones seven days before.
  claim result.later.new_minutes == side_total(households, days, :new, 0)
  claim result.later.old_minutes == side_total(households, days, :old, 0)
  claim result.earlier.new_minutes == side_total(households, days, :new, 7)
  claim result.earlier.old_minutes == side_total(households, days, :old, 7)

  var both = Comparison {}
  for household in households {
    invariant if is_steady { has_equal_sides(both) }

    own = compare_one(household, days)
    both.later.add(own.later)
    both.earlier.add(own.earlier)
  }

  both
}

fn compare_one(household: HouseholdUse, days: [Day]) -> Comparison {
  claim if cooks_as_before(household, days) { has_equal_sides(result) }
  claim result.later.days_counted == days.count(day => is_seen_twice(household, day))
  claim result.later.new_minutes == days.sum(day => side_minutes(household, :new, day, 0))
  claim result.later.old_minutes == days.sum(day => side_minutes(household, :old, day, 0))
  claim result.earlier.new_minutes == days.sum(day => side_minutes(household, :new, day, 7))
  claim result.earlier.old_minutes == days.sum(day => side_minutes(household, :old, day, 7))

  var both = Comparison {}
  for at, day in days {
    invariant if cooks_as_before(household, days) { has_equal_sides(both) }
    invariant both.later.days_counted == days[..at].count(each => is_seen_twice(household, each))
    invariant both.later.new_minutes
      == days[..at].sum(each => side_minutes(household, :new, each, 0))
    invariant both.later.old_minutes
      == days[..at].sum(each => side_minutes(household, :old, each, 0))
    invariant both.earlier.new_minutes
      == days[..at].sum(each => side_minutes(household, :new, each, 7))
    invariant both.earlier.old_minutes
      == days[..at].sum(each => side_minutes(household, :old, each, 7))

    week_before = Day.of(day - 7) else continue
    if is_counted(household, day) and is_counted(household, week_before) {
      both.later.add(tally(household, [day]))
      both.earlier.add(tally(household, [week_before]))
    }
  }

  both
}

// In percentage points. There's none unless both sides have cooking.
pub fn Comparison.change(self) -> Int? {
  claim match (@later.new_percent(), @earlier.new_percent()) {
    (some(now), some(then)) => result == now - then
    else => result is none
  }

  (try @later.new_percent()) - (try @earlier.new_percent())
}
