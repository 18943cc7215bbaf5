// Sorts a stove's days into those with use, those without, and those that nobody can speak for.
import ./units { Dates, Day, Span, are_apart, covers, minutes_per_day }

// Logs seldom begin and end at midnight exactly, so a day may lack this many minutes.
const most_unobserved = 30

// A stove's day is unknown if the household had the stove, and the day isn't complete.
pub table Status | text: Str | is_complete: Bool | is_unknown: Bool {
  used           | "used"    | true              | false
  unused         | "unused"  | true              | false
  partial        | "partial" | false             | true
  no_data        | "no data" | false             | true
  absent         | "absent"  | false             | false
}

// One stove's minutes on each day. A day that isn't listed has none.
pub data Diary { observed: Map<Day, Int>, cooking: Map<Day, Int>, dates: Dates }

spec fn overlap(span: Span, day: Int) -> Int {
  max(min(span.end, (day + 1) * 1440) - max(span.start, day * 1440), 0)
}

spec fn minutes_on(spans: [Span], day: Int) -> Int { spans.sum(span => overlap(span, day)) }

// How many of the day's 1,440 minutes are in some span. This can't count a minute twice.
pub spec fn minutes_covered(spans: [Span], day: Int) -> Int {
  range_list(day * 1440, (day + 1) * 1440).count(minute => covers(spans, minute))
}

// Adding up spans that are apart counts each of their minutes once.
proof fn counted_once(spans: [Span], day: Int) {
  require are_apart(spans)
  claim minutes_on(spans, day) == minutes_covered(spans, day)

  if spans.last() is some(last) {
    earlier = spans[..spans.size - 1]
    counted_once(earlier, day)
    adds_its_own(earlier, last, day * 1440, (day + 1) * 1440)
  }
}

proof fn adds_its_own(earlier: [Span], last: Span, from: Int, to: Int) {
  require from <= to, every span in earlier { span.end <= last.start }
  claim range_list(from, to).count(minute => covers(earlier + [last], minute))
    == range_list(from, to).count(minute => covers(earlier, minute))
      + max(min(last.end, to) - max(last.start, from), 0)
  decreases to - from

  if from < to { adds_its_own(earlier, last, from, to - 1) }
}

pub fn Diary.new(observed: [Span], cooking: [Span], dates: Dates = Dates {}) -> Diary {
  proved require are_apart(observed) and are_apart(cooking)

  // No minute is lost or counted twice.
  claim every day: Day {
    result.observed_on(day) == minutes_covered(observed, day)
      and result.cooking_on(day) == minutes_covered(cooking, day)
  } by {
    // This is where the spans have to be apart.
    counted_once(observed, day)
    counted_once(cooking, day)
  }

  // A day gets exactly the minutes that fall in it, even from a fire that burns past midnight.
  claim every day: Day { result.cooking_on(day) == minutes_on(cooking, day) }

  // A day is unused only if the stove was watched for all but half an hour, and never lit.
  claim every day: Day {
    (result.status(day) is :unused)
      == (dates.has_day(day)
        and minutes_on(observed, day) >= 1410
        and minutes_on(cooking, day) == 0)
  }

  claim every day: Day {
    result.status(day).is_complete == (dates.has_day(day) and minutes_on(observed, day) >= 1410)
  }

  Diary { observed: split_by_day(observed), cooking: split_by_day(cooking), dates }
}

fn split_by_day(spans: [Span]) -> Map<Day, Int> {
  claim every day: Day { (result.get(day) else 0) == minutes_on(spans, day) }

  var minutes = Map<Day, Int>()
  for at, span in spans {
    for day in units.day_of(span.start)..units.day_of(span.end - 1) + 1 {
      invariant every other: Day {
        (minutes.get(other) else 0)
          == minutes_on(spans[..at], other) + if other < day { overlap(span, other) } else { 0 }
      }

      from = max(span.start, day * minutes_per_day)
      to = min(span.end, (day + 1) * minutes_per_day)
      minutes.get_or_insert(day, 0) += to - from
    }
  }

  minutes
}

pub fn Diary.observed_on(self, day: Day) -> Int { @observed.get(day) else 0 }
pub fn Diary.cooking_on(self, day: Day) -> Int { @cooking.get(day) else 0 }

pub fn Diary.status(self, day: Day) -> Status {
  if not @dates.has_day(day) { return :absent }
  observed = @observed_on(day)
  if observed == 0 { return :no_data }
  if observed < minutes_per_day - most_unobserved { return :partial }
  if @cooking_on(day) == 0 { :unused } else { :used }
}

test "a fire that burns past midnight is split between its days" {
  diary = Diary([Span { start: 0, end: 4320 }], [Span { start: 1400, end: 1500 }])
  expect [diary.cooking_on(0), diary.cooking_on(1)] == [40, 60]
  expect [diary.status(1), diary.status(2), diary.status(3)] == [Status.used, :unused, :no_data]
}

test "a day that lacks more than half an hour is partial, with or without cooking" {
  expect Diary([Span { start: 0, end: 1410 }], []).status(0) == :unused
  expect Diary([Span { start: 0, end: 1409 }], []).status(0) == :partial
  expect Diary([Span { start: 0, end: 1409 }], [Span { start: 5, end: 50 }]).status(0) == :partial
}
