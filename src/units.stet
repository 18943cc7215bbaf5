// Times and temperatures, as whole numbers.
import time
import zone

pub const minutes_per_day = 1440

// Kenya is three hours ahead of UTC all year.
const utc_offset_minutes = 180

// Local time, in minutes since the start of 1970, as far as the end of the year 9999.
pub type Minute = Int where 0 <= it < 2_932_897 * minutes_per_day

// A local date, in days since the start of 1970.
pub type Day = Int where 0 <= it < 2_932_897

// The minutes from `start` up to, but not including, `end`.
pub data Span { start: Minute, end: Minute } where start < end

pub fn Span.minutes(self) -> Int { @end - @start }

// Each span starts after the one before it has ended.
pub spec fn are_apart(spans: [Span]) -> Bool {
  every i in 1..spans.size { spans[i - 1].end <= spans[i].start }
}

pub spec fn covers(spans: [Span], minute: Int) -> Bool {
  any span in spans { span.start <= minute < span.end }
}

// The days on which a household had a stove, with both ends included. None sets no limit.
pub data Dates { first: time.DayNumber? = none, last: time.DayNumber? = none }

pub spec fn is_day_within(dates: Dates, day: Int) -> Bool {
  (dates.first else day) <= day <= (dates.last else day)
}

pub fn Dates.has_day(self, day: Day) -> Bool {
  claim result == is_day_within(self, day)

  (@first is not some(first) or first <= day) and (@last is not some(last) or day <= last)
}

pub spec fn is_minute_within(dates: Dates, minute: Int) -> Bool {
  (if dates.first is some(first) { first * 1440 <= minute })
    and (if dates.last is some(last) { minute <= last * 1440 + 1440 })
}

// The midnight that ends the last day is included, since its reading closes that day.
pub fn Dates.has_minute(self, minute: Minute) -> Bool {
  (@first is not some(first) or first * minutes_per_day <= minute)
    and (@last is not some(last) or minute <= (last + 1) * minutes_per_day)
}

// Temperatures, and the differences between them, are in hundredths of a degree Celsius.
pub const degree = 100

// There's room for the hottest reading of a stove, plus the most that `swing.lift` can add.
pub type Temperature = Int where -100 * degree <= it <= 2500 * degree

// Reads an ISO 8601 date and time, and drops its seconds. It's local unless it has an offset.
pub fn parse_minute(text: Str) -> Minute? {
  parsed = try zone.parse_iso8601(text)
  written = parsed.local_time()
  minute = written.date.day_number() * minutes_per_day
    + Int(written.time.hour) * 60
    + Int(written.time.minute)
  shift = if parsed.offset is some(seconds) { utc_offset_minutes - seconds / 60 } else { 0 }
  Minute.of(minute + shift)
}

pub fn day_of(minute: Minute) -> Day { minute / minutes_per_day }

// The Monday that starts this day's week.
pub fn week_of(day: Day) -> time.Date { time.Date.from_day_number(day).monday() }

pub fn date_text(day: Day) -> Text { "{time.Date.from_day_number(day)}" }

pub fn clock_text(minute: Minute) -> Text {
  "{(minute % minutes_per_day / 60).zero_pad(2)}:{(minute % 60).zero_pad(2)}"
}

pub fn minute_text(minute: Minute) -> Text { "{date_text(day_of(minute))} {clock_text(minute)}" }

test "a time is local unless it has an offset" {
  text = each("2026-03-02 01:05", "2026-03-02T01:05:59+03:00", "2026-03-01T22:05:00Z")
  expect parse_minute(text).map(minute => minute_text(minute)) == "2026-03-02 01:05"
}

expect parse_minute(each("02/03/2026 01:05", "1969-12-31 23:59", "9999-12-31T23:00Z")) is none
