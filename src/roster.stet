// The list of the trial's stoves, in stoves.csv.
import time
import unicode
import ./input { Mistake }
import ./units { Dates }

pub type Kind = new | old

pub data Stove {
  line: Int,  // its line in stoves.csv, which no other stove has
  name: Text,
  kind: Kind,
  log: Text?,  // its logger's file, inside the trial's folder, or none if placements.csv says
  dates: Dates = Dates {},
}

pub data Household { name: Text, stoves: List<Stove> }

pub fn Household.name_of(self, stove: Stove) -> Text { "{@name}'s {stove.name}" }

// Returns the households in the order that they first appear.
pub fn parse(text: Str) -> List<Household> {
  var households = Map<Text, Household>(), logs = Set<Text>()
  columns: [Str] = ["household", "stove", "kind", "log", "first", "last"]
  input.each_row(
    text,
    columns,
    (line, cells) => {
      [home, name, kind_name, log, first, last] = cells else panic("there's a cell for each column")
      if [home, name, kind_name].any(cell => cell.is_empty()) {
        fail Mistake { line, message: "a stove needs a household, a name and a kind" }
      }

      kind = Kind.from_name(kind_name.lower_ascii())
        else fail Mistake { line, message: "the kind must be new or old, not \"{kind_name}\"" }

      // One log on two stoves would make every meal look as if it used both.
      if logs.has(log) {
        fail Mistake { line, message: "{log} is already another stove's log" }
      }

      if not log.is_empty() { logs.add(log) }

      edit household =
        households.get_or_insert(unicode.name_key(home), Household { name: home, stoves: [] })
      if household.stoves.any(stove => unicode.name_key(stove.name) == unicode.name_key(name)) {
        fail Mistake { line, message: "{home} already has a stove called {name}" }
      }

      household.stoves.push(Stove {
        line,
        name,
        kind,
        log: if log.is_empty() { none } else { log },
        dates: parse_dates(first, last, line),
      })
    },
    optional: ["first", "last"],
  )

  if households.is_empty() { fail Mistake { line: 1, message: "no stoves are listed" } }
  households.values()
}

fn parse_dates(first: Str, last: Str, line: Int) -> Dates {
  dates = Dates { first: parse_date(first, line), last: parse_date(last, line) }
  if dates.first is some(from) and dates.last is some(to) and to < from {
    fail Mistake { line, message: "the last date, {last}, is before the first, {first}" }
  }

  dates
}

fn parse_date(text: Str, line: Int) -> time.DayNumber? {
  if text.is_empty() { return none }
  date = time.Date.parse(text)
    else fail Mistake { line, message: "\"{text}\" isn't a date like 2026-03-16" }
  date.day_number()
}
