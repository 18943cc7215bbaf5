const listed = "household,stove,kind,log\nAkinyi,jiko,new,\nAkinyi,hearth,old,h\nBaraka,jiko,new,\n"

// A file is known by its first letter.
fn rows_in(rows: Str) -> List<Placement> {
  parse("household,stove,log,placed,removed\n{rows}\n", roster.parse(listed), (_, log) => FileId {
    device: 0,
    inode: Int(log[0]),
  })
}

test "a row finds its stove however it's capitalized, and its times are read as in logs" {
  rows = rows_in("baraka, JIKO ,a,1970-01-01 01:00:59,\n,,,,\nAkinyi,jiko,b,,1970-01-01T00:00Z")
  expect rows.map(row => (row.line, row.stove.line, row.stay))
    == [(2, 4, Stay { placed: 60 }), (4, 2, Stay { removed: 180 })]
}

test "a mistake in placements.csv names its line" {
  row = each(
    "Akinyi,jiko,b,noon,",
    "Akinyi,jiko,b,,2026-02-30 12:00",
    "Akinyi,jiko,b,2026-03-02 12:00,2026-03-02 12:00",
    "Akinyi,jiko,b,2026-03-02 12:00,2026-03-02 11:59",
    "Akinyi,jiko,,,",
    "Akinyi,hearth,b,,",
    "Baraka,hearth,b,,",
    "Chebet,jiko,b,,",
  )
  expect rows_in("Baraka,jiko,a,,\n{row}") fails Mistake { line: 3, .. }
}

// The first and last minutes that count, in a log of every minute of three days.
fn ends_counted(stay: Stay, dates: Dates = Dates {}) -> (Minute, Minute)? {
  kept = counted(List.filled_by(4321, at => Entry { at, temperature: 2000 }), stay, dates)
  ((try kept.first()).at, (try kept.last()).at)
}

test "readings count from ten minutes after placing up to removal, within the stove's dates" {
  expect ends_counted(Stay {}) == (0, 4320)
  expect ends_counted(Stay { placed: 100, removed: 200 }) == (110, 200)
  expect ends_counted(Stay { placed: 100, removed: 110 }) == (110, 110)
  expect ends_counted(Stay { placed: 100, removed: 109 }) is none
  expect ends_counted(Stay { placed: 100 }, Dates { first: 1, last: 1 }) == (1440, 2880)
  expect ends_counted(Stay { placed: 1435, removed: 2000 }, Dates { first: 1 }) == (1445, 2000)
}

// A row lasts from the start of one of a day's hours to the end of the same or a later one.
type Hour = Int where 0 <= it < 6
data DrawnRow { is_baraka: Bool, is_on_b: Bool, one: Hour?, other: Hour? }
type DrawnRows = List<DrawnRow> where it.size <= 4

fn DrawnRow.ends(self) -> (Hour?, Hour?) {
  if @one is some(a) and @other is some(b) and a > b { (@other, @one) } else { (@one, @other) }
}

fn DrawnRow.has(self, hour: Int) -> Bool {
  (first, last) = @ends()
  (first else hour) <= hour <= (last else hour)
}

fn DrawnRow.line(self) -> Text {
  (first, last) = @ends()
  placed = first.map(hour => units.minute_text(hour * 60)) else ""
  removed = last.map(hour => units.minute_text(hour * 60 + 60)) else ""
  "{if @is_baraka { "Baraka" } else { "Akinyi" }},jiko,{if @is_on_b { "b" } else { "a" }},{placed},{removed}"
}

test "rows are refused exactly if some hour has two on one stove or one file" (rows: DrawnRows) {
  var is_doubled = false
  for hour in 0..6 {
    for which in [false, true] {
      now = rows.filter(row => row.has(hour))
      if now.count(row => row.is_baraka == which) > 1 { is_doubled = true }
      if now.count(row => row.is_on_b == which) > 1 { is_doubled = true }
    }
  }

  text = rows.map(row => row.line()).join("\n")
  if is_doubled {
    expect rows_in(text) fails Mistake { .. }
  } else {
    expect rows_in(text).size == rows.size
  }
}
