const header = "household,stove,kind,log\n"

test "stoves are grouped by household, however its name is capitalized" {
  households = parse("{header}Akinyi,jiko,new,a\nBaraka,jiko,NEW,b\n,,,\nakinyi, hearth ,old,c\n")
  expect households.map(household => household.name) == ["Akinyi", "Baraka"]
  expect households[0].stoves == [
    Stove { line: 2, name: "jiko", kind: :new, log: "a" },
    Stove { line: 5, name: "hearth", kind: :old, log: "c" },
  ]
}

test "columns are found by name" {
  households = parse("Log,Village,Kind,Stove,Household\r\na,Siaya,old,hearth,Akinyi\r\n")
  expect households[0].stoves == [Stove { line: 2, name: "hearth", kind: :old, log: "a" }]
}

test "a mistake in stoves.csv names its line" {
  row = each("A,hearth,older,b", "A,,old,b", "A,Jiko,old,b", "B,jiko,new,a", "A,hearth,old")
  expect parse("{header}A,jiko,new,a\n{row}\n") fails Mistake { line: 3, .. }
}

test "a list with no stoves, or without a column, is refused" {
  expect parse(each("", header, "household,stove,log\nA,jiko,a\n")) fails Mistake { line: 1, .. }
}

fn dates_in(columns: Str, cells: Str) -> Dates {
  parse("household,stove,kind,log,{columns}\nA,jiko,new,a,{cells}\n")[0].stoves[0].dates
}

test "a stove may have a first date, a last, or both" {
  expect dates_in("first", "1970-01-03") == Dates { first: 2 }
  expect dates_in("Last", "1970-01-03") == Dates { last: 2 }
  expect dates_in("last,first", "1970-01-03,1970-01-03") == Dates { first: 2, last: 2 }
  expect dates_in("first,last", " , ") == Dates {}
}

test "a date that can't be read, or a last one before the first, names its line" {
  cells = each("16/03/2026,", ",2026-02-30", "2026-03-16 09:30,", "2026-03-16,2026-03-15")
  expect dates_in("first,last", cells) fails Mistake { line: 2, .. }
}
