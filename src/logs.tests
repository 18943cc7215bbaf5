fn log_in(text: Str, sensor: Sensor) -> Log { clean(parse(text, sensor), sensor) }

// A log with a reading every `interval` minutes from the start of 1970.
fn log_of(cells: [Text], sensor: Sensor = :stove, interval: Int = 10) -> Log {
  var text = "time,celsius\n"
  for index, cell in cells { text.add("{units.minute_text(index * interval)},{cell}\n") }
  log_in(text, sensor)
}

fn Log.temperatures(self) -> List<Int> { @readings.map(reading => reading.temperature) }

test "readings are put in order, with one for each minute" {
  text = "time,celsius\n1970-01-01 00:10,21.0625\n1970-01-01 00:00,20\n1970-01-01 00:10:30,21.5\n"
  expect log_in(text, :stove).readings
    == [Reading { at: 0, temperature: 2000 }, Reading { at: 10, temperature: 2106 }]
}

test "blanks, error codes and a lone spike are left out and counted" {
  log = log_of(["20", each("", "NA", "NaN", "-127", "0", "9999", "1e300", "85"), "21"])
  expect log.temperatures() == [2000, 2100]
  expect log.faulty_count == 1
}

test "a short fire isn't a spike" {
  expect log_of(["20", "85", "45", "30"]).temperatures() == [2000, 8500, 4500, 3000]
  expect log_of(["100", "140", "101"]).faulty_count == 0
}

test "a frost is a reading outdoors" {
  expect log_of(["-1.5", "0"], :outdoor).temperatures() == [-150, 0]
}

test "a logger that repeats one value for too long is stuck" {
  (sensor, hours) = each((Sensor.stove, 6), (Sensor.outdoor, 24))
  expect log_of(List.filled(hours, "20"), sensor, 60).stuck_count == 0
  log = log_of(List.filled(hours + 1, "20") + ["21"], sensor, 60)
  expect log.temperatures() == [2100]
  expect log.stuck_count == hours + 1
}

test "a logger that comes back from six hours' silence with the same value is stuck" {
  log = log_of(["21", "20", "", "", "", "", "", "20", "22"], :stove, 60)
  expect log.temperatures() == [2100, 2200]
}

test "a file with no rows is a logger that never ran" {
  expect log_in(each("", "time,celsius\n"), :stove).readings.is_empty()
}

test "a row that can't be read names its line" {
  row = each("2026-03-02 06:40,warm", "2026-02-30 06:40,20", ",20", "2026-03-02 06:40")
  expect parse("time,celsius\n2026-03-02 06:30,20\n{row}\n", :stove) fails Mistake { line: 3, .. }
}

test "a damaged file is read or refused" (position: u8, byte: u8) {
  var bytes = copy "time,celsius\n2026-03-02 06:30,20.5\n2026-03-02T06:40:00+03:00,\"85\"\n".bytes
  bytes[Int(position) % bytes.size] = byte
  log = log_in(bytes.utf8_lossy(), :stove) catch _ { return }
  expect log.readings.size <= 2
}
