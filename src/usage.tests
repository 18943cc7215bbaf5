import ./kitchen { Fire, Kitchen }
import ./units { degree }

// Studies a stove whose logger is silent between these minutes.
fn with_silence(fires: [Fire], from: Int, to: Int) -> StoveUse {
  kitchen = Kitchen { fires }
  readings = kitchen.stove().filter(reading => not (from < reading.at < to))
  study(Stove { name: "jiko", kind: :new, log: "" }, readings, kitchen.outdoor(), 25 * degree)
}

test "a day isn't unused if its fire was lit while the logger was dead the night before" {
  stove = with_silence([Fire { start: 400, end: 460 }, Fire { start: 1200, end: 1560 }], 1190, 1430)
  expect [stove.diary.status(1), stove.diary.status(2)] == [days.Status.partial, :unused]
}

type Start = Int where 0 <= it <= 4000
type Length = Int where 40 <= it <= 300

test "wherever a silence falls, a day with a fire is never unused" (
  lit: Start,
  burning: Length,
  died: Start,
  dead: Length,
) {
  stove = with_silence([Fire { start: lit, end: lit + burning }], died, died + dead)
  for day in 0..3 {
    fire_minutes = min(lit + burning, (day + 1) * 1440) - max(lit, day * 1440)
    dead_minutes = min(died + dead, (day + 1) * 1440) - max(died, day * 1440)
    if fire_minutes > 40 or dead_minutes > 30 { expect stove.diary.status(day) != :unused }
  }
}
