// Tells a tail that fresh fuel cuts short from a fire that was only turned down. The stove's usual
// half-life can't, since the tail may be far slower, so this goes by the shape of the fall.
import ./cooling
import ./falls
import ./rounding
import ./trace { Step }

// A fall that lasts fewer minutes than this is left to the stove's usual half-life.
pub const shortest_tail = 40

// The fire may have burned into a fall's first minutes, and the logger lags behind it.
pub const settling_time = 10

// Returns the first step of the tail that ends at the fuel in step `relit`. A stove that's heading
// for less than `margin` above the air has no fire in it.
pub fn tail_start(steps: [Step], relit: Int, margin: Int) -> Int? {
  require 0 <= relit < steps.size

  end = falls.unlit_count(steps[..relit], :relit_tail)
  var top = end
  while top > 0 and steps[top - 1].rise() < 0 and steps[top - 1].end == steps[top].start {
    top -= 1
  }

  // As in a tail that's left alone, a step is still the fire's if it holds up against the last
  // ones.
  fall = steps[top..end]
  last = try fall.last()
  sample = try fall.find_last_where(step => last.end - step.start >= cooling.tail_sample)
  half_life = try cooling.half_life_over(fall[sample], last)
  first = (fall[..sample].find_last_where(step => cooling.holds_up(step, half_life)) else -1) + 1
  if last.end - fall[first].start < shortest_tail { return none }

  settled = fall[first..].filter(step => step.start >= fall[first].start + settling_time)

  // The last step that was kept may still have been slowed by the fuel, so it's tried without too.
  is_tail = [settled.size, settled.size - 1].any(
    size => heads_under(
      margin,
      settled[..size],
      rounding.in_short_fall(settled[..size]),
      falls.drop,
    )
  )
  if is_tail { top + first } else { none }
}

// A stove falls in proportion to its height above where it will settle. So if that's under `level`,
// the second half of the fall is the faster for its height above `level`.
pub fn heads_under(level: Int, fall: [Step], doubt: Int, drop: fn([Step]) -> Int) -> Bool {
  if fall.size < 2 { return false }
  (early, late) = (fall[..fall.size / 2], fall[fall.size / 2..])
  if area_above(level, early) <= 0 { return false }

  // A fall gets no credit for speeding up beyond a tail's pace, as noise or a cloud can make it.
  early_drop = drop(early)
  tail_drop = early_drop * area_above(0, late) / area_above(0, early)
  late_drop = min(drop(late), tail_drop)
  (late_drop - doubt) * area_above(level, early) > (early_drop + doubt) * area_above(level, late)
}

// The stove's height above `level`, added up over each minute.
fn area_above(level: Int, steps: [Step]) -> Int {
  steps.sum(step => ((step.excess_before() + step.excess_after()) / 2 - level) * step.minutes())
}
