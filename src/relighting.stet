// Tells a tail that fresh fuel cuts short from a fire that was only turned down. The stove's usual
// half-life can't, since the tail may be far slower, so this goes by the shape of the fall.
import ./cooling
import ./falls
import ./rounding
import ./trace { Step }

// Returns the first step of the tail that ends at the fuel in step `relit`. A stove that's heading
// for less than `margin` above the air has no fire in it.
pub fn tail_start(steps: [Step], relit: Int, margin: Int) -> Int? {
  require 0 <= relit < steps.size

  end = falls.unlit_count(steps[..relit], :relit_tail)
  var top = end
  while top > 0 and steps[top - 1].rise() < 0 and steps[top - 1].end == steps[top].start {
    top -= 1
  }

  // As in a tail that's left alone, a step is still the fire's if it holds up against the last
  // ones.
  fall = steps[top..end]
  last = try fall.last()
  sample = try fall.find_last_where(step => last.end - step.start >= cooling.tail_sample)
  half_life = try cooling.half_life_over(fall[sample], last)
  first = (fall[..sample].find_last_where(step => cooling.holds_up(step, half_life)) else -1) + 1
  if last.end - fall[first].start < falls.shortest_tail { return none }

  settled = fall[first..].filter(step => step.start >= fall[first].start + falls.settling_time)

  // The last step that was kept may still have been slowed by the fuel, so it's tried without too.
  is_tail = [settled.size, settled.size - 1].any(size => is_heading_out(settled[..size], margin))
  if is_tail { top + first } else { none }
}

fn is_heading_out(fall: [Step], margin: Int) -> Bool {
  falls.heads_under(margin, fall, rounding.in_short_fall(fall), falls.drop)
}
