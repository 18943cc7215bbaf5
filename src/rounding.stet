// How far a logger's rounding can put the change between two of its readings out.
import ./trace { Step }
import ./units { degree }

// Most loggers round to half a degree. This is the allowance for a single step or reading, which
// can't show how its own logger rounds.
pub const usual = degree / 2

// A finer logger than that is still allowed a quarter of a degree, for its noise.
fn shown_by(steps: [Step]) -> Int {
  if steps.all(step => step.rise() % degree == 0) { return degree }
  if steps.all(step => step.rise() % usual == 0) { usual } else { degree / 4 }
}

// A slow fall's curve is slight, and whole degrees can fake one, so it's allowed a whole degree if
// its readings show that. It's never allowed less than the usual.
pub fn in_slow_fall(steps: [Step]) -> Int { max(shown_by(steps), usual) }

// The fall before a relighting may have only a few readings, and a whole degree would hide all of
// its curve. So it's never allowed more than the usual.
pub fn in_short_fall(steps: [Step]) -> Int { min(shown_by(steps), usual) }
