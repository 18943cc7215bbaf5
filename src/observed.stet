// Finds the time in which a stove's log would have shown any fire.
import ./behavior { Margin }
import ./fire_rules
import ./fuel
import ./trace { Step }
import ./units { Span }

fn span_of(step: Step) -> Span { Span { start: step.start, end: step.end } }

// Since the last gap in its log, the stove has been seen cool or given fresh fuel.
spec fn is_in_view(steps: [Step], at: Int, margin: Int) -> Bool {
  any first in 0..at + 1 {
    trace.is_unbroken(steps, first, at)
      and (steps[first].excess_before() < margin or fuel.is_fueled(steps, first, margin))
  }
}

// A logger that wakes on a hot stove has missed the lighting, so no episode can show that fire.
// That time is unobserved too, until the stove cools or gets fresh fuel.
pub fn spans(steps: [Step], margin: Margin) -> List<Span> {
  proved require trace.are_in_order(steps)
  claim units.are_apart(result)
  claim every span: Span {
    if fire_rules.is_lit_in_view(span, steps, margin) {
      every minute in span.start..span.end { units.covers(result, minute) }
    }
  }

  claim every span in result {
    any at in 0..steps.size { span == span_of(steps[at]) and is_in_view(steps, at, margin) }
  }

  claim every at in 0..steps.size {
    if is_in_view(steps, at, margin) { result.has(span_of(steps[at])) }
  }

  var seen = List<Span>(), is_blind = true
  for at, step in steps {
    invariant is_blind == not is_in_view(steps, at - 1, margin)

    invariant every done in 0..at {
      if is_in_view(steps, done, margin) { seen.has(span_of(steps[done])) }
    }

    if at > 0 and step.start != steps[at - 1].end { is_blind = true }
    if step.excess_before() < margin or fuel.is_fueled(steps, at, margin) { is_blind = false }
    if not is_blind { seen.push(span_of(step)) }
  }

  prove every first in 0..steps.size {
    every last in first..steps.size {
      if trace.is_unbroken(steps, first, last) and fuel.is_fueled(steps, first, margin) {
        every minute in steps[first].start..steps[last].end { units.covers(seen, minute) }
      }
    }
  } by {
    all_covered(steps, first, last, seen)
  }

  seen
}

proof fn all_covered(steps: [Step], first: Int, last: Int, seen: [Span]) {
  require trace.is_unbroken(steps, first, last)
  require every at in first..last + 1 { seen.has(span_of(steps[at])) }
  claim every minute in steps[first].start..steps[last].end { units.covers(seen, minute) }
  decreases last - first

  if first < last { all_covered(steps, first, last - 1, seen) }
}
