// Sets a stove's readings beside the outdoor temperature.
import ./logs { Reading }
import ./units { Minute, Temperature }

// Over less than this, a logger's noise would swamp the change in temperature.
const shortest_step = 5

// A longer silence could hide a whole meal, so the logger counts as dead for it.
pub const longest_step = 30

// A weather station may report only every three hours.
const longest_outdoor_gap = 180

// The time between two of a stove's readings. Only time that's inside a step was observed.
//
// A fire is measured from the ambient temperature, which is what other modules' comments mean by
// "the air". It's the outdoor temperature, until `swing.lift` raises it to a stove's steep line.
pub data Step {
  start: Minute,
  end: Minute,
  stove_before: Temperature,
  stove_after: Temperature,
  outdoor_before: Temperature,
  outdoor_after: Temperature,
  ambient_before: Temperature,
  ambient_after: Temperature,
} where start < end, end - start <= longest_step

pub fn Step.minutes(self) -> Int { @end - @start }
pub fn Step.rise(self) -> Int { @stove_after - @stove_before }
pub fn Step.ambient_rise(self) -> Int { @ambient_after - @ambient_before }

// How far the stove is above the ambient temperature.
pub fn Step.excess_before(self) -> Int { @stove_before - @ambient_before }
pub fn Step.excess_after(self) -> Int { @stove_after - @ambient_after }

// How far the stove ends above the outdoor air, whatever its line.
pub fn Step.height(self) -> Int { @stove_after - @outdoor_after }

// A stove in the sun can warm by more than the air does, so twice the ambient rise is set aside.
pub fn Step.outpaces_air(self) -> Bool { @rise() > 2 * max(@ambient_rise(), 0) }

pub fn Step.is_weather(self, margin: Int) -> Bool {
  @excess_after() < margin and not @outpaces_air()
}

pub spec fn are_in_order(steps: [Step]) -> Bool {
  every i in 1..steps.size { steps[i - 1].end <= steps[i].start }
}

pub proof fn all_in_order(steps: [Step]) {
  require are_in_order(steps)
  claim every i in 0..steps.size {
    every j in i + 1..steps.size { steps[i].end <= steps[j].start }
  }
}

pub spec fn is_unbroken(steps: [Step], first: Int, last: Int) -> Bool {
  0 <= first <= last < steps.size
    and every at in first + 1..last + 1 { steps[at].start == steps[at - 1].end }
}

pub spec fn is_watched(steps: [Step], minute: Int) -> Bool {
  any step in steps { step.start <= minute < step.end }
}

// No step has been lifted to a line.
pub spec fn are_as_measured(steps: [Step]) -> Bool {
  every step in steps {
    step.ambient_before == step.outdoor_before and step.ambient_after == step.outdoor_after
  }
}

// It's the same step, with an ambient temperature that's no cooler, and that rises no less.
pub spec fn is_raised(measured: Step, step: Step) -> Bool {
  (step.start, step.end) == (measured.start, measured.end)
    and (step.stove_before, step.stove_after) == (measured.stove_before, measured.stove_after)
    and step.outdoor_before == measured.outdoor_before
    and step.outdoor_after == measured.outdoor_after
    and step.ambient_before >= measured.ambient_before
    and step.ambient_after >= measured.ambient_after
    and max(step.ambient_rise(), 0) >= measured.ambient_rise()
}

pub spec fn are_raised(measured: [Step], steps: [Step]) -> Bool {
  steps.size == measured.size and every at in 0..steps.size { is_raised(measured[at], steps[at]) }
}

// The minute is at a reading, or between two that are at most `longest` minutes apart.
pub spec fn is_alive(log: [Reading], minute: Int, longest: Int) -> Bool {
  any before in log {
    any after in log { before.at <= minute <= after.at <= before.at + longest }
  }
}

spec fn is_between_readings(outdoor: [Reading], minute: Int, temperature: Int) -> Bool {
  any a in outdoor {
    any b in outdoor {
      a.at <= minute <= b.at <= a.at + 180
        and min(a.temperature, b.temperature) <= temperature <= max(a.temperature, b.temperature)
    }
  }
}

pub spec fn is_by_time(log: [Reading]) -> Bool {
  every i in 0..log.size {
    every j in i + 1..log.size { log[i].at < log[j].at }
  }
}

// The stove's logger is alive through this minute, and the outdoor one for half an hour either way.
spec fn is_well_logged(stove: [Reading], outdoor: [Reading], minute: Int) -> Bool {
  stove_is_alive = any i in 1..stove.size {
    stove[i - 1].at <= minute < stove[i].at <= stove[i - 1].at + 30
  }

  stove_is_alive and every near in minute - 30..minute + 31 { is_alive(outdoor, near, 180) }
}

// Both lists are in order of time.
pub fn steps(stove: [Reading], outdoor: [Reading]) -> List<Step> {
  // No time is observed twice, or without a reading of the stove at each end of it.
  claim are_in_order(result)
  claim every step in result {
    stove.has(Reading { at: step.start, temperature: step.stove_before })
      and stove.has(Reading { at: step.end, temperature: step.stove_after })
  }

  // The air is never taken to be warmer or cooler than the readings on either side.
  claim are_as_measured(result)
  claim every step in result {
    is_between_readings(outdoor, step.start, step.outdoor_before)
      and is_between_readings(outdoor, step.end, step.outdoor_after)
  }

  // No minute is observed while either logger is dead.
  claim every step in result {
    every minute in step.start..step.end {
      is_alive(stove, minute, 30) and is_alive(outdoor, minute, 180)
    }
  }

  // Nor is any lost while both are alive, however the readings are spaced.
  claim if is_by_time(stove) and is_by_time(outdoor) {
    every minute: Int {
      if is_well_logged(stove, outdoor, minute) { is_watched(result, minute) }
    }
  }

  var found = List<Step>()
  var before = stove.first() else return found
  for at, after in stove {
    invariant if is_by_time(stove) and at > 0 {
      before == stove[at - 1] or (at < stove.size and before.at < stove[at].at <= before.at + 30)
    }

    invariant if is_by_time(stove) and is_by_time(outdoor) {
      every minute: Int {
        if minute < before.at and is_well_logged(stove, outdoor, minute) {
          is_watched(found, minute)
        }
      }
    }

    if after.at <= before.at { continue }

    // A reading that comes too soon is passed over, but only if the step can end at the next one.
    can_wait = stove.get(at + 1) is some(next) and next.at - before.at <= longest_step
    if after.at - before.at < shortest_step and can_wait { continue }
    if step_between(before, after, outdoor) is some(step) { found.push(step) }
    before = after
  }

  found
}

fn step_between(before: Reading, after: Reading, outdoor: [Reading]) -> Step? {
  claim if result is some(step) {
    is_between_readings(outdoor, step.start, step.outdoor_before)
      and is_between_readings(outdoor, step.end, step.outdoor_after)
  }

  claim if result is some(step) {
    every minute in step.start..step.end { is_alive(outdoor, minute, 180) }
  }

  claim if is_by_time(outdoor)
      and 0 < after.at - before.at <= 30
      and is_alive(outdoor, before.at, 180)
      and is_alive(outdoor, after.at, 180) {
    result is some(step) and (step.start, step.end) == (before.at, after.at)
  }

  if not (0 < after.at - before.at <= longest_step) { return none }
  outdoor_before = try outdoor_at(outdoor, before.at)
  outdoor_after = try outdoor_at(outdoor, after.at)
  Step {
    start: before.at,
    end: after.at,
    stove_before: before.temperature,
    stove_after: after.temperature,
    outdoor_before,
    outdoor_after,
    ambient_before: outdoor_before,
    ambient_after: outdoor_after,
  }
}

// Interpolates between the readings on either side.
pub fn outdoor_at(outdoor: [Reading], minute: Minute) -> Temperature? {
  claim if result is some(temperature) { is_between_readings(outdoor, minute, temperature) }
  claim if is_by_time(outdoor) and is_alive(outdoor, minute, 180) { result is not none }

  position = outdoor.partition_point(reading => reading.at < minute)
  after = try outdoor.get(position)
  if after.at == minute { return after.temperature }
  before = try outdoor.get(position - 1)
  gap = after.at - before.at
  if gap > longest_outdoor_gap { return none }
  before.temperature + (after.temperature - before.temperature) * (minute - before.at) / gap
}
