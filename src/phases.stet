// Says what one step shows of a fire, going by the stove's usual half-life.
import ./behavior { Behavior }
import ./cooling
import ./fire_rules { is_blaze, is_fireless, is_tail }
import ./trace { Step }

pub type Phase =
  | burning  // climbing, or holding up much better than it would with no fire
  | easing   // heading for a level that only a fire could hold, but not plainly burning
  | unheated

pub fn phase(step: Step, behavior: Behavior) -> Phase {
  claim if result is :burning { not is_tail(step, behavior.half_life) }
  claim if is_fireless(step, behavior.margin, behavior.half_life) { result is :unheated }
  claim if is_blaze(step, behavior) { result is :burning }

  // A heavy stove seems to have great heat whenever it rises fast, even if it's only with the air.
  if step.is_weather(behavior.margin) { return :unheated }

  warmth = behavior.sunshine.during(step)
  if cooling.heat(step, behavior.half_life) - warmth <= behavior.margin { return :unheated }

  // This allows for a stove that cools at only half of the learned rate, as embers can make it.
  heat = cooling.least_heat(step, behavior.half_life) - warmth
  if heat >= behavior.margin and 2 * heat > step.excess_before() - warmth {
    :burning
  } else {
    :easing
  }
}

pub fn is_hot(step: Step, behavior: Behavior) -> Bool {
  step.excess_after() - behavior.sunshine.during(step) >= behavior.margin
}
