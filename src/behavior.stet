// What's known of a stove before its fires are looked for.
import ./cooling { HalfLife }
import ./sunshine { Sunshine }
import ./swing { Line }
import ./trace { Step }
import ./units { degree }

// How far a fire must take its stove above what the outdoor air and sunshine explain.
pub type Margin = Int where 5 * degree <= it <= 1000 * degree

pub data Behavior { margin: Margin, half_life: HalfLife, sunshine: Sunshine = Sunshine {} }

// `seen` is the half-life that the stove showed, if it was ever seen cooling.
pub fn Behavior.new(steps: [Step], margin: Margin, seen: HalfLife?, line: Line?) -> Behavior {
  claim result.margin == margin and result.half_life == (seen else cooling.assumed_half_life)

  half_life = seen else cooling.assumed_half_life

  // A steep line has the stove's sunshine in it already.
  if line is not none { return Behavior { margin, half_life } }

  // By the usual half-life, a slower tail would seem to be warmed by the sun.
  warmth = sunshine.learn(steps, cooling.learn_slow(steps, margin) else half_life)
  Behavior { margin, half_life, sunshine: warmth }
}
