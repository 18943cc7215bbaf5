// What's known of a stove before its fires are looked for.
import ./cooling { HalfLife }
import ./sunshine { Sunshine }
import ./units { degree }

// How far a fire must take its stove above what the outdoor air and sunshine explain.
pub type Margin = Int where 5 * degree <= it <= 1000 * degree

pub data Behavior { margin: Margin, half_life: HalfLife, sunshine: Sunshine = Sunshine {} }
