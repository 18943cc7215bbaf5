// Learns how much warmer than the air a stove sits with no fire, as it does in the sun or under a
// tin roof. That warmth follows the outdoor reading, so it's learned for each band of readings.
import ./cooling { HalfLife }
import ./trace { Step }
import ./units { degree }

const band_width = 2 * degree

// More heat than this is a fire, unless the stove follows a steep line by night as well as by day.
pub const strongest_sun = 50 * degree

pub type Warmth = Int where 0 <= it <= strongest_sun

pub data Sunshine { by_band: Map<Int, Warmth> = Map() }

fn band(step: Step) -> Int { step.outdoor_before.floor_div(band_width) }

// It goes by each step's heat, and not its temperature, so that tails don't add to the warmth.
pub fn learn(steps: [Step], half_life: HalfLife) -> Sunshine {
  var heats_by_band = Map<Int, List<Int>>()
  for step in steps {
    heats_by_band.get_or_insert(band(step), []).push(cooling.heat(step, half_life))
  }

  var sunshine = Sunshine {}
  for key, heats in heats_by_band {
    // If the stove is nearly always lit, its few mild steps may be only noise in the fire.
    mild = heats.filter(heat => heat <= strongest_sun)
    if 4 * mild.size <= heats.size { continue }

    // The lower quartile is still sunshine when a low fire burns at the same hour every day.
    sunshine.by_band[key] = max(mild.sorted()[mild.size / 4], 0)
  }

  sunshine
}

// A band in which the stove was nearly always lit shows no warmth of its own.
pub fn Sunshine.during(self, step: Step) -> Warmth { @by_band.get(band(step)) else 0 }
