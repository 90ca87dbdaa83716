// Sets the ranges of random winding holes against the model of the wall, centimetre by centimetre.
import random
import ./cores { CoreTest }
import ./hole { Hole, Station }
import ./intervals { assess }
import ./profile { Profile, Reading }
import ./samples { no_margin, water }
import ./site { Site }
import ./stress { GroundStress }
import ./wall { Strength }
import ./wall_model { Case }

// The holes are short and turn sharply, which is the hardest case for judging a stretch by its
// ends.
const planned_depth = 1500
const reading_gap = 250

// The site, with the readings that its profiles were made from.
data Trial { site: Site, stresses: List<GroundStress>, pressures: List<F64> }

fn random_trial(edit rng: random.Rng) -> Trial {
  var stations: List<Station> = [
    Station { depth: 0, inclination: 30.0 * rng.float(), azimuth: 0.0 },
  ]
  for depth in [400 + rng.below(200), 900 + rng.below(200), planned_depth] {
    stations.push(Station { depth, inclination: 100.0 * rng.float(), azimuth: 90.0 * rng.float() })
  }

  var stresses = List<GroundStress>(), pressures = List<F64>(), azimuth = 90.0
  for i in 0..=planned_depth / reading_gap {
    vertical = 0.00025 * F64(i * reading_gap)
    min_horizontal = vertical * (0.7 + 0.3 * rng.float())
    max_horizontal = min_horizontal * (1.0 + 0.3 * rng.float())
    azimuth += 60.0 * rng.float() - 30.0
    stresses.push(GroundStress { vertical, max_horizontal, min_horizontal, azimuth })
    pressures.push(vertical * (0.35 + 0.15 * rng.float()))
  }

  var tests = List<CoreTest>()
  for _ in 0..4 {
    top = rng.below(800)
    strength = Strength {
      compressive: 0.3 * rng.float(),
      tensile: 0.01 * rng.float(),
      friction: 15.0 + 30.0 * rng.float(),
      poisson: 0.5 * rng.float(),
    }

    tests.push(CoreTest { top, bottom: top + 1 + rng.below(600), strength })
  }

  site = Site {
    hole: Hole(stations),
    tests,
    stresses: Profile.new(List.filled_by(stresses.size, i => Reading {
      depth: i * reading_gap,
      value: stresses[i],
    })),
    water: water(List.filled_by(pressures.size, i => (i * reading_gap, pressures[i]))),
  }

  Trial { site, stresses, pressures }
}

// Returns how far the centimetre at this depth is past failing or letting water in, in kg/m3.
fn Trial.overload(self, depth: Int, density: Int) -> F64 {
  vertical = @site.hole.vertical_at(depth)
  axis = @site.hole.direction_at(depth)
  i = (vertical / F64(reading_gap)).to_int() else panic("it's finite")
  part = vertical / F64(reading_gap) - F64(i)
  (above, below) = (@stresses[i], @stresses[i + 1])
  pressure = mix(@pressures[i], @pressures[i + 1], part)
  per_density = 9.80665e-8 * vertical
  fluid = F64(density) * per_density

  var worst = pressure - fluid
  for core in @site.tests {
    if not (F64(core.top) <= vertical < F64(core.bottom)) { continue }
    case = Case {
      vertical: mix(above.vertical, below.vertical, part),
      max_horizontal: mix(above.max_horizontal, below.max_horizontal, part),
      min_horizontal: mix(above.min_horizontal, below.min_horizontal, part),
      stress_azimuth: mix(above.azimuth, below.azimuth, part),
      water: pressure,
      inclination: axis.z.acos().to_degrees(),
      azimuth: axis.y.atan2(axis.x).to_degrees(),
      compressive: core.strength.compressive,
      tensile: core.strength.tensile,
      friction: core.strength.friction,
      poisson: core.strength.poisson,
    }

    worst = max(worst, case.overload(fluid, 360))
  }

  worst / per_density
}

fn mix(a: F64, b: F64, part: F64) -> F64 { a * (1.0 - part) + b * part }

test "a safe range holds every centimetre of its interval, and is no narrower than it must be" {
  set_time_limit(120s)
  var rng = random.new(2), safe_count = 0
  for _ in 0..20 {
    trial = random_trial(edit rng)
    for interval in assess(trial.site, no_margin, 3) {
      if interval.status() != :safe { continue }
      safe_count += 1
      (low, high) = (interval.window.low.density, interval.window.high.density)
      var fails_below = false, fails_above = high == no_margin.heaviest
      for depth in interval.top..interval.bottom {
        expect trial.overload(depth, low) < 0.01 and trial.overload(depth, high) < 0.01
        fails_below = fails_below or trial.overload(depth, low - 2) > 0.0
        fails_above = fails_above or trial.overload(depth, high + 2) > 0.0
      }

      expect fails_below and fails_above
    }
  }

  expect safe_count > 50
}
