// Random sites, and a slow model of what a fluid does in them. The model looks up its own tests and
// readings, and shares only the hole's geometry with the program.
import random
import ./centimetre
import ./cores { CoreTest, Zone }
import ./hole { Hole, Station }
import ./intervals { Step }
import ./profile { Profile, Reading }
import ./samples { no_margin }
import ./site { Settings, Site }
import ./stress { GroundStress }
import ./units { underground }
import ./wall { Strength }
import ./wall_model { Case }
import ./window { Window }

pub data Trial { site: Site, stations: List<Station>, settings: Settings, step: Step }

// A hole of 15 m that turns sharply, which is the hardest case for judging a stretch by its ends.
pub fn short_trial(edit rng: random.Rng) -> Trial {
  var stations: List<Station> = [
    Station { depth: 0, inclination: 30.0 * rng.float(), azimuth: 0.0 },
  ]
  for depth in [400 + rng.below(200), 900 + rng.below(200), 1500] {
    stations.push(Station { depth, inclination: 100.0 * rng.float(), azimuth: 90.0 * rng.float() })
  }

  var stresses = List<Reading<GroundStress>>(), water = List<Reading<F64>>(), azimuth = 90.0
  for depth in 0..=1500 by 250 {
    vertical = 0.00025 * F64(depth)
    min_horizontal = vertical * (0.7 + 0.3 * rng.float())
    max_horizontal = min_horizontal * (1.0 + 0.3 * rng.float())
    azimuth += 60.0 * rng.float() - 30.0
    value = GroundStress { vertical, max_horizontal, min_horizontal, azimuth }
    stresses.push(Reading { depth, value })
    water.push(Reading { depth, value: vertical * (0.35 + 0.15 * rng.float()) })
  }

  var tests = List<CoreTest>()
  for _ in 0..4 {
    top = rng.below(800)
    strength = random_strength(edit rng, 0.3, 0.01)
    tests.push(CoreTest { top, bottom: top + 1 + rng.below(600), strength })
  }

  site = Site {
    hole: Hole(stations),
    tests,
    stresses: Profile.new(stresses),
    water: Profile.new(water),
  }

  Trial { site, stations, settings: no_margin, step: 3 }
}

// The same, where each test has some others that are all but alike, so that limits often tie.
pub fn crowded_trial(edit rng: random.Rng) -> Trial {
  var trial = short_trial(edit rng)
  for core in copy trial.site.tests {
    rock = core.strength
    for strength in [
      Strength { ..rock, compressive: rock.compressive + 1e-4 * rng.float() },
      Strength { ..rock, tensile: rock.tensile + 1e-4 * rng.float() },
    ] {
      trial.site.tests.push(CoreTest { ..core, strength })
    }
  }

  rng.shuffle(edit trial.site.tests)
  trial.settings = Settings { margin: rng.below(50), heaviest: 2200, is_jointed: rng.chance(0.3) }
  trial
}

// A hole of 6 m, straight or curved, whose stresses and water rise and fall sharply within a metre.
pub fn jagged_trial(edit rng: random.Rng) -> Trial {
  top = Station { depth: 0, inclination: 60.0 * rng.float(), azimuth: 0.0 }
  turn = if rng.chance(0.5) { 0.0 } else { 3.0 * rng.float() }
  stations: List<Station> = [
    top,
    Station { ..top, depth: 600, inclination: top.inclination + turn },
  ]

  var stresses = List<Reading<GroundStress>>(), water = List<Reading<F64>>(), depth = 0
  azimuth = 360.0 * rng.float()
  for _ in 0..16 {
    stress = random_stress(edit rng, depth)
    stresses.push(Reading { depth, value: GroundStress { ..stress, azimuth } })
    water.push(Reading { depth, value: stress.vertical * (0.2 + 0.7 * rng.float()) })
    depth += rng.between(40, 120)
  }

  tests = List.filled_by(3, i => CoreTest {
    top: 100 * i + rng.below(100),
    bottom: 300 + rng.below(400),
    strength: random_strength(edit rng, 0.25, 0.01),
  })

  site = Site {
    hole: Hole(stations),
    tests,
    stresses: Profile.new(stresses),
    water: Profile.new(water),
  }

  settings = Settings {
    margin: rng.below(200),
    heaviest: rng.between(1400, 2800),
    is_jointed: rng.chance(0.3),
  }

  Trial { site, stations, settings, step: rng.between(1, 6) }
}

// A hole of 0.6 to 2 km that may level out and rise, through rock whose stresses and water have
// steps and thin ramps, with any margin and perhaps joints.
pub fn deep_trial(edit rng: random.Rng) -> Trial {
  var stations: List<Station> = [Station { depth: 0, inclination: 0.0, azimuth: 0.0 }]
  var depth = 0, azimuth = 360.0 * rng.float()
  for steepest in [30.0, 80.0, 110.0, 110.0] {
    depth += rng.between(if depth == 0 { 30_000 } else { 10_000 }, 50_000)
    azimuth = (azimuth + 60.0 * rng.float() - 30.0).floor_mod(360.0)
    inclination = if rng.chance(0.2) { min(steepest, 90.0) } else { steepest * rng.float() }
    stations.push(Station { depth, inclination, azimuth })
  }

  var tests = List<CoreTest>()
  for _ in 0..6 {
    top = rng.below(100_000)
    thickness = 1 + rng.below(if rng.chance(0.3) { 150 } else { 60_000 })
    strength = random_strength(edit rng, 60.0, 4.0)
    tests.push(CoreTest { top, bottom: top + thickness, strength })
  }

  // Some holes are tested throughout.
  if rng.chance(0.4) {
    tests.push(CoreTest {
      top: 0,
      bottom: 200_000,
      strength: random_strength(edit rng, 150.0, 4.0),
    })
  }

  stresses =
    reading_depths(edit rng).map(at => Reading { depth: at, value: random_stress(edit rng, at) })
  water = reading_depths(edit rng)
    .map(at => Reading { depth: at, value: F64(at) * (0.00009 + 0.00007 * rng.float()) })
  site = Site {
    hole: Hole(stations),
    tests,
    stresses: Profile.new(stresses),
    water: Profile.new(water),
  }

  settings = Settings {
    margin: if rng.chance(0.25) { 0 } else { rng.below(100) },
    heaviest: rng.between(1400, 2800),
    is_jointed: rng.chance(0.5),
  }

  Trial { site, stations, settings, step: rng.between(20, 400) }
}

// From the surface to 2 km, with steps, and ramps of a few centimetres.
fn reading_depths(edit rng: random.Rng) -> List<Int> {
  var depths: List<Int> = [0], depth = 0
  for _ in 0..6 {
    depth += rng.between(1, 30_000)
    depths.push(depth)
    if rng.chance(0.7) {
      depth += if rng.chance(0.5) { 0 } else { rng.between(1, 50) }
      depths.push(depth)
    }
  }

  depths + [200_000]
}

fn random_stress(edit rng: random.Rng, depth: Int) -> GroundStress {
  vertical = 0.00025 * F64(depth)
  min_horizontal = vertical * (0.65 + 0.45 * rng.float())
  max_horizontal = min_horizontal * (1.0 + 0.3 * rng.float())
  GroundStress { vertical, max_horizontal, min_horizontal, azimuth: 360.0 * rng.float() }
}

fn random_strength(edit rng: random.Rng, compressive: F64, tensile: F64) -> Strength {
  Strength {
    compressive: compressive * rng.float(),
    tensile: tensile * rng.float(),
    friction: 15.0 + 30.0 * rng.float(),
    poisson: 0.5 * rng.float(),
  }
}

pub fn Trial.tests_at(self, depth: Int) -> List<CoreTest> {
  vertical = @site.hole.vertical_at(depth)
  @site.tests.filter(core => F64(core.top) <= vertical < F64(core.bottom))
}

// Asks the program about one test at a time, so that it has no reason to pass over any.
pub fn Trial.plain_window_at(self, depth: Int) -> Window {
  var window = @window_with([], depth)
  for core in @tests_at(depth) {
    alone = @window_with([core], depth)
    if alone.low.cause == :collapse { window = window.above(alone.low) }
    if alone.high.cause is :shear | :fracture { window = window.below(alone.high) }
  }

  window
}

fn Trial.window_with(self, tests: [CoreTest], depth: Int) -> Window {
  centimetre.window_at(Site { ..@site, tests }, depth, Zone { band: underground, tests }, @settings)
}

// Returns how far the centimetre at this depth is past failing, opening its joints or letting water
// in, in kg/m3. It ignores the margin.
pub fn Trial.overload(self, depth: Int, density: Int, point_count: Int = 360) -> F64 {
  vertical = @site.hole.vertical_at(depth)
  axis = @site.hole.direction_at(depth)
  (above, below, part) = neighbours(@site.stresses.readings, vertical)
  (water_above, water_below, water_part) = neighbours(@site.water.readings, vertical)
  water = mix(water_above, water_below, water_part)
  overburden = mix(above.vertical, below.vertical, part)
  min_horizontal = mix(above.min_horizontal, below.min_horizontal, part)
  per_density = 9.80665e-8 * vertical
  fluid = F64(density) * per_density

  var worst = water - fluid
  if @settings.is_jointed { worst = max(worst, fluid - min(overburden, min_horizontal)) }
  for core in @tests_at(depth) {
    case = Case {
      vertical: overburden,
      max_horizontal: mix(above.max_horizontal, below.max_horizontal, part),
      min_horizontal,
      stress_azimuth: azimuth_between(above, below, part),
      water,
      inclination: axis.z.acos().to_degrees(),
      azimuth: axis.y.atan2(axis.x).to_degrees(),
      compressive: core.strength.compressive,
      tensile: core.strength.tensile,
      friction: core.strength.friction,
      poisson: core.strength.poisson,
    }

    worst = max(worst, case.overload(fluid, point_count))
  }

  worst / per_density
}

// Returns the density whose pressure equals the least ground stress at this depth.
pub fn Trial.opening_density(self, depth: Int) -> F64 {
  vertical = @site.hole.vertical_at(depth)
  (above, below, part) = neighbours(@site.stresses.readings, vertical)
  min(
    mix(above.vertical, below.vertical, part),
    mix(above.min_horizontal, below.min_horizontal, part),
  ) / (9.80665e-8 * vertical)
}

// Returns the values above and below a vertical depth, and how far it is from one to the other.
fn neighbours<T: Copy>(readings: [Reading<T>], vertical: F64) -> (T, T, F64) {
  i = readings.find_where(reading => F64(reading.depth) > vertical) else panic("they go deeper")
  (above, below) = (readings[i - 1], readings[i])
  (above.value, below.value, (vertical - F64(above.depth)) / F64(below.depth - above.depth))
}

// Only a row whose horizontal stresses differ says which way they point.
fn azimuth_between(above: GroundStress, below: GroundStress, part: F64) -> F64 {
  match [above, below].filter(row => row.max_horizontal > row.min_horizontal) {
    [] => 0.0
    [only] => only.azimuth
    else => {
      half_turns = ((below.azimuth - above.azimuth) / 180.0).round()
      mix(above.azimuth, below.azimuth - 180.0 * half_turns, part)
    }
  }
}

fn mix(a: F64, b: F64, part: F64) -> F64 { a * (1.0 - part) + b * part }
