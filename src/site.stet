// All that's known of the hole and the ground, and the densities that suit one centimetre of it.
import ./carry { Correlation }
import ./cores { CoreTest, Zone, is_tested }
import ./fluid { Density, density_for, max_density, pressure_for }
import ./hole { Hole }
import ./profile { Profile }
import ./quick_check { QuickCheck }
import ./stress { GroundStress, HoleStress }
import ./units { Band, Depth, underground }
import ./wall { Pressures }
import ./window { Cause, Failure, Limit, Window, unlimited }

pub data Site {
  hole: Hole,
  tests: List<CoreTest>,
  stresses: Profile<GroundStress>,
  water: Profile<F64>,
  correlation: Correlation? = none,  // What the tests were carried from, if they were.
}

// Returns the position of the layer at this level, if there is one.
pub fn Site.layer_index_at(self, level: Int) -> Int? { (try @correlation).layers.index_at(level) }

// Returns the levels that no layer's edge separates from this one.
pub fn Site.layer_band_at(self, level: Int) -> Band {
  claim every other in result.top..result.bottom {
    @layer_index_at(other) == @layer_index_at(level)
  }

  if @correlation is some(given) { given.layers.band_at(level) } else { underground }
}

pub data Settings {
  margin: Density,    // How far a range stays from each failure.
  heaviest: Density,  // The heaviest fluid that can be mixed.
  is_jointed: Bool,   // Whether the rock already has cracks.
}

pub type Problem = above_ground | no_stresses | no_water

// The hole can't be judged at this measured depth.
pub data Unjudged { depth: Depth, level: Int, problem: Problem }

// If the rock at this level has a test, its stresses and its water were given.
pub spec fn Site.has_readings_for(self, level: Int) -> Bool {
  not is_tested(@tests, level) or (@stresses.covers(level) and @water.covers(level))
}

// No edge of a test and no reading lies between these two levels.
pub spec fn Site.is_alike(self, level: Int, other: Int) -> Bool {
  @stresses.is_even_between(level, other)
    and @water.is_even_between(level, other)
    and cores.is_one_zone(@tests, level, other)
}

// The hole really has this problem, at the place that's named.
pub spec fn Site.has_problem(self, unjudged: Unjudged) -> Bool {
  Unjudged { depth, level, problem } = unjudged
  depth < @hole.planned_depth and level == @hole.level_at(depth) and match problem {
    :above_ground => @hole.vertical_at(depth) <= 0.0
    :no_stresses => is_tested(@tests, level) and not @stresses.covers(level)
    :no_water => is_tested(@tests, level) and not @water.covers(level)
  }
}

// The limit is the fluid's own, or comes from a depth in `top..bottom` whose readings were given.
pub spec fn Site.is_source_of(self, limit: Limit, top: Int, bottom: Int) -> Bool {
  failure = limit.failure else return limit.cause is :empty_hole | :heaviest
  top <= failure.depth < bottom and @can_limit(@hole.level_at(failure.depth), limit.cause)
}

spec fn Site.can_limit(self, level: Int, cause: Cause) -> Bool {
  match cause {
    :empty_hole | :heaviest => false
    :water => @water.covers(level)
    :joints => @stresses.covers(level)
    :collapse | :fracture | :shear => is_tested(@tests, level) and @has_readings_for(level)
  }
}

// This density keeps the margin from every way of failing that's known at this measured depth.
pub spec fn Site.allows(self, depth: Depth, settings: Settings, density: Int) -> Bool {
  opaque
  level = @hole.level_at(depth)
  @suits_ground(depth, settings, density) and every core in @tests {
    if core.top <= level < core.bottom { @wall_stands(depth, core, settings.margin, density) }
  }
}

// The same, except that the quick check may have cleared a test, in place of a search.
pub spec fn Site.passes(self, depth: Depth, settings: Settings, density: Int) -> Bool {
  opaque
  level = @hole.level_at(depth)
  @suits_ground(depth, settings, density) and every core in @tests {
    if core.top <= level < core.bottom { @wall_passes(depth, core, settings.margin, density) }
  }
}

// This density isn't allowed, or some one point of the wall is seen to fail under it.
pub spec fn Site.rules_out(self, depth: Depth, settings: Settings, density: Int) -> Bool {
  opaque
  level = @hole.level_at(depth)
  not @allows(depth, settings, density) or any core in @tests {
    core.top <= level < core.bottom and @point_fails(depth, core, settings.margin, density)
  }
}

// These limits don't depend on the rock's strength.
spec fn Site.suits_ground(self, depth: Depth, settings: Settings, density: Int) -> Bool {
  opaque
  height = @hole.vertical_at(depth)
  if not (0 <= density <= settings.heaviest) { return false }
  if @water.span_at(@hole.level_at(depth)) is some(span)
      and not reaches(density - settings.margin, height, profile.pressure_at(span, height)) {
    return false
  }

  not (settings.is_jointed and @opens_joints(depth, density + settings.margin))
}

// The stresses were given at this measured depth, and this density is above the least of them.
pub spec fn Site.opens_joints(self, depth: Int, density: Int) -> Bool {
  opaque
  height = @hole.vertical_at(depth)
  span = @stresses.span_at(@hole.level_at(depth)) else return false
  ground = profile.stress_at(span, height)
  not stays_under(density, height, min(ground.vertical, ground.min_horizontal))
}

// The stresses round the hole and the water's pressure, if both were given at this measured depth.
// Only claims use this. As a spec function, they would have to show that the geometry returns.
fn Site.load_at(self, depth: Depth) -> Load? {
  height = @hole.vertical_at(depth)
  stresses = try @stresses.span_at(@hole.level_at(depth))
  water = try @water.span_at(@hole.level_at(depth))
  Load {
    stress: profile.stress_at(stresses, height).onto_hole(@hole.direction_at(depth)),
    water: profile.pressure_at(water, height),
  }
}

spec fn Site.wall_stands(
  self,
  depth: Depth,
  core: CoreTest,
  margin: Density,
  density: Int,
) -> Bool {
  opaque
  load = @load_at(depth) else return false
  pressures = wall.failure_pressures(load.stress, load.water, core.strength)
  is_between(pressures, @hole.vertical_at(depth), margin, density)
}

spec fn Site.wall_passes(
  self,
  depth: Depth,
  core: CoreTest,
  margin: Density,
  density: Int,
) -> Bool {
  opaque
  load = @load_at(depth) else return false
  column = Column { depth, height: @hole.vertical_at(depth), margin }
  @wall_stands(depth, core, margin, density) or any window: Window {
    window.has(density) and column.is_cleared(window, QuickCheck(load.stress, load.water), core)
  }
}

spec fn Site.point_fails(
  self,
  depth: Depth,
  core: CoreTest,
  margin: Density,
  density: Int,
) -> Bool {
  opaque
  load = @load_at(depth) else return false
  any angle: F64 {
    not is_between(
      wall.point_pressures(load.stress, load.water, core.strength, angle),
      @hole.vertical_at(depth),
      margin,
      density,
    )
  }
}

spec fn is_between(pressures: Pressures, height: F64, margin: Density, density: Int) -> Bool {
  reaches(density - margin, height, pressures.collapse)
    and stays_under(density + margin, height, pressures.shear)
    and stays_under(density + margin, height, pressures.fracture)
}

// Rounding up makes no difference to a whole density, but the prover can't see that.
spec fn reaches(density: Int, height: F64, pressure: F64) -> Bool {
  F64(density) >= density_for(pressure, height).ceil()
}

spec fn stays_under(density: Int, height: F64, pressure: F64) -> Bool {
  F64(density) <= density_for(pressure, height)
}

// Returns the densities that nothing known rules out, for the centimetre at a measured depth, which
// is in `zone`. If the zone has no test, that doesn't make them safe.
//
// It only returns those that are also in `deeper`, whose limits are kept in a tie. So the wall
// needn't be searched for a test that can't narrow it.
pub fn Site.window_at(
  self,
  depth: Depth,
  zone: Zone,
  settings: Settings,
  deeper: Window = unlimited,
) -> Window {
  proved require depth < @hole.planned_depth
  proved require zone.has_tests_of(@tests, @hole.level_at(depth))
  claim if succeeds {
    every density: Int {
      if result.has(density) {
        deeper.has(density) and @passes(depth, settings, density)
      } else {
        not (deeper.has(density) and @allows(depth, settings, density))
      }
    }
  }

  claim if succeeds { @has_readings_for(@hole.level_at(depth)) }
  claim if succeeds {
    (identical(result.low, deeper.low) or @is_source_of(result.low, depth, depth + 1))
      and (identical(result.high, deeper.high) or @is_source_of(result.high, depth, depth + 1))
  }

  claim if fails Unjudged(unjudged) { @has_problem(unjudged) }

  conditions = @conditions_at(depth, zone, settings)
  load = conditions.load else return conditions.window.overlap(deeper)
  check = QuickCheck(load.stress, load.water)
  var window = deeper
  for at, core in reverse zone.tests {
    invariant every density in 0..=max_density {
      if window.has(density) {
        deeper.has(density)
          and every done in zone.tests[at..] { @wall_passes(depth, done, settings.margin, density) }
      } else {
        not (deeper.has(density) and every done in zone.tests[at..] {
          @wall_stands(depth, done, settings.margin, density)
        })
      }
    }

    invariant identical(window.low, deeper.low) or @is_source_of(window.low, depth, depth + 1)
    invariant identical(window.high, deeper.high) or @is_source_of(window.high, depth, depth + 1)

    if conditions.column.is_cleared(window, check, core) { continue }
    pressures = wall.failure_pressures(load.stress, load.water, core.strength)
    window = conditions.column.between(pressures).overlap(window)
  }

  conditions.window.overlap(window)
}

// Returns true only if no density suits the centimetre at a measured depth. It makes no search, and
// just tries the wall at the angles where it fails in `nearby`.
pub fn Site.is_plainly_unsafe(
  self,
  depth: Depth,
  zone: Zone,
  settings: Settings,
  nearby: Window,
) -> Bool {
  proved require depth < @hole.planned_depth
  proved require zone.has_tests_of(@tests, @hole.level_at(depth))
  claim if succeeds and result {
    every density: Int { @rules_out(depth, settings, density) }
  }

  claim if fails Unjudged(unjudged) { @has_problem(unjudged) }

  conditions = @conditions_at(depth, zone, settings)
  var window = conditions.window
  load = conditions.load else return window.is_empty()
  for core in zone.tests {
    for limit in [nearby.low, nearby.high] {
      invariant window.low.density >= 0 and window.high.density <= max_density
      invariant every density: Int { window.has(density) or @rules_out(depth, settings, density) }

      if window.is_empty() { return true }
      angle = limit.failure?.angle else continue
      pressures = wall.point_pressures(load.stress, load.water, core.strength, angle)
      here = conditions.column.between(pressures)
      prove core.top <= @hole.level_at(depth) < core.bottom
        and any other in @tests { identical(other, core) }
      prove every density in 0..=max_density {
        here.has(density) or @point_fails(depth, core, settings.margin, density)
      }

      window = window.overlap(here)
    }
  }

  window.is_empty()
}

// What acts on the wall.
data Load { stress: HoleStress, water: F64 }

// One centimetre, before its tests are looked at. `load` is none if it has no test.
data Conditions { column: Column, window: Window, load: Load? }

fn Site.conditions_at(self, depth: Depth, zone: Zone, settings: Settings) -> Conditions {
  proved require depth < @hole.planned_depth
  proved require zone.has_tests_of(@tests, @hole.level_at(depth))
  claim if succeeds {
    every density: Int {
      result.window.has(density) == @suits_ground(depth, settings, density)
    }
  }

  claim if succeeds {
    identical(result.column, Column {
      depth,
      height: @hole.vertical_at(depth),
      margin: settings.margin,
    })
      and (result.load is none) == zone.tests.is_empty()
      and (result.load is none or identical(result.load, @load_at(depth)))
  }

  claim if succeeds { @has_readings_for(@hole.level_at(depth)) }
  claim if succeeds {
    @is_source_of(result.window.low, depth, depth + 1)
      and @is_source_of(result.window.high, depth, depth + 1)
  }

  claim if fails Unjudged(unjudged) { @has_problem(unjudged) }

  column = Column { depth, height: @hole.vertical_at(depth), margin: settings.margin }
  level = @hole.level_at(depth)
  if column.height <= 0.0 { fail Unjudged { depth, level, problem: :above_ground } }
  ground = @stresses.span_at(level).map(span => profile.stress_at(span, column.height))
  water = @water.span_at(level).map(span => profile.pressure_at(span, column.height))

  var window = Window.of_fluids(settings.heaviest)
  if water is some(pressure) { window = window.above(column.at_least(pressure, :water)) }
  if settings.is_jointed and ground is some(stress) {
    window = window.below(column.at_most(stress.least(), :joints))
  }

  if zone.tests.is_empty() { return Conditions { column, window, load: none } }
  ground_stress = ground else fail Unjudged { depth, level, problem: :no_stresses }
  water_pressure = water else fail Unjudged { depth, level, problem: :no_water }
  stress = ground_stress.onto_hole(@hole.direction_at(depth))
  Conditions { column, window, load: Load { stress, water: water_pressure } }
}

// Returns the most that joints would allow at a measured depth, if the stresses there were given.
pub fn Site.joints_limit(self, depth: Depth, margin: Density) -> Int? {
  claim every density in 0..=max_density {
    (result is some(most) and density > most) == @opens_joints(depth, density + margin)
  }

  span = try @stresses.span_at(@hole.level_at(depth))
  column = Column { depth, height: @hole.vertical_at(depth), margin }
  column.at_most(profile.stress_at(span, column.height).least(), :joints).density
}

// The still fluid that fills the hole above a measured depth. Its height is in centimetres.
data Column { depth: Depth, height: F64, margin: Density }

// Both limits are rounded toward the safe side.
fn Column.at_least(self, pressure: F64, cause: Cause, angle: F64? = none) -> Limit {
  claim every density in -max_density..=max_density {
    (density + @margin >= result.density) == reaches(density, @height, pressure)
  }

  density = whole(density_for(pressure, @height).ceil()) + @margin
  Limit { density, cause, failure: Failure { pressure, depth: @depth, angle } }
}

fn Column.at_most(self, pressure: F64, cause: Cause, angle: F64? = none) -> Limit {
  claim every density in 0..=2 * max_density {
    (density - @margin <= result.density) == stays_under(density, @height, pressure)
  }

  density = whole(density_for(pressure, @height).floor()) - @margin
  Limit { density, cause, failure: Failure { pressure, depth: @depth, angle } }
}

fn Column.between(self, pressures: Pressures) -> Window {
  claim every density in 0..=max_density {
    result.has(density) == is_between(pressures, @height, @margin, density)
  }

  Window {
    low: @at_least(pressures.collapse, :collapse, pressures.collapse_angle),
    high: @at_most(pressures.shear, :shear, pressures.shear_angle),
  }.below(@at_most(pressures.fracture, :fracture, pressures.fracture_angle))
}

// Returns true only if this test has no limit that's tighter than the window's.
fn Column.is_cleared(self, window: Window, check: QuickCheck, core: CoreTest) -> Bool {
  check.clears(
    core.strength,
    @pressure_at(window.low, -@margin),
    @pressure_at(window.high, @margin),
  )
}

// Returns the pressure of a fluid that's `extra` heavier than the limit.
fn Column.pressure_at(self, limit: Limit, extra: Int) -> F64 {
  if limit.failure is some(failure) and limit.is_unavoidable() { return failure.pressure }
  pressure_for(limit.density + extra, @height)
}

// The pressure is infinite for a wall that always fails, and its density is huge near the surface.
// Every density this far beyond any fluid's has the same effect.
fn whole(density: F64) -> Int {
  require not density.is_nan()

  density.to_int_clamped(-1_000_000_000, 1_000_000_000)
}
