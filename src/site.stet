// All that's known of the hole and the ground, and where that isn't enough to judge the hole.
import ./carry { Correlation }
import ./cores { CoreTest, is_tested }
import ./fluid { Density }
import ./hole { Hole }
import ./profile { Profile }
import ./stress { GroundStress }
import ./units { Band, Depth, underground }
import ./window { Cause, Limit }

pub data Site {
  hole: Hole,
  tests: List<CoreTest>,
  stresses: Profile<GroundStress>,
  water: Profile<F64>,
  correlation: Correlation? = none,  // What the tests were carried from, if they were.
}

// Returns the position of the layer at this level, if there is one.
pub fn Site.layer_index_at(self, level: Int) -> Int? { (try @correlation).layers.index_at(level) }

// Returns the levels that no layer's edge separates from this one.
pub fn Site.layer_band_at(self, level: Int) -> Band {
  claim every other in result.top..result.bottom {
    @layer_index_at(other) == @layer_index_at(level)
  }

  if @correlation is some(given) { given.layers.band_at(level) } else { underground }
}

pub data Settings {
  margin: Density,    // How far a range stays from each failure.
  heaviest: Density,  // The heaviest fluid that can be mixed.
  is_jointed: Bool,   // Whether the rock already has cracks.
}

pub type Problem = above_ground | no_stresses | no_water

// The hole can't be judged at this measured depth.
pub data Unjudged { depth: Depth, level: Int, problem: Problem }

// If the rock at this level has a test, its stresses and its water were given.
pub spec fn Site.has_readings_for(self, level: Int) -> Bool {
  not is_tested(@tests, level) or (@stresses.covers(level) and @water.covers(level))
}

// No edge of a test and no reading lies between these two levels.
pub spec fn Site.is_alike(self, level: Int, other: Int) -> Bool {
  @stresses.is_even_between(level, other)
    and @water.is_even_between(level, other)
    and cores.is_one_zone(@tests, level, other)
}

// The hole really has this problem, at the place that's named.
pub spec fn Site.has_problem(self, unjudged: Unjudged) -> Bool {
  Unjudged { depth, level, problem } = unjudged
  depth < @hole.planned_depth and level == @hole.level_at(depth) and match problem {
    :above_ground => @hole.vertical_at(depth) <= 0.0
    :no_stresses => is_tested(@tests, level) and not @stresses.covers(level)
    :no_water => is_tested(@tests, level) and not @water.covers(level)
  }
}

// The limit is the fluid's own, or comes from a depth in `top..bottom` whose readings were given.
pub spec fn Site.is_source_of(self, limit: Limit, top: Int, bottom: Int) -> Bool {
  failure = limit.failure else return limit.cause is :empty_hole | :heaviest
  top <= failure.depth < bottom and @can_limit(@hole.level_at(failure.depth), limit.cause)
}

spec fn Site.can_limit(self, level: Int, cause: Cause) -> Bool {
  match cause {
    :empty_hole | :heaviest => false
    :water => @water.covers(level)
    :joints => @stresses.covers(level)
    :collapse | :fracture | :shear => is_tested(@tests, level) and @has_readings_for(level)
  }
}
