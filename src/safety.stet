// What it means for a density to be safe at one centimetre of the hole. Only claims use this.
//
// The search round the wall is the measure, but it's slow, so the program has two short cuts. The
// quick check can show that a test is met, and one point of the wall can show that it isn't. That
// they agree with the search is only tested, so a claim has to say which evidence it accepts:
//
// - `is_safe_by_search` accepts only the search.
// - `is_shown_safe` accepts the search or the quick check.
// - `is_shown_unsafe` accepts the search or one point.
import ./cores { CoreTest }
import ./fluid { Density, density_for, pressure_for }
import ./profile
import ./quick_check { QuickCheck }
import ./site { Settings, Site }
import ./units { Depth }
import ./wall { Load, Pressures, Strength }

// This density keeps the margin from every way of failing that's known at this measured depth.
pub spec fn is_safe_by_search(site: Site, depth: Depth, settings: Settings, density: Int) -> Bool {
  opaque
  level = site.hole.level_at(depth)
  suits_ground(site, depth, settings, density) and every core in site.tests {
    if core.top <= level < core.bottom {
      search_clears(site, depth, core, settings.margin, density)
    }
  }
}

pub spec fn is_shown_safe(site: Site, depth: Depth, settings: Settings, density: Int) -> Bool {
  opaque
  level = site.hole.level_at(depth)
  suits_ground(site, depth, settings, density) and every core in site.tests {
    if core.top <= level < core.bottom {
      search_or_quick_check_clears(site, depth, core, settings.margin, density)
    }
  }
}

pub spec fn is_shown_unsafe(site: Site, depth: Depth, settings: Settings, density: Int) -> Bool {
  opaque
  level = site.hole.level_at(depth)
  not is_safe_by_search(site, depth, settings, density) or any core in site.tests {
    core.top <= level < core.bottom and one_point_fails(site, depth, core, settings.margin, density)
  }
}

// These limits don't depend on the rock's strength.
pub spec fn suits_ground(site: Site, depth: Depth, settings: Settings, density: Int) -> Bool {
  opaque
  height = site.hole.vertical_at(depth)
  if not (0 <= density <= settings.heaviest) { return false }
  if site.water.span_at(site.hole.level_at(depth)) is some(span)
      and not reaches(density - settings.margin, height, profile.pressure_at(span, height)) {
    return false
  }

  not (settings.is_jointed and opens_joints(site, depth, density + settings.margin))
}

// The stresses were given at this measured depth, and this density is above the least of them.
pub spec fn opens_joints(site: Site, depth: Int, density: Int) -> Bool {
  opaque
  height = site.hole.vertical_at(depth)
  span = site.stresses.span_at(site.hole.level_at(depth)) else return false
  ground = profile.stress_at(span, height)
  not stays_under(density, height, min(ground.vertical, ground.min_horizontal))
}

// The stresses round the hole and the water's pressure, if both were given at this measured depth.
// If this were a spec function, claims would have to show that the geometry returns.
pub fn load_at(site: Site, depth: Depth) -> Load? {
  height = site.hole.vertical_at(depth)
  stresses = try site.stresses.span_at(site.hole.level_at(depth))
  water = try site.water.span_at(site.hole.level_at(depth))
  Load {
    stress: profile.stress_at(stresses, height).onto_hole(site.hole.direction_at(depth)),
    water: profile.pressure_at(water, height),
  }
}

pub spec fn search_clears(
  site: Site,
  depth: Depth,
  core: CoreTest,
  margin: Density,
  density: Int,
) -> Bool {
  opaque
  load = load_at(site, depth) else return false
  pressures = wall.failure_pressures(load.stress, load.water, core.strength)
  is_between(pressures, site.hole.vertical_at(depth), margin, density)
}

pub spec fn search_or_quick_check_clears(
  site: Site,
  depth: Depth,
  core: CoreTest,
  margin: Density,
  density: Int,
) -> Bool {
  opaque
  load = load_at(site, depth) else return false
  search_clears(site, depth, core, margin, density)
    or quick_check_clears(
      QuickCheck(load.stress, load.water),
      core.strength,
      site.hole.vertical_at(depth),
      margin,
      density,
    )
}

// The quick check finds that the wall stands from one fluid to another, and this density is at
// least the margin inside both.
pub spec fn quick_check_clears(
  check: QuickCheck,
  strength: Strength,
  height: F64,
  margin: Density,
  density: Int,
) -> Bool {
  any lightest: Int {
    any heaviest: Int {
      lightest <= density - margin
        and density + margin <= heaviest
        and check.clears(strength, pressure_for(lightest, height), pressure_for(heaviest, height))
    }
  }
}

pub spec fn one_point_fails(
  site: Site,
  depth: Depth,
  core: CoreTest,
  margin: Density,
  density: Int,
) -> Bool {
  opaque
  load = load_at(site, depth) else return false
  any angle: F64 {
    not is_between(
      wall.point_pressures(load.stress, load.water, core.strength, angle),
      site.hole.vertical_at(depth),
      margin,
      density,
    )
  }
}

pub spec fn is_between(pressures: Pressures, height: F64, margin: Density, density: Int) -> Bool {
  reaches(density - margin, height, pressures.collapse)
    and stays_under(density + margin, height, pressures.shear)
    and stays_under(density + margin, height, pressures.fracture)
}

// Rounding up makes no difference to a whole density, but the prover can't see that.
pub spec fn reaches(density: Int, height: F64, pressure: F64) -> Bool {
  F64(density) >= density_for(pressure, height).ceil()
}

pub spec fn stays_under(density: Int, height: F64, pressure: F64) -> Bool {
  F64(density) <= density_for(pressure, height)
}
