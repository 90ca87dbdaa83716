// Finds the densities that suit one centimetre of the hole. safety.stet says what that means.
import ./column { Column }
import ./cores { Zone }
import ./fluid { Density, max_density }
import ./profile
import ./quick_check { QuickCheck }
import ./safety {
  is_safe_by_search, is_shown_safe, is_shown_unsafe, load_at, one_point_fails, opens_joints,
  search_clears, search_or_quick_check_clears, suits_ground,
}
import ./site { Settings, Site, Unjudged }
import ./units { Depth }
import ./wall { Load }
import ./window { Window, unlimited }

// Returns the densities that nothing known rules out, for the centimetre at a measured depth, which
// is in `zone`. If the zone has no test, that doesn't make them safe.
//
// It only returns those that are also in `deeper`, whose limits are kept in a tie. So the wall
// needn't be searched for a test that can't narrow it.
pub fn window_at(
  site: Site,
  depth: Depth,
  zone: Zone,
  settings: Settings,
  deeper: Window = unlimited,
) -> Window {
  proved require depth < site.hole.planned_depth
  proved require zone.has_tests_of(site.tests, site.hole.level_at(depth))
  claim if succeeds {
    every density: Int {
      if result.has(density) {
        deeper.has(density) and is_shown_safe(site, depth, settings, density)
      } else {
        not (deeper.has(density) and is_safe_by_search(site, depth, settings, density))
      }
    }
  }

  claim if succeeds { site.has_readings_for(site.hole.level_at(depth)) }
  claim if succeeds {
    (identical(result.low, deeper.low) or site.is_source_of(result.low, depth, depth + 1))
      and (identical(result.high, deeper.high) or site.is_source_of(result.high, depth, depth + 1))
  }

  claim if fails Unjudged(unjudged) { site.has_problem(unjudged) }

  conditions = conditions_at(site, depth, zone, settings)
  load = conditions.load else return conditions.window.overlap(deeper)
  check = QuickCheck(load.stress, load.water)
  var window = deeper
  for at, core in reverse zone.tests {
    invariant every density in 0..=max_density {
      if window.has(density) {
        deeper.has(density) and every done in zone.tests[at..] {
          search_or_quick_check_clears(site, depth, done, settings.margin, density)
        }
      } else {
        not (deeper.has(density) and every done in zone.tests[at..] {
          search_clears(site, depth, done, settings.margin, density)
        })
      }
    }

    invariant identical(window.low, deeper.low) or site.is_source_of(window.low, depth, depth + 1)
    invariant identical(window.high, deeper.high)
      or site.is_source_of(window.high, depth, depth + 1)

    if conditions.column.is_cleared(window, check, core.strength) { continue }
    pressures = wall.failure_pressures(load.stress, load.water, core.strength)
    window = conditions.column.between(pressures).overlap(window)
  }

  conditions.window.overlap(window)
}

// Returns true only if no density suits the centimetre at a measured depth. It makes no search, and
// just tries the wall at the angles where it fails in `nearby`.
pub fn is_plainly_unsafe(
  site: Site,
  depth: Depth,
  zone: Zone,
  settings: Settings,
  nearby: Window,
) -> Bool {
  proved require depth < site.hole.planned_depth
  proved require zone.has_tests_of(site.tests, site.hole.level_at(depth))
  claim if succeeds and result {
    every density: Int { is_shown_unsafe(site, depth, settings, density) }
  }

  claim if fails Unjudged(unjudged) { site.has_problem(unjudged) }

  conditions = conditions_at(site, depth, zone, settings)
  var window = conditions.window
  load = conditions.load else return window.is_empty()
  for core in zone.tests {
    for limit in [nearby.low, nearby.high] {
      invariant every density: Int {
        window.has(density) or is_shown_unsafe(site, depth, settings, density)
      }

      if window.is_empty() { return true }
      angle = limit.failure?.angle else continue
      pressures = wall.point_pressures(load.stress, load.water, core.strength, angle)
      here = conditions.column.between(pressures)
      prove core.top <= site.hole.level_at(depth) < core.bottom
        and any other in site.tests { identical(other, core) }
      prove every density in 0..=max_density {
        here.has(density) or one_point_fails(site, depth, core, settings.margin, density)
      }

      window = window.overlap(here)
    }
  }

  window.is_empty()
}

// One centimetre, before its tests are looked at. `load` is none if it has no test.
data Conditions { column: Column, window: Window, load: Load? }

fn conditions_at(site: Site, depth: Depth, zone: Zone, settings: Settings) -> Conditions {
  proved require depth < site.hole.planned_depth
  proved require zone.has_tests_of(site.tests, site.hole.level_at(depth))
  claim if succeeds {
    every density: Int {
      result.window.has(density) == suits_ground(site, depth, settings, density)
    }
  }

  claim if succeeds {
    identical(result.column, Column {
      depth,
      height: site.hole.vertical_at(depth),
      margin: settings.margin,
    })
      and (result.load is none) == zone.tests.is_empty()
      and (result.load is none or identical(result.load, load_at(site, depth)))
  }

  claim if succeeds { site.has_readings_for(site.hole.level_at(depth)) }
  claim if succeeds {
    site.is_source_of(result.window.low, depth, depth + 1)
      and site.is_source_of(result.window.high, depth, depth + 1)
  }

  claim if fails Unjudged(unjudged) { site.has_problem(unjudged) }

  column = Column { depth, height: site.hole.vertical_at(depth), margin: settings.margin }
  level = site.hole.level_at(depth)
  if column.height <= 0.0 { fail Unjudged { depth, level, problem: :above_ground } }
  ground = site.stresses.span_at(level).map(span => profile.stress_at(span, column.height))
  water = site.water.span_at(level).map(span => profile.pressure_at(span, column.height))

  var window = Window.of_fluids(settings.heaviest)
  if water is some(pressure) { window = window.above(column.at_least(pressure, :water)) }
  if settings.is_jointed and ground is some(stress) {
    window = window.below(column.at_most(stress.least(), :joints))
  }

  if zone.tests.is_empty() { return Conditions { column, window, load: none } }
  ground_stress = ground else fail Unjudged { depth, level, problem: :no_stresses }
  water_pressure = water else fail Unjudged { depth, level, problem: :no_water }
  stress = ground_stress.onto_hole(site.hole.direction_at(depth))
  Conditions { column, window, load: Load { stress, water: water_pressure } }
}

// Returns the most that joints would allow at a measured depth, if the stresses there were given.
pub fn joints_limit(site: Site, depth: Depth, margin: Density) -> Int? {
  claim every density in 0..=max_density {
    (result is some(most) and density > most) == opens_joints(site, depth, density + margin)
  }

  span = try site.stresses.span_at(site.hole.level_at(depth))
  column = Column { depth, height: site.hole.vertical_at(depth), margin }
  column.at_most(profile.stress_at(span, column.height).least(), :joints).density
}
