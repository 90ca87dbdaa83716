import random
import ./hole { Hole, Station }
import ./profile { Profile, Reading }
import ./samples { core, no_margin, upright_site, water }
import ./stress { GroundStress }
import ./window { Cause, Limit }

fn limits(site: Site, depth: Depth, settings: Settings = no_margin) -> Text {
  zone = cores.zone_at(cores.zones_in(units.underground, site.tests), site.hole.level_at(depth))
  Window { low, high } = window_at(site, depth, zone, settings)
  "{low.cause.name} {low.density}, {high.cause.name} {high.density}"
}

// At 2 km, this rock collapses at 27.5 MPa and cracks at 41, which are 1402.1 and 2090.4 kg/m3.
const sandstone = core(0, 300_000, 30.0, tensile: 1.0)
const at_2_km = 199_999

test "pressures become densities, rounded inward" {
  expect limits(upright_site(200_000, [sandstone]), at_2_km) == "collapse 1403, fracture 2090"
}

test "with more tensile strength, the fluid shears it at 41.67 MPa before it cracks" {
  site = upright_site(200_000, [core(0, 200_000, 30.0, tensile: 3.0)])
  expect limits(site, at_2_km) == "collapse 1403, shear 2124"
}

test "the margin narrows both ends" {
  expect limits(upright_site(200_000, [sandstone]), at_2_km, Settings { ..no_margin, margin: 30 })
    == "collapse 1433, fracture 2060"
}

test "strong rock is limited by its water, and by what can be mixed" {
  site = upright_site(200_000, [core(0, 200_000, 150.0, tensile: 15.0)])
  expect limits(site, at_2_km) == "water 1020, heaviest 2500"
}

test "where tests overlap, each end comes from the weakest" {
  site = upright_site(200_000, [core(0, 200_000, 90.0, tensile: 0.0), sandstone])
  expect limits(site, at_2_km) == "collapse 1403, fracture 2039"
}

test "joints open at the least ground stress" {
  jointed = Settings { ..no_margin, is_jointed: true }
  expect limits(upright_site(200_000, [sandstone]), at_2_km, jointed)
    == "collapse 1403, joints 1784"
}

test "untested rock still has its water, as far as that's given" {
  site = upright_site(300_000, [])
  expect limits(site, at_2_km) == "water 1020, heaviest 2500"
  expect limits(site, 200_000) == "empty_hole 0, heaviest 2500"
}

test "tested rock needs its stresses and its water" {
  site = upright_site(300_000, [sandstone])
  expect limits(site, 200_000) fails Unjudged {
    depth: 200_000,
    level: 200_000,
    problem: :no_stresses,
  }

  expect limits(Site { ..site, water: water([(100, 0.0), (900, 0.1)]) }, 99) fails Unjudged {
    depth: 99,
    level: 99,
    problem: :no_water,
  }
}

test "a hole that isn't underground is refused" {
  top = Station { depth: 0, inclination: each(90.0, 120.0), azimuth: 0.0 }
  site = Site { ..upright_site(100, []), hole: Hole([top, Station { ..top, depth: 100 }]) }
  expect limits(site, 0) fails Unjudged { problem: :above_ground, .. }
}

// Returns the limit that one cause puts on an upright hole, in ground where that's worth `density`
// at every depth.
fn limit_from(cause: Cause, density: F64, depth: Depth, margin: Density) -> Limit {
  // These are the textbook's, for equal stresses all round in dry rock with 30 degrees of friction.
  pressure = density * 9.80665 * 2000.0 / 1e6
  (stress, compressive) = match cause {
    :collapse => (2.0 * pressure, 0.0)
    :shear => (pressure / 1.5, 0.0)
    :fracture => (pressure / 2.0, 10_000.0)
    else => (pressure, 10_000.0)
  }

  stresses = Profile.new([(0, 0.0), (200_000, stress)].map(((at, all)) => Reading {
    depth: at,
    value: GroundStress { vertical: all, max_horizontal: all, min_horizontal: all, azimuth: 0.0 },
  }))

  site = Site {
    ..upright_site(200_000, [core(0, 200_000, compressive, tensile: 0.0)]),
    stresses,
    water: water([(0, 0.0), (200_000, if cause == :water { pressure } else { 0.0 })]),
  }

  settings = Settings { margin, heaviest: max_density, is_jointed: cause == :joints }
  window = window_at(site, depth, Zone { band: units.underground, tests: site.tests }, settings)
  if cause is :water | :collapse { window.low } else { window.high }
}

test "any limit within a millionth of a whole density is that density, and others round inward" {
  cause: Cause = each(:water, :collapse, :shear, :fracture, :joints)
  inward = if cause is :water | :collapse { 1 } else { -1 }
  var rng = random.new(10)
  for _ in 0..200 {
    (density, depth, margin) = (rng.between(100, 3000), rng.below(200_000), rng.below(100))
    for (offset, rounding) in [(0.0, 0), (0.9e-6, 0), (-0.9e-6, 0), (1.1e-6, 1), (-0.5, 0)] {
      limit = limit_from(cause, F64(density) + F64(inward) * offset, depth, margin)
      expect limit.cause == cause and limit.density == density + inward * (margin + rounding)
    }
  }
}
