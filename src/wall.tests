import random
import ./stress { GroundStress, direction }
import ./wall_model { Case }

pub const upright = Case {
  vertical: 50.0,
  max_horizontal: 45.0,
  min_horizontal: 35.0,
  stress_azimuth: 17.0,
  water: 20.0,
  inclination: 0.0,
  azimuth: 0.0,
  compressive: 30.0,
  tensile: 3.0,
  friction: 30.0,
  poisson: 0.25,
}

pub fn stress_of(case: Case) -> HoleStress {
  Case { vertical, max_horizontal, min_horizontal, .. } = case
  GroundStress { vertical, max_horizontal, min_horizontal, azimuth: case.stress_azimuth }.onto_hole(
    direction(case.inclination, case.azimuth)
  )
}

pub fn strength_of(case: Case) -> Strength {
  Case { compressive, tensile, friction, poisson, .. } = case
  Strength { compressive, tensile, friction, poisson }
}

pub fn solve(case: Case) -> Pressures {
  failure_pressures(stress_of(case), case.water, strength_of(case))
}

test "an upright hole has the textbook pressures" {
  // A friction angle of 30 degrees makes the slope 3.
  expect solve(upright).collapse.is_near((3.0 * 45.0 - 35.0 - 30.0 + 2.0 * 20.0) / 4.0, 1e-6)
  expect solve(upright).fracture.is_near(3.0 * 35.0 - 45.0 - 20.0 + 3.0, 1e-6)
}

test "a level hole along the least stress cracks under the other two" {
  level = Case { ..upright, inclination: 90.0, azimuth: 107.0 }
  expect solve(level).fracture.is_near(3.0 * 45.0 - 50.0 - 20.0 + 3.0, 1e-6)
}

test "weak rock is sheared by the fluid before it cracks" {
  pressures = solve(Case { ..upright, max_horizontal: 35.0, compressive: 10.0 })
  expect pressures.collapse < pressures.shear < pressures.fracture
}

test "no pressure holds rock that has no strength in a slanted hole" {
  pressures = solve(Case { ..upright, inclination: 45.0, compressive: 0.0, friction: 0.0 })
  expect pressures.collapse == F64.infinity() and pressures.shear == -F64.infinity()
}

pub fn random_case(edit rng: random.Rng) -> Case {
  min_horizontal = 25.0 + 35.0 * rng.float()
  Case {
    vertical: 50.0,
    max_horizontal: min_horizontal * (1.0 + 0.6 * rng.float()),
    min_horizontal,
    stress_azimuth: 360.0 * rng.float(),
    water: 30.0 * rng.float(),
    inclination: 180.0 * rng.float(),
    azimuth: 360.0 * rng.float(),
    compressive: 120.0 * rng.float(),
    tensile: 8.0 * rng.float(),
    friction: 50.0 * rng.float(),
    poisson: 0.5 * rng.float(),
  }
}

test "the model's wall stands between the pressures, and fails just outside them" {
  var rng = random.new(1), open_count = 0
  for _ in 0..400 {
    case = random_case(edit rng)
    pressures = solve(case)
    low = max(pressures.collapse, case.water - case.tensile)  // Any lower pulls the wall inward.
    high = min(pressures.fracture, pressures.shear)
    if low <= high {
      open_count += 1
      for fluid in [low, (low + high) / 2.0, high] { expect case.overload(fluid, 1440) < 1e-6 }
      for fluid in [low - 0.01, high + 0.01] { expect case.overload(fluid, 1440) > 0.0 }
    } else {
      for fluid in 0..150 { expect case.overload(F64(fluid), 180) > 0.0 }
    }
  }

  expect 100 < open_count < 380
}

test "any input gives numbers" (
  stresses: [Megapascals; 3],
  water: Megapascals,
  inclination: units.Inclination,
  strength: Strength,
) {
  [vertical, max_horizontal, min_horizontal] = stresses
  ground = GroundStress { vertical, max_horizontal, min_horizontal, azimuth: 0.0 }
  found = failure_pressures(ground.onto_hole(direction(inclination, 30.0)), water, strength)
  expect not (found.collapse.is_nan() or found.fracture.is_nan() or found.shear.is_nan())
}

test "a hole that's all but upright cracks as an upright one does, with no stress along it" {
  unloaded = Case { ..upright, vertical: 0.0, water: 0.0, tensile: 0.0, poisson: 0.0 }
  case = Case { ..unloaded, inclination: each(0.0, 1e-200, 5.0688218036307564e-219) }
  expect solve(case).fracture.is_near(3.0 * 35.0 - 45.0, 1e-6)
}

// Returns a limit of the range from 0 to `greatest`, a value whose square underflows, or any value.
fn extreme(edit rng: random.Rng, greatest: F64) -> F64 {
  [0.0, 0.0, 5e-324, 1e-200, greatest, greatest * rng.float()][rng.below(6)]
}

pub fn extreme_case(edit rng: random.Rng) -> Case {
  Case {
    vertical: extreme(edit rng, 10_000.0),
    max_horizontal: extreme(edit rng, 10_000.0),
    min_horizontal: extreme(edit rng, 10_000.0),
    stress_azimuth: extreme(edit rng, 360.0),
    water: extreme(edit rng, 10_000.0),
    inclination: extreme(edit rng, 180.0),
    azimuth: extreme(edit rng, 360.0),
    compressive: extreme(edit rng, 10_000.0),
    tensile: extreme(edit rng, 10_000.0),
    friction: extreme(edit rng, 80.0),
    poisson: extreme(edit rng, 0.5),
  }
}

test "extreme inputs give numbers, in any combination" {
  var rng = random.new(8)
  for _ in 0..5000 {
    found = solve(extreme_case(edit rng))
    expect not (found.collapse.is_nan() or found.fracture.is_nan() or found.shear.is_nan())
  }
}
