// Sets the quick check against the search.
import random
import ./wall { extreme_case, random_case, solve, strength_of, stress_of, upright }
import ./wall_model { Case }

fn Case.is_cleared(self, low: F64, high: F64) -> Bool {
  QuickCheck(stress_of(self), @water).clears(strength_of(self), low, high)
}

// Returns a pressure on either side of this one, which may be very near or far.
fn around(edit rng: random.Rng, pressure: F64) -> F64 {
  start = if pressure.is_finite() { pressure } else { 100.0 * rng.float() }
  if rng.chance(0.1) { return pressure }
  start + (rng.float() - 0.5) * F64(10.0).powi(rng.between(-13, 4))
}

test "a test is never cleared for pressures that the search would narrow" {
  set_time_limit(120s)
  var rng = random.new(12), cleared_count = 0
  for i in 0..20_000 {
    case = if i % 2 == 0 { random_case(edit rng) } else { extreme_case(edit rng) }
    found = solve(case)
    most = min(found.fracture, found.shear)
    for _ in 0..30 {
      (low, high) = (around(edit rng, found.collapse), around(edit rng, most))
      if case.is_cleared(low, high) {
        cleared_count += 1
        expect found.collapse <= low and high <= most
      }
    }
  }

  expect cleared_count > 20_000
}

test "nearly every test is cleared for pressures just inside its own" {
  var rng = random.new(13)
  found = List
    .filled_by(2000, _ => random_case(edit rng))
    .map(case => (case, solve(case)))
    .filter(((_, pressures)) => pressures.collapse < min(pressures.fracture, pressures.shear))
  cleared = found.count(((case, pressures)) => {
    case.is_cleared(pressures.collapse + 0.01, min(pressures.fracture, pressures.shear) - 0.01)
  })

  expect cleared > found.size * 9 / 10
}

test "a test isn't cleared within the search's rounding error, at the greatest friction" {
  case = Case {
    ..upright,
    vertical: 7127.871187783051,
    max_horizontal: 0.0,
    min_horizontal: 0.0,
    water: 0.0,
    compressive: 0.0,
    tensile: 10_000.0,
    friction: 80.0,
  }

  expect not case.is_cleared(100.0, solve(case).shear + 1e-13)
}
