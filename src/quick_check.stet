// The quick check, which shows that the wall stands between two pressures without searching round
// it. It follows the same rules of failure as the search in wall.stet, and gives up in a close
// call.
import ./stress { HoleStress }
import ./wall { ShearRule, Strength }

// The next three tolerances leave room for rounding errors. One that's too large only costs a
// search, but one that's too small could clear a test that the search would fail.

// The most that's lost in rounding a reserve of strength, in MPa. A stress may be 10,000 MPa, or
// three times that round the hole, and 80 degrees of friction multiplies it by 130. Floats that
// large are 5e-10 apart.
const reserve_error = 1e-9

// The search takes several such roundings to reach a pressure, so it's allowed ten times as much.
// That's a tenth of a kg/m3 at a depth of 1 cm, and less below that.
const search_error = 1e-8

// The part of a product that's lost in rounding. Each step loses about 1e-16, so this is ample.
const product_error = 1e-12

// The stresses all round the wall, in a form that can clear a test without a search. They go by a
// point (u, v) of a circle, which turns twice as fast as the wall and has the least hoop stress at
// u = 1.
pub type QuickCheck {
  water: F64,
  hoop: F64,  // This and `axial` are means.
  axial: F64,
  swing: F64,  // The hoop stress falls by swing * u.
  shear_squared: Wave,
}

// The quantity `mean + along * u + across * v`.
data Wave { mean: F64, along: F64 = 0.0, across: F64 = 0.0 }

pub fn QuickCheck.new(stress: HoleStress, water: F64) -> QuickCheck {
  HoleStress { xx, yy, zz, xy, xz, yz } = stress
  swing = (2.0 * (xx - yy)).hypot(4.0 * xy)
  (cos, sin) = if swing > 0.0 { (2.0 * (xx - yy) / swing, 4.0 * xy / swing) } else { (1.0, 0.0) }
  (shear_cos, shear_sin) = (2.0 * (yz * yz - xz * xz), -4.0 * yz * xz)
  QuickCheck {
    water,
    hoop: xx + yy - 2.0 * water,
    axial: zz - water,
    swing,
    shear_squared: Wave {
      mean: 2.0 * (yz * yz + xz * xz),
      along: shear_cos * cos + shear_sin * sin,
      across: shear_sin * cos - shear_cos * sin,
    },
  }
}

// Returns true only if the search would give no collapse above `low`, and no fracture or
// shear below `high`. They may be infinite or out of order. In a close call it returns false.
pub fn QuickCheck.clears(self, strength: Strength, low: F64, high: F64) -> Bool {
  if low == F64.infinity() and high == -F64.infinity() { return true }
  rule = ShearRule.new(strength)
  axial_swing = strength.poisson * @swing
  (support, push) = (low - @water - search_error, high - @water + search_error)

  // Both stresses within the wall have to be below the ceiling, and above the floor.
  ceiling = rule.strength + rule.slope * support
  floor = max((push - rule.strength) / rule.slope, -strength.tensile)
  is_supported = @outweighs_shear(
    Wave { mean: ceiling - @hoop + support, along: @swing },
    Wave { mean: ceiling - @axial, along: axial_swing },
  )
  is_unbroken = high == -F64.infinity()
    or @outweighs_shear(
      Wave { mean: @hoop - push - floor, along: -@swing },
      Wave { mean: @axial - floor, along: -axial_swing },
    )

  if not (is_supported and is_unbroken) { return false }
  if support <= push {
    return [support, push].all(level => @confines_itself(rule, axial_swing, Wave { mean: level }))
  }

  // Out of order, each point may use any overbalance between them. The best evens its two stresses.
  first = (@hoop - @axial + (@swing - axial_swing)).clamp(push, support)
  last = (@hoop - @axial - (@swing - axial_swing)).clamp(push, support)
  @confines_itself(rule, axial_swing, Wave {
    mean: (first + last) / 2.0,
    along: (last - first) / 2.0,
  })
}

// Returns true only if the two stresses within the wall confine each other at this overbalance.
fn QuickCheck.confines_itself(self, rule: ShearRule, axial_swing: F64, overbalance: Wave) -> Bool {
  ShearRule { strength, slope } = rule
  (hoop, swing) = (@hoop - overbalance.mean, @swing + overbalance.along)
  @outweighs_shear(
    Wave { mean: strength + slope * @axial - hoop, along: swing - slope * axial_swing },
    Wave { mean: strength + slope * hoop - @axial, along: axial_swing - slope * swing },
    weight: (slope + 1.0) * (slope + 1.0),
  )
}

// Each way of failing leaves the wall standing while two reserves are positive, and their product
// is above some multiple of the shear's square. This returns true only if that's so all round, by
// more than any rounding error. Neither reserve depends on v.
fn QuickCheck.outweighs_shear(self, a: Wave, b: Wave, weight: F64 = 1.0) -> Bool {
  if min(a.mean - a.along.abs(), b.mean - b.along.abs()) <= reserve_error { return false }
  surplus = Wave {
    mean: a.mean * b.mean - weight * @shear_squared.mean,
    along: a.mean * b.along + b.mean * a.along - weight * @shear_squared.along,
    across: -weight * @shear_squared.across,
  }

  // An error in either reserve is multiplied by the other.
  error = reserve_error * (a.mean + b.mean) + product_error * a.mean * b.mean
  surplus.lower_bound(a.along * b.along) > error
}

// This keeps a lift above 0, so that it can divide. It lowers a bound by at most its own size,
// which is small beside the errors that are allowed for.
const extra_lift = 1e-12

// Returns a value that `self + square * u^2` is never below. Adding `lift * (u^2 + v^2 - 1)`
// changes nothing on the circle, and makes a bowl whose lowest point is known. Any lift that's
// large enough gives a bound, and this one gives nearly the best.
fn Wave.lower_bound(self, square: F64) -> F64 {
  least_lift = max(@along.abs() / 2.0 - square, 0.0)
  lift = (least_lift * least_lift + @across * @across / 4.0).sqrt() + extra_lift
  @mean - lift - (@along * @along / (square + lift) + @across * @across / lift) / 4.0
}
