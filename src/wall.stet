// Solves for the fluid pressures at which a hole's wall fails.
//
// The rock is elastic, and the fluid seals the wall (Kirsch's solution). The wall fails in shear by
// the Mohr-Coulomb rule, or in tension. Stresses here are effective ones, which leave out the water
// pressure, and the "overbalance" is the fluid's pressure less the water's. At one point of the
// wall, each way of failing is a quadratic in the overbalance, so only the angle needs a search.
import math { pi }
import ./stress { HoleStress }
import ./units { Megapascals }

pub type FrictionAngle = F64 where 0.0 <= it <= 80.0, "must be from 0 to 80 degrees"
pub type PoissonRatio = F64 where 0.0 <= it <= 0.5, "must be from 0 to 0.5"

pub data Strength {
  compressive: Megapascals,  // This is the unconfined strength.
  tensile: Megapascals,
  friction: FrictionAngle,
  poisson: PoissonRatio,
}

// The fluid pressures, in MPa, between which the whole wall stands. If it fails in one of these
// ways at any pressure, `collapse` is infinity, or `fracture` or `shear` is minus infinity.
pub data Pressures {
  collapse: F64,  // Below this the wall shears.
  fracture: F64,  // Above this it cracks in tension.
  shear: F64,  // Above this the fluid itself shears it, which in weak rock precedes a crack.
  collapse_angle: F64,  // These say where round the hole each happens first.
  fracture_angle: F64,
  shear_angle: F64,
}

pub fn failure_pressures(stress: HoleStress, water: F64, strength: Strength) -> Pressures {
  wall = Wall { stress, water, poisson: strength.poisson }
  rule = ShearRule.new(strength)
  collapse = higher(
    wall.greatest(point => rule.least_support(point)),
    wall.greatest(point => rule.within_wall(point).0),
  )
  shear = lower(
    wall.least(point => rule.greatest_push(point)),
    wall.least(point => rule.within_wall(point).1),
  )
  fracture = wall.least(point => cracking_overbalance(point, strength.tensile))
  Pressures {
    collapse: water + collapse.value,
    fracture: water + fracture.value,
    shear: water + shear.value,
    collapse_angle: collapse.angle,
    fracture_angle: fracture.angle,
    shear_angle: shear.angle,
  }
}

// The same for just the point of the wall at one angle, which takes no search.
pub fn point_pressures(
  stress: HoleStress,
  water: F64,
  strength: Strength,
  angle: F64,
) -> Pressures {
  point = Wall { stress, water, poisson: strength.poisson }.point(angle.cos(), angle.sin())
  rule = ShearRule.new(strength)
  (least, greatest) = rule.within_wall(point)
  Pressures {
    collapse: water + max(rule.least_support(point), least),
    fracture: water + cracking_overbalance(point, strength.tensile),
    shear: water + min(rule.greatest_push(point), greatest),
    collapse_angle: angle,
    fracture_angle: angle,
    shear_angle: angle,
  }
}

// The stresses at one point of the wall when there's no overbalance. An overbalance p takes p from
// the hoop stress, and is itself the radial stress.
data Point { hoop: F64, axial: F64, shear: F64 }

// The least stress within the wall is above -tensile while
// (hoop - p + tensile) * (axial + tensile) >= shear^2, and neither factor is negative.
fn cracking_overbalance(point: Point, tensile: F64) -> F64 {
  reserve = point.axial + tensile
  if reserve < 0.0 { return -F64.infinity() }
  shear_squared = point.shear * point.shear  // This may be 0 even if the shear isn't.
  if shear_squared == 0.0 { return point.hoop + tensile }
  point.hoop + tensile - shear_squared / reserve
}

// Mohr-Coulomb: no principal stress may exceed `strength + slope * another`. The radial stress is
// one of the three, and may be the least, the greatest or the middle one, so each has a method.
data ShearRule { strength: F64, slope: F64 }

fn ShearRule.new(strength: Strength) -> ShearRule {
  sin = strength.friction.to_radians().sin()
  ShearRule { strength: strength.compressive, slope: (1.0 + sin) / (1.0 - sin) }
}

// Returns the least overbalance that confines the greatest stress within the wall.
fn ShearRule.least_support(self, point: Point) -> F64 {
  for_hoop = (point.hoop - @strength) / (@slope + 1.0)
  for_axial = (point.axial - @strength) / @slope
  roots(for_hoop, for_axial, point.shear * point.shear / (@slope * (@slope + 1.0))).1
}

// Returns the greatest overbalance that the least stress within the wall can confine.
fn ShearRule.greatest_push(self, point: Point) -> F64 {
  for_hoop = (@strength + @slope * point.hoop) / (@slope + 1.0)
  for_axial = @strength + @slope * point.axial
  roots(for_hoop, for_axial, (@slope * point.shear).powi(2) / (@slope + 1.0)).0
}

// Returns the overbalances between which the two stresses within the wall confine each other.
fn ShearRule.within_wall(self, point: Point) -> (F64, F64) {
  confined = @strength + (@slope - 1.0) * point.axial
  discriminant = confined * confined - 4.0 * @slope * point.shear * point.shear
  if confined < 0.0 or discriminant < 0.0 { return (F64.infinity(), -F64.infinity()) }
  middle = point.hoop - point.axial - confined * (@slope - 1.0) / (2.0 * @slope)
  spread = discriminant.sqrt() * (@slope + 1.0) / (2.0 * @slope)
  (middle - spread, middle + spread)
}

// Returns the lower and the upper root of (p - a) * (p - b) == product.
fn roots(a: F64, b: F64, product: F64) -> (F64, F64) {
  spread = (((a - b) / 2.0).powi(2) + product).sqrt()
  ((a + b) / 2.0 - spread, (a + b) / 2.0 + spread)
}

data Wall { stress: HoleStress, water: F64, poisson: F64 }

// Takes the cosine and the sine of the angle round the hole, from its x axis.
fn Wall.point(self, cos: F64, sin: F64) -> Point {
  HoleStress { xx, yy, zz, xy, xz, yz } = @stress
  swing = 2.0 * (xx - yy) * (cos * cos - sin * sin) + 8.0 * xy * sin * cos
  Point {
    hoop: xx + yy - swing - 2.0 * @water,
    axial: zz - @poisson * swing - @water,
    shear: 2.0 * (yz * cos - xz * sin),
  }
}

// Opposite sides of the hole fail alike, so the scan goes half way round.
const scan_count = 90
const scan_step = pi / F64(scan_count)

const scan_angles: List<(F64, F64)> =
  List.filled_by(scan_count, i => ((F64(i) * scan_step).cos(), (F64(i) * scan_step).sin()))

// A value at some angle round the wall.
data Peak { value: F64, angle: F64 }

fn higher(a: Peak, b: Peak) -> Peak {
  if b.value > a.value { b } else { a }
}

fn lower(a: Peak, b: Peak) -> Peak {
  if b.value < a.value { b } else { a }
}

// Returns the greatest value of f round the wall. Each peak of the scan is climbed to its top,
// since a value from beside a peak would err on the unsafe side.
fn Wall.greatest(self, f: fn(Point) -> F64) -> Peak {
  values = scan_angles.map(((cos, sin)) => f(@point(cos, sin)))
  var greatest = Peak { value: -F64.infinity(), angle: 0.0 }
  for i, value in values {
    here = Peak { value, angle: F64(i) * scan_step }
    greatest = higher(greatest, here)
    before = values[(i + scan_count - 1) % scan_count]
    after = values[(i + 1) % scan_count]

    // Where the stress is the same all round, rounding errors make peaks that aren't worth a climb.
    if value >= max(before, after) and value > min(before, after) + 1e-9 {
      greatest = higher(greatest, @climb(here, f))
    }
  }

  greatest
}

fn Wall.least(self, f: fn(Point) -> F64) -> Peak {
  peak = @greatest(point => -f(point))
  Peak { ..peak, value: -peak.value }
}

// Returns the top of a peak of f that's within one scan step of `start`.
fn Wall.climb(self, start: Peak, f: fn(Point) -> F64) -> Peak {
  var best = start, step = scan_step
  for _ in 0..12 {
    step /= 2.0
    for angle in [best.angle - step, best.angle + step] {
      best = higher(best, Peak { value: f(@point(angle.cos(), angle.sin())), angle })
    }
  }

  best
}

// The stresses all round the wall, in a form that can clear a test without a search. They go by a
// point (u, v) of a circle, which turns twice as fast as the wall and has the least hoop stress at
// u = 1.
pub type Envelope {
  water: F64,
  hoop: F64,  // This and `axial` are means.
  axial: F64,
  swing: F64,  // The hoop stress falls by swing * u.
  shear_squared: Wave,
}

// The quantity `mean + along * u + across * v`.
data Wave { mean: F64, along: F64 = 0.0, across: F64 = 0.0 }

pub fn Envelope.new(stress: HoleStress, water: F64) -> Envelope {
  HoleStress { xx, yy, zz, xy, xz, yz } = stress
  swing = (2.0 * (xx - yy)).hypot(4.0 * xy)
  (cos, sin) = if swing > 0.0 { (2.0 * (xx - yy) / swing, 4.0 * xy / swing) } else { (1.0, 0.0) }
  (shear_cos, shear_sin) = (2.0 * (yz * yz - xz * xz), -4.0 * yz * xz)
  Envelope {
    water,
    hoop: xx + yy - 2.0 * water,
    axial: zz - water,
    swing,
    shear_squared: Wave {
      mean: 2.0 * (yz * yz + xz * xz),
      along: shear_cos * cos + shear_sin * sin,
      across: shear_sin * cos - shear_cos * sin,
    },
  }
}

// Returns true only if `failure_pressures` would give no collapse above `low`, and no fracture or
// shear below `high`. They may be infinite or out of order. In a close call it returns false.
pub fn Envelope.clears(self, strength: Strength, low: F64, high: F64) -> Bool {
  if low == F64.infinity() and high == -F64.infinity() { return true }
  rule = ShearRule.new(strength)
  axial_swing = strength.poisson * @swing

  // These overbalances leave room for the search's own rounding errors.
  (support, push) = (low - @water - 1e-8, high - @water + 1e-8)

  // Both stresses within the wall have to be below the ceiling, and above the floor.
  ceiling = rule.strength + rule.slope * support
  floor = max((push - rule.strength) / rule.slope, -strength.tensile)
  is_supported = @outweighs_shear(
    Wave { mean: ceiling - @hoop + support, along: @swing },
    Wave { mean: ceiling - @axial, along: axial_swing },
  )
  is_unbroken = high == -F64.infinity()
    or @outweighs_shear(
      Wave { mean: @hoop - push - floor, along: -@swing },
      Wave { mean: @axial - floor, along: -axial_swing },
    )

  if not (is_supported and is_unbroken) { return false }
  if support <= push {
    return [support, push].all(level => @confines_itself(rule, axial_swing, Wave { mean: level }))
  }

  // Out of order, each point may use any overbalance between them. The best evens its two stresses.
  first = (@hoop - @axial + (@swing - axial_swing)).clamp(push, support)
  last = (@hoop - @axial - (@swing - axial_swing)).clamp(push, support)
  @confines_itself(rule, axial_swing, Wave {
    mean: (first + last) / 2.0,
    along: (last - first) / 2.0,
  })
}

// Returns true only if the two stresses within the wall confine each other at this overbalance.
fn Envelope.confines_itself(self, rule: ShearRule, axial_swing: F64, overbalance: Wave) -> Bool {
  ShearRule { strength, slope } = rule
  (hoop, swing) = (@hoop - overbalance.mean, @swing + overbalance.along)
  @outweighs_shear(
    Wave { mean: strength + slope * @axial - hoop, along: swing - slope * axial_swing },
    Wave { mean: strength + slope * hoop - @axial, along: axial_swing - slope * swing },
    weight: (slope + 1.0) * (slope + 1.0),
  )
}

// Each way of failing leaves the wall standing while two reserves are positive, and their product
// is above some multiple of the shear's square. This returns true only if that's so all round, by
// more than any rounding error. Neither reserve depends on v.
fn Envelope.outweighs_shear(self, a: Wave, b: Wave, weight: F64 = 1.0) -> Bool {
  if min(a.mean - a.along.abs(), b.mean - b.along.abs()) <= 1e-9 { return false }
  surplus = Wave {
    mean: a.mean * b.mean - weight * @shear_squared.mean,
    along: a.mean * b.along + b.mean * a.along - weight * @shear_squared.along,
    across: -weight * @shear_squared.across,
  }

  surplus.lower_bound(a.along * b.along) > 1e-9 * (a.mean + b.mean) + 1e-12 * a.mean * b.mean
}

// Returns a value that `self + square * u^2` is never below. Adding `lift * (u^2 + v^2 - 1)`
// changes nothing on the circle, and makes a bowl whose lowest point is known. Any lift that's
// large enough gives a bound, and this one gives nearly the best.
fn Wave.lower_bound(self, square: F64) -> F64 {
  least_lift = max(@along.abs() / 2.0 - square, 0.0)
  lift = (least_lift * least_lift + @across * @across / 4.0).sqrt() + 1e-12
  @mean - lift - (@along * @along / (square + lift) + @across * @across / lift) / 4.0
}
