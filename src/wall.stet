// The search, which solves for the fluid pressures at which a hole's wall fails.
//
// The rock is elastic, and the fluid seals the wall (Kirsch's solution). The wall fails in shear by
// the Mohr-Coulomb rule, or in tension. Stresses here are effective ones, which leave out the water
// pressure, and the "overbalance" is the fluid's pressure less the water's. At one point of the
// wall, each way of failing is a quadratic in the overbalance, so only the angle needs a search.
import math { pi }
import ./stress { HoleStress }
import ./units { Megapascals }

pub type FrictionAngle = F64 where 0.0 <= it <= 80.0, "must be from 0 to 80 degrees"
pub type PoissonRatio = F64 where 0.0 <= it <= 0.5, "must be from 0 to 0.5"

pub data Strength {
  compressive: Megapascals,  // This is the unconfined strength.
  tensile: Megapascals,
  friction: FrictionAngle,
  poisson: PoissonRatio,
}

// What acts on the wall.
pub data Load { stress: HoleStress, water: F64 }

// The fluid pressures, in MPa, between which the whole wall stands. If it fails in one of these
// ways at any pressure, `collapse` is infinity, or `fracture` or `shear` is minus infinity.
pub data Pressures {
  collapse: F64,  // Below this the wall shears.
  fracture: F64,  // Above this it cracks in tension.
  shear: F64,  // Above this the fluid itself shears it, which in weak rock precedes a crack.
  collapse_angle: F64,  // These say where round the hole each happens first.
  fracture_angle: F64,
  shear_angle: F64,
}

pub fn failure_pressures(stress: HoleStress, water: F64, strength: Strength) -> Pressures {
  wall = Wall { stress, water, poisson: strength.poisson }
  rule = ShearRule.new(strength)
  collapse = higher(
    wall.greatest(point => rule.least_support(point)),
    wall.greatest(point => rule.within_wall(point).0),
  )
  shear = lower(
    wall.least(point => rule.greatest_push(point)),
    wall.least(point => rule.within_wall(point).1),
  )
  fracture = wall.least(point => cracking_overbalance(point, strength.tensile))
  Pressures {
    collapse: water + collapse.value,
    fracture: water + fracture.value,
    shear: water + shear.value,
    collapse_angle: collapse.angle,
    fracture_angle: fracture.angle,
    shear_angle: shear.angle,
  }
}

// The same for just the point of the wall at one angle, which takes no search.
pub fn point_pressures(
  stress: HoleStress,
  water: F64,
  strength: Strength,
  angle: F64,
) -> Pressures {
  point = Wall { stress, water, poisson: strength.poisson }.point(angle.cos(), angle.sin())
  rule = ShearRule.new(strength)
  (least, greatest) = rule.within_wall(point)
  Pressures {
    collapse: water + max(rule.least_support(point), least),
    fracture: water + cracking_overbalance(point, strength.tensile),
    shear: water + min(rule.greatest_push(point), greatest),
    collapse_angle: angle,
    fracture_angle: angle,
    shear_angle: angle,
  }
}

// The stresses at one point of the wall when there's no overbalance. An overbalance p takes p from
// the hoop stress, and is itself the radial stress.
data Point { hoop: F64, axial: F64, shear: F64 }

// The least stress within the wall is above -tensile while
// (hoop - p + tensile) * (axial + tensile) >= shear^2, and neither factor is negative.
fn cracking_overbalance(point: Point, tensile: F64) -> F64 {
  reserve = point.axial + tensile
  if reserve < 0.0 { return -F64.infinity() }
  shear_squared = point.shear * point.shear  // This may be 0 even if the shear isn't.
  if shear_squared == 0.0 { return point.hoop + tensile }
  point.hoop + tensile - shear_squared / reserve
}

// Mohr-Coulomb: no principal stress may exceed `strength + slope * another`. The radial stress is
// one of the three, and may be the least, the greatest or the middle one, so each has a method.
pub data ShearRule { strength: F64, slope: F64 }

pub fn ShearRule.new(strength: Strength) -> ShearRule {
  sin = strength.friction.to_radians().sin()
  ShearRule { strength: strength.compressive, slope: (1.0 + sin) / (1.0 - sin) }
}

// Returns the least overbalance that confines the greatest stress within the wall.
fn ShearRule.least_support(self, point: Point) -> F64 {
  for_hoop = (point.hoop - @strength) / (@slope + 1.0)
  for_axial = (point.axial - @strength) / @slope
  roots(for_hoop, for_axial, point.shear * point.shear / (@slope * (@slope + 1.0))).1
}

// Returns the greatest overbalance that the least stress within the wall can confine.
fn ShearRule.greatest_push(self, point: Point) -> F64 {
  for_hoop = (@strength + @slope * point.hoop) / (@slope + 1.0)
  for_axial = @strength + @slope * point.axial
  roots(for_hoop, for_axial, (@slope * point.shear).powi(2) / (@slope + 1.0)).0
}

// Returns the overbalances between which the two stresses within the wall confine each other.
fn ShearRule.within_wall(self, point: Point) -> (F64, F64) {
  confined = @strength + (@slope - 1.0) * point.axial
  discriminant = confined * confined - 4.0 * @slope * point.shear * point.shear
  if confined < 0.0 or discriminant < 0.0 { return (F64.infinity(), -F64.infinity()) }
  middle = point.hoop - point.axial - confined * (@slope - 1.0) / (2.0 * @slope)
  spread = discriminant.sqrt() * (@slope + 1.0) / (2.0 * @slope)
  (middle - spread, middle + spread)
}

// Returns the lower and the upper root of (p - a) * (p - b) == product.
fn roots(a: F64, b: F64, product: F64) -> (F64, F64) {
  spread = (((a - b) / 2.0).powi(2) + product).sqrt()
  ((a + b) / 2.0 - spread, (a + b) / 2.0 + spread)
}

data Wall { stress: HoleStress, water: F64, poisson: F64 }

// Takes the cosine and the sine of the angle round the hole, from its x axis.
fn Wall.point(self, cos: F64, sin: F64) -> Point {
  HoleStress { xx, yy, zz, xy, xz, yz } = @stress
  swing = 2.0 * (xx - yy) * (cos * cos - sin * sin) + 8.0 * xy * sin * cos
  Point {
    hoop: xx + yy - swing - 2.0 * @water,
    axial: zz - @poisson * swing - @water,
    shear: 2.0 * (yz * cos - xz * sin),
  }
}

// Opposite sides of the hole fail alike, so the scan goes half way round. The stresses only rise
// and fall once on the way, so a step of 2 degrees is small beside their peaks.
const scan_count = 90
const scan_step = pi / F64(scan_count)

const scan_angles: List<(F64, F64)> =
  List.filled_by(scan_count, i => ((F64(i) * scan_step).cos(), (F64(i) * scan_step).sin()))

// Where the stress is the same all round, rounding errors make peaks that aren't worth a climb.
// This height, in MPa, is above those errors in any real rock. It's worth a hundredth of a kg/m3 at
// a depth of 1 cm, and less below that.
const least_peak = 1e-9

// Each round of a climb halves its step, so these end within 0.00001 radians of the top. A peak is
// flat there, so its value is out by about the square of that, as a part of the stresses.
const climb_rounds = 12

// A value at some angle round the wall.
data Peak { value: F64, angle: F64 }

fn higher(a: Peak, b: Peak) -> Peak {
  if b.value > a.value { b } else { a }
}

fn lower(a: Peak, b: Peak) -> Peak {
  if b.value < a.value { b } else { a }
}

// Returns the greatest value of f round the wall. Each peak of the scan is climbed to its top,
// since a value from beside a peak would err on the unsafe side.
fn Wall.greatest(self, f: fn(Point) -> F64) -> Peak {
  values = scan_angles.map(((cos, sin)) => f(@point(cos, sin)))
  var greatest = Peak { value: -F64.infinity(), angle: 0.0 }
  for i, value in values {
    here = Peak { value, angle: F64(i) * scan_step }
    greatest = higher(greatest, here)
    before = values[(i + scan_count - 1) % scan_count]
    after = values[(i + 1) % scan_count]
    if value >= max(before, after) and value > min(before, after) + least_peak {
      greatest = higher(greatest, @climb(here, f))
    }
  }

  greatest
}

fn Wall.least(self, f: fn(Point) -> F64) -> Peak {
  peak = @greatest(point => -f(point))
  Peak { ..peak, value: -peak.value }
}

// Returns the top of a peak of f that's within one scan step of `start`.
fn Wall.climb(self, start: Peak, f: fn(Point) -> F64) -> Peak {
  var best = start, step = scan_step
  for _ in 0..climb_rounds {
    step /= 2.0
    for angle in [best.angle - step, best.angle + step] {
      best = higher(best, Peak { value: f(@point(angle.cos(), angle.sin())), angle })
    }
  }

  best
}
