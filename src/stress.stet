// The stresses in the ground, and their rotation onto the axes of a hole.
import vectors { Vec3, vec3 }
import ./units { Azimuth, Inclination }

// The x axis points north, y east and z down.
pub type Direction = Vec3<F64>

pub fn direction(inclination: Inclination, azimuth: Azimuth) -> Direction {
  outward = inclination.to_radians().sin()
  down = (90.0 - inclination).to_radians().sin()  // Unlike a cosine, it's exactly 0 when level.
  vec3(outward * azimuth.to_radians().cos(), outward * azimuth.to_radians().sin(), down)
}

// The three principal stresses in MPa, one of which is taken to be vertical. `azimuth` is the
// direction of the greater horizontal one, in degrees from north.
pub data GroundStress { vertical: F64, max_horizontal: F64, min_horizontal: F64, azimuth: F64 }

// If the horizontal stresses are equal, every azimuth describes them alike.
pub fn GroundStress.has_direction(self) -> Bool { @max_horizontal != @min_horizontal }

// Any cracks that are already there open at this pressure.
pub fn GroundStress.least(self) -> F64 { min(@vertical, @min_horizontal) }

// A stress tensor in MPa, whose z axis runs along the hole.
pub data HoleStress { xx: F64, yy: F64, zz: F64, xy: F64, xz: F64, yz: F64 }

// Which way x and y point is arbitrary, since the wall is examined all the way round.
pub fn GroundStress.onto_hole(self, axis: Direction) -> HoleStress {
  z = @in_principal_axes(axis)
  x = z.unit_perpendicular() else panic("a hole's direction has length 1")
  y = z.cross(x)
  principal = vec3(@max_horizontal, @min_horizontal, @vertical)
  HoleStress {
    xx: principal.dot(x.times(x)),
    yy: principal.dot(y.times(y)),
    zz: principal.dot(z.times(z)),
    xy: principal.dot(x.times(y)),
    xz: principal.dot(x.times(z)),
    yz: principal.dot(y.times(z)),
  }
}

fn GroundStress.in_principal_axes(self, axis: Direction) -> Vec3<F64> {
  cos = @azimuth.to_radians().cos()
  sin = @azimuth.to_radians().sin()
  vec3(axis.x * cos + axis.y * sin, axis.y * cos - axis.x * sin, axis.z)
}
