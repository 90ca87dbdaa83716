// The drilling fluid's density, and the pressure that it makes. Pressures are in MPa, and a height
// of still fluid is in centimetres.

// The density of mercury, in kg/m3.
pub const max_density = 13_500
pub type Density = Int where 0 <= it <= max_density

const gravity = 9.80665

pub fn pressure_for(density: Int, height: F64) -> F64 { F64(density) * gravity * height / 1e8 }

// A density within a millionth of a whole one counts as that one, so that a float's error isn't
// rounded into a whole kg/m3.
pub fn density_for(pressure: F64, height: F64) -> F64 {
  density = pressure * 1e6 / (gravity * height / 100.0)
  if density.is_near(density.round(), 1e-6) { density.round() } else { density }
}
