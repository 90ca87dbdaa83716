// A slow model of the wall, from the textbook formulas, which shares no code with the program. It
// doesn't solve for a pressure. It's given one, and says how near the wall is to failing.

// Stresses and strengths are in MPa, and angles in degrees.
pub data Case {
  vertical: F64,
  max_horizontal: F64,
  min_horizontal: F64,
  stress_azimuth: F64,
  water: F64,
  inclination: F64,
  azimuth: F64,
  compressive: F64,
  tensile: F64,
  friction: F64,
  poisson: F64,
}

// Returns the most, in MPa, by which any of these many points round the wall is past failing. It's
// negative if they all stand.
pub fn Case.overload(self, fluid: F64, point_count: Int) -> F64 {
  ca = (@azimuth - @stress_azimuth).to_radians().cos()
  sa = (@azimuth - @stress_azimuth).to_radians().sin()
  ci = @inclination.to_radians().cos()
  si = @inclination.to_radians().sin()
  ahead = @max_horizontal * ca * ca + @min_horizontal * sa * sa
  xx = ahead * ci * ci + @vertical * si * si
  yy = @max_horizontal * sa * sa + @min_horizontal * ca * ca
  zz = ahead * si * si + @vertical * ci * ci
  xy = (@min_horizontal - @max_horizontal) * sa * ca * ci
  yz = (@min_horizontal - @max_horizontal) * sa * ca * si
  xz = (ahead - @vertical) * si * ci

  phi = @friction.to_radians()
  cohesion = @compressive * (1.0 - phi.sin()) / (2.0 * phi.cos())
  var worst = -F64.infinity()
  for i in 0..point_count {
    angle = (360.0 * F64(i) / F64(point_count)).to_radians()
    swing = 2.0 * (xx - yy) * (2.0 * angle).cos() + 4.0 * xy * (2.0 * angle).sin()
    hoop = xx + yy - swing - fluid
    axial = zz - @poisson * swing
    radius = ((hoop - axial) / 2.0).hypot(2.0 * (yz * angle.cos() - xz * angle.sin()))
    greatest = max(fluid, (hoop + axial) / 2.0 + radius) - @water
    least = min(fluid, (hoop + axial) / 2.0 - radius) - @water

    // This is how far Mohr's circle reaches beyond Coulomb's line.
    shear = (greatest - least) / 2.0 - (greatest + least) / 2.0 * phi.sin() - cohesion * phi.cos()
    worst = max(worst, max(shear, -least - @tensile))
  }

  worst
}
