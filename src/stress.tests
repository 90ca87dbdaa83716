const ground = GroundStress {
  vertical: 50.0,
  max_horizontal: 40.0,
  min_horizontal: 30.0,
  azimuth: 30.0,
}

fn along_hole(inclination: Inclination, azimuth: Azimuth) -> F64 {
  ground.onto_hole(direction(inclination, azimuth)).zz
}

test "a hole along a principal stress has that stress on its axis" {
  expect along_hole(0.0, 0.0).is_near(50.0, 1e-9)
  expect along_hole(90.0, each(30.0, 210.0)).is_near(40.0, 1e-9)
  expect along_hole(90.0, each(120.0, 300.0)).is_near(30.0, 1e-9)
}

test "a hole halfway between two principal stresses is sheared by half their difference" {
  stress = ground.onto_hole(direction(45.0, 120.0))
  expect stress.zz.is_near(40.0, 1e-9)
  expect stress.xz.hypot(stress.yz).is_near(10.0, 1e-9)
}

test "rotation keeps the size of the stress" (inclination: Inclination, azimuth: Azimuth) {
  HoleStress { xx, yy, zz, xy, xz, yz } = ground.onto_hole(direction(inclination, azimuth))
  expect (xx + yy + zz).is_near(120.0, 1e-9)
  squares = xx * xx + yy * yy + zz * zz + 2.0 * (xy * xy + xz * xz + yz * yz)
  expect squares.is_near(5000.0, 1e-8)
}
