fn pressures(readings: [(Depth, F64)]) -> Profile<F64> {
  Profile.new(readings.map(((depth, value)) => Reading { depth, value }))
}

fn pressure_in(profile: Profile<F64>, level: Int) -> F64? {
  pressure_at(try profile.span_at(level), F64(level))
}

test "a pressure changes evenly between readings, and steps where a depth repeats" {
  profile = pressures([(100, 1.0), (200, 2.0), (200, 6.0), (400, 8.0)])
  expect pressure_in(profile, 100) == 1.0
  expect pressure_in(profile, 150) == 1.5
  expect pressure_in(profile, 200) == 6.0
  expect pressure_in(profile, 350) == 7.5
  expect profile.band_at(199) == Band { top: 100, bottom: 200 }
  expect profile.band_at(200) == Band { top: 200, bottom: 400 }
}

test "nothing is guessed beyond the readings" {
  profile = pressures([(100, 1.0), (200, 2.0)])
  expect pressure_in(profile, each(99, 200)) is none
  expect profile.band_at(99) == Band { top: 0, bottom: 100 }
  expect profile.band_at(200) == Band { top: 200, bottom: underground.bottom }
  expect pressure_in(pressures([]), 0) is none
}

test "readings have to be in order" {
  expect pressures([(200, 1.0), (100, 2.0)]) fails OutOfOrder { index: 1 }
  expect pressures([(100, 1.0), (100, 2.0), (100, 3.0)]) fails OutOfOrder { index: 2 }
}

test "the stresses turn the short way" {
  top = GroundStress { vertical: 10.0, max_horizontal: 8.0, min_horizontal: 6.0, azimuth: 170.0 }
  bottom = GroundStress {
    vertical: 20.0,
    max_horizontal: 12.0,
    min_horizontal: 7.0,
    azimuth: each(10.0, 190.0),
  }

  span = Span {
    above: Reading { depth: 0, value: top },
    below: Reading { depth: 100, value: bottom },
  }

  expect stress_at(span, 50.0)
    == GroundStress { vertical: 15.0, max_horizontal: 10.0, min_horizontal: 6.5, azimuth: 180.0 }
}
