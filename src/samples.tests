// A plain site for the tests to vary. Depths are in centimetres.
import ./cores { CoreTest }
import ./hole { Hole, Station }
import ./profile { Profile, Reading }
import ./site { Settings, Site }
import ./stress { GroundStress }
import ./units { Depth }
import ./wall { Strength }

pub const no_margin = Settings { margin: 0, heaviest: 2500, is_jointed: false }

pub fn core(top: Depth, bottom: Depth, compressive: F64, tensile: F64 = 3.0) -> CoreTest {
  CoreTest {
    top,
    bottom,
    strength: Strength { compressive, tensile, friction: 30.0, poisson: 0.25 },
  }
}

pub fn water(readings: [(Depth, F64)]) -> Profile<F64> {
  Profile.new(readings.map(((depth, value)) => Reading { depth, value }))
}

// For each kilometre down to 2 km, the stresses rise by 25, 22.5 and 17.5 MPa, and the water's
// pressure by 10.
pub fn upright_site(planned_depth: Depth, take tests: List<CoreTest>) -> Site {
  surface = GroundStress { vertical: 0.0, max_horizontal: 0.0, min_horizontal: 0.0, azimuth: 0.0 }
  deep = GroundStress { vertical: 50.0, max_horizontal: 45.0, min_horizontal: 35.0, azimuth: 0.0 }
  top = Station { depth: 0, inclination: 0.0, azimuth: 0.0 }
  Site {
    hole: Hole([top, Station { ..top, depth: planned_depth }]),
    tests,
    stresses: Profile.new([
      Reading { depth: 0, value: surface },
      Reading { depth: 200_000, value: deep },
    ]),
    water: water([(0, 0.0), (200_000, 20.0)]),
  }
}
