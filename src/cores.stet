// The strength tests on the old hole's core. Its layers are taken to lie flat, so a test applies to
// the new hole wherever that is at the same vertical depth.
import ./units { Band, Depth, underground }
import ./wall { Strength }

// A test, and the vertical depths of the rock that it stands for. Tests may overlap.
pub data CoreTest { top: Depth, bottom: Depth, strength: Strength }

// A band of rock that has the same tests throughout, which may be none.
pub data Layer { band: Band, tests: List<CoreTest> }

pub spec fn is_tested(tests: [CoreTest], level: Int) -> Bool {
  any core in tests { core.top <= level < core.bottom }
}

// No test begins or ends between these two levels.
pub spec fn is_one_layer(tests: [CoreTest], level: Int, other: Int) -> Bool {
  every core in tests {
    (core.top <= level) == (core.top <= other) and (core.bottom <= level) == (core.bottom <= other)
  }
}

// The layer has all the tests on the rock at this level, and no others.
pub spec fn Layer.has_tests_of(self, tests: [CoreTest], level: Int) -> Bool {
  identical(@tests, tests.filter(core => core.top <= level < core.bottom))
}

pub fn layer_at(tests: [CoreTest], level: Int) -> Layer {
  claim result.band.has(level) == underground.has(level)
  claim every other in result.band.top..result.band.bottom {
    is_tested(tests, other) == not result.tests.is_empty()
  }

  claim every other in result.band.top..result.band.bottom { result.has_tests_of(tests, other) }
  claim every other in result.band.top..result.band.bottom { is_one_layer(tests, level, other) }

  var band = underground
  for core in tests {
    band = band.cut_at(core.top, level).cut_at(core.bottom, level)
  }

  Layer { band, tests: tests.filter(core => core.top <= level < core.bottom) }
}
