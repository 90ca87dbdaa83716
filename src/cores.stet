// The strength tests, at their depths at the new site. Its layers are taken to lie flat, so a test
// applies to the new hole wherever that is at the same vertical depth.
import ./units { Band, Depth, underground }
import ./wall { Strength }

// A test, and the vertical depths of the rock that it stands for. Tests may overlap.
pub data CoreTest { top: Depth, bottom: Depth, strength: Strength } where top < bottom

// A band of rock that has the same tests throughout, which may be none.
pub data Layer { band: Band, tests: List<CoreTest> }

pub spec fn is_tested(tests: [CoreTest], level: Int) -> Bool {
  any core in tests { core.top <= level < core.bottom }
}

// No test begins or ends between these two levels.
pub spec fn is_one_layer(tests: [CoreTest], level: Int, other: Int) -> Bool {
  every core in tests {
    (core.top <= level) == (core.top <= other) and (core.bottom <= level) == (core.bottom <= other)
  }
}

// The layer has all the tests on the rock at this level, and no others.
pub spec fn Layer.has_tests_of(self, tests: [CoreTest], level: Int) -> Bool {
  identical(@tests, tests.filter(core => core.top <= level < core.bottom))
}

// The layers follow one another from the top of the band to its bottom.
spec fn fills(layers: [Layer], band: Band) -> Bool {
  layers.size > 0
    and layers[0].band.top == band.top
    and layers[layers.size - 1].band.bottom == band.bottom
    and every i in 1..layers.size { layers[i].band.top == layers[i - 1].band.bottom }
}

// The layers fill the band, and each has the same tests throughout.
pub spec fn divides(layers: [Layer], band: Band, tests: [CoreTest]) -> Bool {
  fills(layers, band) and every layer in layers {
    band.top <= layer.band.top
      and layer.band.bottom <= band.bottom
      and every level in layer.band.top..layer.band.bottom {
        layer.has_tests_of(tests, level) and is_one_layer(tests, layer.band.top, level)
      }
  }
}

// Divides a band at each edge of a test. A log may have a test for every centimetre, so this cuts
// at the middle edge, and each half only looks at its own tests.
pub fn layers_in(band: Band, tests: [CoreTest]) -> List<Layer> {
  claim divides(result, band, tests)

  nearby = tests.filter(core => core.top < band.bottom and band.top < core.bottom)
  prove every level in band.top..band.bottom {
    identical(
      nearby.filter(core => core.top <= level < core.bottom),
      tests.filter(core => core.top <= level < core.bottom),
    )
  }

  edges = (nearby.map(core => core.top) + nearby.map(core => core.bottom))
    .filter(edge => band.top < edge < band.bottom)
    .sorted()
  middle = edges.get(edges.size / 2) else return [Layer { band, tests: nearby }]
  layers_in(Band { ..band, bottom: middle }, nearby)
    + layers_in(Band { ..band, top: middle }, nearby)
}

// Takes the layers that the ground was divided into. There are no tests outside them.
pub fn layer_at(layers: [Layer], level: Int) -> Layer {
  claim if fills(layers, underground) and underground.has(level) {
    result.band.has(level) and any layer in layers { identical(result, layer) }
  }

  if not underground.has(level) {
    return Layer { band: Band { top: level, bottom: level }, tests: [] }
  }

  layers[layers.partition_point(layer => layer.band.bottom <= level)]
}
