// The strength tests, at their depths at the new site. Its layers are taken to lie flat, so a test
// applies to the new hole wherever that is at the same vertical depth.
import ./units { Band, Depth, underground }
import ./wall { Strength }

// A test, and the vertical depths of the rock that it stands for. Tests may overlap.
pub data CoreTest { top: Depth, bottom: Depth, strength: Strength } where top < bottom

// A band of rock that has the same tests throughout, which may be none. Its edges are those of the
// tests, and have nothing to do with the layers that a user names.
pub data Zone { band: Band, tests: List<CoreTest> }

pub spec fn is_tested(tests: [CoreTest], level: Int) -> Bool {
  any core in tests { core.top <= level < core.bottom }
}

// No test begins or ends between these two levels.
pub spec fn is_one_zone(tests: [CoreTest], level: Int, other: Int) -> Bool {
  every core in tests {
    (core.top <= level) == (core.top <= other) and (core.bottom <= level) == (core.bottom <= other)
  }
}

// The zone has all the tests on the rock at this level, and no others.
pub spec fn Zone.has_tests_of(self, tests: [CoreTest], level: Int) -> Bool {
  identical(@tests, tests.filter(core => core.top <= level < core.bottom))
}

// The zones follow one another from the top of the band to its bottom.
spec fn fills(zones: [Zone], band: Band) -> Bool {
  zones.size > 0
    and zones[0].band.top == band.top
    and zones[zones.size - 1].band.bottom == band.bottom
    and every i in 1..zones.size { zones[i].band.top == zones[i - 1].band.bottom }
}

// The zones fill the band, and each has the same tests throughout.
pub spec fn divides(zones: [Zone], band: Band, tests: [CoreTest]) -> Bool {
  fills(zones, band) and every zone in zones {
    band.top <= zone.band.top
      and zone.band.bottom <= band.bottom
      and every level in zone.band.top..zone.band.bottom {
        zone.has_tests_of(tests, level) and is_one_zone(tests, zone.band.top, level)
      }
  }
}

// Divides a band at each edge of a test. A log may have a test for every centimetre, so this cuts
// at the middle edge, and each half only looks at its own tests.
pub fn zones_in(band: Band, tests: [CoreTest]) -> List<Zone> {
  claim divides(result, band, tests)

  nearby = tests.filter(core => core.top < band.bottom and band.top < core.bottom)
  prove every level in band.top..band.bottom {
    identical(
      nearby.filter(core => core.top <= level < core.bottom),
      tests.filter(core => core.top <= level < core.bottom),
    )
  }

  edges = (nearby.map(core => core.top) + nearby.map(core => core.bottom))
    .filter(edge => band.top < edge < band.bottom)
    .sorted()
  middle = edges.get(edges.size / 2) else return [Zone { band, tests: nearby }]
  zones_in(Band { ..band, bottom: middle }, nearby) + zones_in(Band { ..band, top: middle }, nearby)
}

// Takes the zones that the ground was divided into. There are no tests outside them.
pub fn zone_at(zones: [Zone], level: Int) -> Zone {
  claim if fills(zones, underground) and underground.has(level) {
    result.band.has(level) and any zone in zones { identical(result, zone) }
  }

  if not underground.has(level) {
    return Zone { band: Band { top: level, bottom: level }, tests: [] }
  }

  zones[zones.partition_point(zone => zone.band.bottom <= level)]
}
