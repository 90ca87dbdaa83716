const rock = Strength { compressive: 30.0, tensile: 3.0, friction: 30.0, poisson: 0.25 }
const deep = CoreTest { top: 500, bottom: 900, strength: rock }
const shallow = CoreTest { top: 100, bottom: 300, strength: rock }
const thin = CoreTest { top: 200, bottom: 201, strength: rock }

fn zone(top: Int, bottom: Int, take tests: List<CoreTest>) -> Zone {
  Zone { band: Band { top, bottom }, tests }
}

test "a zone ends wherever a test begins or ends, whatever order they're in" {
  zones = zones_in(underground, [deep, shallow, thin])
  expect zone_at(zones, 99) == zone(0, 100, [])
  expect zone_at(zones, 100) == zone(100, 200, [shallow])
  expect zone_at(zones, 200) == zone(200, 201, [shallow, thin])
  expect zone_at(zones, 299) == zone(201, 300, [shallow])
  expect zone_at(zones, 300) == zone(300, 500, [])
  expect zone_at(zones, 900) == zone(900, underground.bottom, [])
}

test "with no tests, all the rock is one untested zone" {
  expect zone_at(zones_in(underground, []), 7) == Zone { band: underground, tests: [] }
}
