import random
import ./layers { Row }
import ./hole { Station }
import ./units { Inclination, max_depth }

fn run(top: Depth, bottom: Depth) -> Run { Run { top, bottom } }

fn path(stations: [(Depth, F64)]) -> Hole {
  Hole(stations.map(((depth, inclination)) => Station { depth, inclination, azimuth: 40.0 }))
}

fn straight(inclination: Inclination = 0.0) -> Hole {
  path([(0, inclination), (max_depth, inclination)])
}

// Each test's strength is its position in the list, which tells its parts from the others'.
fn carried(old_hole: Hole, rows: [Row], runs: [Run]) -> List<(Int, Depth, Depth)> {
  old_tests = List.filled_by(runs.size, i => OldTest {
    depths: runs[i],
    strength: Strength { compressive: F64(i), tensile: 1.0, friction: 30.0, poisson: 0.25 },
  })

  Correlation { old_hole, old_tests, layers: Layers(rows) }.carried_tests()
    .map(
      core => (core.strength.compressive.to_int() else panic("it's whole"), core.top, core.bottom)
    )
    .sorted()
}

fn shale(old_depths: Run?, new_depths: Run?) -> Row {
  Row { name: "shale", old_depths, new_depths }
}

test "a test is shared among the rows that it's in, and the rest of it goes nowhere" {
  rows = [
    shale(run(100, 200), run(1000, 1200)),
    shale(run(150, 250), run(0, 50)),
    shale(run(250, 300), none),
    shale(none, run(50, 1000)),
  ]
  expect carried(straight(), rows, [run(0, 160), run(190, 900), run(250, 260)])
    == [(0, 0, 5), (0, 1000, 1120), (1, 20, 50), (1, 1180, 1200)]
}

test "fractions are of vertical thickness" {
  // Half way round an arc from 0 to 60 degrees, the hole has sunk sin 30 / sin 60 of the way.
  old_hole = path([(0, 0.0), (400, 0.0), (1000, 60.0)])
  expect carried(old_hole, [shale(run(400, 1000), run(0, 100_000))], [run(400, 700)])
    == [(0, 0, 57_735)]
}

test "a tie goes deeper, and a part that rounds to nothing keeps the centimetre at its middle" {
  old_hole = straight(each(0.0, 17.0, 60.0, 89.99999999999999))
  (top, bottom, expected) = each(
    (15, 45, (0, 502, 505)),
    (14, 44, (0, 501, 504)),
    (0, 1, (0, 500, 501)),
    (26, 33, (0, 502, 503)),
    (26, 34, (0, 503, 504)),
    (99, 100, (0, 509, 510)),
  )
  rows = [shale(run(300_000, 300_100), run(500, 510))]
  expect carried(old_hole, rows, [run(300_000 + top, 300_000 + bottom)]) == [expected]
}

test "a gap that rounds to nothing closes" {
  expect carried(straight(), [shale(run(0, 100), run(0, 10))], [run(0, 45), run(54, 100)])
    == [(0, 0, 5), (1, 5, 10)]
}

test "a tie goes deeper in the middle of an even turn, and past many stations" {
  start = Station { depth: 0, inclination: each(10.0, 33.0, 71.0), azimuth: 0.0 }
  turning = Hole([start, Station { ..start, depth: 100_000, azimuth: 80.0 }])
  surveyed = Hole(List.filled_by(100_001, depth => Station { ..start, depth }))
  for old_hole in [turning, surveyed] {
    expect carried(old_hole, [shale(run(0, 100_000), run(0, 999_999))], [run(0, 50_000)])
      == [(0, 0, 500_000)]
  }
}

test "a nearly level end of the core stays in its own layer" {
  old_hole = path([(0, 0.0), (1000, 89.99999999999999), (2000, 89.99999999999999)])
  expect carried(old_hole, [shale(run(0, 2000), run(70, 80))], [run(1500, 1600)]) == [(0, 79, 80)]
}

test "on a straight hole of any length, carrying matches exact arithmetic" {
  var rng = random.new(1)
  for _ in 0..20_000 {
    (length, thickness) = (random_length(edit rng), random_length(edit rng))
    (from, to) = (rng.between(0, max_depth - length), rng.between(0, max_depth - thickness))
    upper = rng.below(length)
    lower = min(upper + random_length(edit rng), length)
    old_hole = straight(if rng.chance(0.3) { 0.0 } else { 89.0 * rng.float() })

    var top = (2 * upper * thickness + length) / (2 * length)
    var bottom = (2 * lower * thickness + length) / (2 * length)
    if top == bottom {
      top = (upper + lower) * thickness / (2 * length)
      bottom = top + 1
    }

    rows = [shale(run(from, from + length), run(to, to + thickness))]
    expect carried(old_hole, rows, [run(from + upper, from + lower)])
      == [(0, to + top, to + bottom)]
  }
}

// Short ones make ties, and long ones strain a float.
fn random_length(edit rng: random.Rng) -> Int { rng.between(1, Int(10).pow(rng.between(1, 7))) }
