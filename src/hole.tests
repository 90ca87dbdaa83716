import math { pi }

fn station(depth: Depth, inclination: Inclination, azimuth: Azimuth = 0.0) -> Station {
  Station { depth, inclination, azimuth }
}

test "an upright hole is at the level of its measured depth" {
  hole = Hole([station(0, 0.0), station(500, 0.0, 70.0), station(1000, 0.0)])
  expect hole.planned_depth == 1000
  depth = each(0, 499, 500, 999)
  expect hole.level_at(depth) == depth
}

test "a hole at 60 degrees sinks half as fast" {
  hole = Hole([station(0, 60.0), station(1000, 60.0)])
  expect hole.vertical_at(999).is_near(499.75, 1e-9)
}

test "a quarter circle sinks by its radius, and then stays level" {
  hole = Hole([station(0, 0.0), station(90_000, 90.0, 90.0), station(200_000, 90.0, 90.0)])
  expect hole.vertical_at(each(90_000, 199_999)).is_near(180_000.0 / pi, 1e-6)
  expect hole.direction_at(30_000).y.is_near(0.5, 1e-4)
}

test "a turn across north takes the short way" {
  hole = Hole([station(0, 80.0, 350.0), station(10_001, 80.0, 10.0)])
  expect hole.direction_at(5000).y.is_near(0.0, 1e-9) and hole.direction_at(5000).x > 0.9
}

test "vertical depth adds up the hole's direction" (ends: [(Inclination, Azimuth); 2]) {
  stations = [
    station(0, 0.0),
    station(300, ends[0].0, ends[0].1),
    station(901, ends[1].0, ends[1].1),
  ]
  hole = Hole(stations) catch BadStation { problem: :reverses, .. } { return }
  var vertical = 0.0
  for depth in 0..901 {
    down = hole.direction_at(depth).z
    expect hole.vertical_at(depth).is_near(vertical + down / 2.0, 0.01)
    vertical += down
  }

  expect (hole.direction_at(900) - direction(ends[1].0, ends[1].1)).length() < 0.003
}

test "a path that doesn't describe a hole is refused" {
  start = station(0, 0.0)
  expect Hole([start]) fails BadStation { index: 0, problem: :too_few }
  expect Hole([station(5, 0.0), station(9, 0.0)]) fails BadStation {
    index: 0,
    problem: :not_at_surface,
  }

  expect Hole([start, station(9, 0.0), station(each(8, 9), 0.0)]) fails BadStation {
    index: 2,
    problem: :not_deeper,
  }

  expect Hole([start, station(9, 180.0)]) fails BadStation { index: 1, problem: :reverses }
}

test "a part of a hole sinks as the whole does there" (ends: [(Inclination, Azimuth); 2]) {
  stations = [
    station(0, 10.0),
    station(300, ends[0].0, ends[0].1),
    station(901, ends[1].0, ends[1].1),
  ]
  hole = Hole(stations) catch BadStation { problem: :reverses, .. } { return }
  for (top, bottom) in [(0, 901), (120, 300), (300, 301), (299, 700), (450, 901)] {
    piece = hole.between(top, bottom)
    expect piece.planned_depth == bottom - top
    for depth in top..=bottom {
      fall = hole.vertical_at_edge(depth) - hole.vertical_at_edge(top)
      expect piece.vertical_at_edge(depth - top).is_near(fall, 1e-4)
    }
  }
}
