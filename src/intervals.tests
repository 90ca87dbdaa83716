import random
import ./layers { Layers, Row, Run }
import ./carry { Correlation }
import ./hole { Hole, Station }
import ./profile { Profile, Reading }
import ./samples { core, no_margin, upright_site, water }
import ./stress { GroundStress }
import ./trials { Trial, crowded_trial }

fn outline(site: Site, step: Step = 1000, settings: Settings = no_margin) -> Text {
  assess(site, settings, step)
    .map(part => "{part.top}-{part.bottom} {part.status().name}")
    .join(", ")
}

test "intervals end at each zone, each step and the planned depth" {
  site = upright_site(2507, [core(350, 1200, 30.0), core(1200, 1900, 60.0)])
  expect outline(site, step: 10)
    == "0-350 unknown, 350-1000 safe, 1000-1200 safe, 1200-1900 safe, 1900-2000 unknown, 2000-2507 unknown"
}

test "a gap of one centimetre between tests is unknown" {
  site = upright_site(1000, [core(0, 555, 30.0), core(556, 1000, 30.0)])
  expect outline(site) == "0-555 safe, 555-556 unknown, 556-1000 safe"
}

test "a slanted hole meets a zone farther along" {
  top = Station { depth: 0, inclination: 60.0, azimuth: 90.0 }
  site = Site {
    ..upright_site(1, [core(100, 300, 30.0)]),
    hole: Hole([top, Station { ..top, depth: 1000 }]),
  }

  expect outline(site) == "0-200 unknown, 200-600 safe, 600-1000 unknown"
}

test "a hole that dips into untested rock and rises again between two stations" {
  // The arc's radius is 100 m / (120 degrees) = 47.746 m. It's 40 m down after asin(40 / 47.746),
  // or 47.42 m, and again 47.42 m short of a half circle, which is 150 m.
  top = Station { depth: 0, inclination: 0.0, azimuth: 0.0 }
  hole = Hole([top, Station { depth: 12_500, inclination: 150.0, azimuth: 0.0 }])
  expect outline(Site { ..upright_site(1, [core(0, 4000, 30.0)]), hole })
    == "0-4742 safe, 4742-10258 unknown, 10258-12500 safe"
}

test "a thin peak of water pressure between two whole metres is found" {
  peaked =
    water([(0, 0.0), (10_040, 1.0), (10_042, 1.4), (10_044, 1.4), (10_046, 1.0), (20_000, 2.0)])
  site = Site { ..upright_site(20_000, [core(0, 20_000, 60.0)]), water: peaked }
  expect assess(site, no_margin, 1000).map(part => part.window.low.density) == [1422]
}

test "an interval ends where its range runs out" {
  // Below 100 m, the water needs more than the heaviest fluid.
  site = Site {
    ..upright_site(20_000, [core(0, 15_000, 60.0)]),
    water: water([(0, 0.0), (10_000, 1.0), (10_000, 5.0), (20_000, 6.0)]),
  }

  expect outline(site) == "0-10000 safe, 10000-15000 unsafe, 15000-20000 unknown"
}

test "a hole's lowest point is judged, though it's in the middle of a metre" {
  // The hole levels out at 1300.47 m, a fifth of the way into a rise of 6 MPa. The water there
  // needs 1277.9 kg/m3, though at the ends of that metre it needs less than 1259.
  top = Station { depth: 0, inclination: 60.0, azimuth: 0.0 }
  end = Station { depth: 160_094, inclination: 120.0, azimuth: 0.0 }
  site = Site {
    ..upright_site(1, [core(0, 200_000, 200.0, tensile: 20.0)]),
    hole: Hole([top, Station { ..top, depth: 100_000 }, end]),
    water: water([(0, 0.0), (57_688, 6.0), (57_689, 12.0), (200_000, 30.0)]),
  }

  expect assess(site, no_margin, 2000).map(part => part.window.low.density) == [1278]
}

test "tested rock is refused at its first centimetre beyond the readings, even within a metre" {
  site = upright_site(1000, [core(300, 700, 30.0)])
  expect outline(Site { ..site, water: water([(300, 0.03), (700, 0.07)]) })
    == "0-300 unknown, 300-700 safe, 700-1000 unknown"
  expect outline(Site { ..site, water: water([(301, 0.03), (700, 0.07)]) }) fails Unjudged {
    depth: 300,
    level: 300,
    problem: :no_water,
  }

  expect outline(Site { ..site, water: water([(300, 0.03), (650, 0.07)]) }) fails Unjudged {
    depth: 650,
    level: 650,
    problem: :no_water,
  }
}

test "untested rock below the last readings gets no limit from them" {
  jointed = Settings { ..no_margin, is_jointed: true }
  expect assess(upright_site(300_000, []), jointed, 2000)
      .map(part => (part.window.low.density, part.window.high.density))
    == [(1020, 1784), (0, 2500)]
}

test "a stretch is short where the hole or the stresses turn, and a metre where nothing does" {
  straight = upright_site(1000, [])
  expect stretch_bottom(straight, 100, 1000, units.underground) == 200

  // At 9 degrees a metre, either turns by 0.002 radians in 1.27 cm, and at 1 degree in 11.46 cm.
  (degrees, length) = each((9.0, 1), (1.0, 11))
  top = Station { depth: 0, inclination: 0.0, azimuth: 0.0 }
  hole = Hole([top, Station { ..top, depth: 1000, inclination: 10.0 * degrees }])
  expect stretch_bottom(Site { ..straight, hole }, 100, 1000, units.underground) == 100 + length

  ground = GroundStress { vertical: 3.0, max_horizontal: 2.0, min_horizontal: 1.0, azimuth: 90.0 }
  stresses = Profile.new([
    Reading { depth: 0, value: ground },
    Reading { depth: 900, value: GroundStress { ..ground, azimuth: 90.0 - 9.0 * degrees } },
  ])
  expect stretch_bottom(Site { ..straight, stresses }, 100, 1000, units.underground) == 100 + length
}

test "intervals end at each layer's edge, though the tests and the name are the same on both sides" {
  rows = [(410, 555), (130, 410), (556, 2000)].map(((top, bottom)) => Row {
    name: "shale",
    old_depths: none,
    new_depths: Run { top, bottom },
  })

  correlation = Correlation { old_hole: Hole.straight_down(), old_tests: [], layers: Layers(rows) }
  site = Site { ..upright_site(1000, []), correlation }
  expect assess(site, no_margin, 1000).map(part => "{part.bottom} {part.layer_index else -1}")
    == ["130 -1", "410 0", "555 1", "556 -1", "1000 2"]
}

// Searches the wall for every test at both ends of every stretch, from the top down.
fn plain_window(trial: Trial, interval: Interval) -> Window {
  var window = Window.of_fluids(trial.settings.heaviest), top = interval.top
  while top < interval.bottom {
    bottom = stretch_bottom(trial.site, top, interval.bottom, interval.band)
    window = window.overlap(trial.plain_window_at(top)).overlap(trial.plain_window_at(bottom - 1))
    top = bottom
  }

  window
}

test "each limit has the cause, pressure and depth that a search for every test gives" {
  set_time_limit(120s)
  var rng = random.new(11)
  for _ in 0..12 {
    trial = crowded_trial(edit rng)
    for interval in assess(trial.site, trial.settings, trial.step) {
      expect interval.window == plain_window(trial, interval)
    }
  }
}

test "rock that a density suits is found, though both ends of its stretch are unsafe" {
  // Down the last metre, the vertical stress falls from 2 MPa to 1 as the least horizontal one
  // rises. Both are above the water's 1.4 MPa for 20 cm.
  stresses = [(0, 0.0, 0.0), (10_000, 2.0, 2.0), (10_000, 2.0, 1.0), (10_100, 1.0, 2.0)].map(
    ((depth, vertical, least)) => Reading {
      depth,
      value: GroundStress { vertical, max_horizontal: least, min_horizontal: least, azimuth: 0.0 },
    }
  )

  site = Site {
    ..upright_site(10_100, [core(0, 10_100, 60.0)]),
    stresses: Profile.new(stresses),
    water: water([(0, 0.0), (10_000, 1.4), (10_100, 1.4)]),
  }

  expect outline(site, settings: Settings { ..no_margin, is_jointed: true })
    == "0-10000 safe, 10000-10040 unsafe, 10040-10060 safe, 10060-10100 unsafe"
}
