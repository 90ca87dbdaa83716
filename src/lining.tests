import ./units { underground }
import ./window { Limit }

fn interval(low: Int, high: Int, is_tested: Bool = true) -> Interval {
  window = Window {
    low: Limit { density: low, cause: :water },
    high: Limit { density: high, cause: :fracture },
  }

  Interval { top: 0, bottom: 1, band: underground, is_tested, window }
}

fn outline(intervals: [Interval], mix: Mix = 1) -> Text {
  plan(intervals)
    .map(section => {
      density = section.recommended(mix).map(density => "{density}") else "-"
      "{section.intervals.size} {section.status().name} {density}"
    })
    .join(", ")
}

test "ranges that share one density need no lining, and those that just miss do" {
  expect outline([interval(1100, 1400), interval(1400, 1900)]) == "2 safe 1400"
  expect outline([interval(1100, 1400), interval(1401, 1900)]) == "1 safe 1100, 1 safe 1401"
}

test "intervals that aren't neighbours can conflict" {
  expect outline([interval(1100, 1300), interval(1200, 1800), interval(1500, 1900)])
    == "2 safe 1200, 1 safe 1500"
}

test "the recommended density is as near to water as the range allows" {
  expect outline([interval(30, 1900)]) == "1 safe 1000"
  expect outline([interval(500, 900)]) == "1 safe 900"
}

test "a density is rounded up to a multiple of the mix, unless it is one" {
  expect outline([interval(1225, 1900)], mix: 50) == "1 safe 1250"
  expect outline([interval(1201, 1900)], mix: 50) == "1 safe 1250"
  expect outline([interval(30, 1900)], mix: 50) == "1 safe 1000"
  expect outline([interval(30, 1900)], mix: 30) == "1 safe 1020"
  expect outline([interval(0, 0)], mix: 500) == "1 safe 0"
}

test "a density is rounded as far as the top of the section's range, and no further" {
  expect outline([interval(1225, 1250)], mix: 50) == "1 safe 1250"
  expect outline([interval(1225, 1249)], mix: 50) == "1 safe 1225"
  expect outline([interval(1100, 1249), interval(1225, 1900)], mix: 50) == "2 safe 1225"
}

test "a density isn't rounded down, even to a multiple that's in the range" {
  expect outline([interval(500, 900)], mix: 200) == "1 safe 900"
  expect outline([interval(500, 1010)], mix: 30) == "1 safe 1000"
}

test "untested rock makes its section unknown, and doesn't hide a conflict across it" {
  untested = interval(1030, 2500, is_tested: false)
  expect outline([untested]) == "1 unknown -"
  expect outline([interval(1100, 1300), untested, interval(1500, 1900)])
    == "2 unknown 1100, 1 safe 1500"
}

test "water in untested rock raises the density, or takes a lining" {
  untested = interval(1600, 2500, is_tested: false)
  expect outline([interval(1100, 1900), untested]) == "2 unknown 1600"
  expect outline([interval(1100, 1300), untested]) == "1 safe 1100, 1 unknown -"
}

test "rock that no density holds is set apart" {
  expect outline([interval(1100, 1900), interval(1500, 1400), interval(9, 8), interval(1200, 1900)])
    == "1 safe 1100, 2 unsafe -, 1 safe 1200"
}

test "the hole is as good as its worst section, in any order" {
  safe = interval(1100, 1300)
  untested = interval(1400, 2500, is_tested: false)
  failing = interval(1500, 1400)
  expect overall_status(plan([safe, interval(1400, 1500)])) == :safe
  expect overall_status(plan([safe, untested])) == :unknown
  expect overall_status(plan([untested, safe])) == :unknown
  expect overall_status(plan([untested, failing, safe])) == :unsafe
  expect overall_status(plan([safe, failing, untested])) == :unsafe
}

test "untested rock whose water no fluid holds back stays unknown, but makes the hole unsafe" {
  flooded = interval(2600, 2500, is_tested: false)
  expect flooded.status() == :unknown
  expect outline([flooded]) == "1 unsafe -"
  expect overall_status(plan([interval(1100, 1300), flooded])) == :unsafe
}

type Small = Int where 0 <= it <= 5
type Kind = tested | untested | failing | flooded

test "no way of choosing densities changes fluid less often" (ends: List<(Small, Small, Kind)>) {
  ranges = ends.map(((a, b, kind)) => match kind {
    :tested => (min(a, b), max(a, b), true)
    :untested => (min(a, b), max(a, b), false)
    :failing => (max(a, b) + 1, min(a, b), true)
    :flooded => (max(a, b) + 1, min(a, b), false)
  })

  // For each choice, this is the fewest sections so far if the last has made that choice. The
  // choices are the six densities, and giving up.
  give_up = 6
  var fewest = List.filled(7, 1)
  for (low, high, _) in ranges {
    after_lining = (fewest.min() else panic("there are seven")) + 1
    for choice, edit count in fewest {
      is_allowed = if choice == give_up { low > high } else { low <= choice <= high }
      count = if is_allowed { min(count, after_lining) } else { 1_000_000 }
    }
  }

  expected = if ranges.is_empty() { 0 } else { fewest.min() else panic("there are seven") }
  expect plan(ranges.map(((low, high, is_tested)) => interval(low, high, is_tested))).size
    == expected
}
