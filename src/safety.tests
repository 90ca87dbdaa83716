// Sets the ranges of random winding holes against the model of the wall.
import random
import ./centimetre
import ./cores { zone_at, zones_in }
import ./intervals { Interval, assess }
import ./lining
import ./trials { Trial, deep_trial, jagged_trial, short_trial }
import ./units { underground }
import ./window { Cause, Window }

test "a safe range holds every centimetre of its interval, and is no narrower than it must be" {
  set_time_limit(120s)
  var rng = random.new(2), safe_count = 0
  for _ in 0..20 {
    trial = short_trial(edit rng)
    for interval in assess(trial.site, trial.settings, trial.step) {
      if interval.status() != :safe { continue }
      safe_count += 1
      (low, high) = (interval.window.low.density, interval.window.high.density)
      var fails_below = false, fails_above = high == trial.settings.heaviest
      for depth in interval.top..interval.bottom {
        expect trial.overload(depth, low) < 0.01 and trial.overload(depth, high) < 0.01
        fails_below = fails_below or trial.overload(depth, low - 2) > 0.0
        fails_above = fails_above or trial.overload(depth, high + 2) > 0.0
      }

      expect fails_below and fails_above
    }
  }

  expect safe_count > 50
}

// A deep hole has too many centimetres to try them all. This takes the interval's ends, one in
// every few metres, and all that are next to a reading, a station or a place where the hole levels
// out.
fn telling_depths(trial: Trial, interval: Interval) -> List<Int> {
  site = trial.site
  readings = site.stresses.readings.map(reading => F64(reading.depth))
    + site.water.readings.map(reading => F64(reading.depth))
  var depths = List<Int>(), (vertical, was_falling) = (site.hole.vertical_at(interval.top), true)
  for depth in interval.top..interval.bottom {
    before = replace(edit vertical, site.hole.vertical_at(depth))
    is_turning = replace(edit was_falling, vertical >= before) != was_falling
    is_moving = vertical != before
    if depth == interval.top
        or depth == interval.bottom - 1
        or depth % 317 == 0
        or is_turning
        or trial.stations.any(station => (station.depth - depth).abs() <= 1)
        or (is_moving and readings.any(reading => (reading - vertical).abs() <= 2.0)) {
      depths.push(depth)
    }
  }

  depths
}

test "in a deep hole, a range keeps its margin across steps and joints, and each limit is real" {
  set_time_limit(120s)
  var rng = random.new(3), causes = Set<Cause>(), counts = [0, 0, 0]
  for _ in 0..30 {
    trial = deep_trial(edit rng)
    margin = trial.settings.margin
    for interval in assess(trial.site, trial.settings, trial.step) {
      counts[Int(interval.status())] += 1
      (low, high) = (interval.window.low, interval.window.high)
      expect high.density <= trial.settings.heaviest
      for depth in telling_depths(trial, interval) {
        expect interval.is_tested == not trial.tests_at(depth).is_empty()
        if interval.window.is_empty() { continue }
        expect trial.overload(depth, low.density - margin) < 0.01
        expect trial.overload(depth, high.density + margin) < 0.01
      }

      for (limit, beyond) in [(low, -margin - 2), (high, margin + 2)] {
        causes.add(limit.cause)
        if limit.failure is some(failure) {
          // Fewer points round the wall can miss the one place that fails.
          expect trial.overload(failure.depth, limit.density + beyond, point_count: 3600) > 0.0
        } else {
          expect limit.density == trial.settings.heaviest
        }
      }
    }
  }

  expect counts.all(count => count > 20)
  expect Cause.all.all(cause => causes.has(cause) or cause == :empty_hole)
}

// Returns the densities in the window that suit every centimetre from `top` to `bottom`.
fn narrowed(trial: Trial, window: Window, top: Int, bottom: Int) -> Window {
  Trial { site, settings, .. } = trial
  zones = zones_in(underground, site.tests)
  var left = window
  for depth in max(top, 0)..min(bottom, site.hole.planned_depth) {
    zone = zone_at(zones, site.hole.level_at(depth))
    left = left.overlap(centimetre.window_at(site, depth, zone, settings))
  }

  left
}

test "a section goes on until its range runs out, and one with no range until there is one" {
  set_time_limit(120s)
  var rng = random.new(6), lining_count = 0, unsafe_count = 0
  for _ in 0..30 {
    trial = deep_trial(edit rng)
    for section in lining.plan(assess(trial.site, trial.settings, trial.step)) {
      bottom = section.bottom()
      if section.window.is_empty() {
        unsafe_count += 1
        any_fluid = Window.of_fluids(trial.settings.heaviest)
        expect narrowed(trial, any_fluid, bottom - 1, bottom).is_empty()
        expect narrowed(trial, any_fluid, section.top(), section.top() + 1).is_empty()
      } else if bottom < trial.site.hole.planned_depth {
        lining_count += 1
        expect narrowed(trial, section.window, bottom, bottom + 1).is_empty()
      }
    }
  }

  expect lining_count > 30 and unsafe_count > 20
}

// Returns each section's top and its range, if it has one, from a search at every centimetre.
fn sections_by_centimetre(trial: Trial) -> List<(Int, (Int, Int)?)> {
  var sections = List<(Int, (Int, Int)?)>()
  for depth in 0..trial.site.hole.planned_depth {
    range = range_of(trial.plain_window_at(depth))
    if edit sections.last() is some(last) {
      if last.1 is none and range is none { continue }
      if last.1 is some(above)
          and range is some(here)
          and max(above.0, here.0) <= min(above.1, here.1) {
        last.1 = (max(above.0, here.0), min(above.1, here.1))
        continue
      }
    }

    sections.push((depth, range))
  }

  sections
}

fn range_of(window: Window) -> (Int, Int)? {
  if window.low.density > window.high.density {
    none
  } else {
    (window.low.density, window.high.density)
  }
}

test "the sections are those that judging every centimetre gives" {
  set_time_limit(120s)
  var rng = random.new(14), counts = [0, 0]
  for i in 0..150 {
    trial = if i % 15 == 0 { short_trial(edit rng) } else { jagged_trial(edit rng) }
    sections = lining.plan(assess(trial.site, trial.settings, trial.step))
    expect sections.map(section => (Int(section.top()), range_of(section.window)))
      == sections_by_centimetre(trial)
    for section in sections {
      counts[if section.window.is_empty() { 0 } else { 1 }] += 1
    }
  }

  expect counts.all(count => count > 200)
}
