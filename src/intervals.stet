// Divides the hole into intervals, and finds the range of densities for each.
//
// The hole is cut at three sizes. Each stays in one zone and one layer.
// - A stretch is short enough to be judged by its first and last centimetres.
// - A part is a run of stretches within one metre. The hole is judged a part at a time, and a part
//   is cut short where its section ends. It's held in an Interval, since it may begin one.
// - An interval is a run of parts, and is a row of the report.
import ./centimetre
import ./cores { Zone, is_tested }
import ./profile
import ./safety { is_safe_by_search, is_shown_safe, is_shown_unsafe }
import ./site { Settings, Site, Unjudged }
import ./units { Band, Depth, underground }
import ./window { Window, unlimited }

// The hole from the measured depth `top` down to `bottom`, which stays in one zone.
pub data Interval {
  top: Depth,
  bottom: Depth,
  band: Band,                // The levels of its zone.
  layer_index: Int? = none,  // Its position among the site's layers.
  is_tested: Bool,
  window: Window,
}

pub type Status = safe | unknown | unsafe

pub fn Interval.status(self) -> Status {
  claim (result == :unknown) == not @is_tested
  claim (result == :safe) == (@is_tested and @window.low.density <= @window.high.density)

  if not @is_tested { :unknown } else if @window.is_empty() { :unsafe } else { :safe }
}

// The longest that an interval may be, in metres.
pub type Step = Int where 1 <= it <= 100_000

pub spec fn covers_exactly(intervals: [Interval], depth: Int) -> Bool {
  if intervals.size == 0 { return depth == 0 }
  intervals[0].top == 0
    and intervals[intervals.size - 1].bottom == depth
    and every interval in intervals { interval.top < interval.bottom }
    and every i in 1..intervals.size { intervals[i].top == intervals[i - 1].bottom }
}

// An interval is marked as tested if every centimetre of it has a test, and otherwise none has.
pub spec fn is_marked_truly(site: Site, interval: Interval) -> Bool {
  every depth in interval.top..interval.bottom {
    interval.is_tested == is_tested(site.tests, site.hole.level_at(depth))
  }
}

// Every centimetre of the interval is in its layer, or in no layer if it has none.
pub spec fn is_in_its_layer(site: Site, interval: Interval) -> Bool {
  every depth in interval.top..interval.bottom {
    interval.layer_index == site.layer_index_at(site.hole.level_at(depth))
  }
}

// Tested rock is only judged between the readings that were given, and so is any other limit.
pub spec fn guesses_nothing(site: Site, interval: Interval) -> Bool {
  site.is_source_of(interval.window.low, interval.top, interval.bottom)
    and site.is_source_of(interval.window.high, interval.top, interval.bottom)
    and every depth in interval.top..interval.bottom {
      site.has_readings_for(site.hole.level_at(depth))
    }
}

// The centimetres from `first` to `last` are under a metre apart on one leg, and the hole goes the
// same way up or down at both. No edge of a test and no reading lies between any of them.
spec fn is_stretch(site: Site, first: Depth, last: Depth) -> Bool {
  opaque
  level = site.hole.level_at(first)
  last - first < 100
    and last < site.hole.leg_at(first).bottom
    and site.hole.is_descending_at(first) == site.hole.is_descending_at(last)
    and every depth in first..=last { site.is_alike(level, site.hole.level_at(depth)) }
}

spec fn is_range_shown_safe(site: Site, settings: Settings, window: Window, depth: Depth) -> Bool {
  every density in window.low.density..=window.high.density {
    is_shown_safe(site, depth, settings, density)
  }
}

// This depth is in a stretch of the interval, and the interval's window suits both of its ends.
spec fn is_judged(site: Site, settings: Settings, interval: Interval, depth: Depth) -> Bool {
  any first in interval.top..=depth {
    any last in depth..interval.bottom {
      is_stretch(site, first, last)
        and is_range_shown_safe(site, settings, interval.window, first)
        and is_range_shown_safe(site, settings, interval.window, last)
    }
  }
}

pub spec fn is_judged_throughout(site: Site, settings: Settings, interval: Interval) -> Bool {
  every depth in interval.top..interval.bottom { is_judged(site, settings, interval, depth) }
}

// A density is only left out of the window if some centimetre of the interval rules it out.
pub spec fn is_widest(site: Site, settings: Settings, interval: Interval) -> Bool {
  every density: Int {
    interval.window.has(density) or any depth in interval.top..interval.bottom {
      not is_safe_by_search(site, depth, settings, density)
    }
  }
}

// An interval only has no range if each of its centimetres has none.
pub spec fn writes_off_no_more(site: Site, settings: Settings, interval: Interval) -> Bool {
  not interval.window.is_empty() or every depth in interval.top..interval.bottom {
    every density: Int { is_shown_unsafe(site, depth, settings, density) }
  }
}

// Intervals end at each edge of a zone or a layer, at each multiple of `step`, and where the range
// of the unlined hole runs out. Linings go between intervals, so that last rule keeps `step` from
// moving them.
pub fn assess(site: Site, settings: Settings, step: Step) -> List<Interval> {
  claim if succeeds { covers_exactly(result, site.hole.planned_depth) }
  claim if succeeds {
    every interval in result { is_marked_truly(site, interval) }
  }

  claim if succeeds {
    every interval in result { is_in_its_layer(site, interval) }
  }

  claim if succeeds {
    every interval in result { guesses_nothing(site, interval) }
  }

  claim if succeeds {
    every interval in result { is_judged_throughout(site, settings, interval) }
  }

  claim if succeeds {
    every interval in result { is_widest(site, settings, interval) }
  }

  claim if succeeds {
    every interval in result { writes_off_no_more(site, settings, interval) }
  }

  claim if fails Unjudged(unjudged) { site.has_problem(unjudged) }

  zones = cores.zones_in(underground, site.tests)
  var intervals = List<Interval>(), top: Depth = 0
  var unlined = Window.of_fluids(settings.heaviest)
  while top < site.hole.planned_depth {
    invariant if intervals.last() is some(last) {
      last.window.low.density <= unlined.low.density
        and unlined.high.density <= last.window.high.density
        and last.window.is_empty() == unlined.is_empty()
    }

    part = next_part(site, zones, top, unlined, settings)
    if unlined.can_join(part.window) {
      unlined = unlined.overlap(part.window)
      add(edit intervals, part, step)
    } else {
      unlined = part.window
      intervals.push(part)
    }

    top = part.bottom
  }

  intervals
}

fn add(edit intervals: List<Interval>, part: Interval, step: Step) {
  if edit intervals.last() is some(last) and can_extend(last, part, step) {
    last.bottom = part.bottom
    last.window = last.window.overlap(part.window)
  } else {
    intervals.push(part)
  }
}

fn can_extend(last: Interval, part: Interval, step: Step) -> Bool {
  part.top % (step * 100) != 0
    and part.band == last.band
    and part.layer_index == last.layer_index
    and part.is_tested == last.is_tested
}

// What holds of a part or an interval, wherever the hole is cut.
spec fn is_sound(site: Site, settings: Settings, interval: Interval) -> Bool {
  is_marked_truly(site, interval)
    and is_in_its_layer(site, interval)
    and guesses_nothing(site, interval)
    and is_judged_throughout(site, settings, interval)
    and is_widest(site, settings, interval)
}

// No density in the window suits the centimetre at this depth.
spec fn runs_out_at(site: Site, settings: Settings, window: Window, depth: Depth) -> Bool {
  every density: Int {
    if window.has(density) { is_shown_unsafe(site, depth, settings, density) }
  }
}

// Returns the rest of this metre of the zone, or as much of it as belongs in one section.
// `unlined` is the range of the section above.
fn next_part(
  site: Site,
  zones: [Zone],
  top: Depth,
  unlined: Window,
  settings: Settings,
) -> Interval {
  proved require cores.divides(zones, underground, site.tests)
  proved require top < site.hole.planned_depth
  claim if succeeds { top == result.top < result.bottom <= site.hole.planned_depth }
  claim if succeeds { is_sound(site, settings, result) }
  claim if succeeds { writes_off_no_more(site, settings, result) }

  // A section only ends where none of its densities suits the very next centimetre.
  claim if succeeds and not unlined.can_join(result.window) {
    runs_out_at(site, settings, unlined, top)
  }

  claim if fails Unjudged(unjudged) { site.has_problem(unjudged) }

  metre = assess_rest_of_metre(site, zones, top, settings)
  if unlined.meets(metre.window) { return metre }
  unsafe_start(site, zones, metre, settings)
    else drillable_start(site, zones, metre, unlined, settings)
}

// Like `assess_part`, this stops early at the edge of a zone or a layer.
fn assess_rest_of_metre(site: Site, zones: [Zone], top: Depth, settings: Settings) -> Interval {
  proved require cores.divides(zones, underground, site.tests)
  proved require top < site.hole.planned_depth
  claim if succeeds { top == result.top < result.bottom <= site.hole.planned_depth }
  claim if succeeds { is_sound(site, settings, result) }
  claim if fails Unjudged(unjudged) { site.has_problem(unjudged) }

  next_metre = min(top + 100 - top % 100, site.hole.planned_depth)
  assess_part(site, zones, top, next_metre, settings) catch e {
    fail shallowest_problem(site, zones, top, e, settings)
  }
}

// A part is judged from the bottom up, but a user has to be told where a problem begins.
fn shallowest_problem(
  site: Site,
  zones: [Zone],
  top: Depth,
  found: Unjudged,
  settings: Settings,
) -> Unjudged {
  proved require cores.divides(zones, underground, site.tests)
  proved require site.has_problem(found)
  claim site.has_problem(result)

  for depth in top..found.depth {
    _ = assess_part(site, zones, depth, depth + 1, settings) catch e { return e }
  }

  found
}

// Returns the centimetres at the top of the metre that no density suits, if there are any.
fn unsafe_start(site: Site, zones: [Zone], metre: Interval, settings: Settings) -> Interval? {
  proved require cores.divides(zones, underground, site.tests)
  proved require metre.top < metre.bottom <= site.hole.planned_depth
  proved require is_sound(site, settings, metre)
  claim if succeeds and result is some(part) {
    metre.top == part.top < part.bottom <= metre.bottom
      and is_sound(site, settings, part)
      and every depth in part.top..part.bottom {
        every density: Int { is_shown_unsafe(site, depth, settings, density) }
      }
  }

  claim if fails Unjudged(unjudged) { site.has_problem(unjudged) }

  if not metre.window.is_empty() { return none }
  bottom = unsafe_bottom(site, zones, metre.top, metre.bottom, metre.window, settings)
  if bottom == metre.top {
    none
  } else if bottom == metre.bottom {
    metre
  } else {
    assess_part(site, zones, metre.top, bottom, settings)
  }
}

// Returns as much of the metre as can share a section with its first centimetre. That stays in the
// section above if it can, and otherwise begins a new one.
fn drillable_start(
  site: Site,
  zones: [Zone],
  metre: Interval,
  unlined: Window,
  settings: Settings,
) -> Interval {
  proved require cores.divides(zones, underground, site.tests)
  proved require metre.top < metre.bottom <= site.hole.planned_depth
  proved require is_sound(site, settings, metre)
  claim if succeeds { metre.top == result.top < result.bottom <= metre.bottom }
  claim if succeeds { is_sound(site, settings, result) }
  claim if succeeds { writes_off_no_more(site, settings, result) }
  claim if succeeds and not unlined.can_join(result.window) {
    runs_out_at(site, settings, unlined, metre.top)
  }

  claim if fails Unjudged(unjudged) { site.has_problem(unjudged) }

  top = metre.top
  var part = assess_part(site, zones, top, top + 1, settings)
  prove every density: Int {
    part.window.has(density) or is_shown_unsafe(site, top, settings, density)
  }

  room = if unlined.meets(part.window) { unlined } else { unlimited }
  if room.meets(metre.window) { return metre }

  // A range only narrows as a part gets longer, so halving finds where it runs out.
  var fits = top + 1, too_deep = metre.bottom
  while too_deep - fits > 1 {
    invariant top < fits
      and too_deep <= metre.bottom
      and top == part.top < part.bottom <= metre.bottom

    // Without this, the proof takes a long search.
    invariant writes_off_no_more(site, settings, part)

    middle = (fits + too_deep) / 2
    longer = assess_part(site, zones, top, middle, settings)
    if room.meets(longer.window) {
      part = longer
      fits = middle
    } else {
      too_deep = middle
    }
  }

  part
}

// Returns the first centimetre from `top` that some density suits, or else `farthest`. One may lie
// between two that are unsafe, so each has to be looked at.
fn unsafe_bottom(
  site: Site,
  zones: [Zone],
  top: Depth,
  farthest: Depth,
  nearby: Window,
  settings: Settings,
) -> Depth {
  proved require cores.divides(zones, underground, site.tests)
  proved require top <= farthest <= site.hole.planned_depth
  claim if succeeds { top <= result <= farthest }
  claim if succeeds {
    every depth in top..result {
      every density: Int { is_shown_unsafe(site, depth, settings, density) }
    }
  }

  claim if fails Unjudged(unjudged) { site.has_problem(unjudged) }

  if top == farthest { return farthest }
  zone = cores.zone_at(zones, site.hole.level_at(top))
  if centimetre.is_plainly_unsafe(site, top, zone, settings, nearby) {
    return unsafe_bottom(site, zones, top + 1, farthest, nearby, settings)
  }

  window = centimetre.window_at(site, top, zone, settings)
  if window.is_empty() {
    unsafe_bottom(site, zones, top + 1, farthest, window, settings)
  } else {
    top
  }
}

// Judges the stretches from `top` down to `farthest`, or to the edge of a zone or a layer if that
// comes first. The deepest is judged first, so that the others only need a search where they're
// worse.
fn assess_part(
  site: Site,
  zones: [Zone],
  top: Depth,
  farthest: Depth,
  settings: Settings,
) -> Interval {
  proved require cores.divides(zones, underground, site.tests)
  proved require top < farthest <= site.hole.planned_depth
  claim if succeeds { top == result.top < result.bottom <= farthest }
  claim if succeeds { is_sound(site, settings, result) }
  claim if fails Unjudged(unjudged) { site.has_problem(unjudged) }

  level = site.hole.level_at(top)
  zone = cores.zone_at(zones, level)
  band = zone.band.overlap(site.layer_band_at(level))
  end = stretch_bottom(site, top, farthest, band)
  rest: Interval? = if end < farthest and band.has(site.hole.level_at(end)) {
    assess_part(site, zones, end, farthest, settings)
  } else {
    none
  }

  deeper = rest?.window else unlimited
  var window = centimetre.window_at(site, end - 1, zone, settings, deeper)
  if top < end - 1 {
    window = centimetre.window_at(site, top, zone, settings, window)
  }

  part = Interval {
    top,
    bottom: rest?.bottom else end,
    band: zone.band,
    layer_index: site.layer_index_at(level),
    is_tested: not zone.tests.is_empty(),
    window,
  }

  prove every density: Int {
    if window.has(density) {
      deeper.has(density)
        and is_shown_safe(site, top, settings, density)
        and is_shown_safe(site, end - 1, settings, density)
    } else {
      not (deeper.has(density)
        and is_safe_by_search(site, top, settings, density)
        and is_safe_by_search(site, end - 1, settings, density))
    }
  }

  prove is_stretch(site, top, end - 1)
  prove is_marked_truly(site, part)
  prove guesses_nothing(site, part)
  proof if rest is some(below) { stays_judged(site, settings, below, part) }
  proof judges_stretch(site, settings, part, end - 1)
  prove every density: Int {
    unlimited.has(density) or not is_safe_by_search(site, top, settings, density)
  }

  part
}

// A part's stretches still count in a longer interval with a narrower window.
proof fn stays_judged(site: Site, settings: Settings, part: Interval, whole: Interval) {
  claim if is_judged_throughout(site, settings, part)
      and whole.top <= part.top
      and part.bottom <= whole.bottom
      and every density: Int {
        if whole.window.has(density) { part.window.has(density) }
      } {
    every depth in part.top..part.bottom { is_judged(site, settings, whole, depth) }
  }
}

// The ends of a part's first stretch stand for all of that stretch.
proof fn judges_stretch(site: Site, settings: Settings, part: Interval, last: Depth) {
  claim if last < part.bottom
      and is_stretch(site, part.top, last)
      and is_range_shown_safe(site, settings, part.window, part.top)
      and is_range_shown_safe(site, settings, part.window, last) {
    every depth in part.top..=last { is_judged(site, settings, part, depth) }
  }
}

// If nothing turns, judging a stretch by its ends is exact: the stresses and the fluid's pressure
// all change linearly along it, and the stresses that rock withstands are a convex set. So a
// stretch ends at each reading and station, turns little, and never goes deeper or shallower than
// its ends.
fn stretch_bottom(site: Site, top: Depth, farthest: Depth, within: Band) -> Depth {
  proved require top < farthest <= site.hole.planned_depth
  claim top < result <= farthest
  claim result <= site.hole.leg_at(top).bottom and result - top <= 100
  claim site.hole.is_descending_at(top) == site.hole.is_descending_at(result - 1)
  claim every depth in top..result {
    (depth == top or within.has(site.hole.level_at(depth)))
      and site.stresses.is_even_between(site.hole.level_at(top), site.hole.level_at(depth))
      and site.water.is_even_between(site.hole.level_at(top), site.hole.level_at(depth))
  }

  level = site.hole.level_at(top)
  band = within.overlap(site.stresses.band_at(level)).overlap(site.water.band_at(level))
  reach = min(top + longest_stretch(site, top, level), farthest)
  var bottom = top + 1
  while bottom < reach and band.has(site.hole.level_at(bottom)) { bottom += 1 }

  is_descending = site.hole.is_descending_at(top)
  while site.hole.is_descending_at(bottom - 1) != is_descending { bottom -= 1 }
  bottom
}

// How far the hole may turn relative to the stresses in one stretch, in radians.
const max_turn = 0.002

fn longest_stretch(site: Site, top: Depth, level: Int) -> Int {
  leg = site.hole.leg_at(top)
  to_next_metre = 100 - top % 100
  turn_rate =
    leg.curvature + (site.stresses.span_at(level).map(span => profile.twist_rate(span)) else 0.0)
  min((max_turn / turn_rate).to_int_clamped(1, to_next_metre), leg.bottom - top)
}
