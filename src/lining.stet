// Groups the intervals into sections that can each be drilled with one fluid. A section is lined
// with steel before the next one is drilled, so its limits no longer apply.
import ./centimetre
import ./fluid { Density }
import ./intervals { Interval, Status }
import ./safety { opens_joints }
import ./site { Site }
import ./units { Depth }
import ./window { Window }

pub type Section { pub readonly intervals: List<Interval>, pub readonly window: Window }
  claim @intervals.size > 0
  // The window is exactly the densities that suit every interval.
  claim every interval in @intervals {
    interval.window.low.density <= @window.low.density
      and @window.high.density <= interval.window.high.density
  }
  claim any interval in @intervals { interval.window.low.density == @window.low.density }
  claim any interval in @intervals { interval.window.high.density == @window.high.density }
  // An interval that could be drilled is never put in a section that can't.
  claim if @window.is_empty() {
    every interval in @intervals { interval.window.is_empty() }
  }

// A way to drill the hole gives each interval a density in its range, or none if it has no range.
pub spec fn is_way_to_drill(fluids: [Int?], intervals: [Interval]) -> Bool {
  fluids.size == intervals.size
    and every i, interval in intervals { fits(fluids[i], interval.window) }
}

spec fn fits(fluid: Int?, window: Window) -> Bool {
  if fluid is some(density) {
    window.low.density <= density <= window.high.density
  } else {
    window.low.density > window.high.density
  }
}

// The sections that the first `count` of these fluids take, with a lining at each change.
pub spec fn section_count(fluids: [Int?], count: Int) -> Int {
  if count <= 0 { return 0 }
  is_change = count == 1 or fluids.get(count - 1) != fluids.get(count - 2)
  section_count(fluids, count - 1) + if is_change { 1 } else { 0 }
}

// Each section goes as deep as it can, which takes the fewest linings.
pub fn plan(intervals: [Interval]) -> List<Section> {
  // Each interval is in one section, in order, and no density suits both sides of a lining.
  claim identical(result.flat_map(section => section.intervals), intervals)
  claim every i in 1..result.size {
    every density: Int {
      not (result[i - 1].suits(density) and result[i].suits(density))
    }
  }

  // That says nothing if one side has no range. Then the other side has one.
  claim every i in 1..result.size {
    not (result[i - 1].window.is_empty() and result[i].window.is_empty())
  }

  // No lining could go an interval deeper, and no way to drill the hole takes fewer.
  claim every i in 1..result.size {
    not result[i - 1].window.can_join(result[i].intervals[0].window)
  }

  claim every fluids: List<Int?> {
    if is_way_to_drill(fluids, intervals) { result.size <= section_count(fluids, intervals.size) }
  }

  var sections = List<Section>()
  for at, interval in intervals {
    invariant identical(sections.flat_map(section => section.intervals), intervals[..at])
    invariant (sections.size == 0) == (at == 0)
    invariant every fluids: List<Int?> {
      if at > 0 and is_way_to_drill(fluids, intervals) {
        sections.size < section_count(fluids, at)
          or (sections.size == section_count(fluids, at)
            and fits(fluids[at - 1], sections[sections.size - 1].window))
      }
    }

    if edit sections.last() is some(last) and last.window.can_join(interval.window) {
      last.extend(interval)
    } else {
      sections.push(Section { intervals: [interval], window: interval.window })
    }
  }

  sections
}

fn Section.extend(edit self, interval: Interval) {
  proved require @window.can_join(interval.window)

  @intervals.push(interval)
  @window = @window.overlap(interval.window)
}

pub spec fn Section.suits(self, density: Int) -> Bool {
  every interval in @intervals {
    interval.window.low.density <= density <= interval.window.high.density
  }
}

const water_density = 1000

// Returns the density in the window that's nearest to plain water's, since a heavier fluid costs
// more and drills more slowly. A section with no test at all gets no recommendation.
pub fn Section.unrounded(self) -> Int? {
  claim if result is some(density) { @suits(density) }
  claim (result is not none) == any interval in @intervals { interval.status() == :safe }

  if @window.is_empty() or not @intervals.any(interval => interval.is_tested) { return none }
  water_density.clamp(@window.low.density, @window.high.density)
}

// The step in which the rig mixes fluid, in kg/m3.
pub type Mix = Int where 1 <= it <= 500

// Rounds the density up to one that the rig can mix. If that's too heavy for the section, the
// density stays exact.
pub fn Section.recommended(self, mix: Mix) -> Int? {
  claim if result is some(density) { @suits(density) }
  claim (result is not none) == any interval in @intervals { interval.status() == :safe }
  claim if mix == 1 { result == @unrounded() }

  // It's never lighter, and only changes to a multiple. It takes the first one that suits.
  claim if result is some(density) and @unrounded() is some(least) {
    density >= least and (density == least or density % mix == 0) and every other: Int {
      if other >= least and other % mix == 0 and @suits(other) {
        density % mix == 0 and density <= other
      }
    }
  }

  exact = try @unrounded()
  rounded = exact.round_up(mix)
  if @window.has(rounded) { rounded } else { exact }
}

// Returns the most that joints would allow in the section's untested rock, if `density` is above
// it.
pub fn Section.exceeded_limit(self, density: Density, site: Site, margin: Density) -> Int? {
  claim (result is not none) == @may_crack(density, site, margin)
  claim if result is some(most) {
    every other in 0..=density { (other > most) == @may_crack(other, site, margin) }
  }

  var most: Int = density
  for at, interval in @intervals {
    invariant most <= density and every other in 0..=density {
      (other > most) == any done in @intervals[..at] { may_crack_at(done, other + margin, site) }
    }

    if interval.is_tested { continue }
    spec above = most
    for depth in interval.top..interval.bottom {
      invariant most <= above and every other in 0..=density {
        (other > most)
          == (other > above
            or any done in interval.top..depth { opens_joints(site, done, other + margin) })
      }

      if centimetre.joints_limit(site, depth, margin) is some(limit) { most = min(most, limit) }
    }
  }

  if most < density { most } else { none }
}

// This density is within the margin of the least ground stress, at some untested centimetre.
pub spec fn Section.may_crack(self, density: Int, site: Site, margin: Density) -> Bool {
  any interval in @intervals { may_crack_at(interval, density + margin, site) }
}

spec fn may_crack_at(interval: Interval, density: Int, site: Site) -> Bool {
  not interval.is_tested
    and any depth in interval.top..interval.bottom { opens_joints(site, depth, density) }
}

pub fn Section.status(self) -> Status {
  claim (result == :safe) == every interval in @intervals { interval.status() == :safe }
  claim (result == :unsafe) == any interval in @intervals { interval.window.is_empty() }

  // Rock that some density would hold is never written off, and rock that none would is never
  // passed off as merely unknown.
  claim if result == :unsafe {
    every density: Int { not @suits(density) }
  } else {
    @suits(@window.low.density)
  }

  if @window.is_empty() {
    :unsafe
  } else if @intervals.all(interval => interval.is_tested) {
    :safe
  } else {
    :unknown
  }
}

pub fn Section.top(self) -> Depth { @intervals[0].top }

pub fn Section.bottom(self) -> Depth { @intervals[@intervals.size - 1].bottom }

// The hole as a whole is only as good as its worst section.
pub fn overall_status(sections: [Section]) -> Status {
  claim (result == :safe) == every section in sections {
    every interval in section.intervals { interval.status() == :safe }
  }

  claim (result == :unsafe) == any section in sections {
    any interval in section.intervals { interval.window.is_empty() }
  }

  if sections.any(section => section.status() == :unsafe) { return :unsafe }
  if sections.any(section => section.status() == :unknown) { :unknown } else { :safe }
}
