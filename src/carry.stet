// Carries the tests on the old hole's core to where their layers lie at the new site.
import ./layers { Layers, Run }
import ./cores { CoreTest }
import ./hole { Hole }
import ./units { Depth }
import ./wall { Strength }

// A test, and the depths along the old hole of the core that it stands for. Tests may overlap.
pub data OldTest { depths: Run, strength: Strength }

// The old hole goes down all the way, and no test or layer goes beyond its end.
pub data Correlation { old_hole: Hole, old_tests: List<OldTest>, layers: Layers }

// A layer that's in both holes.
data Link { old_depths: Run, new_depths: Run }

// The carried test is the old one's part in these old depths, and lies within these new ones.
spec fn is_part_of(carried: CoreTest, core: OldTest, old_depths: Run?, new_depths: Run) -> Bool {
  old_depths is some(run)
    and max(core.depths.top, run.top) < min(core.depths.bottom, run.bottom)
    and identical(carried.strength, core.strength)
    and new_depths.top <= carried.top < carried.bottom <= new_depths.bottom
}

spec fn part_count(tests: [OldTest], old_depths: Run?) -> Int {
  run = old_depths else return 0
  tests.count(core => max(core.depths.top, run.top) < min(core.depths.bottom, run.bottom))
}

pub fn Correlation.carried_tests(self) -> List<CoreTest> {
  // A test only counts in a layer that it was taken from.
  claim every carried in result {
    any layer in @layers.all {
      any core in @old_tests {
        is_part_of(carried, core, layer.old_depths, layer.new_depths)
      }
    }
  }

  // No part of a test in a layer is lost, even if another has the same strength.
  claim every layer in @layers.all {
    every core in @old_tests {
      if layer.old_depths is some(run) and run.overlaps(core.depths) {
        any carried in result {
          is_part_of(carried, core, layer.old_depths, layer.new_depths)
        }
      }
    }
  }

  claim result.size == @layers.all.sum(layer => part_count(@old_tests, layer.old_depths))

  links = @layers.all
    .filter_map(layer => Link { old_depths: try layer.old_depths, new_depths: layer.new_depths })
    .sorted_by(link => link.old_depths.top)
  carry_tests(@old_hole, links, @old_tests)
}

// There may be a test for every centimetre and thousands of layers, so this halves the layers, and
// each half only looks at the tests that are near it. That's quick if the layers are in the core's
// order.
fn carry_tests(old_hole: Hole, links: [Link], tests: [OldTest]) -> List<CoreTest> {
  claim every carried in result {
    any link in links {
      any core in tests { is_part_of(carried, core, link.old_depths, link.new_depths) }
    }
  }

  claim every link in links {
    every core in tests {
      if link.old_depths.overlaps(core.depths) {
        any carried in result { is_part_of(carried, core, link.old_depths, link.new_depths) }
      }
    }
  }

  claim result.size == links.sum(link => part_count(tests, link.old_depths))

  top = links.map(link => link.old_depths.top).min() else return []
  bottom = links.map(link => link.old_depths.bottom).max() else return []
  nearby = tests.filter(core => core.depths.top < bottom and top < core.depths.bottom)
  if links.size > 1 {
    half = links.size / 2
    return carry_tests(old_hole, links[..half], nearby)
      + carry_tests(old_hole, links[half..], nearby)
  }

  mapping = Mapping(old_hole, links[0].old_depths, links[0].new_depths)
  nearby.map(core => mapping.carry_test(core))
}

// Takes a place in a layer's core to the same fraction of its vertical thickness at the new site.
pub type Mapping { old_depths: Run, new_depths: Run, in_layer: Hole }

pub fn Mapping.new(old_hole: Hole, old_depths: Run, new_depths: Run) -> Mapping {
  Mapping { old_depths, new_depths, in_layer: old_hole.between(old_depths.top, old_depths.bottom) }
}

fn Mapping.new_thickness(self) -> Int { @new_depths.bottom - @new_depths.top }

// Returns how many centimetres below the layer's new top this measured depth goes.
fn Mapping.offset_of(self, depth: Depth) -> F64 {
  old_thickness = @in_layer.vertical_at_edge(@in_layer.planned_depth)
  @in_layer.vertical_at_edge(depth - @old_depths.top) / old_thickness * F64(@new_thickness())
}

// Returns the offsets of the ends of the part of a run that's within the layer.
fn Mapping.ends_of(self, run: Run) -> (F64, F64) {
  (@offset_of(max(run.top, @old_depths.top)), @offset_of(min(run.bottom, @old_depths.bottom)))
}

// A float may leave a tie just short, and it still has to go deeper. Where the old hole is
// straight, whatever isn't a tie misses one by at least 0.5 / max_depth, which is more than this.
const tie_tolerance = 2e-8

// Returns the centimetre that an offset falls in.
fn Mapping.level_at(self, offset: F64) -> Depth {
  whole = (offset + tie_tolerance).to_int(0, @new_thickness()) else panic("it's within the layer")
  @new_depths.top + whole
}

// Returns where the part of a run that's within the layer goes, or none if that rounds to nothing.
pub fn Mapping.carry(self, run: Run) -> Run? {
  (upper, lower) = @ends_of(run)
  (top, bottom) = (@level_at(upper + 0.5), @level_at(lower + 0.5))
  if top < bottom { Run { top, bottom } } else { none }
}

fn Mapping.carry_test(self, core: OldTest) -> CoreTest {
  claim @new_depths.top <= result.top < result.bottom <= @new_depths.bottom
  claim identical(result.strength, core.strength)

  run = @carry(core.depths) else @middle_centimetre(core.depths)
  CoreTest { top: run.top, bottom: run.bottom, strength: core.strength }
}

// The middle is always above the layer's bottom, though it may be so near that it looks like a tie.
fn Mapping.middle_centimetre(self, run: Run) -> Run {
  (upper, lower) = @ends_of(run)
  top = min(@level_at((upper + lower) / 2.0), @new_depths.bottom - 1)
  Run { top, bottom: top + 1 }
}
