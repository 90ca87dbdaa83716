// Finds the old core that's worth testing, and the tests that have no place at the new site.
import ./layers { Run }
import ./carry { Correlation, Mapping }

// A run of a layer's core, by its depths along the old hole.
pub data Untested { depths: Run, name: Text }

// Returns each whole run of a layer's core that has no test, and is carried to one of these levels.
pub fn core_to_test(correlation: Correlation, unknown_levels: [Int]) -> List<Untested> {
  tested = joined(correlation.old_tests.map(core => core.depths))
  levels = unknown_levels.sorted()
  var found = List<Untested>()
  for layer in correlation.layers.all {
    old_depths = layer.old_depths else continue
    mapping = Mapping(correlation.old_hole, old_depths, layer.new_depths)
    for gap in without(old_depths, tested) {
      carried = mapping.carry(gap) else continue
      next = levels.get(levels.partition_point(level => level < carried.top)) else continue
      if next < carried.bottom { found.push(Untested { depths: gap, name: layer.name }) }
    }
  }

  found.sort_by(run => (run.depths.top, run.depths.bottom, run.name[..]))
  found.dedup()
  found
}

// Returns each whole run of tested core that's in no layer, from the top down.
pub fn tests_not_used(correlation: Correlation) -> List<Run> {
  used = joined(correlation.layers.all.filter_map(layer => layer.old_depths))
  joined(correlation.old_tests.map(core => core.depths)).flat_map(run => without(run, used))
}

// Returns the same depths as runs that are in order, and don't touch.
fn joined(take runs: List<Run>) -> List<Run> {
  runs.sort_by_int(run => run.top)
  var whole = List<Run>()
  for run in runs {
    if edit whole.last() is some(last) and run.top <= last.bottom {
      last = Run { top: last.top, bottom: max(last.bottom, run.bottom) }
    } else {
      whole.push(run)
    }
  }

  whole
}

// Returns what's left of a run without some others, which have been joined.
fn without(run: Run, others: [Run]) -> List<Run> {
  var left = List<Run>(), top = run.top
  for other in others[others.partition_point(other => other.bottom <= run.top)..] {
    if other.top >= run.bottom { break }
    if top < other.top { left.push(Run { top, bottom: other.top }) }
    top = other.bottom
  }

  if top < run.bottom { left.push(Run { top, bottom: run.bottom }) }
  left
}
