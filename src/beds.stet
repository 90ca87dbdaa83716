// Where the old hole's layers lie at the new site. A row of that table is called a bed here, since
// a Layer is rock that has the same tests throughout.
import ./units { Band, Depth, underground }

// The depths from `top` down to `bottom`.
pub data Run { top: Depth, bottom: Depth } where top < bottom

pub fn Run.overlaps(self, other: Run) -> Bool { @top < other.bottom and other.top < @bottom }

// Old depths run along the old hole, and are none if it never met this layer. New depths are
// vertical, and are none if the layer is missing at the new site.
pub data Row { name: Text, old_depths: Run?, new_depths: Run? }

// A row that has new depths.
pub data Bed { name: Text, old_depths: Run?, new_depths: Run }

// The new site's beds, from the top down.
pub type Beds { pub readonly all: List<Bed> }

pub table Clash | message: Str {
  new_site      | "at the new site"
  old_hole      | "in the old hole, and has another name"
}

// The two rows at these positions overlap.
pub data Overlap { first: Int, second: Int, clash: Clash }

pub fn Beds.new(rows: [Row]) -> Beds {
  refuse_overlaps(rows, :new_site)
  refuse_overlaps(rows, :old_hole)
  all = rows
    .filter_map(row => Bed {
      name: row.name,
      old_depths: row.old_depths,
      new_depths: try row.new_depths,
    })
    .sorted_by(bed => bed.new_depths.top)
  Beds { all }
}

// Going down, a row only has to be compared with the one that reaches deepest so far. Any other
// that it overlaps also overlaps that one, and so has the same name.
fn refuse_overlaps(rows: [Row], clash: Clash) {
  var runs = List<(Int, Run)>()
  for index, row in rows {
    depths = if clash is :new_site { row.new_depths } else { row.old_depths }
    if depths is some(run) { runs.push((index, run)) }
  }

  runs.sort_by_int(((_, run)) => run.top)
  var deepest = runs.first() else return
  for (index, run) in runs[1..] {
    (other, reach) = deepest
    is_repeat = clash is :old_hole and rows[index].name == rows[other].name
    if run.overlaps(reach) and not is_repeat {
      fail Overlap { first: min(index, other), second: max(index, other), clash }
    }

    if run.bottom > reach.bottom { deepest = (index, run) }
  }
}

// Returns the position of the bed at this level, or none for rock that's in no row.
pub fn Beds.index_at(self, level: Int) -> Int? {
  next = @first_not_above(level)
  if @all.get(next) is some(bed) and bed.new_depths.top <= level { next } else { none }
}

// Returns the levels that are in the same bed as this one, or between the same beds.
pub fn Beds.band_at(self, level: Int) -> Band {
  next = @first_not_above(level)
  if @all.get(next) is some(bed) and bed.new_depths.top <= level {
    return Band { top: bed.new_depths.top, bottom: bed.new_depths.bottom }
  }

  Band {
    top: @all.get(next - 1)?.new_depths.bottom else underground.top,
    bottom: @all.get(next)?.new_depths.top else underground.bottom,
  }
}

fn Beds.first_not_above(self, level: Int) -> Int {
  @all.partition_point(bed => bed.new_depths.bottom <= level)
}
