// Where the old hole's layers lie at the new site. A layer is a row of the table in --layers.
import ./units { Band, Depth, underground }

// The depths from `top` down to `bottom`.
pub data Run { top: Depth, bottom: Depth } where top < bottom

pub fn Run.overlaps(self, other: Run) -> Bool { @top < other.bottom and other.top < @bottom }

// Old depths run along the old hole, and are none if it never met this layer. New depths are
// vertical, and are none if the layer is missing at the new site.
pub data Row { name: Text, old_depths: Run?, new_depths: Run? }

// A layer that's present at the new site, since its row has new depths.
pub data Layer { name: Text, old_depths: Run?, new_depths: Run }

// The new site's layers, from the top down.
pub type Layers { pub readonly all: List<Layer> }
  // No rock is in two layers.
  claim every i in 0..@all.size {
    every j in i + 1..@all.size { @all[i].new_depths.bottom <= @all[j].new_depths.top }
  }

pub table Clash | message: Str {
  new_site      | "at the new site"
  old_hole      | "in the old hole, and has another name"
}

// The two rows at these positions overlap.
pub data Overlap { first: Int, second: Int, clash: Clash }

pub fn Layers.new(rows: [Row]) -> Layers {
  claim if succeeds {
    every row in rows {
      row.new_depths is none or any layer in result.all { is_layer_of(layer, row) }
    }
  }

  claim if succeeds {
    every layer in result.all {
      any row in rows { is_layer_of(layer, row) }
    }
  }

  var placed = List<(Int, Layer)>()
  for index, row in rows {
    invariant every done in rows[..index] {
      done.new_depths is none or any entry in placed { is_layer_of(entry.1, done) }
    }

    invariant every entry in placed {
      any given in rows { is_layer_of(entry.1, given) }
    }

    new_depths = row.new_depths else continue
    placed.push((index, Layer { name: row.name, old_depths: row.old_depths, new_depths }))
  }

  placed.sort_by_int(((_, layer)) => layer.new_depths.top)
  all = placed.map(((_, layer)) => layer)
  for i in 1..all.size {
    if all[i].new_depths.top < all[i - 1].new_depths.bottom {
      fail overlap(placed[i - 1].0, placed[i].0, :new_site)
    }
  }

  refuse_old_overlaps(rows)
  Layers { all }
}

spec fn is_layer_of(layer: Layer, row: Row) -> Bool {
  layer.name == row.name
    and layer.old_depths == row.old_depths
    and row.new_depths == layer.new_depths
}

fn overlap(one: Int, other: Int, clash: Clash) -> Overlap {
  Overlap { first: min(one, other), second: max(one, other), clash }
}

// Going down, a row only has to be compared with the one that reaches deepest so far. Any other
// that it overlaps also overlaps that one, and so has the same name.
fn refuse_old_overlaps(rows: [Row]) {
  var runs = List<(Int, Run)>()
  for index, row in rows {
    if row.old_depths is some(run) { runs.push((index, run)) }
  }

  runs.sort_by_int(((_, run)) => run.top)
  var deepest = runs.first() else return
  for (index, run) in runs[1..] {
    (other, reach) = deepest
    if run.overlaps(reach) and rows[index].name != rows[other].name {
      fail overlap(index, other, :old_hole)
    }

    if run.bottom > reach.bottom { deepest = (index, run) }
  }
}

// Returns the position of the layer at this level, or none for rock that's in no row.
pub fn Layers.index_at(self, level: Int) -> Int? {
  claim if result is some(index) { 0 <= index < @all.size }
  claim every i, layer in @all {
    (result == i) == (layer.new_depths.top <= level < layer.new_depths.bottom)
  }

  next = @first_not_above(level)
  if @all.get(next) is some(layer) and layer.new_depths.top <= level { next } else { none }
}

// Returns the levels that are in the same layer as this one, or between the same layers.
pub fn Layers.band_at(self, level: Int) -> Band {
  claim every other in result.top..result.bottom { @index_at(other) == @index_at(level) }

  next = @first_not_above(level)
  if @all.get(next) is some(layer) and layer.new_depths.top <= level {
    return Band { top: layer.new_depths.top, bottom: layer.new_depths.bottom }
  }

  Band {
    top: @all.get(next - 1)?.new_depths.bottom else underground.top,
    bottom: @all.get(next)?.new_depths.top else underground.bottom,
  }
}

fn Layers.first_not_above(self, level: Int) -> Int {
  @all.partition_point(layer => layer.new_depths.bottom <= level)
}
