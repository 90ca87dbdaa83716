// A hole, planned or old, which follows a circular arc from each survey station to the next (the
// minimum curvature method). A "measured" depth runs along the hole, and a "vertical" one straight
// down.
import ./stress { Direction, direction }
import ./units { Azimuth, Depth, Inclination, max_depth }

pub data Station { depth: Depth, inclination: Inclination, azimuth: Azimuth }

pub table StationProblem | message: Str {
  too_few                | "the path needs at least two stations"
  not_at_surface         | "the first station must be at depth 0"
  not_deeper             | "each station must be farther along the hole than the one before"
  reverses               | "the hole reverses here, so add a station to show which way it turns"
}

// `index` is the station's position in the list.
pub data BadStation { index: Int, problem: StationProblem }

// The hole between two stations. Lengths are in centimetres.
pub type Leg {
  pub readonly top: Depth,
  pub readonly bottom: Depth,
  pub readonly curvature: F64,  // in radians for each centimetre
  vertical_top: F64,
  heading: Direction,  // at the top
  inward: Direction,   // from the top toward the arc's centre
}

fn Leg.new(from: Station, to: Station, vertical_top: F64) -> Leg? {
  heading = direction(from.inclination, from.azimuth)
  target = direction(to.inclination, to.azimuth)
  sideways = target - heading.scale(heading.dot(target))
  is_in_line = sideways.length() < 1e-9
  if is_in_line and heading.dot(target) < 0.0 { return none }
  turn = if is_in_line { 0.0 } else { sideways.length().atan2(heading.dot(target)) }
  Leg {
    top: from.depth,
    bottom: to.depth,
    curvature: turn / F64(to.depth - from.depth),
    vertical_top,
    heading,
    inward: sideways.normalize_or_zero(),
  }
}

fn Leg.direction_after(self, length: F64) -> Direction {
  turn = @curvature * length
  @heading.scale(turn.cos()) + @inward.scale(turn.sin())
}

fn Leg.vertical_after(self, length: F64) -> F64 {
  if @curvature == 0.0 { return @vertical_top + @heading.z * length }

  // The chord of an arc points the way that the arc does at its middle.
  chord = 2.0 * (@curvature * length / 2.0).sin() / @curvature
  @vertical_top + @direction_after(length / 2.0).z * chord
}

// Returns the inward direction this far along the leg.
fn Leg.inward_after(self, length: F64) -> Direction {
  turn = @curvature * length
  @inward.scale(turn.cos()) - @heading.scale(turn.sin())
}

// Each centimetre of hole is named by the measured depth of its top, and judged at its middle.
fn Leg.length_to(self, depth: Int) -> F64 { F64(depth - @top) + 0.5 }

pub type Hole { pub readonly planned_depth: Depth, legs: List<Leg> }

pub fn Hole.new(stations: [Station]) -> Hole {
  if stations.size < 2 { fail BadStation { index: 0, problem: :too_few } }
  if stations[0].depth != 0 { fail BadStation { index: 0, problem: :not_at_surface } }
  var legs = List<Leg>(), vertical = 0.0
  for index in 1..stations.size {
    (from, to) = (stations[index - 1], stations[index])
    if to.depth <= from.depth { fail BadStation { index, problem: :not_deeper } }
    leg = Leg.new(from, to, vertical) else fail BadStation { index, problem: :reverses }
    vertical = leg.vertical_after(F64(to.depth - from.depth))
    legs.push(leg)
  }

  Hole { planned_depth: stations[stations.size - 1].depth, legs }
}

// No depth that can be given is beyond its end.
pub fn Hole.straight_down() -> Hole {
  top = Station { depth: 0, inclination: 0.0, azimuth: 0.0 }
  Hole([top, Station { ..top, depth: max_depth }]) catch _ { panic("those stations make a hole") }
}

// Returns the leg that holds the centimetre at this measured depth.
pub fn Hole.leg_at(self, depth: Int) -> Leg {
  @legs.get(@legs.partition_point(leg => leg.bottom <= depth))
    else panic("the depth is less than the planned one")
}

pub fn Hole.direction_at(self, depth: Int) -> Direction {
  leg = @leg_at(depth)
  leg.direction_after(leg.length_to(depth))
}

pub fn Hole.is_descending_at(self, depth: Int) -> Bool { @direction_at(depth).z > 0.0 }

// Returns the vertical depth in centimetres, which is negative above the ground.
pub fn Hole.vertical_at(self, depth: Int) -> F64 {
  leg = @leg_at(depth)
  leg.vertical_after(leg.length_to(depth))
}

// Returns the centimetre of rock that the centimetre of hole at this measured depth is in.
pub fn Hole.level_at(self, depth: Int) -> Int {
  @vertical_at(depth).floor().to_int() else panic("a hole is no deeper than it's long")
}

// Returns the vertical depth at exactly this measured depth, which may be the planned one.
pub fn Hole.vertical_at_edge(self, depth: Depth) -> F64 {
  leg = @leg_at(min(depth, @planned_depth - 1))
  leg.vertical_after(F64(depth - leg.top))
}

// Returns the part between two measured depths, as a hole that starts at the first. Its vertical
// depths are added up afresh, since the thickness of a part that's thin or nearly level would be
// lost in the difference of two large ones.
pub fn Hole.between(self, top: Depth, bottom: Depth) -> Hole {
  require top < bottom <= @planned_depth

  var legs = List<Leg>(), vertical = 0.0, rounded_off = 0.0
  for leg in @legs[@legs.partition_point(leg => leg.bottom <= top)..] {
    if leg.top >= bottom { break }
    skipped = F64(max(top - leg.top, 0))
    piece = Leg {
      top: max(leg.top, top) - top,
      bottom: min(leg.bottom, bottom) - top,
      curvature: leg.curvature,
      vertical_top: 0.0,
      heading: leg.direction_after(skipped),
      inward: leg.inward_after(skipped),
    }

    legs.push(Leg { ..piece, vertical_top: vertical })

    // This is Kahan's summation, whose error doesn't grow with the number of stations.
    fall = piece.vertical_after(F64(piece.bottom - piece.top)) + rounded_off
    rounded_off = fall - ((vertical + fall) - vertical)
    vertical += fall
  }

  Hole { planned_depth: bottom - top, legs }
}
