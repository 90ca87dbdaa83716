// The columns and the rules of each table that a user gives.
import csv
import ./layers { Layers, Run }
import ./carry { OldTest }
import ./cores { CoreTest }
import ./csv_table { BadTable, Table, has_line_break, parse_table }
import ./hole { Hole, Station }
import ./profile { Profile, Reading, Span, is_quarter_turn }
import ./stress { GroundStress }
import ./units { Azimuth, Depth, Inclination, Megapascals }
import ./wall { FrictionAngle, PoissonRatio, Strength }

// Its units are the centimetres of a Depth.
type Metres = Decimal(2) where 0 <= it <= 100_000, "must be from 0 to 100000 m"

// The two tables of cores each list all their columns. If they shared a `format.Flat`, a row with
// two bad cells wouldn't always be refused for the first.
data CoreRow {
  top_tvd_m: Metres,
  bottom_tvd_m: Metres,
  ucs_mpa: Megapascals,
  tensile_mpa: Megapascals,
  friction_deg: FrictionAngle,
  poisson: PoissonRatio,
} where top_tvd_m < bottom_tvd_m, "bottom_tvd_m must be deeper than top_tvd_m"

CoreRow is csv.Csv

data OldCoreRow {
  top_md_m: Metres,
  bottom_md_m: Metres,
  ucs_mpa: Megapascals,
  tensile_mpa: Megapascals,
  friction_deg: FrictionAngle,
  poisson: PoissonRatio,
} where top_md_m < bottom_md_m, "bottom_md_m must be deeper than top_md_m"

OldCoreRow is csv.Csv

fn strength_of(
  compressive: Megapascals,
  tensile: Megapascals,
  friction: FrictionAngle,
  poisson: PoissonRatio,
) -> Strength {
  Strength { compressive, tensile, friction, poisson }
}

pub fn read_cores(text: Str) -> List<CoreTest> {
  parse_table<CoreRow>(text).rows.map(row => CoreTest {
    top: row.top_tvd_m.units,
    bottom: row.bottom_tvd_m.units,
    strength: strength_of(row.ucs_mpa, row.tensile_mpa, row.friction_deg, row.poisson),
  })
}

const past_old_end = "this goes beyond the end of the old path"

// `old_end` is the old hole's length.
pub fn read_old_cores(text: Str, old_end: Depth) -> List<OldTest> {
  given = parse_table<OldCoreRow>(text)
  given.refuse_any(past_old_end, row => row.bottom_md_m.units > old_end)
  given.rows.map(row => OldTest {
    depths: Run { top: row.top_md_m.units, bottom: row.bottom_md_m.units },
    strength: strength_of(row.ucs_mpa, row.tensile_mpa, row.friction_deg, row.poisson),
  })
}

data StressRow {
  tvd_m: Metres,
  vertical_mpa: Megapascals,
  max_horizontal_mpa: Megapascals,
  min_horizontal_mpa: Megapascals,
  max_azimuth_deg: Azimuth,
} where min_horizontal_mpa <= max_horizontal_mpa, "min_horizontal_mpa is above max_horizontal_mpa"

StressRow is csv.Csv

pub fn read_stresses(text: Str) -> Profile<GroundStress> {
  given = parse_table<StressRow>(text)
  stresses = profile_of(given, row => Reading {
    depth: row.tvd_m.units,
    value: GroundStress {
      vertical: row.vertical_mpa,
      max_horizontal: row.max_horizontal_mpa,
      min_horizontal: row.min_horizontal_mpa,
      azimuth: row.max_azimuth_deg,
    },
  })

  readings = stresses.readings
  for i in 1..readings.size {
    if is_quarter_turn(Span { above: readings[i - 1], below: readings[i] }) {
      fail given.bad_row(
        i,
        "the horizontal stresses turn 90 degrees, so add a row to show which way",
      )
    }
  }

  stresses
}

data WaterRow { tvd_m: Metres, pressure_mpa: Megapascals }

WaterRow is csv.Csv

pub fn read_water(text: Str) -> Profile<F64> {
  given = parse_table<WaterRow>(text)
  profile_of(given, row => Reading { depth: row.tvd_m.units, value: F64(row.pressure_mpa) })
}

fn profile_of<Row, T>(given: Table<Row>, reading: fn(Row) -> Reading<T>) -> Profile<T> {
  Profile.new(given.rows.map(reading)) catch e {
    fail given.bad_row(
      e.index,
      "depths must increase, though one may be given twice to make a step",
    )
  }
}

data PathRow { md_m: Metres, inclination_deg: Inclination, azimuth_deg: Azimuth }

PathRow is csv.Csv

pub fn read_path(text: Str) -> Hole { hole_along(parse_table<PathRow>(text)) }

// An arc between two stations that point downward does so throughout, so every part of the old
// hole has some vertical thickness.
pub fn read_old_path(text: Str) -> Hole {
  path = parse_table<PathRow>(text)
  path.refuse_any(
    "the old hole must be inclined at less than 90 degrees",
    row => row.inclination_deg >= 90.0,
  )
  hole_along(path)
}

fn hole_along(path: Table<PathRow>) -> Hole {
  stations = path.rows.map(row => Station {
    depth: row.md_m.units,
    inclination: row.inclination_deg,
    azimuth: row.azimuth_deg,
  })

  Hole(stations) catch e {
    if e.problem is :too_few { fail BadTable { message: e.problem.message } }
    fail path.bad_row(e.index, e.problem.message)
  }
}

data LayerRow {
  name: Text,
  old_top_md_m: Metres?,
  old_bottom_md_m: Metres?,
  new_top_tvd_m: Metres?,
  new_bottom_tvd_m: Metres?,
}

LayerRow is csv.Csv

pub fn read_layers(text: Str, old_end: Depth) -> Layers {
  given = parse_table<LayerRow>(text)
  var rows = List<layers.Row>()
  for i, row in given.rows {
    rows.push(layer_row(row, old_end) catch e { fail given.bad_row(i, e.message) })
  }

  Layers(rows) catch e {
    fail given.bad_row(e.second, "this overlaps line {given.lines[e.first]} {e.clash.message}")
  }
}

fn layer_row(row: LayerRow, old_end: Depth) -> layers.Row {
  if row.name.is_blank() { fail BadTable { message: "name is blank" } }
  if has_line_break(row.name) { fail BadTable { message: "name has a line break" } }

  old_depths = depth_pair(row.old_top_md_m, row.old_bottom_md_m, "old_top_md_m", "old_bottom_md_m")
  new_depths =
    depth_pair(row.new_top_tvd_m, row.new_bottom_tvd_m, "new_top_tvd_m", "new_bottom_tvd_m")
  if old_depths is none and new_depths is none {
    fail BadTable { message: "a layer needs old depths, new depths or both" }
  }

  if old_depths is some(run) and run.bottom > old_end { fail BadTable { message: past_old_end } }
  layers.Row { name: row.name, old_depths, new_depths }
}

fn depth_pair(top: Metres?, bottom: Metres?, top_name: Str, bottom_name: Str) -> Run? {
  match (top, bottom) {
    (none, none) => none
    (some(upper), some(lower)) if upper < lower => Run { top: upper.units, bottom: lower.units }
    (some(_), some(_)) => fail BadTable { message: "{bottom_name} must be deeper than {top_name}" }
    else => fail BadTable { message: "give both {top_name} and {bottom_name}, or neither" }
  }
}
