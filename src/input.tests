import random
import ./tables { table_text }

fn refusal<T>(read: fn() -> T fails BadTable) -> Text {
  _ = read() catch e { return e.message }
  "accepted"
}

test "columns are found by name, as a spreadsheet writes them" {
  text = "Rock, Poisson,UCS_MPa,tensile_mpa,friction_deg,top_tvd_m,bottom_tvd_m\r\n"
    + "\"shale, grey\", 0.3,25,2,22,10.5,20.250\r\n,,,,,,\r\n"
  strength = Strength { compressive: 25.0, tensile: 2.0, friction: 22.0, poisson: 0.3 }
  expect read_cores(text) == [CoreTest { top: 1050, bottom: 2025, strength }]
  expect read_cores(table_text(:cores)).is_empty()
}

test "each column of the stresses goes to its place" {
  span = read_stresses(table_text(:stresses, "0,0,0,0,0\n10,4,3,2,70\n")).span_at(0)
  stress = GroundStress { vertical: 4.0, max_horizontal: 3.0, min_horizontal: 2.0, azimuth: 70.0 }
  expect span?.below == Reading { depth: 1000, value: stress }
}

fn core_refusal(row: Str) -> Text { refusal(() => read_cores(table_text(:cores, row))) }

test "a bad value is refused with its line" {
  expect core_refusal("0,1,{each("-5", "NaN", "inf", "3e7")},1,30,0.2")
    == "ucs_mpa: must be from 0 to 10000 MPa, on line 2"
  expect core_refusal("0,1,,1,30,0.2") == "ucs_mpa: is empty, but must be a number, on line 2"
  expect core_refusal("0,1,5,1,90,0.2") == "friction_deg: must be from 0 to 80 degrees, on line 2"
  expect core_refusal("0,1,5,1,30,0.6") == "poisson: must be from 0 to 0.5, on line 2"
  expect core_refusal("0,1.005,5,1,30,0.2")
    == "bottom_tvd_m: must be a number with at most 2 decimal places, on line 2"
  expect core_refusal("0,100000.01,5,1,30,0.2")
    == "bottom_tvd_m: must be from 0 to 100000 m, on line 2"
}

test "both tables of cores give a test the same strength" {
  row = "0,1,25,2,22,0.3"
  expect read_old_cores(table_text(:old_cores, row), 100)[0].strength
    == read_cores(table_text(:cores, row))[0].strength
}

test "a test with two bad cells is refused for the first, whatever order the columns are in" {
  text = "ucs_mpa,top_tvd_m,top_md_m,bottom_tvd_m,bottom_md_m,tensile_mpa,friction_deg,poisson\n"
    + "x,-1,-1,1,1,1,30,0.2"
  expect refusal(() => read_cores(text)) == "ucs_mpa: must be a number, on line 2"
  expect refusal(() => read_old_cores(text, 100)) == "ucs_mpa: must be a number, on line 2"
}

test "a row that contradicts itself or the first row is refused" {
  expect core_refusal("1,1,5,1,30,0.2") == "bottom_tvd_m must be deeper than top_tvd_m, on line 2"
  expect core_refusal("0,1,5") == "a row has a different number of cells than the header, on line 2"
  expect refusal(() => read_stresses(table_text(:stresses, "10,4,2,3,70")))
    == "min_horizontal_mpa is above max_horizontal_mpa, on line 2"
}

test "a table needs its columns, even if it has no rows" {
  expect refusal(() => read_water("tvd_m,psi\n")) == "the first row has to name pressure_mpa"
  expect refusal(() => read_water("")) == "the first row has to name tvd_m, pressure_mpa"
}

test "rows that don't fit together are refused" {
  expect refusal(() => read_water(table_text(:water, "5,1\n\n4,1\n")))
    == "depths must increase, though one may be given twice to make a step, on line 4"
  expect refusal(() => read_path(table_text(:path, "0,0,0\n9,0,0\n9,5,0\n")))
    == "each station must be farther along the hole than the one before, on line 4"
  expect refusal(() => read_path(table_text(:path))) == "the path needs at least two stations"
}

test "a quarter turn of the stresses is refused, since neither way round is shorter" {
  expect refusal(
    () => read_stresses(table_text(:stresses, "5,4,3,2,166.4\n9,4,3,2,{each(76.4, 256.4)}\n"))
  ) == "the horizontal stresses turn 90 degrees, so add a row to show which way, on line 3"
}

test "a quarter turn is accepted at a step, or from a row that has no direction" {
  rows = each("5,4,3,2,0\n5,4,3,2,90\n", "5,4,2,2,0\n9,4,3,2,90\n", "5,4,3,2,0\n9,4,2,2,90\n")
  expect refusal(() => read_stresses(table_text(:stresses, rows))) == "accepted"
}

test "other columns may share a name, but one that's read may not" {
  expect refusal(() => read_water("tvd_m,unit,pressure_mpa,{each("unit", "Unit")}\n5,m,1,MPa\n"))
    == "accepted"
  expect refusal(() => read_water("tvd_m,pressure_mpa,{each("tvd_m", " TVD_m")}\n5,1,6\n"))
    == "two columns have the same name, on line 1"
}

// As they're written in the file. Some resemble the columns that are read, or each other.
const other_cells: List<Text> = [
  "", " ", "note", "Note ", "0", "1", "1 note", "tvd", "\"tvd_m,\"", "\"4\"\" core\"",
  "\"two\nlines\"",
]

test "other columns change nothing, whatever they hold and wherever they are" {
  var rng = random.new(7)
  for _ in 0..500 {
    var rows: List<List<Text>> = [["tvd_m", "Pressure_MPa"], ["5", "1"], ["9", "2"], ["7", "3"]]
    for _ in 0..rng.below(6) {
      column = rng.below(rows[0].size + 1)
      for edit row in rows { row.insert(column, other_cells[rng.below(other_cells.size)]) }
    }

    lines = rows.map(row => row.join(",") + "\n")
    good = lines[..3].join("")
    expect read_water(good).readings
      == [Reading { depth: 500, value: 1.0 }, Reading { depth: 900, value: 2.0 }]
    expect refusal(() => read_water(good + lines[3])).ends_with("on line {good.count("\n") + 1}")
  }
}

test "layers come in any order, and either pair of depths may be blank" {
  rows = " grey shale ,2,3,7,9.5\ncoal,3,4, ,\n,,,,\ndolerite,,,5,7\n"
  expect read_layers(table_text(:layers, rows), 400).all == [
    layers.Layer { name: "dolerite", old_depths: none, new_depths: Run { top: 500, bottom: 700 } },
    layers.Layer {
      name: "grey shale",
      old_depths: Run { top: 200, bottom: 300 },
      new_depths: Run { top: 700, bottom: 950 },
    },
  ]
}

// The old hole is 100 m long.
fn layer_refusal(rows: Str) -> Text {
  refusal(() => read_layers(table_text(:layers, rows), 10_000))
}

test "a layer's depths come in pairs, and stay within the old hole" {
  expect layer_refusal("a,5,{each(5, 4)},1,2")
    == "old_bottom_md_m must be deeper than old_top_md_m, on line 2"
  expect layer_refusal("a,1,2,5,5")
    == "new_bottom_tvd_m must be deeper than new_top_tvd_m, on line 2"
  expect layer_refusal("a,{each("1,", ",1")},1,2")
    == "give both old_top_md_m and old_bottom_md_m, or neither, on line 2"
  expect layer_refusal("a,1,2,1,")
    == "give both new_top_tvd_m and new_bottom_tvd_m, or neither, on line 2"
  expect layer_refusal("a,,,,") == "a layer needs old depths, new depths or both, on line 2"
  expect layer_refusal("a,1,2,-1,2") == "new_top_tvd_m: must be from 0 to 100000 m, on line 2"
  expect layer_refusal("a,1,100,1,500") == "accepted"
  expect layer_refusal("a,1,100.01,{each("1,2", ",")}")
    == "this goes beyond the end of the old path, on line 2"
}

test "a layer's name is one line that isn't blank" {
  expect layer_refusal("{each("", "  ", "\u{a0}")},1,2,1,2") == "name is blank, on line 2"
  expect layer_refusal("\"{each("a\nb", "a\r", "\na", "a\u{2028}b")}\",1,2,1,2")
    == "name has a line break, on line 2"
}

test "layers may touch, and may only overlap where one is repeated from the old hole" {
  expect layer_refusal("a,0,5,0,5\nb,5,9,5,9\na,1,3,9,12") == "accepted"
  expect layer_refusal("a,5,9,4.99,9\n\n{each("a", "b")},0,5,0,5")
    == "this overlaps line 2 at the new site, on line 4"
  expect layer_refusal("a,0,9,0,5\na,1,2,5,6\n{each("b", "A")},8.99,12,,")
    == "this overlaps line 2 in the old hole, and has another name, on line 4"
}

// As they're written in the file, by someone who means a lone quote as "the same as above".
const dittoed_cells: List<Text> = ["\"", "\"", "\"", "\" ", "", "lab A", "\"grey, fine\""]

test "a table with ditto marks anywhere in its rows is read in full, or else refused" {
  var rng = random.new(9), read_count = 0
  for _ in 0..20_000 {
    count = rng.between(1, 4)
    var rows: List<List<Text>> = [["tvd_m", "pressure_mpa"]]
    for i in 0..count { rows.push(["{i}", "1"]) }
    for _ in 0..rng.below(5) {
      column = rng.below(rows[0].size + 1)
      for i, edit row in rows {
        row.insert(
          column,
          if i == 0 { "note" } else { dittoed_cells[rng.below(dittoed_cells.size)] },
        )
      }
    }

    text = rows.map(row => row.join(",")).join(if rng.chance(0.5) { "\n" } else { "\r\n" })
    water = read_water(text) catch _ { continue }
    expect water.readings.map(reading => reading.depth) == List.filled_by(count, i => 100 * i)
    read_count += 1
  }

  expect read_count > 4000
}

const hidden_row = "a quoted cell seems to hold another row, as ditto marks (\") would make it"

fn water_refusal(text: Str) -> Text { refusal(() => read_water("tvd_m,pressure_mpa,{text}")) }

test "a cell is refused if it has both a line break and a row's commas" {
  line_break = each("\n", "\r\n", "\r", "\u{2028}")
  expect water_refusal("a,b\n0,0,\"x\ny\",\n5,1,\"x\ny\",\"a,b,{line_break}c,d\"")
    == "{hidden_row}, on line 4"
  expect water_refusal("a,b\n5,1,\"a,b,c,d,e\",\"a,b{line_break}c,d\"") == "accepted"
  expect water_refusal("a,b\n5,1,\",,{line_break}\",\"{line_break}a,b,\"") == "accepted"
}

test "the first row can't hide one either" {
  expect water_refusal("\"\n0,0,\"\n5,1,x") == "{hidden_row}, on line 1"
}

test "three ditto marks side by side are refused, though no one cell has a row's commas" {
  expect water_refusal("a,b,c\n0,0,x,y,z\n5,1,\",\",\"\n9,2,\",\",\"") == "{hidden_row}, on line 3"
}
