// The stresses between two rows depend on the stresses at those rows, and not on how the table
// happens to write their directions.
import random
import ./input
import ./profile
import ./stress { Direction, direction }

// The azimuth is in tenths of a degree.
data Row { max_horizontal: Int, min_horizontal: Int, azimuth: Int }

fn Row.has_direction(self) -> Bool { @max_horizontal != @min_horizontal }

fn Row.cells(self) -> Text {
  tenths = @azimuth.floor_mod(3600)
  "50,{@max_horizontal},{@min_horizontal},{tenths / 10}.{tenths % 10}"
}

fn random_row(edit rng: random.Rng) -> Row {
  min_horizontal = if rng.chance(0.2) { 0 } else { rng.below(40) }
  difference = if rng.chance(0.3) { 0 } else { rng.between(1, 20) }
  Row { max_horizontal: min_horizontal + difference, min_horizontal, azimuth: rng.below(3600) }
}

// Returns another way to write the same stresses.
fn Row.rewritten(self, edit rng: random.Rng) -> Row {
  turn = if @has_direction() { 1800 * rng.below(2) } else { rng.below(3600) }
  Row { ..self, azimuth: @azimuth + turn }
}

// Returns the stress along an axis, at a level between rows that are 10 m apart.
fn stress_along(above: Row, below: Row, level: Int, axis: Direction) -> F64 {
  stresses = input.read_stresses(
    "tvd_m,vertical_mpa,max_horizontal_mpa,min_horizontal_mpa,max_azimuth_deg\n"
      + "0,{above.cells()}\n10,{below.cells()}\n"
  )
  span = stresses.span_at(level) else panic("the level is between the rows")
  profile.stress_at(span, F64(level)).onto_hole(axis).zz
}

test "tables of the same stresses agree between their rows" {
  var rng = random.new(5)
  for _ in 0..2000 {
    (above, below) = (random_row(edit rng), random_row(edit rng))
    (level, bearing) = (rng.below(1000), 360.0 * rng.float())
    axis = direction(90.0, bearing)
    found = stress_along(above, below, level, axis)
    again = stress_along(above.rewritten(edit rng), below.rewritten(edit rng), level, axis)
    expect again.is_near(found, 1e-9)
  }
}
