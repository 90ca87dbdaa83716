// The stresses between two rows depend on the stresses at those rows, and not on how the table
// happens to write their directions.
import random
import ./input
import ./profile
import ./stress { direction }
import ./tables { table_text }

// The azimuth is in tenths of a degree.
data Row { max_horizontal: Int, min_horizontal: Int, azimuth: Int }

fn Row.has_direction(self) -> Bool { @max_horizontal != @min_horizontal }

fn Row.cells(self) -> Text {
  tenths = @azimuth.floor_mod(3600)
  "50,{@max_horizontal},{@min_horizontal},{tenths / 10}.{tenths % 10}"
}

fn random_row(edit rng: random.Rng) -> Row {
  min_horizontal = if rng.chance(0.2) { 0 } else { rng.below(40) }
  difference = if rng.chance(0.3) { 0 } else { rng.between(1, 20) }
  Row { max_horizontal: min_horizontal + difference, min_horizontal, azimuth: rng.below(3600) }
}

// Returns another way to write the same stresses.
fn Row.rewritten(self, edit rng: random.Rng) -> Row {
  turn = if @has_direction() { 1800 * rng.below(2) } else { rng.below(3600) }
  Row { ..self, azimuth: @azimuth + turn }
}

// Returns the row as a mirror shows it, which swaps east and west.
fn Row.mirrored(self) -> Row { Row { ..self, azimuth: -@azimuth } }

// Returns the stress along a bearing, at a level between rows that are 10 m apart. It's none if the
// table is refused.
fn stress_along(above: Row, below: Row, level: Int, bearing: F64) -> F64? {
  stresses = input.read_stresses(
    table_text(:stresses, "0,{above.cells()}\n10,{below.cells()}\n")
  ) catch _ {
    return none
  }

  span = stresses.span_at(level) else panic("the level is between the rows")
  profile.stress_at(span, F64(level)).onto_hole(direction(90.0, bearing)).zz
}

test "tables of the same stresses agree between their rows, and so do their mirror images" {
  var rng = random.new(5)
  for _ in 0..2000 {
    above = random_row(edit rng)
    turn = if rng.chance(0.5) { 450 * rng.below(8) + rng.between(-1, 1) } else { rng.below(3600) }
    below = Row { ..random_row(edit rng), azimuth: above.azimuth + turn }
    (level, bearing) = (rng.below(1000), 360.0 * rng.float())
    found = stress_along(above, below, level, bearing)
    for again in [
      stress_along(above.rewritten(edit rng), below.rewritten(edit rng), level, bearing),
      stress_along(above.mirrored(), below.mirrored(), level, 360.0 - bearing),
    ] {
      if found is some(stress) {
        expect again is some(other) and other.is_near(stress, 1e-9)
      } else {
        expect again is none
        expect above.has_direction() and below.has_direction() and turn.floor_mod(1800) == 900
      }
    }
  }
}
