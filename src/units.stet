// The quantities that the other modules share, and the values that each may have.

// Depths are whole centimetres, so that intervals meet exactly. The limit is 100 km, which is
// several times the longest hole ever drilled.
pub const max_depth = 10_000_000
pub type Depth = Int where 0 <= it <= max_depth

// A stress, a strength or a pressure, in MPa. Compression is positive. The limit is far above
// anything in the crust, and catches most values that were given in Pa or kPa.
pub type Megapascals = F64 where 0.0 <= it <= 10_000.0, "must be from 0 to 10000 MPa"

// Degrees clockwise from north.
pub type Azimuth = F64 where 0.0 <= it <= 360.0, "must be from 0 to 360 degrees"

// Degrees from straight down, so 90 is level.
pub type Inclination = F64 where 0.0 <= it <= 180.0, "must be from 0 to 180 degrees"

// Writes a depth in metres, as in "12.05".
pub fn metres(depth: Depth) -> Text { "{depth / 100}.{(depth % 100).zero_pad(2)}" }

expect metres(0) == "0.00"
expect metres(1205) == "12.05"

// The levels from `top` down to, but not including, `bottom`. A level is a centimetre of rock,
// named by the vertical depth of its top.
pub data Band { top: Int, bottom: Int }

// No hole reaches the bottom of this.
pub const underground = Band { top: 0, bottom: max_depth + 1 }

pub fn Band.has(self, level: Int) -> Bool { @top <= level < @bottom }

pub fn Band.overlap(self, other: Band) -> Band {
  Band { top: max(@top, other.top), bottom: min(@bottom, other.bottom) }
}
