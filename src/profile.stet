// A quantity that's given at some vertical depths, and changes evenly between them. Two readings at
// one depth make a step, as at the top of a sealed layer.
import ./stress { GroundStress }
import ./units { Band, Depth, underground }

pub data Reading<T> { depth: Depth, value: T }

// The reading at `index` is above the one before it, or is the third at its depth.
pub data OutOfOrder { index: Int }

pub type Profile<T> { pub readonly readings: List<Reading<T>> }
  claim every i in 0..@readings.size {
    every j in i..@readings.size { @readings[i].depth <= @readings[j].depth }
  }

// There's a reading at or above this level, and another below it.
pub spec fn Profile.covers<T>(self, level: Int) -> Bool {
  (any reading in @readings { reading.depth <= level })
    and (any reading in @readings { level < reading.depth })
}

// No reading separates these two levels, so the quantity changes evenly from one to the other.
pub spec fn Profile.is_even_between<T>(self, level: Int, other: Int) -> Bool {
  every reading in @readings { (reading.depth <= level) == (reading.depth <= other) }
}

pub fn Profile.new<T>(take readings: List<Reading<T>>) -> Profile<T> {
  claim if succeeds { identical(result.readings, old readings) }

  for index in 1..readings.size {
    depth = readings[index].depth
    if depth < readings[index - 1].depth or (index >= 2 and depth == readings[index - 2].depth) {
      fail OutOfOrder { index }
    }
  }

  Profile { readings }
}

// The readings on either side of some level.
pub data Span<T> { above: Reading<T>, below: Reading<T> }

// Returns none above the first reading and below the last.
pub fn Profile.span_at<T: Copy>(self, level: Int) -> Span<T>? {
  claim (result is not none) == @covers(level)
  claim if result is some(span) { span.above.depth <= level < span.below.depth }
  claim if result is some(span) {
    any i in 1..@readings.size {
      identical(span.above, @readings[i - 1]) and identical(span.below, @readings[i])
    }
  }

  next = @first_below(level)
  Span { above: try @readings.get(next - 1), below: try @readings.get(next) }
}

// Returns the levels that are between the same readings as this one.
pub fn Profile.band_at<T>(self, level: Int) -> Band {
  claim if underground.has(level) { result.has(level) }
  claim every other in result.top..result.bottom { @is_even_between(level, other) }

  next = @first_below(level)
  Band {
    top: @readings.get(next - 1)?.depth else underground.top,
    bottom: @readings.get(next)?.depth else underground.bottom,
  }
}

fn Profile.first_below<T>(self, level: Int) -> Int {
  @readings.partition_point(reading => reading.depth <= level)
}

fn Span.thickness<T>(self) -> F64 { F64(@below.depth - @above.depth) }

// Returns the value at a vertical depth, given its values at the span's two ends.
fn Span.blend<T>(self, above: F64, below: F64, vertical: F64) -> F64 {
  above + (below - above) * (vertical - F64(@above.depth)) / @thickness()
}

pub fn pressure_at(span: Span<F64>, vertical: F64) -> F64 {
  span.blend(span.above.value, span.below.value, vertical)
}

pub fn stress_at(span: Span<GroundStress>, vertical: F64) -> GroundStress {
  (above, below) = (span.above.value, span.below.value)
  start = if above.has_direction() { above.azimuth } else { below.azimuth }
  GroundStress {
    vertical: span.blend(above.vertical, below.vertical, vertical),
    max_horizontal: span.blend(above.max_horizontal, below.max_horizontal, vertical),
    min_horizontal: span.blend(above.min_horizontal, below.min_horizontal, vertical),
    azimuth: span.blend(start, start + twist(span), vertical),
  }
}

// Returns how fast the horizontal stresses turn, in radians for each centimetre.
pub fn twist_rate(span: Span<GroundStress>) -> F64 {
  twist(span).abs().to_radians() / span.thickness()
}

// Neither way round is the shorter. The tolerance is for azimuths that a float can't hold exactly.
pub fn is_quarter_turn(span: Span<GroundStress>) -> Bool {
  span.above.depth < span.below.depth and twist(span).abs().is_near(90.0, 1e-9)
}

// A stress is the same after half a turn, so from 170 degrees to 10 is a turn of 20.
fn twist(span: Span<GroundStress>) -> F64 {
  (above, below) = (span.above.value, span.below.value)
  if not (above.has_direction() and below.has_direction()) { return 0.0 }
  (below.azimuth - above.azimuth + 90.0).floor_mod(180.0) - 90.0
}
