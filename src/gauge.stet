// Turns centimeters into counts of stitches and rows, and back again, in exact arithmetic.

pub type Number = Decimal(3)

// These limits are far beyond any garment. They keep a slip of the finger from filling the memory,
// and catch a gauge that was counted over 10 cm.
pub const max_cm = 1000
pub const max_per_cm = 10

pub type Cm = Number where 0 <= it <= 1000
pub type PerCm = Number where 0 < it <= 10

pub data Gauge { stitches: PerCm, rows: PerCm }

pub fn number_text(number: Number) -> Text { number.text().without_trailing_zeros() }

// A count before it's rounded, in millionths of a stitch or a row.
pub type Ideal = Size
pub const millionths = 1_000_000

pub fn ideal(length: Cm, per_cm: PerCm) -> Ideal { length.units * per_cm.units }

// The counts `least`, `least + step`, `least + 2 * step` and so on.
pub data Counts { least: Size, step: Size } where step >= 1

pub fn Counts.has(self, count: Int) -> Bool { count >= @least and (count - @least) % @step == 0 }

// Whether each other count is further from the ideal, or is as far and smaller.
pub spec fn Counts.is_nearest(self, count: Int, target: Int) -> Bool {
  miss = (count * millionths - target).abs()
  @has(count) and every other: Int {
    if @has(other) {
      miss < (other * millionths - target).abs()
        or (miss == (other * millionths - target).abs() and other <= count)
    }
  }
}

// The count that's nearest to the ideal. A tie goes to the larger, since children grow.
pub fn Counts.nearest(self, target: Ideal) -> Size {
  claim @is_nearest(result, target)

  // So it's within half a step, unless even the least count is too many.
  claim -@step * millionths < 2 * (result * millionths - target)
  claim 2 * (result * millionths - target) <= @step * millionths or result == @least

  beyond = target - @least * millionths
  if beyond <= 0 { return @least }
  stride = @step * millionths
  @least + (beyond + stride / 2) / stride * @step
}

// Centimeters, to the nearest millimeter.
pub type Measured = Decimal(1)

// What `count` stitches or rows measure.
pub fn measure(count: Size, per_cm: PerCm) -> Measured {
  claim (result.units * per_cm.units - count * 10_000).abs() * 2 <= per_cm.units

  Measured.units((count * 20_000 + per_cm.units) / (2 * per_cm.units))
}

expect number_text(30) == "30" and number_text(1.5) == "1.5"
expect measure(67, 2.2) == 30.5

test "a width rounds to whole repeats and the motif's extra stitches" {
  six_plus_one = Counts { least: 7, step: 6 }
  expect six_plus_one.nearest(ideal(30, 2.2)) == 67
  expect six_plus_one.nearest(ideal(31.9, 2.2)) == 73
  expect six_plus_one.nearest(ideal(5, 2)) == 13
  expect six_plus_one.nearest(ideal(0, 2)) == 7
}
