// Lengths are whole millimeters everywhere, so that sums are exact. They're only turned into meters
// to be shown.

pub type Meters = Decimal(2)
type ExactMeters = Decimal(3)
type ExactSquareMeters = Decimal(6)

// The distance between the two poles.
pub type Spacing = Meters where 0.25 <= it <= 20, "Enter a step length from 0.25 to 20 meters."

// How many millimeters the two readings of a step may disagree by.
pub type Tolerance = Int where 1 <= it <= 500, "Enter a whole number from 1 to 500."

// How far from the marker a number of steps ends, in millimeters.
pub fn distance(spacing: Spacing, step_count: Int) -> Int { spacing.units * 10 * step_count }

// Writes a length in meters with no needless zeros, as in "12.5".
pub fn in_meters(millimeters: Int) -> Text {
  var text = "{ExactMeters.units(millimeters)}"
  while text.ends_with("0") { text.truncate(text.size - 1) }
  if text.ends_with(".") { text.truncate(text.size - 1) }
  text.replace("-", "−")
}

expect [0, 250, 12_500, 100_000, -1_001].map(in_meters) == ["0", "0.25", "12.5", "100", "−1.001"]

// Writes an area in square millimeters as square meters, to the nearest hundredth. It has no sign.
pub fn in_square_meters(area: Int) -> Text { "{Meters.units((area.abs() + 5_000) / 10_000)}" }

expect [4_999, 5_000, -1_234_567].map(in_square_meters) == ["0.00", "0.01", "1.23"]

// The same with nothing rounded, and with a minus that a spreadsheet can read.
pub fn in_exact_square_meters(area: Int) -> Text { "{ExactSquareMeters.units(area)}" }

expect [0, 3_825, -14_580_000].map(in_exact_square_meters) == ["0.000000", "0.003825", "-14.580000"]

// Puts a plus or a minus before the size of anything but 0.
pub fn signed(number: Int, size: Str) -> Text {
  if number > 0 { "+{size}" } else if number < 0 { "−{size}" } else { size }
}

// Writes a rise, a fall or a height, as in "−1,250".
pub fn signed_millimeters(millimeters: Int) -> Text {
  signed(millimeters, millimeters.abs().with_commas())
}

expect [0, 7, -1_250].map(signed_millimeters) == ["0", "+7", "−1,250"]
