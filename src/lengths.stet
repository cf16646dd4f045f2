// Lengths are whole micrometers inside the program, and millimeters wherever people see them.

pub type Millimeters = Decimal(3)

// A meter each way is far more than any cross-section needs, and lets a gap fit a 32-bit lane.
pub const max_coordinate = 1_000_000
pub type Coordinate = Int where -max_coordinate <= it <= max_coordinate

// Reads millimeters, rounded to the nearest micrometer.
pub fn parse_coordinate(text: Str) -> Coordinate? {
  // Going through a float is much slower, and is only needed for more than three places.
  length = try (Millimeters.read(text) else Millimeters.from_float(try text.to_float(), :half_even))
  Coordinate.of(length.units)
}

// Writes micrometers as millimeters, with at least one place.
pub fn in_millimeters(micrometers: Int) -> Text {
  text = Millimeters.units(micrometers).text().without_trailing_zeros()
  if text.contains(".") { text } else { "{text}.0" }
}

expect parse_coordinate("-12.5") == -12_500
expect parse_coordinate("0.00151") == 2
expect parse_coordinate("1e3") == 1_000_000
expect parse_coordinate("1000.001") is none
expect parse_coordinate("inf") is none
expect in_millimeters(-500) == "-0.5"
expect in_millimeters(40_000) == "40.0"

test "a printed length reads back" (length: Coordinate) {
  expect parse_coordinate(in_millimeters(length)) == length
}
