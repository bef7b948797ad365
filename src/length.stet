// Lengths are whole micrometres, so that the two sides of a joint agree exactly. People read and
// write them as millimetres.

pub const mm = 1000

// A length that someone asked for.
pub type Length = Int where 0 <= it <= 10_000 * mm
pub type Thickness = Length where it >= mm / 10

type Millimetres = Decimal(3)

// Reads millimetres, such as "2.85". Returns none for more than three decimals.
pub fn read(text: Str) -> Length? {
  millimetres = try Millimetres.read(text)
  Length.of(millimetres.units)
}

// Writes a length as millimetres, without the unit.
pub fn show(micrometres: Int) -> Text {
  Millimetres.units(micrometres).text().without_trailing_zeros()
}

expect read("2.85") == 2850
expect read("10000") == 10_000_000
expect read(each("", "3mm", "-1", "0.0005", "10000.001", "99999999999999999999")) is none
expect show(120_000) == "120"
expect show(0) == "0"
expect show(-75) == "-0.075"

test "a length reads back as it was written" (length: Length) {
  expect read(show(length)) == length
}
