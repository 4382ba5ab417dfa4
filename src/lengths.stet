// Lengths are whole numbers of ticks, so that a match is exact and never just close. A job uses one
// unit throughout, such as centimeters or inches, and the program needn't know which.

// People write up to four places, which covers sixteenths of an inch. The fifth is there so that
// half a repeat and the middle of an edge are exact too.
type Written = Decimal(4)
type Exact = Decimal(5)

pub const ticks_per_unit = 100_000

// This is far beyond any roll, and keeps the total length of a job from overflowing.
pub const max_units = 1_000_000

pub type Length = Int where 0 <= it <= max_units * ticks_per_unit
pub type Extent = Int where 1 <= it <= max_units * ticks_per_unit

// Returns none for anything but a number from 0 to `max_units` with at most four places.
pub fn read(text: Str) -> Length? {
  claim if result is some(length) { length % 2 == 0 }

  written = try Written.read(text)
  Length.of(try written.units.checked_mul(10))
}

pub fn show(ticks: Int) -> Text { Exact.units(ticks).text().without_trailing_zeros() }

test "a length is read exactly, or not at all" {
  expect read("0") == 0
  expect read("54.0625") == 5_406_250
  expect read("1000000") == 100_000_000_000
  expect read(each("", "-1", "1,5", "12cm", "0.00001", "1000000.0001", "900000000000000")) is none
}

test "a length is shown exactly, with no trailing zeros" {
  expect show(0) == "0"
  expect show(10_000_000) == "100"
  expect show(3_125) == "0.03125"
}

test "any length that can be written is read and shown as that number" (ticks: Length) {
  length = ticks - ticks % 10
  written = "{length / 100_000}.{(length % 100_000 / 10).zero_pad(4)}"
  expect read(written) == length
  expect read(show(length)) == length
}
