const largest = Number.units(Int.max_value())

test "numbers are read exactly, or not at all" {
  expect parse(each("0.035", ".035", "3.5%", "35E-3", "0.035000000")) == 0.035
  expect parse(each("0.0000001", "0.00001%", "9223372036855", "1.2.3", "%")) is none
}

test "what's shown reads back" (number: Number) { expect Number.read(show(number)) == number }

expect show(1200) == "1200" and show(0) == "0" and show(-0.5) == "-0.5"

test "halves round away from zero" {
  expect multiply(0.000001, 0.5) == 0.000001
  expect multiply(-0.000001, 0.5) == -0.000001
  expect divide(2, 3) == 0.666667
  expect divide(0.000001, -2) == -0.000001
  expect round(-2.345, 2, :half_up) == -2.35
  expect round(1250, -2, :half_up) == 1300
}

test "a power is rounded only once" {
  expect power(1.05, 40) == 7.039989
  expect power(1.05, -40) == 0.142046
  expect power(-2, -3) == -0.125
  expect power(7, 0) == 1
}

test "an answer that doesn't fit is none" {
  expect add(largest, 0.000001) is none
  expect multiply(largest, 2) is none
  expect divide(largest, 0.5) is none
  expect power(10, 13) is none
  expect power(1, 36_601) is none
  expect round(largest, 0, :up) is none
  expect round(1, -1000, :up) is none
  expect round(largest, -1000, :half_up) == 0
}

// A numeral is written from a number's digits, with the point anywhere among them.
type Shift = Int where 0 <= it <= 25

test "every spelling of a number reads as that number, and an extra digit is refused" (
  units: Int,
  shift: Shift,
) {
  if units < 0 { return }

  padded = units.zero_pad(26)
  numeral = "{padded[..26 - shift]}.{padded[26 - shift..]}"
  expect parse("{numeral}{each("", "000")}E{shift - 6}") == Number.units(units)
  expect parse("{numeral}1E{shift - 6}") is none
  if units <= Int.max_value() / 100 {
    expect parse("{numeral}E{shift - 4}%") == Number.units(units)
    expect parse("{numeral}1E{shift - 4}%") is none
  }
}
