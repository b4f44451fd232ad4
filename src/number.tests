const largest = Number { units: max_units }
const smallest = Number { units: 1 }

fn n(text: Str) -> Number {
  size = parse(text.trim_prefix("-")) else panic("{text} isn't a number")
  if text.starts_with("-") { negate(size) } else { size }
}

test "numbers are read exactly, or not at all" {
  expect parse(each("0.035", ".035", "3.5%", "35E-3", "35.e-003", "0.035{"0".repeat(99)}"))
    == Number { units: 35_000_000_000_000_000 }
  expect parse(each("0", "0.", "0E999", "0E-999", "0".repeat(99))) == zero
  expect parse(each("1E-19", "1E-17%", "10000000000000", "1E13%", "1E999", "1E-999")) is none
  expect parse(each("1.2.3", "%", ".", "E1", "1E", "1E+", "1E0001", "1e1E1")) is none
}

test "what's shown reads back" (number: Number) { expect n(show(number)) == number }

expect show(n("1200")) == "1200" and show(zero) == "0" and show(n("-0.5")) == "-0.5"

test "a shortened figure is rounded once, even up to the limit" {
  expect show(n("2.444444444444444445"), 17) == "2.44444444444444445"
  expect show(n("2.444444444444444445"), 0) == "2"
  expect show(n("0.499999999999999999"), 0) == "0"
  expect show(negate(smallest), each(0..18)) == "0"
  expect show(largest, each(0..18)) == "10000000000000"
  expect show(negate(largest), each(0..18)) == "-10000000000000"
}

test "halves round away from zero" {
  expect multiply(smallest, n("0.5")) == smallest
  expect multiply(negate(smallest), n("0.5")) == negate(smallest)
  expect divide(n("2"), n("3")) == n("0.666666666666666667")
  expect divide(smallest, n("-2")) == negate(smallest)
  expect round(n("-2.345"), 2, :half_up) == n("-2.35")
  expect round(n("1250"), -2, :half_up) == n("1300")
}

test "a power is rounded only once" {
  expect power(n("1.05"), 40) == n("7.039988712124646245")
  expect power(n("1.05"), -40) == n("0.14204568230027789")
  expect power(n("-2"), -3) == n("-0.125")
  expect power(each(n("7"), zero), 0) == one
  expect power(n("1.000817"), 36_600) == n("9573228304059.133028794079487706")
}

test "a power that's exactly halfway rounds away from zero" {
  expect power(n("0.5"), 19) == n("0.000001907348632813")

  // Its bounds fall on either side of the half.
  expect power(n("2621440"), -1) == n("0.000000381469726563")
  expect power(n("-2621440"), -1) == n("-0.000000381469726563")
}

test "an answer that doesn't fit is none" {
  expect add(largest, smallest) is none
  expect multiply(largest, each(n("2"), largest)) is none
  expect divide(largest, each(n("0.5"), smallest)) is none
  expect power(n("10"), 13) is none
  expect power(one, 36_601) is none
  expect round(largest, 0, :up) is none
  expect round(one, -1000, :up) is none
  expect round(largest, -1000, :half_up) == zero
}

// A numeral is written from a number's digits, with the point anywhere among them.
type Shift = Int where 0 <= it <= 37

test "every spelling of a number reads as that number, and an extra digit is refused" (
  units: Units,
  shift: Shift,
) {
  if units < 0 { return }

  padded = units.text().pad_start(38, '0')
  written = "{padded[..38 - shift]}.{padded[38 - shift..]}"
  expect parse("{written}{each("", "000")}E{shift - 18}") == Number { units }
  expect parse("{written}1E{shift - 18}") is none
  if units <= max_units / 100 {
    expect parse("{written}E{shift - 16}%") == Number { units }
    expect parse("{written}1E{shift - 16}%") is none
  }
}
