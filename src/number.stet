// Fixed-point numbers. An operation returns none if its answer doesn't fit.
import big

pub type Number = Decimal(6)

const places = 6
const units_in_one = 1_000_000

// A power is worked out exactly, so its cost grows with the exponent. This allows for a century
// of daily compounding.
const max_exponent = 36_600

// Reads an unsigned number such as 12, .5, 1E-5 or 3.5%. It's never rounded.
pub fn parse(text: Str) -> Number? {
  percentage = text.strip_suffix("%") else return Number.read(text)
  units = (try Number.read(percentage)).units
  if units % 100 == 0 { Number.units(units / 100) } else { none }
}

pub fn show(number: Number) -> Text { number.text().without_trailing_zeros() }

pub fn to_whole(number: Number) -> Int? {
  if number.units % units_in_one == 0 { number.units / units_in_one } else { none }
}

spec fn fits(units: Int) -> Bool { Int.min_value() <= units <= Int.max_value() }

pub fn add(a: Number, b: Number) -> Number? {
  claim if result is some(sum) {
    sum.units == a.units + b.units
  } else {
    not fits(a.units + b.units)
  }

  a.checked_add(b)
}

pub fn subtract(a: Number, b: Number) -> Number? {
  claim if result is some(rest) {
    rest.units == a.units - b.units
  } else {
    not fits(a.units - b.units)
  }

  a.checked_sub(b)
}

pub fn multiply(a: Number, b: Number) -> Number? {
  // The answer is within half a millionth of the true product.
  claim if result is some(product) {
    -500_000 <= product.units * 1_000_000 - a.units * b.units <= 500_000
  } else {
    not (-Int.max_value() * 1_000_000 <= a.units * b.units <= Int.max_value() * 1_000_000)
  }

  Number.units(try a.units.mul_div(b.units, units_in_one, :half_up))
}

pub fn divide(a: Number, b: Number) -> Number? { Number.from_ratio(a.units, b.units, :half_up) }

// The exact total, divided by `count`. Only the answer has to fit.
pub fn total_over(numbers: [Number], count: Int) -> Number? {
  total = numbers.sum(number => i128(number.units))
  Number.units(try Int.of(try total.div_round(count, :half_up)))
}

// The exact power, rounded once.
pub fn power(base: Number, exponent: Int) -> Number? {
  if not (-max_exponent <= exponent <= max_exponent) { return none }

  grown = big.Integer.from_int(base.units).pow(exponent.abs())
  scale = big.Integer.from_int(units_in_one).pow(exponent.abs())
  (above, below) = if exponent >= 0 { (grown, scale) } else { (scale, grown) }
  units = try above.mul_int(units_in_one).div_rounded(below, :half_up)
  Number.units(try units.to_int())
}

// A negative count of digits rounds to tens, hundreds and so on.
pub fn round(number: Number, digits: Int, rounding: Round) -> Number? {
  if digits >= places { return number }

  // Every number is less than half of 10^20 units, so all coarser steps give the same answer.
  var step: i128 = 1
  for _ in max(digits, places - 20)..places { step *= 10 }
  steps = i128(number.units).div_round(step, rounding) else panic("a step is at least 10")
  Number.units(try Int.of(steps * step))
}
