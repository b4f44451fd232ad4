// Fixed-point numbers. An operation returns none if its answer doesn't fit.
import big

part proofs/number

pub type Number = Decimal(6)

const places = 6
const units_in_one = 1_000_000

// A power is worked out exactly, so its cost grows with the exponent. This allows for a century
// of daily compounding.
const max_exponent = 36_600

// Reads an unsigned number such as 12, .5, 1E-5 or 3.5%. It's never rounded.
pub fn parse(text: Str) -> Number? {
  // `Number.read` is proved to give a numeral's exact value, or none.
  claim if text.strip_suffix("%") is some(numeral) {
    every number: Number {
      (result == number)
        == (Number.read(numeral) is some(read_as) and read_as.units == 100 * number.units)
    }
  } else {
    result == Number.read(text)
  }

  percentage = text.strip_suffix("%") else return Number.read(text)
  units = (try Number.read(percentage)).units
  if units % 100 == 0 { Number.units(units / 100) } else { none }
}

pub fn show(number: Number) -> Text { number.text().without_trailing_zeros() }

pub fn to_whole(number: Number) -> Int? {
  claim if result is some(whole) {
    whole * 1_000_000 == number.units
  } else {
    number.units % 1_000_000 != 0
  }

  if number.units % units_in_one == 0 { number.units / units_in_one } else { none }
}

spec fn fits(units: Int) -> Bool { Int.min_value() <= units <= Int.max_value() }

// Whether `answer` is the number of units nearest to `above / below`, where a half goes away from
// zero. It's none only if that number doesn't fit, or if `below` is 0.
pub spec fn is_nearest(answer: Number?, above: Int, below: Int) -> Bool {
  opaque
  (top, bottom) = if below < 0 { (-above, -below) } else { (above, below) }
  found = answer
    else return bottom == 0
      or 2 * top >= (2 * Int.max_value() + 1) * bottom
      or 2 * top <= (2 * Int.min_value() - 1) * bottom

  outward_error = if top < 0 { top - found.units * bottom } else { found.units * bottom - top }
  -bottom < 2 * outward_error <= bottom
}

pub fn add(a: Number, b: Number) -> Number? {
  claim if result is some(sum) {
    sum.units == a.units + b.units
  } else {
    not fits(a.units + b.units)
  }

  a.checked_add(b)
}

pub fn subtract(a: Number, b: Number) -> Number? {
  claim if result is some(rest) {
    rest.units == a.units - b.units
  } else {
    not fits(a.units - b.units)
  }

  a.checked_sub(b)
}

pub fn multiply(a: Number, b: Number) -> Number? {
  // The answer is within half a millionth of the true product.
  claim if result is some(product) {
    -500_000 <= product.units * 1_000_000 - a.units * b.units <= 500_000
  } else {
    not (-Int.max_value() * 1_000_000 <= a.units * b.units <= Int.max_value() * 1_000_000)
  }

  claim is_nearest(result, a.units * b.units, 1_000_000)

  Number.units(try a.units.mul_div(b.units, units_in_one, :half_up))
}

pub fn divide(a: Number, b: Number) -> Number? {
  claim is_nearest(result, a.units * 1_000_000, b.units)

  nearest(i128(a.units) * units_in_one, b.units)
}

// The exact total, divided by `count`. Only the answer has to fit.
pub fn total_over(numbers: [Number], count: Int) -> Number? {
  claim is_nearest(result, numbers.sum(number => number.units), count)

  nearest(numbers.sum(number => i128(number.units)), count)
}

fn nearest(above: i128, below: Int) -> Number? {
  claim is_nearest(result, above, below)

  (top, bottom) = if below < 0 { (-above, -i128(below)) } else { (above, i128(below)) }
  units = try top.div_round(bottom, :half_up)
  proof fitting_is_nearest(units, top, bottom, from_units(units))
  from_units(units)
}

fn from_units(units: i128) -> Number? { Number.units(try Int.of(units)) }

// `base` counts millionths.
pub spec fn is_power(answer: Number?, base: Int, exponent: Int) -> Bool {
  if 0 <= exponent <= 36_600 {
    is_nearest(answer, big.power(base, exponent) * 1_000_000, big.power(1_000_000, exponent))
  } else if -36_600 <= exponent < 0 {
    is_nearest(answer, big.power(1_000_000, -exponent) * 1_000_000, big.power(base, -exponent))
  } else {
    answer is none
  }
}

// The exact power, rounded once.
pub fn power(base: Number, exponent: Int) -> Number? {
  claim is_power(result, base.units, exponent)

  if not (-max_exponent <= exponent <= max_exponent) { return none }

  grown = big.Integer.from_int(base.units).pow(exponent.abs())
  scale = big.Integer.from_int(units_in_one).pow(exponent.abs())
  if exponent >= 0 {
    nearest_big(grown.mul_int(units_in_one), scale)
  } else {
    nearest_big(scale.mul_int(units_in_one), grown)
  }
}

fn nearest_big(above: big.Integer, below: big.Integer) -> Number? {
  claim is_nearest(result, above.value(), below.value())

  units = try above.div_rounded(below, :half_up)
  Number.units(try units.to_int())
}

// A size rounded to a multiple of `step`, as ROUNDDOWN, ROUNDUP and ROUND do it.
spec fn rounded_size(size: Int, step: Int, rounding: Round) -> Int {
  if step <= 0 { return size }

  rest = size % step
  goes_up = match rounding {
    :down => false
    :up => rest > 0
    else => 2 * rest >= step
  }

  if goes_up { size - rest + step } else { size - rest }
}

// Whether `answer` is `number` rounded to `digits` places. It's none only if that doesn't fit.
pub spec fn is_rounded(answer: Number?, number: Number, digits: Int, rounding: Round) -> Bool {
  step = Int(10).power(6 - digits)  // This is 1 for six places or more.
  units = if number.units < 0 {
    -rounded_size(-number.units, step, rounding)
  } else {
    rounded_size(number.units, step, rounding)
  }

  if answer is some(found) { found.units == units } else { not fits(units) }
}

// A negative count of digits rounds to tens, hundreds and so on.
pub fn round(number: Number, digits: Int, rounding: Round) -> Number? {
  claim if rounding is :half_up | :down | :up { is_rounded(result, number, digits, rounding) }

  // Rounding to pennies leaves whole pennies, and never gains or loses as much as one.
  claim if digits == 2 and result is some(rounded) {
    rounded.units % 10_000 == 0 and -10_000 < rounded.units - number.units < 10_000
  }

  if digits >= places { return number }

  // Every number is less than half of 10^20 units, so all coarser steps give the same answer.
  var step: i128 = 1
  for done in max(digits, places - 20)..places {
    invariant step == Int(10).power(done - max(digits, places - 20))

    step *= 10
  }

  steps = i128(number.units).div_round(step, rounding) else panic("a step is at least 10")
  prove if rounding is :half_up | :down | :up {
    is_rounded(from_units(steps * step), number, digits, rounding)
  } by {
    steps_are_rounded(number, digits, step, steps, rounding)
  }

  from_units(steps * step)
}
