// Fixed-point numbers. An operation returns none if its answer doesn't fit.
import big
import decimal
import ./bounds
import ./numeral
import ./real

part proofs/number

pub const places = 18
const units_in_one = 1_000_000_000_000_000_000

// A number's size is below this.
const size_limit = 10_000_000_000_000
const max_units = i128(size_limit) * units_in_one - 1

pub type Units = i128 where -max_units <= it <= max_units

// `units` counts the last decimal place. A built-in Decimal has too few digits.
pub data Number { units: Units }

pub Number is Ordered

// How many decimal places a figure is printed to.
pub type Places = Int where 0 <= it <= places

pub const zero = Number { units: 0 }
pub const one = Number { units: units_in_one }

// This allows for a century of daily compounding.
const max_exponent = 36_600

// Reads an unsigned number such as 12, .5, 1E-5 or 3.5%. It's never rounded.
pub fn parse(text: Str) -> Number? {
  claim every units: Int {
    if text.strip_suffix("%") is some(percentage) {
      (result is some(found) and 100 * found.units == units)
        == (fits(units) and numeral.stands_for(percentage, units) and units % 100 == 0)
    } else {
      (result is some(found) and found.units == units)
        == (fits(units) and numeral.stands_for(text, units))
    }
  }

  percentage = text.strip_suffix("%") else return Number { units: try numeral.read(text) }
  units = try numeral.read(percentage)
  if units % 100 == 0 { Number { units: units / 100 } } else { none }
}

pub fn show(number: Number, kept: Places = places) -> Text {
  decimal.text(shortened(number, kept), kept).without_trailing_zeros()
}

// The answer counts the last place that's kept. It isn't a Number, since it may reach the limit.
fn shortened(number: Number, kept: Places) -> i128 {
  // It's the full figure, rounded once.
  claim result * place_value(kept)
    == if number.units < 0 {
      -rounded_size(-number.units, place_value(kept), :half_up)
    } else {
      rounded_size(number.units, place_value(kept), :half_up)
    }

  // It's never out by more than half of its last place, as a rounding of a rounding can be.
  claim -place_value(kept) <= 2 * (result * place_value(kept) - number.units) <= place_value(kept)
  claim if kept == 18 { result == number.units }
  claim never panics

  if kept == places { return number.units }
  number.units.div_round(Int(10).pow(places - kept), :half_up) else panic("a step is at least 10")
}

// The units in a figure's last place.
spec fn place_value(kept: Places) -> Int { Int(10).power(18 - kept) }

// Drops any fraction.
pub fn whole_part(number: Number) -> Int {
  claim result == number.units / unit()

  Int(number.units / units_in_one)
}

pub fn to_whole(number: Number) -> Int? {
  claim if result is some(whole) {
    whole * unit() == number.units
  } else {
    number.units % unit() != 0
  }

  if number.units % units_in_one == 0 { whole_part(number) } else { none }
}

// The claims state the places and the limit for themselves, so that a wrong constant can't meet
// them.
pub spec fn unit() -> Int { 1_000_000_000_000_000_000 }

spec fn limit() -> Int { 10_000_000_000_000 * unit() }

pub spec fn fits(units: Int) -> Bool { -limit() < units < limit() }

// Whether `answer` is the number of units nearest to `above / below`, where a half goes away from
// zero. It's none only if that number doesn't fit, or if `below` is 0.
pub spec fn is_nearest(answer: Number?, above: Int, below: Int) -> Bool {
  opaque
  (top, bottom) = if below < 0 { (-above, -below) } else { (above, below) }
  found = answer
    else return bottom == 0
      or 2 * top >= (2 * limit() - 1) * bottom
      or 2 * top <= (1 - 2 * limit()) * bottom

  outward_error = if top < 0 { top - found.units * bottom } else { found.units * bottom - top }
  -bottom < 2 * outward_error <= bottom
}

pub fn add(a: Number, b: Number) -> Number? {
  claim if result is some(sum) {
    sum.units == a.units + b.units
  } else {
    not fits(a.units + b.units)
  }

  from_units(a.units + b.units)
}

pub fn subtract(a: Number, b: Number) -> Number? {
  claim if result is some(rest) {
    rest.units == a.units - b.units
  } else {
    not fits(a.units - b.units)
  }

  from_units(a.units - b.units)
}

pub fn negate(number: Number) -> Number { Number { units: -number.units } }

pub fn multiply(a: Number, b: Number) -> Number? {
  // The answer is within half a unit of the true product. The next claim implies that, but only if
  // `is_nearest` is right. Most claims here rest on that definition, so this one does without it.
  claim if result is some(product) {
    -unit() <= 2 * (product.units * unit() - a.units * b.units) <= unit()
  } else {
    not ((1 - limit()) * unit() <= a.units * b.units <= (limit() - 1) * unit())
  }

  claim is_nearest(result, a.units * b.units, unit())

  nearest_big(wide(a).mul(wide(b)), wide(one))
}

pub fn divide(a: Number, b: Number) -> Number? {
  claim is_nearest(result, a.units * unit(), b.units)

  nearest_big(wide(a).mul(wide(one)), wide(b))
}

pub spec fn total_units(numbers: [Number]) -> Int { numbers.sum(number => number.units) }

// The exact total, divided by `count`. Only the answer has to fit.
pub fn total_over(numbers: [Number], count: Int) -> Number? {
  claim is_nearest(result, total_units(numbers), count)

  // Ranges may overlap, so the total can outgrow even an i128.
  var total = big.Integer.from_int(0)
  for number in numbers { total = total.add(wide(number)) }

  nearest_big(total, big.Integer.from_int(count))
}

fn wide(number: Number) -> big.Integer { big.Integer.from_i128(number.units) }

fn from_units(units: i128) -> Number? { Number { units: try Units.of(units) } }

// `base` counts units.
pub spec fn is_power(answer: Number?, base: Int, exponent: Int) -> Bool {
  if 0 <= exponent <= 36_600 {
    is_nearest(answer, big.power(base, exponent) * unit(), big.power(unit(), exponent))
  } else if -36_600 <= exponent < 0 {
    is_nearest(answer, big.power(unit(), -exponent) * unit(), big.power(base, -exponent))
  } else {
    answer is none
  }
}

// The exact power, rounded once.
pub fn power(base: Number, exponent: Int) -> Number? {
  claim is_power(result, base.units, exponent)

  if not (-max_exponent <= exponent <= max_exponent) { return none }
  proof power_of_size(base.units, exponent.abs())
  if base == zero and exponent < 0 { return none }

  size = base.units.abs()
  (above, below) = if exponent >= 0 { (size, one.units) } else { (one.units, size) }
  found =
    try ratio_power(big.Integer.from_i128(above), big.Integer.from_i128(below), exponent.abs())
  if base < zero and exponent % 2 != 0 { negate(found) } else { found }
}

// An exact power can have 600,000 digits. Close bounds nearly always round alike, and then it isn't
// needed.
fn ratio_power(above: big.Integer, below: big.Integer, count: Size) -> Number? {
  proved require above.value() >= 0, below.value() > 0
  claim is_nearest(
    result,
    big.power(above.value(), count) * unit(),
    big.power(below.value(), count),
  )

  scale = big.Integer.from_int(1).shl(256)
  close = try bounds.of_power(above, below, count, scale, size_limit)
  answer = nearest_big(close.low.mul_int(units_in_one), scale)
  if answer == nearest_big(close.high.mul_int(units_in_one), scale) {
    spec top = big.power(above.value(), count)
    proof nearest_between(answer, close, scale.value(), top, big.power(below.value(), count))
    return answer
  }

  nearest_big(above.pow(count).mul_int(units_in_one), below.pow(count))
}

// The true power, rounded once. One that's within 1E-30 of a half may be rounded either way.
pub fn fractional_power(base: Number, exponent: Number) -> Number? {
  claim has_fractional_edges(result, base.units, exponent.units)

  if base < zero or exponent.units.abs() > i128(max_exponent) * units_in_one { return none }
  if base == zero {
    return if exponent > zero { zero } else { none }
  }

  found = real.power(base.units, exponent.units, units_in_one)
  nearest_big(found.mul_int(units_in_one), real.one)
}

// The fractional powers that need no working out. The others are only tested.
pub spec fn has_fractional_edges(answer: Number?, base: Int, exponent: Int) -> Bool {
  if base < 0 or max(exponent, -exponent) > 36_600 * unit() or (base == 0 and exponent <= 0) {
    answer is none
  } else {
    base > 0 or (answer is some(found) and found.units == 0)
  }
}

fn nearest_big(above: big.Integer, below: big.Integer) -> Number? {
  claim is_nearest(result, above.value(), below.value())

  units = try above.div_rounded(below, :half_up)
  from_units(try units.to_i128())
}

// A size rounded to a multiple of `step`, as ROUNDDOWN, ROUNDUP and ROUND do it.
spec fn rounded_size(size: Int, step: Int, rounding: Round) -> Int {
  if step <= 0 { return size }

  rest = size % step
  goes_up = match rounding {
    :down => false
    :up => rest > 0
    else => 2 * rest >= step
  }

  if goes_up { size - rest + step } else { size - rest }
}

// Whether `answer` is `exact` units rounded to `digits` places. It's none only if that doesn't fit.
pub spec fn is_rounded(answer: Number?, exact: Int, digits: Int, rounding: Round) -> Bool {
  opaque
  step = Int(10).power(18 - digits)  // This is 1 for eighteen places or more.
  units = if exact < 0 {
    -rounded_size(-exact, step, rounding)
  } else {
    rounded_size(exact, step, rounding)
  }

  if answer is some(found) { found.units == units } else { not fits(units) }
}

// A negative count of digits rounds to tens, hundreds and so on.
pub fn round(number: Number, digits: Int, rounding: Round) -> Number? {
  claim if rounding is :half_up | :down | :up { is_rounded(result, number.units, digits, rounding) }

  // Rounding to pennies leaves whole pennies, and never gains or loses as much as one.
  claim if digits == 2 and result is some(rounded) {
    penny = unit() / 100
    rounded.units % penny == 0 and -penny < rounded.units - number.units < penny
  }

  if digits >= places { return number }

  // Every number is less than half of 10^32 units, so all coarser steps give the same answer.
  var step: i128 = 1
  for done in max(digits, places - 32)..places {
    invariant step == Int(10).power(done - max(digits, places - 32))

    step *= 10
  }

  steps = number.units.div_round(step, rounding) else panic("a step is at least 10")
  prove if rounding is :half_up | :down | :up {
    is_rounded(from_units(steps * step), number.units, digits, rounding)
  } by {
    steps_are_rounded(number, digits, step, steps, rounding)
  }

  from_units(steps * step)
}
