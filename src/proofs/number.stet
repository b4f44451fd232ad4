// Lemmas for the claims about rounding.
part of number

// What lies between two bounds that round alike rounds that way too.
proof fn nearest_between(answer: Number?, close: bounds.Bounds, scale: Int, top: Int, bottom: Int) {
  require scale > 0, bounds.encloses(close, scale, top, bottom)
  require is_nearest(answer, close.low.value() * unit(), scale)
  require is_nearest(answer, close.high.value() * unit(), scale)
  claim is_nearest(answer, top * unit(), bottom)

  // Each bound is within half a unit of the answer, so whatever lies between them is too.
  spec units = if answer is some(found) { found.units } else { limit() }
  prove (2 * units - 1) * scale <= 2 * unit() * close.low.value()
  if answer is not none {
    prove 2 * unit() * close.high.value() < (2 * units + 1) * scale
  }
}

proof fn power_of_size(base: Int, count: Int) {
  require count >= 0
  claim if base < 0 {
    big.power(base, count)
      == if count % 2 == 0 { big.power(-base, count) } else { -big.power(-base, count) }
  }

  if count > 0 { power_of_size(base, count - 1) }
}

spec fn is_count_of_steps(steps: Int, size: Int, step: Int, rounding: Round) -> Bool {
  match rounding {
    :down => -step < steps * step - size <= 0
    :up => 0 <= steps * step - size < step
    else => -step < 2 * (steps * step - size) <= step
  }
}

// The count of steps that `round` finds gives the rounded number, though its step stops at 10^32.
proof fn steps_are_rounded(number: Number, digits: Int, step: i128, steps: i128, rounding: Round) {
  require digits < 18, step == Int(10).power(18 - max(digits, -14))
  require if number.units < 0 {
    is_count_of_steps(-steps, -number.units, step, rounding)
  } else {
    is_count_of_steps(steps, number.units, step, rounding)
  }

  claim every answer: Number? {
    if (if answer is some(found) { found.units == steps * step } else { not fits(steps * step) }) {
      is_rounded(answer, number.units, digits, rounding)
    }
  }

  spec size = max(number.units, -number.units)
  size_is_rounded(size, step, if number.units < 0 { -steps } else { steps }, rounding)
  if digits < -14 { power_grows_with_exponent(10, 32, 18 - digits) }
}

proof fn size_is_rounded(size: Int, step: Int, steps: Int, rounding: Round) {
  require size >= 0, step >= 1
  require is_count_of_steps(steps, size, step, rounding)
  claim rounded_size(size, step, rounding) == steps * step
}
