// Lemmas for the claims about rounding.
part of number

// A rounded quotient settles `is_nearest`, whether or not it fits.
proof fn fitting_is_nearest(quotient: Int, top: Int, bottom: Int, answer: Number?) {
  require bottom > 0
  require -bottom
    < 2 * (if top < 0 { top - quotient * bottom } else { quotient * bottom - top })
    <= bottom
  require if answer is some(found) { found.units == quotient } else { not fits(quotient) }
  claim is_nearest(answer, top, bottom) and is_nearest(answer, -top, -bottom)
}

spec fn is_count_of_steps(steps: Int, size: Int, step: Int, rounding: Round) -> Bool {
  match rounding {
    :down => -step < steps * step - size <= 0
    :up => 0 <= steps * step - size < step
    else => -step < 2 * (steps * step - size) <= step
  }
}

// The count of steps that `round` finds gives the rounded number, though its step stops at 10^32.
proof fn steps_are_rounded(number: Number, digits: Int, step: i128, steps: i128, rounding: Round) {
  require digits < 18, step == Int(10).power(18 - max(digits, -14))
  require if number.units < 0 {
    is_count_of_steps(-steps, -number.units, step, rounding)
  } else {
    is_count_of_steps(steps, number.units, step, rounding)
  }

  claim every answer: Number? {
    if (if answer is some(found) { found.units == steps * step } else { not fits(steps * step) }) {
      is_rounded(answer, number, digits, rounding)
    }
  }

  spec size = max(number.units, -number.units)
  size_is_rounded(size, step, if number.units < 0 { -steps } else { steps }, rounding)
  if digits < -14 { power_grows_with_exponent(10, 32, 18 - digits) }
}

proof fn size_is_rounded(size: Int, step: Int, steps: Int, rounding: Round) {
  require size >= 0, step >= 1
  require is_count_of_steps(steps, size, step, rounding)
  claim rounded_size(size, step, rounding) == steps * step
}
