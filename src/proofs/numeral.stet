// Lemmas for reading a numeral.
part of numeral

// The digits after the first `kept` only add to the value if one of them isn't 0.
proof fn split_value(digits: [u8], kept: Int) {
  require 0 <= kept <= digits.size, every digit in digits { '0' <= digit <= '9' }
  decreases digits.size
  claim 0 <= rest_value(digits, kept) < pow10(digits.size - kept)
  claim (rest_value(digits, kept) == 0) == every at in kept..digits.size { digits[at] == '0' }

  if kept < digits.size {
    spec front = digits[..digits.size - 1]
    split_value(front, kept)
    prove front[..kept] == digits[..kept]
    prove rest_value(digits, kept)
      == 10 * rest_value(front, kept) + digit_of(digits[digits.size - 1])
  }
}

spec fn rest_value(digits: [u8], kept: Int) -> Int {
  value_of_digits(digits, 10) - value_of_digits(digits[..kept], 10) * pow10(digits.size - kept)
}

// A digit beyond the last place that isn't 0 leaves a fraction of a unit.
proof fn fraction_is_left(digits: [u8], kept: Int, shift: Int) {
  require kept == max(0, digits.size + min(shift, 0)), every digit in digits { '0' <= digit <= '9' }
  require not digits[kept..].all(digit => digit == '0')
  claim every units: Int { not is_scaled(units, value_of_digits(digits, 10), shift) }

  split_value(digits, kept)
  pow10_grows(digits.size - kept, -shift)
  spec whole = value_of_digits(digits[..kept], 10)
  prove whole * pow10(-shift) < value_of_digits(digits, 10) < (whole + 1) * pow10(-shift)
}

// Zeros beyond the last place can be dropped.
proof fn zeros_are_dropped(digits: [u8], kept: Int, shift: Int) {
  require kept == max(0, digits.size + min(shift, 0)), every digit in digits { '0' <= digit <= '9' }
  require digits[kept..].all(digit => digit == '0')
  claim every units: Int {
    is_scaled(units, value_of_digits(digits, 10), shift)
      == (units == value_of_digits(digits[..kept], 10) * pow10(max(shift, 0)))
  }

  split_value(digits, kept)
  prove rest_value(digits, kept) == 0
  prove value_of_digits(digits, 10) == value_of_digits(digits[..kept], 10) * pow10(-shift)
}
