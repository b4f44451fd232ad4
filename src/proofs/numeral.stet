// Lemmas for reading a numeral.
part of numeral

// A digit beyond the last place that isn't 0 leaves a fraction of a unit.
proof fn fraction_is_left(digits: [u8], kept: Int, shift: Int) {
  require kept == max(0, digits.size + min(shift, 0)), every digit in digits { '0' <= digit <= '9' }
  require not digits[kept..].all(digit => digit == '0')
  claim every units: Int { not is_scaled(units, value_of_digits(digits, 10), shift) }

  pow10_grows(digits.size - kept, -shift)
}

// Zeros beyond the last place can be dropped.
proof fn zeros_are_dropped(digits: [u8], kept: Int, shift: Int) {
  require kept == max(0, digits.size + min(shift, 0)), every digit in digits { '0' <= digit <= '9' }
  require digits[kept..].all(digit => digit == '0')
  claim every units: Int {
    is_scaled(units, value_of_digits(digits, 10), shift)
      == (units == value_of_digits(digits[..kept], 10) * pow10(max(shift, 0)))
  }
}
