// Reads a numeral such as 12, .5 or 1E-5 exactly. std's readers stop at 64 bits.
import ./number { Units }

part proofs/numeral

// Whether `text` is a numeral for exactly `units` of the eighteenth decimal place.
pub spec fn stands_for(text: Str, units: Int) -> Bool {
  (mantissa, exponent_text) = if text.has('E') { text.cut('E') } else { text.cut('e') }
  exponent = written_exponent(exponent_text) else return false
  (whole, after_point) = mantissa.cut('.')
  fraction = after_point else ""
  digits = whole.bytes + fraction.bytes
  digits.size > 0
    and (every digit in digits { '0' <= digit <= '9' })
    and is_scaled(units, value_of_digits(digits, 10), 18 + exponent - fraction.size)
}

// It may have a sign, and has at most three digits.
spec fn written_exponent(text: Str?) -> Int? {
  signed = text else return 0
  if signed.size > 3 + Int(signed.starts_with("-") or signed.starts_with("+")) { return none }
  parsed_int(signed)
}

spec fn is_scaled(units: Int, value: Int, shift: Int) -> Bool {
  opaque
  if shift >= 0 { units == value * pow10(shift) } else { units * pow10(-shift) == value }
}

// Returns none if the numeral is too large, or has a digit beyond the last place.
pub fn read(text: Str) -> Units? {
  claim every units: Int {
    (result is some(found) and found == units) == (number.fits(units) and stands_for(text, units))
  }

  (mantissa, exponent_text) = if text.has('E') { text.cut('E') } else { text.cut('e') }
  exponent = try read_exponent(exponent_text)
  (whole, after_point) = mantissa.cut('.')
  fraction = after_point else ""
  digits = concat([whole, fraction])
  if digits.is_empty() or not digits.all(digit => digit.is_digit()) { return none }
  scaled(digits, number.places + exponent - fraction.size)
}

fn read_exponent(text: Str?) -> Int? {
  claim result == written_exponent(text)

  signed = text else return 0
  if signed.size > 3 + Int(signed.starts_with("-") or signed.starts_with("+")) { return none }
  signed.to_int()
}

fn scaled(digits: [u8], shift: Int) -> Units? {
  proved require every digit in digits { '0' <= digit <= '9' }
  claim every units: Int {
    (result is some(found) and found == units)
      == (number.fits(units) and is_scaled(units, value_of_digits(digits, 10), shift))
  }

  kept = (digits.size + shift).clamp(0, digits.size)
  if not digits[kept..].all(digit => digit == '0') {
    proof fraction_is_left(digits, kept, shift)
    return none
  }

  proof zeros_are_dropped(digits, kept, shift)
  var units: Units = 0
  for at in 0..kept {
    invariant units == value_of_digits(digits[..at], 10)

    proof valued_on(digits[..kept], 10, at + 1)
    units = try Units.of(units * 10 + (digits[at] - '0'))
  }

  for done in 0..max(shift, 0) {
    invariant units == value_of_digits(digits[..kept], 10) * pow10(done)

    proof pow10_grows(done + 1, shift)
    units = try Units.of(units * 10)
  }

  units
}
