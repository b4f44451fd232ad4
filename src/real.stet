// Logarithms and exponentials, in binary fixed point, for powers that have no exact value.
import big { Integer }

// An answer below ten trillion has to be right to 1E-30, which takes 143 bits. The exponent can
// magnify a logarithm's error by 16 bits, and the series lose fewer than 20.
const bits = 256

pub const one = Integer.from_int(1).shl(bits)

const log_of_two = log_of_ratio(Integer.from_int(2), Integer.from_int(1))

// `base / unit` to the power `exponent / unit`. The answer's size grows with the exponent.
pub fn power(base: i128, exponent: i128, unit: i128) -> Integer {
  require base > 0, unit > 0

  log_of_base = log(base).sub(log(unit))
  exp(quotient(log_of_base.mul(Integer.from_i128(exponent)), Integer.from_i128(unit)))
}

fn log(whole: i128) -> Integer {
  require whole > 0

  wide = Integer.from_i128(whole)
  doublings = wide.magnitude.bit_length() - 1
  log_of_ratio(wide, Integer.from_int(1).shl(doublings)).add(log_of_two.mul_int(doublings))
}

// For a ratio from 1 to 2. It's 2 * (z + z^3 / 3 + z^5 / 5 + ...), where z is at most a third.
fn log_of_ratio(above: Integer, below: Integer) -> Integer {
  z = quotient(above.sub(below).shl(bits), above.add(below))
  square = product(z, z)
  var total = Integer.from_int(0), term = z, odd = 1
  while not term.is_zero() {
    total = total.add(quotient(term, Integer.from_int(odd)))
    term = product(term, square)
    odd += 2
  }

  total.mul_int(2)
}

// Whole doublings are taken out first, which leaves 1 + r + r^2 / 2! + ... with r from 0 to 0.7.
fn exp(exponent: Integer) -> Integer {
  split = exponent.div_rem_floor(log_of_two) else panic("the logarithm of 2 isn't 0")
  doublings = split.quotient.to_int() else panic("the caller limits the exponent")
  var total = Integer.from_int(0), term = copy one, count = 0
  while not term.is_zero() {
    total = total.add(term)
    count += 1
    term = quotient(product(term, split.remainder), Integer.from_int(count))
  }

  if doublings >= 0 { total.shl(doublings) } else { total.shr(-doublings) }
}

fn product(a: Integer, b: Integer) -> Integer { a.mul(b).shr(bits) }

fn quotient(above: Integer, below: Integer) -> Integer {
  above.div_rounded(below, :down) else panic("every divisor here is positive")
}
