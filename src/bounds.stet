// Closes in on a whole power from both sides, without working out all of its digits.
import big { Integer }

// A number lies between `low / scale` and `high / scale`.
pub data Bounds { low: Integer, high: Integer }

// Bounds on `(above / below) ^ count`. It stops, with none, once it knows that to reach `limit`.
pub fn of_power(
  above: Integer,
  below: Integer,
  count: Size,
  scale: Integer,
  limit: Int,
) -> Bounds? {
  if count == 0 { return exactly(scale) }

  half = try of_power(above, below, count / 2, scale, limit)
  square = half.times(half, scale)
  found = if count % 2 == 0 { square } else { square.times(exactly(above), below) }

  if found.low.compare(scale.mul_int(limit)) >= 0 { none } else { found }
}

fn exactly(scaled: Integer) -> Bounds { Bounds { low: scaled, high: scaled } }

// `other` has a scale of its own.
fn Bounds.times(self, other: Bounds, other_scale: Integer) -> Bounds {
  Bounds {
    low: @low.mul(other.low).div_rounded(other_scale, :floor) else panic("a scale isn't 0"),
    high: @high.mul(other.high).div_rounded(other_scale, :ceiling) else panic("a scale isn't 0"),
  }
}
