// Closes in on a whole power from both sides, without working out all of its digits.
import big { Integer }

part proofs/bounds

// A number lies between `low / scale` and `high / scale`.
pub data Bounds { low: Integer, high: Integer }

pub spec fn encloses(bounds: Bounds, scale: Int, above: Int, below: Int) -> Bool {
  below > 0
    and bounds.low.value() >= 0
    and bounds.low.value() * below <= above * scale <= bounds.high.value() * below
}

// Bounds on `(above / below) ^ count`. It stops, with none, once it knows that to reach `limit`.
pub fn of_power(
  above: Integer,
  below: Integer,
  count: Size,
  scale: Integer,
  limit: Int,
) -> Bounds? {
  proved require above.value() >= 0, below.value() > 0, scale.value() > 0, limit > 1
  claim if result is some(found) {
    encloses(found, scale.value(), big.power(above.value(), count), big.power(below.value(), count))
  } else {
    big.power(above.value(), count) >= limit * big.power(below.value(), count)
  }

  if count == 0 { return exactly(scale) }

  spec a = above.value()
  spec b = below.value()
  spec s = scale.value()
  proof halves(a, count)
  proof halves(b, count)
  proof stays_large(a, b, count / 2, count, limit)
  half = try of_power(above, below, count / 2, scale, limit)
  var found = half.times(half, scale)
  spec top = big.power(a, count / 2)
  spec bottom = big.power(b, count / 2)
  proof product_is_enclosed(half, s, top, bottom, half, s, top, bottom, found)
  if count % 2 != 0 {
    spec square = found
    base = exactly(above)
    found = found.times(base, below)
    proof product_is_enclosed(square, s, top * top, bottom * bottom, base, b, a, b, found)
  }

  proof low_is_large(found, s, big.power(a, count), big.power(b, count), limit)
  if found.low.compare(scale.mul_int(limit)) >= 0 { none } else { found }
}

fn exactly(scaled: Integer) -> Bounds { Bounds { low: scaled, high: scaled } }

spec fn is_rounded_outward(product: Bounds, a: Bounds, b: Bounds, scale: Int) -> Bool {
  product.low.value() >= 0
    and product.low.value() * scale <= a.low.value() * b.low.value()
    and product.high.value() * scale >= a.high.value() * b.high.value()
}

// `other` has a scale of its own.
fn Bounds.times(self, other: Bounds, other_scale: Integer) -> Bounds {
  proved require other_scale.value() > 0, @low.value() >= 0, other.low.value() >= 0
  claim is_rounded_outward(result, self, other, other_scale.value())

  Bounds {
    low: @low.mul(other.low).div_rounded(other_scale, :floor) else panic("a scale isn't 0"),
    high: @high.mul(other.high).div_rounded(other_scale, :ceiling) else panic("a scale isn't 0"),
  }
}
