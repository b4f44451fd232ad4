// Lemmas for the bounds on a power.
part of bounds

proof fn halves(base: Int, count: Int) {
  require count >= 0
  claim big.power(base, count)
    == big.power(base, count / 2) * big.power(base, count / 2)
      * if count % 2 == 0 { 1 } else { base }
}

// A power that has reached the limit only grows from there.
proof fn stays_large(above: Int, below: Int, from: Int, to: Int, limit: Int) {
  require above >= 0, below > 0, 0 <= from <= to, limit > 1
  claim if big.power(above, from) >= limit * big.power(below, from) {
    big.power(above, to) >= limit * big.power(below, to)
  }
}

proof fn product_is_enclosed(
  a: Bounds,
  a_scale: Int,
  a_top: Int,
  a_bottom: Int,
  b: Bounds,
  b_scale: Int,
  b_top: Int,
  b_bottom: Int,
  product: Bounds,
) {
  require encloses(a, a_scale, a_top, a_bottom), encloses(b, b_scale, b_top, b_bottom)
  require b_scale > 0, is_rounded_outward(product, a, b, b_scale)
  claim encloses(product, a_scale, a_top * b_top, a_bottom * b_bottom)

  spec exact = (a_top * a_scale) * (b_top * b_scale)
  prove (a.low.value() * a_bottom) * (b.low.value() * b_bottom) <= exact
  prove exact <= (a.high.value() * a_bottom) * (b.high.value() * b_bottom)
}

proof fn low_is_large(found: Bounds, scale: Int, top: Int, bottom: Int, limit: Int) {
  require scale > 0, encloses(found, scale, top, bottom)
  claim if found.low.value() >= scale * limit { top >= limit * bottom }
}
