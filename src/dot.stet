// Adds the products of each two neighboring lanes to a total, whose lanes are twice as wide.
import ./format { Format }
import ./masks { Saturated }
import ./multiply
import ./wide

internal inline fn wrapping(format: Format, total: u64, a: u64, b: u64) -> u64 {
  claim format.holds_wide(result, i => format.wide_wrapped(exact(format, total, a, b, i)))

  (evens, odds) = (multiply.even_lanes(format, a, b), multiply.odd_lanes(format, a, b))
  wide.add(format, total, wide.add(format, evens, odds))
}

internal inline fn saturating(format: Format, total: u64, a: u64, b: u64) -> Saturated {
  claim result.is_wide_clamp_of(format, i => exact(format, total, a, b, i))

  (evens, odds) = (multiply.even_lanes(format, a, b), multiply.odd_lanes(format, a, b))
  if format.is_signed {
    // Two products can add up to one more than a wide lane holds, but their negation always fits.
    wide.subtract_saturating(format, total, wide.negate(format, wide.add(format, evens, odds)))
  } else {
    // No term is negative, so if a part of the sum is too large, the whole of it is.
    products = wide.add_saturating(format, evens, odds)
    sum = wide.add_saturating(format, total, products.word)
    Saturated { ..sum, was_clamped: sum.was_clamped | products.was_clamped }
  }
}

// The number for wide lane i, before it's wrapped or clamped.
internal spec fn exact(format: Format, total: u64, a: u64, b: u64, i: Int) -> Int {
  format.wide_lane(total, i)
    + format.lane(a, 2 * i) * format.lane(b, 2 * i)
    + format.lane(a, 2 * i + 1) * format.lane(b, 2 * i + 1)
}
