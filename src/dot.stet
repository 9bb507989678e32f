// Adds the products of each two neighboring lanes to a total, whose lanes are twice as wide.
import ./format { Format }
import ./masks { Saturated }
import ./products { Products }
import ./wide

internal inline fn wrapping(format: Format, total: u64, a: u64, b: u64) -> u64 {
  claim format.holds_wide(result, i => format.wide_wrapped(exact(format, total, a, b, i)))

  wrap_products(format, total, Products.of(format, a, b))
}

internal inline fn saturating(format: Format, total: u64, a: u64, b: u64) -> Saturated {
  claim result.is_wide_clamp_of(format, i => exact(format, total, a, b, i))

  clamp_products(format, total, Products.of(format, a, b))
}

internal inline fn wrap_products(format: Format, total: u64, products: Products) -> u64 {
  wide.add(format, total, products.evens, products.odds)
}

internal inline fn clamp_products(format: Format, total: u64, products: Products) -> Saturated {
  Products { evens, odds } = products
  if format.is_signed {
    // Two products can add up to one more than a wide lane holds, but their negation always fits.
    wide.subtract_saturating(format, total, wide.negate(format, wide.add(format, 0, evens, odds)))
  } else {
    wide.add_saturating(format, total, evens, odds)
  }
}

// The number for wide lane i, before it's wrapped or clamped.
internal spec fn exact(format: Format, total: u64, a: u64, b: u64, i: Int) -> Int {
  format.wide_lane(total, i)
    + format.lane(a, 2 * i) * format.lane(b, 2 * i)
    + format.lane(a, 2 * i + 1) * format.lane(b, 2 * i + 1)
}
