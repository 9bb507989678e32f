// Multiplies lanes, divides each exact product by 2^count and rounds it. Only then is it wrapped or
// clamped to the width of its factors.
import ./format { Format }
import ./masks { Saturated }
import ./products { Products }
import ./resize
import ./shift { ShiftCount, rounded }
import ./wide

internal inline fn wrapping(format: Format, a: u64, b: u64, count: ShiftCount) -> u64 {
  claim format.holds(result, i => format.wrapped(exact(format, a, b, count, i)))

  wrap_products(format, Products.of(format, a, b), count)
}

internal inline fn saturating(format: Format, a: u64, b: u64, count: ShiftCount) -> Saturated {
  claim result.is_clamp_of(format, i => exact(format, a, b, count, i))

  clamp_products(format, Products.of(format, a, b), count)
}

internal inline fn wrap_products(format: Format, products: Products, count: ShiftCount) -> u64 {
  claim format.holds(result, i => format.wrapped(rounded(products.lane(format, i), count)))

  evens = wide.shift_right_rounding(format, products.evens, count)
  odds = wide.shift_right_rounding(format, products.odds, count)
  resize.zip(format, evens, odds)
}

internal inline fn clamp_products(
  format: Format,
  products: Products,
  count: ShiftCount,
) -> Saturated {
  claim result.is_clamp_of(format, i => rounded(products.lane(format, i), count))

  evens = wide.shift_right_rounding(format, products.evens, count)
  odds = wide.shift_right_rounding(format, products.odds, count)
  resize.zip_saturating(resize.back_to(format), evens, odds)
}

// The number for lane i, before it's wrapped or clamped.
internal spec fn exact(format: Format, a: u64, b: u64, count: ShiftCount, i: Int) -> Int {
  rounded(format.lane(a, i) * format.lane(b, i), count)
}
