// Adds the products of each two neighboring lanes to a total, whose lanes are twice as wide.
part proofs/dot

import ./arithmetic
import ./format { Format }
import ./masks { Saturated }
import ./products { Products }
import ./wide

internal inline fn wrapping(format: Format, total: u64, a: u64, b: u64) -> u64 {
  claim format.holds_wide(result, i => format.wide_wrapped(exact(format, total, a, b, i)))

  wrap_products(format, total, Products.of(format, a, b))
}

internal inline fn saturating(format: Format, total: u64, a: u64, b: u64) -> Saturated {
  claim result.is_wide_clamp_of(format, i => exact(format, total, a, b, i))

  products = Products.of(format, a, b)
  prove every i in 0..4 {
    2 * i >= format.count
      or exact(format, total, a, b, i)
        == format.wide_lane(total, i) + product_sum(format, products, i)
  }

  proof if format.is_signed {
    prove every i in 0..8 {
      i >= format.count or is_small(format, products.lane(format, i))
    } by {
      products_are_small(format, a, b, i)
    }

    small_sums_can_be_negated(format, products)
  }

  clamp_products(format, total, products)
}

internal inline fn wrap_products(format: Format, total: u64, products: Products) -> u64 {
  claim format.holds_wide(
    result,
    i => format.wide_wrapped(format.wide_lane(total, i) + product_sum(format, products, i)),
  )

  wide.add(format, total, products.evens, products.odds)
}

internal inline fn clamp_products(format: Format, total: u64, products: Products) -> Saturated {
  claim if can_negate_sums(format, products) {
    result.is_wide_clamp_of(
      format,
      i => format.wide_lane(total, i) + product_sum(format, products, i),
    )
  }

  if format.is_signed {
    // Two products can add up to one more than a wide lane holds, but their negation always fits.
    wide.subtract_saturating(format, total, negated_sums(format, products))
  } else {
    wide.add_saturating(format, total, products.evens, products.odds)
  }
}

inline fn negated_sums(format: Format, products: Products) -> u64 {
  claim format.holds_wide(result, i => format.wide_wrapped(-product_sum(format, products, i))) by {
    cases format
  }

  wide.negate(format, wide.add(format, 0, products.evens, products.odds))
}

// The number for wide lane i, before it's wrapped or clamped.
internal spec fn exact(format: Format, total: u64, a: u64, b: u64, i: Int) -> Int {
  format.wide_lane(total, i)
    + format.lane(a, 2 * i) * format.lane(b, 2 * i)
    + format.lane(a, 2 * i + 1) * format.lane(b, 2 * i + 1)
}

// The sum of the two products for wide lane i.
spec fn product_sum(format: Format, products: Products, i: Int) -> Int {
  format.wide_lane(products.evens, i) + format.wide_lane(products.odds, i)
}

spec fn can_negate_sums(format: Format, products: Products) -> Bool {
  not format.is_signed or every i in 0..4 {
    2 * i >= format.count
      or format.wide_wrapped(-product_sum(format, products, i)) == -product_sum(format, products, i)
  }
}
