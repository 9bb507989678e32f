// Lemmas for the proofs that a dot product is exact, and that its total can be kept in parts.
part of dot

// No signed product is larger than that of the two lowest numbers.
proof fn products_are_small(format: Format, a: u64, b: u64, i: Int) {
  require format.is_signed
  claim is_small(format, format.lane(a, i) * format.lane(b, i))
}

spec fn is_small(format: Format, product: Int) -> Bool {
  largest = 1 << (2 * format.bits - 2)
  -largest < product <= largest
}

proof fn small_sums_can_be_negated(format: Format, products: Products) {
  require every i in 0..8 {
    i >= format.count or is_small(format, products.lane(format, i))
  }

  claim can_negate_sums(format, products)
}

// These two say that the products may be added up first, and that sum added to the total.

internal proof fn wraps_in_two_steps(format: Format, total: u64, products: Products) {
  spec (whole, term) = (wrap_products(format, total, products), wrap_products(format, 0, products))
  claim whole
    == if wide.doubled(format) is some(lanes) {
      arithmetic.add(lanes.unsigned(), total, term)
    } else {
      total +% term
    } by bits
}

internal proof fn clamps_in_two_steps(
  format: Format,
  lanes: Format,
  total: u64,
  products: Products,
) {
  require not format.is_signed, wide.doubled(format) == lanes

  spec whole = clamp_products(format, total, products)
  spec term = clamp_products(format, 0, products)
  spec sum = arithmetic.add_saturating(lanes, total, term.word)
  claim whole.word == sum.word
  claim whole.was_clamped == (term.was_clamped or sum.was_clamped)

  Products { evens, odds } = products

  // Unsigned products are clamped by one addition of three words.
  prove whole == wide.add_saturating(format, total, evens, odds)
  prove term == wide.add_saturating(format, 0, evens, odds)
  wide.add_saturates_in_two_steps(format, lanes, total, evens, odds)
}
