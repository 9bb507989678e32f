// Adds and subtracts all the lanes of a word at once.
import ./format { Format }
import ./masks { Saturated }

// The top bits are left out of the sum, so that a carry stops there, and are then added by xor.
internal inline fn add(format: Format, a: u64, b: u64) -> u64 {
  claim format.holds(result, i => format.wrapped(format.lane(a, i) + format.lane(b, i))) by bits

  tops = format.top_bits
  ((a & ~tops) +% (b & ~tops)) ^ ((a ^ b) & tops)
}

// Each lane of a has its top bit set first, so that a borrow stops there.
internal inline fn subtract(format: Format, a: u64, b: u64) -> u64 {
  claim format.holds(result, i => format.wrapped(format.lane(a, i) - format.lane(b, i))) by bits

  tops = format.top_bits
  ((a | tops) -% (b & ~tops)) ^ (~(a ^ b) & tops)
}

internal inline fn add_saturating(format: Format, a: u64, b: u64) -> Saturated {
  claim result.is_clamp_of(format, i => format.lane(a, i) + format.lane(b, i)) by bits

  sum = add(format, a, b)
  if format.is_signed {
    overflows = (a ^ sum) & (b ^ sum) & format.top_bits
    masks.saturate(format, sum, overflows, masks.signed_limits(format, a))
  } else {
    carries = ((a & b) | ((a | b) & ~sum)) & format.top_bits
    masks.saturate(format, sum, carries, u64.max_value())
  }
}

internal inline fn subtract_saturating(format: Format, a: u64, b: u64) -> Saturated {
  claim result.is_clamp_of(format, i => format.lane(a, i) - format.lane(b, i)) by bits

  difference = subtract(format, a, b)
  if format.is_signed {
    overflows = (a ^ b) & (a ^ difference) & format.top_bits
    masks.saturate(format, difference, overflows, masks.signed_limits(format, a))
  } else {
    borrows = ((~a & b) | ((~a | b) & difference)) & format.top_bits
    masks.saturate(format, difference, borrows, 0)
  }
}

// Halves are rounded up. It works out (a | b) - (a ^ b) / 2, which can't overflow or borrow.
// Flipping the sign bits maps signed lanes onto unsigned ones, in the same order.
internal inline fn average(format: Format, a: u64, b: u64) -> u64 {
  claim format.holds(result, i => (format.lane(a, i) + format.lane(b, i) + 1) >> 1) by bits

  bias = format.sign_bits()
  (((a ^ bias) | (b ^ bias)) -% (((a ^ b) >> 1) & ~format.top_bits)) ^ bias
}
