// Compares all the lanes of two words at once. A comparison fills a lane with ones where it's true,
// and with zeros where it's false.
import ./format { Format }
import ./masks

internal inline fn equal(format: Format, a: u64, b: u64) -> u64 {
  claim format.holds(result, i => mask_of(format, format.lane(a, i) == format.lane(b, i))) by bits

  ~masks.fill(format, masks.nonzero_lanes(format, a ^ b))
}

internal inline fn less(format: Format, a: u64, b: u64) -> u64 {
  claim format.holds(result, i => mask_of(format, format.lane(a, i) < format.lane(b, i))) by bits

  // Where the top bits differ, they decide. Elsewhere a is less if its lower bits need a borrow.
  tops = format.top_bits
  borrows = ~((a | tops) -% (b & ~tops))
  masks.fill(format, masks.select(a ^ b, if format.is_signed { a } else { b }, borrows) & tops)
}

internal inline fn minimum(format: Format, a: u64, b: u64) -> u64 {
  claim format.holds(result, i => min(format.lane(a, i), format.lane(b, i))) by bits

  masks.select(less(format, a, b), a, b)
}

internal inline fn maximum(format: Format, a: u64, b: u64) -> u64 {
  claim format.holds(result, i => max(format.lane(a, i), format.lane(b, i))) by bits

  masks.select(less(format, a, b), b, a)
}

spec fn mask_of(format: Format, is_true: Bool) -> Int {
  if is_true { format.wrapped(-1) } else { 0 }
}
