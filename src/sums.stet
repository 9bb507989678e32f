// Adds up the lanes of a word. Each round adds neighbors, in lanes that are twice as wide, so no
// partial sum can overflow.
import ./compare
import ./format { Format }

// Signed lanes are lifted into the unsigned range, and their lifts are taken away at the end.
internal inline fn of_lanes(format: Format, word: u64) -> Int {
  claim result == format.sum(i => format.lane(word, i))

  lift = if format.is_signed { 1 << (format.bits - 1) } else { 0 }
  lifted = word ^ format.sign_bits()
  prove format.unsigned().holds(lifted, i => format.lane(word, i) + lift) by bits
  of_unsigned_lanes(format, lifted) - format.count * lift
}

// The sum of the absolute differences between each lane of a and that lane of b.
internal inline fn of_differences(format: Format, a: u64, b: u64) -> Int {
  claim result == format.sum(i => distance(format, a, b, i))

  of_unsigned_lanes(format, differences(format, a, b))
}

// Inverting both lanes where a's is less reverses their order, so nothing borrows.
inline fn differences(format: Format, a: u64, b: u64) -> u64 {
  claim format.unsigned().holds(result, i => distance(format, a, b, i)) by bits

  flips = compare.less(format, a, b) ^ format.sign_bits()
  (a ^ flips) -% (b ^ flips)
}

inline fn of_unsigned_lanes(format: Format, word: u64) -> Int {
  claim result == format.sum(i => format.unsigned().lane(word, i))

  var sums = word
  if format.bits == 8 { sums = add_neighboring_bytes(sums) }
  if format.bits <= 16 { sums = add_neighboring_quarters(sums) }
  Int(sums & 0xffff_ffff) + Int(sums >> 32)
}

inline fn add_neighboring_bytes(word: u64) -> u64 {
  claim Format.u16x4.holds(result, i => neighbor_sum(:u8x8, word, i)) by bits

  (word & 0x00ff_00ff_00ff_00ff) +% ((word >> 8) & 0x00ff_00ff_00ff_00ff)
}

inline fn add_neighboring_quarters(word: u64) -> u64 {
  claim Format.u32x2.holds(result, i => neighbor_sum(:u16x4, word, i)) by bits

  (word & 0x0000_ffff_0000_ffff) +% ((word >> 16) & 0x0000_ffff_0000_ffff)
}

spec fn neighbor_sum(format: Format, word: u64, i: Int) -> Int {
  format.lane(word, 2 * i) + format.lane(word, 2 * i + 1)
}

spec fn distance(format: Format, a: u64, b: u64, i: Int) -> Int {
  max(format.lane(a, i) - format.lane(b, i), format.lane(b, i) - format.lane(a, i))
}
