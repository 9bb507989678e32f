// Adds up the lanes of a word. Each round adds neighbors, in lanes that are twice as wide, so no
// partial sum can overflow.
import ./compare
import ./format { Format }

// Signed lanes are lifted into the unsigned range, and their lifts are taken away at the end.
internal inline fn of_lanes(format: Format, word: u64) -> Int {
  claim result == format.sum(i => format.lane(word, i))

  lifts = if format.is_signed { format.count << (format.bits - 1) } else { 0 }
  of_unsigned_lanes(format, word ^ format.sign_bits()) - lifts
}

// The sum of the absolute differences between each lane of a and that lane of b.
internal inline fn of_differences(format: Format, a: u64, b: u64) -> Int {
  claim result == format.sum(i => (format.lane(a, i) - format.lane(b, i)).abs())

  of_unsigned_lanes(format, differences(format, a, b))
}

// Inverting both lanes where a's is less reverses their order, so nothing borrows.
inline fn differences(format: Format, a: u64, b: u64) -> u64 {
  flips = compare.less(format, a, b) ^ format.sign_bits()
  (a ^ flips) -% (b ^ flips)
}

inline fn of_unsigned_lanes(format: Format, word: u64) -> Int {
  var sums = word
  if format.bits == 8 { sums = add_neighbors(sums, 0x00ff_00ff_00ff_00ff, 8) }
  if format.bits <= 16 { sums = add_neighbors(sums, 0x0000_ffff_0000_ffff, 16) }
  Int(sums & 0xffff_ffff) + Int(sums >> 32)
}

inline fn add_neighbors(word: u64, evens: u64, bits: Int) -> u64 {
  (word & evens) +% ((word >> bits) & evens)
}
