// Adds up the lanes of a word. Each round adds neighbors, in lanes that are twice as wide, so no
// partial sum can overflow.
import ./format { Format }

// Signed lanes are lifted into the unsigned range, and their lifts are taken away at the end.
internal inline fn of_lanes(format: Format, word: u64) -> Int {
  claim result == format.sum(i => format.lane(word, i))

  lifts = if format.is_signed { format.count << (format.bits - 1) } else { 0 }
  of_unsigned_lanes(format, word ^ format.sign_bits()) - lifts
}

inline fn of_unsigned_lanes(format: Format, word: u64) -> Int {
  var sums = word
  if format.bits == 8 { sums = add_neighbors(sums, 0x00ff_00ff_00ff_00ff, 8) }
  if format.bits <= 16 { sums = add_neighbors(sums, 0x0000_ffff_0000_ffff, 16) }
  Int(sums & 0xffff_ffff) + Int(sums >> 32)
}

inline fn add_neighbors(word: u64, evens: u64, bits: Int) -> u64 {
  (word & evens) +% ((word >> bits) & evens)
}
