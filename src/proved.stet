// Laws that compare several calls. This file is only here for its proofs, and users can't import
// it.
import ./arithmetic
import ./format { Format }

// No carry or borrow crosses into a lane: whatever the other lanes hold, its result is the same.
pub proof fn neighbors_never_matter(format: Format, i: Int, a: u64, b: u64, c: u64, d: u64) {
  require 0 <= i < format.count
  require agree(format, i, a, c), agree(format, i, b, d)
  claim agree(format, i, arithmetic.add(format, a, b), arithmetic.add(format, c, d))
  claim agree(format, i, arithmetic.subtract(format, a, b), arithmetic.subtract(format, c, d))
  claim agree(
    format,
    i,
    arithmetic.add_saturating(format, a, b).word,
    arithmetic.add_saturating(format, c, d).word,
  )
  claim agree(
    format,
    i,
    arithmetic.subtract_saturating(format, a, b).word,
    arithmetic.subtract_saturating(format, c, d).word,
  )
}

spec fn agree(format: Format, i: Int, a: u64, b: u64) -> Bool {
  format.lane(a, i) == format.lane(b, i)
}

// The code and its claims both read Format's columns, so a wrong column could fool them both. This
// ties each format to the language's own integer type.
pub proof fn formats_match_their_names(word: u64) {
  claim every format: Format { format.count * format.bits == 64 }
  claim every i in 0..8 { Format.u8x8.lane(word, i) == u8.wrap(word >> (8 * i)) }
  claim every i in 0..8 { Format.i8x8.lane(word, i) == i8.wrap(word >> (8 * i)) }
  claim every i in 0..4 { Format.u16x4.lane(word, i) == u16.wrap(word >> (16 * i)) }
  claim every i in 0..4 { Format.i16x4.lane(word, i) == i16.wrap(word >> (16 * i)) }
  claim every i in 0..2 { Format.u32x2.lane(word, i) == u32.wrap(word >> (32 * i)) }
  claim every i in 0..2 { Format.i32x2.lane(word, i) == i32.wrap(word >> (32 * i)) }
}
