// Multiplies lanes. Exact products are twice as wide as the lanes, so a word holds half of them.
import ./arithmetic
import ./format { Format }
import ./masks { Saturated }
import ./rearrange { Half }
import ./resize

internal const even_bytes: u64 = 0x00ff_00ff_00ff_00ff

// Multiplies the lanes in one half of a by those in the same half of b. Nothing can overflow.
internal inline fn widening(format: Format, half: Half, a: u64, b: u64) -> u64 {
  spec start = half.start(format)
  claim format.holds_wide(result, i => format.lane(a, start + i) * format.lane(b, start + i))

  prove every i in 0..4 {
    2 * i >= format.count
      or (format.lane(half.of(a), i) == format.lane(a, start + i)
        and format.lane(half.of(b), i) == format.lane(b, start + i))
  } by bits

  products(format, half.of(a), half.of(b))
}

// Keeps the low half of each product.
internal inline fn wrapping(format: Format, a: u64, b: u64) -> u64 {
  claim format.holds(result, i => format.wrapped(format.lane(a, i) * format.lane(b, i)))

  resize.narrow(resize.back_to(format), widening(format, :low, a, b), widening(format, :high, a, b))
}

internal inline fn saturating(format: Format, a: u64, b: u64) -> Saturated {
  claim result.is_clamp_of(format, i => format.lane(a, i) * format.lane(b, i))

  (low, high) = (widening(format, :low, a, b), widening(format, :high, a, b))
  resize.narrow_saturating(resize.back_to(format), low, high)
}

// The same as wrapping, when every lane of b has the same number. One multiplication then does all
// the even lanes, whose products have the odd ones to spill into, and another does the rest.
internal inline fn wrapping_uniformly(format: Format, a: u64, b: u64) -> u64 {
  proved require rearrange.is_uniform(format, b)
  claim format.holds(result, i => format.wrapped(format.lane(a, i) * format.lane(b, i)))

  match format {
    :u8x8 | :i8x8 => {
      word = bytes_times(a, u8.wrap(b))
      prove every i in 0..8 { is_low_product(format, word, a, b, i) } by {
        signs_never_matter(format, :u8x8, word, a, b, i)
      }

      word
    }
    :u16x4 | :i16x4 => {
      word = quarters_times(a, u16.wrap(b))
      prove every i in 0..4 { is_low_product(format, word, a, b, i) } by {
        signs_never_matter(format, :u16x4, word, a, b, i)
      }

      word
    }
    :u32x2 | :i32x2 => wrapping(format, a, b)
  }
}

inline fn bytes_times(a: u64, factor: u8) -> u64 {
  claim Format.u8x8.holds(result, i => Format.u8x8.wrapped(Format.u8x8.lane(a, i) * factor)) by bits

  masks.select(even_bytes, (a & even_bytes) *% u64(factor), (a & ~even_bytes) *% u64(factor))
}

inline fn quarters_times(a: u64, factor: u16) -> u64 {
  claim Format.u16x4.holds(result, i => Format.u16x4.wrapped(quarter(a, i) * factor))

  evens: u64 = 0x0000_ffff_0000_ffff
  masks.select(evens, (a & evens) *% u64(factor), (a & ~evens) *% u64(factor))
}

// Multiplies the four bytes in one half of a by the same factor, with one multiplication.
internal inline fn widening_bytes_by(half: Half, a: u64, factor: u8) -> u64 {
  claim Format.u8x8.holds_wide(result, i => Format.u8x8.lane(a, half.start(:u8x8) + i) * factor)

  rearrange.spread(:u8x8, half.of(a)) *% u64(factor)
}

// The two shortcuts give the very words that they stand in for.
internal proof fn shortcuts_agree(format: Format, half: Half, a: u64, b: u64) {
  require rearrange.is_uniform(format, b)
  claim wrapping_uniformly(format, a, b) == wrapping(format, a, b)
  claim if format == :u8x8 {
    widening_bytes_by(half, a, u8.wrap(b)) == widening(format, half, a, b)
  }

  format.lanes_decide(wrapping_uniformly(format, a, b), wrapping(format, a, b))
  if format == :u8x8 {
    prove every i in 0..8 { Format.u8x8.lane(b, i) == u8.wrap(b) } by bits
    format.wide_lanes_decide(widening_bytes_by(half, a, u8.wrap(b)), widening(format, half, a, b))
  }
}

internal inline fn products(format: Format, x: u32, y: u32) -> u64 {
  claim has_products(format, result, x, y)

  match format {
    :u8x8 => unsigned_packed_bytes(x, y)
    :i8x8 => signed_packed_bytes(x, y)
    :u16x4 => unsigned_quarters(x, y)
    :i16x4 => signed_quarters(x, y)
    :u32x2 => u64(x) * u64(y)
    :i32x2 => signed_single(x, y)
  }
}

// The functions on packed bytes take four that are side by side. products.stet has the same for a
// word's even bytes. Spreading these out to use those made a widening multiply up to 40% slower.
inline fn unsigned_packed_bytes(x: u32, y: u32) -> u64 {
  claim has_products(:u8x8, result, x, y)

  spread_y = rearrange.spread(:u8x8, y)
  two_byte_products(x, spread_y) | (two_byte_products(x >> 8, spread_y >> 16) <<% 16)
}

// Gets two products from one multiplication, and returns them 32 bits apart. Bytes 0 and 2 of x,
// times bytes 0 and 4 of y, make four products of 16 bits that don't overlap. The middle two are
// of the wrong bytes, and are dropped.
internal inline fn two_byte_products(x: u32, y: u64) -> u64 {
  claim result
    == Int(x & 0xff) * Int(y & 0xff) + ((Int((x >> 16) & 0xff) * Int((y >> 32) & 0xff)) << 32)

  products = u64(x & 0x00ff_00ff) * (y & 0x0000_00ff_0000_00ff)
  (products & 0xffff) | ((products >> 48) << 32)
}

inline fn signed_packed_bytes(x: u32, y: u32) -> u64 {
  claim has_products(:i8x8, result, x, y)

  prove every i in 0..4 {
    Format.i8x8.lane(x, i) * Format.i8x8.lane(y, i)
      == Format.i16x4.wrapped(byte(x, i) * byte(y, i) - 256 * excess(byte(x, i), byte(y, i)))
  } by {
    excess_is_exact(u8(byte(x, i)), u8(byte(y, i)))
  }

  excesses = rearrange.spread(:u8x8, excess_of_packed_bytes(x, y))
  prove every i in 0..4 { even_byte(excesses, i) == excess(byte(x, i), byte(y, i)) } by bits
  subtract_from_high_bytes(unsigned_packed_bytes(x, y), excesses)
}

// What has to be taken from the high byte of each unsigned product, to make it the signed one.
inline fn excess_of_packed_bytes(x: u32, y: u32) -> u32 {
  claim every i in 0..4 { byte(result, i) == excess(byte(x, i), byte(y, i)) } by bits

  u32.wrap(arithmetic.add(:u8x8, u64(y) & negative_bytes(x), u64(x) & negative_bytes(y)))
}

// Takes each even byte of bytes from the high byte of the wide lane that's in the same place.
internal inline fn subtract_from_high_bytes(word: u64, bytes: u64) -> u64 {
  claim Format.i8x8.holds_wide(result, i => {
    Format.i16x4.wrapped(Format.u8x8.wide_lane(word, i) - 256 * even_byte(bytes, i))
  }) by bits

  arithmetic.subtract(:u8x8, word, (bytes & even_bytes) <<% 8)
}

internal inline fn negative_bytes(word: u64) -> u64 {
  masks.fill(:i8x8, word & Format.i8x8.top_bits)
}

// A word has no room for the unwanted products of 16-bit lanes, so each takes a multiplication.
// Lanes that are in the top of 32 bits have their product in the top of the word.
inline fn unsigned_quarters(x: u32, y: u32) -> u64 {
  claim has_products(:u16x4, result, x, y)

  (u64(x & 0xffff) * u64(y & 0xffff)) | (u64(x & 0xffff_0000) * u64(y & 0xffff_0000))
}

inline fn signed_quarters(x: u32, y: u32) -> u64 {
  claim has_products(:i16x4, result, x, y)

  prove Format.i16x4.lane(x, 0) == i16.wrap(x) and Format.i16x4.lane(x, 1) == i16.wrap(x >> 16)
  prove Format.i16x4.lane(y, 0) == i16.wrap(y) and Format.i16x4.lane(y, 1) == i16.wrap(y >> 16)
  join_tops(top_product(x <<% 16, y <<% 16), top_product(x, y))
}

inline fn top_product(x: u32, y: u32) -> Int {
  claim result == (i16.wrap(x >> 16) * i16.wrap(y >> 16)) << 32

  Int(i32.wrap(x & 0xffff_0000)) * Int(i32.wrap(y & 0xffff_0000))
}

inline fn join_tops(low: Int, high: Int) -> u64 {
  proved require high % (1 << 32) == 0
  claim Format.i16x4.wide_lane(result, 0) == low >> 32 by bits
  claim Format.i16x4.wide_lane(result, 1) == high >> 32 by bits

  (u64.wrap(low) >> 32) | u64.wrap(high)
}

inline fn signed_single(x: u32, y: u32) -> u64 {
  claim has_products(:i32x2, result, x, y)

  u64.wrap(Int(i32.wrap(x)) * Int(i32.wrap(y)))
}

spec fn has_products(format: Format, word: u64, x: u32, y: u32) -> Bool {
  format.holds_wide(word, i => format.lane(x, i) * format.lane(y, i))
}

spec fn byte(word: u32, i: Int) -> Int { Format.u8x8.lane(word, i) }

internal spec fn even_byte(word: u64, i: Int) -> Int { Format.u8x8.lane(word, 2 * i) }

// In an unsigned product, a negative byte counts as 256 too much. That adds the other byte to the
// product's high byte, which is then too large by this much.
internal spec fn excess(x: Int, y: Int) -> Int {
  ((if x >= 128 { y } else { 0 }) + (if y >= 128 { x } else { 0 })) & 0xff
}

internal proof fn excess_is_exact(x: u8, y: u8) {
  claim Format.i8x8.wrapped(x) * Format.i8x8.wrapped(y)
    == Format.i16x4.wrapped(x * y - 256 * excess(x, y)) by bits
}

spec fn quarter(word: u64, i: Int) -> Int { Format.u16x4.lane(word, i) }

spec fn is_low_product(format: Format, word: u64, a: u64, b: u64, i: Int) -> Bool {
  format.lane(word, i) == format.wrapped(format.lane(a, i) * format.lane(b, i))
}

// The low half of a product is the same whether or not its factors are read as signed.
proof fn signs_never_matter(format: Format, unsigned: Format, word: u64, a: u64, b: u64, i: Int) {
  require unsigned.bits == format.bits,
    format.bits <= 16,
    not unsigned.is_signed,
    0 <= i < format.count
  require is_low_product(unsigned, word, a, b, i)
  claim is_low_product(format, word, a, b, i)

  (x, y) = (unsigned.lane(a, i), unsigned.lane(b, i))
  prove format.lane(a, i) == format.wrapped(x) by bits
  prove format.lane(b, i) == format.wrapped(y) by bits
  prove format.lane(word, i) == format.wrapped(unsigned.lane(word, i)) by bits
  if format == :i8x8 { low_byte_ignores_signs(u8(x), u8(y)) }
  if format == :i16x4 { low_quarter_ignores_signs(u16(x), u16(y)) }
}

proof fn low_byte_ignores_signs(x: u8, y: u8) {
  claim Format.i8x8.wrapped(Format.u8x8.wrapped(x * y))
    == Format.i8x8.wrapped(Format.i8x8.wrapped(x) * Format.i8x8.wrapped(y)) by bits
}

proof fn low_quarter_ignores_signs(x: u16, y: u16) {
  spec signed_product = Format.i16x4.wrapped(x) * Format.i16x4.wrapped(y)
  claim Format.i16x4.wrapped(Format.u16x4.wrapped(x * y)) == Format.i16x4.wrapped(signed_product)
}
