// The exact products of all the lanes of two words. Each stays in the wide lane that its factors
// came from, so no lane has to be moved to add up neighbors, or to pack the products again.
import ./format { Format }
import ./multiply {
  even_byte, even_bytes, excess, negative_bytes, subtract_from_high_bytes, two_byte_products,
}
import ./rearrange

// Wide lane i of evens has the product of lanes 2 * i, and that of odds has the next.
internal data Products { evens: u64, odds: u64 }

internal inline fn Products.of(format: Format, a: u64, b: u64) -> Products {
  claim result.are_those_of(format, a, b)

  odds = of_even_lanes(format, a >> format.bits, b >> format.bits)
  Products { evens: of_even_lanes(format, a, b), odds }
}

// The same for unsigned bytes that all have one factor, which takes just two multiplications.
internal inline fn Products.of_bytes(a: u64, factor: u8) -> Products {
  claim every i in 0..8 { result.lane(:u8x8, i) == Format.u8x8.lane(a, i) * factor } by bits

  Products { evens: (a & even_bytes) *% u64(factor), odds: ((a >> 8) & even_bytes) *% u64(factor) }
}

// The shortcut gives the very words that it stands in for.
internal proof fn shortcut_agrees(a: u64, b: u64) {
  require rearrange.is_uniform(:u8x8, b)
  claim Products.of_bytes(a, u8.wrap(b)) == Products.of(:u8x8, a, b)

  (short, long) = (Products.of_bytes(a, u8.wrap(b)), Products.of(:u8x8, a, b))
  prove every i in 0..8 { Format.u8x8.lane(b, i) == u8.wrap(b) } by bits
  prove every i in 0..8 { short.lane(:u8x8, i) == long.lane(:u8x8, i) }
  Format.u8x8.wide_lanes_decide(short.evens, long.evens)
  Format.u8x8.wide_lanes_decide(short.odds, long.odds)
}

inline fn of_even_lanes(format: Format, a: u64, b: u64) -> u64 {
  claim has_even_products(format, result, a, b)

  match format {
    :u8x8 => unsigned_even_bytes(a, b)
    :i8x8 => signed_even_bytes(a, b)
    :u16x4 | :i16x4 => multiply.products(format, even_quarters(a), even_quarters(b))
    :u32x2 | :i32x2 => multiply.products(format, u32.wrap(a), u32.wrap(b))
  }
}

// The functions on even bytes take bytes 0, 2, 4 and 6. multiply.stet has the same for four that
// are side by side. Packing these to use those made a dot product up to twice as slow.
inline fn unsigned_even_bytes(a: u64, b: u64) -> u64 {
  claim has_even_products(:u8x8, result, a, b)

  two_byte_products(even_quarters(a), b)
    | (two_byte_products(even_quarters(a >> 16), b >> 16) <<% 16)
}

inline fn signed_even_bytes(a: u64, b: u64) -> u64 {
  claim has_even_products(:i8x8, result, a, b)

  prove every i in 0..4 {
    Format.i8x8.lane(a, 2 * i) * Format.i8x8.lane(b, 2 * i) == Format.i16x4.wrapped(
      even_byte(a, i) * even_byte(b, i) - 256 * excess(even_byte(a, i), even_byte(b, i))
    )
  } by {
    multiply.excess_is_exact(u8(even_byte(a, i)), u8(even_byte(b, i)))
  }

  subtract_from_high_bytes(unsigned_even_bytes(a, b), excess_of_even_bytes(a, b))
}

// What has to be taken from the high byte of each unsigned product, to make it the signed one.
inline fn excess_of_even_bytes(a: u64, b: u64) -> u64 {
  claim every i in 0..4 {
    even_byte(result, i) == excess(even_byte(a, i), even_byte(b, i))
  } by bits

  (b & negative_bytes(a) & even_bytes) +% (a & negative_bytes(b) & even_bytes)
}

// Puts the first and third 16 bits of the word side by side.
inline fn even_quarters(word: u64) -> u32 {
  u32.wrap((word & 0xffff) | ((word >> 16) & 0xffff_0000))
}

// The product for lane i.
internal spec fn Products.lane(self, format: Format, i: Int) -> Int {
  format.wide_lane(if i % 2 == 0 { @evens } else { @odds }, i / 2)
}

spec fn Products.are_those_of(self, format: Format, a: u64, b: u64) -> Bool {
  every i in 0..8 {
    i >= format.count or @lane(format, i) == format.lane(a, i) * format.lane(b, i)
  }
}

spec fn has_even_products(format: Format, word: u64, a: u64, b: u64) -> Bool {
  format.holds_wide(word, i => format.lane(a, 2 * i) * format.lane(b, 2 * i))
}
