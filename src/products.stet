// The exact products of all the lanes of two words. Each stays in the wide lane that its factors
// came from, so no lane has to be moved to add up neighbors, or to pack the products again.
import ./arithmetic
import ./format { Format }
import ./multiply { even_products, negative_bytes }

// Wide lane i of evens has the product of lanes 2 * i, and that of odds has the next.
internal data Products { evens: u64, odds: u64 }

const even_bytes: u64 = 0x00ff_00ff_00ff_00ff

internal inline fn Products.of(format: Format, a: u64, b: u64) -> Products {
  claim result.are_those_of(format, a, b)

  odds = of_even_lanes(format, a >> format.bits, b >> format.bits)
  Products { evens: of_even_lanes(format, a, b), odds }
}

// The same for unsigned bytes that all have one factor, which takes just two multiplications.
internal inline fn Products.of_bytes(a: u64, factor: u8) -> Products {
  Products { evens: (a & even_bytes) *% u64(factor), odds: ((a >> 8) & even_bytes) *% u64(factor) }
}

inline fn of_even_lanes(format: Format, a: u64, b: u64) -> u64 {
  claim has_even_products(format, result, a, b)

  match format {
    :u8x8 => unsigned_bytes(a, b)
    :i8x8 => signed_bytes(a, b)
    :u16x4 | :i16x4 => multiply.products(format, even_quarters(a), even_quarters(b))
    :u32x2 | :i32x2 => multiply.products(format, u32.wrap(a), u32.wrap(b))
  }
}

inline fn unsigned_bytes(a: u64, b: u64) -> u64 {
  claim has_even_products(:u8x8, result, a, b)

  even_products(even_quarters(a), b) | (even_products(even_quarters(a >> 16), b >> 16) <<% 16)
}

// In an unsigned product, a negative byte counts as 256 too much. That adds the other byte to the
// product's high byte.
inline fn signed_bytes(a: u64, b: u64) -> u64 {
  claim has_even_products(:i8x8, result, a, b)

  excess = (b & negative_bytes(a) & even_bytes) +% (a & negative_bytes(b) & even_bytes)
  arithmetic.subtract(:u8x8, unsigned_bytes(a, b), (excess & even_bytes) <<% 8)
}

// Puts the first and third 16 bits of the word side by side.
inline fn even_quarters(word: u64) -> u32 {
  u32.wrap((word & 0xffff) | ((word >> 16) & 0xffff_0000))
}

internal spec fn Products.are_those_of(self, format: Format, a: u64, b: u64) -> Bool {
  has_even_products(format, @evens, a, b)
    and format.holds_wide(@odds, i => format.lane(a, 2 * i + 1) * format.lane(b, 2 * i + 1))
}

spec fn has_even_products(format: Format, word: u64, a: u64, b: u64) -> Bool {
  format.holds_wide(word, i => format.lane(a, 2 * i) * format.lane(b, 2 * i))
}
