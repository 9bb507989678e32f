// Laws that compare several calls. This file is only here for its proofs, and users can't import
// it.
import ./arithmetic
import ./core { Core, FaultReason, Flags }
import ./dot
import ./format { Format }
import ./instruction { Condition, Instruction }
import ./memory { Access }
import ./resize { Narrowing }
import ./route
import ./scale
import ./shift { ShiftCount, rounded }
import ./sums

// No carry or borrow crosses into a lane: whatever the other lanes hold, its result is the same.
pub proof fn neighbors_never_matter(format: Format, i: Int, a: u64, b: u64, c: u64, d: u64) {
  require 0 <= i < format.count
  require agree(format, i, a, c), agree(format, i, b, d)
  claim agree(format, i, arithmetic.add(format, a, b), arithmetic.add(format, c, d))
  claim agree(format, i, arithmetic.subtract(format, a, b), arithmetic.subtract(format, c, d))
  claim agree(
    format,
    i,
    arithmetic.add_saturating(format, a, b).word,
    arithmetic.add_saturating(format, c, d).word,
  )
  claim agree(
    format,
    i,
    arithmetic.subtract_saturating(format, a, b).word,
    arithmetic.subtract_saturating(format, c, d).word,
  )
}

// The same goes for a lane that's rounded.
pub proof fn neighbors_never_round(
  format: Format,
  i: Int,
  count: ShiftCount,
  a: u64,
  b: u64,
  c: u64,
  d: u64,
) {
  require 0 <= i < format.count
  require agree(format, i, a, c), agree(format, i, b, d)
  claim agree(
    format,
    i,
    shift.right_rounding(format, a, count),
    shift.right_rounding(format, c, count),
  )
  claim agree(format, i, scale.wrapping(format, a, b, count), scale.wrapping(format, c, d, count))
  claim agree(
    format,
    i,
    scale.saturating(format, a, b, count).word,
    scale.saturating(format, c, d, count).word,
  )
}

// A wide lane of a dot product depends only on the bits that are in the same place in its inputs.
pub proof fn other_factors_never_matter(format: Format, i: Int, these: [u64; 3], those: [u64; 3]) {
  require 0 <= 2 * i < format.count
  require every k in 0..3 {
    agree(format, 2 * i, these[k], those[k]) and agree(format, 2 * i + 1, these[k], those[k])
  }

  claim format.wide_lane(dot.wrapping(format, these[0], these[1], these[2]), i)
    == format.wide_lane(dot.wrapping(format, those[0], those[1], those[2]), i)
  claim format.wide_lane(dot.saturating(format, these[0], these[1], these[2]).word, i)
    == format.wide_lane(dot.saturating(format, those[0], those[1], those[2]).word, i)
}

// Rounding is never off by more than a half, and a half goes up.
pub proof fn rounding_is_to_the_nearest(n: i128, count: ShiftCount) {
  claim -(1 << count) < 2 * ((rounded(n, count) << count) - n) <= 1 << count
}

// No difference can cancel another, or be left out.
pub proof fn only_equal_words_have_no_difference(format: Format, a: u64, b: u64) {
  claim sums.of_differences(format, a, b) >= 0
  claim (sums.of_differences(format, a, b) == 0) == (a == b)

  if sums.of_differences(format, a, b) == 0 { format.lanes_decide(a, b) }
}

spec fn agree(format: Format, i: Int, a: u64, b: u64) -> Bool {
  format.lane(a, i) == format.lane(b, i)
}

// The code and its claims both read Format's columns, so a wrong column could fool them both. This
// ties each format to the language's own integer type.
pub proof fn formats_match_their_names(word: u64) {
  claim every format: Format { format.count * format.bits == 64 }
  claim every i in 0..8 { Format.u8x8.lane(word, i) == u8.wrap(word >> (8 * i)) }
  claim every i in 0..8 { Format.i8x8.lane(word, i) == i8.wrap(word >> (8 * i)) }
  claim every i in 0..4 { Format.u16x4.lane(word, i) == u16.wrap(word >> (16 * i)) }
  claim every i in 0..4 { Format.i16x4.lane(word, i) == i16.wrap(word >> (16 * i)) }
  claim every i in 0..2 { Format.u32x2.lane(word, i) == u32.wrap(word >> (32 * i)) }
  claim every i in 0..2 { Format.i32x2.lane(word, i) == i32.wrap(word >> (32 * i)) }
}

// A wide lane wraps and clamps as the integer type of twice the width does.
pub proof fn wide_lanes_are_twice_as_wide(n: i128) {
  claim Format.u8x8.wide_wrapped(n) == u16.wrap(n), Format.i8x8.wide_wrapped(n) == i16.wrap(n)
  claim Format.u16x4.wide_wrapped(n) == u32.wrap(n), Format.i16x4.wide_wrapped(n) == i32.wrap(n)
  claim Format.u32x2.wide_wrapped(n) == u64.wrap(n), Format.i32x2.wide_wrapped(n) == Int.wrap(n)
  claim every format: Format {
    (format.wide_clamped(n) == n) == (format.wide_wrapped(n) == n)
  }
}

// Narrowing's columns are tied down too. Each reads the numbers that its name starts with, and
// makes those that it ends with.
pub proof fn narrowings_match_their_names(word: u64) {
  claim narrows(:u16_to_u8, word, :u8x8, i => Format.u16x4.lane(word, i)) by bits
  claim narrows(:i16_to_i8, word, :i8x8, i => Format.i16x4.lane(word, i)) by bits
  claim narrows(:i16_to_u8, word, :u8x8, i => Format.i16x4.lane(word, i)) by bits
  claim narrows(:u32_to_u16, word, :u16x4, i => Format.u32x2.lane(word, i)) by bits
  claim narrows(:i32_to_i16, word, :i16x4, i => Format.i32x2.lane(word, i)) by bits
  claim narrows(:i32_to_u16, word, :u16x4, i => Format.i32x2.lane(word, i)) by bits
  claim narrows(:u64_to_u32, word, :u32x2, _ => word) by bits
  claim narrows(:i64_to_i32, word, :i32x2, _ => Int.wrap(word)) by bits
  claim narrows(:i64_to_u32, word, :u32x2, _ => Int.wrap(word)) by bits
}

spec fn narrows(narrowing: Narrowing, word: u64, to: Format, numbers: fn(Int) -> Int) -> Bool {
  narrowing.to == to
    and narrowing.from.count == to.count
    and narrowing.from.holds_wide(word, numbers)
}

pub proof fn accesses_match_their_names() {
  claim Access.bytes1.size == 1, Access.bytes2.size == 2
  claim Access.bytes4.size == 4, Access.bytes8.size == 8
}

// A pair that's stored, and loaded back into two different registers, has the same words in the
// same order.
pub fn store_and_load_back(edit core: Core, store: Instruction, load: Instruction)
    fails FaultReason {
  spec was = old core
  claim if store.operation is :store_pair(source, _)
      and load.operation is :load_pair(second, _)
      and load.target != second
      and was.address_of(load) == was.address_of(store) {
    if was.reaches_outside(store) {
      fails
    } else {
      succeeds and core.get(load.target) == was.get(store.b) and core.get(second) == was.get(source)
    }
  }

  _ = core.execute(store, 1)
  _ = core.execute(load, 2)
}

// This ties each condition to its name.
pub proof fn conditions_match_their_names(a: Int, b: Int, saturated: Bool) {
  spec flags = Flags { saturated, equal: a == b, less: a < b }
  claim flags.meet(:always)
  claim flags.meet(:equal) == (a == b), flags.meet(:not_equal) == (a != b)
  claim flags.meet(:less) == (a < b), flags.meet(:at_most) == (a <= b)
  claim flags.meet(:greater) == (a > b), flags.meet(:at_least) == (a >= b)
  claim flags.meet(:saturated) == saturated, flags.meet(:not_saturated) == not saturated
}

// A plan judges a jump just as the core does.
pub proof fn plans_read_conditions_alike(condition: Condition, a: Int, b: Int, saturated: Bool) {
  claim if route.orders_of(condition) is some(orders) {
    orders.has(a, b) == Flags { saturated, equal: a == b, less: a < b }.meet(condition)
  }
}
