// Arithmetic on wide lanes. A format here always names the narrow lanes. A wide lane takes up two
// of those, so for u32x2 and i32x2 it's the whole word, which no format describes.
import ./arithmetic
import ./format { Format }
import ./masks { Saturated }
import ./shift { ShiftCount, rounded }

// The format whose lanes are the wide ones.
internal table doubled(format: Format) -> Format? {
  :u8x8            => :u16x4
  :i8x8            => :i16x4
  :u16x4           => :u32x2
  :i16x4           => :i32x2
  :u32x2 or :i32x2 => none
}

// The odd wide lanes are added again by themselves, since the even ones may have carried into them.
// Taking that sum away undoes what the odd ones carried, if there's an even one above them.
internal inline fn add(format: Format, a: u64, b: u64, c: u64) -> u64 {
  claim format.holds_wide(result, i => {
    format.wide_wrapped(format.wide_lane(a, i) + format.wide_lane(b, i) + format.wide_lane(c, i))
  }) by bits

  sums = a +% b +% c
  odds = match format.bits {
    8 => u64(0xffff_0000_ffff_0000)
    16 => 0xffff_ffff_0000_0000
    else => return sums
  }

  odd_sums = (a & odds) +% (b & odds) +% (c & odds)
  even_sums = if format.bits == 8 { sums -% odd_sums } else { sums }
  (odd_sums & odds) | (even_sums & ~odds)
}

internal inline fn negate(format: Format, word: u64) -> u64 {
  claim format.holds_wide(result, i => format.wide_wrapped(-format.wide_lane(word, i))) by bits

  if doubled(format) is some(lanes) { arithmetic.subtract(lanes, 0, word) } else { 0 -% word }
}

// This is for unsigned lanes. No term is negative, so if either addition carries, the whole sum is
// too large.
internal inline fn add_saturating(format: Format, a: u64, b: u64, c: u64) -> Saturated {
  proved require not format.is_signed
  claim result.is_wide_clamp_of(format, i => {
    format.wide_lane(a, i) + format.wide_lane(b, i) + format.wide_lane(c, i)
  }) by bits

  lanes = doubled(format) else {
    was_clamped = (a +% b < a) | (a +% b +% c < c)
    return Saturated { word: if was_clamped { u64.max_value() } else { a +% b +% c }, was_clamped }
  }

  partial = arithmetic.add(lanes, a, b)
  sum = arithmetic.add(lanes, partial, c)
  carries =
    ((a & b) | ((a | b) & ~partial) | (partial & c) | ((partial | c) & ~sum)) & lanes.top_bits
  Saturated { word: sum | masks.fill(lanes, carries), was_clamped: carries != 0 }
}

// This is for signed lanes.
internal inline fn subtract_saturating(format: Format, a: u64, b: u64) -> Saturated {
  proved require format.is_signed
  claim result.is_wide_clamp_of(
    format,
    i => format.wide_lane(a, i) - format.wide_lane(b, i),
  ) by bits

  if doubled(format) is some(lanes) { return arithmetic.subtract_saturating(lanes, a, b) }

  was_clamped = Int.wrap((a ^ b) & (a ^ (a -% b))) < 0
  limit = u64(Int.max_value()) + (a >> 63)
  Saturated { word: if was_clamped { limit } else { a -% b }, was_clamped }
}

internal inline fn shift_right_rounding(format: Format, word: u64, count: ShiftCount) -> u64 {
  claim format.holds_wide(result, i => rounded(format.wide_lane(word, i), count))

  lanes = doubled(format) else return shift_whole_rounding(format, word, count)
  shifted = shift.right_rounding(lanes, word, count)
  proof doubled_has_the_wide_lanes(format, lanes, word)
  proof doubled_has_the_wide_lanes(format, lanes, shifted)
  shifted
}

// A number of halves, less the wholes in it, is those wholes rounded up.
inline fn shift_whole_rounding(format: Format, word: u64, count: ShiftCount) -> u64 {
  proved require format.count == 2
  claim format.wide_lane(result, 0) == rounded(format.wide_lane(word, 0), count)

  lift = u64(format.is_signed) <<% 63
  (halves, wholes) = ((word ^ lift) >> max(count - 1, 0), (word ^ lift) >> count)
  halves -% (wholes & (0 -% u64(count > 0))) -% (lift >> count)
}

internal proof fn doubled_has_the_wide_lanes(format: Format, lanes: Format, word: u64) {
  require doubled(format) == lanes
  claim format.holds_wide(word, i => lanes.lane(word, i)) by bits
}

internal proof fn add_saturates_in_two_steps(
  format: Format,
  lanes: Format,
  a: u64,
  b: u64,
  c: u64,
) {
  require not format.is_signed, doubled(format) == lanes

  spec (whole, term) = (add_saturating(format, a, b, c), add_saturating(format, 0, b, c))
  spec sum = arithmetic.add_saturating(lanes, a, term.word)
  claim whole.word == sum.word by bits
  claim whole.was_clamped == (term.was_clamped or sum.was_clamped) by bits
}
