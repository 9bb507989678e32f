// Arithmetic on wide lanes. A format here always names the narrow lanes. A wide lane takes up two
// of those, so for u32x2 and i32x2 it's the whole word, which no format describes.
import ./arithmetic
import ./format { Format }
import ./masks { Saturated }
import ./shift { ShiftCount, rounded }

// The format whose lanes are the wide ones.
internal table doubled(format: Format) -> Format? {
  :u8x8            => :u16x4
  :i8x8            => :i16x4
  :u16x4           => :u32x2
  :i16x4           => :i32x2
  :u32x2 or :i32x2 => none
}

internal inline fn add(format: Format, a: u64, b: u64) -> u64 {
  claim format.holds_wide(result, i => {
    format.wide_wrapped(format.wide_lane(a, i) + format.wide_lane(b, i))
  }) by bits

  if doubled(format) is some(lanes) { arithmetic.add(lanes, a, b) } else { a +% b }
}

internal inline fn negate(format: Format, word: u64) -> u64 {
  claim format.holds_wide(result, i => format.wide_wrapped(-format.wide_lane(word, i))) by bits

  if doubled(format) is some(lanes) { arithmetic.subtract(lanes, 0, word) } else { 0 -% word }
}

// Dot products only need this for unsigned lanes, and the next for signed ones.
internal inline fn add_saturating(format: Format, a: u64, b: u64) -> Saturated {
  proved require not format.is_signed
  claim result.is_wide_clamp_of(
    format,
    i => format.wide_lane(a, i) + format.wide_lane(b, i),
  ) by bits

  if doubled(format) is some(lanes) { return arithmetic.add_saturating(lanes, a, b) }

  was_clamped = a +% b < a
  Saturated { word: if was_clamped { u64.max_value() } else { a +% b }, was_clamped }
}

internal inline fn subtract_saturating(format: Format, a: u64, b: u64) -> Saturated {
  proved require format.is_signed
  claim result.is_wide_clamp_of(
    format,
    i => format.wide_lane(a, i) - format.wide_lane(b, i),
  ) by bits

  if doubled(format) is some(lanes) { return arithmetic.subtract_saturating(lanes, a, b) }

  was_clamped = Int.wrap((a ^ b) & (a ^ (a -% b))) < 0
  limit = u64(Int.max_value()) + (a >> 63)
  Saturated { word: if was_clamped { limit } else { a -% b }, was_clamped }
}

internal inline fn shift_right_rounding(format: Format, word: u64, count: ShiftCount) -> u64 {
  claim format.holds_wide(result, i => rounded(format.wide_lane(word, i), count)) by bits

  if doubled(format) is some(lanes) { return shift.right_rounding(lanes, word, count) }

  below = if format.is_signed { u64.wrap(Int.wrap(word) >> count) } else { word >> count }
  below +% (((word <<% 1) >> count) & 1)
}
