// Arithmetic on wide lanes. A format here always names the narrow lanes. A wide lane takes up two
// of those, so for u32x2 and i32x2 it's the whole word, which no format describes.
import ./format { Format }
import ./shift { ShiftCount, rounded }

// The format whose lanes are the wide ones.
table doubled(format: Format) -> Format? {
  :u8x8            => :u16x4
  :i8x8            => :i16x4
  :u16x4           => :u32x2
  :i16x4           => :i32x2
  :u32x2 or :i32x2 => none
}

internal inline fn shift_right_rounding(format: Format, word: u64, count: ShiftCount) -> u64 {
  claim format.holds_wide(result, i => rounded(format.wide_lane(word, i), count)) by bits

  if doubled(format) is some(lanes) { return shift.right_rounding(lanes, word, count) }

  below = if format.is_signed { u64.wrap(Int.wrap(word) >> count) } else { word >> count }
  below +% (((word <<% 1) >> count) & 1)
}
