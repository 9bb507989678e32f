// Widens lanes to twice their size, and narrows them again. A format here always names the narrow
// lanes. A wide lane takes up two of those, so for u32x2 and i32x2 it's the whole word.
import ./format { Format }
import ./masks { Saturated }
import ./rearrange { Half }
import ./shift { ShiftCount, rounded }
import ./wide

// A narrowing reads the wide lanes of the format `from`, and makes lanes of the format `to`.
pub table Narrowing | from: Format | to: Format {
  u16_to_u8         | :u8x8        | :u8x8
  i16_to_i8         | :i8x8        | :i8x8
  i16_to_u8         | :i8x8        | :u8x8
  u32_to_u16        | :u16x4       | :u16x4
  i32_to_i16        | :i16x4       | :i16x4
  i32_to_u16        | :i16x4       | :u16x4
  u64_to_u32        | :u32x2       | :u32x2
  i64_to_i32        | :i32x2       | :i32x2
  i64_to_u32        | :i32x2       | :u32x2
}

// The narrowing that undoes a widening of the format.
internal table back_to(format: Format) -> Narrowing {
  :u8x8  => :u16_to_u8
  :i8x8  => :i16_to_i8
  :u16x4 => :u32_to_u16
  :i16x4 => :i32_to_i16
  :u32x2 => :u64_to_u32
  :i32x2 => :i64_to_i32
}

internal inline fn widen(format: Format, half: Half, word: u64) -> u64 {
  claim format.holds_wide(result, i => format.lane(word, half.start(format) + i)) by bits

  lows = rearrange.spread(format, half.of(word))
  lows | (masks.fill(format, lows & format.sign_bits()) <<% format.bits)
}

// Keeps the low half of each wide lane of a, and then of b.
internal inline fn narrow(narrowing: Narrowing, a: u64, b: u64) -> u64 {
  claim narrowing.to.holds(result, i => narrowing.to.wrapped(narrowing.source(a, b, i))) by bits

  unzip(narrowing.to, zip_low_halves(narrowing.to, a, b))
}

// This is zip_saturating and then unzip, but it splits the halves with other instructions. With
// zip_saturating's, some saturating multiplies took about 5% longer in a batch.
internal inline fn narrow_saturating(narrowing: Narrowing, a: u64, b: u64) -> Saturated {
  claim result.is_clamp_of(narrowing.to, i => narrowing.source(a, b, i))

  format = narrowing.to
  if format.count == 2 { return clamp_words(narrowing, a, b) }

  lows = zip_low_halves(format, a, b)
  highs = zip_low_halves(format, a >> format.bits, b >> format.bits)
  zipped = clamp_halves(narrowing, lows, highs)
  prove every i in 0..8 {
    i >= format.count
      or narrowing.source(a, b, i) == joined(narrowing.from, lows, highs, zipped_lane(format, i))
  } by bits

  // Without this step, the proof takes a minute.
  proof unzipping_keeps_clamps(
    format,
    zipped,
    i => joined(narrowing.from, lows, highs, i),
    i => narrowing.source(a, b, i),
  )
  Saturated { ..zipped, word: unzip(format, zipped.word) }
}

// Each wide lane is divided by 2^count and rounded first, which can't overflow it.
internal inline fn narrow_rounding(narrowing: Narrowing, a: u64, b: u64, count: ShiftCount) -> u64 {
  claim narrowing.to.holds(result, i => {
    narrowing.to.wrapped(rounded(narrowing.source(a, b, i), count))
  })

  low = wide.shift_right_rounding(narrowing.from, a, count)
  high = wide.shift_right_rounding(narrowing.from, b, count)
  narrow(narrowing, low, high)
}

internal inline fn narrow_rounding_saturating(
  narrowing: Narrowing,
  a: u64,
  b: u64,
  count: ShiftCount,
) -> Saturated {
  claim result.is_clamp_of(narrowing.to, i => rounded(narrowing.source(a, b, i), count))

  low = wide.shift_right_rounding(narrowing.from, a, count)
  high = wide.shift_right_rounding(narrowing.from, b, count)
  zipped = zip_saturating(narrowing, low, high)
  proof unzipping_keeps_clamps(
    narrowing.to,
    zipped,
    i => zipped_source(narrowing.from, low, high, i),
    i => rounded(narrowing.source(a, b, i), count),
  )
  Saturated { ..zipped, word: unzip(narrowing.to, zipped.word) }
}

// Alternates a's wide lanes with b's, each wrapped to a narrow lane.
internal inline fn zip(format: Format, a: u64, b: u64) -> u64 {
  claim format.holds(result, i => format.wrapped(zipped_source(format, a, b, i))) by bits

  zip_low_halves(format, a, b)
}

// Alternates a's wide lanes with b's, each clamped to a narrow lane. It doesn't split the halves
// with zip_low_halves, as narrow_saturating does, since that made a rounding narrow 15% slower.
internal inline fn zip_saturating(narrowing: Narrowing, a: u64, b: u64) -> Saturated {
  claim result.is_clamp_of(narrowing.to, i => zipped_source(narrowing.from, a, b, i))

  format = narrowing.to
  if format.count == 2 { return clamp_words(narrowing, a, b) }

  evens = rearrange.spread(format, 0xffff_ffff)
  lows = (a & evens) | ((b <<% format.bits) & ~evens)
  highs = ((a >> format.bits) & evens) | (b & ~evens)
  prove every i in 0..8 {
    i >= format.count
      or zipped_source(narrowing.from, a, b, i) == joined(narrowing.from, lows, highs, i)
  } by bits

  clamp_halves(narrowing, lows, highs)
}

// With two lanes, a and b are each one number, so they can be clamped without being split into
// halves. clamp_halves would give the same answer, but take from 20 to 90% longer.
inline fn clamp_words(narrowing: Narrowing, a: u64, b: u64) -> Saturated {
  proved require narrowing.to.count == 2
  claim result.is_clamp_of(narrowing.to, i => zipped_source(narrowing.from, a, b, i)) by bits

  word = (clamp_word(narrowing, a) & 0xffff_ffff) | (clamp_word(narrowing, b) <<% 32)
  Saturated { word, was_clamped: (spill(narrowing.to, a) | spill(narrowing.to, b)) != 0 }
}

// The result is in the low half.
inline fn clamp_word(narrowing: Narrowing, word: u64) -> u64 {
  highest = ~narrowing.to.sign_bits() & 0xffff_ffff
  is_negative = if narrowing.from.is_signed { word >> 63 } else { 0 }
  if spill(narrowing.to, word) == 0 { word } else { highest +% is_negative }
}

// It's zero just when the whole word fits a 32-bit lane of the format.
inline fn spill(format: Format, word: u64) -> u64 {
  (word +% (format.sign_bits() & 0xffff_ffff)) >> 32
}

// One word has the low half of every wide lane, and the other has the high halves, so all the lanes
// are clamped at once. A wide lane fits if its high half is what widening its low half would give.
inline fn clamp_halves(narrowing: Narrowing, lows: u64, highs: u64) -> Saturated {
  claim result.is_clamp_of(narrowing.to, i => joined(narrowing.from, lows, highs, i)) by bits

  format = narrowing.to
  overflows = masks.nonzero_lanes(format, highs ^ masks.fill(format, lows & format.sign_bits()))
  limits = if format.is_signed {
    masks.signed_limits(format, highs)
  } else {
    ~masks.fill(format, highs & narrowing.from.sign_bits())
  }

  masks.saturate(format, lows, overflows, limits)
}

// Alternates the low halves of a's wide lanes with those of b's.
inline fn zip_low_halves(format: Format, a: u64, b: u64) -> u64 {
  masks.select(rearrange.spread(format, 0xffff_ffff), a, b <<% format.bits)
}

// Moves the even lanes to the low half of the word, and the odd ones to the high half.
inline fn unzip(format: Format, zipped: u64) -> u64 {
  claim format.holds(result, i => format.lane(zipped, zipped_lane(format, i))) by bits

  var word = zipped
  if format.bits == 8 { word = swap_bits(word, 0x0000_ff00_0000_ff00, 8) }
  if format.bits <= 16 { word = swap_bits(word, 0x0000_0000_ffff_0000, 16) }
  word
}

// Swaps the bits under the mask with those that are some distance above them.
inline fn swap_bits(word: u64, mask: u64, distance: Int) -> u64 {
  differences = (word ^ (word >> distance)) & mask
  word ^ differences ^ (differences <<% distance)
}

// The wide lane that becomes lane i.
internal spec fn Narrowing.source(self, a: u64, b: u64, i: Int) -> Int {
  per_word = @from.count / 2
  if i < per_word { @from.wide_lane(a, i) } else { @from.wide_lane(b, i - per_word) }
}

// The wide lane that becomes lane i, when those of a and b alternate.
internal spec fn zipped_source(format: Format, a: u64, b: u64, i: Int) -> Int {
  format.wide_lane(if i % 2 == 0 { a } else { b }, i / 2)
}

// The wide number whose halves are lane i of lows and of highs.
spec fn joined(format: Format, lows: u64, highs: u64, i: Int) -> Int {
  (format.lane(highs, i) << format.bits) + (format.lane(lows, i) & ((1 << format.bits) - 1))
}

// The lane that unzip moves to lane i.
spec fn zipped_lane(format: Format, i: Int) -> Int {
  if 2 * i < format.count { 2 * i } else { 2 * i + 1 - format.count }
}

proof fn unzipping_keeps_clamps(
  format: Format,
  zipped: Saturated,
  before: fn(Int) -> Int,
  after: fn(Int) -> Int,
) {
  require zipped.is_clamp_of(format, before)
  require every i in 0..8 {
    i >= format.count or after(i) == before(zipped_lane(format, i))
  }

  spec word = unzip(format, zipped.word)
  claim Saturated { ..zipped, word }.is_clamp_of(format, after)

  // Every lane goes somewhere, so none that was clamped is lost.
  prove every from in 0..8 {
    to = from / 2 + (if from % 2 == 0 { 0 } else { format.count / 2 })
    from >= format.count
      or (to < format.count
        and after(to) == before(from)
        and format.lane(word, to) == format.lane(zipped.word, from))
  } by {
    cases format
  }
}
