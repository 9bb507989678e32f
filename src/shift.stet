// Shifts every lane by the same count. The whole word is shifted, and the bits that crossed into
// another lane are masked away.
import ./format { Format }
import ./masks { Saturated }

// A count of a lane's width or more shifts all of its bits out.
pub type ShiftCount = Int where 0 <= it < 64

internal inline fn left(format: Format, word: u64, count: ShiftCount) -> u64 {
  claim format.holds(result, i => format.wrapped(format.lane(word, i) << count)) by bits

  (word & staying_bits(format, count)) <<% count
}

// Rounds down. A negative lane is inverted around the shift, so the zeros that come in become ones.
internal inline fn right(format: Format, word: u64, count: ShiftCount) -> u64 {
  claim format.holds(result, i => format.lane(word, i) >> count) by bits

  negatives = masks.fill(format, word & format.sign_bits())
  (((word ^ negatives) >> count) & staying_bits(format, count)) ^ negatives
}

// Rounds to the nearest number, and a half up. The last bit that's shifted out is added afterward,
// when there's room for it. Signed lanes are lifted into the unsigned range, and what's left of the
// lift is then taken away.
internal inline fn right_rounding(format: Format, word: u64, count: ShiftCount) -> u64 {
  claim format.holds(result, i => rounded(format.lane(word, i), count)) by bits

  (lift, staying) = (format.sign_bits(), staying_bits(format, count))
  can_round_up = 0 < count <= format.bits - Int(format.is_signed)
  lifted = word ^ lift
  halves = (lifted >> max(count - 1, 0)) & (if can_round_up { format.low_bits() } else { 0 })
  (((lifted >> count) & staying) +% halves +% (lift -% ((lift >> count) & staying))) ^ lift
}

// A lane has overflowed if shifting it back doesn't restore it.
internal inline fn left_saturating(format: Format, word: u64, count: ShiftCount) -> Saturated {
  // This is is_clamp_of in two parts, since the prover doesn't manage them together.
  claim format.holds(result.word, i => format.clamped(format.lane(word, i) << count)) by bits
  claim result.was_clamped
    == not format.holds(result.word, i => format.lane(word, i) << count) by bits

  shifted = left(format, word, count)
  overflows = masks.nonzero_lanes(format, right(format, shifted, count) ^ word)
  limits = if format.is_signed { masks.signed_limits(format, word) } else { u64.max_value() }
  masks.saturate(format, shifted, overflows, limits)
}

// All of each lane but its highest count bits.
inline fn staying_bits(format: Format, count: ShiftCount) -> u64 {
  (format.low_bits() <<% max(format.bits - count, 0)) -% format.low_bits()
}

// The whole number that's nearest to n / 2^count. A half goes up.
internal spec fn rounded(n: Int, count: ShiftCount) -> Int { (n + ((1 << count) >> 1)) >> count }
