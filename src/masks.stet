// What the packed operations share. They make a decision for every lane at once, as a word that
// has each lane's answer in its top bit, and then use it to choose between whole words.
import ./format { Format }

// The result of a saturating operation. was_clamped is true if some lane's exact result didn't fit.
internal data Saturated { word: u64, was_clamped: Bool }

// Takes the bits of if_set where the mask has ones, and those of if_clear where it has zeros.
internal inline fn select(mask: u64, if_set: u64, if_clear: u64) -> u64 {
  claim result == (if_set & mask) | (if_clear & ~mask)

  if_clear ^ ((if_clear ^ if_set) & mask)
}

// Fills each lane whose top bit is set with ones. No other bit of tops may be set.
internal inline fn fill(format: Format, tops: u64) -> u64 {
  (tops <<% 1) -% (tops >> (format.bits - 1))
}

// Sets the top bit of each lane that isn't zero. Any lower bit that's set carries into it.
internal inline fn nonzero_lanes(format: Format, word: u64) -> u64 {
  tops = format.top_bits
  (((word & ~tops) +% ~tops) | word) & tops
}

// Has the lowest signed number in each lane where signs is negative, and the highest in the others.
internal inline fn signed_limits(format: Format, signs: u64) -> u64 {
  ~format.top_bits +% ((signs & format.top_bits) >> (format.bits - 1))
}

// Replaces each lane whose top bit is set in overflows with that lane of limits.
internal inline fn saturate(
  format: Format,
  wrapped: u64,
  overflows: u64,
  limits: u64,
) -> Saturated {
  Saturated { word: select(fill(format, overflows), limits, wrapped), was_clamped: overflows != 0 }
}

// Whether each lane i holds exact(i), clamped to its range, and was_clamped says if that changed
// any.
internal spec fn Saturated.is_clamp_of(self, format: Format, exact: fn(Int) -> Int) -> Bool {
  format.holds(@word, i => format.clamped(exact(i)))
    and @was_clamped == not format.holds(@word, exact)
}

// The same, for wide lanes.
internal spec fn Saturated.is_wide_clamp_of(self, format: Format, exact: fn(Int) -> Int) -> Bool {
  format.holds_wide(@word, i => format.wide_clamped(exact(i)))
    and @was_clamped == not format.holds_wide(@word, exact)
}
