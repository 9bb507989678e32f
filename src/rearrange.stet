// Moves lanes around without changing their numbers.
import ./arithmetic
import ./format { Format }
import ./masks

// The low half of a word has lane 0.
pub type Half = low | high

internal inline fn Half.of(self, word: u64) -> u32 {
  u32.wrap(if self == :low { word } else { word >> 32 })
}

internal spec fn Half.start(self, format: Format) -> Int {
  if self == :low { 0 } else { format.count / 2 }
}

// Alternates the lanes in one half of a with those in the same half of b.
internal inline fn interleave(format: Format, half: Half, a: u64, b: u64) -> u64 {
  claim format.holds(result, i => {
    format.lane(if i % 2 == 0 { a } else { b }, half.start(format) + i / 2)
  }) by bits

  spread(format, half.of(a)) | (spread(format, half.of(b)) <<% format.bits)
}

// Copies lane 0 to every lane.
internal inline fn broadcast(format: Format, word: u64) -> u64 {
  claim format.holds(result, _ => format.lane(word, 0)) by { cases format }

  (word & format.first_lane_mask()) *% format.low_bits()
}

internal inline fn is_uniform(format: Format, word: u64) -> Bool { word == broadcast(format, word) }

// Each lane of indexes picks a lane of the word, modulo the number of lanes.
internal inline fn shuffle(format: Format, word: u64, indexes: u64) -> u64 {
  claim format.holds(
    result,
    i => format.lane(word, format.lane(indexes, i) & (format.count - 1)),
  ) by bits

  // A lane whose source is n lanes above it takes its number from the word rotated by n lanes.
  // Each bit of n rules out half of the rotations.
  distances = arithmetic.subtract(format, indexes, lane_numbers(format))
  ones = lanes_with_bit(format, distances, 0)
  nearest = choose_rotation(format, word, ones, 0)
  if format.count == 2 { return nearest }

  twos = lanes_with_bit(format, distances, 1)
  near = masks.select(twos, choose_rotation(format, word, ones, 2), nearest)
  if format.count == 4 { return near }

  far = masks.select(
    twos,
    choose_rotation(format, word, ones, 6),
    choose_rotation(format, word, ones, 4),
  )
  masks.select(lanes_with_bit(format, distances, 2), far, near)
}

// Moves lane i to lane 2 * i, and leaves zeros between them.
internal inline fn spread(format: Format, lanes: u32) -> u64 {
  var word = u64(lanes)
  if format.bits <= 16 { word = (word | (word <<% 16)) & 0x0000_ffff_0000_ffff }
  if format.bits == 8 { word = (word | (word <<% 8)) & 0x00ff_00ff_00ff_00ff }
  word
}

// Rotates the word down by a number of lanes, or by one more where the mask is set.
inline fn choose_rotation(format: Format, word: u64, mask: u64, lanes: Int) -> u64 {
  rotated = word.rotate_right(lanes * format.bits)
  masks.select(mask, rotated.rotate_right(format.bits), rotated)
}

inline fn lanes_with_bit(format: Format, word: u64, bit: Int) -> u64 {
  ((word >> bit) & format.low_bits()) *% format.first_lane_mask()
}

table lane_numbers(format: Format) -> u64 {
  :u8x8 or :i8x8   => 0x0706_0504_0302_0100
  :u16x4 or :i16x4 => 0x0003_0002_0001_0000
  :u32x2 or :i32x2 => 0x0000_0001_0000_0000
}
