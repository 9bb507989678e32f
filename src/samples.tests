// Inputs for the tests. Wide lanes would almost never land on an edge by chance.
import random { Rng }
import ./format { Format }
import ./masks { Saturated }
import ./plain

// Each lane is at or beside a place where something overflows, or else is random.
pub fn edgy_word(format: Format, edit rng: Rng) -> u64 {
  shape = plain.shape(format)
  half_lane = i128(1) << (32 / shape.count)
  edges = [0, shape.modulus() / 2, half_lane, half_lane / 2, -half_lane / 2]
  shape.join(List.filled_by(shape.count, _ => {
    if rng.chance(0.3) { i128(rng.next()) } else { edges[rng.below(5)] + i128(rng.below(5) - 2) }
  }))
}

// Each wide lane is at or beside one of its own limits, or a tie that decides whether it fits a
// narrow lane once it's been divided by 2^count and rounded.
pub fn edgy_wide_word(format: Format, count: Int, edit rng: Rng) -> u64 {
  (narrow, wide) = (plain.shape(format), plain.shape(format).wide())
  edges = [0, narrow.lowest, narrow.highest + 1, narrow.modulus()]
  ties = edges.map(edge => ((2 * edge - 1) << count) / 2) + [wide.lowest, wide.highest]
  wide.join(List.filled_by(wide.count, _ => {
    if rng.chance(0.2) { i128(rng.next()) } else { ties[rng.below(6)] + i128(rng.below(5) - 2) }
  }))
}

// Visits many inputs, each of which is a format and two words.
pub fn each_input(visit: fn(Format, u64, u64)) {
  var rng = random.new(1)
  for format in Format.all {
    for _ in 0..500 {
      visit(format, edgy_word(format, edit rng), edgy_word(format, edit rng))
    }
  }
}

// Puts a result in the form that the plain version returns.
pub fn parts(result: Saturated) -> (u64, Bool) { (result.word, result.was_clamped) }
