// Inputs for the tests. Wide lanes would almost never land on an edge by chance.
import random { Rng }
import ./format { Format }
import ./masks { Saturated }
import ./plain

// Each lane is at or beside a place where something overflows, or else is random.
pub fn edgy_word(format: Format, edit rng: Rng) -> u64 {
  shape = plain.shape(format)
  half_lane = i128(1) << (32 / shape.count)
  edges = [0, shape.modulus() / 2, half_lane, half_lane / 2, -half_lane / 2]
  shape.join(List.filled_by(shape.count, _ => {
    if rng.chance(0.3) { i128(rng.next()) } else { edges[rng.below(5)] + i128(rng.below(5) - 2) }
  }))
}

// Visits many pairs of words in every format.
pub fn each_pair(visit: fn(Format, u64, u64)) {
  var rng = random.new(1)
  for format in Format.all {
    for _ in 0..500 {
      visit(format, edgy_word(format, edit rng), edgy_word(format, edit rng))
    }
  }
}

// Puts a result in the form that the plain version returns.
pub fn parts(result: Saturated) -> (u64, Bool) { (result.word, result.was_clamped) }
