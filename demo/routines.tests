import random

test "brighten" (pixels: List<u8>, amount: u8) {
  var core = core_for(pixels, pixels.size)
  report = core.run(brighten(amount))
  expect core.memory == pixels.map(pixel => u8(min(Int(pixel) + amount, 255)))
  expect report.flags.saturated == pixels.any(pixel => Int(pixel) + amount > 255)
}

test "crossfade" (pairs: List<(u8, u8)>, weight: u8) {
  others = pairs.map(pair => pair.1)
  var core = core_for(pairs.map(pair => pair.0) + others, pairs.size)
  _ = core.run(crossfade(pairs.size, weight))
  blended = pairs.map(
    ((pixel, other)) => u8((Int(pixel) * (256 - Int(weight)) + Int(other) * weight) / 256)
  )
  expect core.memory == blended + others
}

test "amplify" (samples: List<i16>, gain: i16) {
  var core = core_for(bytes_of(samples.map(sample => Int(sample))), 2 * samples.size)
  report = core.run(amplify(gain))
  exact = samples.map(sample => (Int(sample) * gain).floor_div(256))
  clipped = exact.map(sample => sample.clamp(-32_768, 32_767))
  expect core.memory == bytes_of(clipped)
  expect report.flags.saturated == (clipped != exact)
}

fn bytes_of(samples: [Int]) -> List<u8> {
  var bytes = List<u8>()
  for sample in samples { bytes.put_le16(u16.wrap(sample)) }
  bytes
}

// Rows may overlap, or go up through memory. The blocks touch each end of it.
test "compare_blocks" (first_length: i8, second_length: i8, seed: u64) {
  var rng = random.new(seed)
  lengths = [Int(first_length), Int(second_length)]
  sizes = lengths.map(length => 15 * length.abs() + 16)
  tops = [max(0, -15 * lengths[0]), sizes[0] + max(0, -15 * lengths[1])]
  pixels = rng.bytes(sizes.sum())
  var core = Core.new(pixels), expected = 0
  for y in 0..16 {
    for x in 0..16 {
      (a, b) = (pixels[tops[0] + y * lengths[0] + x], pixels[tops[1] + y * lengths[1] + x])
      expected += (Int(a) - b).abs()
    }
  }

  core.set(first_block, u64(tops[0]))
  core.set(second_block, u64(tops[1]))
  core.set(first_row_length, u64.wrap(first_length))
  core.set(second_row_length, u64.wrap(second_length))
  for _ in 0..2 {
    expect core.run(compare_blocks()).cycles == 277
    expect core.get(difference) == expected and core.memory == pixels
  }
}

test "black and white blocks are as different as can be" {
  var core = Core.new(List.filled(16, u8(0)) + List.filled(16, u8(255)))
  core.set(second_block, 16)
  _ = core.run(compare_blocks())
  expect core.get(difference) == 256 * 255
}
