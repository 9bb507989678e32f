import eightlanes { Fault, Flags, Report }
import random

test "brighten" (pixels: List<u8>, amount: u8) {
  var core = core_for(pixels, pixels.size)
  report = core.run(brighten(amount))
  expect core.memory == pixels.map(pixel => u8(min(Int(pixel) + amount, 255)))
  expect report.flags.saturated == pixels.any(pixel => Int(pixel) + amount > 255)
}

test "crossfade" (pairs: List<(u8, u8)>, weight: u8) {
  others = pairs.map(pair => pair.1)
  var core = core_for(pairs.map(pair => pair.0) + others, pairs.size)
  _ = core.run(crossfade(pairs.size, weight))
  blended = pairs.map(
    ((pixel, other)) => u8((Int(pixel) * (256 - Int(weight)) + Int(other) * weight) / 256)
  )
  expect core.memory == blended + others
}

fn fade(edit core: Core, from: Int, to: Int, distance: Int, weight: u8) -> Report {
  core.set(cursor, u64.wrap(from))
  core.set(end, u64.wrap(to))
  core.run(crossfade(distance, weight))
}

// The two stretches may overlap either way, be empty, or run off either end of memory.
test "each pixel is blended with the other as it was, at any distance" (seed: u64, weight: u8) {
  var rng = random.new(seed)
  for size in [rng.below(40), rng.below(300), rng.below(5000)] {
    pixels = rng.bytes(size)
    (from, to) = (rng.below(size / 2 + 2) - 1, size + 1 - rng.below(size * 2 / 3 + 2))
    reach = if rng.chance(0.5) { 10 } else { size / 2 }
    distance = rng.below(2 * reach + 1) - reach
    var core = Core.new(pixels)
    if from < to and (min(from, from + distance) < 0 or max(to, to + distance) > size) {
      expect fade(edit core, from, to, distance, weight) fails Fault { reason: :bad_address(_), .. }
      if distance < 0 { expect core.memory == pixels }
      continue
    }

    report = fade(edit core, from, to, distance, weight)
    expect core.memory == List.filled_by(size, i => {
      if not from <= i < to { return pixels[i] }
      u8((Int(pixels[i]) * (256 - Int(weight)) + Int(pixels[i + distance]) * weight) / 256)
    })

    expect core.get(cursor) == u64.wrap(max(from, to)) and core.get(end) == u64.wrap(to)
    expect report.flags == Flags {} and Register.all[9..].all(register => core.get(register) == 0)
  }
}

test "a row is blended with itself, one pixel to the left" {
  var core = Core.new(List.filled_by(12, i => u8(10 * i)))
  _ = fade(edit core, 1, 12, -1, 128)
  expect core.memory == [0, 5, 15, 25, 35, 45, 55, 65, 75, 85, 95, 105]
  expect core.get(cursor) == 12 and core.get(end) == 12
}

test "stripes blend to gray, with the stripe before or the one after" {
  (distance, cycles) = each((-4, 80), (4, 74))
  var core = Core.new(List.filled_by(24, i => if i % 8 < 4 { u8(0) } else { 200 }))
  report = fade(edit core, 4, 20, distance, 128)
  expect core.memory == List.filled(4, u8(0)) + List.filled(16, u8(100)) + List.filled(4, u8(200))
  expect report.cycles == cycles
}

test "amplify" (samples: List<i16>, gain: i16) {
  var core = core_for(bytes_of(samples.map(sample => Int(sample))), 2 * samples.size)
  report = core.run(amplify(gain))
  exact = samples.map(sample => (Int(sample) * gain).floor_div(256))
  clipped = exact.map(sample => sample.clamp(-32_768, 32_767))
  expect core.memory == bytes_of(clipped)
  expect report.flags.saturated == (clipped != exact)
}

fn expect_filtered(samples: [Int], taps: [i16; 16]) {
  count = samples.size - 15
  var core = core_for(bytes_of(samples), 2 * count)
  report = core.run(filter(taps))
  exact = List.filled_by(count, n => {
    (List.filled_by(16, k => samples[n + k] * taps[k]).sum() + 16_384).floor_div(32_768)
  })

  clipped = exact.map(sample => sample.clamp(-32_768, 32_767))
  expect core.memory == bytes_of(clipped + samples[count..])
  expect report.flags.saturated == (clipped != exact)
}

test "filter" (count: u8, seed: u64) {
  var rng = random.new(seed), taps = [i16(0); 16]
  (tap_shift, sample_shift) = (rng.below(6), rng.below(4))
  for edit tap in taps { tap = i16.wrap(rng.next()) >> tap_shift }
  expect_filtered(
    List.filled_by(Int(count) + 15, _ => Int(i16.wrap(rng.next()) >> sample_shift)),
    taps,
  )
}

test "the loudest samples can't overflow a filter's sums, whatever its taps" {
  var rng = random.new(1), taps = [each(i16(0), -32_768, 32_767); 16]
  (taps[0], taps[1]) = (each(i16(-32_768), 32_767), each(i16(-32_768), -32_767, 32_767))
  noise = List.filled_by(400, _ => if rng.chance(0.5) { -32_768 } else { 32_767 })
  expect_filtered(List.filled(16, -32_768) + List.filled(16, 32_767) + noise, taps)
}

test "a filter rounds a half up, and takes 29 cycles a sample, or 40 with large taps" {
  var taps = [i16(0); 16]
  (last, cycles) = each((i16(0), 29), (-32_768, 40))
  (taps[0], taps[14], taps[15]) = (16_384, last, last)
  var core = core_for(bytes_of([5, -5] + List.filled(15, 0)), 4)
  expect core.run(filter(taps)).cycles == 10 + 2 * cycles
  expect core.memory == bytes_of([3, -2] + List.filled(15, 0))
}

fn bytes_of(samples: [Int]) -> List<u8> {
  var bytes = List<u8>()
  for sample in samples { bytes.put_le16(u16.wrap(sample)) }
  bytes
}

// Rows may overlap, or go up through memory. The blocks touch each end of it.
test "compare_blocks" (first_length: i8, second_length: i8, seed: u64) {
  var rng = random.new(seed)
  lengths = [Int(first_length), Int(second_length)]
  sizes = lengths.map(length => 15 * length.abs() + 16)
  tops = [max(0, -15 * lengths[0]), sizes[0] + max(0, -15 * lengths[1])]
  pixels = rng.bytes(sizes.sum())
  var core = Core.new(pixels), expected = 0
  for y in 0..16 {
    for x in 0..16 {
      (a, b) = (pixels[tops[0] + y * lengths[0] + x], pixels[tops[1] + y * lengths[1] + x])
      expected += (Int(a) - b).abs()
    }
  }

  core.set(first_block, u64(tops[0]))
  core.set(second_block, u64(tops[1]))
  core.set(first_row_length, u64.wrap(first_length))
  core.set(second_row_length, u64.wrap(second_length))
  for _ in 0..2 {
    expect core.run(compare_blocks()).cycles == 245
    expect core.get(difference) == expected and core.memory == pixels
  }
}

test "black and white blocks are as different as can be" {
  var core = Core.new(List.filled(16, u8(0)) + List.filled(16, u8(255)))
  core.set(second_block, 16)
  _ = core.run(compare_blocks())
  expect core.get(difference) == 256 * 255
}

test "blocks from images with odd row lengths are compared in 245 cycles" {
  var core = Core.new(List.filled(16 * 17, u8(0)) + List.filled(16 * 33, u8(255)))
  core.set(second_block, 16 * 17)
  core.set(first_row_length, 17)
  core.set(second_row_length, 33)
  expect core.run(compare_blocks()).cycles == 245 and core.get(difference) == 65_280
}
