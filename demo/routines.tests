test "brighten" (pixels: List<u8>, amount: u8) {
  var core = core_for(pixels, pixels.size)
  report = core.run(brighten(amount))
  expect core.memory == pixels.map(pixel => u8(min(Int(pixel) + amount, 255)))
  expect report.flags.saturated == pixels.any(pixel => Int(pixel) + amount > 255)
}

test "crossfade" (pairs: List<(u8, u8)>, weight: u8) {
  others = pairs.map(pair => pair.1)
  var core = core_for(pairs.map(pair => pair.0) + others, pairs.size)
  _ = core.run(crossfade(pairs.size, weight))
  blended = pairs.map(
    ((pixel, other)) => u8((Int(pixel) * (256 - Int(weight)) + Int(other) * weight) / 256)
  )
  expect core.memory == blended + others
}

test "amplify" (samples: List<i16>, gain: i16) {
  var core = core_for(bytes_of(samples.map(sample => Int(sample))), 2 * samples.size)
  report = core.run(amplify(gain))
  exact = samples.map(sample => (Int(sample) * gain).floor_div(256))
  clipped = exact.map(sample => sample.clamp(-32_768, 32_767))
  expect core.memory == bytes_of(clipped)
  expect report.flags.saturated == (clipped != exact)
}

fn bytes_of(samples: [Int]) -> List<u8> {
  var bytes = List<u8>()
  for sample in samples { bytes.put_le16(u16.wrap(sample)) }
  bytes
}
