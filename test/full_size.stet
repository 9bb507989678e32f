// Runs the demo's routines at full size, and checks every byte against ordinary arithmetic. The
// sizes aren't whole words, so the leftovers are checked too.
import random
import ../demo/routines

const pixel_bytes = 3840 * 2160 * 4 + 3
const sample_count = 180 * 48_000 * 2 + 3

data Mismatch { routine: Text, index: Int }

fn main() {
  var rng = random.new(1)
  pixels = rng.bytes(2 * pixel_bytes)
  check_brighten(pixels[..pixel_bytes])
  check_crossfade(pixels)
  check_amplify(rng.bytes(2 * sample_count))
}

fn check_brighten(pixels: [u8]) {
  var core = routines.core_for(pixels, pixels.size)
  _ = core.run(routines.brighten(40))
  for index, pixel in pixels {
    if core.memory[index] != min(Int(pixel) + 40, 255) {
      fail Mismatch { routine: "brighten", index }
    }
  }
}

fn check_crossfade(frames: [u8]) {
  var core = routines.core_for(frames, pixel_bytes)
  _ = core.run(routines.crossfade(pixel_bytes, 77))
  for index in 0..pixel_bytes {
    expected = (Int(frames[index]) * (256 - 77) + Int(frames[pixel_bytes + index]) * 77) / 256
    if core.memory[index] != expected { fail Mismatch { routine: "crossfade", index } }
  }
}

fn check_amplify(sound: [u8]) {
  var core = routines.core_for(sound, sound.size)
  _ = core.run(routines.amplify(400))
  for index in 0..sample_count {
    expected = (sample_at(sound, index) * 400).floor_div(256).clamp(-32_768, 32_767)
    if sample_at(core.memory, index) != expected { fail Mismatch { routine: "amplify", index } }
  }
}

fn sample_at(sound: [u8], index: Int) -> Int { i16.wrap(sound.load_le16(2 * index)) }
