// Runs the demo's routines and a loop of pairs at full size, and checks every byte against ordinary
// arithmetic. The sizes aren't whole words, so the leftovers are checked too.
import arrays
import eightlanes { Builder, Core, Fault }
import random
import ../bench/jobs
import ../demo/routines
import ./checks { Mismatch }

const pixel_bytes = 3840 * 2160 * 4 + 3
const sample_count = 180 * 48_000 * 2 + 3

fn main() {
  var rng = random.new(1)
  pixels = rng.bytes(2 * pixel_bytes)
  check_brighten(pixels[..pixel_bytes])
  for distance in [pixel_bytes, -pixel_bytes, -1, -4, -4 * 3840, -300_001] {
    check_crossfade(pixels[..pixel_bytes + distance.abs()], distance)
  }

  check_row_above()
  check_amplify(rng.bytes(2 * sample_count))
  check_compare_blocks(pixels)
  check_pairs(pixels[..pixel_bytes + 8])
  for taps in [jobs.low_pass, arrays.map(jobs.low_pass, tap => -5 * tap)] {
    check_filter(rng.bytes(2 * (sample_count + 15)), taps)
  }
}

fn check_brighten(pixels: [u8]) {
  var core = routines.core_for(pixels, pixels.size)
  _ = core.run(routines.brighten(40))
  for index, pixel in pixels {
    if core.memory[index] != min(Int(pixel) + 40, 255) {
      fail Mismatch { what: "brighten, at {index}" }
    }
  }
}

fn check_crossfade(pixels: [u8], distance: Int) {
  first = max(-distance, 0)
  var core = routines.core_for(pixels, first + pixel_bytes)
  core.set(routines.cursor, u64(first))
  _ = core.run(routines.crossfade(distance, 77))
  for index, pixel in pixels {
    expected = if first <= index < first + pixel_bytes {
      (Int(pixel) * (256 - 77) + Int(pixels[index + distance]) * 77) / 256
    } else {
      Int(pixel)
    }

    if core.memory[index] != expected { fail Mismatch { what: "crossfade {distance}, at {index}" } }
  }
}

// Blends each row of a striped gray frame with the one above it.
fn check_row_above() {
  (width, height) = (3840, 2160)
  stripes = List.filled_by(width * height, i => if i / width % 2 == 0 { u8(0) } else { 200 })
  var core = routines.core_for(stripes, stripes.size)
  core.set(routines.cursor, u64(width))
  _ = core.run(routines.crossfade(-width, 64))
  for index, pixel in core.memory {
    row = index / width
    expected = if row == 0 { 0 } else if row % 2 == 1 { 150 } else { 50 }
    if pixel != expected { fail Mismatch { what: "row above, at {index}" } }
  }
}

fn check_amplify(sound: [u8]) {
  var core = routines.core_for(sound, sound.size)
  _ = core.run(routines.amplify(400))
  for index in 0..sample_count {
    expected = (sample_at(sound, index) * 400).floor_div(256).clamp(-32_768, 32_767)
    if sample_at(core.memory, index) != expected { fail Mismatch { what: "amplify, at {index}" } }
  }
}

fn check_filter(sound: [u8], taps: [i16; 16]) {
  var core = routines.core_for(sound, 2 * sample_count)
  _ = core.run(routines.filter(taps))
  for index in 0..sample_count {
    var sum = 16_384
    for k, tap in taps { sum += sample_at(sound, index + k) * tap }
    expected = sum.floor_div(32_768).clamp(-32_768, 32_767)
    if sample_at(core.memory, index) != expected { fail Mismatch { what: "filter, at {index}" } }
  }
}

// Compares each block of a gray 4K frame with one from an image whose rows are a little longer.
fn check_compare_blocks(pixels: [u8]) {
  (width, height, other_width) = (3840, 2160, 3851)
  var core = Core.new(pixels)
  program = routines.compare_blocks()
  core.set(routines.first_row_length, u64(width))
  core.set(routines.second_row_length, u64(other_width))
  for index in 0..(width / 16) * (height / 16) {
    (left, top) = (index % (width / 16) * 16, index / (width / 16) * 16)
    (first, second) = (top * width + left, width * height + top * other_width + left + 3)
    var expected = 0
    for y in 0..16 {
      for x in 0..16 {
        expected += (
          Int(pixels[first + y * width + x]) - pixels[second + y * other_width + x]
        ).abs()
      }
    }

    core.set(routines.first_block, u64(first))
    core.set(routines.second_block, u64(second))
    _ = core.run(program)
    if core.get(routines.difference) != expected {
      fail Mismatch { what: "compare_blocks, at {index}" }
    }
  }
}

// Swaps each two words until it runs off the end of memory, where there's only room for one.
fn check_pairs(bytes: [u8]) {
  var code = Builder.new(), core = Core.new(bytes)
  code.label("again")
  code.load_pair(:r2, :r3, :r0)
  code.store_pair(:r3, :r2, :r0)
  code.add_constant(:r0, :r0, 16)
  code.compare_words(:r0, :r1)
  code.jump_if(:less, "again")
  core.set(:r1, u64(bytes.size))

  whole = bytes.size.round_down(16)
  _ = core.run(code.build()) catch Fault(fault) {
    if fault.reason != :bad_address(u64(whole)) { fail fault }
  }

  for index, byte in core.memory {
    if byte != bytes[if index < whole { index ^ 8 } else { index }] {
      fail Mismatch { what: "pairs, at {index}" }
    }
  }

  if core.get(:r0) != whole { fail Mismatch { what: "pairs, at {whole}" } }
}

fn sample_at(sound: [u8], index: Int) -> Int { i16.wrap(sound.load_le16(2 * index)) }
