// The routines that the benchmark times. Their loops are written in several styles, as different
// authors would write them. Each reads from the address in `cursor` up to the one in `end`.
import eightlanes { Builder, Format, Half, Program, Register }
import ../demo/routines { cursor, end }

// A routine needs memory_size bytes to work on an input of size bytes.
pub data Job { name: Str, program: Program, size: Size, memory_size: Size }

// The size is that of one RGBA frame, in bytes.
pub fn for_pictures(size: Size) -> List<Job> {
  [
    Job { name: "brighten", program: routines.brighten(40), size, memory_size: size },
    Job { name: "crossfade", program: routines.crossfade(size, 77), size, memory_size: 2 * size },
    Job { name: "color key", program: color_key(size), size, memory_size: 2 * size },
    Job { name: "swap channels", program: swap_channels(), size, memory_size: size },
    Job { name: "double width", program: double_width(), size, memory_size: 3 * size },
    Job { name: "blur", program: blur(size), size, memory_size: 2 * size },
    Job { name: "differences", program: sum_differences(size), size, memory_size: 2 * size },
  ]
}

// The size is that of one track of 16-bit stereo, in bytes.
pub fn for_sounds(size: Size) -> List<Job> {
  [
    Job { name: "amplify", program: routines.amplify(400), size, memory_size: size },
    Job { name: "mix", program: mix(), size, memory_size: 2 * size },
    Job { name: "peak", program: peak(), size, memory_size: size },
    Job { name: "filter", program: filter(), size, memory_size: size + 64 },
    Job { name: "nested filter", program: nested_filter(), size, memory_size: 2 * size + 96 },
  ]
}

// The size is that of one track of 16-bit mono, in bytes.
pub fn for_mono(size: Size) -> List<Job> {
  memory_size = size + 30
  [
    Job { name: "mono filter", program: routines.filter(low_pass), size, memory_size },
    Job { name: "large taps", program: routines.filter([-20_000; 16]), size, memory_size },
    Job { name: "mono by hand", program: mono_filter_by_hand(), size, memory_size },
  ]
}

pub const low_pass: [i16; 16] = [
  -90, -210, -160, 480, 1850, 3620, 5100, 5794, 5794, 5100, 3620, 1850, 480, -160, -210, -90,
]

// Writes a loop that tests at its bottom.
fn repeat(edit code: Builder, step: Int, write_body: fn(edit Builder)) {
  code.label("again")
  write_body(edit code)
  code.add_constant(cursor, cursor, step)
  code.compare_words(cursor, end)
  code.jump_if(:less, "again")
}

// Replaces each pure green pixel with the one that's distance bytes after it.
fn color_key(distance: Int) -> Program {
  (key, front, back, mask) = (Register.r2, Register.r3, Register.r4, Register.r5)
  var code = Builder.new()
  code.set(key, 0xff00_ff00_ff00_ff00)
  repeat(edit code, 8, (edit body) => {
    body.load(front, cursor)
    body.load(back, cursor, distance)
    body.compare_equal(:u32x2, mask, front, key)
    body.select_bits(front, mask, back, front)
    body.store(front, cursor)
  })

  code.build()
}

// Turns RGBA into BGRA, in a loop that tests at its top.
fn swap_channels() -> Program {
  (order, pixels) = (Register.r2, Register.r3)
  var code = Builder.new()
  code.set(order, Format.u8x8.pack([2, 1, 0, 3, 6, 5, 4, 7]))
  code.label("test")
  code.compare_words(cursor, end)
  code.jump_if(:at_least, "done")
  code.load(pixels, cursor)
  code.shuffle(:u8x8, pixels, pixels, order)
  code.store(pixels, cursor)
  code.add_constant(cursor, cursor, 8)
  code.jump("test")
  code.label("done")
  code.build()
}

// Writes each pixel twice, after the input.
fn double_width() -> Program {
  (output, pixels, doubled) = (Register.r2, Register.r3, Register.r4)
  var code = Builder.new()
  code.move(output, end)
  repeat(edit code, 8, (edit body) => {
    body.load(pixels, cursor)
    for (half, offset) in [(Half.low, 0), (Half.high, 8)] {
      body.interleave(:u32x2, doubled, pixels, pixels, half)
      body.store(doubled, output, offset)
    }

    body.add_constant(output, output, 16)
  })

  code.build()
}

// Weights three pixels in a row by 1, 2 and 1, and writes the mean distance bytes further on.
fn blur(distance: Int) -> Program {
  (left, middle, right) = (Register.r2, Register.r3, Register.r4)
  (low, high, term) = (Register.r5, Register.r6, Register.r7)
  var code = Builder.new()
  repeat(edit code, 8, (edit body) => {
    for i, pixels in [left, middle, right] { body.load(pixels, cursor, 4 * i) }
    for (sum, half) in [(low, Half.low), (high, Half.high)] {
      body.widen(:u8x8, sum, middle, half)
      body.shift_left(:u16x4, sum, sum, 1)
      for side in [left, right] {
        body.widen(:u8x8, term, side, half)
        body.add(:u16x4, sum, sum, term)
      }

      body.shift_right(:u16x4, sum, sum, 2)
    }

    body.narrow(:u16_to_u8, middle, low, high)
    body.store(middle, cursor, distance)
  })

  code.build()
}

// Leaves in r2 the sum of the differences between each byte and the one distance bytes after it.
fn sum_differences(distance: Int) -> Program {
  (total, first, second, gaps) = (Register.r2, Register.r3, Register.r4, Register.r5)
  var code = Builder.new()
  code.set(total, 0)
  repeat(edit code, 8, (edit body) => {
    body.load(first, cursor)
    body.load(second, cursor, distance)
    body.maximum(:u8x8, gaps, first, second)
    body.minimum(:u8x8, first, first, second)
    body.subtract(:u8x8, gaps, gaps, first)
    for format in [Format.u8x8, Format.u16x4, Format.u32x2] {
      body.widen(format, first, gaps, :low)
      body.widen(format, second, gaps, :high)
      body.add_words(gaps, first, second)
    }

    body.add_words(total, total, gaps)
  })

  code.build()
}

// Adds the track that follows the input to it, in a loop that counts down.
fn mix() -> Program {
  (other, words_left, zero) = (Register.r2, Register.r3, Register.r4)
  (first, second) = (Register.r5, Register.r6)
  var code = Builder.new()
  code.move(other, end)
  code.shift_word_right(words_left, end, 3)
  code.label("again")
  code.load(first, cursor)
  code.load(second, other)
  code.add(:i16x4, first, first, second, :saturate)
  code.store(first, cursor)
  code.add_constant(cursor, cursor, 8)
  code.add_constant(other, other, 8)
  code.add_constant(words_left, words_left, -1)
  code.compare_words(words_left, zero)
  code.jump_if(:not_equal, "again")
  code.build()
}

// Leaves the loudest sample of each lane in r2.
fn peak() -> Program {
  (peaks, zero, samples, negated) = (Register.r2, Register.r3, Register.r4, Register.r5)
  var code = Builder.new()
  code.set(peaks, 0)
  repeat(edit code, 8, (edit body) => {
    body.load(samples, cursor)
    body.subtract(:i16x4, negated, zero, samples, :saturate)
    body.maximum(:i16x4, samples, samples, negated)
    body.maximum(:i16x4, peaks, peaks, samples)
  })

  code.build()
}

// A 16-tap filter that works in place, a frame at a time. r8 to r15 each hold two taps.
fn filter() -> Program {
  (sums, frames, products) = (Register.r2, Register.r3, Register.r4)
  taps = low_pass.map(tap => Int(tap))
  var code = Builder.new()
  for i, pair in Register.all[8..] {
    code.set(pair, Format.i16x4.pack([taps[2 * i], taps[2 * i], taps[2 * i + 1], taps[2 * i + 1]]))
  }

  repeat(edit code, 4, (edit body) => {
    body.xor_bits(sums, sums, sums)
    for i, pair in Register.all[8..] {
      body.load(frames, cursor, 8 * i)
      for half in Half.all {
        body.multiply_widening(:i16x4, products, frames, pair, half)
        body.add(:i32x2, sums, sums, products)
      }
    }

    body.shift_right(:i32x2, sums, sums, 15)
    body.narrow(:i32_to_i16, sums, sums, sums, :saturate)
    body.store(sums, cursor, 0, :bytes4)
  })

  code.build()
}

// A 16-tap filter with an inner loop over its taps. After the input come 64 bytes of padding, then
// the taps, and then the output.
fn nested_filter() -> Program {
  (low, high, frames, products) = (Register.r2, Register.r3, Register.r4, Register.r5)
  (source, tap_address, taps_end) = (Register.r6, Register.r7, Register.r8)
  (tap, output) = (Register.r9, Register.r10)
  var code = Builder.new()
  code.add_constant(taps_end, end, 96)
  repeat(edit code, 8, (edit body) => {
    body.set(low, 0)
    body.set(high, 0)
    body.move(source, cursor)
    body.add_constant(tap_address, end, 64)
    body.label("tap")
    body.load(frames, source)
    body.load(tap, tap_address, 0, :bytes2)
    body.broadcast(:i16x4, tap, tap)
    for (sums, half) in [(low, Half.low), (high, Half.high)] {
      body.multiply_widening(:i16x4, products, frames, tap, half)
      body.add(:i32x2, sums, sums, products)
    }

    body.add_constant(source, source, 4)
    body.add_constant(tap_address, tap_address, 2)
    body.compare_words(tap_address, taps_end)
    body.jump_if(:less, "tap")
    for sums in [low, high] { body.shift_right(:i32x2, sums, sums, 15) }
    body.narrow(:i32_to_i16, frames, low, high, :saturate)
    body.add_words(output, taps_end, cursor)
    body.store(frames, output)
  })

  code.build()
}

// The same as routines.filter, with no instruction that sums across lanes or rounds.
fn mono_filter_by_hand() -> Program {
  (sums, samples, products, half_step) = (Register.r2, Register.r3, Register.r4, Register.r5)
  var code = Builder.new()
  code.set(half_step, 1 << 14)
  for i, four in Register.all[8..12] {
    code.set(four, Format.i16x4.pack(low_pass[4 * i..4 * i + 4].map(tap => Int(tap))))
  }

  repeat(edit code, 2, (edit body) => {
    body.move(sums, half_step)
    for i, four in Register.all[8..12] {
      body.load(samples, cursor, 8 * i)
      for half in Half.all {
        body.multiply_widening(:i16x4, products, samples, four, half)
        body.add(:i32x2, sums, sums, products)
      }
    }

    body.shift_word_right(products, sums, 32)
    body.add(:i32x2, sums, sums, products)
    body.shift_right(:i32x2, sums, sums, 15)
    body.narrow(:i32_to_i16, sums, sums, sums, :saturate)
    body.store(sums, cursor, 0, :bytes2)
  })

  code.build()
}

// The same as routines.compare_blocks, with no instruction that sums across lanes.
pub fn compare_blocks_by_hand() -> Program {
  (first_row, second_row) = (Register.r5, Register.r6)
  (first, second, gaps, sums) = (Register.r7, Register.r8, Register.r11, routines.difference)
  (rows_done, row_count) = (Register.r9, Register.r10)
  var code = Builder.new()
  code.set(sums, 0)
  code.set(rows_done, 0)
  code.set(row_count, 16)
  code.move(first_row, routines.first_block)
  code.move(second_row, routines.second_block)
  code.label("row")
  for offset in [0, 8] {
    code.load(first, first_row, offset)
    code.load(second, second_row, offset)
    code.maximum(:u8x8, gaps, first, second)
    code.minimum(:u8x8, first, first, second)
    code.subtract(:u8x8, gaps, gaps, first)
    for half in Half.all {
      code.widen(:u8x8, first, gaps, half)
      code.add(:u16x4, sums, sums, first)
    }
  }

  code.add_words(first_row, first_row, routines.first_row_length)
  code.add_words(second_row, second_row, routines.second_row_length)
  code.add_constant(rows_done, rows_done, 1)
  code.compare_words(rows_done, row_count)
  code.jump_if(:less, "row")
  for format in [Format.u16x4, Format.u32x2] {
    code.widen(format, first, sums, :low)
    code.widen(format, second, sums, :high)
    code.add_words(sums, first, second)
  }

  code.build()
}
