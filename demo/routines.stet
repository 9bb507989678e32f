// Routines to start from. All but compare_blocks change memory in place, from the address in the
// register `cursor` up to the one in `end`.
import eightlanes { Access, Builder, Core, Format, Half, Program, Register }

pub const cursor = Register.r0
pub const end = Register.r1

// A loop that goes up moves `cursor` as far as `last_start`. One that goes down moves `back_cursor`
// as far as `cursor`. No routine does both, so those two can share a register.
const last_start = Register.r2
const back_cursor = Register.r2
const items = Register.r3
const low = Register.r4
const high = Register.r5
const weights_of_others = Register.r6

// Adds an amount to every 8-bit pixel, stopping at white.
pub fn brighten(amount: u8) -> Program {
  amounts = Register.r6
  var code = Builder.new()
  code.set(amounts, amount)
  code.broadcast(:u8x8, amounts, amounts)
  loop_up(edit code, :bytes1, (edit body, _) => {
    body.add(:u8x8, items, items, amounts, :saturate)
  })

  code.build()
}

// Blends every 8-bit pixel with the one that's distance bytes after it, as that was before the run.
// The distance may be negative. The weight of that other pixel is in 256ths.
pub fn crossfade(distance: Int, weight: u8) -> Program {
  var code = Builder.new()
  code.set(weights_of_others, weight)
  code.broadcast(:u8x8, weights_of_others, weights_of_others)

  // Each pixel has to be read before it's blended, so the loop goes toward the ones that it reads.
  if distance >= 0 {
    loop_up(edit code, :bytes1, (edit body, access) => blend(edit body, cursor, distance, access))
  } else {
    loop_down(edit code, :bytes1, distance, (edit body, access) => {
      blend(edit body, back_cursor, distance, access)
    })
  }

  code.build()
}

// Blends the pixels in `items` with those that are distance bytes from the pointer.
fn blend(edit code: Builder, pointer: Register, distance: Int, access: Access) {
  (others, step) = (Register.r7, Register.r8)
  code.load(others, pointer, distance, access)

  // This is (256 * pixel - weight * pixel + weight * other) / 256, in 16-bit lanes.
  for (sum, half) in [(low, Half.low), (high, Half.high)] {
    code.widen(:u8x8, sum, items, half)
    code.shift_left(:u16x4, sum, sum, 8)
    code.multiply_widening(:u8x8, step, items, weights_of_others, half)
    code.subtract(:u16x4, sum, sum, step)
    code.multiply_widening(:u8x8, step, others, weights_of_others, half)
    code.add(:u16x4, sum, sum, step)
    code.shift_right(:u16x4, sum, sum, 8)
  }

  code.narrow(:u16_to_u8, items, low, high)
}

// Multiplies every 16-bit sample by a gain, in 256ths. The saturation flag says if any clipped.
pub fn amplify(gain: i16) -> Program {
  gains = Register.r6
  var code = Builder.new()
  code.clear_saturation()
  code.set(gains, u64.wrap(gain))
  code.broadcast(:i16x4, gains, gains)
  loop_up(edit code, :bytes2, (edit body, _) => {
    body.multiply_widening(:i16x4, low, items, gains, :low)
    body.multiply_widening(:i16x4, high, items, gains, :high)
    body.shift_right(:i32x2, low, low, 8)
    body.shift_right(:i32x2, high, high, 8)
    body.narrow(:i32_to_i16, items, low, high, :saturate)
  })

  code.build()
}

// Replaces every 16-bit sample with the sum of taps[k] times the sample that's k after it, rounded
// and clamped. So it also reads the 15 samples from `end` on. The saturation flag says if any
// clipped. Taps are in 32768ths, so each is from -1 to just under 1, and there's no other limit.
pub fn filter(taps: [i16; 16]) -> Program {
  (sum, start, weights) = (Register.r6, Register.r7, Register.all[8..12])

  // If the taps' sizes add up to less than 2, no 32-bit lane can overflow. Otherwise each two
  // products go to a 64-bit sum at once. They fit their lane if it starts at -1, and not at 0.
  is_gentle = taps.sum(tap => Int(tap).abs()) < 65_536
  var code = Builder.new()
  code.clear_saturation()
  code.set(start, if is_gentle { 0 } else { Format.i32x2.pack([-1, -1]) })
  for i, four in weights {
    code.set(four, Format.i16x4.pack(taps[4 * i..4 * i + 4].map(tap => Int(tap))))
  }

  code.add_constant(last_start, end, -2)
  code.jump("test")
  code.label("sample")
  if is_gentle {
    for i, four in weights {
      code.load(items, cursor, 8 * i)
      code.dot_product(:i16x4, low, if i == 0 { start } else { low }, items, four)
    }

    code.sum_lanes(:i32x2, sum, low)
  } else {
    code.set(sum, 8)  // This makes up for the eight lanes that start at -1.
    for i, four in weights {
      code.load(items, cursor, 8 * i)
      code.dot_product(:i16x4, low, start, items, four)
      code.sum_lanes(:i32x2, low, low)
      code.add_words(sum, sum, low)
    }
  }

  code.narrow_rounding(:i64_to_i32, sum, sum, sum, 15)
  code.narrow(:i32_to_i16, sum, sum, sum, :saturate)
  code.store(sum, cursor, 0, :bytes2)
  code.add_constant(cursor, cursor, 2)
  code.label("test")
  code.compare_words(cursor, last_start)
  code.jump_if(:at_most, "sample")
  code.build()
}

// These are compare_blocks's. A row length is the number of bytes from a pixel to the one below it.
pub const first_block = Register.r0
pub const second_block = Register.r1
pub const first_row_length = Register.r2
pub const second_row_length = Register.r3
pub const difference = Register.r4

// Adds up the absolute differences between two 16x16 blocks of 8-bit pixels. Give it the address of
// each one's top left pixel, and its image's row length. It leaves those registers as they were,
// and overwrites r5 to r12.
pub fn compare_blocks() -> Program {
  (first_row, second_row) = (Register.r5, Register.r6)
  (first_left, first_right) = (Register.r7, Register.r11)
  (second_left, second_right) = (Register.r8, Register.r12)
  (rows_done, row_count) = (Register.r9, Register.r10)
  var code = Builder.new()
  code.set(difference, 0)
  code.set(rows_done, 0)
  code.set(row_count, 16)
  code.move(first_row, first_block)
  code.move(second_row, second_block)
  code.label("row")
  code.load_pair(first_left, first_right, first_row)
  code.load_pair(second_left, second_right, second_row)
  code.sum_differences(:u8x8, difference, difference, first_left, second_left)
  code.sum_differences(:u8x8, difference, difference, first_right, second_right)
  code.add_words(first_row, first_row, first_row_length)
  code.add_words(second_row, second_row, second_row_length)
  code.add_constant(rows_done, rows_done, 1)
  code.compare_words(rows_done, row_count)
  code.jump_if(:less, "row")
  code.build()
}

// Writes a loop that takes a word at a time, and a second one for the items that are left over.
// change writes the instructions that work on the register `items`.
fn loop_up(edit code: Builder, item: Access, change: fn(edit Builder, Access)) {
  for (name, access) in [("words", Access.bytes8), ("leftovers", item)] {
    code.add_constant(last_start, end, -access.size)
    write_loop(edit code, name, :up, access, change)
  }
}

// The same, but from the last item to the first. change may also load at an offset from each item,
// down to lowest_offset. If any of that is outside memory, the loop faults before it has stored.
fn loop_down(
  edit code: Builder,
  item: Access,
  lowest_offset: Int,
  change: fn(edit Builder, Access),
) {
  code.add_constant(back_cursor, end, -item.size)
  code.compare_words(cursor, back_cursor)
  code.jump_if(:greater, "done")
  code.load(items, cursor, lowest_offset, item)  // The loops wouldn't get this low until their end.

  // The word that ends with an item starts this many bytes before that item does.
  lead = Access.bytes8.size - item.size
  code.add_constant(back_cursor, back_cursor, -lead)
  write_loop(edit code, "words", :down, :bytes8, change)
  code.add_constant(back_cursor, back_cursor, lead)
  write_loop(edit code, "leftovers", :down, item, change)

  code.move(cursor, end)  // That's where loop_up leaves it.
  code.label("done")
}

// A loop steps its pointer that way, for as long as `cursor` is at most the upper register.
table Direction | sign: Int | pointer: Register | upper: Register {
  up            | 1         | cursor            | last_start
  down          | -1        | back_cursor       | back_cursor
}

// Writes a loop that loads the items at its pointer, changes them and stores them again.
fn write_loop(
  edit code: Builder,
  name: Str,
  direction: Direction,
  access: Access,
  change: fn(edit Builder, Access),
) {
  pointer = direction.pointer
  code.jump("test {name}")
  code.label(name)
  code.load(items, pointer, 0, access)
  change(edit code, access)
  code.store(items, pointer, 0, access)
  code.add_constant(pointer, pointer, direction.sign * access.size)
  code.label("test {name}")
  code.compare_words(cursor, direction.upper)
  code.jump_if(:at_most, name)
}

// Makes a core that's ready to run a routine on the first size bytes of the memory.
pub fn core_for(take memory: List<u8>, size: Size) -> Core {
  var core = Core.new(memory)
  core.set(cursor, 0)
  core.set(end, u64(size))
  core
}
