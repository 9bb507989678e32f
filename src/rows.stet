// Does one operation for many passes of a loop at once. A row holds the word that one value has in
// each pass. The arithmetic is the same masked word arithmetic as for a single instruction, and the
// compiler turns each loop over a group of words into vector instructions.
import ./arithmetic
import ./compare
import ./format { Format }
import ./instruction { Operation }
import ./masks { Saturated }
import ./multiply
import ./rearrange { Half }
import ./resize { Narrowing }
import ./shift

internal const group_size = 8

internal type Group = [u64; group_size]

// Rows are long enough to make starting a step cheap, and together fit the processor's first cache.
internal const max_width = 128
internal const capacity = 2048

// A number of passes. It's always a whole number of groups.
internal type Width = Int where 0 <= it <= max_width

// Where a row starts, and where any of its words is.
internal type RowStart = u16 where it <= capacity
internal type Place = u16 where it <= capacity + max_width

// The padding lets a group be read at any place and pass, with no test.
const padded_size = capacity + 2 * max_width + group_size

internal type Rows = [u64; padded_size]

internal inline fn empty() -> Rows { [0; padded_size] }

// A pass's number is masked before it's added to the place. So a value that's the same in every
// pass has a mask of 0, and takes up only one group.
internal data Row { place: Place = 0, mask: u8 = 0 }

internal fn Row.varying(place: Place) -> Row { Row { place, mask: max_width - 1 } }

internal inline fn Row.index(self, pass: Width) -> Int { Int(@place) + (pass & Int(@mask)) }

inline fn Row.fixed_word(self, rows: Rows) -> u64? {
  if @mask == 0 { rows[@place] } else { none }
}

// An operation ignores the rows that it doesn't need. Its target may be one that it reads.
internal data Operands { target: Place, a: Row, b: Row = Row {}, c: Row = Row {} }

internal inline fn group_at(rows: Rows, row: Row, pass: Width) -> Group {
  at = row.index(pass)
  var words: Group = [0; group_size]
  for k in 0..group_size { words[k] = rows[at + k] }
  words
}

internal inline fn set_group(edit rows: Rows, place: Place, pass: Width, words: Group) {
  for k in 0..group_size { rows[Int(place) + pass + k] = words[k] }
}

internal inline fn fill(edit rows: Rows, place: Place, width: Width, word: u64) {
  for pass in 0..width by group_size { set_group(edit rows, place, pass, [word; group_size]) }
}

// If a lane is clamped, some word of clamps becomes nonzero.
internal inline fn compute(
  edit rows: Rows,
  operation: Operation,
  on: Operands,
  width: Width,
  edit clamps: Group,
) {
  match operation {
    :add(format) => each_pair_as(edit rows, on, width, format, arithmetic.add)
    :subtract(format) => each_pair_as(edit rows, on, width, format, arithmetic.subtract)
    :average(format) => each_pair_as(edit rows, on, width, format, arithmetic.average)
    :minimum(format) => each_pair_as(edit rows, on, width, format, compare.minimum)
    :maximum(format) => each_pair_as(edit rows, on, width, format, compare.maximum)
    :compare_equal(format) => each_pair_as(edit rows, on, width, format, compare.equal)
    :compare_less(format) => each_pair_as(edit rows, on, width, format, compare.less)
    :multiply(format) =>
      with_format(format, known => multiply_wrapping(edit rows, on, width, known))
    :shuffle(format) => with_format(format, known => {
      each_pair_hoisting(edit rows, on, width, (a, b) => rearrange.shuffle(known, a, b))
    })
    :add_saturating(format) => with_format(format, known => {
      each_clamped(
        edit rows,
        on,
        width,
        edit clamps,
        (a, b) => arithmetic.add_saturating(known, a, b),
      )
    })
    :subtract_saturating(format) => with_format(format, known => {
      each_clamped(
        edit rows,
        on,
        width,
        edit clamps,
        (a, b) => arithmetic.subtract_saturating(known, a, b),
      )
    })
    :multiply_saturating(format) => with_format(format, known => {
      each_clamped(edit rows, on, width, edit clamps, (a, b) => multiply.saturating(known, a, b))
    })
    :shift_left_saturating(format, count) => with_format(format, known => {
      each_clamped(
        edit rows,
        on,
        width,
        edit clamps,
        (a, _) => shift.left_saturating(known, a, count),
      )
    })
    :narrow_saturating(narrowing) => with_narrowing(narrowing, known => {
      each_clamped(
        edit rows,
        on,
        width,
        edit clamps,
        (a, b) => resize.narrow_saturating(known, a, b),
      )
    })
    :narrow(narrowing) => with_narrowing(narrowing, known => {
      each_pair(edit rows, on, width, (a, b) => resize.narrow(known, a, b))
    })
    :shift_left(format, count) =>
      each_word_as(edit rows, on, width, format, (known, a) => shift.left(known, a, count))
    :shift_right(format, count) =>
      each_word_as(edit rows, on, width, format, (known, a) => shift.right(known, a, count))
    :broadcast(format) =>
      each_word_as(edit rows, on, width, format, (known, a) => rearrange.broadcast(known, a))
    :multiply_widening(format, half) => with_half(half, part => {
      with_format(format, known => multiply_widening(edit rows, on, width, known, part))
    })
    :widen(format, half) => with_half(half, part => {
      each_word_as(edit rows, on, width, format, (known, a) => resize.widen(known, part, a))
    })
    :interleave(format, half) => with_half(half, part => {
      each_pair_as(
        edit rows,
        on,
        width,
        format,
        (known, a, b) => rearrange.interleave(known, part, a, b),
      )
    })
    :set(word) => fill(edit rows, on.target, width, word)
    :and_bits => each_pair(edit rows, on, width, (a, b) => a & b)
    :or_bits => each_pair(edit rows, on, width, (a, b) => a | b)
    :xor_bits => each_pair(edit rows, on, width, (a, b) => a ^ b)
    :select_bits(_) => select(edit rows, on, width)
    :add_constant(amount) => each_word(edit rows, on, width, a => a +% u64.wrap(amount))
    :add_words => each_pair(edit rows, on, width, (a, b) => a +% b)
    :subtract_words => each_pair(edit rows, on, width, (a, b) => a -% b)
    :multiply_words => each_pair(edit rows, on, width, (a, b) => a *% b)
    :shift_word_left(count) => each_word(edit rows, on, width, a => a <<% count)
    :shift_word_right(count) => each_word(edit rows, on, width, a => a >> count)
    :shift_word_right_signed(count) =>
      each_word(edit rows, on, width, a => u64.wrap(Int.wrap(a) >> count))

    // These compute nothing.
    :clear_saturation | :load(_, _) | :store(_, _) | :compare_words | :jump(_, _) => {}
  }
}

// Gives each pass a's word, plus its number times b's. The numbers start at first.
internal inline fn ramp(edit rows: Rows, on: Operands, first: Size, width: Width) {
  for number in 0..width / group_size {
    pass = number * group_size
    (starts, strides) = (group_at(rows, on.a, pass), group_at(rows, on.b, pass))
    var words: Group = [0; group_size]
    for k in 0..group_size { words[k] = starts[k] +% strides[k] *% u64(first + pass + k) }
    set_group(edit rows, on.target, pass, words)
  }
}

inline fn multiply_wrapping(edit rows: Rows, on: Operands, width: Width, format: Format) {
  if on.b.fixed_word(rows) is some(b) and rearrange.is_uniform(format, b) {
    each_word(edit rows, on, width, a => multiply.wrapping_uniformly(format, a, b))
  } else {
    each_pair_hoisting(edit rows, on, width, (a, b) => multiply.wrapping(format, a, b))
  }
}

inline fn multiply_widening(
  edit rows: Rows,
  on: Operands,
  width: Width,
  format: Format,
  half: Half,
) {
  if format == :u8x8 and on.b.fixed_word(rows) is some(b) and rearrange.is_uniform(format, b) {
    each_word(edit rows, on, width, a => multiply.widening_bytes_by(half, a, u8.wrap(b)))
  } else {
    each_pair_hoisting(edit rows, on, width, (a, b) => multiply.widening(format, half, a, b))
  }
}

inline fn select(edit rows: Rows, on: Operands, width: Width) {
  for number in 0..width / group_size {
    pass = number * group_size
    (a, b, mask) =
      (group_at(rows, on.a, pass), group_at(rows, on.b, pass), group_at(rows, on.c, pass))
    var words: Group = [0; group_size]
    for k in 0..group_size { words[k] = masks.select(mask[k], a[k], b[k]) }
    set_group(edit rows, on.target, pass, words)
  }
}

// This is for a result that varies only with a. It needs no mask, since if a is fixed then so is
// the result, and that's computed for just one group.
inline fn each_word(edit rows: Rows, on: Operands, width: Width, change: fn(u64) -> u64) {
  for number in 0..width / group_size {
    pass = number * group_size
    var words: Group = [0; group_size]
    for k in 0..group_size { words[k] = rows[Int(on.a.place) + pass + k] }
    for k in 0..group_size { words[k] = change(words[k]) }
    set_group(edit rows, on.target, pass, words)
  }
}

inline fn each_word_as(
  edit rows: Rows,
  on: Operands,
  width: Width,
  format: Format,
  change: fn(Format, u64) -> u64,
) {
  with_format(format, known => each_word(edit rows, on, width, a => change(known, a)))
}

inline fn each_pair(edit rows: Rows, on: Operands, width: Width, combine: fn(u64, u64) -> u64) {
  for number in 0..width / group_size {
    pass = number * group_size
    (a, b) = (group_at(rows, on.a, pass), group_at(rows, on.b, pass))
    var words: Group = [0; group_size]
    for k in 0..group_size { words[k] = combine(a[k], b[k]) }
    set_group(edit rows, on.target, pass, words)
  }
}

// If b is fixed, the work that depends only on it is done once, outside the loop.
inline fn each_pair_hoisting(
  edit rows: Rows,
  on: Operands,
  width: Width,
  combine: fn(u64, u64) -> u64,
) {
  if on.b.fixed_word(rows) is some(b) {
    each_word(edit rows, on, width, a => combine(a, b))
  } else {
    each_pair(edit rows, on, width, combine)
  }
}

inline fn each_pair_as(
  edit rows: Rows,
  on: Operands,
  width: Width,
  format: Format,
  combine: fn(Format, u64, u64) -> u64,
) {
  with_format(format, known => each_pair(edit rows, on, width, (a, b) => combine(known, a, b)))
}

inline fn each_clamped(
  edit rows: Rows,
  on: Operands,
  width: Width,
  edit clamps: Group,
  combine: fn(u64, u64) -> Saturated,
) {
  for number in 0..width / group_size {
    pass = number * group_size
    (a, b) = (group_at(rows, on.a, pass), group_at(rows, on.b, pass))
    var words: Group = [0; group_size]
    for k in 0..group_size {
      outcome = combine(a[k], b[k])
      words[k] = outcome.word
      clamps[k] |= u64(outcome.was_clamped)
    }

    set_group(edit rows, on.target, pass, words)
  }
}

// These three compile the body once for each case, so that its masks and shifts are constants.

inline fn with_format(format: Format, body: fn(Format)) {
  match format {
    :u8x8 => body(:u8x8)
    :i8x8 => body(:i8x8)
    :u16x4 => body(:u16x4)
    :i16x4 => body(:i16x4)
    :u32x2 => body(:u32x2)
    :i32x2 => body(:i32x2)
  }
}

inline fn with_half(half: Half, body: fn(Half)) {
  if half == :low { body(:low) } else { body(:high) }
}

inline fn with_narrowing(narrowing: Narrowing, body: fn(Narrowing)) {
  match narrowing {
    :u16_to_u8 => body(:u16_to_u8)
    :i16_to_i8 => body(:i16_to_i8)
    :i16_to_u8 => body(:i16_to_u8)
    :u32_to_u16 => body(:u32_to_u16)
    :i32_to_i16 => body(:i32_to_i16)
    :i32_to_u16 => body(:i32_to_u16)
    :u64_to_u32 => body(:u64_to_u32)
    :i64_to_i32 => body(:i64_to_i32)
    :i64_to_u32 => body(:i64_to_u32)
  }
}
