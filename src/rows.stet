// Does one operation for many passes of a loop at once. A row holds the word that one value has in
// each pass. The arithmetic is the same masked word arithmetic as for a single instruction, and the
// compiler turns each loop over a group of words into vector instructions.
import ./arithmetic
import ./compare
import ./dot
import ./format { Format }
import ./instruction { Operation, c_of, is_computation, reads_b }
import ./masks { Saturated }
import ./meaning { has_to_clamp, result_of }
import ./multiply
import ./products { Products }
import ./rearrange { Half }
import ./resize { Narrowing }
import ./scale
import ./shift
import ./sums

internal const group_size = 8

internal type Group = [u64; group_size]

// Rows are long enough to make starting a step cheap, and together fit the processor's first cache.
internal const max_width = 128
internal const capacity = 2048

// A number of passes. It's always a whole number of groups.
internal type Width = Int where 0 <= it <= max_width

// Where a row starts, and where any of its words is.
internal type RowStart = u16 where it <= capacity
internal type Place = u16 where it <= capacity + max_width

// The padding lets a group be read at any place and pass, with no test.
const padded_size = capacity + 2 * max_width + group_size

internal type Rows = [u64; padded_size]

internal inline fn empty() -> Rows { [0; padded_size] }

// A pass's number is masked before it's added to the place. So a value that's the same in every
// pass has a short mask, and takes up only one group.
internal data Row { place: Place = 0, mask: u8 = group_size - 1 }
  where mask == group_size - 1 or mask == max_width - 1

internal fn Row.varying(place: Place) -> Row { Row { place, mask: max_width - 1 } }

internal inline fn Row.index(self, pass: Width) -> Int { Int(@place) + (pass & Int(@mask)) }

inline fn Row.varies(self) -> Bool { @mask == max_width - 1 }

inline fn Row.fixed_word(self, rows: Rows) -> u64? {
  if @varies() { none } else { rows[@place] }
}

// The same, but it looks at the whole group, so the flag needn't rest on its having been filled in.
inline fn Row.checked_word(self, rows: Rows) -> u64? {
  claim if result is some(word) {
    every pass in 0..max_width { @word(rows, pass) == word }
  }

  word = try @fixed_word(rows)
  var differences = group_at(rows, self, 0)
  for k in 0..group_size { differences[k] ^= word }
  if has_bits(differences) { none } else { word }
}

// The target is written a group at a time. This says whether each of the row's words is read before
// that could change it.
internal fn Row.outlasts(self, target: Place, width: Width) -> Bool {
  size = if @varies() { width } else { group_size }
  width <= group_size
    or Int(@place) + size <= target
    or Int(target) + width <= @place
    or (@varies() and target <= @place)
}

// An operation ignores the rows that it doesn't need. Its target may be one that it reads.
internal data Operands { target: Place, a: Row, b: Row = Row {}, c: Row = Row {} }

// A result that's the same in every pass is only computed for one group.
internal fn Operands.suit(self, operation: Operation, width: Width) -> Bool {
  reads_c = c_of(operation) is not none
  @a.outlasts(@target, width)
    and (not reads_b(operation) or @b.outlasts(@target, width))
    and (not reads_c or @c.outlasts(@target, width))
    and (width <= group_size or @a.varies() or (reads_b(operation) and @b.varies()) or reads_c)
}

internal inline fn group_at(rows: Rows, row: Row, pass: Width) -> Group {
  claim if pass % group_size == 0 and pass < max_width {
    every k in 0..group_size { result[k] == row.word(rows, pass + k) }
  }

  at = row.index(pass)
  var words: Group = [0; group_size]
  for k in 0..group_size { words[k] = rows[at + k] }
  words
}

internal inline fn set_group(edit rows: Rows, place: Place, pass: Width, words: Group) {
  claim is_written(old rows, rows, place + pass, group_size, k => words[k])

  for k in 0..group_size { rows[Int(place) + pass + k] = words[k] }
}

internal inline fn fill(edit rows: Rows, place: Place, width: Width, word: u64) {
  claim if width % group_size == 0 { is_written(old rows, rows, place, width, _ => word) }

  for number in 0..width / group_size {
    set_group(edit rows, place, number * group_size, [word; group_size])
  }
}

// Returns whether any lane was clamped.
internal inline fn compute(
  edit rows: Rows,
  operation: Operation,
  on: Operands,
  width: Width,
) -> Bool {
  proved require width % group_size == 0, is_computation(operation), on.suit(operation, width)
  claim if on.b.is_intact(old rows) { is_computed(old rows, rows, operation, on, width) }
  claim result == any_pass_clamps(old rows, operation, on, width)

  var was_clamped = false
  match operation {
    :add(format) => each_two_as(edit rows, on, width, format, arithmetic.add)
    :subtract(format) => each_two_as(edit rows, on, width, format, arithmetic.subtract)
    :average(format) => each_two_as(edit rows, on, width, format, arithmetic.average)
    :minimum(format) => each_two_as(edit rows, on, width, format, compare.minimum)
    :maximum(format) => each_two_as(edit rows, on, width, format, compare.maximum)
    :compare_equal(format) => each_two_as(edit rows, on, width, format, compare.equal)
    :compare_less(format) => each_two_as(edit rows, on, width, format, compare.less)
    :multiply(format) =>
      with_format(format, known => multiply_wrapping(edit rows, on, width, known))
    :shuffle(format) => with_format(format, known => {
      each_two_hoisting(edit rows, on, width, (a, b) => rearrange.shuffle(known, a, b))
    })
    :add_saturating(format) => with_format(format, known => {
      was_clamped =
        each_two_clamped(edit rows, on, width, (a, b) => arithmetic.add_saturating(known, a, b))
    })
    :subtract_saturating(format) => with_format(format, known => {
      was_clamped = each_two_clamped(
        edit rows,
        on,
        width,
        (a, b) => arithmetic.subtract_saturating(known, a, b),
      )
    })
    :multiply_saturating(format) => with_format(format, known => {
      was_clamped =
        each_two_clamped(edit rows, on, width, (a, b) => multiply.saturating(known, a, b))
    })
    :shift_left_saturating(format, count) => with_format(format, known => {
      was_clamped = each_two_clamped(
        edit rows,
        Operands { ..on, b: on.a },
        width,
        (a, _) => shift.left_saturating(known, a, count),
      )
    })
    :narrow_saturating(narrowing) => with_narrowing(narrowing, known => {
      was_clamped =
        each_two_clamped(edit rows, on, width, (a, b) => resize.narrow_saturating(known, a, b))
    })
    :narrow(narrowing) => with_narrowing(narrowing, known => {
      each_two(edit rows, on, width, (a, b) => resize.narrow(known, a, b))
    })
    :narrow_rounding_saturating(narrowing, count) => with_narrowing(narrowing, known => {
      was_clamped = each_two_clamped(edit rows, on, width, (a, b) => {
        resize.narrow_rounding_saturating(known, a, b, count)
      })
    })
    :narrow_rounding(narrowing, count) => with_narrowing(narrowing, known => {
      each_two(edit rows, on, width, (a, b) => resize.narrow_rounding(known, a, b, count))
    })
    :shift_left(format, count) =>
      each_word_as(edit rows, on, width, format, (known, a) => shift.left(known, a, count))
    :shift_right(format, count) =>
      each_word_as(edit rows, on, width, format, (known, a) => shift.right(known, a, count))
    :shift_right_rounding(format, count) => each_word_as(
      edit rows,
      on,
      width,
      format,
      (known, a) => shift.right_rounding(known, a, count),
    )
    :multiply_scaled(_, _)
      | :multiply_scaled_saturating(_, _)
      | :dot_product(_, _)
      | :dot_product_saturating(_, _) =>
        was_clamped = compute_products(edit rows, operation, on, width)
    :sum_lanes(format) =>
      each_word_as(edit rows, on, width, format, (known, a) => u64.wrap(sums.of_lanes(known, a)))
    :sum_differences(format, _) => with_format(format, known => {
      each_three(edit rows, on, width, (a, b, total) => {
        total +% u64.wrap(sums.of_differences(known, a, b))
      })
    })
    :broadcast(format) =>
      each_word_as(edit rows, on, width, format, (known, a) => rearrange.broadcast(known, a))
    :multiply_widening(format, half) => with_half(half, part => {
      with_format(format, known => multiply_widening(edit rows, on, width, known, part))
    })
    :widen(format, half) => with_half(half, part => {
      each_word_as(edit rows, on, width, format, (known, a) => resize.widen(known, part, a))
    })
    :interleave(format, half) => with_half(half, part => {
      each_two_as(
        edit rows,
        on,
        width,
        format,
        (known, a, b) => rearrange.interleave(known, part, a, b),
      )
    })
    :set(word) => fill(edit rows, on.target, width, word)
    :and_bits => each_two(edit rows, on, width, (a, b) => a & b)
    :or_bits => each_two(edit rows, on, width, (a, b) => a | b)
    :xor_bits => each_two(edit rows, on, width, (a, b) => a ^ b)
    :select_bits(_) => each_three(edit rows, on, width, (a, b, mask) => masks.select(mask, a, b))
    :add_constant(amount) => each_word(edit rows, on, width, a => a +% u64.wrap(amount))
    :add_words => each_two(edit rows, on, width, (a, b) => a +% b)
    :subtract_words => each_two(edit rows, on, width, (a, b) => a -% b)
    :multiply_words => each_two(edit rows, on, width, (a, b) => a *% b)
    :shift_word_left(count) => each_word(edit rows, on, width, a => a <<% count)
    :shift_word_right(count) => each_word(edit rows, on, width, a => a >> count)
    :shift_word_right_signed(count) =>
      each_word(edit rows, on, width, a => u64.wrap(Int.wrap(a) >> count))

    // These compute nothing.
    :clear_saturation | :compare_words | :jump(_, _) => {}
    :load(_, _) | :store(_, _) | :load_pair(_, _) | :store_pair(_, _) => {}
  }

  was_clamped
}

// These operations have so much code that compute couldn't be inlined with them in it.
simd fn compute_products(
  edit rows: Rows,
  operation: Operation,
  on: Operands,
  width: Width,
) -> Bool {
  proved require width % group_size == 0, on.suit(operation, width)
  proved require operation is :multiply_scaled(_, _) | :multiply_scaled_saturating(_, _)
    or operation is :dot_product(_, _) | :dot_product_saturating(_, _)
  claim is_computed(old rows, rows, operation, on, width)
  claim result == any_pass_clamps(old rows, operation, on, width)

  var was_clamped = false
  match operation {
    :multiply_scaled(format, count) => with_format(format, known => {
      _ = each_product(edit rows, Operands { ..on, c: on.a }, width, known, (products, _) => {
        Saturated { word: scale.wrap_products(known, products, count), was_clamped: false }
      })
    })
    :multiply_scaled_saturating(format, count) => with_format(format, known => {
      was_clamped = each_product(
        edit rows,
        Operands { ..on, c: on.a },
        width,
        known,
        (products, _) => scale.clamp_products(known, products, count),
      )
    })
    :dot_product(format, _) => with_format(format, known => {
      _ = each_product(edit rows, on, width, known, (products, total) => {
        Saturated { word: dot.wrap_products(known, total, products), was_clamped: false }
      })
    })
    :dot_product_saturating(format, _) => with_format(format, known => {
      was_clamped = each_product(edit rows, on, width, known, (products, total) => {
        dot.clamp_products(known, total, products)
      })
    })
    else => {}
  }

  was_clamped
}

// Gives each pass a's word, plus its number times b's. The numbers start at first.
internal inline fn ramp(edit rows: Rows, on: Operands, first: Size, width: Width) {
  proved require width % group_size == 0,
    on.a.outlasts(on.target, width),
    on.b.outlasts(on.target, width)
  claim is_ramp(old rows, rows, on, first, width)

  for number in 0..width / group_size {
    invariant is_ramp(old rows, rows, on, first, number * group_size)

    pass = number * group_size
    (starts, strides) = (group_at(rows, on.a, pass), group_at(rows, on.b, pass))
    var words: Group = [0; group_size]
    for k in 0..group_size { words[k] = starts[k] +% strides[k] *% u64(first + pass + k) }
    set_group(edit rows, on.target, pass, words)
  }
}

inline fn multiply_wrapping(edit rows: Rows, on: Operands, width: Width, format: Format) {
  proved require on.suit(:multiply(format), width)
  claim if on.b.is_intact(old rows) {
    is_combined(old rows, rows, on, width, (a, b) => multiply.wrapping(format, a, b))
  }

  if on.b.fixed_word(rows) is some(b) and rearrange.is_uniform(format, b) {
    prove every a: u64 {
      multiply.wrapping_uniformly(format, a, b) == multiply.wrapping(format, a, b)
    } by {
      multiply.shortcuts_agree(format, :low, a, b)
    }

    each_word(edit rows, on, width, a => multiply.wrapping_uniformly(format, a, b))
  } else {
    each_two_hoisting(edit rows, on, width, (a, b) => multiply.wrapping(format, a, b))
  }
}

inline fn multiply_widening(
  edit rows: Rows,
  on: Operands,
  width: Width,
  format: Format,
  half: Half,
) {
  proved require on.suit(:multiply_widening(format, half), width)
  claim if on.b.is_intact(old rows) {
    is_combined(old rows, rows, on, width, (a, b) => multiply.widening(format, half, a, b))
  }

  if format == :u8x8 and on.b.fixed_word(rows) is some(b) and rearrange.is_uniform(format, b) {
    prove every a: u64 {
      multiply.widening_bytes_by(half, a, u8.wrap(b)) == multiply.widening(format, half, a, b)
    } by {
      multiply.shortcuts_agree(format, half, a, b)
    }

    each_word(edit rows, on, width, a => multiply.widening_bytes_by(half, a, u8.wrap(b)))
  } else {
    each_two_hoisting(edit rows, on, width, (a, b) => multiply.widening(format, half, a, b))
  }
}

// Makes each pass's word from c's, and from the products of a's lanes with b's. If b is fixed, the
// work that depends only on it is done once, outside the loop.
inline fn each_product(
  edit rows: Rows,
  on: Operands,
  width: Width,
  format: Format,
  finish: fn(Products, u64) -> Saturated,
) -> Bool {
  proved require on.a.outlasts(on.target, width), on.b.outlasts(on.target, width)
  proved require on.c.outlasts(on.target, width)
  claim are_three_combined(old rows, rows, on, width, (a, b, c) => {
    finish(Products.of(format, a, b), c).word
  })

  claim result == any_three(old rows, on, width, (a, b, c) => {
    finish(Products.of(format, a, b), c).was_clamped
  })

  match on.b.checked_word(rows) {
    some(b) if format == :u8x8 and rearrange.is_uniform(format, b) => {
      prove every a: u64 {
        Products.of_bytes(a, u8.wrap(b)) == Products.of(format, a, b)
      } by {
        products.shortcut_agrees(a, b)
      }

      each_three_clamped(edit rows, on, width, (a, _, c) => {
        finish(Products.of_bytes(a, u8.wrap(b)), c)
      })
    }
    some(b) if format.count > 2 =>
      each_three_clamped(edit rows, on, width, (a, _, c) => finish(Products.of(format, a, b), c))
    else =>
      each_three_clamped(edit rows, on, width, (a, b, c) => finish(Products.of(format, a, b), c))
  }
}

// This is for a result that varies only with a. It needs no mask, since if a is fixed then so is
// the result, and that's computed for just one group.
inline fn each_word(edit rows: Rows, on: Operands, width: Width, change: fn(u64) -> u64) {
  proved require on.a.outlasts(on.target, width), width <= group_size or on.a.varies()
  claim is_combined(old rows, rows, on, width, (a, _) => change(a))

  for number in 0..width / group_size {
    invariant is_combined(old rows, rows, on, number * group_size, (a, _) => change(a))

    pass = number * group_size
    var words: Group = [0; group_size]
    for k in 0..group_size { words[k] = rows[Int(on.a.place) + pass + k] }
    for k in 0..group_size { words[k] = change(words[k]) }
    set_group(edit rows, on.target, pass, words)
  }
}

inline fn each_word_as(
  edit rows: Rows,
  on: Operands,
  width: Width,
  format: Format,
  change: fn(Format, u64) -> u64,
) {
  proved require on.a.outlasts(on.target, width), width <= group_size or on.a.varies()
  claim is_combined(old rows, rows, on, width, (a, _) => change(format, a))

  with_format(format, known => each_word(edit rows, on, width, a => change(known, a)))
}

// Makes each pass's word from two others, its a and its b. each_three also reads its c.
inline fn each_two(edit rows: Rows, on: Operands, width: Width, combine: fn(u64, u64) -> u64) {
  proved require on.a.outlasts(on.target, width), on.b.outlasts(on.target, width)
  claim is_combined(old rows, rows, on, width, combine)

  for number in 0..width / group_size {
    invariant is_combined(old rows, rows, on, number * group_size, combine)

    pass = number * group_size
    (a, b) = (group_at(rows, on.a, pass), group_at(rows, on.b, pass))
    var words: Group = [0; group_size]
    for k in 0..group_size { words[k] = combine(a[k], b[k]) }
    set_group(edit rows, on.target, pass, words)
  }
}

// If b is fixed, the work that depends only on it is done once, outside the loop.
inline fn each_two_hoisting(
  edit rows: Rows,
  on: Operands,
  width: Width,
  combine: fn(u64, u64) -> u64,
) {
  proved require on.a.outlasts(on.target, width), on.b.outlasts(on.target, width)
  proved require width <= group_size or on.a.varies() or on.b.varies()
  claim if on.b.is_intact(old rows) { is_combined(old rows, rows, on, width, combine) }

  if on.b.fixed_word(rows) is some(b) {
    each_word(edit rows, on, width, a => combine(a, b))
  } else {
    each_two(edit rows, on, width, combine)
  }
}

inline fn each_two_as(
  edit rows: Rows,
  on: Operands,
  width: Width,
  format: Format,
  combine: fn(Format, u64, u64) -> u64,
) {
  proved require on.a.outlasts(on.target, width), on.b.outlasts(on.target, width)
  claim is_combined(old rows, rows, on, width, (a, b) => combine(format, a, b))

  with_format(format, known => each_two(edit rows, on, width, (a, b) => combine(known, a, b)))
}

inline fn each_three(
  edit rows: Rows,
  on: Operands,
  width: Width,
  combine: fn(u64, u64, u64) -> u64,
) {
  proved require on.a.outlasts(on.target, width), on.b.outlasts(on.target, width)
  proved require on.c.outlasts(on.target, width)
  claim are_three_combined(old rows, rows, on, width, combine)

  for number in 0..width / group_size {
    invariant are_three_combined(old rows, rows, on, number * group_size, combine)

    pass = number * group_size
    (a, b, c) = (group_at(rows, on.a, pass), group_at(rows, on.b, pass), group_at(rows, on.c, pass))
    var words: Group = [0; group_size]
    for k in 0..group_size { words[k] = combine(a[k], b[k], c[k]) }
    set_group(edit rows, on.target, pass, words)
  }
}

inline fn each_two_clamped(
  edit rows: Rows,
  on: Operands,
  width: Width,
  combine: fn(u64, u64) -> Saturated,
) -> Bool {
  proved require on.a.outlasts(on.target, width), on.b.outlasts(on.target, width)
  claim is_combined(old rows, rows, on, width, (a, b) => combine(a, b).word)
  claim result == any_three(old rows, on, width, (a, b, _) => combine(a, b).was_clamped)

  each_three_clamped(edit rows, Operands { ..on, c: on.a }, width, (a, b, _) => combine(a, b))
}

inline fn each_three_clamped(
  edit rows: Rows,
  on: Operands,
  width: Width,
  combine: fn(u64, u64, u64) -> Saturated,
) -> Bool {
  proved require on.a.outlasts(on.target, width), on.b.outlasts(on.target, width)
  proved require on.c.outlasts(on.target, width)
  claim are_three_combined(old rows, rows, on, width, (a, b, c) => combine(a, b, c).word)
  claim result == any_three(old rows, on, width, (a, b, c) => combine(a, b, c).was_clamped)

  var clamps: Group = [0; group_size]
  for number in 0..width / group_size {
    invariant are_three_combined(old rows, rows, on, number * group_size, (a, b, c) => {
      combine(a, b, c).word
    })

    invariant has_bits(clamps)
      == any_three(old rows, on, number * group_size, (a, b, c) => combine(a, b, c).was_clamped)

    pass = number * group_size
    (a, b, c) = (group_at(rows, on.a, pass), group_at(rows, on.b, pass), group_at(rows, on.c, pass))
    prove every k in 0..group_size {
      a[k] == on.a.word(old rows, pass + k)
        and b[k] == on.b.word(old rows, pass + k)
        and c[k] == on.c.word(old rows, pass + k)
    }

    set_group(edit rows, on.target, pass, clamp_group(a, b, c, edit clamps, combine))
  }

  has_bits(clamps)
}

// If a lane is clamped, some word of clamps becomes nonzero.
inline fn clamp_group(
  a: Group,
  b: Group,
  c: Group,
  edit clamps: Group,
  combine: fn(u64, u64, u64) -> Saturated,
) -> Group {
  claim every k in 0..group_size { result[k] == combine(a[k], b[k], c[k]).word }
  claim has_bits(clamps)
    == (has_bits(old clamps) or any k in 0..group_size { combine(a[k], b[k], c[k]).was_clamped })

  var words: Group = [0; group_size]
  for k in 0..group_size {
    outcome = combine(a[k], b[k], c[k])
    words[k] = outcome.word
    clamps[k] |= u64(outcome.was_clamped)
  }

  words
}

inline fn has_bits(words: Group) -> Bool {
  claim result == any k in 0..group_size { words[k] != 0 }

  var bits: u64 = 0
  for k in 0..group_size { bits |= words[k] }
  bits != 0
}

// These three compile the body once for each case, so that its masks and shifts are constants.

inline fn with_format(format: Format, body: fn(Format)) {
  match format {
    :u8x8 => body(:u8x8)
    :i8x8 => body(:i8x8)
    :u16x4 => body(:u16x4)
    :i16x4 => body(:i16x4)
    :u32x2 => body(:u32x2)
    :i32x2 => body(:i32x2)
  }
}

inline fn with_half(half: Half, body: fn(Half)) {
  if half == :low { body(:low) } else { body(:high) }
}

inline fn with_narrowing(narrowing: Narrowing, body: fn(Narrowing)) {
  match narrowing {
    :u16_to_u8 => body(:u16_to_u8)
    :i16_to_i8 => body(:i16_to_i8)
    :i16_to_u8 => body(:i16_to_u8)
    :u32_to_u16 => body(:u32_to_u16)
    :i32_to_i16 => body(:i32_to_i16)
    :i32_to_u16 => body(:i32_to_u16)
    :u64_to_u32 => body(:u64_to_u32)
    :i64_to_i32 => body(:i64_to_i32)
    :i64_to_u32 => body(:i64_to_u32)
  }
}

// The claims on rows are written in the terms below.

// The word that the row has for a pass, or 0 if no batch has such a pass.
internal spec fn Row.word(self, rows: Rows, pass: Int) -> u64 {
  if not 0 <= pass < max_width { return 0 }
  rows[@place + if @varies() { pass } else { pass % group_size }]
}

// A fixed row has the same word all through its group, so a step may read just the first. That's
// only tested, as checking it made a filter 5% slower.
internal spec fn Row.is_intact(self, rows: Rows) -> Bool {
  @varies() or every pass in 0..max_width { @word(rows, pass) == rows[@place] }
}

// Whether the only change is that the row at the place has word_for(pass), for each of count
// passes.
internal spec fn is_written(
  was: Rows,
  now: Rows,
  place: Int,
  count: Int,
  word_for: fn(Int) -> u64,
) -> Bool {
  every at in 0..padded_size {
    now[at] == if place <= at < place + count { word_for(at - place) } else { was[at] }
  }
}

// Whether each pass has the word that a single instruction would give, and no other word has
// changed.
internal spec fn is_computed(
  was: Rows,
  now: Rows,
  operation: Operation,
  on: Operands,
  width: Int,
) -> Bool {
  is_written(was, now, on.target, width, pass => {
    result_of(operation, on.a.word(was, pass), on.b.word(was, pass), on.c.word(was, pass))
  })
}

internal spec fn any_pass_clamps(
  rows: Rows,
  operation: Operation,
  on: Operands,
  width: Int,
) -> Bool {
  any pass in 0..width {
    has_to_clamp(operation, on.a.word(rows, pass), on.b.word(rows, pass), on.c.word(rows, pass))
  }
}

// Whether no word has changed, outside the first count of the row at the place.
internal spec fn only_row_differs(was: Rows, now: Rows, place: Int, count: Int) -> Bool {
  every at in 0..padded_size { place <= at < place + count or now[at] == was[at] }
}

spec fn is_ramp(was: Rows, now: Rows, on: Operands, first: Int, count: Int) -> Bool {
  is_written(was, now, on.target, count, pass => {
    on.a.word(was, pass) +% on.b.word(was, pass) *% u64.wrap(first + pass)
  })
}

// These three are about the whole groups among count passes.

spec fn is_combined(
  was: Rows,
  now: Rows,
  on: Operands,
  count: Int,
  combine: fn(u64, u64) -> u64,
) -> Bool {
  is_written(was, now, on.target, count / group_size * group_size, pass => {
    combine(on.a.word(was, pass), on.b.word(was, pass))
  })
}

spec fn are_three_combined(
  was: Rows,
  now: Rows,
  on: Operands,
  count: Int,
  combine: fn(u64, u64, u64) -> u64,
) -> Bool {
  is_written(was, now, on.target, count / group_size * group_size, pass => {
    combine(on.a.word(was, pass), on.b.word(was, pass), on.c.word(was, pass))
  })
}

spec fn any_three(rows: Rows, on: Operands, count: Int, is_so: fn(u64, u64, u64) -> Bool) -> Bool {
  any pass in 0..count / group_size * group_size {
    is_so(on.a.word(rows, pass), on.b.word(rows, pass), on.c.word(rows, pass))
  }
}
