// What each operation computes. The claims on single instructions and on batches both use these
// terms, so they're held to the same answers.
import ./arithmetic
import ./compare
import ./dot
import ./instruction { Operation }
import ./multiply
import ./rearrange
import ./resize
import ./scale
import ./shift { rounded }
import ./sums

// The word that a computation gives. c is the word in its third register. For a packed operation,
// the claim on the function that's named here says what's in each lane.
internal spec fn result_of(operation: Operation, a: u64, b: u64, c: u64) -> u64 {
  opaque

  match operation {
    :set(word) => word
    :add(format) => arithmetic.add(format, a, b)
    :add_saturating(format) => arithmetic.add_saturating(format, a, b).word
    :subtract(format) => arithmetic.subtract(format, a, b)
    :subtract_saturating(format) => arithmetic.subtract_saturating(format, a, b).word
    :average(format) => arithmetic.average(format, a, b)
    :minimum(format) => compare.minimum(format, a, b)
    :maximum(format) => compare.maximum(format, a, b)
    :compare_equal(format) => compare.equal(format, a, b)
    :compare_less(format) => compare.less(format, a, b)
    :shift_left(format, count) => shift.left(format, a, count)
    :shift_left_saturating(format, count) => shift.left_saturating(format, a, count).word
    :shift_right(format, count) => shift.right(format, a, count)
    :shift_right_rounding(format, count) => shift.right_rounding(format, a, count)
    :multiply(format) => multiply.wrapping(format, a, b)
    :multiply_saturating(format) => multiply.saturating(format, a, b).word
    :multiply_scaled(format, count) => scale.wrapping(format, a, b, count)
    :multiply_scaled_saturating(format, count) => scale.saturating(format, a, b, count).word
    :multiply_widening(format, half) => multiply.widening(format, half, a, b)
    :dot_product(format, _) => dot.wrapping(format, c, a, b)
    :dot_product_saturating(format, _) => dot.saturating(format, c, a, b).word
    :sum_lanes(format) => u64.wrap(sums.of_lanes(format, a))
    :sum_differences(format, _) => u64.wrap(c + sums.of_differences(format, a, b))
    :widen(format, half) => resize.widen(format, half, a)
    :narrow(narrowing) => resize.narrow(narrowing, a, b)
    :narrow_saturating(narrowing) => resize.narrow_saturating(narrowing, a, b).word
    :narrow_rounding(narrowing, count) => resize.narrow_rounding(narrowing, a, b, count)
    :narrow_rounding_saturating(narrowing, count) =>
      resize.narrow_rounding_saturating(narrowing, a, b, count).word
    :interleave(format, half) => rearrange.interleave(format, half, a, b)
    :shuffle(format) => rearrange.shuffle(format, a, b)
    :broadcast(format) => rearrange.broadcast(format, a)
    :and_bits => a & b
    :or_bits => a | b
    :xor_bits => a ^ b
    :select_bits(_) => (a & c) | (b & ~c)
    :add_constant(amount) => u64.wrap(a + amount)
    :add_words => u64.wrap(a + b)
    :subtract_words => u64.wrap(Int(a) - b)
    :multiply_words => u64.wrap(a * b)
    :shift_word_left(count) => a <<% count
    :shift_word_right(count) => a >> count
    :shift_word_right_signed(count) => u64.wrap(Int.wrap(a) >> count)
    :clear_saturation | :compare_words | :jump(_, _) => 0
    :load(_, _) | :store(_, _) | :load_pair(_, _) | :store_pair(_, _) => 0
  }
}

// Whether the operation saturates, and the exact result for some lane doesn't fit.
internal spec fn has_to_clamp(operation: Operation, a: u64, b: u64, c: u64) -> Bool {
  opaque

  claim result == match operation {
    :add_saturating(format) => arithmetic.add_saturating(format, a, b).was_clamped
    :subtract_saturating(format) => arithmetic.subtract_saturating(format, a, b).was_clamped
    :multiply_saturating(format) => multiply.saturating(format, a, b).was_clamped
    :multiply_scaled_saturating(format, count) => scale.saturating(format, a, b, count).was_clamped
    :dot_product_saturating(format, _) => dot.saturating(format, c, a, b).was_clamped
    :shift_left_saturating(format, count) => shift.left_saturating(format, a, count).was_clamped
    :narrow_saturating(narrowing) => resize.narrow_saturating(narrowing, a, b).was_clamped
    :narrow_rounding_saturating(narrowing, count) =>
      resize.narrow_rounding_saturating(narrowing, a, b, count).was_clamped
    else => false
  }

  match operation {
    :add_saturating(format) => format.overflows(i => format.lane(a, i) + format.lane(b, i))
    :subtract_saturating(format) => format.overflows(i => format.lane(a, i) - format.lane(b, i))
    :multiply_saturating(format) => format.overflows(i => format.lane(a, i) * format.lane(b, i))
    :multiply_scaled_saturating(format, count) =>
      format.overflows(i => scale.exact(format, a, b, count, i))
    :dot_product_saturating(format, _) => format.overflows_wide(i => dot.exact(format, c, a, b, i))
    :shift_left_saturating(format, count) => format.overflows(i => format.lane(a, i) << count)
    :narrow_saturating(narrowing) => narrowing.to.overflows(i => narrowing.source(a, b, i))
    :narrow_rounding_saturating(narrowing, count) =>
      narrowing.to.overflows(i => rounded(narrowing.source(a, b, i), count))
    else => false
  }
}
