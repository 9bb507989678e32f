import random
import ./plain
import ./samples { parts }

test "dot products agree with the plain version" {
  var rng = random.new(2)
  samples.each_input((format, a, b) => {
    shape = plain.shape(format).wide()

    // Most of these totals put each lane's exact sum at one of its limits, or just beside it.
    products = plain.dot_product(format, 0, a, b)
    var totals: List<u64> = [0, rng.next(), samples.edgy_wide_word(format, 0, edit rng)]
    for limit in [shape.lowest - 1, shape.lowest, shape.highest, shape.highest + 1] {
      totals.push(shape.join(products.map(sum => limit - sum)))
    }

    for total in totals {
      exact = plain.dot_product(format, total, a, b)
      expect wrapping(format, total, a, b) == shape.join(exact)
      expect parts(saturating(format, total, a, b)) == shape.join_clamped(exact)
    }
  })
}

test "a negative total makes room for the two largest signed products" {
  format = each(Format.i8x8, Format.i16x4, Format.i32x2)
  (lowest, shape) = (format.top_bits, plain.shape(format).wide())
  highest = shape.join(List.filled(shape.count, shape.highest))
  expect parts(saturating(format, u64.max_value(), lowest, lowest)) == (highest, false)
  expect parts(saturating(format, 0, lowest, lowest)) == (highest, true)
}
