import ./plain
import ./samples { parts }

test "scaled products agree with the plain version, for every count" {
  samples.each_input((format, a, b) => {
    shape = plain.shape(format)
    products = shape.combine(a, b, (x, y) => x * y)
    for count in 0..64 {
      exact = products.map(product => plain.divide_rounding(product, count))
      expect wrapping(format, a, b, count) == shape.join(exact)
      expect parts(saturating(format, a, b, count)) == shape.join_clamped(exact)
    }
  })
}
