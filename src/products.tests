import ./plain
import ./samples

fn plain_products(format: Format, a: u64, b: u64) -> Products {
  (exact, wide) = (plain.shape(format).combine(a, b, (x, y) => x * y), plain.shape(format).wide())
  evens = wide.join(List.filled_by(wide.count, i => exact[2 * i]))
  Products { evens, odds: wide.join(List.filled_by(wide.count, i => exact[2 * i + 1])) }
}

test "products agree with the plain version" {
  samples.each_input((format, a, b) => {
    expect Products.of(format, a, b) == plain_products(format, a, b)
    expect Products.of_bytes(a, u8.wrap(b)) == plain_products(:u8x8, a, plain.shuffle(:u8x8, b, 0))
  })
}
