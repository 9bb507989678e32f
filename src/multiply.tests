import ./plain
import ./samples { parts }

test "the largest products fit their wide lanes" {
  ones = u64.max_value()
  expect widening(:u8x8, :low, ones, ones) == 0xfe01_fe01_fe01_fe01
  expect widening(:u16x4, :high, ones, ones) == 0xfffe_0001_fffe_0001
  expect widening(:u32x2, :low, ones, ones) == 0xffff_fffe_0000_0001
  expect widening(:i8x8, :low, 0x80_80_ff_7f, 0x80_7f_ff_7f) == 0x4000_c080_0001_3f01
  expect widening(:i32x2, :low, 0x8000_0000, 0x8000_0000) == 0x4000_0000_0000_0000
}

test "a product that keeps its lane's width wraps or clamps" {
  expect wrapping(:u8x8, 16, 17) == 16
  expect parts(saturating(:u8x8, 16, 17)) == (255, true)
  expect parts(saturating(:u8x8, 15, 17)) == (255, false)
}

test "every two bytes are multiplied exactly, in every lane" {
  format = each(Format.u8x8, Format.i8x8)
  for x in 0..256 {
    for y in 0..256 {
      // The xors give each lane its factors in a different order, so that neighbors differ.
      (a, b) = ((u64(x) * 0x0101_0101) ^ 0x35_ff_80_00, (u64(y) * 0x0101_0101) ^ 0xc9_5a_ff_00)
      expect widening(format, :low, a, b) == plain.multiply_widening(format, :low, a, b)
    }
  }
}

test "products by one number agree with the plain version" {
  samples.each_input((format, a, b) => {
    uniform = plain.shuffle(format, b, 0)
    expect wrapping_uniformly(format, a, uniform)
      == plain.wrapping(format, a, uniform, (x, y) => x * y)
    for half in Half.all {
      expect widening_bytes_by(half, a, u8.wrap(b))
        == plain.multiply_widening(:u8x8, half, a, plain.shuffle(:u8x8, b, 0))
    }
  })
}

test "products agree with the plain version" {
  samples.each_input((format, a, b) => {
    expect wrapping(format, a, b) == plain.wrapping(format, a, b, (x, y) => x * y)
    expect parts(saturating(format, a, b)) == plain.clamping(format, a, b, (x, y) => x * y)
    for half in Half.all {
      expect widening(format, half, a, b) == plain.multiply_widening(format, half, a, b)
    }
  })
}
