import ./plain
import ./samples { parts }

test "bits don't move into the next lane" {
  expect left(:u8x8, 0x00_ff, 4) == 0x00_f0
  expect right(:u8x8, 0x8f_00, 4) == 0x08_00
  expect right(:i8x8, 0x8f_00, 4) == 0xf8_00
}

test "a shift that reaches the lowest number isn't clamped" {
  expect parts(left_saturating(:i8x8, 0xff, 7)) == (0x80, false)
  expect parts(left_saturating(:i8x8, 0xff, 8)) == (0x80, true)
  expect parts(left_saturating(:i8x8, 0, 63)) == (0, false)
}

test "every count agrees with the plain version" {
  samples.each_input((format, word, _) => {
    shape = plain.shape(format)
    for count in 0..64 {
      exact = plain.shifted_left(format, word, count)
      expect left(format, word, count) == shape.join(exact)
      expect parts(left_saturating(format, word, count)) == shape.join_clamped(exact)
      expect right(format, word, count) == plain.shift_right(format, word, count)
      expect right_rounding(format, word, count) == plain.shift_right_rounding(format, word, count)
    }
  })
}
