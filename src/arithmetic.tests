import ./plain
import ./samples { parts }

test "a carry stops at the end of its lane" {
  expect add(:u8x8, 0xffff_ffff_ffff_ffff, 1) == 0xffff_ffff_ffff_ff00
  expect add(:u16x4, 0xffff_ffff_ffff_ffff, 1) == 0xffff_ffff_ffff_0000
  expect add(:u32x2, 0xffff_ffff_ffff_ffff, 1) == 0xffff_ffff_0000_0000
}

test "a borrow stops at the end of its lane" {
  expect subtract(:u8x8, 0, 1) == 0xff
  expect subtract(:u16x4, 0, 1) == 0xffff
  expect subtract(:u32x2, 0, 1) == 0xffff_ffff
}

test "reaching a limit isn't clamping, but passing it is" {
  expect parts(add_saturating(:u8x8, 250, 5)) == (255, false)
  expect parts(add_saturating(:u8x8, 250, 6)) == (255, true)
  expect parts(subtract_saturating(:i16x4, 0xffff, 0x7fff)) == (0x8000, false)
  expect parts(subtract_saturating(:i16x4, 0, 0x8000)) == (0x7fff, true)
}

test "sums and differences agree with the plain version" {
  samples.each_input((format, a, b) => {
    expect add(format, a, b) == plain.wrapping(format, a, b, (x, y) => x + y)
    expect subtract(format, a, b) == plain.wrapping(format, a, b, (x, y) => x - y)
    expect parts(add_saturating(format, a, b)) == plain.clamping(format, a, b, (x, y) => x + y)
    expect parts(subtract_saturating(format, a, b)) == plain.clamping(format, a, b, (x, y) => x - y)
  })
}

test "an average rounds up, and doesn't overflow" {
  expect average(:u8x8, 0xff_01, 0xff_02) == 0xff_02
  expect average(:i8x8, 0x80_ff, 0x7f_fe) == 0x00_ff
  samples.each_input((format, a, b) => {
    expect average(format, a, b) == plain.average(format, a, b)
  })
}
