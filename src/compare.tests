import ./plain
import ./samples

test "the format says whether the top bit is a sign" {
  expect less(:u8x8, 0x80_01, 0x01_80) == 0x00_ff
  expect less(:i8x8, 0x80_01, 0x01_80) == 0xff_00
}

// The usual trick for finding a zero byte gets this wrong, as its borrow reaches the next lane.
test "an equal lane doesn't make its neighbor look equal" {
  expect equal(:u8x8, 0x0101_0101_0101_0100, 0) == 0xff
}

test "comparisons agree with the plain version" {
  samples.each_input((format, a, b) => {
    expect equal(format, a, b) == plain.compare(format, a, b, (x, y) => x == y)
    expect less(format, a, b) == plain.compare(format, a, b, (x, y) => x < y)
    expect minimum(format, a, b) == plain.wrapping(format, a, b, (x, y) => min(x, y))
    expect maximum(format, a, b) == plain.wrapping(format, a, b, (x, y) => max(x, y))
  })
}
