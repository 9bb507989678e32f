import ./plain
import ./samples

expect Format.u8x8.pack([1, 2, 3, 4, 5, 6, 7, 255]) == 0xff07_0605_0403_0201
expect Format.i16x4.unpack(0x8000_7fff_ffff_0001) == [1, -1, 32_767, -32_768]

test "numbers that don't fit are refused" {
  expect Format.u32x2.pack([1, 2, 3]) fails :wrong_count(3)
  expect Format.u32x2.pack([]) fails :wrong_count(0)
  expect Format.u32x2.pack([0, -1]) fails :out_of_range(-1)
  expect Format.u16x4.pack([65_536, 0, 0, 0]) fails :out_of_range(65_536)
  expect Format.i16x4.pack([0, 32_768, 0, 0]) fails :out_of_range(32_768)
  expect Format.i16x4.pack([0, 0, 0, -32_769]) fails :out_of_range(-32_769)
}

test "unpack agrees with the plain version, and pack undoes it" {
  samples.each_input((format, word, _) => {
    numbers = format.unpack(word)
    expect numbers.map(number => i128(number)) == plain.shape(format).split(word)
    expect format.pack(numbers) == word
  })
}
