import random
import ./plain
import ./samples { parts }

test "widening keeps a lane's sign" {
  expect widen(:u8x8, :low, 0x80_7f_ff_01) == 0x0080_007f_00ff_0001
  expect widen(:i8x8, :low, 0x80_7f_ff_01) == 0xff80_007f_ffff_0001
  expect widen(:i32x2, :high, 0xffff_fffe_0000_0000) == 0xffff_ffff_ffff_fffe
}

test "signed sums are clamped to pixels" {
  (a, b) = (Format.i16x4.pack([-1, 0, 255, 256]), Format.i16x4.pack([-32_768, 32_767, 128, 7]))
  pixels = narrow_saturating(:i16_to_u8, a, b)
  expect Format.u8x8.unpack(pixels.word) == [0, 0, 255, 255, 0, 255, 128, 7]
  expect pixels.was_clamped
}

test "narrowing undoes widening, and clamps nothing" (narrowing: Narrowing, word: u64) {
  (low, high) = (widen(narrowing.to, :low, word), widen(narrowing.to, :high, word))
  expect parts(narrow_saturating(narrowing, low, high)) == (word, false)
}

test "resizing agrees with the plain version" {
  samples.each_input((format, a, b) => {
    for half in Half.all {
      expect widen(format, half, a) == plain.widen(format, half, a)
    }

    for narrowing in Narrowing.all {
      expect narrow(narrowing, a, b) == plain.narrow(narrowing, a, b)
      expect parts(narrow_saturating(narrowing, a, b)) == plain.narrow_saturating(narrowing, a, b)
    }
  })
}

test "a rounding narrow agrees with the plain version, for every count" {
  var rng = random.new(1)
  narrowing = each(Narrowing.all)
  for count in 0..64 {
    for _ in 0..40 {
      a = samples.edgy_wide_word(narrowing.from, count, edit rng)
      b = samples.edgy_wide_word(narrowing.from, count, edit rng)
      (shape, exact) = plain.narrowed(narrowing, a, b, count)
      expect narrow_rounding(narrowing, a, b, count) == shape.join(exact)
      expect parts(narrow_rounding_saturating(narrowing, a, b, count)) == shape.join_clamped(exact)
    }
  }
}
