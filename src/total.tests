import ./core { has_run_a_batch }
import ./format { Format }
import ./runs { run_over }

test "a total that's kept in parts sets the flag only if the whole of it is clamped" {
  (start, part_size) = (each(u64(94), 95, 96), each(8, 1000))
  var words = List.filled(160, u64(1))
  words[each(0, 13, 159)] += start
  core = run_over(words, part_size, (edit code) => code.add(:u8x8, :r3, :r3, :r2, :saturate))
  expect has_run_a_batch(core)
  expect core.get(:r3) == min(start + 160, 255)
  expect core.flags.saturated == (start + 160 > 255)
}

test "a total of dot products sets the flag only if the whole of it is clamped" {
  (extra, part_size) = (each(-1, 0, 1), each(8, 1000))
  var words = List.filled(160, Format.u8x8.pack([20, 3, 0, 0, 0, 0, 0, 0]))
  words[each(0, 13, 159)] = Format.u8x8.pack([20, 98 + extra, 0, 0, 0, 0, 0, 0])
  core = run_over(words, part_size, (edit code) => {
    code.set(:r4, Format.u8x8.pack([20, 1, 0, 0, 0, 0, 0, 0]))
    code.dot_product(:u8x8, :r3, :r3, :r2, :r4, :saturate)
    code.set(:r4, 6)
    code.set(:r5, 1)
    code.dot_product(:u8x8, :r3, :r3, :r4, :r5, :saturate)
  })

  exact = 160 * (20 * 20 + 3 + 6) + 95 + extra
  expect has_run_a_batch(core)
  expect core.get(:r3) == min(exact, 65_535)
  expect core.flags.saturated == (exact > 65_535)
}

test "a wrapping total may take signed and unsigned terms, from several instructions" {
  core = run_over(List.filled(160, u64(0xff)), each(8, 1000), (edit code) => {
    code.dot_product(:u8x8, :r3, :r3, :r2, :r2)
    code.dot_product(:i8x8, :r3, :r3, :r2, :r2)
    code.subtract(:i16x4, :r3, :r3, :r2)
  })

  expect has_run_a_batch(core)
  expect core.get(:r3) == 160 * (255 * 255 + 1 - 255) % 65_536
}

test "a total that's also a factor is worked out in order" {
  core = run_over(List.filled(40, u64(1)), each(8, 1000), (edit code) => {
    code.dot_product(:u32x2, :r3, :r3, :r2, :r2)
    code.dot_product(:u32x2, :r3, :r3, :r3, :r2)
  })

  var total: u64 = 0
  for _ in 0..40 { total = total + 1 + (total + 1) % (1 << 32) }
  expect core.get(:r3) == total
}

test "a copy of a running total has all of it" {
  core = run_over(List.filled(160, u64(1)), each(8, 1000), (edit code) => {
    code.move(:r4, :r3)
    code.add_words(:r3, :r3, :r2)
  })

  expect core.get(:r3) == 160 and core.get(:r4) == 159
}

test "a sum that starts from a running total isn't added to it" {
  core = run_over(List.filled(160, u64(1)), each(8, 1000), (edit code) => {
    code.add_words(:r4, :r3, :r1)
    code.add_words(:r3, :r3, :r2)
    code.set(:r4, 0)
  })

  expect core.get(:r3) == 160
}
