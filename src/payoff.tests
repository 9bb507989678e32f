import ./builder { Builder }
import ./core { Core, has_run_a_batch }
import ./instruction { Register }

test "a loop with many stores is batched once it has the passes or the arithmetic to gain" {
  (passes, products, gains) = each((8, 0, false), (32, 0, false), (200, 0, true), (8, 4, true))
  var code = Builder.new(), core = Core.new(List.filled(11 * 16_000, u8(7)))
  bases = Register.all[..11]
  for number, base in bases { core.set(base, u64(16_000 * number)) }
  code.label("top")
  for i in 0..64 {
    code.load(:r14, bases[i % 11], 8 * (i / 11))
    for _ in 0..products { code.multiply_scaled(:i16x4, :r14, :r14, :r11, 3) }
    code.store(:r14, bases[i % 11], 8 * (i / 11))
  }

  for base in bases { code.add_constant(base, base, 48) }
  code.compare_words(:r0, :r12)
  code.jump_if(:less, "top")
  core.set(:r12, u64(48 * passes))
  _ = core.run(code.build())
  expect has_run_a_batch(core) == gains
}
