fn program_of(write: fn(edit Builder)) -> Program {
  var code = Builder.new()
  write(edit code)
  code.build()
}

test "an empty program costs nothing" {
  var cpu = Core.new()
  expect cpu.run(Builder.new().build()) == Report { cycles: 0, instructions: 0, flags: Flags {} }
}

test "each instruction chooses its own lanes" {
  var cpu = Core.new()
  report = cpu.run(program_of((edit code) => {
    code.set(:r0, u64.max_value())
    code.set(:r1, 1)
    code.add(:u8x8, :r2, :r0, :r1)
    code.add(:u16x4, :r3, :r0, :r1)
    code.multiply(:u32x2, :r15, :r0, :r1)
  }))

  expect cpu.get(:r2) == 0xffff_ffff_ffff_ff00
  expect cpu.get(:r3) == 0xffff_ffff_ffff_0000
  expect cpu.get(:r15) == 0x0000_0000_ffff_ffff
  expect report == Report { cycles: 7, instructions: 5, flags: Flags { saturated: false } }
}

test "the saturation flag is set by a clamp, and outlasts its run until it's cleared" {
  add = program_of((edit code) => code.add(:u8x8, :r2, :r0, :r1, :saturate))
  var cpu = Core.new()
  cpu.set(:r0, 250)
  cpu.set(:r1, 5)
  expect not cpu.run(add).flags.saturated

  cpu.set(:r1, 6)
  expect cpu.run(add).flags.saturated

  cpu.set(:r1, 0)
  expect cpu.run(add).flags.saturated
  expect not cpu.run(program_of((edit code) => code.clear_saturation())).flags.saturated
}

test "a comparison's mask replaces the pixels of a key color" {
  var cpu = Core.new()
  cpu.set(:r0, Format.u32x2.pack([0x00ff00, 0x00ff01]))
  cpu.set(:r1, Format.u32x2.pack([0x111111, 0x222222]))
  _ = cpu.run(program_of((edit code) => {
    code.set(:r2, 0x00ff00)
    code.broadcast(:u32x2, :r2, :r2)
    code.compare_equal(:u32x2, :r2, :r0, :r2)
    code.select_bits(:r0, :r2, :r1, :r0)
  }))

  expect Format.u32x2.unpack(cpu.get(:r0)) == [0x111111, 0x00ff01]
}
