fn program_of(write: fn(edit Builder)) -> Program {
  var code = Builder.new()
  write(edit code)
  code.build()
}

fn fault_of(edit cpu: Core, program: Program) -> Fault? {
  _ = cpu.run(program) catch fault { return fault }
  none
}

test "an empty program costs nothing" {
  var cpu = Core.new()
  expect cpu.run(Builder.new().build()) == Report { cycles: 0, instructions: 0, flags: Flags {} }
}

test "each instruction chooses its own lanes" {
  var cpu = Core.new()
  report = cpu.run(program_of((edit code) => {
    code.set(:r0, u64.max_value())
    code.set(:r1, 1)
    code.add(:u8x8, :r2, :r0, :r1)
    code.add(:u16x4, :r3, :r0, :r1)
    code.multiply(:u32x2, :r15, :r0, :r1)
  }))

  expect cpu.get(:r2) == 0xffff_ffff_ffff_ff00
  expect cpu.get(:r3) == 0xffff_ffff_ffff_0000
  expect cpu.get(:r15) == 0x0000_0000_ffff_ffff
  expect report == Report { cycles: 7, instructions: 5, flags: Flags { saturated: false } }
}

test "the saturation flag is set by a clamp, and outlasts its run until it's cleared" {
  add = program_of((edit code) => code.add(:u8x8, :r2, :r0, :r1, :saturate))
  var cpu = Core.new()
  cpu.set(:r0, 250)
  cpu.set(:r1, 5)
  expect not cpu.run(add).flags.saturated

  cpu.set(:r1, 6)
  expect cpu.run(add).flags.saturated

  cpu.set(:r1, 0)
  expect cpu.run(add).flags.saturated
  expect not cpu.run(program_of((edit code) => code.clear_saturation())).flags.saturated
}

test "a comparison's mask replaces the pixels of a key color" {
  var cpu = Core.new()
  cpu.set(:r0, Format.u32x2.pack([0x00ff00, 0x00ff01]))
  cpu.set(:r1, Format.u32x2.pack([0x111111, 0x222222]))
  _ = cpu.run(program_of((edit code) => {
    code.set(:r2, 0x00ff00)
    code.broadcast(:u32x2, :r2, :r2)
    code.compare_equal(:u32x2, :r2, :r0, :r2)
    code.select_bits(:r0, :r2, :r1, :r0)
  }))

  expect Format.u32x2.unpack(cpu.get(:r0)) == [0x111111, 0x00ff01]
}

test "memory is little-endian, and needs no alignment" {
  var cpu = Core.new([0, 1, 2, 3, 4, 5, 6, 7, 0xf8])
  _ = cpu.run(program_of((edit code) => {
    code.load(:r1, :r0, 1)
    code.load(:r2, :r0, 7, :bytes2)
    code.store(:r1, :r0, 3, :bytes4)
  }))

  expect cpu.get(:r1) == 0xf807_0605_0403_0201 and cpu.get(:r2) == 0xf807
  expect cpu.memory == [0, 1, 2, 1, 2, 3, 4, 7, 0xf8]
}

test "an access may end at the last byte, but not after it" {
  access = each(Access.all)
  is_store = each(false, true)
  program = program_of((edit code) => {
    if is_store { code.store(:r1, :r0, 0, access) } else { code.load(:r1, :r0, 0, access) }
  })

  var cpu = Core.new(List.filled(16, u8(7)))
  for address in [u64(17 - access.size), 16, (1 << 63) - 1, 1 << 63, u64.max_value()] {
    cpu.set(:r0, address)
    report = Report { cycles: 0, instructions: 0, flags: Flags {} }
    expect fault_of(edit cpu, program)
      == Fault { reason: :bad_address(address), position: 0, report }
    expect cpu.memory.all(byte => byte == 7) and cpu.get(:r1) == 0
  }

  cpu.set(:r0, u64(16 - access.size))
  expect cpu.run(program).cycles == 2
}
