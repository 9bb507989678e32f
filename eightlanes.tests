import ./src/loops { for_each_word }

fn program_of(write: fn(edit Builder)) -> Program {
  var code = Builder.new()
  write(edit code)
  code.build()
}

fn fault_of(edit cpu: Core, program: Program, max_cycles: Size? = none) -> Fault? {
  _ = cpu.run(program, max_cycles) catch fault { return fault }
  none
}

test "an empty program costs nothing" {
  var cpu = Core.new()
  expect cpu.run(Builder.new().build()) == Report { cycles: 0, instructions: 0, flags: Flags {} }
}

test "each instruction chooses its own lanes" {
  var cpu = Core.new()
  report = cpu.run(program_of((edit code) => {
    code.set(:r0, u64.max_value())
    code.set(:r1, 1)
    code.add(:u8x8, :r2, :r0, :r1)
    code.add(:u16x4, :r3, :r0, :r1)
    code.multiply(:u32x2, :r15, :r0, :r1)
  }))

  expect cpu.get(:r2) == 0xffff_ffff_ffff_ff00
  expect cpu.get(:r3) == 0xffff_ffff_ffff_0000
  expect cpu.get(:r15) == 0x0000_0000_ffff_ffff
  expect report == Report { cycles: 7, instructions: 5, flags: Flags { saturated: false } }
}

test "the saturation flag is set by a clamp, and outlasts its run until it's cleared" {
  add = program_of((edit code) => code.add(:u8x8, :r2, :r0, :r1, :saturate))
  var cpu = Core.new()
  cpu.set(:r0, 250)
  cpu.set(:r1, 5)
  expect not cpu.run(add).flags.saturated

  cpu.set(:r1, 6)
  expect cpu.run(add).flags.saturated

  cpu.set(:r1, 0)
  expect cpu.run(add).flags.saturated
  expect not cpu.run(program_of((edit code) => code.clear_saturation())).flags.saturated
}

test "a comparison's mask replaces the pixels of a key color" {
  var cpu = Core.new()
  cpu.set(:r0, Format.u32x2.pack([0x00ff00, 0x00ff01]))
  cpu.set(:r1, Format.u32x2.pack([0x111111, 0x222222]))
  _ = cpu.run(program_of((edit code) => {
    code.set(:r2, 0x00ff00)
    code.broadcast(:u32x2, :r2, :r2)
    code.compare_equal(:u32x2, :r2, :r0, :r2)
    code.select_bits(:r0, :r2, :r1, :r0)
  }))

  expect Format.u32x2.unpack(cpu.get(:r0)) == [0x111111, 0x00ff01]
}

test "memory is little-endian, and needs no alignment" {
  var cpu = Core.new([0, 1, 2, 3, 4, 5, 6, 7, 0xf8])
  _ = cpu.run(program_of((edit code) => {
    code.load(:r1, :r0, 1)
    code.load(:r2, :r0, 7, :bytes2)
    code.store(:r1, :r0, 3, :bytes4)
  }))

  expect cpu.get(:r1) == 0xf807_0605_0403_0201 and cpu.get(:r2) == 0xf807
  expect cpu.memory == [0, 1, 2, 1, 2, 3, 4, 7, 0xf8]
}

test "an access may end at the last byte, but not after it" {
  access = each(Access.all)
  is_store = each(false, true)
  program = program_of((edit code) => {
    if is_store { code.store(:r1, :r0, 0, access) } else { code.load(:r1, :r0, 0, access) }
  })

  var cpu = Core.new(List.filled(16, u8(7)))
  for address in [u64(17 - access.size), 16, (1 << 63) - 1, 1 << 63, u64.max_value()] {
    cpu.set(:r0, address)
    report = Report { cycles: 0, instructions: 0, flags: Flags {} }
    expect fault_of(edit cpu, program)
      == Fault { reason: :bad_address(address), position: 0, report }
    expect cpu.memory.all(byte => byte == 7) and cpu.get(:r1) == 0
  }

  cpu.set(:r0, u64(16 - access.size))
  expect cpu.run(program).cycles == 2
}

test "a jump follows the latest comparison" {
  (a, b) = (each(-1, 0, 1), each(-1, 0, 1))
  cases = [
    (Condition.equal, a == b),
    (Condition.not_equal, a != b),
    (Condition.less, a < b),
    (Condition.at_most, a <= b),
    (Condition.greater, a > b),
    (Condition.at_least, a >= b),
  ]

  for (condition, is_taken) in cases {
    var cpu = Core.new()
    cpu.set(:r0, u64.wrap(a))
    cpu.set(:r1, u64.wrap(b))
    _ = cpu.run(program_of((edit code) => {
      code.compare_words(:r0, :r1)
      code.jump_if(condition, "end")
      code.set(:r2, 1)
      code.label("end")
    }))

    expect (cpu.get(:r2) == 0) == is_taken
  }
}

test "a loop can run until a lane clips, and a limit stops it on the exact cycle" {
  program = program_of((edit code) => {
    code.set(:r0, 1)
    code.label("double")
    code.add(:i16x4, :r0, :r0, :r0, :saturate)
    code.jump_if(:not_saturated, "double")
  })

  var cpu = Core.new()
  flags = Flags { saturated: true }
  expect cpu.run(program, max_cycles: 31) == Report { cycles: 31, instructions: 31, flags }
  expect cpu.get(:r0) == 32_767

  cpu = Core.new()
  expect cpu.run(program, max_cycles: 30) fails Fault {
    reason: :out_of_cycles,
    position: 2,
    report: Report { cycles: 30, .. },
  }
}

test "an instruction that the limit can't pay for isn't started" {
  var cpu = Core.new([9])
  store = program_of((edit code) => code.store(:r0, :r0, 0, :bytes1))
  expect cpu.run(store, max_cycles: 1) fails Fault { reason: :out_of_cycles, position: 0, .. }
  expect cpu.memory == [9]
}

test "a label has to be placed exactly once" {
  var code = Builder.new()
  code.jump("end")
  expect code.build() fails :unknown_label("end")
  code.label("end")
  _ = code.build()
  code.label("end")
  expect code.build() fails :duplicate_label("end")
}

data Outcome { word: u64, cycles: Int, saturated: Bool = false }

// Runs an instruction that writes r0, on inputs that are in r1 and the registers after it.
fn outcome_of(inputs: [u64], write: fn(edit Builder)) -> Outcome {
  var cpu = Core.new()
  for i, word in inputs { cpu.set(Register.all[i + 1], word) }
  report = cpu.run(program_of(write))
  Outcome { word: cpu.get(:r0), cycles: report.cycles, saturated: report.flags.saturated }
}

test "a rounding shift takes a half up, even by a lane's width or more" {
  cases: List<(Format, List<Int>, ShiftCount, List<Int>)> = [
    (:i16x4, [5, -5, 32_767, -32_768], 1, [3, -2, 16_384, -16_384]),
    (:i16x4, [5, -5, 32_767, -32_768], 0, [5, -5, 32_767, -32_768]),
    (:u8x8, [255, 128, 127, 0, 0, 0, 0, 0], 8, [1, 1, 0, 0, 0, 0, 0, 0]),
    (:u8x8, [255, 128, 127, 0, 0, 0, 0, 0], 9, [0, 0, 0, 0, 0, 0, 0, 0]),
    (:i8x8, [-128, -1, 127, 0, 0, 0, 0, 0], 8, [0, 0, 0, 0, 0, 0, 0, 0]),
  ]

  for (format, lanes, count, rounded) in cases {
    outcome = outcome_of([format.pack(lanes)], (edit code) => {
      code.shift_right_rounding(format, :r0, :r1, count)
    })

    expect outcome == Outcome { word: format.pack(rounded), cycles: 1 }
  }
}

test "a rounding narrow wraps or clamps only after it has rounded" {
  cases: List<(Int, Overflow, Int, Bool)> = [
    (65_407, :wrap, 255, false),
    (65_407, :saturate, 255, false),
    (65_408, :wrap, 0, false),
    (65_408, :saturate, 255, true),
  ]

  for (first, overflow, narrowed, saturated) in cases {
    inputs = [Format.u16x4.pack([first, 128, 127, 384]), Format.u16x4.pack([256, 0, 0, 0])]
    outcome = outcome_of(inputs, (edit code) => {
      code.narrow_rounding(:u16_to_u8, :r0, :r1, :r2, 8, overflow)
    })

    word = Format.u8x8.pack([narrowed, 1, 0, 2, 1, 0, 0, 0])
    expect outcome == Outcome { word, cycles: 1, saturated }
  }
}

test "a negative number that rounds up to 0 fits an unsigned lane" {
  (number, saturated) = each((-2, false), (-3, true))
  outcome = outcome_of([Format.i16x4.pack([number; 4])], (edit code) => {
    code.narrow_rounding(:i16_to_u8, :r0, :r1, :r1, 2, :saturate)
  })

  expect outcome == Outcome { word: 0, cycles: 1, saturated }
}

test "a scaled multiply rounds each exact product" {
  (overflow, second) = each((Overflow.wrap, -32_768), (Overflow.saturate, 32_767))
  a = Format.i16x4.pack([16_384, -32_768, 3, -3])
  b = Format.i16x4.pack([16_384, -32_768, 16_384, 16_384])
  outcome =
    outcome_of([a, b], (edit code) => { code.multiply_scaled(:i16x4, :r0, :r1, :r2, 15, overflow) })

  word = Format.i16x4.pack([8192, second, 2, -1])
  expect outcome == Outcome { word, cycles: 3, saturated: overflow == :saturate }
}

test "rounding the largest product doesn't overflow" {
  overflow = each(Overflow.all)
  outcome = outcome_of([Format.u32x2.pack([4_294_967_295, 1])], (edit code) => {
    code.multiply_scaled(:u32x2, :r0, :r1, :r1, 63, overflow)
  })

  expect outcome == Outcome { word: Format.u32x2.pack([2, 0]), cycles: 3 }
}

test "a sum of lanes is one 64-bit number, with their sign" {
  (format, sum) = each((Format.u8x8, 2040), (Format.i8x8, -8), (Format.u32x2, 8_589_934_590))
  expect outcome_of([u64.max_value()], (edit code) => code.sum_lanes(format, :r0, :r1))
    == Outcome { word: u64.wrap(sum), cycles: 2 }
}

test "a sum of differences is added to a 64-bit total" {
  (a, b) = ([0, 255, 10, 20, 0, 0, 0, 7], [255, 0, 20, 10, 0, 0, 0, 7])
  cases: List<(Format, u64, [Int; 8], [Int; 8], u64)> = [
    (:u8x8, 1000, a, b, 1530),
    (:u8x8, u64.max_value(), a, b, 529),
    (:i8x8, 0, [-128; 8], [127; 8], 2040),
  ]

  for (format, total, left, right, word) in cases {
    outcome = outcome_of([total, format.pack(left), format.pack(right)], (edit code) => {
      code.sum_differences(format, :r0, :r1, :r2, :r3)
    })

    expect outcome == Outcome { word, cycles: 2 }
  }
}

test "a loop keeps a running total of differences" {
  rising = List.filled_by(256, i => u8(i))
  var cpu = Core.new(rising + rising.reversed())
  report = cpu.run(program_of((edit code) => {
    code.set(:r1, 256)
    for_each_word(edit code, (edit body) => {
      body.load(:r3, :r0, 256)
      body.sum_differences(:u8x8, :r4, :r4, :r2, :r3)
    })
  }))

  expect cpu.get(:r4) == 32_768
  expect report == Report { cycles: 289, instructions: 193, flags: Flags { equal: true } }
}

fn dot_product_of(format: Format, total: u64, a: u64, b: u64, overflow: Overflow) -> Outcome {
  outcome_of([total, a, b], (edit code) => code.dot_product(format, :r0, :r1, :r2, :r3, overflow))
}

test "a dot product adds each two products to a lane of the total" {
  (a, b) = (Format.i16x4.pack([1, 2, 3, 4]), Format.i16x4.pack([10, 20, -30, 40]))
  expect dot_product_of(:i16x4, Format.i32x2.pack([100, -100]), a, b, each(Overflow.all))
    == Outcome { word: Format.i32x2.pack([150, -30]), cycles: 3 }
}

test "the largest unsigned dot products wrap or clamp" {
  ones = u64.max_value()
  (format, word) = each(
    (Format.u8x8, Format.u16x4.pack([64_514; 4])),
    (Format.u32x2, u64(18_446_744_056_529_682_434)),
  )
  expect dot_product_of(format, 0, ones, ones, :wrap) == Outcome { word, cycles: 3 }
  expect dot_product_of(format, 0, ones, ones, :saturate)
    == Outcome { word: ones, cycles: 3, saturated: true }
}

test "a dot product is clamped only if its whole sum doesn't fit" {
  (second, sum, saturated) = each((-5, 2_147_483_643, false), (0, 2_147_483_647, true))
  lowest = Format.i16x4.pack([-32_768; 4])
  expect dot_product_of(:i16x4, Format.i32x2.pack([-1, second]), lowest, lowest, :saturate)
    == Outcome { word: Format.i32x2.pack([2_147_483_647, sum]), cycles: 3, saturated }
}

test "a saturating total goes on from the clamped number" {
  var cpu = Core.new()
  for i in 0..800_004 {
    cpu.memory.put_le16(u16.wrap(if i < 800_000 { 32_767 } else { -32_767 }))
  }

  cpu.set(:r1, u64(cpu.memory.size))
  cpu.set(:r3, Format.i16x4.pack([32_767; 4]))
  report = cpu.run(program_of((edit code) => {
    for_each_word(edit code, (edit body) => body.dot_product(:i16x4, :r4, :r4, :r2, :r3, :saturate))
  }))

  flags = Flags { saturated: true, equal: true }
  expect Format.i32x2.unpack(cpu.get(:r4)) == [131_069, 131_069]
  expect report == Report { cycles: 1_600_008, instructions: 1_000_005, flags }
}

fn counting(size: Size) -> List<u8> { List.filled_by(size, i => u8(i % 256)) }

// The word whose eight bytes count up from the first.
fn word_from(first: Int) -> u64 { Format.u8x8.pack(List.filled_by(8, i => first + i)) }

test "a pair load fills its first register, and then its second" {
  var cpu = Core.new(counting(32))
  cpu.set(:r1, 8)
  report = cpu.run(program_of((edit code) => code.load_pair(:r9, :r2, :r1, -5)))
  expect cpu.get(:r9) == word_from(3) and cpu.get(:r2) == word_from(11) and cpu.get(:r1) == 8
  expect report == Report { cycles: 3, instructions: 1, flags: Flags {} }
}

test "a pair load may write its base, or one register twice" {
  (first, in_r1) = each((Register.r1, word_from(8)), (Register.r2, u64(8)))
  var cpu = Core.new(counting(32))
  cpu.set(:r1, 8)
  _ = cpu.run(program_of((edit code) => code.load_pair(first, :r2, :r1)))
  expect cpu.get(:r1) == in_r1 and cpu.get(:r2) == word_from(16)
}

test "a pair store writes its first register, and then its second" {
  (second, lowest) = each((Register.r2, 9), (Register.r5, 1))
  var cpu = Core.new(List.filled(24, u8(0)))
  cpu.set(:r1, 3)
  cpu.set(:r5, word_from(1))
  cpu.set(:r2, word_from(9))
  report = cpu.run(program_of((edit code) => code.store_pair(:r5, second, :r1)))
  expect cpu.memory
    == concat([[0, 0, 0], counting(9)[1..], counting(lowest + 8)[lowest..], [0, 0, 0, 0, 0]])
  expect report == Report { cycles: 3, instructions: 1, flags: Flags {} }
}

test "a pair changes nothing unless all sixteen of its bytes are in memory" {
  is_store = each(false, true)
  program = program_of((edit code) => {
    if is_store { code.store_pair(:r1, :r2, :r0) } else { code.load_pair(:r1, :r2, :r0) }
  })

  var cpu = Core.new(List.filled(24, u8(7)))
  for address in [9, 16, 17, 24, Int.max_value() - 7, Int.min_value(), -16, -8, -1] {
    cpu.set(:r0, u64.wrap(address))
    report = Report { cycles: 0, instructions: 0, flags: Flags {} }
    expect fault_of(edit cpu, program)
      == Fault { reason: :bad_address(u64.wrap(address)), position: 0, report }
    expect cpu.memory.all(byte => byte == 7) and cpu.get(:r1) == 0 and cpu.get(:r2) == 0
  }

  cpu.set(:r0, 8)
  expect cpu.run(program, max_cycles: 2) fails Fault { reason: :out_of_cycles, position: 0, .. }
  expect cpu.run(program, max_cycles: 3).cycles == 3
}

test "a pair store writes neither word if only the first fits, and faults at its own address" {
  var cpu = Core.new(List.filled(15, u8(0)))
  cpu.set(:r1, 7)
  cpu.set(:r2, 7)
  fault = fault_of(edit cpu, program_of((edit code) => code.store_pair(:r1, :r2, :r0)))
  expect fault?.reason == :bad_address(0) and cpu.memory == List.filled(15, u8(0))
}

test "a loop widens each word into a pair" {
  pixels = counting(800_000)
  var cpu = Core.new(pixels + List.filled(1_600_008, u8(0)))
  cpu.set(:r1, 800_000)
  cpu.set(:r5, 800_000)
  report = cpu.run(program_of((edit code) => {
    code.label("again")
    code.load(:r2, :r0)
    code.widen(:u8x8, :r3, :r2, :low)
    code.widen(:u8x8, :r4, :r2, :high)
    code.store_pair(:r3, :r4, :r5)
    code.add_constant(:r0, :r0, 8)
    code.add_constant(:r5, :r5, 16)
    code.compare_words(:r0, :r1)
    code.jump_if(:less, "again")
  }))

  var expected = copy pixels
  for pixel in pixels { expected.put_le16(pixel) }
  expected.put_le64(0)
  expect cpu.memory == expected
  expect report == Report { cycles: 1_100_000, instructions: 800_000, flags: Flags { equal: true } }
}

test "a fault names its instruction, and the next run starts again with what it left" {
  var code = Builder.new(), cpu = Core.new(List.filled(8, u8(0)))
  code.add_constant(:r1, :r1, 1)
  code.label("load")
  expect code.position() == 1
  code.load(:r2, :r0, 1)

  outside = fault_of(edit cpu, code.build()) else panic("the load's last byte is outside")
  expect "{outside}" == "instruction 1 reaches outside memory, at address 1"
  stopped = fault_of(edit cpu, code.build(), max_cycles: 2) else panic("it needs 3 cycles")
  expect "{stopped}" == "the cycle limit was reached at instruction 1"
  expect outside.report.cycles == 1 and stopped.report.cycles == 1 and cpu.get(:r1) == 2
}

test "a build error names its label" {
  (placings, message) = each(
    (0, "a jump goes to the label end, which isn't in the program"),
    (2, "the label end is in the program more than once"),
  )
  var code = Builder.new()
  code.jump("end")
  for _ in 0..placings { code.label("end") }
  outcome = {
    _ = code.build()
    "built"
  } catch error {
    "{error}"
  }

  expect outcome == message
}

test "a packing error says what was wrong with the numbers" {
  cases: List<(List<Int>, Str)> = [
    ([1, 2, 3], "got 3 numbers, which isn't one for each lane"),
    ([0, -1], "-1 doesn't fit in a lane"),
  ]

  for (numbers, message) in cases {
    outcome = ("packed as {Format.u32x2.pack(numbers)}") catch error { "{error}" }
    expect outcome == message
  }
}

test "a builder can go on after a build, without changing the program that it built" {
  var code = Builder.new()
  code.add_constant(:r1, :r1, 1)
  first = code.build()
  code.add_constant(:r1, :r1, 10)
  second = code.build()

  for (program, sum, cycles) in [(first, 1, 1), (second, 11, 2)] {
    var cpu = Core.new()
    expect cpu.run(program).cycles == cycles and cpu.get(:r1) == sum
  }
}

test "an address wraps around" {
  var cpu = Core.new([42])
  cpu.set(:r0, u64.max_value())
  report = cpu.run(program_of((edit code) => code.load(:r1, :r0, 1, :bytes1)))
  expect cpu.get(:r1) == 42 and report.cycles == 2
}

test "each run of one program may have its own count for an inner loop" {
  program = program_of((edit code) => {
    code.label("word")
    code.load(:r6, :r0)
    code.move(:r2, :r4)
    code.label("double")
    code.add(:u8x8, :r6, :r6, :r6)
    code.add_constant(:r2, :r2, -1)
    code.compare_words(:r2, :r3)
    code.jump_if(:greater, "double")
    code.store(:r6, :r0)
    code.add_constant(:r0, :r0, 8)
    code.compare_words(:r0, :r1)
    code.jump_if(:less, "word")
  })

  var cpu = Core.new(List.filled(80_000, u8(1)))
  for (count, byte, cycles) in [(3, 8, 200_000), (2, 32, 160_000), (1, 64, 120_000)] {
    cpu.set(:r0, 0)
    cpu.set(:r1, 80_000)
    cpu.set(:r4, u64(count))
    expect cpu.run(program).cycles == cycles
    expect cpu.memory == List.filled(80_000, u8(byte))
  }
}
