// Times loops with many loads and stores against the same loops with a needless clearing of the
// saturation flag, which keeps them out of batches.
import eightlanes { Builder, Core, Program, Register }
import random
import ../bench/timing { Trial }
import ./checks { Mismatch }

// An inner loop that's entered some number of times, for some passes at a time. Its transfers take
// turns among some registers, which start a gap apart and each move by the stride in a pass.
data Shape {
  transfers: List<Transfer> = List.filled(64, :store_pair),
  register_count: Int = 11,
  gap: Int = 4096,
  stride: Int = 128,
  passes: Int = 8,
  entries: Int = 2000,
}

type Transfer = store_pair | store | load_pair | load

fn main() {
  for seed in 0..300 { check_drawn(u64(seed)) }

  check("64 pairs", Shape {}, 50_000)
  check("128 stores", Shape { transfers: List.filled(128, :store) }, 50_000)
  check("16 pairs", Shape { transfers: List.filled(16, :store_pair) }, 50_000)

  var core = Core.new(List.filled(50_000, u8(0)))
  report = core.run(Shape {}.program(clears_flag: false))
  if report.instructions != 1_278_001 or report.cycles != 3_326_001 {
    fail Mismatch { what: "the cost of 64 pairs" }
  }
}

// The registers may keep apart, take turns within a stride, or run into each other's bytes.
fn check_drawn(seed: u64) {
  var rng = random.new(seed)
  kinds = Transfer.all[..1 + rng.below(4)]
  transfers = List.filled_by(1 + rng.below(64), _ => kinds[rng.below(kinds.size)])
  register_count = 1 + rng.below(11)
  passes = 8 + rng.below(2 << rng.below(11))
  size = 16 * transfers.size.ceil_div(register_count)
  stride = [size, 2 * size, register_count * size, 1024, 2048, 3840, 4096][rng.below(7)]
  gap = [stride * passes + 1088, stride * (8 + rng.below(passes)), size][rng.below(3)]
  entries = 50_000.ceil_div(passes * transfers.size)
  check(
    "seed {seed}",
    Shape { transfers, register_count, gap, stride, passes, entries },
    gap * register_count + stride * passes + size,
  )
}

fn check(name: Str, shape: Shape, memory_size: Size) {
  (cleared, plain) = (shape.program(clears_flag: true), shape.program(clears_flag: false))
  if memory_after(cleared, memory_size) != memory_after(plain, memory_size) {
    fail Mismatch { what: name }
  }

  checks.expect_about_as_fast(
    name,
    memory_size,
    Trial { program: cleared, registers: [] },
    Trial { program: plain, registers: [] },
  )
}

fn memory_after(program: Program, size: Size) -> List<u8> {
  var core = Core.new(List.filled(size, u8(0)))
  core.set(:r14, 0x0102_0304_0506_0708)
  core.set(:r11, 0x1112_1314_1516_1718)
  _ = core.run(program)
  core.memory
}

fn Shape.program(self, clears_flag: Bool) -> Program {
  bases = Register.all[..@register_count]
  width = if @transfers.any(transfer => transfer is :store_pair | :load_pair) { 16 } else { 8 }
  var code = Builder.new()
  code.set(:r13, u64(@entries))
  code.label("outer")
  code.set(:r12, u64(@passes))
  for number, base in bases { code.set(base, u64(@gap * number)) }
  code.label("inner")
  if clears_flag { code.clear_saturation() }
  for i, transfer in @transfers {
    (base, turn) = (bases[i % bases.size], i / bases.size)
    match transfer {
      :store_pair => code.store_pair(:r14, :r11, base, width * turn)
      :store => code.store(:r14, base, width * turn)
      :load_pair => code.load_pair(:r14, :r11, base, width * turn)
      :load => code.load(:r14, base, width * turn)
    }
  }

  for base in bases { code.add_constant(base, base, @stride) }
  for (counter, top) in [(Register.r12, "inner"), (Register.r13, "outer")] {
    code.add_constant(counter, counter, -1)
    code.compare_words(counter, :r15)
    code.jump_if(:greater, top)
  }

  code.build()
}
