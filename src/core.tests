// Runs instructions and generated programs on the core, and compares them with a plain model of it.
import random
import ./builder { Builder, Overflow }
import ./format { Format }
import ./loops
import ./model { Call, Line, line_of }
import ./resize
import ./runs { core_of, expect_same_as_model }
import ./samples

// These two are for the tests of other modules, which can't see inside a core.

// Whether any of the core's runs has had a batch, since only a batch needs a workspace.
pub fn has_run_a_batch(core: Core) -> Bool { core.workspace is not none }

// Tries the plan straight away, and says whether it ran any passes.
pub fn runs_a_stretch(edit core: Core, plan: Plan) -> Bool {
  core.run_stretch(plan, 20_000) is :ran(_, _)
}

// Runs the programs one after another, starting from a state that the seed chooses.
fn check_programs(programs: [List<Line>], seed: u64) {
  var rng = random.new(seed)
  var core = Core.new(rng.bytes(64))
  for register in Register.all {
    format = Format.all[rng.below(6)]
    is_address = rng.chance(0.4)
    word = if is_address { u64(rng.below(70)) } else { samples.edgy_word(format, edit rng) }
    core.set(register, word)
  }

  for lines in programs {
    max_cycles = if rng.chance(0.2) { rng.below(10) } else { 200 }
    _ = expect_same_as_model(edit core, lines, max_cycles)
  }
}

// Here no later instruction can hide a wrong result or a wrong flag.
test "each instruction agrees with the model" (lines: List<Line>, seed: u64) {
  check_programs(lines.map(line => List.filled(1, line)), seed)
}

test "an instruction that sums or rounds may write any register that it reads" {
  registers = [Register.r1, Register.r2, Register.r3]
  (total, a, b) = (each(registers), each(registers), each(registers))
  var calls = List<Call>()
  for format in Format.all {
    calls.extend([
      :sum_differences(format, total),
      :sum_lanes(format),
      :shift_right_rounding(format, 3),
    ])
    for overflow in Overflow.all {
      calls.extend([
        :dot_product(format, total, overflow),
        :multiply_scaled(format, 7, overflow),
        :narrow_rounding(resize.back_to(format), 5, overflow),
      ])
    }
  }

  for seed, call in calls {
    check_programs([[Line { call, target: :r1, a, b }]], u64(seed))
  }
}

// The model has 64 bytes, so these addresses are on both sides of each end of memory.
test "a pair may name any registers, at any address" {
  registers = [Register.r1, Register.r2, Register.r3]
  (first, second, base) = (each(registers), each(registers), each(registers))
  for offset in -20..50 {
    set_base = Line { call: :set(19), target: base, a: base, b: base }
    for call in [Call.load_pair(second, offset), Call.store_pair(second, offset)] {
      pair = Line { call, target: first, a: base, b: first }
      check_programs([[set_base, pair]], u64.wrap(offset))
    }
  }
}

test "whole programs agree with the model" (programs: List<List<Line>>, seed: u64) {
  check_programs(programs, seed)
}

// This goes through the builder, and shares no code with the core.
test "loops agree with the model, over thousands of cycles and bytes" (seed: u64) {
  var rng = random.new(seed)
  sample = loops.any_loop(edit rng)
  var core = core_of(sample)
  _ = expect_same_as_model(edit core, sample.code.map(line_of), 20_000)
}

test "a jump that always leaves a loop ends it" {
  var code = Builder.new(), core = Core.new()
  code.label("top")
  code.add_constant(:r0, :r0, 1)
  code.jump("end")
  code.compare_words(:r0, :r1)
  code.jump_if(:less, "top")
  code.label("end")
  core.set(:r1, 160)
  expect core.run(code.build()).cycles == 2 and core.get(:r0) == 1
}
