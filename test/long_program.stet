// Times runs in programs that have many other routines, which the runs never reach. Those mustn't
// slow them down.
import eightlanes { Access, Builder, Core, Program, Register }
import random { Rng }
import ../bench/timing { Trial }
import ./checks { Mismatch }

fn main() {
  for seed in 0..300 { check_drawn(u64(seed)) }

  for (size, unused_count) in [(48_000, 20), (11_000, 1), (499_000, 200)] {
    alone = loop_and_unused(pixel_loop, long_unrolled_loop, 0)
    among = loop_and_unused(pixel_loop, long_unrolled_loop, unused_count)
    check("pixels beside {unused_count}", alone, among, size, (15 * size + 1, 17 * size + 1))
  }

  alone = loop_and_unused(doubling_loop, long_unrolled_loop, 0)
  among = loop_and_unused(doubling_loop, long_unrolled_loop, 200)
  check("doubling", alone, among, 8_000_000, (18_000_001, 20_000_001))
  if not run_once(among, 8_000_000).0.memory.all(byte => byte == 56) {
    fail Mismatch { what: "doubling" }
  }

  words_alone = loop_and_unused(word_loop, slow_word_loop, 0)
  words_among = loop_and_unused(word_loop, slow_word_loop, 1000)
  check("words", words_alone, words_among, 160_000, (300_001, 340_001))
}

// The cost is the run's instructions and its cycles.
fn check(name: Str, alone: Program, among: Program, size: Size, cost: (Int, Int)) {
  ((expected, expected_cost), (core, core_cost)) = (run_once(alone, size), run_once(among, size))
  if expected_cost != cost
      or core_cost != cost
      or core.memory != expected.memory
      or Register.all.any(register => core.get(register) != expected.get(register)) {
    fail Mismatch { what: name }
  }

  registers = inputs_for(size)
  checks.expect_about_as_fast(
    name,
    size,
    Trial { program: alone, registers },
    Trial { program: among, registers },
  )
}

fn check_drawn(seed: u64) {
  var rng = random.new(seed)
  size = 64 << rng.below(13)
  unused_count = 1 + rng.below(1 << rng.below(9))
  registers = inputs_for(size)
  checks.expect_about_as_fast(
    "seed {seed}",
    size,
    Trial { program: drawn_program(rng, 0), registers },
    Trial { program: drawn_program(rng, unused_count), registers },
  )
}

// A few loops, with gaps before, in and after them. The run jumps over each gap, which has that
// many routines in it. Nothing else about the program depends on their number.
fn drawn_program(choices: Rng, unused_count: Size) -> Program {
  var code = Builder.new(), rng = choices
  code.label("start")
  if rng.chance(0.5) { code.set(:r4, 2) }
  for number in 0..1 + rng.below(3) {
    name = "used {number}"
    code.set(:r0, 0)
    gap(edit code, "before {name}", "start", unused_count, edit rng)
    code.label(name)
    code.load(:r6, :r0)
    gap(edit code, "in {name}", name, unused_count, edit rng)
    if rng.chance(0.7) {
      if rng.chance(0.5) { code.move(:r2, :r4) } else { code.set(:r2, 2 + u64(rng.below(20))) }
      add_in_rounds(edit code, name, if rng.chance(0.5) { :r6 } else { :r7 })
    }

    if rng.chance(0.3) { code.average(:u8x8, :r5, :r5, :r6) }
    code.store(:r6, :r0)
    go_round(edit code, name, 8)
    gap(edit code, "after {name}", name, unused_count, edit rng)
  }

  code.build()
}

// Half the time, this writes a jump over some routines. It may be one that the inputs decide. Some
// of the routines change registers that the run uses, or go back to one of its labels.
fn gap(edit code: Builder, name: Str, earlier: Str, unused_count: Size, edit choices: Rng) {
  if choices.chance(0.5) { return }

  match choices.below(4) {
    0 => {
      code.compare_words(:r3, :r1)
      code.jump_if(:less, name)
    }
    1 => {
      code.compare_words(:r3, :r1)
      code.jump_if(:at_most, name)
    }
    else => code.jump(name)
  }

  var rng = random.new(choices.next())
  for number in 0..unused_count {
    routine = "{name}, unused {number}"
    match rng.below(7) {
      0 => unrolled_loop(edit code, routine, 1 + rng.below(32))
      1 => averaging_loop(edit code, routine, :bytes8, 1 + u64(rng.below(100)))
      2 => doubling_loop(edit code, routine)
      3 => code.clear_saturation()
      4 => go_round(edit code, earlier, 8)
      else => code.set(Register.all[rng.below(5)], u64(rng.below(200)))
    }
  }

  code.label(name)
}

// r0 and r1 are the first address and the end, r3 is 0, and r4 is a count for inner loops.
fn inputs_for(size: Size) -> List<Int> { [0, size, 0, 0, 3] }

fn run_once(program: Program, size: Size) -> (Core, (Int, Int)) {
  var core = Core.new(List.filled(size, u8(7)))
  for number, word in inputs_for(size) { core.set(Register.all[number], u64(word)) }
  report = core.run(program)
  (core, (report.instructions, report.cycles))
}

// A program whose run does one loop, and then jumps over that many copies of another.
fn loop_and_unused(
  write_used: fn(edit Builder, Str),
  write_unused: fn(edit Builder, Str),
  unused_count: Size,
) -> Program {
  var code = Builder.new()
  write_used(edit code, "used")
  code.jump("end")
  for number in 0..unused_count { write_unused(edit code, "unused {number}") }
  code.label("end")
  code.build()
}

fn pixel_loop(edit code: Builder, name: Str) { averaging_loop(edit code, name, :bytes1, 2) }

fn word_loop(edit code: Builder, name: Str) { averaging_loop(edit code, name, :bytes8, 2) }

fn slow_word_loop(edit code: Builder, name: Str) { averaging_loop(edit code, name, :bytes8, 60) }

fn long_unrolled_loop(edit code: Builder, name: Str) { unrolled_loop(edit code, name, 64) }

// Adds each item to r7 some number of times, in an inner loop, and then averages it with r5. Each
// pass needs the last one's r5, so no plan is of any use.
fn averaging_loop(edit code: Builder, name: Str, item: Access, rounds: u64) {
  code.label(name)
  code.load(:r6, :r0, 0, item)
  code.set(:r2, rounds)
  add_in_rounds(edit code, name, :r7)
  code.average(:u8x8, :r5, :r5, :r6)
  code.store(:r5, :r0, 0, item)
  go_round(edit code, name, item.size)
}

// Doubles each byte r4 times, so a plan is only of use once r4 is known.
fn doubling_loop(edit code: Builder, name: Str) {
  code.label(name)
  code.load(:r6, :r0)
  code.move(:r2, :r4)
  add_in_rounds(edit code, name, :r6)
  code.store(:r6, :r0)
  go_round(edit code, name, 8)
}

fn unrolled_loop(edit code: Builder, name: Str, word_count: Size) {
  code.label(name)
  for i in 0..word_count {
    code.load(:r8, :r0, 8 * i)
    code.widen(:u8x8, :r9, :r8, :low)
    code.widen(:u8x8, :r10, :r8, :high)
    code.multiply_scaled(:u16x4, :r9, :r9, :r11, 8)
    code.multiply_scaled(:u16x4, :r10, :r10, :r11, 8)
    code.narrow(:u16_to_u8, :r8, :r9, :r10, :saturate)
    code.store(:r8, :r0, 8 * i)
  }

  go_round(edit code, name, 8 * word_count)
}

// Adds r6 to the sum, r2 times.
fn add_in_rounds(edit code: Builder, name: Str, sum: Register) {
  code.label("{name}, inner")
  code.add(:u8x8, sum, sum, :r6)
  code.add_constant(:r2, :r2, -1)
  code.compare_words(:r2, :r3)
  code.jump_if(:greater, "{name}, inner")
}

fn go_round(edit code: Builder, name: Str, step: Int) {
  code.add_constant(:r0, :r0, step)
  code.compare_words(:r0, :r1)
  code.jump_if(:less, name)
}
