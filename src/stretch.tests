// Runs loops in batches, and checks that they leave what single instructions would.
import random { Rng }
import ./builder { Builder }
import ./core { Core, Fault, has_run_a_batch, runs_a_stretch }
import ./format { Format }
import ./instruction { Operation, Register }
import ./loops { Sample, Source }
import ./model { Line }
import ./program { Program }
import ./runs { core_of, expect_same_as_model, expect_same_as_unplanned, run_over, with_parts_of }

// Runs the sample twice, with its plans and without. The second run starts from whatever the first
// one left.
fn check_sample(sample: Sample, edit rng: Rng) {
  guess = if rng.chance(0.5) { sample.registers } else { [0; 16] }
  var program = Program.planned(sample.code, guess), core = core_of(sample)
  if rng.chance(0.5) {
    // Even a short loop is then batched, and split into parts.
    program = with_parts_of(group_size, program)
    for edit plan in program.plans { plan.shortest_stretch = group_size }
  }

  for max_cycles in [if rng.chance(0.3) { rng.below(1500) } else { 20_000 }, 400] {
    _ = expect_same_as_unplanned(edit core, program, max_cycles)
  }
}

// Whether some plan for the sample can be used, from the registers that it starts with.
fn is_batched(sample: Sample) -> Bool {
  var core = core_of(sample)
  for plan in Program.planned(sample.code, sample.registers).plans {
    if runs_a_stretch(edit core, plan) { return true }
  }

  false
}

fn long_loop(edit rng: Rng) -> Sample {
  loop {
    sample = loops.loop_of(10_000 + rng.below(50_000), edit rng)
    if is_batched(sample) { return sample }
  }
}

test "each operation gives the same words in a batch" {
  var rng = random.new(each(u64(1), 2))
  for operation in loops.operations(edit rng) {
    for fixed in [none, some(loops.any_word(edit rng))] {
      sample = loops.around(operation, fixed, edit rng)
      expect is_batched(sample)
      check_sample(sample, edit rng)
    }
  }
}

test "each operation gives the same words in a batch, wherever its operands come from" {
  var rng = random.new(1)
  (a, b) = (each(Source.all), each(Source.all))
  selections = Source.all.map(mask => Operation.select_bits(loops.register_for(mask)))
  for operation in loops.operations(edit rng) + selections {
    sample = loops.with_sources(operation, a, b, edit rng)
    expect is_batched(sample)
    check_sample(sample, edit rng)
  }
}

// There's a shortcut for a factor that's the same in every lane. The last of these just misses it.
test "each operation gives the same words in a batch, with a fixed factor for its bytes" {
  var rng = random.new(1)
  fixed = each(u64(0x4d4d_4d4d_4d4d_4d4d), u64.max_value(), 0x4d4c_4d4d_4d4d_4d4d)
  for operation in loops.operations(edit rng) {
    check_sample(loops.around(operation, fixed, edit rng), edit rng)
  }
}

test "a sum gives the same words in a batch, wherever its total comes from" {
  var rng = random.new(1)
  (a, b) = (each(Source.all), each(Source.all))
  for total in Source.all {
    for operation in Format.all.flat_map(
      format => loops.sums_into(loops.register_for(total), format)
    ) {
      sample = loops.with_sources(operation, a, b, edit rng)
      expect is_batched(sample)
      check_sample(sample, edit rng)
    }
  }
}

test "a running total of sums is kept in batches, unless it saturates and is signed or 64 bits" {
  var rng = random.new(1)
  (a, b, format) = (each(Source.all), each(Source.all), each(Format.all))
  for operation in loops.sums_into(:r8, format) {
    sample = loops.totaling(operation, a, b, edit rng)
    expect is_batched(sample)
      == (operation is not :dot_product_saturating(_, _) or format is :u8x8 | :u16x4)
    check_sample(sample, edit rng)
  }
}

test "batches change nothing that a loop leaves" (seed: u64) {
  var rng = random.new(seed)
  for _ in 0..10 { check_sample(loops.any_loop(edit rng), edit rng) }
}

// These are long enough to be split into parts of their real size. One that's known to stop is also
// run with no limit.
test "batches change nothing that a long loop leaves" (seed: u64) {
  set_time_limit(120s)
  var rng = random.new(seed)
  sample = long_loop(edit rng)
  (planned, max_cycles) = (Program.planned(sample.code, [0; 16]), 500_000 + rng.below(2_000_000))
  var limited = core_of(sample), unlimited = core_of(sample)
  ending = expect_same_as_unplanned(edit limited, planned, max_cycles)
  if ending is not :faulted(Fault { reason: :out_of_cycles, .. }) {
    expect expect_same_as_unplanned(edit unlimited, planned, none) == ending
  }
}

test "many of the generated loops do run in batches" {
  var rng = random.new(1), batched = 0
  for _ in 0..1500 { batched += Int(is_batched(loops.any_loop(edit rng))) }
  expect batched > 300
}

// These have few transfers. With many, pairs are quick enough singly to need a longer stretch.
test "a loop with pairs runs in batches just when it would with single loads and stores" {
  var rng = random.new(1), batched_with_pairs = 0
  for _ in 0..1500 {
    sample = loops.any_loop(edit rng)
    singles = sample.without_pairs() else continue
    expect is_batched(sample) == is_batched(singles)
    if singles.code.size > sample.code.size and is_batched(sample) { batched_with_pairs += 1 }
  }

  expect batched_with_pairs > 50
}

// Such a load is done just once for all the batches, so no store may reach it, even in their first
// pass.
test "a load from a fixed address sees each store to it" {
  (reached_in, stores_first) = (each(0, 1, 7, 8, 127, 128, 150, 159), each(false, true))
  core = run_over(List.filled(160, u64(1)), each(8, 1000), (edit code) => {
    code.add_words(:r2, :r2, :r2)
    if stores_first { code.store(:r2, :r0) }
    code.load(:r4, :r5, 8 * reached_in)
    if not stores_first { code.store(:r2, :r0) }
    code.add_words(:r3, :r3, :r4)
  })

  doubled_loads = 160 - reached_in - Int(not stores_first)
  expect has_run_a_batch(core)
  expect core.get(:r3) == 160 + doubled_loads
}

test "a pair load in a batch may name one register twice, or its base" {
  registers = [Register.r3, Register.r4, Register.r5]
  (first, second) = (each(registers), each(registers))
  core = run_over(List.filled_by(161, pass => u64(pass)), each(8, 1000), (edit code) => {
    code.set(:r1, 8 * 160)
    code.move(:r3, :r0)
    code.load_pair(first, second, :r3)
    code.add_words(:r6, :r6, first)
    code.add_words(:r7, :r7, second)
  })

  (last_first, last_second) = (if first == second { 160 } else { 159 }, 160)
  expect has_run_a_batch(core)
  expect core.get(first) == last_first and core.get(second) == last_second
  expect core.get(:r6) == last_first * (last_first + 1) / 2 and core.get(:r7) == 160 * 161 / 2
}

// The pairs may overlap or leave gaps. Some are stored over words that later passes load.
test "a loop of pairs stops at the first that's partly outside memory, with none of it done" {
  (stride, distance) = (each(16, 8, 24, 32, -16, 5), each(0, 8, -8, 15, 16, 3000, -3000))
  (start, end) = (Line { call: :set(4000), target: :r0, a: :r0, b: :r0 }, u64(1 << 20))
  lines = [
    start,
    Line { ..start, call: :set(end), target: :r1 },
    Line { ..start, call: :load_pair(:r3, 0), target: :r2 },
    Line { ..start, call: :store_pair(:r2, distance), b: :r3 },
    Line { ..start, call: :add_constant(stride) },
    Line { ..start, call: :compare_words, b: :r1 },
    Line { ..start, call: :jump_if(:less, 2) },
  ]

  var rng = random.new(1)
  var core = Core.new(rng.bytes(8000 + each(0, 8, 15)))
  ending = expect_same_as_model(edit core, lines, 20_000, part_size: each(8, 1000))
  expect ending is :faulted(Fault { reason: :bad_address(_), .. })
  if stride.abs() >= 16 and distance == 0 { expect has_run_a_batch(core) }
}

test "what an earlier batch left behind can't set the flag" {
  var code = Builder.new()
  code.clear_saturation()
  code.set(:r3, 0)
  code.label("top")
  code.add(:u8x8, :r3, :r3, :r2, :saturate)
  code.add_constant(:r1, :r1, -1)
  code.compare_words(:r0, :r1)
  code.jump_if(:less, "top")

  var core = Core.new()
  for (passes, term) in [(u64(160), u64(200)), (8, 1)] {
    core.set(:r1, passes)
    core.set(:r2, term)
    expect core.run(code.build()).flags.saturated == (passes * term > 255)
  }
}
