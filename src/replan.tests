import random
import ./builder { Builder }
import ./core { Core, has_run_a_batch }
import ./instruction { Condition }
import ./runs { ending_of, expect_same_as_unplanned }

// Adds r2 to each word up to the address in r1, one at a time. The builder guesses that r2 is 0, so
// its plan for the outer loop is of no use. The padding is more instructions, after the loop.
fn nested_loop(padding: Size = 0) -> Program {
  var code = Builder.new()
  code.label("outer")
  code.load(:r4, :r0)
  code.set(:r3, 0)
  code.label("inner")
  code.add(:u16x4, :r4, :r4, :r5, :saturate)
  code.add_constant(:r3, :r3, 1)
  code.compare_words(:r3, :r2)
  code.jump_if(:less, "inner")
  code.store(:r4, :r0)
  code.add_constant(:r0, :r0, 8)
  code.compare_words(:r0, :r1)
  code.jump_if(:less, "outer")
  for _ in 0..padding { code.set(:r6, 0) }
  code.build()
}

// A pass of nested_loop's outer loop costs this much, if the inner one goes round three times.
const nested_pass_cycles = 20

fn core_for_nested_loop(word_count: Size) -> Core {
  var core = Core.new()
  for word in 0..word_count { core.memory.put_le64(u64(word)) }
  core.set(:r1, u64(core.memory.size))
  core.set(:r2, 3)
  core.set(:r5, 1)
  core
}

// Where a loop tests whether to go round again.
type Testing = at_bottom | at_top | before_load

// Doubles each word up to the address in r1, as many times as r2 says.
fn write_doubling(edit code: Builder, name: Str, testing: Testing, again: Condition) {
  code.set(:r0, 0)
  if testing == :before_load { code.load(:r4, :r0) }
  code.label(name)
  if testing == :at_top { write_exit(edit code, name) }
  if testing != :before_load { code.load(:r4, :r0) }
  code.move(:r3, :r2)
  code.label("{name}, inner")
  code.add(:u16x4, :r4, :r4, :r4, :saturate)
  code.add_constant(:r3, :r3, -1)
  code.compare_words(:r3, :r15)
  code.jump_if(again, "{name}, inner")
  code.store(:r4, :r0)
  code.add_constant(:r0, :r0, 8)
  if testing != :at_top { write_exit(edit code, name) }
  if testing == :before_load { code.load(:r4, :r0) }
  code.jump(name)
  code.label("{name}, done")
}

fn write_exit(edit code: Builder, name: Str) {
  code.compare_words(:r0, :r1)
  code.jump_if(:at_least, "{name}, done")
}

test "a long run is planned again, once it's known how long an inner loop is" {
  passes = 11_000
  whole = passes * nested_pass_cycles
  max_cycles: Size? = each(none, whole, whole - 1, whole - 500 * nested_pass_cycles - 7)
  word_count = each(passes, passes - 300)

  var core = core_for_nested_loop(word_count)
  core.set(:r1, u64(8 * passes))
  ending = expect_same_as_unplanned(edit core, nested_loop(), max_cycles)
  expect has_run_a_batch(core)

  (limit, in_memory) = (max_cycles else whole, word_count * nested_pass_cycles)
  match ending {
    :finished(report) => expect report.cycles == whole and limit == whole and in_memory == whole
    :faulted(fault) => {
      expect fault.report.cycles == min(limit, in_memory)
      expect fault.reason
        == if limit < in_memory { :out_of_cycles } else { :bad_address(u64(8 * word_count)) }
    }
  }
}

test "a loop is planned again just as soon in a long program, but not in a short run" {
  padding = each(0, 10_000)
  (passes, is_planned_again) = each((200, false), (1000, true), (60_000, true))
  var core = core_for_nested_loop(passes)
  expect core.run(nested_loop(padding)).cycles == passes * nested_pass_cycles + padding
  expect has_run_a_batch(core) == is_planned_again
}

test "a limit stops a run on the exact cycle, even as it's being planned again" {
  (program, start) = (nested_loop(), core_for_nested_loop(1000))
  first_with_batch = List.filled_by(1000, passes => passes).partition_point(passes => {
    var probe = copy start
    _ = ending_of(edit probe, program, passes * nested_pass_cycles)
    not has_run_a_batch(probe)
  })

  expect 0 < first_with_batch < 1000
  for beyond in -nested_pass_cycles - 1..=8 * nested_pass_cycles + 30 {
    max_cycles = first_with_batch * nested_pass_cycles + beyond
    var core = copy start
    _ = expect_same_as_unplanned(edit core, program, max_cycles)
  }
}

// With :not_equal, the builder's guess goes round for ever, so there's no plan to find wanting.
test "a loop of any shape is planned again" {
  var code = Builder.new(), core = core_for_nested_loop(2000)
  write_doubling(edit code, "loop", each(Testing.all), each(Condition.greater, :not_equal))
  _ = core.run(code.build())
  expect has_run_a_batch(core)
}

test "a loop is planned by its run if another loop's plan starts in the same place" {
  var code = Builder.new(), core = Core.new()
  code.label("top")
  code.add_constant(:r0, :r0, 1)
  code.compare_words(:r2, :r3)
  code.jump_if(:less, "top")  // This is never taken.
  code.compare_words(:r0, :r1)
  code.jump_if(:less, "top")
  core.set(:r1, 5000)
  expect core.run(code.build()).cycles == 25_000 and has_run_a_batch(core)
}

// The inner count changes from one loop to the next, and again each time that they're all repeated.
test "planning loops again changes nothing that a run leaves" (seed: u64) {
  var rng = random.new(seed), code = Builder.new()
  code.label("start")
  for number in 0..1 + rng.below(3) {
    again: Condition = if rng.chance(0.5) { :greater } else { :not_equal }
    write_doubling(edit code, "loop {number}", Testing.all[rng.below(3)], again)
    code.add_constant(:r2, :r2, rng.below(2))
  }

  code.add_constant(:r6, :r6, -1)
  code.compare_words(:r6, :r15)
  code.jump_if(:greater, "start")

  (program, word_count) = (code.build(), 1 + rng.below(1500))
  var core = core_for_nested_loop(word_count)
  core.set(:r6, u64(1 + 1500 / word_count))
  if rng.chance(0.2) { core.set(:r1, u64(8 * word_count + 8)) }
  _ = expect_same_as_unplanned(edit core, program, rng.below(200_000))
}
