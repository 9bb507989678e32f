// Times a run in a program that has many other routines, which the run never reaches. Those were
// planned when the program was built, and mustn't slow the run down.
import eightlanes { Builder, Core, Program }

const word_count = 20_000

// The two times should be about equal. The margin is for a busy machine.
const max_slowdown = 10

data TooSlow { alone: Duration, among_others: Duration }

fn main() {
  (alone, among_others) = (best_time(one_routine_before(0)), best_time(one_routine_before(1000)))
  if among_others > alone * max_slowdown { fail TooSlow { alone, among_others } }
}

fn best_time(program: Program) -> Duration {
  var core = Core.new(List.filled(8 * word_count, u8(7))), best = 1h
  for _ in 0..10 {
    core.set(:r0, 0)
    core.set(:r1, 8 * word_count)
    start = Clock.monotonic()
    _ = core.run(program)
    best = min(best, Clock.monotonic() - start)
  }

  best
}

fn one_routine_before(unused_count: Size) -> Program {
  var code = Builder.new()
  write_routine(edit code, "used", 2)
  code.jump("end")
  for number in 0..unused_count { write_routine(edit code, "unused {number}", 60) }
  code.label("end")
  code.build()
}

// Adds each word to r7 some number of times, in an inner loop, and then averages it with r5. Each
// pass needs the last one's r5, so no plan is of any use.
fn write_routine(edit code: Builder, name: Str, rounds: u64) {
  code.label(name)
  code.load(:r6, :r0)
  code.set(:r2, rounds)
  code.label("{name}, inner")
  code.add(:u8x8, :r7, :r7, :r6)
  code.add_constant(:r2, :r2, -1)
  code.compare_words(:r2, :r3)
  code.jump_if(:greater, "{name}, inner")
  code.average(:u8x8, :r5, :r5, :r6)
  code.store(:r5, :r0)
  code.add_constant(:r0, :r0, 8)
  code.compare_words(:r0, :r1)
  code.jump_if(:less, name)
}
