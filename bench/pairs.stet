// Times loops that use pairs, each against the same loop with single loads and stores. To time just
// some of them, pass their names.
import eightlanes { Builder, Program, Register }
import random
import ../demo/routines { cursor, end }
import ./timing

const output = Register.r2
const total = Register.r3
const first = Register.r4
const second = Register.r5

// From 60,000 to 90,000 passes, each of these loops becomes long enough to share among threads.
const pass_counts = [4, 16, 2000, 60_000, 80_000, 90_000, 1_000_000]

type Job = swap_words | widen | sum

fn main() {
  Console.print("Each time is a share of the single loop's: as planned, and with no plan.")
  for job in Job.all {
    if not Env.args().is_empty() and not Env.args().any(arg => arg == job.name) { continue }

    for passes in pass_counts {
      size = passes * step_of(job)
      shares = [true, false].map(can_plan => {
        (pairs, singles) = (loop_of(job, can_plan, true), loop_of(job, can_plan, false))
        var rng = random.new(1)
        var core = routines.core_for(rng.bytes(3 * size), size)
        timing.time_share(singles, pairs, edit core, runs: 500_000.ceil_div(size)).to_fixed(2)
      })

      name = "{job.name}, {passes} passes"
      Console.print("{name.pad_end(30)}{shares.join("  ")}")
    }
  }
}

fn step_of(job: Job) -> Size {
  if job == :widen { 8 } else { 16 }
}

// A loop that clears the saturation flag has no plan.
fn loop_of(job: Job, can_plan: Bool, has_pairs: Bool) -> Program {
  var code = Builder.new()
  code.move(output, end)
  code.label("again")
  if not can_plan { code.clear_saturation() }
  match job {
    :swap_words => {
      load_both(edit code, has_pairs)
      store_both(edit code, has_pairs, second, first, cursor)
    }
    :widen => {
      code.load(second, cursor)
      code.widen(:u8x8, first, second, :low)
      code.widen(:u8x8, second, second, :high)
      store_both(edit code, has_pairs, first, second, output)
      code.add_constant(output, output, 16)
    }
    :sum => {
      load_both(edit code, has_pairs)
      code.sum_differences(:u8x8, total, total, first, second)
    }
  }

  code.add_constant(cursor, cursor, step_of(job))
  code.compare_words(cursor, end)
  code.jump_if(:less, "again")
  code.build()
}

fn load_both(edit code: Builder, is_pair: Bool) {
  if is_pair { return code.load_pair(first, second, cursor) }

  code.load(first, cursor)
  code.load(second, cursor, 8)
}

fn store_both(edit code: Builder, is_pair: Bool, low: Register, high: Register, base: Register) {
  if is_pair { return code.store_pair(low, high, base) }

  code.store(low, base)
  code.store(high, base, 8)
}
