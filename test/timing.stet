// Compares the times of two runs, for the scripts that test speed.
import eightlanes { Core, Program, Register }

// The limit is twice as long, and the rest is a margin for a busy machine.
const max_slowdown = 2.5

pub data TooSlow { name: Text, usual: Duration, taken: Duration }

// A program, and the registers that each run of it starts with, from r0 on.
pub data Trial { program: Program, registers: List<Int> }

// The two take turns, and each keeps its best time, since other programs can only slow one down.
// For the same reason, a trial that seems too slow gets more turns.
pub fn expect_about_as_fast(name: Str, memory_size: Size, usual: Trial, trial: Trial) {
  var core = Core.new(List.filled(memory_size, u8(7))), best = [1h, 1h]

  // The clock is too coarse for a short run by itself.
  var runs = 1
  while usual.time(edit core, runs) < 100us { runs *= 2 }

  deadline = Clock.monotonic() + 20s
  var turns = 0
  while turns < 5 or best[1].float_seconds() > max_slowdown * best[0].float_seconds() {
    if turns >= 5 and Clock.monotonic() > deadline {
      fail TooSlow { name, usual: best[0] / runs, taken: best[1] / runs }
    }

    best[0] = min(best[0], usual.time(edit core, runs))
    best[1] = min(best[1], trial.time(edit core, runs))
    turns += 1
  }
}

fn Trial.time(self, edit core: Core, runs: Int) -> Duration {
  start = Clock.monotonic()
  for _ in 0..runs {
    for number, word in @registers { core.set(Register.all[number], u64.wrap(word)) }
    _ = core.run(@program)
  }

  Clock.monotonic() - start
}
