// Times one program against another, for the benchmarks and for the scripts that test speed.
import eightlanes { Core, Program, Register }

// A program, and the registers that each run of it starts with, from r0 on.
pub data Trial { program: Program, registers: List<Int> }

// The time that so many runs take.
pub fn Trial.time(self, edit core: Core, runs: Int) -> Duration {
  start = Clock.monotonic()
  for _ in 0..runs {
    for number, word in @registers { core.set(Register.all[number], u64.wrap(word)) }
    _ = core.run(@program)
  }

  Clock.monotonic() - start
}

// Two trials take turns, and each keeps its best time, since other programs can only slow one down.
pub data BestTimes { usual: Duration = 1h, trial: Duration = 1h }

pub fn BestTimes.take_turns(edit self, usual: Trial, trial: Trial, edit core: Core, runs: Int) {
  @usual = min(@usual, usual.time(edit core, runs))
  @trial = min(@trial, trial.time(edit core, runs))
}

// The trial's time, as a share of the usual one.
pub fn BestTimes.share(self) -> F64 { @trial.float_seconds() / @usual.float_seconds() }

// The program's time as a share of the usual one's, after 40 turns. Each run starts with r0 at 0.
pub fn time_share(usual: Program, program: Program, edit core: Core, runs: Int) -> F64 {
  (first, second) = (Trial { program: usual, registers: [0] }, Trial { program, registers: [0] })
  var best = BestTimes {}
  for _ in 0..40 { best.take_turns(first, second, edit core, runs) }
  best.share()
}
