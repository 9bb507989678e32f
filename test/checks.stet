// What the scripts in this folder share.
import eightlanes { Core }
import ../bench/timing { BestTimes, Trial }

// A run gave a wrong answer. The text says which run, and where.
pub data Mismatch { what: Text }

// The limit is twice as long, and the rest is a margin for a busy machine.
const max_slowdown = 2.5

pub data TooSlow { name: Text, usual: Duration, taken: Duration }

// Other programs can only slow a trial down, so one that seems too slow gets more turns.
pub fn expect_about_as_fast(name: Str, memory_size: Size, usual: Trial, trial: Trial) {
  var core = Core.new(List.filled(memory_size, u8(7))), best = BestTimes {}

  // The clock is too coarse for a short run by itself.
  var runs = 1
  while usual.time(edit core, runs) < 100us { runs *= 2 }

  deadline = Clock.monotonic() + 20s
  var turns = 0
  while turns < 5 or best.share() > max_slowdown {
    if turns >= 5 and Clock.monotonic() > deadline {
      fail TooSlow { name, usual: best.usual / runs, taken: best.trial / runs }
    }

    best.take_turns(usual, trial, edit core, runs)
    turns += 1
  }
}
