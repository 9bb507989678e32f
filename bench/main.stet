// Times routines on ten 4K RGBA frames and on three minutes of stereo sound. To time just some of
// them, pass their names.
import eightlanes { Builder, Core, Fault, Program }
import random
import ../demo/routines
import ./jobs { Job }

const frame_width = 3840
const frame_height = 2160
const frame_bytes = frame_width * frame_height * 4
const sound_bytes = 180 * 48_000 * 4

fn main() {
  for job in jobs.for_pictures(frame_bytes) { time_whole(job, 10) }
  for job in jobs.for_sounds(sound_bytes) { time_whole(job, 1) }
  for job in jobs.for_mono(sound_bytes / 2) { time_whole(job, 1) }
  time_comparing("compare blocks", routines.compare_blocks())
  time_comparing("compare by hand", jobs.compare_blocks_by_hand())
  time_blocks("blocks of 64", routines.amplify(400), 64)
  time_blocks("blocks of 4", routines.amplify(400), 4)
  for size in [10, 25, 100, 485] { time_planning(size) }
}

fn time_whole(job: Job, input_count: Size) {
  if not is_wanted(job.name) { return }

  var rng = random.new(1)
  var cores = List<Core>()
  for _ in 0..input_count { cores.push(Core.new(rng.bytes(job.memory_size))) }
  time(job.name, max_cycles => {
    var instructions = 0
    for edit core in cores {
      core.set(routines.cursor, 0)
      core.set(routines.end, u64(job.size))
      instructions += core.run(job.program, max_cycles).instructions
    }

    "{instructions} instructions"
  })
}

// Makes one short run for each block of samples.
fn time_blocks(name: Str, program: Program, samples: Size) {
  if not is_wanted(name) { return }

  var rng = random.new(1)
  var core = Core.new(rng.bytes(sound_bytes))
  time(name, max_cycles => {
    var clipped = 0
    for block in 0..sound_bytes / (2 * samples) {
      core.set(routines.cursor, u64(2 * samples * block))
      core.set(routines.end, u64(2 * samples * (block + 1)))
      clipped += Int(core.run(program, max_cycles).flags.saturated)
    }

    "{clipped} blocks clipped"
  })
}

// Makes one run for each 16x16 block of a gray 4K frame, to compare it with that of the next frame.
fn time_comparing(name: Str, program: Program) {
  if not is_wanted(name) { return }

  var rng = random.new(1)
  var core = Core.new(rng.bytes(2 * frame_width * frame_height))
  core.set(routines.first_row_length, frame_width)
  core.set(routines.second_row_length, frame_width)
  time(name, max_cycles => {
    var total: u64 = 0, cycles = 0
    for y in 0..frame_height by 16 {
      for x in 0..frame_width by 16 {
        core.set(routines.first_block, u64(y * frame_width + x))
        core.set(routines.second_block, u64((frame_height + y) * frame_width + x))
        cycles = core.run(program, max_cycles).cycles
        total += core.get(routines.difference)
      }
    }

    "{cycles} cycles a block, and a difference of {total}"
  })
}

// Builds a loop of that many instructions 1000 times, so the time in ms is that of one build in us.
fn time_planning(size: Size) {
  if not is_wanted("planning") { return }

  var code = Builder.new()
  code.label("again")
  code.load(:r2, routines.cursor)
  for _ in 0..size - 5 { code.add(:u8x8, :r2, :r2, :r3) }
  code.store(:r2, routines.cursor)
  code.add_constant(routines.cursor, routines.cursor, 8)
  code.compare_words(routines.cursor, routines.end)
  code.jump_if(:less, "again")
  time("planning {size}", _ => {
    for _ in 0..1000 {
      _ = code.build() catch _ { panic("its one label is there") }
    }

    "1000 builds"
  })
}

fn is_wanted(name: Str) -> Bool { Env.args().is_empty() or Env.args().any(arg => arg == name) }

// Prints the best of a second's rounds, since other programs can only slow one down. Every other
// round has a cycle limit.
fn time(name: Str, work: fn(Size?) -> Text fails Fault) {
  var seconds = F64.infinity(), summary = "", round = 0
  deadline = Clock.monotonic() + 1s
  while round < 2 or Clock.monotonic() < deadline {
    start = Clock.monotonic()
    summary = work(if round % 2 == 0 { none } else { 1 << 40 })
    seconds = min(seconds, (Clock.monotonic() - start).float_seconds())
    round += 1
  }

  Console.print("{name.pad_end(16)}{(seconds * 1e3).to_fixed(1).pad_start(8)} ms  {summary}")
}
