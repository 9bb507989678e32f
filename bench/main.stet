// Times the demo's routines on a 4K RGBA frame and on three minutes of stereo sound.
import eightlanes { Program }
import random
import ../demo/routines

const frame_bytes = 3840 * 2160 * 4
const sound_bytes = 180 * 48_000 * 4
const rounds = 9

fn main() {
  var rng = random.new(1)
  time("brighten", routines.brighten(40), rng.bytes(frame_bytes), frame_bytes)
  time("crossfade", routines.crossfade(frame_bytes, 77), rng.bytes(2 * frame_bytes), frame_bytes)
  time("amplify", routines.amplify(400), rng.bytes(sound_bytes), sound_bytes)
}

// Prints the best of several rounds, since other programs can only slow one down.
fn time(name: Str, program: Program, memory: [u8], size: Size) {
  var seconds = F64.infinity(), instructions = 0
  for _ in 0..rounds {
    var core = routines.core_for(memory, size)
    start = Clock.monotonic()
    instructions = core.run(program).instructions
    seconds = min(seconds, (Clock.monotonic() - start).float_seconds())
  }

  (ms, ns_each) = (seconds * 1e3, seconds * 1e9 / F64(instructions))
  Console.print("{name}: {ms.to_fixed(0)} ms, {ns_each.to_fixed(2)} ns an instruction")
}
