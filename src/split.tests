import random
import ./core { Core, has_run_a_batch }
import ./model { Line }
import ./runs { expect_same_as_model, run_over }

test "one clamp sets the flag, whichever pass it's in" {
  (clamped_pass, part_size) = (each(0..=160), each(8, 1000))
  words = List.filled_by(160, pass => if pass == clamped_pass { u64(128) } else { 127 })
  core = run_over(words, part_size, (edit code) => code.add(:u8x8, :r2, :r2, :r2, :saturate))
  expect has_run_a_batch(core)
  expect core.flags.saturated == (clamped_pass < words.size)
}

test "a total has the terms of every part, however many there are" {
  count = each(1016, 1024, 1032, 2048)  // There are at most 128 parts.
  words = List.filled_by(count, pass => u64(pass + 1))
  core = run_over(words, 8, (edit code) => code.add_words(:r3, :r3, :r2))
  expect has_run_a_batch(core)
  expect core.get(:r3) == count * (count + 1) / 2
}

// The loads look ahead, into the next part, or behind, at what was just stored.
test "a loop may be split into parts whichever way it goes through memory" {
  (stride, distance) = (each(8, -8, -16, -11), each(0, 1, 7, 8, 9, 40, -1, -7, -8, -9, -40))
  part_size = each(8, 24)
  start = Line { call: :set(if stride < 0 { 2900 } else { 50 }), target: :r0, a: :r0, b: :r0 }
  lines = [
    start,
    Line { ..start, call: :set(u64(each(163, 1000))), target: :r1 },  // 1000 passes leave memory.
    Line { ..start, call: :load(:bytes8, 0), target: :r2 },
    Line { ..start, call: :load(:bytes8, distance), target: :r3 },
    Line { ..start, call: :add_words, target: :r2, a: :r2, b: :r3 },
    Line { ..start, call: :add_words, target: :r4, a: :r4, b: :r3 },
    Line { ..start, call: :store(:bytes8, 0), b: :r2 },
    Line { ..start, call: :add_constant(stride) },
    Line { ..start, call: :add_constant(-1), target: :r1, a: :r1 },
    Line { ..start, call: :compare_words, a: :r1, b: :r5 },
    Line { ..start, call: :jump_if(:greater, 2) },
  ]

  var rng = random.new(1)
  var core = Core.new(rng.bytes(3000))
  core.set(:r4, 5)
  _ = expect_same_as_model(edit core, lines, 20_000, part_size)
}
