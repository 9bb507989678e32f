// Runs a loop's passes in batches. Each step is done for all the passes of a batch before the next.
import ./instruction { Operation }
import ./progression { Passes, Stream }
import ./rows { Group, Operands, Row, RowStart, Rows, Width, group_size }
import ./total
import ./trace { TransferNumber, max_transfers }
import ./transfer { OutsideMemory }
import ./window { Surroundings }

internal type Action =
  | compute(Operation)
  | ramp
  | load(TransferNumber)
  | store(TransferNumber)
  | store_pair(TransferNumber)

internal data Step { action: Action, on: Operands }

// There's a stream for each of the loop's loads and stores.
internal type Streams = [Stream; max_transfers]

// Runs the passes from first up to end, and returns whether any lane was clamped.
internal simd fn run(
  steps: [Step],
  streams: Streams,
  edit words: Rows,
  edit own: [u8],
  around: Surroundings,
  first: Passes,
  end: Passes,
  max_width: Width,
) -> Bool fails OutsideMemory {
  require max_width > 0

  var clamps: Group = [0; group_size]
  for pass in first..end by max_width {
    width = min(max_width, end - pass)
    for step in steps {
      match step.action {
        :compute(operation) => rows.compute(edit words, operation, step.on, width, edit clamps)
        :ramp => rows.ramp(edit words, step.on, pass, width)
        :load(number) =>
          transfer.load(edit words, step.on.target, own, around, streams[number], pass, width)
        :store(number) =>
          transfer.store(words, step.on.a, edit own, around.own_start, streams[number], pass, width)
        :store_pair(number) => transfer.store_pairs(
          words,
          step.on,
          edit own,
          around.own_start,
          streams[number],
          pass,
          width,
        )
      }
    }
  }

  var any_clamp: u64 = 0
  for k in 0..group_size { any_clamp |= clamps[k] }
  any_clamp != 0
}

// Merges a total's row into its first word, and returns whether any lane was clamped.
internal simd fn merge(
  operation: Operation,
  streams: Streams,
  edit words: Rows,
  place: RowStart,
  width: Width,
) -> Bool fails OutsideMemory {
  neutral = total.neutral_word(operation, words[place])
  var was_clamped = false, left = width, no_memory = List<u8>()
  while left > 1 {
    decreases left

    // The last words are merged into the first. A step takes at least a group, so once only one
    // is left, it's followed by neutral words.
    if left == group_size {
      rows.set_group(edit words, place, group_size, [neutral; group_size])
    }

    moved = if left >= 2 * group_size { (left / 2).round_down(group_size) } else { left / 2 }
    left -= moved
    on = Operands { target: place, a: Row.varying(place), b: Row.varying(place + u16(left)) }
    (step, count) = (Step { action: :compute(operation), on }, max(moved, group_size))
    was_clamped |= run(
      [step],
      streams,
      edit words,
      edit no_memory,
      Surroundings {},
      0,
      count,
      count,
    )
  }

  was_clamped
}
