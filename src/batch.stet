// Runs a loop's passes in batches. Each step is done for all the passes of a batch before the next.
import ./instruction { Operation, is_computation }
import ./progression { Passes, Stream }
import ./rows { Operands, Row, RowStart, Rows, Width, group_size }
import ./total { Merge }
import ./trace { TransferNumber, max_transfers }
import ./transfer { OutsideMemory }
import ./window { Surroundings }

internal type Action =
  | compute(Operation)
  | ramp
  | load(TransferNumber)
  | store(TransferNumber)
  | store_pair(TransferNumber)

internal data Step { action: Action, on: Operands }

// Whether the step's rows are laid out so that it can be done for that many passes at a time.
internal fn Step.suits(self, width: Width) -> Bool {
  match @action {
    :compute(operation) => is_computation(operation) and @on.suit(operation, width)
    else => true
  }
}

// There's a stream for each of the loop's loads and stores.
internal type Streams = [Stream; max_transfers]

// Runs the passes from first up to end, and returns whether any lane was clamped.
internal simd fn run(
  steps: [Step],
  streams: Streams,
  edit words: Rows,
  edit own: [u8],
  around: Surroundings,
  first: Passes,
  end: Passes,
  max_width: Width,
) -> Bool fails OutsideMemory {
  require max_width > 0
  proved require max_width % group_size == 0, (end - first) % group_size == 0
  proved require every step in steps { step.suits(max_width) }
  claim if succeeds { result == rows.compute returned true }

  var was_clamped = false
  for pass in first..end by max_width {
    invariant (end - pass) % group_size == 0

    width = min(max_width, end - pass)
    for step in steps {
      match step.action {
        :compute(operation) => was_clamped |= rows.compute(edit words, operation, step.on, width)
        :ramp => rows.ramp(edit words, step.on, pass, width)
        :load(number) =>
          transfer.load(edit words, step.on.target, own, around, streams[number], pass, width)
        :store(number) =>
          transfer.store(words, step.on.a, edit own, around.own_start, streams[number], pass, width)
        :store_pair(number) => transfer.store_pairs(
          words,
          step.on,
          edit own,
          around.own_start,
          streams[number],
          pass,
          width,
        )
      }
    }
  }

  was_clamped
}

// Merges a total's row into its first word, and returns whether any lane was clamped.
internal simd fn merge(
  operation: Merge,
  streams: Streams,
  edit words: Rows,
  place: RowStart,
  width: Width,
) -> Bool fails OutsideMemory {
  proved require width % group_size == 0
  claim if succeeds { result == rows.compute returned true }

  neutral = total.neutral_word(operation, words[place])
  var was_clamped = false, left = width, no_memory = List<u8>()
  while left > 1 {
    invariant left < group_size or left % group_size == 0
    decreases left

    // The last words are merged into the first. A step takes at least a group, so once only one
    // is left, it's followed by neutral words.
    if left == group_size {
      rows.set_group(edit words, place, group_size, [neutral; group_size])
    }

    moved = if left >= 2 * group_size { (left / 2).round_down(group_size) } else { left / 2 }
    left -= moved
    on = Operands { target: place, a: Row.varying(place), b: Row.varying(place + u16(left)) }
    (step, count) = (Step { action: :compute(operation), on }, max(moved, group_size))
    was_clamped |= run(
      [step],
      streams,
      edit words,
      edit no_memory,
      Surroundings {},
      0,
      count,
      count,
    )
  }

  was_clamped
}
