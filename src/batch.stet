// Runs a loop's passes in batches. Each step is done for all the passes of a batch before the next.
import ./instruction { Operation, is_computation }
import ./progression { Passes, Stream, is_spared, only_stores_differ }
import ./rows { Operands, Row, RowStart, Rows, Width, group_size }
import ./total { Merge }
import ./trace { Transfer, TransferNumber, are_pair }
import ./transfer
import ./window { Surroundings }

internal type Action =
  | compute(Operation)
  | ramp
  | load(TransferNumber)
  | store(TransferNumber)
  | store_pair(TransferNumber)

internal data Step { action: Action, on: Operands }

// Whether the step's rows are laid out so that it can be done for that many passes at a time.
internal fn Step.suits(self, width: Width) -> Bool {
  match @action {
    :compute(operation) => is_computation(operation) and @on.suit(operation, width)
    :ramp => @on.a.outlasts(@on.target, width) and @on.b.outlasts(@on.target, width)
    :load(_) | :store(_) | :store_pair(_) => true
  }
}

// Whether the step's loads or stores are among the loop's.
internal fn Step.is_among(self, transfers: [Transfer]) -> Bool {
  match @action {
    :compute(_) | :ramp => true
    :load(number) => number < transfers.size
    :store(number) => number < transfers.size and transfers[number].is_store
    :store_pair(number) => transfers.get(number) is some(first)
      and transfers.get(number + 1) is some(second)
      and first.is_store
      and second.is_store
      and are_pair(first, second)
  }
}

// The same, once the registers have given each of those a stream.
internal spec fn Step.has_streams(self, streams: [Stream]) -> Bool {
  match @action {
    :compute(_) | :ramp => true
    :load(number) => number < streams.size
    :store(number) => number < streams.size and streams[number].is_store
    :store_pair(number) =>
      number + 1 < streams.size and streams[number].pairs_with(streams[number + 1])
  }
}

// Runs the passes from first up to end, and returns whether any lane was clamped.
internal simd fn run(
  steps: [Step],
  streams: [Stream],
  edit words: Rows,
  edit own: [u8],
  around: Surroundings,
  first: Passes,
  end: Passes,
  max_width: Width,
) -> Bool {
  require max_width > 0
  proved require max_width % group_size == 0, (end - first) % group_size == 0
  proved require every step in steps { step.suits(max_width) and step.has_streams(streams) }
  proved require around.are_apart(own.size)
  proved require every stream in streams { around.allow(own.size, stream, first, end) }
  claim result == rows.compute returned true
  claim only_stores_differ(old own, own, around.own_start, streams, first, end)

  var was_clamped = false
  for pass in first..end by max_width {
    invariant (end - pass) % group_size == 0
    invariant only_stores_differ(old own, own, around.own_start, streams, first, end)

    width = min(max_width, end - pass)
    for step in steps {
      invariant only_stores_differ(old own, own, around.own_start, streams, first, end)

      match step.action {
        :compute(operation) => was_clamped |= rows.compute(edit words, operation, step.on, width)
        :ramp => rows.ramp(edit words, step.on, pass, width)
        :load(number) =>
          transfer.load(edit words, step.on.target, own, around, streams[number], pass, width)
        :store(number) =>
          transfer.store(words, step.on.a, edit own, around.own_start, streams[number], pass, width)
        :store_pair(number) => {
          (stream, start) = (streams[number], around.own_start)
          prove every at in 0..own.size {
            if is_spared(streams, first, end, start + at) {
              not stream.address(first) <= start + at < stream.address(end)
            }
          } by {
            progression.pair_leaves_no_gaps(stream, streams[number + 1], first, end, start + at)
          }

          transfer.store_pairs(words, step.on, edit own, start, stream, pass, width)
        }
      }
    }
  }

  was_clamped
}

// Merges a total's row into its first word, and returns whether any lane was clamped.
internal simd fn merge(operation: Merge, edit words: Rows, place: RowStart, width: Width) -> Bool {
  proved require width % group_size == 0
  claim result == rows.compute returned true

  neutral = total.neutral_word(operation, words[place])
  var was_clamped = false, left = width, no_memory = List<u8>()
  while left > 1 {
    invariant left < group_size or left % group_size == 0
    decreases left

    // The last words are merged into the first. A step takes at least a group, so once only one
    // is left, it's followed by neutral words.
    if left == group_size {
      rows.set_group(edit words, place, group_size, [neutral; group_size])
    }

    moved = if left >= 2 * group_size { (left / 2).round_down(group_size) } else { left / 2 }
    left -= moved
    on = Operands { target: place, a: Row.varying(place), b: Row.varying(place + u16(left)) }
    (step, count) = (Step { action: :compute(operation), on }, max(moved, group_size))
    was_clamped |= run([step], [], edit words, edit no_memory, Surroundings {}, 0, count, count)
  }

  was_clamped
}
