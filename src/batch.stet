// Runs a loop's passes in batches. Each step is done for all the passes of a batch before the next.
import ./instruction { Operation, is_computation }
import ./progression { Passes, Stream, is_spared, only_stores_differ }
import ./rows { Operands, Row, RowStart, Rows, Width, group_size }
import ./total { Merge, Running, any_clamps, in_order }
import ./trace { Transfer, TransferNumber, are_gapless }
import ./transfer
import ./window { Surroundings }

internal type Action =
  | compute(Operation)
  | ramp
  | load(TransferNumber)
  | store(TransferNumber)
  | store_gapless(TransferNumber)

internal data Step { action: Action, on: Operands }

// Whether the step's rows are laid out so that it can be done for that many passes at a time.
internal fn Step.suits(self, width: Width) -> Bool {
  match @action {
    :compute(operation) => is_computation(operation) and @on.suit(operation, width)
    :ramp => @on.a.outlasts(@on.target, width) and @on.b.outlasts(@on.target, width)
    :load(_) | :store(_) | :store_gapless(_) => true
  }
}

// Whether the step's loads or stores are among the loop's.
internal fn Step.is_among(self, transfers: [Transfer]) -> Bool {
  match @action {
    :compute(_) | :ramp => true
    :load(number) => number < transfers.size
    :store(number) => number < transfers.size and transfers[number].is_store
    :store_gapless(number) => transfers.get(number) is some(first)
      and transfers.get(number + 1) is some(second)
      and first.is_store
      and second.is_store
      and are_gapless(first, second)
  }
}

// The same, once the registers have given each of those a stream.
internal spec fn Step.has_streams(self, streams: [Stream]) -> Bool {
  match @action {
    :compute(_) | :ramp => true
    :load(number) => number < streams.size
    :store(number) => number < streams.size and streams[number].is_store
    :store_gapless(number) =>
      number + 1 < streams.size and streams[number].is_gapless_with(streams[number + 1])
  }
}

// Runs the passes from first up to end, and returns whether any lane was clamped.
internal simd fn run(
  steps: [Step],
  streams: [Stream],
  edit words: Rows,
  edit own: [u8],
  around: Surroundings,
  first: Passes,
  end: Passes,
  max_width: Width,
) -> Bool {
  require max_width > 0
  proved require max_width % group_size == 0, (end - first) % group_size == 0
  proved require every step in steps { step.suits(max_width) and step.has_streams(streams) }
  proved require around.are_apart(own.size)
  proved require every stream in streams { around.allow(own.size, stream, first, end) }
  claim result == rows.compute returned true
  claim only_stores_differ(old own, own, around.own_start, streams, first, end)

  // This is all that merge needs to know of the rows.
  claim if end - first == max_width { has_done(steps, old words, words, max_width, result) }

  var was_clamped = false
  for pass in first..end by max_width {
    invariant (end - pass) % group_size == 0
    invariant if pass == first { words == old words and not was_clamped }
    invariant if pass > first and end - first == max_width {
      has_done(steps, old words, words, max_width, was_clamped)
    }

    invariant only_stores_differ(old own, own, around.own_start, streams, first, end)

    width = min(max_width, end - pass)
    for done, step in steps {
      invariant if pass == first and done == 0 { words == old words and not was_clamped }
      invariant if pass == first and done == 1 {
        has_done(steps, old words, words, width, was_clamped)
      }

      invariant only_stores_differ(old own, own, around.own_start, streams, first, end)

      match step.action {
        :compute(operation) => if rows.compute(edit words, operation, step.on, width) {
          was_clamped = true
        }
        :ramp => rows.ramp(edit words, step.on, pass, width)
        :load(number) =>
          transfer.load(edit words, step.on.target, own, around, streams[number], pass, width)
        :store(number) =>
          transfer.store(words, step.on.a, edit own, around.own_start, streams[number], pass, width)
        :store_gapless(number) => {
          (stream, start) = (streams[number], around.own_start)
          prove every at in 0..own.size {
            if is_spared(streams, first, end, start + at) {
              not stream.address(first) <= start + at < stream.address(end)
            }
          } by {
            progression.gapless_streams_fill_their_bytes(
              stream,
              streams[number + 1],
              first,
              end,
              start + at,
            )
          }

          transfer.store_gapless(words, step.on, edit own, start, stream, pass, width)
        }
      }
    }
  }

  was_clamped
}

// If the only step is a computation, this says whether it's been done.
spec fn has_done(steps: [Step], was: Rows, now: Rows, width: Int, was_clamped: Bool) -> Bool {
  [Step { action: :compute(operation), on }] = steps else return true
  (not on.b.is_intact(was) or rows.is_computed(was, now, operation, on, width))
    and was_clamped == rows.any_pass_clamps(was, operation, on, width)
}

// Merges a total's row into its first word, and returns whether any lane was clamped.
internal simd fn merge(operation: Merge, edit words: Rows, place: RowStart, width: Width) -> Bool {
  proved require width > 0, width % group_size == 0
  claim result == rows.compute returned true

  // The word and the flag are just what merging the words one at a time would give.
  spec whole = in_order(operation, old words, place, width)
  claim Running { word: words[place], was_clamped: result } == whole

  neutral = total.neutral_word(operation, words[place])
  proof total.merges_read_two_words(operation, words[place])
  var was_clamped = false, left = width, no_memory = List<u8>()
  while left > 1 {
    invariant left is 1 | 2 | 4 or (left > 0 and left % group_size == 0)
    invariant in_order(operation, words, place, left).flagged(was_clamped) == whole
    decreases left

    // The last words are merged into the first. A step takes at least a group, so once only one
    // is left, it's followed by neutral words.
    spec before = words
    if left <= group_size {
      rows.set_group(edit words, place, left, [neutral; group_size])
    }

    proof total.same_words_same_total(operation, before, words, place, left)

    moved = if left >= 2 * group_size { (left / 2).round_down(group_size) } else { left / 2 }
    left -= moved
    on = Operands { target: place, a: Row.varying(place), b: Row.varying(place + u16(left)) }
    (step, count) = (Step { action: :compute(operation), on }, max(moved, group_size))
    spec padded = words
    prove rows.any_pass_clamps(padded, operation, on, count)
      == any_clamps(operation, padded, place, left, moved)
    was_clamped |= run([step], [], edit words, edit no_memory, Surroundings {}, 0, count, count)
    proof total.folding_keeps_total(operation, padded, words, place, left, moved)
  }

  was_clamped
}
