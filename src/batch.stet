// Runs a loop's passes in batches. Each step is done for all the passes of a batch before the next.
import ./instruction { Operation }
import ./memory { Access }
import ./progression { Passes, Stream, Stride }
import ./rows { Group, Operands, Place, Row, RowStart, Rows, Width, group_size }
import ./total
import ./trace { TransferNumber, max_transfers }
import ./window { Surroundings }

internal type Action = compute(Operation) | ramp | load(TransferNumber) | store(TransferNumber)

internal data Step { action: Action, on: Operands }

// There's a stream for each of the loop's loads and stores.
internal type Streams = [Stream; max_transfers]

internal data OutsideMemory { address: Int }

// Runs the passes from first up to end, and returns whether any lane was clamped.
internal simd fn run(
  steps: [Step],
  streams: Streams,
  edit words: Rows,
  edit own: [u8],
  around: Surroundings,
  first: Passes,
  end: Passes,
  max_width: Width,
) -> Bool fails OutsideMemory {
  require max_width > 0

  var clamps: Group = [0; group_size]
  for pass in first..end by max_width {
    width = min(max_width, end - pass)
    for step in steps {
      match step.action {
        :compute(operation) => rows.compute(edit words, operation, step.on, width, edit clamps)
        :ramp => rows.ramp(edit words, step.on, pass, width)
        :load(number) => load(edit words, step.on.target, own, around, streams[number], pass, width)
        :store(number) =>
          store(words, step.on.a, edit own, around.own_start, streams[number], pass, width)
      }
    }
  }

  has_clamp(clamps)
}

// Merges a total's row into its first word, and returns whether any lane was clamped.
internal simd fn merge(
  operation: Operation,
  edit words: Rows,
  place: RowStart,
  width: Width,
) -> Bool {
  neutral = total.neutral_word(operation, words[place])
  var clamps: Group = [0; group_size], left = width
  while left > 1 {
    decreases left

    // The last words are merged into the first. A step takes at least a group, so once only one
    // is left, it's followed by neutral words.
    if left == group_size {
      rows.set_group(edit words, place, group_size, [neutral; group_size])
    }

    moved = if left >= 2 * group_size { (left / 2).round_down(group_size) } else { left / 2 }
    left -= moved
    on = Operands { target: place, a: Row.varying(place), b: Row.varying(place + u16(left)) }
    rows.compute(edit words, operation, on, moved, edit clamps)
  }

  has_clamp(clamps)
}

inline fn has_clamp(clamps: Group) -> Bool {
  var bits: u64 = 0
  for k in 0..group_size { bits |= clamps[k] }
  bits != 0
}

inline fn load(
  edit words: Rows,
  target: Place,
  own: [u8],
  around: Surroundings,
  stream: Stream,
  first: Passes,
  width: Width,
) {
  (address, stride) = (stream.addresses.at(first), stream.addresses.stride)
  bytes = around.bytes_from(own, address)
  if stream.access == :bytes8 and stride == 8 and 8 * width <= bytes.size {
    for number in 0..width / group_size {
      pass = number * group_size
      var group: Group = [0; group_size]
      for k in 0..group_size { group[k] = bytes.load_le64(8 * (pass + k)) }
      rows.set_group(edit words, target, pass, group)
    }

    return
  }

  for pass in 0..width {
    at = Size.of(address + stride * pass) else fail OutsideMemory { address }
    words[Int(target) + pass] = around.load(own, stream.access, at)
      else fail OutsideMemory { address }
  }
}

inline fn store(
  words: Rows,
  source: Row,
  edit own: [u8],
  own_start: Size,
  stream: Stream,
  first: Passes,
  width: Width,
) {
  (address, stride) = (stream.addresses.at(first), stream.addresses.stride)
  offset = address - own_start
  if stream.access == :bytes8 and stride == 8 and 0 <= offset <= own.size - 8 * width {
    for number in 0..width / group_size {
      pass = number * group_size
      group = rows.group_at(words, source, pass)
      for k in 0..group_size { own.store_le64(offset + 8 * (pass + k), group[k]) }
    }

    return
  }

  for pass in 0..width {
    if not memory.store(
      edit own,
      stream.access,
      u64.wrap(offset + stride * pass),
      words[source.index(pass)],
    ) {
      fail OutsideMemory { address }
    }
  }
}
