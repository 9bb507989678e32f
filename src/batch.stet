// Runs a loop's passes in batches. Each step is done for all the passes of a batch before the next.
import ./instruction { Operation }
import ./memory { Access }
import ./progression { Passes, Stream, Stride }
import ./rows { Group, Operands, Place, Row, Rows, Width, group_size }
import ./trace { TransferNumber, max_transfers }

internal type Action = compute(Operation) | ramp | load(TransferNumber) | store(TransferNumber)

internal data Step { action: Action, on: Operands }

// There's a stream for each of the loop's loads and stores.
internal type Streams = [Stream; max_transfers]

internal data OutsideMemory { address: Int }

// Runs the passes from first up to end, and returns whether any lane was clamped.
internal simd fn run(
  steps: [Step],
  streams: Streams,
  edit words: Rows,
  edit bytes: [u8],
  first: Passes,
  end: Passes,
  max_width: Width,
) -> Bool fails OutsideMemory {
  require max_width > 0

  var clamps: Group = [0; group_size]
  for pass in first..end by max_width {
    width = min(max_width, end - pass)
    for step in steps {
      match step.action {
        :compute(operation) => rows.compute(edit words, operation, step.on, width, edit clamps)
        :ramp => rows.ramp(edit words, step.on, pass, width)
        :load(number) => load(edit words, step.on.target, bytes, streams[number], pass, width)
        :store(number) => store(words, step.on.a, edit bytes, streams[number], pass, width)
      }
    }
  }

  var any_clamp: u64 = 0
  for k in 0..group_size { any_clamp |= clamps[k] }
  any_clamp != 0
}

inline fn load(
  edit words: Rows,
  target: Place,
  bytes: [u8],
  stream: Stream,
  first: Passes,
  width: Width,
) {
  (address, stride) = (stream.addresses.at(first), stream.addresses.stride)
  if stream.access == :bytes8 and stride == 8 and 0 <= address <= bytes.size - 8 * width {
    for number in 0..width / group_size {
      pass = number * group_size
      var group: Group = [0; group_size]
      for k in 0..group_size { group[k] = bytes.load_le64(address + 8 * (pass + k)) }
      rows.set_group(edit words, target, pass, group)
    }

    return
  }

  for pass in 0..width {
    at = address + stride * pass
    words[Int(target) + pass] = memory.load(bytes, stream.access, u64.wrap(at))
      else fail OutsideMemory { address: at }
  }
}

inline fn store(
  words: Rows,
  source: Row,
  edit bytes: [u8],
  stream: Stream,
  first: Passes,
  width: Width,
) {
  (address, stride) = (stream.addresses.at(first), stream.addresses.stride)
  if stream.access == :bytes8 and stride == 8 and 0 <= address <= bytes.size - 8 * width {
    for number in 0..width / group_size {
      pass = number * group_size
      group = rows.group_at(words, source, pass)
      for k in 0..group_size { bytes.store_le64(address + 8 * (pass + k), group[k]) }
    }

    return
  }

  for pass in 0..width {
    at = address + stride * pass
    if not memory.store(edit bytes, stream.access, u64.wrap(at), words[source.index(pass)]) {
      fail OutsideMemory { address: at }
    }
  }
}
