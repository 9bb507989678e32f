// Runs a stretch of a planned loop. That's as many passes as are known in advance to keep to their
// route, stay inside memory and the cycle limit, and not depend on each other. The core does the
// rest an instruction at a time, so it's always the one to meet a fault.
import ./batch { OutsideMemory, Streams }
import ./plan { Plan }
import ./progression { Passes, Progression, Stream, max_passes }
import ./rows { Rows, group_size }
import ./total
import ./trace { Test, max_transfers }

// A core keeps this between runs, since making one would take longer than a short run does.
internal type Workspace { words: Box<Rows>, streams: Box<Streams> }

internal fn Workspace.new() -> Workspace {
  Workspace { words: Box.of(rows.empty()), streams: Box.of([Stream {}; max_transfers]) }
}

// What the loop's tests say. The first `whole` passes keep to the route, and the first `repeating`
// would go round again. Each ends by comparing left with right.
internal data Forecast { whole: Passes, repeating: Passes, left: Progression, right: Progression }

internal inline fn forecast(plan: Plan, registers: [u64; 16]) -> Forecast? {
  var last = try forecast_test(plan.last_test, registers)
  for test in plan.tests {
    if last.whole < group_size { break }
    last.whole = min(last.whole, (try forecast_test(test, registers)).repeating)
  }

  last
}

inline fn forecast_test(test: Test, registers: [u64; 16]) -> Forecast? {
  (left, right) = (try test.left.progression(registers), try test.right.progression(registers))
  repeating = progression.passes_while(left, right, test.allowed)
  Forecast { whole: min(repeating + 1, max_passes), repeating, left, right }
}

// Sets up the plan's streams, and returns how many of those passes can safely be run in batches.
internal inline fn Workspace.prepare(
  edit self,
  plan: Plan,
  registers: [u64; 16],
  memory_size: Size,
  passes: Passes,
) -> Passes {
  claim result <= passes

  edit streams = @streams.value.first_items(plan.transfers.size)
  var count = passes
  for number, edit stream in streams {
    invariant count <= passes

    transfer = plan.transfers[number]
    addresses = transfer.address.progression(registers) else return 0
    stream = Stream { addresses, access: transfer.access, is_store: transfer.is_store }
    count = stream.passes_inside(memory_size, count)
  }

  // Streams that meet sooner or later may stay apart for a shorter stretch.
  while count >= group_size and not are_independent(streams, count, plan.width) {
    invariant count <= passes

    count /= 2
  }

  count - count % group_size
}

inline fn are_independent(streams: [Stream], count: Passes, width: Passes) -> Bool {
  for number, later in streams {
    for earlier in streams[..number] {
      if not progression.can_overtake(earlier, later, count, width) { return false }
    }
  }

  true
}

// Runs the passes that prepare allowed, and returns whether any lane was clamped.
internal simd fn Workspace.run(
  edit self,
  plan: Plan,
  edit registers: [u64; 16],
  edit memory: [u8],
  count: Passes,
) -> Bool fails OutsideMemory {
  require count > 0

  edit words = @words.value
  for given in plan.givens {
    rows.fill(edit words, given.place, group_size, given.formula.value(registers))
  }

  width = min(plan.width, count)
  for kept in plan.totals {
    first = registers[Int(kept.register)]
    rows.fill(edit words, kept.place, width, total.neutral_word(kept.merge, first))
    words[kept.place] = first
  }

  var was_clamped = not plan.setup.is_empty()
    and batch.run(plan.setup, @streams.value, edit words, edit memory, 0, group_size, group_size)
  was_clamped |= batch.run(
    plan.steps,
    @streams.value,
    edit words,
    edit memory,
    0,
    count,
    plan.width,
  )

  before = registers
  for counter in plan.counters {
    registers[Int(counter.register)] = counter.series.at(before, count - 1)
  }

  for output in plan.outputs {
    registers[Int(output.register)] = words[output.row.index((count - 1) % plan.width)]
  }

  for kept in plan.totals {
    was_clamped |= batch.merge(kept.merge, edit words, kept.place, width)
    registers[Int(kept.register)] = words[kept.place]
  }

  was_clamped
}
