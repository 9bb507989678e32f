// Runs a stretch of a planned loop. That's as many passes as are known in advance to keep to their
// route, stay inside memory and the cycle limit, and not depend on each other. The core does the
// rest an instruction at a time, so it's always the one to meet a fault.
import ./batch
import ./payoff
import ./plan { Plan }
import ./progression {
  Passes, Progression, Stream, max_passes, never_clash, none_clash, only_stores_differ,
}
import ./rows { Rows, Width, group_size }
import ./split { Split, fewest_parts, run_part }
import ./trace { Test, max_transfers }
import ./window { Surroundings }

// A core keeps this between runs, since making one would take longer than a short run does.
internal type Workspace { words: Box<Rows>, streams: Box<[Stream; max_transfers]> }

internal fn Workspace.new() -> Workspace {
  Workspace { words: Box.of(rows.empty()), streams: Box.of([Stream {}; max_transfers]) }
}

// What the loop's tests say. The first `whole` passes keep to the route, and the first `repeating`
// would go round again. Each ends by comparing left with right.
internal data Forecast { whole: Passes, repeating: Passes, left: Progression, right: Progression }

internal inline fn forecast(plan: Plan, registers: [u64; 16]) -> Forecast? {
  claim if result is some(last) and last.whole >= group_size {
    last.is_that_of(plan.last_test, registers)
      and every test in plan.tests { test.is_passed(registers, last.whole) }
  }

  var last = try forecast_test(plan.last_test, registers)
  for test in plan.tests {
    if last.whole < group_size { break }
    last.whole = min(last.whole, (try forecast_test(test, registers)).repeating)
  }

  last
}

inline fn forecast_test(test: Test, registers: [u64; 16]) -> Forecast? {
  claim if result is some(forecast) { forecast.is_that_of(test, registers) }

  (left, right) = (try test.left.progression(registers), try test.right.progression(registers))
  repeating = progression.passes_while(left, right, test.allowed)
  Forecast { whole: min(repeating + 1, max_passes), repeating, left, right }
}

// Whether the first `repeating` passes meet the test, and at most one whole pass follows them,
// which doesn't.
spec fn Forecast.is_that_of(self, test: Test, registers: [u64; 16]) -> Bool {
  test.left.progression(registers) == @left
    and test.right.progression(registers) == @right
    and test.is_passed(registers, @repeating)
    and (@whole <= @repeating
      or (@whole == @repeating + 1
        and not test.allowed.has(@left.at(@repeating), @right.at(@repeating))))
}

// Sets up the plan's streams, and returns how many of those passes can safely be run in batches. It
// returns 0 as soon as it's clear that they'd be quicker singly.
internal inline fn Workspace.prepare(
  edit self,
  plan: Plan,
  registers: [u64; 16],
  memory_size: Size,
  passes: Passes,
) -> Passes {
  claim result <= passes and result % group_size == 0
  claim if result > 0 { @is_ready(plan, registers, memory_size, result) }

  edit streams = @streams.value
  var count = passes, crowding = 0
  for number, transfer in plan.transfers {
    invariant every i in 0..number {
      plan.transfers[i].stream(registers) == streams[i]
        and streams[i].stays_within(0, count, 0, memory_size)
    }

    stream = transfer.stream(registers) else return 0
    count = stream.passes_inside(memory_size, count)
    streams[number] = stream
    crowding += payoff.crowding_work(stream)
  }

  if crowding > plan.most_crowding { return 0 }

  for done, hazard in plan.hazards {
    invariant every i in 0..done {
      never_clash(
        streams[plan.hazards[i].earlier],
        streams[plan.hazards[i].later],
        count,
        plan.width,
      )
    }

    if count < plan.shortest_stretch { return 0 }
    count = independent_passes(streams[hazard.earlier], streams[hazard.later], count, plan.width)
  }

  if count < plan.shortest_stretch { return 0 }

  proof plan.hazards_suffice(streams[..plan.transfers.size], registers, count)
  count - count % group_size
}

// Whether the streams are the plan's, and for that many passes stay inside memory and don't clash.
internal spec fn Workspace.is_ready(
  self,
  plan: Plan,
  registers: [u64; 16],
  memory_size: Int,
  passes: Int,
) -> Bool {
  streams = @streams.value[..plan.transfers.size]
  plan.gives(streams, registers)
    and none_clash(streams, passes, plan.width)
    and every stream in streams { stream.stays_within(0, passes, 0, memory_size) }
}

// Streams that meet sooner or later may stay apart for a shorter stretch.
inline fn independent_passes(
  earlier: Stream,
  later: Stream,
  count: Passes,
  width: Width,
) -> Passes {
  claim result <= count and never_clash(earlier, later, result, width)

  if progression.can_overtake(earlier, later, count, width) { return count }

  var safe: Passes = 0, next = group_size
  while next < count and progression.can_overtake(earlier, later, next, width) {
    decreases count - next

    (safe, next) = (next, 2 * next)
  }

  safe
}

// What some passes did.
internal data Outcome { passes: Passes, was_clamped: Bool }

// Runs some or all of the passes that prepare allowed.
internal inline fn Workspace.run(
  edit self,
  plan: Plan,
  edit registers: [u64; 16],
  edit memory: [u8],
  allowed: Passes,
) -> Outcome {
  require allowed > 0, allowed % group_size == 0
  proved require @is_ready(plan, registers, memory.size, allowed)
  claim 0 < result.passes <= allowed
  claim plan.spares_the_rest(old registers, result.passes, old memory, memory)
  claim result.was_clamped
    == (set_up returned true or Split.run returned true or run_alone returned true)

  edit words = @words.value
  streams = @streams.value[..plan.transfers.size]
  proof plan.can_use_its_own(streams, registers)
  var passes = allowed
  var was_clamped = set_up(plan, streams, edit words, registers, edit memory)
  if allowed >= fewest_parts * plan.shortest_part
      and Split.of(plan, streams, allowed, memory.size) is some(split) {
    passes = split.passes
    was_clamped |= split.run(plan, streams, edit words, edit registers, edit memory)
  } else {
    was_clamped |= run_alone(plan, streams, edit words, edit registers, edit memory, passes)
  }

  for counter in plan.counters {
    registers[Int(counter.register)] = counter.series.at(registers, passes - 1)
  }

  Outcome { passes, was_clamped }
}

// Works out the values that are the same in every pass, and returns whether any lane was clamped.
inline fn set_up(
  plan: Plan,
  streams: [Stream],
  edit words: Rows,
  registers: [u64; 16],
  edit memory: [u8],
) -> Bool {
  proved require plan.can_use(streams)
  proved require every stream in streams { stream.stays_within(0, group_size, 0, memory.size) }
  claim result == rows.compute returned true
  claim only_stores_differ(old memory, memory, 0, streams, 0, group_size)

  for given in plan.givens {
    rows.fill(edit words, given.place, group_size, given.formula.value(registers))
  }

  alone = Surroundings {}
  not plan.setup.is_empty()
    and batch.run(plan.setup, streams, edit words, edit memory, alone, 0, group_size, group_size)
}

// Runs the passes on this thread, and returns whether any lane was clamped.
inline fn run_alone(
  plan: Plan,
  streams: [Stream],
  edit words: Rows,
  edit registers: [u64; 16],
  edit memory: [u8],
  passes: Passes,
) -> Bool {
  proved require passes % group_size == 0, plan.can_use(streams)
  proved require every stream in streams { stream.stays_within(0, passes, 0, memory.size) }
  claim result == rows.compute returned true
  claim only_stores_differ(old memory, memory, 0, streams, 0, passes)

  run_part(plan, streams, edit words, edit registers, edit memory, Surroundings {}, 0, passes)
}
