// Splits a long stretch of a loop into parts, and runs those on several threads.
import parallel
import ./batch
import ./plan { PartSize, Plan }
import ./progression { Passes, Span, Stream, only_stores_differ }
import ./rows { Rows, group_size }
import ./total
import ./window { Surroundings, Window }

// Runs the passes from first up to end. It updates each register but the counters, and returns
// whether any lane was clamped.
internal inline fn run_part(
  plan: Plan,
  streams: [Stream],
  edit words: Rows,
  edit registers: [u64; 16],
  edit own: [u8],
  around: Surroundings,
  first: Passes,
  end: Passes,
) -> Bool {
  proved require (end - first) % group_size == 0, plan.can_use(streams)
  proved require around.are_apart(own.size)
  proved require every stream in streams { around.allow(own.size, stream, first, end) }
  claim result == rows.compute returned true
  claim only_stores_differ(old own, own, around.own_start, streams, first, end)

  if end <= first { return false }

  width = min(plan.width, end - first)
  for kept in plan.totals {
    so_far = registers[Int(kept.register)]
    rows.fill(edit words, kept.place, width, total.neutral_word(kept.merge, so_far))
    words[kept.place] = so_far
  }

  var was_clamped = batch.run(plan.steps, streams, edit words, edit own, around, first, end, width)
  last = if end - first == width { width - 1 } else { (end - first - 1) % width }
  for output in plan.outputs {
    registers[Int(output.register)] = words[output.row.index(last)]
  }

  for kept in plan.totals {
    was_clamped |= batch.merge(kept.merge, edit words, kept.place, width)
    registers[Int(kept.register)] = words[kept.place]
  }

  was_clamped
}

// More parts than threads keep them all busy to the end.
internal const fewest_parts = 4
const most_parts = 128

// How a stretch is shared among threads. The parts are numbered upward through memory.
internal data Split { passes: Passes, part_size: PartSize, window: Window }
  where passes % group_size == 0
    and part_size % group_size == 0
    and passes <= most_parts * part_size

// If the whole stretch has no window, the first half of it may.
internal fn Split.of(plan: Plan, streams: [Stream], allowed: Passes, memory_size: Size) -> Split? {
  require allowed % group_size == 0
  proved require every stream in streams { stream.stays_within(0, allowed, 0, memory_size) }
  claim if result is some(split) {
    0 < split.passes <= allowed and split.window.end <= memory_size
  }

  claim if result is some(split) { split.suits(streams, memory_size) }

  var passes = allowed
  while passes >= fewest_parts * plan.shortest_part {
    decreases passes

    part_size =
      try PartSize.of(max(plan.shortest_part, passes.ceil_div(most_parts)).round_up(group_size))
    if Window.of(streams, passes, memory_size) is some(window)
        and window.overhang <= part_size * window.stride / 4 {
      return Split { passes, part_size, window }
    }

    passes = (passes / 2).round_down(group_size)
  }

  none
}

data Part {
  registers: [u64; 16],
  seam: List<u8>,
  was_clamped: Bool = false,
  has_run: ProofOnly<Bool> = proof_only(false),
}

internal fn Split.run(
  self,
  plan: Plan,
  streams: [Stream],
  edit words: Rows,
  edit registers: [u64; 16],
  edit memory: [u8],
) -> Bool {
  require @window.end <= memory.size
  proved require plan.can_use(streams), @suits(streams, memory.size)
  claim only_stores_differ(old memory, memory, 0, streams, 0, @passes)

  // A proof can't follow calls onto other threads, so run_numbered has the claim about each part's.
  claim result
    == (merge_totals returned true
      or any Split.run_parts(parts: done) returned _ { done.any(part => part.was_clamped) })

  // Only one part starts from the totals so far.
  var parts = List<Part>()
  for number in 0..@passes.ceil_div(@part_size) {
    invariant parts.size == number

    // Each seam is copied before any thread has changed memory.
    invariant every i, part in parts { @is_seam(part.seam, i, memory[@window.start..@window.end]) }

    seam = @seam_of(number)
    parts.push(Part { registers, seam: memory[seam.low..seam.high] })
    for kept in plan.totals {
      edit so_far = registers[Int(kept.register)]
      so_far = total.neutral_word(kept.merge, so_far)
    }
  }

  (start, end) = (@window.start, @window.end)
  @run_parts(
    plan,
    streams,
    words,
    edit parts,
    memory[..start],
    edit memory[start..end],
    memory[end..],
  )
  if parts.get(if @window.goes_down { 0 } else { parts.size - 1 }) is some(last) {
    registers = last.registers
  }

  merge_clamped = merge_totals(plan, edit words, edit registers, parts)
  merge_clamped or parts.any(part => part.was_clamped)
}

// Returns whether any lane was clamped.
inline fn merge_totals(
  plan: Plan,
  edit words: Rows,
  edit registers: [u64; 16],
  parts: [Part],
) -> Bool {
  claim result == rows.compute returned true

  var was_clamped = false
  for kept in plan.totals {
    register = Int(kept.register)
    neutral = total.neutral_word(kept.merge, registers[register])
    for number in 0..most_parts {
      words[number] = parts.get(number)?.registers[register] else neutral
    }

    was_clamped |= batch.merge(kept.merge, edit words, 0, most_parts)
    registers[register] = words[0]
  }

  was_clamped
}

fn Split.run_parts(
  self,
  plan: Plan,
  streams: [Stream],
  words: Rows,
  edit parts: [Part],
  below: [u8],
  edit inside: [u8],
  above: [u8],
) {
  proved require below.size == @window.start, inside.size == @window.end - @window.start
  proved require plan.can_use(streams), @suits(streams, @window.end + above.size)
  proved require parts.size == @passes.ceil_div(@part_size)
  proved require every number, part in parts { @is_seam(part.seam, number, inside) }
  claim every part in parts { part.has_run }
  claim only_stores_differ(old inside, inside, @window.start, streams, 0, @passes)

  outside = Surroundings { below, above, above_start: @window.end }
  part_bytes = min(@part_size * @window.stride, inside.size)
  parallel.each_index(parts.size, number => {
    invariant every i in number..parts.size { parts[i].seam.size == @seam_size(i) }

    if number < most_parts and number <= inside.size and number * part_bytes < inside.size {
      @run_numbered(
        plan,
        streams,
        words,
        number,
        edit parts[number],
        edit inside.chunk_up_to(number, part_bytes),
        outside,
      )
    } else {
      // A loop with no stores has an empty window.
      var nothing = List<u8>()
      @run_numbered(plan, streams, words, number, edit parts[number], edit nothing, outside)
    }
  })
}

simd fn Split.run_numbered(
  self,
  plan: Plan,
  streams: [Stream],
  shared_words: Rows,
  number: Size,
  edit part: Part,
  edit own: [u8],
  outside: Surroundings,
) {
  proved require outside.below.size == @window.start, outside.above_start == @window.end
  proved require plan.can_use(streams), @suits(streams, @window.end + outside.above.size)
  proved require own.size == @start_of(number + 1) - @start_of(number)
  proved require part.seam.size == @seam_size(number)
  claim part.has_run and part.was_clamped == rows.compute returned true
  claim only_stores_differ(old own, own, @start_of(number), streams, 0, @passes)

  var words = copy shared_words
  around = Surroundings {
    ..outside,
    own_start: @start_of(number),
    seam: part.seam,
    seam_start: @seam_of(number).low,
  }

  (low, high) = (@passes_below(number), @passes_below(number + 1))
  (first, end) = if @window.goes_down { (@passes - high, @passes - low) } else { (low, high) }
  part.was_clamped =
    run_part(plan, streams, edit words, edit part.registers, edit own, around, first, end)
  part.has_run = proof_only(true)
}

// How many passes belong to the parts below that one.
inline fn Split.passes_below(self, number: Int) -> Passes {
  if 0 <= number < most_parts { min(number * @part_size, @passes) } else { @passes }
}

// The address of a part's first byte.
inline fn Split.start_of(self, number: Int) -> Size {
  min(@window.start + @passes_below(number) * @window.stride, @window.end)
}

// The bytes of the window that a part may load, but that belong to later passes.
inline fn Split.seam_of(self, number: Size) -> Span {
  (start, end) = (@start_of(number), @start_of(number + 1))
  if @window.goes_down {
    Span { low: max(start - @window.overhang, @window.start), high: start }
  } else {
    Span { low: end, high: min(end + @window.overhang, @window.end) }
  }
}

// Whether every stream stays inside memory, and keeps to the window.
internal spec fn Split.suits(self, streams: [Stream], memory_size: Int) -> Bool {
  memory_size <= 1 << 56
    and @window.is_sized_for(@passes, memory_size)
    and every stream in streams {
      stream.stays_within(0, @passes, 0, memory_size) and @window.is_kept_by(stream, @passes)
    }
}

spec fn Split.seam_size(self, number: Size) -> Int { @seam_of(number).high - @seam_of(number).low }

// Whether it's a copy of the bytes of that part's seam.
spec fn Split.is_seam(self, seam: [u8], number: Size, inside: [u8]) -> Bool {
  seam.size == @seam_size(number) and appears_at(inside, seam, @seam_of(number).low - @window.start)
}
