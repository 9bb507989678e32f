// Numbers that change by the same amount in each pass of a loop, as addresses and counters do.
// They tell in advance how long a loop will go on, and which bytes it will touch.
part proofs/progression

import ./memory { Access }

// These bounds keep the sums below from overflowing. They don't limit programs: a longer loop is
// taken in several stretches, and one with larger numbers is run an instruction at a time.
internal const max_passes = 1 << 30

internal type Passes = Int where 0 <= it <= max_passes
type Start = Int where -(1 << 60) <= it <= 1 << 60
internal type Stride = Int where -(1 << 30) <= it <= 1 << 30

internal data Progression { start: Start = 0, stride: Stride = 0 }

// Reads both words as signed numbers.
internal inline fn Progression.of(start: u64, stride: u64) -> Progression? {
  Progression { start: try Start.of(Int.wrap(start)), stride: try Stride.of(Int.wrap(stride)) }
}

internal inline fn Progression.at(self, pass: Passes) -> Int { @start + @stride * pass }

// A set of the ways in which one number can compare with another.
internal data Orders { less: Bool, equal: Bool, greater: Bool }

internal inline fn Orders.has(self, left: Int, right: Int) -> Bool {
  if left < right { @less } else if left == right { @equal } else { @greater }
}

internal fn Orders.others(self) -> Orders {
  Orders { less: not @less, equal: not @equal, greater: not @greater }
}

// Returns the number of passes before the first in which left and right aren't in an allowed order.
internal inline fn passes_while(left: Progression, right: Progression, allowed: Orders) -> Passes {
  claim every pass in 0..result { allowed.has(left.at(pass), right.at(pass)) }
  claim result == max_passes or not allowed.has(left.at(result), right.at(result))

  if not allowed.has(left.start, right.start) { return 0 }

  (gap, step) = (right.start - left.start, left.stride - right.stride)
  (distance, speed) = if step < 0 { (-gap, -step) } else { (gap, step) }
  if speed <= 0 or distance < 0 { return max_passes }

  may_cross = if step < 0 { allowed.less } else { allowed.greater }
  (last, rest) = if speed.is_power_of_two() {
    (distance >> speed.trailing_zeros(), distance & (speed - 1))
  } else {
    (distance / speed, distance % speed)
  }

  if rest == 0 and not allowed.equal { return min(last, max_passes) }
  if may_cross { max_passes } else { min(last + 1, max_passes) }
}

// The bytes that one load or store touches, pass after pass.
internal data Stream {
  addresses: Progression = Progression {},
  access: Access = :bytes1,
  is_store: Bool = false,
}

// The addresses from low up to, but not including, high.
internal data Span { low: Int, high: Int }

internal inline fn Span.overlaps(self, other: Span) -> Bool {
  @low < other.high and other.low < @high
}

// Covers every byte that's touched in the first count passes, and always the first pass's.
internal inline fn Stream.span(self, count: Passes) -> Span {
  claim every pass in 0..count { result.low <= @address(pass) <= result.high - @access.size }

  (first, last) = (@addresses.start, @addresses.at(max(count - 1, 0)))
  Span { low: min(first, last), high: max(first, last) + @access.size }
}

// Returns how many of count passes come before the first that reaches outside memory.
internal inline fn Stream.passes_inside(self, memory_size: Size, count: Passes) -> Passes {
  claim result <= count and @stays_within(0, result, 0, memory_size)
  claim result == count or not @is_within(result, 0, memory_size)

  span = @span(count)
  if 0 <= span.low and span.high <= memory_size { return count }

  highest = Progression { start: memory_size - @access.size }
  at_most = Orders { less: true, equal: true, greater: false }
  from_below = passes_while(Progression {}, @addresses, at_most)
  min(count, min(from_below, passes_while(@addresses, highest, at_most)))
}

// A batch does an instruction for all of its passes before it starts on the next. So `earlier`, in
// one pass, overtakes `later` in the passes before it. This says whether that's sure to be
// harmless, if count passes are run in batches of up to width.
internal inline fn can_overtake(
  earlier: Stream,
  later: Stream,
  count: Passes,
  width: Passes,
) -> Bool {
  claim if result { never_clash(earlier, later, count, width) }

  if not earlier.is_store and not later.is_store { return true }

  stride = earlier.addresses.stride
  if stride != later.addresses.stride { return not earlier.span(count).overlaps(later.span(count)) }

  (nearest, farthest) =
    (earlier.addresses.at(1), earlier.addresses.at(max(min(count, width) - 1, 0)))
  overtaking = Span {
    low: min(nearest, farthest),
    high: max(nearest, farthest) + earlier.access.size,
  }

  not overtaking.overlaps(later.span(1))
}

// The claims on loads and stores in batches are written in the terms below.

internal spec fn Stream.address(self, pass: Int) -> Int {
  @addresses.start + @addresses.stride * pass
}

// Whether all of that pass's bytes are from low up to high.
internal spec fn Stream.is_within(self, pass: Int, low: Int, high: Int) -> Bool {
  low <= @address(pass) <= high - @access.size
}

// Whether none of them is.
internal spec fn Stream.avoids(self, pass: Int, low: Int, high: Int) -> Bool {
  @address(pass) + @access.size <= low or high <= @address(pass)
}

internal spec fn Stream.stays_within(self, first: Int, end: Int, low: Int, high: Int) -> Bool {
  every pass in first..end { @is_within(pass, low, high) }
}

// Whether no pass from first up to end touches the address.
internal spec fn Stream.misses(self, first: Int, end: Int, address: Int) -> Bool {
  every pass in first..end { @avoids(pass, address, address + 1) }
}

// Whether a byte has only changed if one of the streams stores to it, in a pass from first up to
// end. The bytes are those from the address `start` on.
internal spec fn only_stores_differ(
  was: [u8],
  now: [u8],
  start: Int,
  streams: [Stream],
  first: Int,
  end: Int,
) -> Bool {
  now.size == was.size and every at in 0..now.size {
    if is_spared(streams, first, end, start + at) { now[at] == was[at] }
  }
}

internal spec fn is_spared(streams: [Stream], first: Int, end: Int, address: Int) -> Bool {
  every stream in streams { not stream.is_store or stream.misses(first, end, address) }
}

// Whether the two store words by turns, with no gaps.
internal spec fn Stream.is_gapless_with(self, next: Stream) -> Bool {
  @is_store
    and next.is_store
    and @access == :bytes8
    and next.access == :bytes8
    and @addresses.stride == 16
    and next.addresses.stride == 16
    and next.addresses.start == @addresses.start + 8
}

// Whether both only load, or else `earlier` shares no byte with what `later` touches in the passes
// before it that a batch could hold. A load from a fixed address may be done before any pass, so
// if `later` doesn't move, `earlier` has to miss it in the very first pass too.
internal spec fn never_clash(earlier: Stream, later: Stream, count: Int, width: Int) -> Bool {
  if not earlier.is_store and not later.is_store { return true }

  start = later.address(0)
  misses_at_first = count <= 0 or earlier.avoids(0, start, start + later.access.size)
  (later.addresses.stride != 0 or misses_at_first) and every pass in 0..count {
    every overtaken in max(pass - width + 1, 0)..pass {
      earlier.avoids(pass, later.address(overtaken), later.address(overtaken) + later.access.size)
    }
  }
}

// The streams are in the order of their instructions.
internal spec fn none_clash(streams: [Stream], count: Int, width: Int) -> Bool {
  every j in 0..streams.size {
    every i in 0..j { never_clash(streams[i], streams[j], count, width) }
  }
}
