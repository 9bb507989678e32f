// Divides memory among the threads that run one loop. The bytes that the loop writes make up a
// window, and each thread edits its own part of that.
import ./memory { Access, byte_of }
import ./progression { Passes, Span, Stream, Stride }

type ForwardStride = Stride where it >= 0

// Each pass stores only to its own stride bytes, which follow those of the pass before it, upward
// from the start or downward from the end. It loads only from those, from the overhang that follows
// them in the same direction, and from outside the window.
internal data Window {
  start: Size,
  end: Size,
  stride: ForwardStride,
  overhang: Size,
  goes_down: Bool = false,
} where start <= end

// Returns none if the first count passes don't keep to any window. One with no stores is empty.
internal fn Window.of(streams: [Stream], count: Passes, memory_size: Size) -> Window? {
  claim if result is some(window) { window.is_sized_for(count, memory_size) }
  claim if result is some(window) {
    every stream in streams { window.is_kept_by(stream, count) }
  }

  store = streams.first_where(stream => stream.is_store)
    else return Window { start: 0, end: 0, stride: 0, overhang: 0 }

  (stride, goes_down) = (store.addresses.stride.abs(), store.addresses.stride < 0)
  if stride == 0 { return none }

  var first = store.span(1)
  for stream in streams {
    if stream.span(count).overlaps(store.span(count)) {
      first = Span {
        low: min(first.low, stream.span(1).low),
        high: max(first.high, stream.span(1).high),
      }
    }
  }

  // These are the first pass's own bytes.
  low = if goes_down { first.high - stride } else { first.low }
  start = try Size.of(if goes_down { first.high - count * stride } else { low })
  end = min(start + count * stride, memory_size)
  if end < start or (goes_down and end < first.high) { return none }

  var overhang: Size = 0
  for stream in streams {
    if not stream.is_store and not stream.span(count).overlaps(Span { low: start, high: end }) {
      continue
    }

    (under, over) = (low - stream.span(1).low, stream.span(1).high - low - stride)
    (behind, ahead) = if goes_down { (over, under) } else { (under, over) }
    if stream.addresses.stride != store.addresses.stride or behind > 0 { return none }
    if stream.is_store and ahead > 0 { return none }
    overhang = max(overhang, try Size.of(max(ahead, 0)))
  }

  Window { start, end, stride, overhang, goes_down }
}

// Only the last pass of a window that goes up may have its bytes cut short by the end of memory.
internal spec fn Window.is_sized_for(self, count: Int, memory_size: Int) -> Bool {
  whole = @start + count * @stride
  @end == min(whole, memory_size) and (not @goes_down or @end == whole)
}

// Where the bytes that belong to a pass start.
spec fn Window.start_of(self, pass: Int) -> Int {
  if @goes_down { @end - (pass + 1) * @stride } else { @start + pass * @stride }
}

internal spec fn Window.is_kept_by(self, stream: Stream, count: Int) -> Bool {
  reach = if stream.is_store { 0 } else { @overhang }
  (under, over) = if @goes_down { (reach, 0) } else { (0, reach) }
  every pass in 0..count {
    stream.is_within(pass, @start_of(pass) - under, @start_of(pass) + @stride + over)
      or (not stream.is_store and (@start == @end or stream.avoids(pass, @start, @end)))
  }
}

// What a thread can read, besides its own part. The seam is a copy of the bytes next to that part,
// made before another thread could change them.
internal data Surroundings {
  own_start: Size = 0,
  seam: [u8] = [],
  seam_start: Size = 0,
  below: [u8] = [],
  above: [u8] = [],
  above_start: Size = 0,
}

// Returns the bytes from the address on, as far as they're in one piece.
internal inline fn Surroundings.bytes_from(self, own: [u8], address: Int) -> [u8] {
  claim if @are_apart(own.size) {
    every i, byte in result { byte == @byte(own, address + i) }
  }

  at = Size.of(address) else return []
  offset = at - @own_start
  if 0 <= offset < own.size { return own[offset..] }
  if at < @below.size { return @below[at..] }
  if 0 <= at - @above_start < @above.size { return @above[at - @above_start..] }
  if 0 <= at - @seam_start < @seam.size { @seam[at - @seam_start..] } else { [] }
}

// Loads a number whose bytes may be in different pieces.
internal fn Surroundings.load(self, own: [u8], access: Access, address: Int) -> u64? {
  claim if @has_all(own.size, address, access.size) { result is not none }
  claim if @are_apart(own.size) and result is some(word) { @hold(own, word, access, address) }

  at = try Size.of(address)
  if memory.load(@bytes_from(own, at), access, 0) is some(word) { return word }

  var word: u64 = 0
  for i in reverse 0..access.size {
    invariant if @are_apart(own.size) {
      every k in 0..8 {
        byte_of(word, k) == if i + k < access.size { @byte(own, at + i + k) } else { 0 }
      }
    }

    word = (word <<% 8) | u64(try @bytes_from(own, at + i).first())
  }

  word
}

// Whether no two pieces have the same address.
internal spec fn Surroundings.are_apart(self, own_size: Int) -> Bool {
  (own_end, seam_end) = (@own_start + own_size, @seam_start + @seam.size)
  @below.size <= min(@own_start, @seam_start)
    and (seam_end <= @own_start or own_end <= @seam_start)
    and (@above.is_empty() or max(own_end, seam_end) <= @above_start)
}

// The byte at the address, or 0 if no piece has it.
internal spec fn Surroundings.byte(self, own: [u8], address: Int) -> u8 {
  own.get(address - @own_start)
    else @seam.get(address - @seam_start)
    else @below.get(address)
    else @above.get(address - @above_start)
    else 0
}

// Whether the word has the bytes at the address, and then zeros.
internal spec fn Surroundings.hold(
  self,
  own: [u8],
  word: u64,
  access: Access,
  address: Int,
) -> Bool {
  every i in 0..8 {
    byte_of(word, i) == if i < access.size { @byte(own, address + i) } else { 0 }
  }
}

spec fn Surroundings.has(self, own_size: Int, address: Int) -> Bool {
  @own_start <= address < @own_start + own_size
    or @seam_start <= address < @seam_start + @seam.size
    or 0 <= address < @below.size
    or @above_start <= address < @above_start + @above.size
}

spec fn Surroundings.has_all(self, own_size: Int, address: Int, size: Int) -> Bool {
  address + size <= 1 << 56 and every at in address..address + size { @has(own_size, at) }
}

// Whether, in the passes from first up to end, the stream stores only to the thread's own bytes, or
// loads only what the thread can read.
internal spec fn Surroundings.allow(
  self,
  own_size: Int,
  stream: Stream,
  first: Int,
  end: Int,
) -> Bool {
  every pass in first..end {
    @has_all(own_size, stream.address(pass), stream.access.size)
      and (not stream.is_store or stream.is_within(pass, @own_start, @own_start + own_size))
  }
}
