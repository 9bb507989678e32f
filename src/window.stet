// Divides memory among the threads that run one loop. The bytes that the loop writes make up a
// window, and each thread edits its own part of that.
import ./memory { Access, byte_of }
import ./progression { Passes, Span, Stream, Stride }

type ForwardStride = Stride where it >= 0

// Pass n stores only to the stride bytes at start + n * stride. It loads only from those, from the
// overhang that follows them, and from outside the window.
internal data Window { start: Size, end: Size, stride: ForwardStride, overhang: Size }
  where start <= end

// Returns none if the first count passes don't keep to any window. One with no stores is empty.
internal fn Window.of(streams: [Stream], count: Passes, memory_size: Size) -> Window? {
  claim if result is some(window) { window.end <= memory_size }
  claim if result is some(window) { window.end == min(window.start_of(count), memory_size) }
  claim if result is some(window) {
    every stream in streams { window.is_kept_by(stream, count) }
  }

  store = streams.first_where(stream => stream.is_store)
    else return Window { start: 0, end: 0, stride: 0, overhang: 0 }

  stride = store.addresses.stride
  if stride <= 0 { return none }

  var lowest = store.addresses.start
  for stream in streams {
    if stream.span(count).overlaps(store.span(count)) {
      lowest = min(lowest, stream.addresses.start)
    }
  }

  start = try Size.of(lowest)
  end = min(start + count * stride, memory_size)
  var overhang: Size = 0
  for stream in streams {
    if not stream.is_store and not stream.span(count).overlaps(Span { low: start, high: end }) {
      continue
    }

    beyond = max(stream.span(1).high - start - stride, 0)
    if stream.addresses.stride != stride or stream.addresses.start < start { return none }
    if stream.is_store and beyond > 0 { return none }
    overhang = max(overhang, try Size.of(beyond))
  }

  if start <= end { Window { start, end, stride, overhang } } else { none }
}

// Where the bytes that belong to a pass start.
internal spec fn Window.start_of(self, pass: Int) -> Int { @start + pass * @stride }

internal spec fn Window.is_kept_by(self, stream: Stream, count: Int) -> Bool {
  reach = if stream.is_store { 0 } else { @overhang }
  every pass in 0..count {
    stream.is_within(pass, @start_of(pass), @start_of(pass) + @stride + reach)
      or (not stream.is_store and (@start == @end or stream.avoids(pass, @start, @end)))
  }
}

// What a thread can read, besides its own part. The seam is a copy of the bytes that follow that
// part, made before another thread could change them.
internal data Surroundings {
  own_start: Size = 0,
  seam: [u8] = [],
  below: [u8] = [],
  above: [u8] = [],
  above_start: Size = 0,
}

// Returns the bytes from the address on, as far as they're in one piece.
internal inline fn Surroundings.bytes_from(self, own: [u8], address: Int) -> [u8] {
  claim if @are_apart(own.size) {
    every i, byte in result { byte == @byte(own, address + i) }
  }

  at = Size.of(address) else return []
  offset = at - @own_start
  if 0 <= offset < own.size { return own[offset..] }
  if at < @below.size { return @below[at..] }
  if 0 <= at - @above_start < @above.size { return @above[at - @above_start..] }
  if 0 <= offset - own.size < @seam.size { @seam[offset - own.size..] } else { [] }
}

// Loads a number whose bytes may be in different pieces.
internal fn Surroundings.load(self, own: [u8], access: Access, address: Int) -> u64? {
  claim if @has_all(own.size, address, access.size) { result is not none }
  claim if @are_apart(own.size) and result is some(word) { @hold(own, word, access, address) }

  at = try Size.of(address)
  if memory.load(@bytes_from(own, at), access, 0) is some(word) { return word }

  var word: u64 = 0
  for i in reverse 0..access.size {
    invariant if @are_apart(own.size) {
      every k in 0..8 {
        byte_of(word, k) == if i + k < access.size { @byte(own, at + i + k) } else { 0 }
      }
    }

    word = (word <<% 8) | u64(try @bytes_from(own, at + i).first())
  }

  word
}

// Whether no two pieces have the same address.
internal spec fn Surroundings.are_apart(self, own_size: Int) -> Bool {
  @below.size <= @own_start
    and (@above.is_empty() or @own_start + own_size + @seam.size <= @above_start)
}

// The byte at the address, or 0 if no piece has it.
internal spec fn Surroundings.byte(self, own: [u8], address: Int) -> u8 {
  offset = address - @own_start
  own.get(offset)
    else @seam.get(offset - own.size)
    else @below.get(address)
    else @above.get(address - @above_start)
    else 0
}

// Whether the word has the bytes at the address, and then zeros.
internal spec fn Surroundings.hold(
  self,
  own: [u8],
  word: u64,
  access: Access,
  address: Int,
) -> Bool {
  every i in 0..8 {
    byte_of(word, i) == if i < access.size { @byte(own, address + i) } else { 0 }
  }
}

spec fn Surroundings.has(self, own_size: Int, address: Int) -> Bool {
  @own_start <= address < @own_start + own_size + @seam.size
    or 0 <= address < @below.size
    or @above_start <= address < @above_start + @above.size
}

spec fn Surroundings.has_all(self, own_size: Int, address: Int, size: Int) -> Bool {
  address + size <= 1 << 56 and every at in address..address + size { @has(own_size, at) }
}

// Whether, in the passes from first up to end, the stream stores only to the thread's own bytes, or
// loads only what the thread can read.
internal spec fn Surroundings.allow(
  self,
  own_size: Int,
  stream: Stream,
  first: Int,
  end: Int,
) -> Bool {
  every pass in first..end {
    @has_all(own_size, stream.address(pass), stream.access.size)
      and (not stream.is_store or stream.is_within(pass, @own_start, @own_start + own_size))
  }
}
