// Moves words between memory and rows, for a batch of passes that starts at the one called first.
import ./memory { Access, byte_of }
import ./progression { Passes, Stream, Stride }
import ./rows { Group, Operands, Place, Row, Rows, Width, group_size, only_row_differs }
import ./window { Surroundings }

// Memory is asked for a batch or two ahead, so that it arrives while this one is being computed.
const line_size = 64
const prefetch_distance = 2048

type ShortStride = Int where -8 <= it <= 32

internal inline fn load(
  edit words: Rows,
  target: Place,
  own: [u8],
  around: Surroundings,
  stream: Stream,
  first: Passes,
  width: Width,
) {
  proved require width % group_size == 0, around.are_apart(own.size)
  proved require around.allow(own.size, stream, first, first + width)
  claim only_row_differs(old words, words, target, width)
  claim has_loaded(words, target, own, around, stream, first, width)

  stride = stream.addresses.stride
  bytes = around.bytes_from(own, stream.addresses.at(first) - drop_of(stride, width))

  // Each of the common shapes gets vector code of its own.
  is_done = match (stream.access, stride) {
    (:bytes8, 8) => load_groups(edit words, target, bytes, width, :bytes8, 8)
    (:bytes8, -8) => load_groups(edit words, target, bytes, width, :bytes8, -8)
    (:bytes8, 4) => load_groups(edit words, target, bytes, width, :bytes8, 4)
    (:bytes8, 2) => load_groups(edit words, target, bytes, width, :bytes8, 2)
    (:bytes8, 16) => load_groups(edit words, target, bytes, width, :bytes8, 16)
    (:bytes8, 32) => load_groups(edit words, target, bytes, width, :bytes8, 32)
    (:bytes4, 4) => load_groups(edit words, target, bytes, width, :bytes4, 4)
    (:bytes2, 4) => load_groups(edit words, target, bytes, width, :bytes2, 4)
    (:bytes2, 2) => load_groups(edit words, target, bytes, width, :bytes2, 2)
    (:bytes1, 1) => load_groups(edit words, target, bytes, width, :bytes1, 1)
    else => false
  }

  if not is_done {
    load_singly(edit words, target, own, around, stream, first, width)
  }
}

// How far the lowest address of a batch is below that of its first pass.
inline fn drop_of(stride: Stride, width: Width) -> Int {
  if stride < 0 { -stride * (width - 1) } else { 0 }
}

// The bytes start at the lowest address. It returns false, and does nothing, if there are too few.
inline fn load_groups(
  edit words: Rows,
  target: Place,
  bytes: [u8],
  width: Width,
  access: Access,
  stride: ShortStride,
) -> Bool {
  proved require width % group_size == 0
  claim only_row_differs(old words, words, target, width)
  claim if result {
    every pass in 0..width {
      memory.is_loaded(words[target + pass], bytes, access, drop_of(stride, width) + stride * pass)
    }
  }

  groups = width / group_size
  offset = drop_of(stride, groups * group_size)
  if stride.abs() * (groups * group_size - 1) + access.size > bytes.size { return false }

  for number in 0..groups {
    invariant every done in 0..number * group_size {
      memory.is_loaded(words[target + done], bytes, access, offset + stride * done)
    }

    pass = number * group_size
    prefetch_group(bytes, offset + stride * pass, stride)
    var group: Group = [0; group_size]
    for k in 0..group_size {
      group[k] = memory.load_at(bytes, access, offset + stride * (pass + k))
    }

    rows.set_group(edit words, target, pass, group)
  }

  true
}

fn load_singly(
  edit words: Rows,
  target: Place,
  own: [u8],
  around: Surroundings,
  stream: Stream,
  first: Passes,
  width: Width,
) {
  proved require around.are_apart(own.size), around.allow(own.size, stream, first, first + width)
  claim only_row_differs(old words, words, target, width)
  claim has_loaded(words, target, own, around, stream, first, width)

  lowest = stream.addresses.at(first) - drop_of(stream.addresses.stride, width)
  bytes = around.bytes_from(own, lowest)
  for pass in 0..width {
    invariant only_row_differs(old words, words, target, width)
    invariant has_loaded(words, target, own, around, stream, first, pass)

    address = stream.addresses.at(first) + stream.addresses.stride * pass
    prove address == stream.address(first + pass)
    word = memory.load(bytes, stream.access, u64.wrap(address - lowest))
      else around.load(own, stream.access, address)
    words[Int(target) + pass] = word else never
  }
}

internal inline fn store(
  words: Rows,
  source: Row,
  edit own: [u8],
  own_start: Size,
  stream: Stream,
  first: Passes,
  width: Width,
) {
  spec pattern = StorePattern.of(stream, first, own_start)
  proved require width % group_size == 0
  proved require stream.stays_within(first, first + width, own_start, own_start + own.size)
  claim pattern.has_stored(words, source, width, old own, own)
  claim every at in 0..own.size {
    if stream.misses(first, first + width, own_start + at) { own[at] == (old own)[at] }
  } by {
    missed_bytes_stay(stream, first, own_start, words, source, width, at, (old own)[at])
  }

  offset = stream.addresses.at(first) - own_start
  is_done = match (stream.access, stream.addresses.stride) {
    (:bytes8, 8) => store_groups(words, source, edit own, offset, width, :bytes8, 8)
    (:bytes8, -8) => store_groups(words, source, edit own, offset, width, :bytes8, -8)
    (:bytes8, 16) => store_groups(words, source, edit own, offset, width, :bytes8, 16)
    (:bytes8, 32) => store_groups(words, source, edit own, offset, width, :bytes8, 32)
    (:bytes4, 4) => store_groups(words, source, edit own, offset, width, :bytes4, 4)
    (:bytes4, 8) => store_groups(words, source, edit own, offset, width, :bytes4, 8)
    (:bytes2, 2) => store_groups(words, source, edit own, offset, width, :bytes2, 2)
    (:bytes2, 4) => store_groups(words, source, edit own, offset, width, :bytes2, 4)
    (:bytes1, 1) => store_groups(words, source, edit own, offset, width, :bytes1, 1)
    else => false
  }

  if not is_done {
    store_singly(words, source, edit own, own_start, stream, first, width)
  }
}

// Returns false, and does nothing, if there are too few bytes.
inline fn store_groups(
  words: Rows,
  source: Row,
  edit bytes: [u8],
  offset: Int,
  width: Width,
  access: Access,
  stride: ShortStride,
) -> Bool {
  spec pattern = StorePattern { offset, stride, access }
  proved require width % group_size == 0
  claim pattern.has_stored(words, source, if result { width } else { 0 }, old bytes, bytes)

  groups = width / group_size
  last = offset + stride * (groups * group_size - 1)
  if min(offset, last) < 0 or max(offset, last) > bytes.size - access.size { return false }

  for number in 0..groups {
    pass = number * group_size
    prefetch_group(bytes, offset + stride * pass, stride)
    group = rows.group_at(words, source, pass)
    for k in 0..group_size {
      invariant pattern.has_stored(words, source, pass + k, old bytes, bytes)

      memory.store_at(edit bytes, access, offset + stride * (pass + k), group[k])
    }
  }

  true
}

fn store_singly(
  words: Rows,
  source: Row,
  edit own: [u8],
  own_start: Size,
  stream: Stream,
  first: Passes,
  width: Width,
) {
  spec pattern = StorePattern.of(stream, first, own_start)
  proved require stream.stays_within(first, first + width, own_start, own_start + own.size)
  claim pattern.has_stored(words, source, width, old own, own)

  for pass in 0..width {
    address = stream.addresses.at(first) + stream.addresses.stride * pass
    memory.store_at(edit own, stream.access, address - own_start, words[source.index(pass)])
  }
}

// Stores the words of two rows by turns, with no gaps. The stream is that of the first.
internal inline fn store_gapless(
  words: Rows,
  on: Operands,
  edit own: [u8],
  own_start: Size,
  stream: Stream,
  first: Passes,
  width: Width,
) {
  require 0 <= stream.addresses.at(first) - own_start <= own.size - 16 * width
  proved require width % group_size == 0
  claim has_stored_gapless(words, on, 2 * width, stream.address(first) - own_start, old own, own)

  (offset, groups) = (stream.addresses.at(first) - own_start, width / group_size)
  for number in 0..groups {
    pass = number * group_size
    prefetch_group(own, offset + 16 * pass, 16)
    (firsts, seconds) = (rows.group_at(words, on.a, pass), rows.group_at(words, on.b, pass))
    var both = [u64(0); 2 * group_size]
    for k in 0..2 * group_size {
      both[k] = if k % 2 == 0 { firsts[k / 2] } else { seconds[k / 2] }
    }

    for k in 0..2 * group_size {
      invariant has_stored_gapless(words, on, 2 * pass + k, offset, old own, own)

      memory.store_at(edit own, :bytes8, offset + 16 * pass + 8 * k, both[k])
    }
  }
}

inline fn prefetch_group(bytes: [u8], at: Size, stride: ShortStride) {
  for line in 0..stride.abs() * group_size by line_size {
    bytes.prefetch(at + stride.sign() * (line + prefetch_distance))
  }
}

// The claims on loads and stores are written in the terms below.

// Whether each of count passes has the word at its address, in the row at the target.
spec fn has_loaded(
  words: Rows,
  target: Place,
  own: [u8],
  around: Surroundings,
  stream: Stream,
  first: Int,
  count: Width,
) -> Bool {
  every pass in 0..count {
    around.hold(own, words[target + pass], stream.access, stream.address(first + pass))
  }
}

// Pass n of a batch stores to the bytes at offset + stride * n.
spec data StorePattern { offset: Int, stride: Int, access: Access }

spec fn StorePattern.of(stream: Stream, first: Int, own_start: Int) -> StorePattern {
  StorePattern {
    offset: stream.address(first) - own_start,
    stride: stream.addresses.stride,
    access: stream.access,
  }
}

// What a byte holds once each of count passes has stored its word, one after another.
spec fn StorePattern.byte_after(
  self,
  words: Rows,
  source: Row,
  count: Int,
  at: Int,
  was: u8,
) -> u8 {
  if count <= 0 { return was }
  i = at - (@offset + @stride * (count - 1))
  if 0 <= i < @access.size {
    byte_of(source.word(words, count - 1), i)
  } else {
    @byte_after(words, source, count - 1, at, was)
  }
}

spec fn StorePattern.has_stored(
  self,
  words: Rows,
  source: Row,
  count: Int,
  was: [u8],
  now: [u8],
) -> Bool {
  now.size == was.size
    and every at in 0..now.size { now[at] == @byte_after(words, source, count, at, was[at]) }
}

proof fn missed_bytes_stay(
  stream: Stream,
  first: Int,
  own_start: Int,
  words: Rows,
  source: Row,
  count: Int,
  at: Int,
  was: u8,
) {
  claim if stream.misses(first, first + count, own_start + at) {
    StorePattern.of(stream, first, own_start).byte_after(words, source, count, at, was) == was
  }

  if count > 0 {
    missed_bytes_stay(stream, first, own_start, words, source, count - 1, at, was)
  }
}

// The words of rows a and b, by turns.
spec fn alternating_word(words: Rows, on: Operands, number: Int) -> u64 {
  if number % 2 == 0 { on.a.word(words, number / 2) } else { on.b.word(words, number / 2) }
}

// Whether the only change is that the first count of those are now at the offset.
spec fn has_stored_gapless(
  words: Rows,
  on: Operands,
  count: Int,
  offset: Int,
  was: [u8],
  now: [u8],
) -> Bool {
  now.size == was.size and every at in 0..now.size {
    i = at - offset
    now[at]
      == if 0 <= i < 8 * count {
        byte_of(alternating_word(words, on, i / 8), i % 8)
      } else {
        was[at]
      }
  }
}
