// Reads and writes little-endian numbers in the core's memory, at any alignment.

// How much a load or a store moves.
pub table Access | size: Size {
  bytes1         | 1
  bytes2         | 2
  bytes4         | 4
  bytes8         | 8
}

// Returns none if any of the bytes is outside memory.
internal inline fn load(bytes: [u8], access: Access, address: u64) -> u64? {
  claim (result is not none) == (address + access.size <= bytes.size)
  claim if result is some(word) { is_loaded(word, bytes, access, address) }

  load_at(bytes, access, try locate(bytes.size, access.size, address))
}

internal inline fn load_at(bytes: [u8], access: Access, at: Int) -> u64 {
  require 0 <= at <= bytes.size - access.size
  claim is_loaded(result, bytes, access, at)

  match access {
    :bytes1 => u64(bytes[at])
    :bytes2 => u64(bytes.load_le16(at))
    :bytes4 => u64(bytes.load_le32(at))
    :bytes8 => bytes.load_le64(at)
  }
}

// Returns false, and writes nothing, if any of the bytes is outside memory.
internal inline fn store(edit bytes: [u8], access: Access, address: u64, word: u64) -> Bool {
  claim result == (address + access.size <= bytes.size)
  claim every i in 0..bytes.size {
    (result and address <= i < address + access.size) or bytes[i] == (old bytes)[i]
  }

  claim if result { is_stored(word, old bytes, bytes, access, address) }

  at = locate(bytes.size, access.size, address) else return false
  store_at(edit bytes, access, at, word)
  true
}

internal inline fn store_at(edit bytes: [u8], access: Access, at: Int, word: u64) {
  require 0 <= at <= bytes.size - access.size
  claim is_stored(word, old bytes, bytes, access, at)

  match access {
    :bytes1 => bytes[at] = u8.wrap(word)
    :bytes2 => bytes.store_le16(at, u16.wrap(word))
    :bytes4 => bytes.store_le32(at, u32.wrap(word))
    :bytes8 => bytes.store_le64(at, word)
  }
}

// Returns the word at the address and the one after it, or none if any byte is outside memory.
internal inline fn load_pair(bytes: [u8], address: u64) -> (u64, u64)? {
  claim (result is not none) == (address + 16 <= bytes.size)
  claim if result is some((first, second)) {
    is_loaded(first, bytes, :bytes8, address) and is_loaded(second, bytes, :bytes8, address + 8)
  }

  at = try locate(bytes.size, 16, address)
  (load_at(bytes, :bytes8, at), load_at(bytes, :bytes8, at + 8))
}

// Returns false, and writes neither word, if any of the sixteen bytes is outside memory.
internal inline fn store_pair(edit bytes: [u8], address: u64, first: u64, second: u64) -> Bool {
  claim result == (address + 16 <= bytes.size)
  claim if result {
    is_pair_stored(first, second, old bytes, bytes, address)
  } else {
    bytes == old bytes
  }

  at = locate(bytes.size, 16, address) else return false
  store_at(edit bytes, :bytes8, at, first)
  store_at(edit bytes, :bytes8, at + 8, second)
  true
}

inline fn locate(memory_size: Size, size: Size, address: u64) -> Int? {
  at = try Int.of(address)
  if at <= memory_size - size { at } else { none }
}

// Byte 0 is the word's lowest.
internal spec fn byte_of(word: u64, i: Int) -> u8 {
  if 0 <= i < 8 { u8.wrap(word >> (8 * i)) } else { 0 }
}

// Whether the word has the bytes at the address, and then zeros.
internal spec fn is_loaded(word: u64, bytes: [u8], access: Access, at: Int) -> Bool {
  0 <= at <= bytes.size - access.size and every i in 0..8 {
    byte_of(word, i) == if i < access.size { bytes[at + i] } else { 0 }
  }
}

// Whether the only change is that the word's lowest bytes are now at the address.
internal spec fn is_stored(word: u64, was: [u8], now: [u8], access: Access, at: Int) -> Bool {
  now.size == was.size and every i in 0..now.size {
    now[i] == if at <= i < at + access.size { byte_of(word, i - at) } else { was[i] }
  }
}

// Whether the only change is that the two words are now in the sixteen bytes at the address.
internal spec fn is_pair_stored(first: u64, second: u64, was: [u8], now: [u8], at: Int) -> Bool {
  now.size == was.size and every i in 0..now.size {
    now[i]
      == if at <= i < at + 8 {
        byte_of(first, i - at)
      } else if at + 8 <= i < at + 16 {
        byte_of(second, i - at - 8)
      } else {
        was[i]
      }
  }
}
