// How a 64-bit word is split into lanes. Lane 0 is in the lowest bits, so it comes first in memory.

// top_bits has the highest bit of every lane.
pub table Format | count: Int | bits: Int | is_signed: Bool | top_bits: u64 {
  u8x8           | 8          | 8         | false           | 0x8080_8080_8080_8080
  i8x8           | 8          | 8         | true            | 0x8080_8080_8080_8080
  u16x4          | 4          | 16        | false           | 0x8000_8000_8000_8000
  i16x4          | 4          | 16        | true            | 0x8000_8000_8000_8000
  u32x2          | 2          | 32        | false           | 0x8000_0000_8000_0000
  i32x2          | 2          | 32        | true            | 0x8000_0000_8000_0000
}

pub type PackError = wrong_count(Size) | out_of_range(Int)

PackError is Shown {
  fn text(self) -> Text {
    match self {
      :wrong_count(count) => "got {count} numbers, which isn't one for each lane"
      :out_of_range(number) => "{number} doesn't fit in a lane"
    }
  }
}

// Makes a word from one number for each lane, starting at lane 0.
pub fn Format.pack(self, numbers: [Int]) -> u64 fails PackError {
  if numbers.size != @count { fail :wrong_count(numbers.size) }

  var word: u64 = 0
  for number in reverse numbers {
    word = (word <<% @bits) | (u64.wrap(number) & @first_lane_mask())
    if @first_lane(word) != number { fail :out_of_range(number) }
  }

  word
}

// Returns the number in each lane, starting at lane 0.
pub fn Format.unpack(self, word: u64) -> List<Int> {
  var numbers = List<Int>(), rest = word
  for _ in 0..@count {
    numbers.push(@first_lane(rest))
    rest >>= @bits
  }

  numbers
}

// The format with the same lanes, read without a sign.
internal fn Format.unsigned(self) -> Format {
  match self {
    :u8x8 | :i8x8 => :u8x8
    :u16x4 | :i16x4 => :u16x4
    :u32x2 | :i32x2 => :u32x2
  }
}

// The lowest bit of every lane.
internal inline fn Format.low_bits(self) -> u64 { @top_bits.rotate_left(1) }

// The top bit of every lane if the lanes are signed, and otherwise no bits.
internal inline fn Format.sign_bits(self) -> u64 {
  if @is_signed { @top_bits } else { 0 }
}

internal inline fn Format.first_lane_mask(self) -> u64 { (u64(1) << @bits) - 1 }

fn Format.first_lane(self, word: u64) -> Int {
  spare = 64 - @bits
  if @is_signed { Int.wrap(word <<% spare) >> spare } else { Int(word & @first_lane_mask()) }
}

// The claims on packed operations are written in the terms below. These use exact arithmetic on
// one lane at a time, and none of the code's masks.

// The number in lane i, or 0 if there's no such lane.
internal spec fn Format.lane(self, word: u64, i: Int) -> Int {
  if 0 <= i < @count { @wrapped(Int((word >> (i * @bits)) & 0xffff_ffff)) } else { 0 }
}

// The number that takes up lanes 2 * i and 2 * i + 1, or 0 if there are no such lanes.
internal spec fn Format.wide_lane(self, word: u64, i: Int) -> Int {
  (@lane(word, 2 * i + 1) << @bits) + (@lane(word, 2 * i) & ((1 << @bits) - 1))
}

spec fn Format.lowest(self) -> Int {
  if @is_signed { -(1 << (@bits - 1)) } else { 0 }
}

spec fn Format.highest(self) -> Int { @lowest() + (1 << @bits) - 1 }

// The number in a lane's range that has the same low bits as n.
internal spec fn Format.wrapped(self, n: Int) -> Int {
  ((n - @lowest()) & ((1 << @bits) - 1)) + @lowest()
}

// The number in a lane's range that's nearest to n.
internal spec fn Format.clamped(self, n: Int) -> Int { max(@lowest(), min(n, @highest())) }

// Whether each lane i of the word holds expected(i).
internal spec fn Format.holds(self, word: u64, expected: fn(Int) -> Int) -> Bool {
  every i in 0..8 { i >= @count or @lane(word, i) == expected(i) }
}

// Whether each wide lane i of the word holds expected(i).
internal spec fn Format.holds_wide(self, word: u64, expected: fn(Int) -> Int) -> Bool {
  every i in 0..4 { 2 * i >= @count or @wide_lane(word, i) == expected(i) }
}

// Whether exact(i) is outside a lane's range for some lane i.
internal spec fn Format.overflows(self, exact: fn(Int) -> Int) -> Bool {
  any i in 0..8 { i < @count and not @lowest() <= exact(i) <= @highest() }
}

// These do for wide lanes what wrapped, clamped and overflows do for narrow ones.

spec fn Format.wide_lowest(self) -> Int { @lowest() << @bits }

spec fn Format.wide_highest(self) -> Int { @wide_lowest() + (1 << (2 * @bits)) - 1 }

internal spec fn Format.wide_wrapped(self, n: Int) -> Int {
  ((n - @wide_lowest()) & ((1 << (2 * @bits)) - 1)) + @wide_lowest()
}

internal spec fn Format.wide_clamped(self, n: Int) -> Int {
  max(@wide_lowest(), min(n, @wide_highest()))
}

internal spec fn Format.overflows_wide(self, exact: fn(Int) -> Int) -> Bool {
  any i in 0..4 {
    2 * i < @count and not @wide_lowest() <= exact(i) <= @wide_highest()
  }
}

// The sum of term(i) for each lane i.
internal spec fn Format.sum(self, term: fn(Int) -> Int) -> Int {
  term(0)
    + term(1)
    + (if @count > 2 { term(2) + term(3) } else { 0 })
    + (if @count > 4 { term(4) + term(5) + term(6) + term(7) } else { 0 })
}

// A word has nothing in it but its lanes.
internal proof fn Format.lanes_decide(self, a: u64, b: u64) {
  require @holds(a, i => @lane(b, i))
  claim a == b by bits
}

internal proof fn Format.wide_lanes_decide(self, a: u64, b: u64) {
  require @holds_wide(a, i => @wide_lane(b, i))
  claim a == b by bits
}
