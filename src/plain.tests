// The plain version that the tests compare with. It takes a word apart by division, and works on
// one exact number at a time. It uses none of the package's code, not even Format's columns.
import ./format { Format }
import ./rearrange { Half }
import ./resize { Narrowing }

pub data Shape { count: Int, lowest: i128, highest: i128 }

pub table shape(format: Format) -> Shape {
  :u8x8  => Shape { count: 8, lowest: 0, highest: 255 }
  :i8x8  => Shape { count: 8, lowest: -128, highest: 127 }
  :u16x4 => Shape { count: 4, lowest: 0, highest: 65_535 }
  :i16x4 => Shape { count: 4, lowest: -32_768, highest: 32_767 }
  :u32x2 => Shape { count: 2, lowest: 0, highest: 4_294_967_295 }
  :i32x2 => Shape { count: 2, lowest: -2_147_483_648, highest: 2_147_483_647 }
}

pub fn Shape.modulus(self) -> i128 { @highest - @lowest + 1 }

pub fn Shape.split(self, word: u64) -> List<i128> {
  var numbers = List<i128>(), rest = i128(word)
  for _ in 0..@count {
    digit = rest % @modulus()
    numbers.push(if digit > @highest { digit - @modulus() } else { digit })
    rest /= @modulus()
  }

  numbers
}

// A number that doesn't fit its lane wraps around.
pub fn Shape.join(self, numbers: [i128]) -> u64 {
  require numbers.size == @count

  var word: i128 = 0
  for number in reverse numbers {
    word = word * @modulus() + (number % @modulus() + @modulus()) % @modulus()
  }

  u64(word)
}

// A number that doesn't fit its lane is clamped. The Bool says whether any was.
pub fn Shape.join_clamped(self, numbers: [i128]) -> (u64, Bool) {
  clamped = numbers.map(number => max(@lowest, min(number, @highest)))
  (@join(clamped), clamped != numbers)
}

pub fn Shape.combine(self, a: u64, b: u64, exact: fn(i128, i128) -> i128) -> List<i128> {
  (left, right) = (@split(a), @split(b))
  List.filled_by(@count, i => exact(left[i], right[i]))
}

pub fn wrapping(format: Format, a: u64, b: u64, exact: fn(i128, i128) -> i128) -> u64 {
  shape(format).join(shape(format).combine(a, b, exact))
}

pub fn clamping(format: Format, a: u64, b: u64, exact: fn(i128, i128) -> i128) -> (u64, Bool) {
  shape(format).join_clamped(shape(format).combine(a, b, exact))
}

pub fn divide_down(number: i128, divisor: i128) -> i128 {
  number / divisor - (if number % divisor < 0 { 1 } else { 0 })
}

pub fn average(format: Format, a: u64, b: u64) -> u64 {
  wrapping(format, a, b, (x, y) => divide_down(x + y + 1, 2))
}

pub fn compare(format: Format, a: u64, b: u64, is_true: fn(i128, i128) -> Bool) -> u64 {
  wrapping(format, a, b, (x, y) => if is_true(x, y) { -1 } else { 0 })
}

pub fn shifted_left(format: Format, word: u64, count: Int) -> List<i128> {
  shape(format).split(word).map(number => number * (i128(1) << count))
}

pub fn shift_right(format: Format, word: u64, count: Int) -> u64 {
  wrapping(format, word, 0, (x, _) => divide_down(x, i128(1) << count))
}

// Divides by 2^count, and goes up if at least a half is left over.
pub fn divide_rounding(number: i128, count: Int) -> i128 {
  divisor = i128(1) << count
  below = divide_down(number, divisor)
  if 2 * (number - below * divisor) >= divisor { below + 1 } else { below }
}

pub fn shift_right_rounding(format: Format, word: u64, count: Int) -> u64 {
  wrapping(format, word, 0, (x, _) => divide_rounding(x, count))
}

fn half_of(numbers: [i128], half: Half) -> List<i128> {
  if half == :low { numbers[..numbers.size / 2] } else { numbers[numbers.size / 2..] }
}

pub fn interleave(format: Format, half: Half, a: u64, b: u64) -> u64 {
  lanes = shape(format)
  (left, right) = (half_of(lanes.split(a), half), half_of(lanes.split(b), half))
  var numbers = List<i128>()
  for i in 0..left.size { numbers.extend([left[i], right[i]]) }
  lanes.join(numbers)
}

pub fn shuffle(format: Format, word: u64, indexes: u64) -> u64 {
  lanes = shape(format)
  numbers = lanes.split(word)
  lanes.join(lanes.split(indexes).map(index => numbers[Int(index).floor_mod(lanes.count)]))
}

// The shape whose lanes are twice as wide.
pub fn Shape.wide(self) -> Shape {
  modulus = @modulus() * @modulus()
  lowest = if @lowest < 0 { -modulus / 2 } else { 0 }
  Shape { count: @count / 2, lowest, highest: lowest + modulus - 1 }
}

pub fn widen(format: Format, half: Half, word: u64) -> u64 {
  shape(format).wide().join(half_of(shape(format).split(word), half))
}

table shapes(narrowing: Narrowing) -> (Shape, Shape) {
  :u16_to_u8  => (shape(:u16x4), shape(:u8x8))
  :i16_to_i8  => (shape(:i16x4), shape(:i8x8))
  :i16_to_u8  => (shape(:i16x4), shape(:u8x8))
  :u32_to_u16 => (shape(:u32x2), shape(:u16x4))
  :i32_to_i16 => (shape(:i32x2), shape(:i16x4))
  :i32_to_u16 => (shape(:i32x2), shape(:u16x4))
  :u64_to_u32 => (shape(:u32x2).wide(), shape(:u32x2))
  :i64_to_i32 => (shape(:i32x2).wide(), shape(:i32x2))
  :i64_to_u32 => (shape(:i32x2).wide(), shape(:u32x2))
}

pub fn narrow(narrowing: Narrowing, a: u64, b: u64) -> u64 {
  (from, to) = shapes(narrowing)
  to.join(from.split(a) + from.split(b))
}

pub fn narrow_saturating(narrowing: Narrowing, a: u64, b: u64) -> (u64, Bool) {
  (from, to) = shapes(narrowing)
  to.join_clamped(from.split(a) + from.split(b))
}

// The exact numbers that a rounding narrow makes, and the shape that they have to fit.
pub fn narrowed(narrowing: Narrowing, a: u64, b: u64, count: Int) -> (Shape, List<i128>) {
  (from, to) = shapes(narrowing)
  (to, (from.split(a) + from.split(b)).map(number => divide_rounding(number, count)))
}

pub fn multiply_widening(format: Format, half: Half, a: u64, b: u64) -> u64 {
  shape(format).wide().join(half_of(shape(format).combine(a, b, (x, y) => x * y), half))
}

pub fn sum_lanes(format: Format, word: u64) -> u64 { u64.wrap(shape(format).split(word).sum()) }

pub fn sum_differences(format: Format, total: u64, a: u64, b: u64) -> u64 {
  u64.wrap(i128(total) + shape(format).combine(a, b, (x, y) => max(x, y) - min(x, y)).sum())
}

// The exact number for each wide lane.
pub fn dot_product(format: Format, total: u64, a: u64, b: u64) -> List<i128> {
  totals = shape(format).wide().split(total)
  products = shape(format).combine(a, b, (x, y) => x * y)
  List.filled_by(totals.size, k => totals[k] + products[2 * k] + products[2 * k + 1])
}
