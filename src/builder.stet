// Builds a program by calls, each of which adds one instruction. The register that an instruction
// writes comes before those that it reads, and may be one of them.
import ./format { Format }
import ./instruction { Condition, Instruction, Operation, Register }
import ./memory { Access }
import ./program { Program }
import ./rearrange { Half }
import ./resize { Narrowing }
import ./shift { ShiftCount }

// What happens to a result that doesn't fit its lane. It either keeps its low bits, or is clamped
// to the nearest number that fits, which sets the saturation flag.
pub type Overflow = wrap | saturate

pub type BuildError = unknown_label(Text) | duplicate_label(Text)

BuildError is Shown {
  fn text(self) -> Text {
    match self {
      :unknown_label(name) => "a jump goes to the label {name}, which isn't in the program"
      :duplicate_label(name) => "the label {name} is in the program more than once"
    }
  }
}

data Label { name: Text, position: Size }
data Jump { position: Size, condition: Condition, label: Text }

// A jump's destination isn't filled in until the program is built, as its label may come later.
pub type Builder {
  instructions: List<Instruction> = [],
  labels: List<Label> = [],
  jumps: List<Jump> = [],
}
  claim every jump in @jumps {
    @instructions.get(jump.position)?.operation is some(:jump(_, _))
  }
  claim every j in 0..@jumps.size {
    every i in 0..j { @jumps[i].position < @jumps[j].position }
  }

pub fn Builder.new() -> Builder {
  claim result.instructions.is_empty() and result.labels.is_empty()

  Builder {}
}

pub fn Builder.build(self) -> Program fails BuildError {
  claim fails == (@repeats_a_label() or any jump in @jumps { not @has_label(jump.label) })
  claim if succeeds { @is_built_as(result.instructions) }

  var positions = Map<Text, Size>()
  for done, label in @labels {
    invariant every name: Text {
      positions.has(name) == any i in 0..done { @labels[i].name == name }
    }

    invariant every i in 0..done { positions.get(@labels[i].name) == @labels[i].position }
    invariant every j in 0..done {
      every i in 0..j { @labels[i].name != @labels[j].name }
    }

    if positions.has(label.name) { fail :duplicate_label(label.name) }
    positions[label.name] = label.position
  }

  var instructions = @instructions
  for done, jump in @jumps {
    invariant every i, added in @instructions {
      if added.operation is :jump(_, _) {
        instructions[i].cycles == 1
      } else {
        instructions[i] == added
      }
    }

    invariant every i in 0..done {
      positions.get(@jumps[i].label) is some(to)
        and instructions[@jumps[i].position].operation == :jump(@jumps[i].condition, to)
    }

    destination = positions.get(jump.label) else fail :unknown_label(jump.label)
    instructions[jump.position].operation = :jump(jump.condition, destination)
  }

  Program.planned(instructions, [0; 16])
}

// The position that the next instruction will have, as a Fault would report it.
pub fn Builder.position(self) -> Size { @instructions.size }

fn Builder.emit(
  edit self,
  operation: Operation,
  target: Register = :r0,
  a: Register = :r0,
  b: Register = :r0,
) {
  claim @adds(old self, operation, target, [a, b])

  @instructions.push(Instruction {
    operation,
    target,
    a,
    b,
    cycles: instruction.cycles_of(operation),
  })
}

// Puts a constant in a register. Format.pack makes one from the numbers for its lanes.
pub fn Builder.set(edit self, target: Register, word: u64) {
  claim @adds(old self, :set(word), target, [])

  @emit(:set(word), target)
}

// Nothing else clears the saturation flag.
pub fn Builder.clear_saturation(edit self) {
  claim @adds(old self, :clear_saturation, none, [])

  @emit(:clear_saturation)
}

// Packed instructions

pub fn Builder.add(
  edit self,
  format: Format,
  target: Register,
  a: Register,
  b: Register,
  overflow: Overflow = :wrap,
) {
  claim if overflow == :wrap { @adds(old self, :add(format), target, [a, b]) }
  claim if overflow == :saturate { @adds(old self, :add_saturating(format), target, [a, b]) }

  match overflow {
    :wrap => @emit(:add(format), target, a, b)
    :saturate => @emit(:add_saturating(format), target, a, b)
  }
}

// Takes each lane of b from that lane of a.
pub fn Builder.subtract(
  edit self,
  format: Format,
  target: Register,
  a: Register,
  b: Register,
  overflow: Overflow = :wrap,
) {
  claim if overflow == :wrap { @adds(old self, :subtract(format), target, [a, b]) }
  claim if overflow == :saturate {
    @adds(old self, :subtract_saturating(format), target, [a, b])
  }

  match overflow {
    :wrap => @emit(:subtract(format), target, a, b)
    :saturate => @emit(:subtract_saturating(format), target, a, b)
  }
}

// Rounds a half up.
pub fn Builder.average(edit self, format: Format, target: Register, a: Register, b: Register) {
  claim @adds(old self, :average(format), target, [a, b])

  @emit(:average(format), target, a, b)
}

pub fn Builder.minimum(edit self, format: Format, target: Register, a: Register, b: Register) {
  claim @adds(old self, :minimum(format), target, [a, b])

  @emit(:minimum(format), target, a, b)
}

pub fn Builder.maximum(edit self, format: Format, target: Register, a: Register, b: Register) {
  claim @adds(old self, :maximum(format), target, [a, b])

  @emit(:maximum(format), target, a, b)
}

// Fills each lane with ones where a equals b, and with zeros elsewhere.
pub fn Builder.compare_equal(
  edit self,
  format: Format,
  target: Register,
  a: Register,
  b: Register,
) {
  claim @adds(old self, :compare_equal(format), target, [a, b])

  @emit(:compare_equal(format), target, a, b)
}

// Fills each lane with ones where a is less than b, and with zeros elsewhere.
pub fn Builder.compare_less(edit self, format: Format, target: Register, a: Register, b: Register) {
  claim @adds(old self, :compare_less(format), target, [a, b])

  @emit(:compare_less(format), target, a, b)
}

pub fn Builder.shift_left(
  edit self,
  format: Format,
  target: Register,
  a: Register,
  count: ShiftCount,
  overflow: Overflow = :wrap,
) {
  claim if overflow == :wrap { @adds(old self, :shift_left(format, count), target, [a]) }
  claim if overflow == :saturate {
    @adds(old self, :shift_left_saturating(format, count), target, [a])
  }

  match overflow {
    :wrap => @emit(:shift_left(format, count), target, a)
    :saturate => @emit(:shift_left_saturating(format, count), target, a)
  }
}

// Rounds down, so a signed lane keeps its sign.
pub fn Builder.shift_right(
  edit self,
  format: Format,
  target: Register,
  a: Register,
  count: ShiftCount,
) {
  claim @adds(old self, :shift_right(format, count), target, [a])

  @emit(:shift_right(format, count), target, a)
}

// Divides each lane by 2^count. It rounds to the nearest whole number, and a half up.
pub fn Builder.shift_right_rounding(
  edit self,
  format: Format,
  target: Register,
  a: Register,
  count: ShiftCount,
) {
  claim @adds(old self, :shift_right_rounding(format, count), target, [a])

  @emit(:shift_right_rounding(format, count), target, a)
}

// The products are as wide as the lanes.
pub fn Builder.multiply(
  edit self,
  format: Format,
  target: Register,
  a: Register,
  b: Register,
  overflow: Overflow = :wrap,
) {
  claim if overflow == :wrap { @adds(old self, :multiply(format), target, [a, b]) }
  claim if overflow == :saturate {
    @adds(old self, :multiply_saturating(format), target, [a, b])
  }

  match overflow {
    :wrap => @emit(:multiply(format), target, a, b)
    :saturate => @emit(:multiply_saturating(format), target, a, b)
  }
}

// Each exact product is divided by 2^count and rounded, in a lane of the same width.
pub fn Builder.multiply_scaled(
  edit self,
  format: Format,
  target: Register,
  a: Register,
  b: Register,
  count: ShiftCount,
  overflow: Overflow = :wrap,
) {
  claim if overflow == :wrap {
    @adds(old self, :multiply_scaled(format, count), target, [a, b])
  }

  claim if overflow == :saturate {
    @adds(old self, :multiply_scaled_saturating(format, count), target, [a, b])
  }

  match overflow {
    :wrap => @emit(:multiply_scaled(format, count), target, a, b)
    :saturate => @emit(:multiply_scaled_saturating(format, count), target, a, b)
  }
}

// Multiplies the lanes in one half of a and of b, and gives exact products that are twice as wide.
pub fn Builder.multiply_widening(
  edit self,
  format: Format,
  target: Register,
  a: Register,
  b: Register,
  half: Half,
) {
  claim @adds(old self, :multiply_widening(format, half), target, [a, b])

  @emit(:multiply_widening(format, half), target, a, b)
}

// The total and the result have lanes twice as wide as the format's, or are one 64-bit number. Lane
// k is total[k] + a[2k] * b[2k] + a[2k + 1] * b[2k + 1], and only that whole sum wraps or clamps.
pub fn Builder.dot_product(
  edit self,
  format: Format,
  target: Register,
  total: Register,
  a: Register,
  b: Register,
  overflow: Overflow = :wrap,
) {
  claim if overflow == :wrap { @adds(old self, :dot_product(format, total), target, [a, b]) }
  claim if overflow == :saturate {
    @adds(old self, :dot_product_saturating(format, total), target, [a, b])
  }

  match overflow {
    :wrap => @emit(:dot_product(format, total), target, a, b)
    :saturate => @emit(:dot_product_saturating(format, total), target, a, b)
  }
}

// Adds up the lanes of a, as one 64-bit number, which is negative if their sum is.
pub fn Builder.sum_lanes(edit self, format: Format, target: Register, a: Register) {
  claim @adds(old self, :sum_lanes(format), target, [a])

  @emit(:sum_lanes(format), target, a)
}

// Adds to a 64-bit total the absolute difference between each lane of a and that lane of b. The
// total wraps around.
pub fn Builder.sum_differences(
  edit self,
  format: Format,
  target: Register,
  total: Register,
  a: Register,
  b: Register,
) {
  claim @adds(old self, :sum_differences(format, total), target, [a, b])

  @emit(:sum_differences(format, total), target, a, b)
}

// Puts the numbers from one half of a in lanes that are twice as wide.
pub fn Builder.widen(edit self, format: Format, target: Register, a: Register, half: Half) {
  claim @adds(old self, :widen(format, half), target, [a])

  @emit(:widen(format, half), target, a)
}

// Puts the numbers from a, and then those from b, in lanes that are half as wide.
pub fn Builder.narrow(
  edit self,
  narrowing: Narrowing,
  target: Register,
  a: Register,
  b: Register,
  overflow: Overflow = :wrap,
) {
  claim if overflow == :wrap { @adds(old self, :narrow(narrowing), target, [a, b]) }
  claim if overflow == :saturate {
    @adds(old self, :narrow_saturating(narrowing), target, [a, b])
  }

  match overflow {
    :wrap => @emit(:narrow(narrowing), target, a, b)
    :saturate => @emit(:narrow_saturating(narrowing), target, a, b)
  }
}

// The same as narrow, but each number is first divided by 2^count and rounded.
pub fn Builder.narrow_rounding(
  edit self,
  narrowing: Narrowing,
  target: Register,
  a: Register,
  b: Register,
  count: ShiftCount,
  overflow: Overflow = :wrap,
) {
  claim if overflow == :wrap {
    @adds(old self, :narrow_rounding(narrowing, count), target, [a, b])
  }

  claim if overflow == :saturate {
    @adds(old self, :narrow_rounding_saturating(narrowing, count), target, [a, b])
  }

  match overflow {
    :wrap => @emit(:narrow_rounding(narrowing, count), target, a, b)
    :saturate => @emit(:narrow_rounding_saturating(narrowing, count), target, a, b)
  }
}

// Alternates the lanes in one half of a with those in the same half of b, starting with a.
pub fn Builder.interleave(
  edit self,
  format: Format,
  target: Register,
  a: Register,
  b: Register,
  half: Half,
) {
  claim @adds(old self, :interleave(format, half), target, [a, b])

  @emit(:interleave(format, half), target, a, b)
}

// Each lane of indexes picks a lane of a, modulo the number of lanes.
pub fn Builder.shuffle(
  edit self,
  format: Format,
  target: Register,
  a: Register,
  indexes: Register,
) {
  claim @adds(old self, :shuffle(format), target, [a, indexes])

  @emit(:shuffle(format), target, a, indexes)
}

// Copies lane 0 of a to every lane.
pub fn Builder.broadcast(edit self, format: Format, target: Register, a: Register) {
  claim @adds(old self, :broadcast(format), target, [a])

  @emit(:broadcast(format), target, a)
}

// Whole-word instructions, for masks, addresses, counters and 64-bit products. They wrap around,
// and leave the flags alone.

pub fn Builder.move(edit self, target: Register, a: Register) {
  claim @adds(old self, :or_bits, target, [a, a])

  @or_bits(target, a, a)
}

pub fn Builder.and_bits(edit self, target: Register, a: Register, b: Register) {
  claim @adds(old self, :and_bits, target, [a, b])

  @emit(:and_bits, target, a, b)
}

pub fn Builder.or_bits(edit self, target: Register, a: Register, b: Register) {
  claim @adds(old self, :or_bits, target, [a, b])

  @emit(:or_bits, target, a, b)
}

pub fn Builder.xor_bits(edit self, target: Register, a: Register, b: Register) {
  claim @adds(old self, :xor_bits, target, [a, b])

  @emit(:xor_bits, target, a, b)
}

// Takes the bits of a where the mask has ones, and those of b elsewhere. With a mask from a
// comparison, that chooses whole lanes.
pub fn Builder.select_bits(edit self, target: Register, mask: Register, a: Register, b: Register) {
  claim @adds(old self, :select_bits(mask), target, [a, b])

  @emit(:select_bits(mask), target, a, b)
}

pub fn Builder.add_constant(edit self, target: Register, a: Register, amount: Int) {
  claim @adds(old self, :add_constant(amount), target, [a])

  @emit(:add_constant(amount), target, a)
}

pub fn Builder.add_words(edit self, target: Register, a: Register, b: Register) {
  claim @adds(old self, :add_words, target, [a, b])

  @emit(:add_words, target, a, b)
}

pub fn Builder.subtract_words(edit self, target: Register, a: Register, b: Register) {
  claim @adds(old self, :subtract_words, target, [a, b])

  @emit(:subtract_words, target, a, b)
}

pub fn Builder.multiply_words(edit self, target: Register, a: Register, b: Register) {
  claim @adds(old self, :multiply_words, target, [a, b])

  @emit(:multiply_words, target, a, b)
}

pub fn Builder.shift_word_left(edit self, target: Register, a: Register, count: ShiftCount) {
  claim @adds(old self, :shift_word_left(count), target, [a])

  @emit(:shift_word_left(count), target, a)
}

// Shifts in zeros.
pub fn Builder.shift_word_right(edit self, target: Register, a: Register, count: ShiftCount) {
  claim @adds(old self, :shift_word_right(count), target, [a])

  @emit(:shift_word_right(count), target, a)
}

// Shifts in copies of the sign bit.
pub fn Builder.shift_word_right_signed(
  edit self,
  target: Register,
  a: Register,
  count: ShiftCount,
) {
  claim @adds(old self, :shift_word_right_signed(count), target, [a])

  @emit(:shift_word_right_signed(count), target, a)
}

// Memory instructions. The address is the base register plus the offset, modulo 2^64.

// A load of under eight bytes sets the rest of the register to zero.
pub fn Builder.load(
  edit self,
  target: Register,
  base: Register,
  offset: Int = 0,
  access: Access = :bytes8,
) {
  claim @adds(old self, :load(access, offset), target, [base])

  @emit(:load(access, offset), target, base)
}

// A store of under eight bytes writes the register's lowest ones.
pub fn Builder.store(
  edit self,
  source: Register,
  base: Register,
  offset: Int = 0,
  access: Access = :bytes8,
) {
  claim @adds(old self, :store(access, offset), none, [base, source])

  @emit(:store(access, offset), a: base, b: source)
}

// Fills first from the eight bytes at the address, and then second from the eight that follow. They
// may be the same register, and either may be the base.
pub fn Builder.load_pair(
  edit self,
  first: Register,
  second: Register,
  base: Register,
  offset: Int = 0,
) {
  claim @adds(old self, :load_pair(second, offset), first, [base])

  @emit(:load_pair(second, offset), first, base)
}

// Writes first at the address, and second in the eight bytes that follow. If any of the sixteen is
// outside memory, it writes none of them.
pub fn Builder.store_pair(
  edit self,
  first: Register,
  second: Register,
  base: Register,
  offset: Int = 0,
) {
  claim @adds(old self, :store_pair(second, offset), none, [base, first])

  @emit(:store_pair(second, offset), a: base, b: first)
}

// Jumps. A program ends when it passes its last instruction, or jumps to a label after that one.

// Sets the equal and less flags by comparing a with b, as signed 64-bit numbers.
pub fn Builder.compare_words(edit self, a: Register, b: Register) {
  claim @adds(old self, :compare_words, none, [a, b])

  @emit(:compare_words, a: a, b: b)
}

// Names the position of the next instruction. A label isn't an instruction, and costs nothing.
pub fn Builder.label(edit self, name: Str) {
  claim @labels == old @labels + [Label { name, position: @instructions.size }]
  claim @instructions == old @instructions and @jumps == old @jumps

  @labels.push(Label { name, position: @position() })
}

pub fn Builder.jump(edit self, label: Str) {
  claim @adds_jump(old self, :always, label)

  @jump_if(:always, label)
}

pub fn Builder.jump_if(edit self, condition: Condition, label: Str) {
  claim @adds_jump(old self, condition, label)

  position = @position()
  @emit(:jump(condition, position))
  @jumps.push(Jump { position, condition, label })
}

// Whether the only change is one more instruction, with that operation, target and inputs.
spec fn Builder.adds(
  self,
  was: Builder,
  operation: Operation,
  target: Register?,
  inputs: [Register],
) -> Bool {
  @instructions.last() is some(added)
    and @instructions == was.instructions + [added]
    and added.operation == operation
    and (target else added.target) == added.target
    and inputs.is_prefix_of([added.a, added.b])
    and @labels == was.labels
    and @jumps == was.jumps
}

spec fn Builder.adds_jump(self, was: Builder, condition: Condition, label: Str) -> Bool {
  position = was.position()
  @instructions.size == position + 1
    and was.instructions.is_prefix_of(@instructions)
    and @labels == was.labels
    and @jumps == was.jumps + [Jump { position, condition, label }]
}

spec fn Builder.has_label(self, name: Str) -> Bool {
  any label in @labels { label.name == name }
}

spec fn Builder.repeats_a_label(self) -> Bool {
  any j in 0..@labels.size {
    any i in 0..j { @labels[i].name == @labels[j].name }
  }
}

// Whether each jump goes to its label, and every other instruction is as it was added.
spec fn Builder.is_built_as(self, built: [Instruction]) -> Bool {
  built.size == @instructions.size
    and (every i, added in @instructions {
      added.operation is :jump(_, _) or built[i].does_the_same_as(added)
    })
    and every jump in @jumps {
      every label in @labels {
        if label.name == jump.label {
          built[jump.position].operation == :jump(jump.condition, label.position)
        }
      }
    }
}
