// The instruction set, in the form that the core runs. Builder's methods say what each one does.
import ./format { Format }
import ./memory { Access }
import ./rearrange { Half }
import ./resize { Narrowing }
import ./shift { ShiftCount }

pub type Register =
  | r0
  | r1
  | r2
  | r3
  | r4
  | r5
  | r6
  | r7
  | r8
  | r9
  | r10
  | r11
  | r12
  | r13
  | r14
  | r15

// When a jump is taken. Those from equal to at_least test the latest compare_words.
pub type Condition =
  | always
  | equal
  | not_equal
  | less
  | at_most
  | greater
  | at_least
  | saturated
  | not_saturated

internal type Operation =
  | set(u64)
  | clear_saturation
  | add(Format)
  | add_saturating(Format)
  | subtract(Format)
  | subtract_saturating(Format)
  | average(Format)
  | minimum(Format)
  | maximum(Format)
  | compare_equal(Format)
  | compare_less(Format)
  | shift_left(Format, ShiftCount)
  | shift_left_saturating(Format, ShiftCount)
  | shift_right(Format, ShiftCount)
  | shift_right_rounding(Format, ShiftCount)
  | multiply(Format)
  | multiply_saturating(Format)
  | multiply_scaled(Format, ShiftCount)
  | multiply_scaled_saturating(Format, ShiftCount)
  | multiply_widening(Format, Half)
  | dot_product(Format, Register)
  | dot_product_saturating(Format, Register)
  | sum_lanes(Format)
  | sum_differences(Format, Register)
  | widen(Format, Half)
  | narrow(Narrowing)
  | narrow_saturating(Narrowing)
  | narrow_rounding(Narrowing, ShiftCount)
  | narrow_rounding_saturating(Narrowing, ShiftCount)
  | interleave(Format, Half)
  | shuffle(Format)
  | broadcast(Format)
  | and_bits
  | or_bits
  | xor_bits
  | select_bits(Register)
  | add_constant(Int)
  | add_words
  | subtract_words
  | multiply_words
  | shift_word_left(ShiftCount)
  | shift_word_right(ShiftCount)
  | shift_word_right_signed(ShiftCount)
  | load(Access, Int)
  | store(Access, Int)
  | load_pair(Register, Int)   // This is the second register, and the target is the first.
  | store_pair(Register, Int)  // The same, but b is the first.
  | compare_words
  | jump(Condition, Size)

// Nothing is free, so a cycle limit stops any loop.
internal type Cost = u8 where it >= 1

internal table cycles_of(operation: Operation) -> Cost {
  :multiply(_) or :multiply_saturating(_) or :multiply_widening(_, _) or :multiply_words => 3
  :multiply_scaled(_, _) or :multiply_scaled_saturating(_, _) => 3
  :dot_product(_, _) or :dot_product_saturating(_, _) => 3
  :load_pair(_, _) or :store_pair(_, _)      => 3
  :sum_lanes(_) or :sum_differences(_, _)    => 2
  :shuffle(_) or :load(_, _) or :store(_, _) => 2
  else                                       => 1
}

internal spec fn total_cycles(operations: [Operation]) -> Int {
  operations.sum(operation => Int(cycles_of(operation)))
}

// Whether the operation's only job is to work out a word from the words of registers.
internal fn is_computation(operation: Operation) -> Bool {
  match operation {
    :clear_saturation | :compare_words | :jump(_, _) => false
    :load(_, _) | :store(_, _) | :load_pair(_, _) | :store_pair(_, _) => false
    else => true
  }
}

internal fn is_pair(operation: Operation) -> Bool {
  operation is :load_pair(_, _) | :store_pair(_, _)
}

internal fn reads_b(operation: Operation) -> Bool {
  match operation {
    :set(_) | :clear_saturation | :add_constant(_) | :jump(_, _) => false
    :load(_, _) | :load_pair(_, _) => false
    :shift_left(_, _) | :shift_left_saturating(_, _) | :shift_right(_, _) => false
    :shift_word_left(_) | :shift_word_right(_) | :shift_word_right_signed(_) => false
    :shift_right_rounding(_, _) | :sum_lanes(_) | :widen(_, _) | :broadcast(_) => false
    else => true
  }
}

// The third register that a computation reads, if there is one. It's a mask or a total.
internal fn c_of(operation: Operation) -> Register? {
  match operation {
    :select_bits(mask) => mask
    :dot_product(_, total) | :dot_product_saturating(_, total) => total
    :sum_differences(_, total) => total
    else => none
  }
}

// An operation ignores the registers that it doesn't need. The cycles are stored so that the core
// doesn't have to look them up. An instruction that starts a planned loop has that plan's number.
// The core only looks for a plan, whether built or newer, where one may start.
internal data Instruction {
  operation: Operation,
  target: Register,
  a: Register,
  b: Register,
  cycles: Cost,
  may_start_plan: Bool = false,
  plan: u32? = none,
} where cycles == cycles_of(operation)

internal spec fn Instruction.does_the_same_as(self, other: Instruction) -> Bool {
  @operation == other.operation and @target == other.target and @a == other.a and @b == other.b
}
