// A plain model of the core, for the tests. It works a lane and a byte at a time, with none of the
// core's code. Its programs are lists of lines, from which a program for the core can be built.
import ./builder { Builder, Overflow }
import ./core { Core, Fault, FaultReason, Flags, Report }
import ./format { Format }
import ./instruction { Condition, Instruction, Register }
import ./memory { Access }
import ./plain
import ./program { Program }
import ./rearrange { Half }
import ./resize { Narrowing }
import ./shift { ShiftCount }

// One case for each of Builder's instructions.
pub type Call =
  | set(u64)
  | clear_saturation
  | add(Format, Overflow)
  | subtract(Format, Overflow)
  | multiply(Format, Overflow)
  | multiply_scaled(Format, ShiftCount, Overflow)
  | average(Format)
  | minimum(Format)
  | maximum(Format)
  | compare_equal(Format)
  | compare_less(Format)
  | shift_left(Format, ShiftCount, Overflow)
  | shift_right(Format, ShiftCount)
  | shift_right_rounding(Format, ShiftCount)
  | multiply_widening(Format, Half)
  | dot_product(Format, Register, Overflow)
  | sum_lanes(Format)
  | sum_differences(Format, Register)
  | widen(Format, Half)
  | narrow(Narrowing, Overflow)
  | narrow_rounding(Narrowing, ShiftCount, Overflow)
  | interleave(Format, Half)
  | shuffle(Format)
  | broadcast(Format)
  | move
  | and_bits
  | or_bits
  | xor_bits
  | select_bits(Register)
  | add_constant(Int)
  | add_words
  | subtract_words
  | multiply_words
  | shift_word_left(ShiftCount)
  | shift_word_right(ShiftCount)
  | shift_word_right_signed(ShiftCount)
  | load(Access, Int)
  | store(Access, Int)
  | load_pair(Register, Int)
  | store_pair(Register, Int)
  | compare_words
  | jump_if(Condition, u8)

pub data Line { call: Call, target: Register, a: Register, b: Register }

// A jump's number picks any line, or the end of the program.
fn destination_of(pick: u8, lines: [Line]) -> Int { Int(pick) % (lines.size + 1) }

pub fn program_of(lines: [Line]) -> Program {
  var code = Builder.new()
  for position, line in lines {
    code.label("line {position}")
    Line { call, target, a, b } = line
    match call {
      :set(word) => code.set(target, word)
      :clear_saturation => code.clear_saturation()
      :add(format, overflow) => code.add(format, target, a, b, overflow)
      :subtract(format, overflow) => code.subtract(format, target, a, b, overflow)
      :multiply(format, overflow) => code.multiply(format, target, a, b, overflow)
      :multiply_scaled(format, count, overflow) =>
        code.multiply_scaled(format, target, a, b, count, overflow)
      :average(format) => code.average(format, target, a, b)
      :minimum(format) => code.minimum(format, target, a, b)
      :maximum(format) => code.maximum(format, target, a, b)
      :compare_equal(format) => code.compare_equal(format, target, a, b)
      :compare_less(format) => code.compare_less(format, target, a, b)
      :shift_left(format, count, overflow) => code.shift_left(format, target, a, count, overflow)
      :shift_right(format, count) => code.shift_right(format, target, a, count)
      :shift_right_rounding(format, count) => code.shift_right_rounding(format, target, a, count)
      :multiply_widening(format, half) => code.multiply_widening(format, target, a, b, half)
      :dot_product(format, total, overflow) =>
        code.dot_product(format, target, total, a, b, overflow)
      :sum_lanes(format) => code.sum_lanes(format, target, a)
      :sum_differences(format, total) => code.sum_differences(format, target, total, a, b)
      :widen(format, half) => code.widen(format, target, a, half)
      :narrow(narrowing, overflow) => code.narrow(narrowing, target, a, b, overflow)
      :narrow_rounding(narrowing, count, overflow) =>
        code.narrow_rounding(narrowing, target, a, b, count, overflow)
      :interleave(format, half) => code.interleave(format, target, a, b, half)
      :shuffle(format) => code.shuffle(format, target, a, b)
      :broadcast(format) => code.broadcast(format, target, a)
      :move => code.move(target, a)
      :and_bits => code.and_bits(target, a, b)
      :or_bits => code.or_bits(target, a, b)
      :xor_bits => code.xor_bits(target, a, b)
      :select_bits(mask) => code.select_bits(target, mask, a, b)
      :add_constant(amount) => code.add_constant(target, a, amount)
      :add_words => code.add_words(target, a, b)
      :subtract_words => code.subtract_words(target, a, b)
      :multiply_words => code.multiply_words(target, a, b)
      :shift_word_left(count) => code.shift_word_left(target, a, count)
      :shift_word_right(count) => code.shift_word_right(target, a, count)
      :shift_word_right_signed(count) => code.shift_word_right_signed(target, a, count)
      :load(access, offset) => code.load(target, a, offset, access)
      :store(access, offset) => code.store(b, a, offset, access)
      :load_pair(second, offset) => code.load_pair(target, second, a, offset)
      :store_pair(second, offset) => code.store_pair(b, second, a, offset)
      :compare_words => code.compare_words(a, b)
      :jump_if(condition, pick) => code.jump_if(condition, "line {destination_of(pick, lines)}")
    }
  }

  code.label("line {lines.size}")
  code.build()
}

pub fn line_of(instruction: Instruction) -> Line {
  call: Call = match instruction.operation {
    :set(word) => :set(word)
    :clear_saturation => :clear_saturation
    :add(format) => :add(format, :wrap)
    :add_saturating(format) => :add(format, :saturate)
    :subtract(format) => :subtract(format, :wrap)
    :subtract_saturating(format) => :subtract(format, :saturate)
    :average(format) => :average(format)
    :minimum(format) => :minimum(format)
    :maximum(format) => :maximum(format)
    :compare_equal(format) => :compare_equal(format)
    :compare_less(format) => :compare_less(format)
    :shift_left(format, count) => :shift_left(format, count, :wrap)
    :shift_left_saturating(format, count) => :shift_left(format, count, :saturate)
    :shift_right(format, count) => :shift_right(format, count)
    :shift_right_rounding(format, count) => :shift_right_rounding(format, count)
    :multiply(format) => :multiply(format, :wrap)
    :multiply_saturating(format) => :multiply(format, :saturate)
    :multiply_scaled(format, count) => :multiply_scaled(format, count, :wrap)
    :multiply_scaled_saturating(format, count) => :multiply_scaled(format, count, :saturate)
    :multiply_widening(format, half) => :multiply_widening(format, half)
    :dot_product(format, total) => :dot_product(format, total, :wrap)
    :dot_product_saturating(format, total) => :dot_product(format, total, :saturate)
    :sum_lanes(format) => :sum_lanes(format)
    :sum_differences(format, total) => :sum_differences(format, total)
    :widen(format, half) => :widen(format, half)
    :narrow(narrowing) => :narrow(narrowing, :wrap)
    :narrow_saturating(narrowing) => :narrow(narrowing, :saturate)
    :narrow_rounding(narrowing, count) => :narrow_rounding(narrowing, count, :wrap)
    :narrow_rounding_saturating(narrowing, count) => :narrow_rounding(narrowing, count, :saturate)
    :interleave(format, half) => :interleave(format, half)
    :shuffle(format) => :shuffle(format)
    :broadcast(format) => :broadcast(format)
    :and_bits => :and_bits
    :or_bits => :or_bits
    :xor_bits => :xor_bits
    :select_bits(mask) => :select_bits(mask)
    :add_constant(amount) => :add_constant(amount)
    :add_words => :add_words
    :subtract_words => :subtract_words
    :multiply_words => :multiply_words
    :shift_word_left(count) => :shift_word_left(count)
    :shift_word_right(count) => :shift_word_right(count)
    :shift_word_right_signed(count) => :shift_word_right_signed(count)
    :load(access, offset) => :load(access, offset)
    :store(access, offset) => :store(access, offset)
    :load_pair(second, offset) => :load_pair(second, offset)
    :store_pair(second, offset) => :store_pair(second, offset)
    :compare_words => :compare_words
    :jump(condition, destination) => :jump_if(condition, u8(destination))
  }

  Line { call, target: instruction.target, a: instruction.a, b: instruction.b }
}

pub data Model { memory: List<u8>, registers: Map<Register, u64>, flags: Flags }

// A model that starts with the same memory, registers and flags as the core.
pub fn Model.of(core: Core) -> Model {
  registers = Map.of(Register.all, register => (register, core.get(register)))
  Model { memory: core.memory, registers, flags: core.flags }
}

pub type Ending = finished(Report) | faulted(Fault)

pub fn Model.run(edit self, lines: [Line], max_cycles: Int) -> Ending {
  var report = Report { cycles: 0, instructions: 0, flags: @flags }
  var position = 0
  while lines.get(position) is some(line) {
    if report.cycles + cost_of(line.call) > max_cycles {
      return :faulted(Fault { reason: :out_of_cycles, position, report })
    }

    @step(line) catch reason { return :faulted(Fault { reason, position, report }) }
    report.cycles += cost_of(line.call)
    report.instructions += 1
    report.flags = @flags
    position = match line.call {
      :jump_if(condition, pick) if @true_conditions().has(condition) => destination_of(pick, lines)
      else => position + 1
    }
  }

  :finished(report)
}

table cost_of(call: Call) -> Int {
  :multiply(_, _) or :multiply_widening(_, _) or :multiply_words => 3
  :multiply_scaled(_, _, _) or :dot_product(_, _, _) => 3
  :load_pair(_, _) or :store_pair(_, _)      => 3
  :sum_lanes(_) or :sum_differences(_, _)    => 2
  :shuffle(_) or :load(_, _) or :store(_, _) => 2
  else                                       => 1
}

fn Model.step(edit self, line: Line) {
  (a, b) = (@registers[line.a], @registers[line.b])
  word = match line.call {
    :set(constant) => constant
    :clear_saturation => {
      @flags.saturated = false
      return
    }
    :add(format, overflow) => @combine(format, overflow, a, b, (x, y) => x + y)
    :subtract(format, overflow) => @combine(format, overflow, a, b, (x, y) => x - y)
    :multiply(format, overflow) => @combine(format, overflow, a, b, (x, y) => x * y)
    :multiply_scaled(format, count, overflow) =>
      @combine(format, overflow, a, b, (x, y) => plain.divide_rounding(x * y, count))
    :average(format) => plain.average(format, a, b)
    :minimum(format) => plain.wrapping(format, a, b, (x, y) => min(x, y))
    :maximum(format) => plain.wrapping(format, a, b, (x, y) => max(x, y))
    :compare_equal(format) => plain.compare(format, a, b, (x, y) => x == y)
    :compare_less(format) => plain.compare(format, a, b, (x, y) => x < y)
    :shift_left(format, count, overflow) => @combine(format, overflow, a, b, (x, _) => x << count)
    :shift_right(format, count) => plain.shift_right(format, a, count)
    :shift_right_rounding(format, count) => plain.shift_right_rounding(format, a, count)
    :multiply_widening(format, half) => plain.multiply_widening(format, half, a, b)
    :dot_product(format, total, overflow) =>
      @fit(plain.shape(format).wide(), plain.dot_product(format, @registers[total], a, b), overflow)
    :sum_lanes(format) => plain.sum_lanes(format, a)
    :sum_differences(format, total) => plain.sum_differences(format, @registers[total], a, b)
    :widen(format, half) => plain.widen(format, half, a)
    :narrow(narrowing, :wrap) => plain.narrow(narrowing, a, b)
    :narrow(narrowing, :saturate) => @note_clamping(plain.narrow_saturating(narrowing, a, b))
    :narrow_rounding(narrowing, count, overflow) => {
      (shape, exact) = plain.narrowed(narrowing, a, b, count)
      @fit(shape, exact, overflow)
    }
    :interleave(format, half) => plain.interleave(format, half, a, b)
    :shuffle(format) => plain.shuffle(format, a, b)
    :broadcast(format) => plain.shuffle(format, a, 0)
    :move => a
    :and_bits => a & b
    :or_bits => a | b
    :xor_bits => a ^ b
    :select_bits(mask) => (a & @registers[mask]) | (b & ~@registers[mask])
    :add_constant(amount) => u64.wrap(signed(a) + i128(amount))
    :add_words => u64.wrap(signed(a) + signed(b))
    :subtract_words => u64.wrap(signed(a) - signed(b))
    :multiply_words => u64.wrap(signed(a) * signed(b))
    :shift_word_left(count) => u64.wrap(signed(a) * (i128(1) << count))
    :shift_word_right(count) => a / (u64(1) << count)
    :shift_word_right_signed(count) => u64.wrap(plain.divide_down(signed(a), i128(1) << count))
    :load(access, offset) => @read(@addresses(size_of(access), a, offset))
    :store(access, offset) => {
      @write(@addresses(size_of(access), a, offset), b)
      return
    }
    :load_pair(second, offset) => {
      addresses = @addresses(16, a, offset)
      @registers[line.target] = @read(addresses[..8])
      @registers[second] = @read(addresses[8..])
      return
    }
    :store_pair(second, offset) => {
      addresses = @addresses(16, a, offset)
      @write(addresses[..8], b)
      @write(addresses[8..], @registers[second])
      return
    }
    :compare_words => {
      @flags = Flags { ..@flags, equal: a == b, less: signed(a) < signed(b) }
      return
    }
    :jump_if(_, _) => return
  }

  @registers[line.target] = word
}

fn Model.true_conditions(self) -> List<Condition> {
  var conditions: List<Condition> = if @flags.equal {
    [:equal, :at_most, :at_least]
  } else if @flags.less {
    [:not_equal, :less, :at_most]
  } else {
    [:not_equal, :greater, :at_least]
  }

  conditions.push(:always)
  conditions.push(if @flags.saturated { :saturated } else { :not_saturated })
  conditions
}

table size_of(access: Access) -> Size {
  :bytes1 => 1
  :bytes2 => 2
  :bytes4 => 4
  :bytes8 => 8
}

fn Model.read(self, addresses: [Int]) -> u64 {
  var word: u64 = 0
  for at in reverse addresses { word = word * 256 + u64(@memory[at]) }
  word
}

fn Model.write(edit self, addresses: [Int], word: u64) {
  for i, at in addresses { @memory[at] = u8.wrap(word >> (8 * i)) }
}

fn Model.addresses(self, size: Size, base: u64, offset: Int) -> List<Int> {
  start = u64.wrap(i128(base) + i128(offset))
  if i128(start) + i128(size) > i128(@memory.size) { fail FaultReason.bad_address(start) }
  List.filled_by(size, i => Int(start) + i)
}

fn Model.combine(
  edit self,
  format: Format,
  overflow: Overflow,
  a: u64,
  b: u64,
  exact: fn(i128, i128) -> i128,
) -> u64 {
  match overflow {
    :wrap => plain.wrapping(format, a, b, exact)
    :saturate => @note_clamping(plain.clamping(format, a, b, exact))
  }
}

fn Model.fit(edit self, shape: plain.Shape, exact: [i128], overflow: Overflow) -> u64 {
  match overflow {
    :wrap => shape.join(exact)
    :saturate => @note_clamping(shape.join_clamped(exact))
  }
}

fn Model.note_clamping(edit self, outcome: (u64, Bool)) -> u64 {
  (word, was_clamped) = outcome
  if was_clamped { @flags.saturated = true }
  word
}

fn signed(word: u64) -> i128 {
  if word < 1 << 63 { i128(word) } else { i128(word) - (1 << 64) }
}
