// The processor's state, and the loop that runs a program on it.
import ./arithmetic
import ./compare
import ./dot
import ./instruction {
  Condition, Instruction, Operation, Register, c_of, cycles_of, is_computation, total_cycles,
}
import ./masks { Saturated }
import ./meaning { has_to_clamp, result_of }
import ./memory
import ./multiply
import ./pause { Pauses }
import ./plan { Plan }
import ./program { Program }
import ./progression { Passes }
import ./rearrange
import ./replan { Replanner }
import ./resize
import ./scale
import ./shift
import ./stretch { Workspace }
import ./sums

// saturated says that a lane has been clamped since the last clear_saturation. The others are the
// result of the latest compare_words.
pub data Flags { saturated: Bool = false, equal: Bool = false, less: Bool = false }

// What one run cost, and the flags that it left.
pub data Report { cycles: Int, instructions: Int, flags: Flags }

// Why a run stopped early. The instruction at this position, counting from 0, had no effect, and
// the report covers those that ran before it.
pub data Fault { reason: FaultReason, position: Int, report: Report }

pub type FaultReason = bad_address(u64) | out_of_cycles

Fault is Shown {
  fn text(self) -> Text {
    match @reason {
      :bad_address(address) =>
        "instruction {@position} reaches outside memory, at address {address}"
      :out_of_cycles => "the cycle limit was reached at instruction {@position}"
    }
  }
}

// A core keeps all of its state from one run to the next. Between runs, its owner may change the
// memory and the registers, but not the flags.
pub type Core {
  pub memory: List<u8>,
  registers: [u64; 16] = [0; 16],
  pub readonly flags: Flags = Flags {},
  workspace: Workspace? = none,
  // What the latest run has done, in order. It's only here for the claims on cycles.
  ran: ProofOnly<List<Operation>> = proof_only([]),
}

// The registers start at zero, and the flags start clear.
pub fn Core.new(take memory: List<u8> = []) -> Core {
  claim not result.flags.saturated

  Core { memory }
}

pub inline fn Core.get(self, register: Register) -> u64 { @registers[Int(register)] }

// Use this to pass arguments to a program.
pub inline fn Core.set(edit self, register: Register, word: u64) {
  @registers[Int(register)] = word
}

// Runs a program from its first instruction. Give max_cycles for one that might never end. It then
// stops before the first instruction that would take this run past that many cycles.
pub simd fn Core.run(edit self, program: Program, max_cycles: Size? = none) -> Report fails Fault {
  claim if old @flags.saturated and not can_clear_saturation(program) { @flags.saturated }
  claim if @flags.saturated { old @flags.saturated or a_lane_was_clamped() }
  claim if a_lane_was_clamped() and not can_clear_saturation(program) { @flags.saturated }
  claim if succeeds and max_cycles is some(most) { result.cycles <= most }
  claim if fails fault and max_cycles is some(most) { fault.report.cycles <= most }
  claim if succeeds { @is_reported_by(result) }
  claim if succeeds {
    program.instructions.is_empty() or has_gone_past(program.instructions.size)
  }

  claim if fails fault {
    @is_stopped_by(fault, program, max_cycles else Int.max_value())
  }

  // Planning again is paid for by the run's own instructions, so a cycle limit bounds both.
  claim Replanner.new.calls.size == 1 and Program.planned never called
  claim every Replanner.plan(replanner, _) returned _ {
    replanner.work_spent <= @ran.size and @ran.size <= (max_cycles else Int.max_value())
  }

  claim terminates

  limit: Int = max_cycles else Int.max_value()
  @ran = proof_only([])
  var position: Size = 0, cycles_left = limit, instructions = 0
  var following: Size = 0  // Where the run would be if its latest instruction hadn't jumped.
  var replanner = Replanner.new(), pauses = Pauses.new()
  while position < program.instructions.size {
    invariant total_cycles(@ran) == limit - cycles_left and @ran.size == instructions
    invariant replanner.is_paid_for_by(instructions)
    decreases cycles_left

    instruction = program.instructions[position]
    if instruction.may_start_plan {
      // A jump back has just ended a pass. Testing for that after every instruction is slower.
      if position < following {
        replanner.note_single_pass(program, following - 1, @registers, instructions)
      }

      if @try_plan(program, position, cycles_left, edit replanner, edit pauses) is some(done) {
        cycles_left -= done.cycles
        instructions += done.instructions
        (position, following) = (done.next, done.next)
        continue
      }
    }

    following = position + 1
    position = {
      if instruction.cycles > cycles_left { fail FaultReason.out_of_cycles }
      @step(instruction, following)
    } catch reason {
      report = Report { cycles: limit - cycles_left, instructions, flags: @flags }
      fail Fault { reason, position, report }
    }

    cycles_left -= instruction.cycles
    instructions += 1
  }

  Report { cycles: limit - cycles_left, instructions, flags: @flags }
}

// The cost of the passes that were run in batches, and the position that they led to.
data Progress { cycles: Int, instructions: Int, next: Size }

// Runs a stretch of the loop that starts at the position, if it has a plan that's of use just now.
inline fn Core.try_plan(
  edit self,
  program: Program,
  position: Size,
  cycles_left: Int,
  edit replanner: Replanner,
  edit pauses: Pauses,
) -> Progress? {
  proved require position < program.instructions.size and cycles_left >= 0
  proved require replanner.is_paid_for_by(Int.max_value() - cycles_left)

  plan = try replanner.plan_at(program, position, @registers)
  if pauses.hold_back(plan, cycles_left) { return none }

  match @run_stretch(plan, cycles_left) {
    :ran(passes, next) => {
      (cycles, instructions) = (passes * plan.cost.cycles, passes * plan.cost.instructions)
      replanner.note_stretch(instructions)
      Progress { cycles, instructions, next }
    }
    :wait(passes) => {
      pauses.begin(plan, passes, cycles_left)
      none
    }
  }
}

// Either some passes were run, and led to a position, or it's no use trying for some passes.
type Attempt = ran(Passes, Size) | wait(Passes)

simd fn Core.run_stretch(edit self, plan: Plan, cycles_left: Int) -> Attempt {
  require cycles_left >= 0
  claim @flags.saturated == (old @flags.saturated or a_batch_clamped())
  claim if result is :ran(passes, _) {
    plan.spares_the_rest(old @registers, passes, old @memory, @memory)
      and @ran == old @ran + repeated(plan.route.operations(), passes)
  } else {
    @memory == old @memory
      and @registers == old @registers
      and @flags == old @flags
      and @ran == old @ran
  }

  claim if result is :ran(passes, _) { passes > 0 and passes * plan.cost.cycles <= cycles_left }

  // Every pass keeps to the route, and only the last may leave by the exit.
  claim if result is :ran(passes, next) {
    plan.tests.all(test => test.is_passed(old @registers, passes))
      and plan.last_test.is_passed(old @registers, max(passes - 1, 0))
      and next
        == if plan.last_test.is_passed(old @registers, passes) { plan.start } else { plan.exit }
  }

  forecast = stretch.forecast(plan, @registers) else return :wait(pause.usual_length)
  if forecast.whole < plan.shortest_stretch { return :wait(pause.length_for(plan, forecast.whole)) }

  can_pay = forecast.whole * plan.cost.cycles <= cycles_left
  affordable = if can_pay { forecast.whole } else { cycles_left / plan.cost.cycles }
  if @workspace is none { @workspace = Workspace.new() }
  edit workspace = @workspace else never
  allowed = workspace.prepare(plan, @registers, @memory.size, affordable)
  if allowed == 0 { return :wait(pause.length_for(plan, forecast.whole)) }

  outcome = workspace.run(plan, edit @registers, edit @memory, allowed)
  count = outcome.passes
  @ran = proof_only(@ran + repeated(plan.route.operations(), count))
  (left, right) = (forecast.left.at(count - 1), forecast.right.at(count - 1))
  @flags = Flags {
    saturated: @flags.saturated or outcome.was_clamped,
    equal: left == right,
    less: left < right,
  }

  :ran(count, if count > forecast.repeating { plan.exit } else { plan.start })
}

// Executes an instruction, and notes that it ran.
inline fn Core.step(edit self, instruction: Instruction, next: Size) -> Size fails FaultReason {
  claim @ran == if succeeds { old @ran + [instruction.operation] } else { old @ran }

  position = @execute(instruction, next)
  @ran = proof_only(@ran + [instruction.operation])
  position
}

// Returns the position to go on from, which is next unless a jump is taken.
internal inline fn Core.execute(edit self, instruction: Instruction, next: Size) -> Size
    fails FaultReason {
  claim if fails { identical(self, old self) }
  claim fails == (old self).reaches_outside(instruction)
  claim if fails reason { reason == :bad_address((old self).address_of(instruction)) }
  claim @flags.saturated
    == (instruction.operation is not :clear_saturation
      and (old @flags.saturated or (old self).would_clamp(instruction)))
  claim an_instruction_clamped() == (old self).would_clamp(instruction)
  claim if succeeds { @has_registers_after(old self, instruction) }
  claim if succeeds { @has_memory_after(old self, instruction) }
  claim if succeeds { @has_comparison_after(old self, instruction) }
  claim if succeeds {
    result == (old @flags).position_after(instruction.operation, next)
  }

  (a, b) = (@get(instruction.a), @get(instruction.b))
  word = match instruction.operation {
    :set(constant) => constant
    :clear_saturation => {
      @flags.saturated = false
      return next
    }
    :add(format) => arithmetic.add(format, a, b)
    :add_saturating(format) => @flags.record(arithmetic.add_saturating(format, a, b))
    :subtract(format) => arithmetic.subtract(format, a, b)
    :subtract_saturating(format) => @flags.record(arithmetic.subtract_saturating(format, a, b))
    :average(format) => arithmetic.average(format, a, b)
    :minimum(format) => compare.minimum(format, a, b)
    :maximum(format) => compare.maximum(format, a, b)
    :compare_equal(format) => compare.equal(format, a, b)
    :compare_less(format) => compare.less(format, a, b)
    :shift_left(format, count) => shift.left(format, a, count)
    :shift_left_saturating(format, count) => @flags.record(shift.left_saturating(format, a, count))
    :shift_right(format, count) => shift.right(format, a, count)
    :shift_right_rounding(format, count) => shift.right_rounding(format, a, count)
    :multiply(format) => multiply.wrapping(format, a, b)
    :multiply_saturating(format) => @flags.record(multiply.saturating(format, a, b))
    :multiply_scaled(format, count) => scale.wrapping(format, a, b, count)
    :multiply_scaled_saturating(format, count) =>
      @flags.record(scale.saturating(format, a, b, count))
    :multiply_widening(format, half) => multiply.widening(format, half, a, b)
    :dot_product(format, total) => dot.wrapping(format, @get(total), a, b)
    :dot_product_saturating(format, total) =>
      @flags.record(dot.saturating(format, @get(total), a, b))
    :sum_lanes(format) => u64.wrap(sums.of_lanes(format, a))
    :sum_differences(format, total) => @get(total) +% u64.wrap(sums.of_differences(format, a, b))
    :widen(format, half) => resize.widen(format, half, a)
    :narrow(narrowing) => resize.narrow(narrowing, a, b)
    :narrow_saturating(narrowing) => @flags.record(resize.narrow_saturating(narrowing, a, b))
    :narrow_rounding(narrowing, count) => resize.narrow_rounding(narrowing, a, b, count)
    :narrow_rounding_saturating(narrowing, count) =>
      @flags.record(resize.narrow_rounding_saturating(narrowing, a, b, count))
    :interleave(format, half) => rearrange.interleave(format, half, a, b)
    :shuffle(format) => rearrange.shuffle(format, a, b)
    :broadcast(format) => rearrange.broadcast(format, a)
    :and_bits => a & b
    :or_bits => a | b
    :xor_bits => a ^ b
    :select_bits(mask) => masks.select(@get(mask), a, b)
    :add_constant(amount) => a +% u64.wrap(amount)
    :add_words => a +% b
    :subtract_words => a -% b
    :multiply_words => a *% b
    :shift_word_left(count) => a <<% count
    :shift_word_right(count) => a >> count
    :shift_word_right_signed(count) => u64.wrap(Int.wrap(a) >> count)
    :load(access, offset) => {
      address = a +% u64.wrap(offset)
      memory.load(@memory, access, address) else fail :bad_address(address)
    }
    :store(access, offset) => {
      address = a +% u64.wrap(offset)
      if not memory.store(edit @memory, access, address, b) { fail :bad_address(address) }
      return next
    }
    :load_pair(second, offset) => {
      address = a +% u64.wrap(offset)
      words = memory.load_pair(@memory, address) else fail :bad_address(address)
      @set(instruction.target, words.0)
      @set(second, words.1)
      return next
    }
    :store_pair(second, offset) => {
      address = a +% u64.wrap(offset)
      if not memory.store_pair(edit @memory, address, b, @get(second)) {
        fail :bad_address(address)
      }

      return next
    }
    :compare_words => {
      (@flags.equal, @flags.less) = (a == b, Int.wrap(a) < Int.wrap(b))
      return next
    }
    :jump(condition, destination) => return if @flags.meet(condition) { destination } else { next }
  }

  @set(instruction.target, word)
  next
}

internal inline fn Flags.meet(self, condition: Condition) -> Bool {
  match condition {
    :always => true
    :equal => @equal
    :not_equal => not @equal
    :less => @less
    :at_most => @less or @equal
    :greater => not @less and not @equal
    :at_least => not @less
    :saturated => @saturated
    :not_saturated => not @saturated
  }
}

// Sets the saturation flag if a lane was clamped, and returns the word.
inline fn Flags.record(edit self, outcome: Saturated) -> u64 {
  @saturated |= outcome.was_clamped
  outcome.word
}

// Whether the report has the exact cost of what ran, and the flags as they are now.
spec fn Core.is_reported_by(self, report: Report) -> Bool {
  report.cycles == total_cycles(@ran)
    and report.instructions == @ran.size
    and report.flags == @flags
}

// Whether the instruction at the fault's position really can't be run next, for the reason given.
spec fn Core.is_stopped_by(self, fault: Fault, program: Program, limit: Int) -> Bool {
  instruction = program.instructions.get(fault.position) else return false
  is_affordable = fault.report.cycles + cycles_of(instruction.operation) <= limit
  @is_reported_by(fault.report) and fault.report.cycles <= limit and match fault.reason {
    :out_of_cycles => not is_affordable
    :bad_address(address) =>
      is_affordable and @reaches_outside(instruction) and address == @address_of(instruction)
  }
}

spec fn repeated(operations: [Operation], count: Int) -> [Operation] {
  claim result.size == max(count, 0) * operations.size
  claim total_cycles(result) == max(count, 0) * total_cycles(operations)

  if count <= 0 { [] } else { repeated(operations, count - 1) + operations }
}

// These ask about the calls that have been made so far.

spec fn has_gone_past(end: Size) -> Bool {
  (any Core.step returned next { next >= end })
    or any Core.run_stretch returned :ran(_, next) { next >= end }
}

spec fn a_lane_was_clamped() -> Bool { an_instruction_clamped() or a_batch_clamped() }

spec fn an_instruction_clamped() -> Bool {
  any Flags.record(_, outcome) returned _ { outcome.was_clamped }
}

spec fn a_batch_clamped() -> Bool {
  any Workspace.run returned outcome { outcome.was_clamped }
}

spec fn can_clear_saturation(program: Program) -> Bool {
  any instruction in program.instructions { instruction.operation is :clear_saturation }
}

// The terms below say what one instruction does. In each, `was` is the core just before it.

// The word in the operation's third register, or 0 if it has none.
spec fn Core.c_word(self, operation: Operation) -> u64 {
  if c_of(operation) is some(register) { @get(register) } else { 0 }
}

spec fn Core.would_clamp(self, instruction: Instruction) -> Bool {
  operation = instruction.operation
  has_to_clamp(operation, @get(instruction.a), @get(instruction.b), @c_word(operation))
}

// The address of a load or a store.
internal spec fn Core.address_of(self, instruction: Instruction) -> u64 {
  match instruction.operation {
    :load(_, offset) | :store(_, offset) | :load_pair(_, offset) | :store_pair(_, offset) =>
      u64.wrap(@get(instruction.a) + offset)
    else => 0
  }
}

internal spec fn Core.reaches_outside(self, instruction: Instruction) -> Bool {
  match instruction.operation {
    :load(access, _) | :store(access, _) => @address_of(instruction) + access.size > @memory.size
    :load_pair(_, _) | :store_pair(_, _) => @address_of(instruction) + 16 > @memory.size
    else => false
  }
}

// Only a computation or a load changes a register, and only its target. A pair load has two.
spec fn Core.has_registers_after(self, was: Core, instruction: Instruction) -> Bool {
  (operation, word) = (instruction.operation, @get(instruction.target))
  if operation is :load_pair(second, _) {
    return @has_loaded_pair(was, instruction.target, second, was.address_of(instruction))
  }

  is_right = if operation is :load(access, _) {
    memory.is_loaded(word, was.memory, access, was.address_of(instruction))
  } else if is_computation(operation) {
    word
      == result_of(operation, was.get(instruction.a), was.get(instruction.b), was.c_word(operation))
  } else {
    word == was.get(instruction.target)
  }

  is_right and every i in 0..16 {
    i == Int(instruction.target) or @registers[i] == was.registers[i]
  }
}

// A register that's named twice has the second word.
spec fn Core.has_loaded_pair(self, was: Core, first: Register, second: Register, at: Int) -> Bool {
  (first == second or memory.is_loaded(@get(first), was.memory, :bytes8, at))
    and memory.is_loaded(@get(second), was.memory, :bytes8, at + 8)
    and every i in 0..16 {
      i == Int(first) or i == Int(second) or @registers[i] == was.registers[i]
    }
}

spec fn Core.has_memory_after(self, was: Core, instruction: Instruction) -> Bool {
  if instruction.operation is :store(access, _) {
    memory.is_stored(
      was.get(instruction.b),
      was.memory,
      @memory,
      access,
      was.address_of(instruction),
    )
  } else if instruction.operation is :store_pair(second, _) {
    memory.is_pair_stored(
      was.get(instruction.b),
      was.get(second),
      was.memory,
      @memory,
      was.address_of(instruction),
    )
  } else {
    @memory == was.memory
  }
}

spec fn Core.has_comparison_after(self, was: Core, instruction: Instruction) -> Bool {
  (a, b) = (Int.wrap(was.get(instruction.a)), Int.wrap(was.get(instruction.b)))
  if instruction.operation is :compare_words {
    @flags.equal == (a == b) and @flags.less == (a < b)
  } else {
    @flags.equal == was.flags.equal and @flags.less == was.flags.less
  }
}

spec fn Flags.position_after(self, operation: Operation, next: Int) -> Int {
  if operation is :jump(condition, destination) and @meet(condition) { destination } else { next }
}
