// Loops for the tests. Most of the generated ones can be run in batches, and the rest just miss.
import random { Rng }
import ./builder { Builder }
import ./format { Format }
import ./instruction { Condition, Instruction, Operation, Register }
import ./memory { Access }
import ./rearrange { Half }
import ./resize { Narrowing }
import ./samples

// Writes a loop that takes r0 up to r1, 8 at a time.
pub fn counted_loop(edit code: Builder, write_body: fn(edit Builder)) {
  code.label("top")
  write_body(edit code)
  code.add_constant(:r0, :r0, 8)
  code.compare_words(:r0, :r1)
  code.jump_if(:less, "top")
}

// The same, but each pass starts by loading the word at r0 into r2.
pub fn for_each_word(edit code: Builder, write_body: fn(edit Builder)) {
  counted_loop(edit code, (edit body) => {
    body.load(:r2, :r0)
    write_body(edit body)
  })
}

pub data Sample { code: List<Instruction> = [], registers: [u64; 16] = [0; 16], memory: List<u8> }

const pointers = [Register.r0, Register.r1, Register.r2]
const counter = Register.r3
const bound = Register.r4
const pitch = Register.r5
const constants = [Register.r6, Register.r7]
const totals = [Register.r8, Register.r9]
const inner_counter = Register.r10
const address = Register.r11
const scratch = [Register.r12, Register.r13, Register.r14, Register.r15]

// Every operation that computes a word.
pub fn operations(edit rng: Rng) -> List<Operation> {
  count = rng.below(pick(edit rng, [8, 33, 64]))
  c = pick(edit rng, [scratch[0], constants[0]])
  var all: List<Operation> = [
    :set(rng.next()),
    :and_bits,
    :or_bits,
    :xor_bits,
    :select_bits(c),
    :add_constant(Int.wrap(rng.next())),
    :add_words,
    :subtract_words,
    :multiply_words,
    :shift_word_left(count),
    :shift_word_right(count),
    :shift_word_right_signed(count),
  ]

  for narrowing in Narrowing.all {
    all.extend([:narrow(narrowing), :narrow_saturating(narrowing)])
    all.extend([:narrow_rounding(narrowing, count), :narrow_rounding_saturating(narrowing, count)])
  }

  for format in Format.all {
    all.extend([
      :add(format),
      :add_saturating(format),
      :subtract(format),
      :subtract_saturating(format),
      :average(format),
      :minimum(format),
      :maximum(format),
      :compare_equal(format),
      :compare_less(format),
      :shift_left(format, count),
      :shift_left_saturating(format, count),
      :shift_right(format, count),
      :shift_right_rounding(format, count),
      :multiply(format),
      :multiply_saturating(format),
      :multiply_scaled(format, count),
      :multiply_scaled_saturating(format, count),
      :dot_product(format, c),
      :dot_product_saturating(format, c),
      :sum_lanes(format),
      :sum_differences(format, c),
      :shuffle(format),
      :broadcast(format),
    ])
    for half in Half.all {
      all.extend([
        :multiply_widening(format, half),
        :widen(format, half),
        :interleave(format, half),
      ])
    }
  }

  all
}

// The operations that add to the total that's in a third register.
pub fn sums_into(total: Register, format: Format) -> List<Operation> {
  [
    :dot_product(format, total),
    :dot_product_saturating(format, total),
    :sum_differences(format, total),
  ]
}

// A loop that stores each result of the operation, so that nothing can hide a wrong one. Its b is
// the fixed word, if there is one.
pub fn around(operation: Operation, fixed: u64?, edit rng: Rng) -> Sample {
  var sample = Sample { memory: [] }
  for _ in 0..25 { sample.memory.put_le64(any_word(edit rng)) }
  sample.registers[Int(bound)] = 8 * 24
  sample.registers[Int(constants[1])] = fixed else 0
  sample.emit(:load(:bytes8, 0), scratch[0], counter)
  sample.emit(:load(:bytes8, 8), scratch[1], counter)
  sample.emit(
    operation,
    scratch[2],
    scratch[0],
    if fixed is none { scratch[1] } else { constants[1] },
  )
  sample.emit(:store(:bytes8, 0), a: counter, b: scratch[2])
  sample.emit(:add_constant(8), counter, counter)
  sample.emit(:compare_words, a: counter, b: bound)
  sample.emit(:jump(:less, 0))
  sample
}

// Where an operand's words come from. The planner treats each of these in its own way.
pub type Source = loaded | other_loaded | constant | other_constant | counter

// Like around, but each operand has its own source, and two may be the same register.
pub fn with_sources(operation: Operation, a: Source, b: Source, edit rng: Rng) -> Sample {
  var sample = around(operation, any_word(edit rng), edit rng)
  sample.registers[Int(constants[0])] = any_word(edit rng)
  (sample.code[2].a, sample.code[2].b) = (register_for(a), register_for(b))
  sample
}

// Like with_sources, but the result goes back to the operation's third register.
pub fn totaling(operation: Operation, a: Source, b: Source, edit rng: Rng) -> Sample {
  total = instruction.c_of(operation) else panic("it has a total")
  var sample = with_sources(operation, a, b, edit rng)
  sample.registers[Int(total)] = any_word(edit rng)
  sample.code[2].target = total
  sample
}

pub fn register_for(source: Source) -> Register {
  match source {
    :loaded => scratch[0]
    :other_loaded => scratch[1]
    :constant => constants[1]
    :other_constant => constants[0]
    :counter => counter
  }
}

pub fn any_loop(edit rng: Rng) -> Sample {
  loop_of(1 + rng.below(pick(edit rng, [20, 70, 70, 600])), edit rng)
}

// Its counter is set up for that many passes, though it may stop sooner, or never.
pub fn loop_of(passes: Size, edit rng: Rng) -> Sample {
  var sample = Sample { memory: rng.bytes(passes * pick(edit rng, [10, 64, 64, 64]) + 100) }
  if rng.chance(0.3) {
    // With small numbers, a saturating loop may go a long way before it clamps.
    for edit byte in sample.memory { byte = byte / 200 }
  }

  for register in Register.all { sample.registers[Int(register)] = any_word(edit rng) }
  start = rng.below(sample.memory.size / 2)
  for pointer in pointers {
    distance = pick(edit rng, [0, rng.below(200), 16 * passes, rng.below(sample.memory.size / 2)])
    sample.registers[Int(pointer)] = u64(start + distance)
  }

  step = pick(edit rng, [1, -1, 8, -3, 1 << 40])
  first = pick(edit rng, [0, 0, 0, -50, 1000, Int.max_value() - 40, (1 << 60) - 40])
  sample.registers[Int(counter)] = u64.wrap(first)
  sample.registers[Int(bound)] = u64.wrap(first +% step * passes)
  sample.registers[Int(pitch)] = pick(edit rng, [u64(8), 8, 16, 0])
  sample.write_loop(step, edit rng)
  sample
}

// The same loop, with two loads or stores for each pair. It's none if a pair load's first register
// is its base, as the second load would then have another address.
pub fn Sample.without_pairs(self) -> Sample? {
  var singles = Sample { code: [], registers: @registers, memory: @memory }
  for Instruction { operation, target, a, b, .. } in @code {
    match operation {
      :load_pair(second, offset) => {
        if target == a { return none }
        singles.emit(:load(:bytes8, offset), target, a)
        singles.emit(:load(:bytes8, offset + 8), second, a)
      }
      :store_pair(second, offset) => {
        singles.emit(:store(:bytes8, offset), a: a, b: b)
        singles.emit(:store(:bytes8, offset + 8), a: a, b: second)
      }
      :jump(condition, to) => {
        pairs = @code[..to].count(it => instruction.is_pair(it.operation))
        singles.emit(:jump(condition, to + pairs))
      }
      else => singles.emit(operation, target, a, b)
    }
  }

  singles
}

pub fn any_word(edit rng: Rng) -> u64 {
  format = pick(edit rng, Format.all)
  word = samples.edgy_word(format, edit rng)
  pick(edit rng, [word, word, rearrange.broadcast(format, word), 0])
}

fn pick<T: Copy>(edit rng: Rng, choices: [T]) -> T { choices[rng.below(choices.size)] }

fn Sample.emit(
  edit self,
  operation: Operation,
  target: Register = :r0,
  a: Register = :r0,
  b: Register = :r0,
) {
  @code.push(Instruction { operation, target, a, b, cycles: instruction.cycles_of(operation) })
}

fn Sample.write_loop(edit self, step: Int, edit rng: Rng) {
  (low, high) = if step > 0 { (counter, bound) } else { (bound, counter) }
  (a, b, again, done) = pick(edit rng, [
    (low, high, Condition.less, Condition.at_least),
    (low, high, Condition.at_most, Condition.greater),
    (high, low, Condition.greater, Condition.at_most),
    (high, low, Condition.at_least, Condition.less),
    (low, high, Condition.not_equal, Condition.equal),
  ])

  // The loop may test at its top, at its bottom, or at both.
  tests_first = rng.chance(0.4)
  if tests_first {
    @emit(:compare_words, a: a, b: b)
    @emit(:jump(done, 0))
  }

  @write_body(edit rng)
  @emit(:add_constant(step), counter, counter)
  if tests_first and rng.chance(0.7) {
    @emit(:jump(:always, 0))
  } else {
    @emit(:compare_words, a: a, b: if rng.chance(0.1) { pick(edit rng, Register.all) } else { b })
    @emit(:jump(if rng.chance(0.1) { pick(edit rng, Condition.all) } else { again }, 0))
  }

  @emit(:add_constant(1), counter, counter)
  if tests_first { @code[1].operation = :jump(done, @code.size) }
}

fn Sample.write_body(edit self, edit rng: Rng) {
  stride = pick(edit rng, [8, 8, 8, 16, 16, 32, 4, 4, 2, 1, -8, 6, 24])
  var ready: List<Register> = [constants[0], constants[1], counter, scratch[0], scratch[0]]
  @emit(:load(:bytes8, 0), scratch[0], pointers[0])
  has_inner_loop = rng.chance(0.2)
  if has_inner_loop {
    @emit(:add_constant(-1 - rng.below(9)), inner_counter, pitch)
  }

  top = @code.size
  for _ in 0..1 + rng.below(7) { @write_part(stride, edit ready, edit rng) }
  if has_inner_loop {
    @emit(:add_constant(1), inner_counter, inner_counter)
    @emit(:compare_words, a: inner_counter, b: pitch)
    @emit(:jump(:less, top))
  }

  for pointer in pointers {
    match rng.below(8) {
      0 => @emit(:add_words, pointer, pointer, pitch)
      1 => @emit(:add_constant(pick(edit rng, [0, 0, 4, 16, -8])), pointer, pointer)
      else => @emit(:add_constant(stride), pointer, pointer)
    }
  }
}

// The registers that are ready hold nothing from an earlier pass.
fn Sample.write_part(edit self, stride: Int, edit ready: List<Register>, edit rng: Rng) {
  target = pick(edit rng, if rng.chance(0.03) { Register.all[..] } else { scratch[..] })
  a = pick(edit rng, if rng.chance(0.05) { Register.all[..] } else { ready[..] })
  (b, pointer) = (pick(edit rng, ready), pick(edit rng, pointers))
  fitting = Access.all.first_where(access => access.size == stride) else :bytes8
  access = if rng.chance(0.7) { fitting } else { pick(edit rng, Access.all) }
  offset = pick(edit rng, [0, 0, 0, 4, 8, -8, rng.below(40) - 10])
  match rng.below(16) {
    0..=1 => @emit(:load(access, offset), target, pointer)
    2 => {
      @emit(:shift_word_left(rng.below(3)), address, pick(edit rng, [pitch, pitch, counter]))
      @emit(:add_words, address, address, pointer)
      @emit(:load(access, offset), target, address)
    }
    3..=5 => {
      @emit(:store(access, offset), a: pointer, b: a)
      if rng.chance(if stride == 16 { 0.8 } else { 0.1 }) {
        @emit(:store(access, offset + 8), a: pointer, b: b)
      }

      return
    }
    6..=7 => return @write_total(a, b, edit rng)
    8 => return @write_branch(a, edit rng)
    9 => {
      second = pick(edit rng, if rng.chance(0.05) { Register.all[..] } else { scratch[..] })
      @emit(:load_pair(second, offset), target, pointer)
      ready.push(second)
    }

    // With a shorter stride, each pair overlaps the next, and the loop can't be run in batches.
    10 if stride >= 16 or rng.chance(0.1) => return @emit(:store_pair(b, offset), a: pointer, b: a)
    else => @emit(pick(edit rng, operations(edit rng)), target, a, b)
  }

  ready.extend([target, target])
}

// Some of these give another answer if their terms are taken in another order.
fn Sample.write_total(edit self, a: Register, b: Register, edit rng: Rng) {
  (total, format) = (pick(edit rng, totals), pick(edit rng, Format.all))
  if rng.chance(0.3) {
    // Now and then, the total is also one of the words that its term is made from.
    other = if rng.chance(0.1) { total } else { b }
    @emit(pick(edit rng, sums_into(total, format)), total, a, other)
    if rng.chance(0.5) { return }
  }

  operation = pick(edit rng, [
    Operation.add(format),
    :add_saturating(format),
    :subtract(format),
    :subtract_saturating(format),
    :minimum(format),
    :maximum(format),
    :average(format),
    :and_bits,
    :or_bits,
    :xor_bits,
    :add_words,
    :subtract_words,
  ])

  if rng.chance(0.7) {
    @emit(operation, total, total, a)
  } else {
    @emit(operation, total, a, total)
  }

  if rng.chance(0.3) { @emit(operation, total, total, b) }
}

fn Sample.write_branch(edit self, a: Register, edit rng: Rng) {
  @emit(:compare_words, a: pick(edit rng, [counter, pitch, pointers[0], a]), b: pick(edit rng, [
    pitch,
    pointers[1],
  ]))
  @emit(:jump(pick(edit rng, Condition.all), @code.size + 2))
  @emit(if rng.chance(0.1) { :clear_saturation } else { :add_constant(1) }, scratch[0], scratch[0])
}
