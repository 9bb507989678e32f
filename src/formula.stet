// Describes a word as a sum of multiples of registers, modulo 2^64. That's how programs make their
// addresses and counters.
import ./instruction { Operation, Register }

data Term { register: Register = :r0, weight: u64 = 0 }

// The terms are in the order of their registers, so equal sums have equal formulas. Few have more
// than one, so the first is kept apart. Its weight is 0 if there are none.
internal type Formula { constant: u64, first: Term = Term {}, others: List<Term> = [] }

internal fn Formula.of_word(word: u64) -> Formula { Formula { constant: word } }

internal fn Formula.of_register(register: Register) -> Formula {
  Formula { constant: 0, first: Term { register, weight: 1 } }
}

// Returns none if the operation's result isn't such a sum.
internal fn Formula.of_operation(operation: Operation, a: Formula, b: Formula) -> Formula? {
  zero = Formula.of_word(0)
  match operation {
    :set(word) => Formula.of_word(word)
    :and_bits | :or_bits if a == b => a
    :xor_bits if a == b => zero
    :add_constant(amount) => a.plus(Formula.of_word(u64.wrap(amount)))
    :add_words => a.plus(b)
    :subtract_words => a.minus(b)
    :multiply_words if a.as_word() is some(factor) => zero.plus(b, times: factor)
    :multiply_words if b.as_word() is some(factor) => zero.plus(a, times: factor)
    :shift_word_left(count) => zero.plus(a, times: u64(1) << count)
    else => none
  }
}

// Returns none if the sum depends on a register.
internal fn Formula.as_word(self) -> u64? {
  if @first.weight == 0 { @constant } else { none }
}

internal fn Formula.is_zero(self) -> Bool { @as_word() == 0 }

internal fn Formula.plus(take self, other: Formula, times: u64 = 1) -> Formula {
  constant = @constant +% other.constant *% times
  if other.as_word() is not none { return Formula { ..self, constant } }

  var weights = [u64(0); 16], sum = Formula { constant }
  for term in @terms() { weights[Int(term.register)] = term.weight }
  for term in other.terms() {
    edit weight = weights[Int(term.register)]
    weight = weight +% term.weight *% times
  }

  for register in Register.all {
    term = Term { register, weight: weights[Int(register)] }
    if term.weight == 0 { continue }
    if sum.first.weight == 0 { sum.first = term } else { sum.others.push(term) }
  }

  sum
}

internal fn Formula.minus(self, other: Formula) -> Formula { @plus(other, times: u64.wrap(-1)) }

internal inline fn Formula.value(self, registers: [u64; 16]) -> u64 {
  sum = @constant +% @first.value(registers)
  if @others.is_empty() { sum } else { sum +% sum_of(@others, registers) }
}

fn sum_of(terms: [Term], registers: [u64; 16]) -> u64 {
  var sum: u64 = 0
  for term in terms { sum = sum +% term.value(registers) }
  sum
}

inline fn Term.value(self, registers: [u64; 16]) -> u64 { registers[Int(@register)] *% @weight }

// Returns how much the sum changes when each register changes by its stride, or none if it uses a
// register that has no stride.
internal fn Formula.stride(self, strides: [Formula?; 16]) -> Formula? {
  var sum = Formula.of_word(0)
  for term in @terms() {
    sum = sum.plus(try strides[Int(term.register)], times: term.weight)
  }

  sum
}

fn Formula.terms(self) -> List<Term> {
  if @first.weight == 0 { [] } else { [@first] + @others }
}
