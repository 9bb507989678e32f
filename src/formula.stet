// Describes a word as a sum of multiples of registers, modulo 2^64. That's how programs make their
// addresses and counters.
import ./instruction { Operation, Register }
import ./meaning { result_of }

data Term { register: Register = :r0, weight: u64 = 0 }

// The terms are in the order of their registers, so equal sums have equal formulas. Few have more
// than one, so the first is kept apart. Its weight is 0 if there are none.
internal type Formula { constant: u64, first: Term = Term {}, others: List<Term> = [] }
  claim @first.weight != 0 or @others.is_empty()

internal fn Formula.of_word(word: u64) -> Formula { Formula { constant: word } }

internal fn Formula.of_register(register: Register) -> Formula {
  Formula { constant: 0, first: Term { register, weight: 1 } }
}

// Returns none if the operation's result isn't such a sum.
internal fn Formula.of_operation(operation: Operation, a: Formula, b: Formula) -> Formula? {
  claim every registers: [u64; 16] {
    if result is some(sum) {
      sum.value(registers) == result_of(operation, a.value(registers), b.value(registers), 0)
    }
  }

  zero = Formula.of_word(0)
  match operation {
    :set(word) => Formula.of_word(word)
    :and_bits | :or_bits if a == b => a
    :xor_bits if a == b => zero
    :add_constant(amount) => a.plus(Formula.of_word(u64.wrap(amount)))
    :add_words => a.plus(b)
    :subtract_words => a.minus(b)
    :multiply_words if a.as_word() is some(factor) => zero.plus(b, times: factor)
    :multiply_words if b.as_word() is some(factor) => zero.plus(a, times: factor)
    :shift_word_left(count) => zero.plus(a, times: u64(1) << count)
    else => none
  }
}

// Returns none if the sum depends on a register.
internal fn Formula.as_word(self) -> u64? {
  if @first.weight == 0 { @constant } else { none }
}

internal fn Formula.is_zero(self) -> Bool { @as_word() == 0 }

internal fn Formula.plus(take self, other: Formula, times: u64 = 1) -> Formula {
  claim every registers: [u64; 16] {
    result.value(registers) == @value(registers) +% other.value(registers) *% times
  }

  constant = @constant +% other.constant *% times
  if other.as_word() is not none { return Formula { ..self, constant } }

  var weights = [u64(0); 16]
  add_terms(edit weights, @terms(), 1)
  add_terms(edit weights, other.terms(), times)
  prove every registers: [u64; 16] {
    constant +% weighted(weights, registers, 16)
      == @value(registers) +% other.value(registers) *% times
  } by {
    prove weighted([0; 16], registers, 16) == 0
    times_distributes(other.constant, total_of(other.terms(), registers), times)
  }

  Formula.of_weights(constant, weights)
}

inline fn add_terms(edit weights: [u64; 16], terms: [Term], times: u64) {
  claim every registers: [u64; 16] {
    weighted(weights, registers, 16)
      == weighted(old weights, registers, 16) +% total_of(terms, registers) *% times
  }

  for done, term in terms {
    invariant every registers: [u64; 16] {
      weighted(weights, registers, 16)
        == weighted(old weights, registers, 16) +% total_of(terms[..done], registers) *% times
    }

    spec before = weights
    edit weight = weights[Int(term.register)]
    weight = weight +% term.weight *% times
    prove every registers: [u64; 16] {
      weighted(weights, registers, 16)
        == weighted(before, registers, 16) +% term.value(registers) *% times
    } by {
      one_weight_changes(before, weights, term, times, registers, 16)
    }
  }
}

inline fn Formula.of_weights(constant: u64, weights: [u64; 16]) -> Formula {
  claim every registers: [u64; 16] {
    result.value(registers) == constant +% weighted(weights, registers, 16)
  }

  var sum = Formula { constant }
  for done, register in Register.all {
    invariant sum.constant == constant and (sum.first.weight != 0 or sum.others.is_empty())
    invariant every registers: [u64; 16] {
      sum.first.value(registers) +% total_of(sum.others, registers)
        == weighted(weights, registers, done)
    }

    term = Term { register, weight: weights[Int(register)] }
    if term.weight == 0 { continue }
    if sum.first.weight == 0 { sum.first = term } else { sum.others.push(term) }
  }

  sum
}

internal fn Formula.minus(self, other: Formula) -> Formula {
  claim every registers: [u64; 16] {
    result.value(registers) == @value(registers) -% other.value(registers)
  }

  @plus(other, times: u64.wrap(-1))
}

internal inline fn Formula.value(self, registers: [u64; 16]) -> u64 {
  sum = @constant +% @first.value(registers)
  if @others.is_empty() { sum } else { sum +% sum_of(@others, registers) }
}

fn sum_of(terms: [Term], registers: [u64; 16]) -> u64 {
  claim result == total_of(terms, registers)

  var sum: u64 = 0
  for term in terms { sum = sum +% term.value(registers) }
  sum
}

inline fn Term.value(self, registers: [u64; 16]) -> u64 { registers[Int(@register)] *% @weight }

// Returns how much the sum changes when each register changes by its stride, or none if it uses a
// register that has no stride.
internal fn Formula.stride(self, strides: [Formula?; 16]) -> Formula? {
  var sum = Formula.of_word(0)
  for term in @terms() {
    sum = sum.plus(try strides[Int(term.register)], times: term.weight)
  }

  sum
}

fn Formula.terms(self) -> List<Term> {
  claim every registers: [u64; 16] {
    @constant +% total_of(result, registers) == @value(registers)
  }

  if @first.weight == 0 { [] } else { [@first] + @others }
}

spec fn total_of(terms: [Term], registers: [u64; 16]) -> u64 {
  u64.wrap(terms.sum(term => Int(term.value(registers))))
}

// The sum of the first count registers, each times its weight.
spec fn weighted(weights: [u64; 16], registers: [u64; 16], count: Int) -> u64 {
  if not 1 <= count <= 16 { return 0 }
  weighted(weights, registers, count - 1) +% registers[count - 1] *% weights[count - 1]
}

proof fn one_weight_changes(
  was: [u64; 16],
  now: [u64; 16],
  term: Term,
  times: u64,
  registers: [u64; 16],
  count: Int,
) {
  require 0 <= count <= 16
  require every i in 0..16 {
    now[i] == if i == Int(term.register) { was[i] +% term.weight *% times } else { was[i] }
  }

  spec change = if Int(term.register) < count { term.value(registers) *% times } else { u64(0) }
  claim weighted(now, registers, count) == weighted(was, registers, count) +% change

  if count > 0 {
    one_weight_changes(was, now, term, times, registers, count - 1)
  }
}

proof fn times_distributes(a: u64, b: u64, times: u64) {
  claim (a +% b) *% times == a *% times +% b *% times
}
