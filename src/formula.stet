// Describes a word as a sum of multiples of registers, modulo 2^64. That's how programs make their
// addresses and counters.
import ./instruction { Operation, Register }

data Term { register: Register, weight: u64 }

// The terms are in the order of their registers, and none has a weight of 0. So equal sums have
// equal formulas.
internal type Formula { constant: u64, terms: List<Term> = [] }

internal fn Formula.of_word(word: u64) -> Formula { Formula { constant: word } }

internal fn Formula.of_register(register: Register) -> Formula {
  Formula { constant: 0, terms: [Term { register, weight: 1 }] }
}

// Returns none if the operation's result isn't such a sum.
internal fn Formula.of_operation(operation: Operation, a: Formula, b: Formula) -> Formula? {
  zero = Formula.of_word(0)
  match operation {
    :set(word) => Formula.of_word(word)
    :and_bits | :or_bits if a == b => a
    :xor_bits if a == b => zero
    :add_constant(amount) => a.plus(Formula.of_word(u64.wrap(amount)))
    :add_words => a.plus(b)
    :subtract_words => a.minus(b)
    :multiply_words if a.terms.is_empty() => zero.plus(b, times: a.constant)
    :multiply_words if b.terms.is_empty() => zero.plus(a, times: b.constant)
    :shift_word_left(count) => zero.plus(a, times: u64(1) << count)
    else => none
  }
}

internal fn Formula.is_zero(self) -> Bool { @constant == 0 and @terms.is_empty() }

internal fn Formula.plus(take self, other: Formula, times: u64 = 1) -> Formula {
  constant = @constant +% other.constant *% times
  if other.terms.is_empty() { return Formula { constant, terms: @terms } }

  var terms = List<Term>()
  for register in Register.all {
    weight = @weight_of(register) +% other.weight_of(register) *% times
    if weight != 0 { terms.push(Term { register, weight }) }
  }

  Formula { constant, terms }
}

internal fn Formula.minus(self, other: Formula) -> Formula { @plus(other, times: u64.wrap(-1)) }

internal inline fn Formula.value(self, registers: [u64; 16]) -> u64 {
  var sum = @constant
  for term in @terms { sum = sum +% registers[Int(term.register)] *% term.weight }
  sum
}

// Returns how much the sum changes when each register changes by its stride, or none if it uses a
// register that has no stride.
internal fn Formula.stride(self, strides: [Formula?; 16]) -> Formula? {
  var sum = Formula.of_word(0)
  for term in @terms {
    sum = sum.plus(try strides[Int(term.register)], times: term.weight)
  }

  sum
}

fn Formula.weight_of(self, register: Register) -> u64 {
  @terms.first_where(term => term.register == register)?.weight else 0
}
