test "a formula has the value that its instructions would give" (
  registers: [u64; 16],
  amount: Int,
) {
  (r1, r2) = (Formula.of_register(:r1), Formula.of_register(:r2))
  (x, y, constant) = (registers[1], registers[2], u64.wrap(amount))
  cases = [
    (Formula.of_operation(:add_constant(amount), r1, r2), x +% constant),
    (Formula.of_operation(:add_words, r1, r2), x +% y),
    (Formula.of_operation(:subtract_words, r1, r2), x -% y),
    (
      Formula.of_operation(:multiply_words, r1.plus(r2), Formula.of_word(constant)),
      (x +% y) *% constant,
    ),
    (Formula.of_operation(:shift_word_left(61), r1.minus(r2), r2), (x -% y) <<% 61),
    (Formula.of_operation(:or_bits, r2, r2), y),
  ]

  for (formula, word) in cases { expect formula?.value(registers) == word }
  expect Formula.of_operation(:multiply_words, r1, r2) is none
  expect Formula.of_operation(:or_bits, r1, r2) is none
}

test "equal sums have equal formulas" {
  (r1, r2) = (Formula.of_register(:r1), Formula.of_register(:r2))
  expect r1.plus(r2) == r2.plus(r1)
  expect r1.plus(r2).minus(r1) == r2
}
