fn any_operand(edit rng: random.Rng) -> List<u64> {
  operand(Pattern.all[rng.below(Pattern.all.size)], rng.between(1, 4), rng.between(1, 40), edit rng)
}

test "a residue is the remainder of long division" (seed: u32) {
  var rng = random.new(seed), rest: i128 = 0
  number = any_operand(edit rng)
  for word in reverse number { rest = ((rest << 64) + i128(word)) % prime }
  expect residue(number) == rest
}

test "the residue check passes a product, and catches any one wrong bit" (seed: u32) {
  var rng = random.new(seed)
  (left, right) = (any_operand(edit rng), any_operand(edit rng))
  var answer = List.filled(left.size + right.size, u64(0))
  words.multiply(edit answer, left, right)
  expect passes_residue_check(answer, left, right)

  at = rng.below(answer.size)
  answer[at] ^= u64(1) << rng.below(64)
  expect not passes_residue_check(answer, left, right)
}
