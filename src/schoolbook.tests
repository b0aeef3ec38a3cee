import random

// Runs of zeros, of ones and of other words, in any proportions.
fn operand(edit rng: random.Rng) -> List<u64> {
  (size, longest) = (rng.below(2 * min_words), 1 << rng.below(7))
  var number = List<u64>()
  while number.size < size {
    kind = rng.below(3)
    number.grow_by(1 + rng.below(longest), if kind == 0 { 0 } else { u64.max_value() })
    if kind == 2 {
      for _ in 0..rng.below(1 << rng.below(6)) { number.push(rng.next() >> rng.below(64)) }
    }
  }

  number
}

test "each way agrees with multiplying a word at a time" (seed: u32) {
  var rng = random.new(seed)
  (left, right) = (operand(edit rng), operand(edit rng))
  var plain = List.filled(left.size + right.size, u64(7)), quick = copy plain, by_runs = copy plain
  words.multiply(edit plain, left, right)
  multiply(edit quick, left, right)
  multiply_by_runs(edit by_runs, left, right)
  expect quick == plain and by_runs == plain
}
