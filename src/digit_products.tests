import random

fn expect_plain_product(left: [u64], right: [u64]) {
  var product = List.filled(left.size + right.size, u64(7)), plain = copy product
  multiply(edit product, left, right)
  words.multiply(edit plain, left, right)
  expect product == plain
}

test "it agrees with multiplying a word at a time" (seed: u32) {
  var rng = random.new(seed)
  left = List.filled_by(rng.between(1, 40), _ => rng.next())
  expect_plain_product(left, List.filled_by(rng.between(1, 40), _ => rng.next()))
}

test "the largest sums fit in a word" {
  expect_plain_product(
    List.filled(max_left_words, u64.max_value()),
    List.filled(max_left_words, u64.max_value()),
  )
}

test "long operands are split up" {
  var rng = random.new(1)
  (left, right) =
    each((max_left_words + 1, 3), (max_parts * max_left_words + 9, 2), (3, max_right_words + 1))
  expect_plain_product(
    List.filled_by(left, _ => rng.next()),
    List.filled_by(right, _ => rng.next()),
  )
}
