// Schoolbook multiplication, in whichever way is quickest for the operands.
import ./digit_products
import ./words

// Below this many words, it isn't worth looking at the operands.
const min_words = 48

// A row of word products takes about as long as this many rows in vectors.
const vector_speedup = 4

// How many rows `multiply_by_runs` takes for this multiplier.
simd fn row_count(number: [u64]) -> Int {
  require number.size > 0

  var count = 2
  for at in 1..number.size {
    is_ones = number[at] == u64.max_value()
    count += Int((number[at] != 0) & (not is_ones))
      + Int(is_ones != (number[at - 1] == u64.max_value()))
  }

  count
}

// A word of zeros needs no row. A run of ones is the difference of two powers of 2, so it needs
// only two, as in Booth's method.
fn multiply_by_runs(edit product: [u64], left: [u64], right: [u64]) {
  product.fill(0)
  var at = 0
  while at < right.size {
    var end = at + 1
    if right[at] == u64.max_value() {
      while end < right.size and right[end] == u64.max_value() { end += 1 }

      // The subtraction may go below zero, and then the addition carries out what it borrowed.
      words.subtract_shorter(edit product[at..end + left.size], left)
      _ = words.add(edit product[end..end + left.size], left)
    } else if right[at] != 0 {
      product[at + left.size] =
        words.add_multiple(edit product[at..at + left.size], left, right[at])
    }

    at = end
  }
}

pub fn multiply(edit product: [u64], left: [u64], right: [u64]) {
  require product.size == left.size + right.size

  if min(left.size, right.size) < min_words { return words.multiply(edit product, left, right) }

  (by_right, by_left) = (row_count(right) * left.size, row_count(left) * right.size)
  if min(by_right, by_left) * vector_speedup > left.size * right.size {
    digit_products.multiply(edit product, left, right)
  } else if by_right <= by_left {
    multiply_by_runs(edit product, left, right)
  } else {
    multiply_by_runs(edit product, right, left)
  }
}
