// Schoolbook multiplication, in whichever way is quickest for the operands.
import ./digit_products
import ./numbers { place, unsigned, wraps_to }
import ./proofs/places {
  all_ones, laps, part_changes, place_of_sum, product_fits, unwrapped, wraps_by, zeros, zeros_above,
}
import ./words

// Below this many words, it isn't worth looking at the operands.
const min_words = 48

// A row of word products takes about as long as this many rows in vectors.
const vector_speedup = 4

// How many rows `multiply_by_runs` takes for this multiplier.
simd fn row_count(number: [u64]) -> Int {
  require number.size > 0

  var count = 2
  for at in 1..number.size {
    is_ones = number[at] == u64.max_value()
    count += Int((number[at] != 0) & (not is_ones))
      + Int(is_ones != (number[at - 1] == u64.max_value()))
  }

  count
}

// Adds `left` times a run of ones, from `start` up to where `left` just fits. That run is the
// difference of two powers of 2, so it needs only two rows, as in Booth's method.
fn add_run(edit product: [u64], start: Size, left: [u64]) {
  require start + left.size <= product.size

  spec total =
    unsigned(old product) + unsigned(left) * (place((old product).size - left.size) - place(start))
  claim wraps_to(total, product)

  // The subtraction may go below zero, and then the addition carries out what it borrowed.
  end = product.size - left.size
  words.subtract_shorter(edit product[start..], left)
  spec partial = product
  carry = words.add(edit product[end..], left)

  spec borrow = laps(unsigned((old product)[start..]) - unsigned(left), partial[start..])
  proof part_changes(old product, partial, start, product.size)
  proof part_changes(partial, product, end, product.size)
  proof place_of_sum(start, product.size - start)
  proof place_of_sum(end, left.size)
  proof wraps_by(total, product, borrow + carry)
}

// A word of zeros needs no row, and a run of ones needs only two.
fn multiply_by_runs(edit product: [u64], left: [u64], right: [u64]) {
  require product.size == left.size + right.size
  claim unsigned(product) == unsigned(left) * unsigned(right)

  product.fill(0)
  proof zeros(product[..left.size])
  var at: Size = 0
  while at < right.size {
    invariant every above in at + left.size..product.size { product[above] == 0 }
    invariant unsigned(product[..at + left.size]) == unsigned(left) * unsigned(right[..at])

    var end = at + 1
    if right[at] == u64.max_value() {
      while end < right.size and right[end] == u64.max_value() { end += 1 }

      proof zeros_above(product[..end + left.size], at + left.size)
      proof all_ones(right, at, end)
      proof product_fits(left, right[..end])
      add_run(edit product[..end + left.size], at, left)
      proof unwrapped(unsigned(left) * unsigned(right[..end]), product[..end + left.size])
    } else {
      if right[at] != 0 { words.add_row(edit product, at, left, right[at]) }
    }

    at = end
  }
}

pub fn multiply(edit product: [u64], left: [u64], right: [u64]) {
  require product.size == left.size + right.size
  claim unsigned(product) == unsigned(left) * unsigned(right)

  if min(left.size, right.size) < min_words { return words.multiply(edit product, left, right) }

  (by_right, by_left) = (row_count(right) * left.size, row_count(left) * right.size)
  if min(by_right, by_left) * vector_speedup > left.size * right.size {
    digit_products.multiply(edit product, left, right)
  } else if by_right <= by_left {
    multiply_by_runs(edit product, left, right)
  } else {
    multiply_by_runs(edit product, right, left)
  }
}
