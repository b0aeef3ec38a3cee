// Arithmetic on arrays of 64-bit words, lowest word first. A signed number is in two's complement,
// so these wrap on purpose.
import ./numbers { place, radix, signed, unsigned, wraps_to }
import ./program { Signs }
import ./proofs/places { one_more_word, part_changes, place_of_sum, word_changes, wraps_by, zeros }
import ./proofs/quotients { is_quotient, is_right_after, newton_step, odd_square, quotient_word }
import ./proofs/shifts { shifted_left, shifted_right, spilled_word }
import ./proofs/signed_products { four_parts_make_product }

inline fn add_word(word: u64, other: u64, edit carry: u64) -> u64 {
  claim if old carry <= 1 {
    carry <= 1 and result + carry * radix() == word + other + old carry
  }

  partial = word +% other
  sum = partial +% carry
  carry = u64(partial < other) | u64(sum < partial)
  sum
}

// Adds `other` to `number`, and returns the carry.
pub fn add(edit number: [u64], other: [u64]) -> u64 {
  require number.size == other.size
  claim unsigned(number) + result * place(number.size) == unsigned(old number) + unsigned(other)
  claim result <= 1

  var carry: u64 = 0
  for at in 0..number.size {
    invariant carry <= 1 and number[at..] == (old number)[at..]
    invariant unsigned(number[..at]) + carry * place(at)
      == unsigned((old number)[..at]) + unsigned(other[..at])

    number[at] = add_word(number[at], other[at], edit carry)
  }

  carry
}

// Adds a number that may have fewer words. The sum has to fit.
pub fn add_shorter(edit number: [u64], other: [u64]) {
  claim unsigned(number) == unsigned(old number) + unsigned(other)

  var carry = add(edit number[..other.size], other), at = other.size
  proof part_changes(old number, number, 0, at)
  while carry != 0 {
    invariant unsigned(number) + carry * place(at) == unsigned(old number) + unsigned(other)

    spec before = number
    number[at] = number[at] +% 1
    proof word_changes(before, number, at)
    carry = u64(number[at] == 0)
    at += 1
  }
}

inline fn subtract_word(from: u64, word: u64, edit borrow: u64) -> u64 {
  claim if old borrow <= 1 {
    borrow <= 1 and result - borrow * radix() == from - word - old borrow
  }

  partial = from -% word
  difference = partial -% borrow
  borrow = u64(from < word) | u64(partial < borrow)
  difference
}

// Replaces `number` with `number - other`, and returns the borrow.
pub fn subtract(edit number: [u64], other: [u64]) -> u64 {
  require number.size == other.size
  claim unsigned(number) - result * place(number.size) == unsigned(old number) - unsigned(other)
  claim result <= 1

  var borrow: u64 = 0
  for at in 0..number.size {
    invariant borrow <= 1 and number[at..] == (old number)[at..]
    invariant unsigned(number[..at]) - borrow * place(at)
      == unsigned((old number)[..at]) - unsigned(other[..at])

    number[at] = subtract_word(number[at], other[at], edit borrow)
  }

  borrow
}

// Subtracts a number that may have fewer words.
pub fn subtract_shorter(edit number: [u64], other: [u64]) {
  require number.size >= other.size
  claim wraps_to(unsigned(old number) - unsigned(other), number)

  var borrow = subtract(edit number[..other.size], other), at = other.size
  while borrow != 0 and at < number.size {
    invariant borrow <= 1 and at <= number.size
    invariant unsigned(number) - borrow * place(at) == unsigned(old number) - unsigned(other)

    spec before = number
    number[at] = subtract_word(number[at], 0, edit borrow)
    proof word_changes(before, number, at)
    at += 1
  }
}

// Replaces `number` with `other - number`, and returns the borrow.
pub fn subtract_from(edit number: [u64], other: [u64]) -> u64 {
  require number.size == other.size
  claim unsigned(number) - result * place(number.size) == unsigned(other) - unsigned(old number)
  claim result <= 1

  var borrow: u64 = 0
  for at in 0..number.size {
    invariant unsigned(number[..at]) - borrow * place(at)
      == unsigned(other[..at]) - unsigned((old number)[..at])

    number[at] = subtract_word(other[at], number[at], edit borrow)
  }

  borrow
}

pub simd fn shift_left(edit number: [u64], bits: Int) {
  require number.size > 0, 0 < bits < 64
  claim wraps_to(unsigned(old number) * (1 << bits), number)

  for at in reverse 1..number.size {
    number[at] = (number[at] <<% bits) | (number[at - 1] >> (64 - bits))
  }

  number[0] = number[0] <<% bits
  proof shifted_left(old number, number, bits)
}

// What a shifted addition has still to put in the next word.
spec fn excess(signs: Signs, carry: Int, spill: Int) -> Int {
  signs.second * spill + if signs is :sum { carry } else { -carry }
}

// `spill` has the bits that the shift pushed out of the word below.
inline fn add_shifted_word(
  plain: u64,
  unshifted: u64,
  bits: Int,
  signs: Signs,
  edit carry: u64,
  edit spill: u64,
) -> u64 {
  proved require 0 < bits < 64, carry <= 1, spill < 1 << bits
  claim carry <= 1 and spill < 1 << bits
  claim result + excess(signs, carry, spill) * radix()
    == signs.first * plain
      + signs.second * unshifted * (1 << bits)
      + excess(signs, old carry, old spill)

  proof spilled_word(unshifted, spill, bits)
  shifted = (unshifted <<% bits) | spill
  spill = unshifted >> (64 - bits)
  match signs {
    :sum => add_word(plain, shifted, edit carry)
    :difference => subtract_word(plain, shifted, edit carry)
    :reversed => subtract_word(shifted, plain, edit carry)
  }
}

// Replaces `number` with `first` and `second << bits`, added with these signs, in one pass. A term
// that's none is `number` itself.
pub fn add_shifted(edit number: [u64], first: [u64]?, second: [u64]?, bits: Int, signs: Signs) {
  require 0 < bits < 64
  require (first?.size else number.size) == number.size == (second?.size else number.size)
  claim wraps_to(
    signs.first * unsigned(first else old number)
      + signs.second * unsigned(second else old number) * (1 << bits),
    number,
  )

  spec y = first else old number
  spec z = second else old number
  var carry: u64 = 0, spill: u64 = 0
  for at in 0..number.size {
    invariant carry <= 1 and spill < 1 << bits and number[at..] == (old number)[at..]
    invariant unsigned(number[..at]) + excess(signs, carry, spill) * place(at)
      == signs.first * unsigned(y[..at]) + signs.second * unsigned(z[..at]) * (1 << bits)

    spec before = number
    plain = if first is some(words) { words[at] } else { number[at] }
    unshifted = if second is some(words) { words[at] } else { number[at] }
    number[at] = add_shifted_word(plain, unshifted, bits, signs, edit carry, edit spill)
    prove number[..at] == before[..at] and plain == y[at] and unshifted == z[at]
  }

  proof wraps_by(
    signs.first * unsigned(y) + signs.second * unsigned(z) * (1 << bits),
    number,
    excess(signs, carry, spill),
  )
}

// Shifts a signed number, keeping its sign.
pub simd fn shift_right(edit number: [u64], bits: Int) {
  require number.size > 0, 0 < bits < 64
  claim 0 <= signed(old number) - signed(number) * (1 << bits) < 1 << bits

  top = number.size - 1
  for at in 0..top {
    number[at] = (number[at] >> bits) | (number[at + 1] <<% (64 - bits))
  }

  number[top] = u64.wrap(Int.wrap(number[top]) >> bits)
  proof shifted_right(old number, number, bits)
}

// Returns the word whose product with `odd` wraps to 1. An odd number is its own inverse in the low
// three bits, and each round of Newton's method doubles that.
pub inline fn inverse_of(odd: u64) -> u64 {
  claim if odd % 2 == 1 { odd *% result == 1 }

  var inverse = odd
  proof odd_square(odd)
  for round in 0..5 {
    invariant if odd % 2 == 1 { is_right_after(round, odd *% inverse) }

    proof newton_step(odd, inverse, round)
    inverse = inverse *% (2 -% (odd *% inverse))
  }

  inverse
}

inline fn divide_word(word: u64, divisor: u64, inverse: u64, edit owed: u64) -> u64 {
  proved require divisor *% inverse == 1
  claim result * divisor == word - old owed + owed * radix()

  proof quotient_word(word -% owed, divisor, inverse)
  quotient = (word -% owed) *% inverse
  owed = quotient.mul_high(divisor) +% u64(word < owed)
  quotient
}

// Divides a signed multiple of `divisor` by it. This works upward from the lowest word with no
// division instruction, and gives nonsense if there's a remainder.
pub fn divide_exactly(edit number: [u64], divisor: u64) {
  require divisor % 2 == 1
  claim if signed(old number) % divisor == 0 { wraps_to(signed(old number) / divisor, number) }

  inverse = inverse_of(divisor)
  var owed: u64 = 0
  for at in 0..number.size {
    invariant number[at..] == (old number)[at..]
    invariant unsigned(number[..at]) * divisor == unsigned((old number)[..at]) + owed * place(at)

    spec before = number
    number[at] = divide_word(number[at], divisor, inverse, edit owed)
    proof one_more_word(number, at)
    proof one_more_word(old number, at)
    prove number[..at] == before[..at]
  }

  proof is_quotient(old number, number, divisor, inverse, owed)
}

inline fn multiply_add_word(word: u64, factor: u64, addend: u64, edit carry: u64) -> u64 {
  claim result + carry * radix() == word * factor + addend + old carry

  // The product leaves room in two words for both additions.
  prove word * factor <= u64.max_value() * u64.max_value()
  low = word *% factor
  partial = low +% addend
  high = word.mul_high(factor) +% u64(partial < low)
  sum = partial +% carry
  carry = high +% u64(sum < partial)
  sum
}

// Adds `other * factor` to `number`, and returns the word that's carried out.
pub fn add_multiple(edit number: [u64], other: [u64], factor: u64) -> u64 {
  require number.size == other.size
  claim unsigned(number) + result * place(number.size)
    == unsigned(old number) + unsigned(other) * factor

  var carry: u64 = 0
  for at in 0..number.size {
    invariant unsigned(number[..at]) + carry * place(at)
      == unsigned((old number)[..at]) + unsigned(other[..at]) * factor

    number[at] = multiply_add_word(other[at], factor, number[at], edit carry)
  }

  carry
}

// Subtracts `other * factor` from `number`, and returns the word that's borrowed.
pub fn subtract_multiple(edit number: [u64], other: [u64], factor: u64) -> u64 {
  require number.size == other.size
  claim unsigned(number) - result * place(number.size)
    == unsigned(old number) - unsigned(other) * factor

  var borrow: u64 = 0
  for at in 0..number.size {
    invariant unsigned(number[..at]) - borrow * place(at)
      == unsigned((old number)[..at]) - unsigned(other[..at]) * factor

    // Adding to a word's complement subtracts from the word.
    number[at] = ~multiply_add_word(other[at], factor, ~number[at], edit borrow)
  }

  borrow
}

// One row of schoolbook multiplication. It writes over the word above those that it adds to.
pub inline fn add_row(edit product: [u64], at: Size, left: [u64], factor: u64) {
  claim unsigned(product[..at + left.size + 1])
    == unsigned((old product)[..at + left.size]) + unsigned(left) * factor * place(at)
  claim product[at + left.size + 1..] == (old product)[at + left.size + 1..]

  end = at + left.size
  product[end] = add_multiple(edit product[at..end], left, factor)
  proof part_changes((old product)[..end], product[..end], at, end)
  proof place_of_sum(at, left.size)
}

// Schoolbook multiplication of unsigned numbers.
pub fn multiply(edit product: [u64], left: [u64], right: [u64]) {
  require product.size == left.size + right.size
  claim unsigned(product) == unsigned(left) * unsigned(right)

  product[..left.size].fill(0)
  proof zeros(product[..left.size])
  for at, factor in right {
    invariant unsigned(product[..at + left.size]) == unsigned(left) * unsigned(right[..at])

    add_row(edit product, at, left, factor)
  }
}

// A function that gives what `multiply` does.
pub type Multiplier = fn(edit [u64], [u64], [u64])

// Multiplies signed numbers of n + 1 words, whose product has to fit in 2n + 1 words.
pub fn multiply_signed(
  edit product: [u64],
  left: [u64],
  right: [u64],
  multiplier: Multiplier = multiply,
) {
  require left.size > 0, right.size == left.size, product.size == 2 * left.size - 1
  claim wraps_to(signed(left) * signed(right), product)

  size = left.size - 1
  multiplier(edit product[..2 * size], left[..size], right[..size])
  product[2 * size] = left[size] *% right[size]
  spec corners = product
  add_signed_multiple(edit product[size..], left[..size], right[size])
  spec partial = product
  add_signed_multiple(edit product[size..], right[..size], left[size])
  proof four_parts_make_product(left, right, corners, partial, product)
}

fn add_signed_multiple(edit number: [u64], other: [u64], factor: u64) {
  require number.size == other.size + 1
  claim wraps_to(unsigned(old number) + unsigned(other) * Int.wrap(factor), number)

  spec total = unsigned(number) + unsigned(other) * Int.wrap(factor)
  if factor == 0 { return }

  carry = add_multiple(edit number[..other.size], other, factor)
  spec overflow = (number[other.size] + carry) / radix()
  number[other.size] = number[other.size] +% carry
  proof one_more_word(number, other.size)
  prove unsigned(number) + overflow * place(number.size)
    == unsigned(old number) + unsigned(other) * factor

  // Read as unsigned, a negative factor was 2^64 too large.
  spec before = number
  borrow = if Int.wrap(factor) < 0 { subtract(edit number[1..], other) } else { 0 }
  proof part_changes(before, number, 1, number.size)
  proof wraps_by(total, number, overflow - borrow)
}
