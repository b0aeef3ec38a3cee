// Each operation is compared with the library's big integers.
import big { Integer, Nat }

// Carries only travel far through words that are all ones or all zeros.
type Word = zeros | ones | top_bit | other(u64)

fn Word.value(self) -> u64 {
  match self {
    :zeros => 0
    :ones => u64.max_value()
    :top_bit => 1 << 63
    :other(word) => word *% 0x9e37_79b9_7f4a_7c15
  }
}

fn with_top(low: [Word], top: Int) -> List<u64> { low.map(word => word.value()) + [u64.wrap(top)] }

fn integer(number: [u64]) -> Integer {
  Integer.from_signed_bytes(number.reversed().flat_map(word => copy word.be_bytes()[..]))
}

test "sums and differences" (pairs: List<(Word, Word)>, left_top: i32, right_top: i32) {
  left = with_top(pairs.map(pair => pair.0), left_top)
  right = with_top(pairs.map(pair => pair.1), right_top)
  var sum = copy left, difference = copy left, reversed = copy left
  carry = add(edit sum, right)
  _ = subtract(edit difference, right)
  _ = subtract_from(edit reversed, right)
  expect Nat.from_limbs(sum + [carry]) == Nat.from_limbs(left).add(Nat.from_limbs(right))
  expect integer(sum) == integer(left).add(integer(right))
  expect integer(difference) == integer(left).sub(integer(right))
  expect integer(reversed) == integer(right).sub(integer(left))
}

type Bits = Int where 0 < it < 64

test "shifts keep the sign" (low: List<Word>, is_negative: Bool, bits: Bits) {
  start = with_top(low, if is_negative { -1 } else { 0 })
  var number = copy start
  shift_left(edit number, bits)
  expect integer(number) == integer(start).shl(bits)
  shift_right(edit number, bits)
  expect number == start
}

test "shifted additions, whichever terms are the number itself" (
  columns: List<(Word, Word, Word)>,
  are_negative: (Bool, Bool, Bool),
  bits: program.Bits,
) {
  start = with_top(columns.map(column => column.0), -Int(are_negative.0))
  first = with_top(columns.map(column => column.1), -Int(are_negative.1))
  second = with_top(columns.map(column => column.2), -Int(are_negative.2))
  (is_first, is_second, signs) = (each(false, true), each(false, true), each(Signs.all))

  var number = copy start
  add_shifted(
    edit number,
    if is_first { none } else { first },
    if is_second { none } else { second },
    bits,
    signs,
  )

  y = integer(if is_first { start } else { first })
  z = integer(if is_second { start } else { second }).shl(bits)
  expect integer(number) == match signs {
    :sum => y.add(z)
    :difference => y.sub(z)
    :reversed => z.sub(y)
  }
}

test "subtracting a multiple undoes adding it" (pairs: List<(Word, Word)>, factor: Word) {
  (start, other) = (pairs.map(pair => pair.0.value()), pairs.map(pair => pair.1.value()))
  var number = copy start
  carry = add_multiple(edit number, other, factor.value())
  expect Nat.from_limbs(number + [carry])
    == Nat.from_limbs(other).mul(Nat.from_limbs([factor.value()])).add(Nat.from_limbs(start))
  expect subtract_multiple(edit number, other, factor.value()) == carry
  expect number == start
}

test "exact division undoes multiplication" (low: List<Word>, is_negative: Bool, word: Word) {
  divisor = (word.value() >> 1) | 1
  quotient = with_top(low, if is_negative { -1 } else { 0 })
  var number = List.filled(quotient.size, u64(0))
  _ = add_multiple(edit number, quotient, divisor)
  expect integer(number) == integer(quotient).mul_int(Int(divisor))
  divide_exactly(edit number, divisor)
  expect number == quotient
}

test "schoolbook products" (left_words: List<Word>, right_words: List<Word>) {
  left = left_words.map(word => word.value())
  right = right_words.map(word => word.value())
  var product = List.filled(left.size + right.size, u64(7))
  multiply(edit product, left, right)
  expect Nat.from_limbs(product) == Nat.from_limbs(left).mul(Nat.from_limbs(right))
}

test "signed products" (pairs: List<(Word, Word)>, left_top: i32, right_top: i32) {
  left = with_top(pairs.map(pair => pair.0), left_top)
  right = with_top(pairs.map(pair => pair.1), right_top)
  var product = List.filled(2 * pairs.size + 1, u64(7))
  multiply_signed(edit product, left, right)
  expect integer(product) == integer(left).mul(integer(right))
}
