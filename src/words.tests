// Each operation is compared with the library's big integers.
import big { Integer, Nat }

// Carries only travel far through words that are all ones or all zeros.
type Word = zeros | ones | top_bit | other(u64)

fn Word.value(self) -> u64 {
  match self {
    :zeros => 0
    :ones => u64.max_value()
    :top_bit => 1 << 63
    :other(word) => word *% 0x9e37_79b9_7f4a_7c15
  }
}

fn with_top(low: [Word], top: Int) -> List<u64> { low.map(word => word.value()) + [u64.wrap(top)] }

fn integer(number: [u64]) -> Integer {
  Integer.from_signed_bytes(number.reversed().flat_map(word => copy word.be_bytes()[..]))
}

test "sums and differences" (pairs: List<(Word, Word)>, left_top: i32, right_top: i32) {
  left = with_top(pairs.map(pair => pair.0), left_top)
  right = with_top(pairs.map(pair => pair.1), right_top)
  var sum = copy left, difference = copy left, reversed = copy left
  carry = add(edit sum, right)
  _ = subtract(edit difference, right)
  _ = subtract_from(edit reversed, right)
  expect Nat.from_limbs(sum + [carry]) == Nat.from_limbs(left).add(Nat.from_limbs(right))
  expect integer(sum) == integer(left).add(integer(right))
  expect integer(difference) == integer(left).sub(integer(right))
  expect integer(reversed) == integer(right).sub(integer(left))
}

type Bits = Int where 0 < it < 64

test "shifts keep the sign" (low: List<Word>, is_negative: Bool, bits: Bits) {
  start = with_top(low, if is_negative { -1 } else { 0 })
  var number = copy start
  shift_left(edit number, bits)
  expect integer(number) == integer(start).shl(bits)
  shift_right(edit number, bits)
  expect number == start
}

test "exact division undoes multiplication" (low: List<Word>, is_negative: Bool, word: Word) {
  divisor = (word.value() >> 1) | 1
  quotient = with_top(low, if is_negative { -1 } else { 0 })
  var number = List.filled(quotient.size, u64(0))
  _ = add_multiple(edit number, quotient, divisor)
  expect integer(number) == integer(quotient).mul_int(Int(divisor))
  divide_exactly(edit number, divisor)
  expect number == quotient
}

test "schoolbook products" (left_words: List<Word>, right_words: List<Word>) {
  left = left_words.map(word => word.value())
  right = right_words.map(word => word.value())
  var product = List.filled(left.size + right.size, u64(7))
  multiply(edit product, left, right)
  expect Nat.from_limbs(product) == Nat.from_limbs(left).mul(Nat.from_limbs(right))
}

test "signed products" (pairs: List<(Word, Word)>, left_top: i32, right_top: i32) {
  left = with_top(pairs.map(pair => pair.0), left_top)
  right = with_top(pairs.map(pair => pair.1), right_top)
  var product = List.filled(2 * pairs.size + 1, u64(7))
  multiply_signed(edit product, left, right)
  expect integer(product) == integer(left).mul(integer(right))
}
