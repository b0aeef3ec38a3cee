// Schoolbook multiplication of long numbers, in vectors. The digits are short enough that a whole
// column of their products fits in a word, so the carries can wait until the end.
part proofs/digits

import parallel
import cpu/simd512
import ./numbers { place, radix, unsigned }
import ./proofs/places {
  one_more_word, part_changes, place_of_sum, product_fits, split_at, word_changes, zeros,
}
import ./words

// A column adds up at most 2^11 products of 52 bits.
const digit_bits = 26
const max_lane_digits = 256

const lanes = 8
const tile = 8  // how many sums each lane works on at once

const max_left_words = lanes * max_lane_digits * digit_bits / 64
const max_right_words = 4096  // This bounds the scratch space.

type Digit = u32 where it < 1 << digit_bits
type Vector = [Digit; lanes]
type TileSums = [[u64; lanes]; tile]

fn digit_count(number: [u64]) -> Size {
  claim digits_value(number, result) == unsigned(number)
  claim 0 <= result * digit_bits - 64 * number.size < digit_bits

  count = (number.size * 64).ceil_div(digit_bits)
  proof all_digits(number, count)
  count
}

inline fn digit(number: [u64], power: Size) -> Digit {
  claim result == digit_of(number, power)

  proof digit_is_in_two_words(number, power)
  (at, shift) = (power * digit_bits / 64, power * digit_bits % 64)
  above = if at + 1 < number.size { number[at + 1] } else { 0 }
  bits = (number[at] >> shift) | ((above <<% 1) <<% (63 - shift))
  u32(bits & ((1 << digit_bits) - 1))
}

// For each r, the sum of `left[i] * right[i + r]`.
inline fn tile_sums(left: [Vector], right: [Digit]) -> TileSums {
  require right.size == left.size + tile - 1

  var sums = [[u64(0); lanes]; tile]
  for at in 0..left.size {
    vector = left[at]
    for r in 0..tile {
      factor = right[at + r]
      for k in 0..lanes { sums[r][k] = sums[r][k] +% (u64(vector[k]) *% u64(factor)) }
    }
  }

  sums
}

// The sum of the digits' products for each place in the answer.
simd fn column_sums(left: [u64], right: [u64]) -> List<u64> {
  require left.size <= max_left_words

  simd512.enable()

  // Each lane has one stretch of the left digits, highest first.
  (left_count, right_count) = (digit_count(left), digit_count(right))
  stretch = left_count.ceil_div(lanes)
  var vectors = List<Vector>.filled(stretch, [0; lanes])
  for k in 0..lanes {
    for at in 0..min(stretch, left_count - k * stretch) {
      vectors[stretch - 1 - at][k] = digit(left, k * stretch + at)
    }
  }

  // The right digits have zeros on both sides, for the tiles that overhang them.
  var digits = List<Digit>.filled(right_count + 2 * tile, 0)
  for at in 0..right_count { digits[tile + at] = digit(right, at) }

  var columns = List.filled(lanes * stretch + right_count + tile, u64(0))
  for power in 0..stretch + right_count - 1 by tile {
    // The vector at i meets the digit at `i + offset`.
    offset = power - (stretch - 1)
    (first, end) = (max(-offset - (tile - 1), 0), min(right_count - offset, stretch))
    sums =
      tile_sums(vectors[first..end], digits[tile + first + offset..2 * tile + end + offset - 1])
    for k in 0..lanes {
      edit part = columns[k * stretch + power..k * stretch + power + tile]
      for r in 0..tile { part[r] += sums[r][k] }
    }
  }

  columns
}

// Writes the next digit of a number that's being built from its lowest digit up.
inline fn put_digit(edit number: [u64], power: Size, value: Digit) {
  proved require ends_at(number, power)
  claim ends_at(number, power + 1)
  claim unsigned(number) == unsigned(old number) + value * digit_place(power)

  (at, shift) = (power * digit_bits / 64, power * digit_bits % 64)
  number[at] |= u64(value) <<% shift
  spec partial = number
  number[at + 1] |= (u64(value) >> 1) >> (63 - shift)

  proof digit_is_split((old number)[at], value, shift)
  proof word_changes(old number, partial, at)
  proof word_changes(partial, number, at + 1)
  proof place_of_digit(power)
}

// Adds the number that has these sums in its places, if that fits in `word_count` words.
fn add_columns(edit number: [u64], columns: [u64], word_count: Size) {
  require 64 * word_count <= digit_bits * columns.size
  claim if columns_value(columns) < place(word_count) {
    unsigned(number) == unsigned(old number) + columns_value(columns)
  }

  var carried = List.filled(columns.size * digit_bits / 64 + 2, u64(0)), carry: u64 = 0
  proof zeros(carried)
  for power, column in columns {
    invariant ends_at(carried, power)
    invariant unsigned(carried) + carry * digit_place(power) == columns_value(columns[..power])

    carry += column
    put_digit(edit carried, power, u32(carry & ((1 << digit_bits) - 1)))
    carry >>= digit_bits
  }

  proof enough_digits(word_count, columns.size)
  proof split_at(carried, word_count)
  prove if columns_value(columns) < place(word_count) {
    carry == 0 and unsigned(carried[word_count..]) == 0
  }

  words.add_shorter(edit number, carried[..word_count])
}

fn multiply_by_blocks(left: [u64], right: [u64]) -> List<u64> {
  var product = List.filled(left.size + right.size, u64(0))
  block_size = left.size.ceil_div(left.size.ceil_div(max_left_words))
  for i in 0..left.size by block_size {
    for j in 0..right.size by max_right_words {
      (one, other) = (left[i..].first_items(block_size), right[j..].first_items(max_right_words))
      add_columns(edit product[i + j..], column_sums(one, other), one.size + other.size)
    }
  }

  product
}

const max_parts = 8

pub fn multiply(edit product: [u64], left: [u64], right: [u64]) {
  require left.size > 0, product.size == left.size + right.size

  part_size = left.size.ceil_div(min(left.size.ceil_div(max_left_words), max_parts))
  parts = parallel.map(left.chunks(part_size).list(), part => multiply_by_blocks(part, right))
  product.fill(0)
  for at, part in parts { words.add_shorter(edit product[at * part_size..], part) }
}
