// Schoolbook multiplication of long numbers, in vectors. The digits are short enough that a whole
// column of their products fits in a word, so the carries can wait until the end.
part proofs/columns, proofs/digits

import parallel
import cpu/simd512
import ./numbers { place, radix, unsigned }
import ./proofs/places { one_more_part, product_fits, split_at, word_changes, zeros }
import ./words

// A column adds up at most 2^11 products of 52 bits.
const digit_bits = 26
const max_lane_digits = 256

const lanes = 8
const tile = 8  // how many sums each lane works on at once

const max_left_words = lanes * max_lane_digits * digit_bits / 64
const max_right_words = 4096  // This bounds the scratch space.

type Digit = u32 where it < 1 << digit_bits
type Vector = [Digit; lanes]
type TileSums = [[u64; lanes]; tile]

fn digit_count(number: [u64]) -> Size {
  claim digits_value(number, result) == unsigned(number)
  claim 0 <= result * digit_bits - 64 * number.size < digit_bits

  count = (number.size * 64).ceil_div(digit_bits)
  proof all_digits(number, count)
  count
}

inline fn digit(number: [u64], power: Size) -> Digit {
  claim result == digit_of(number, power)

  proof digit_is_in_two_words(number, power)
  (at, shift) = (power * digit_bits / 64, power * digit_bits % 64)
  above = if at + 1 < number.size { number[at + 1] } else { 0 }
  bits = (number[at] >> shift) | ((above <<% 1) <<% (63 - shift))
  u32(bits & ((1 << digit_bits) - 1))
}

// Each lane has one stretch of the digits, highest first.
inline fn in_lanes(number: [u64], stretch: Size) -> List<Vector> {
  claim is_in_lanes(result, number) and result.size == stretch

  count = digit_count(number)
  var vectors = List<Vector>.filled(stretch, [0; lanes])
  for at, edit vector in vectors {
    for k in 0..lanes {
      power = k * stretch + (stretch - 1 - at)
      vector[k] = if power < count { digit(number, power) } else { 0 }
    }
  }

  vectors
}

// The digits with zeros on both sides, for the tiles that overhang them.
inline fn padded(number: [u64], count: Size) -> List<Digit> {
  require count * digit_bits >= 64 * number.size
  claim is_padded(result, number) and result.size == count + 2 * tile

  var digits = List<Digit>.filled(count + 2 * tile, 0)
  for at in 0..count { digits[tile + at] = digit(number, at) }
  digits
}

// For each r, the sum of `left[i] * right[i + r]`.
inline fn tile_sums(left: [Vector], right: [Digit]) -> TileSums {
  require right.size == left.size + tile - 1
  proved require left.size <= max_lane_digits
  claim are_lane_sums(result, left, right, left.size)

  var sums = [[u64(0); lanes]; tile]
  for at in 0..left.size {
    for r in 0..tile { add_products(edit sums[r], left[at], right[at + r]) }
  }

  sums
}

inline fn add_products(edit sums: [u64; lanes], vector: Vector, factor: Digit) {
  claim every k in 0..lanes { sums[k] == (old sums)[k] +% (u64(vector[k]) *% u64(factor)) }

  for k in 0..lanes { sums[k] = sums[k] +% (u64(vector[k]) *% u64(factor)) }
}

// Adds each lane's sums to the columns from `power` on, counting from that lane's own first digit.
inline fn add_tile(edit columns: [u64], sums: TileSums, stretch: Size, power: Size) {
  claim every at in 0..columns.size {
    columns[at] == (old columns)[at] + from_tile(sums, stretch, at - power, lanes)
  }

  for k in 0..lanes {
    start = k * stretch + power
    edit part = columns[start..start + tile]
    for r in 0..tile { part[r] += sums[r][k] }
  }
}

// The sum of the digits' products for each place in the answer.
simd fn column_sums(left: [u64], right: [u64]) -> List<u64> {
  require left.size <= max_left_words
  claim columns_value(result) == unsigned(left) * unsigned(right)

  simd512.enable()
  (stretch, right_count) = (digit_count(left).ceil_div(lanes), digit_count(right))
  (vectors, digits) = (in_lanes(left, stretch), padded(right, right_count))
  var columns = List.filled(lanes * stretch + right_count + tile, u64(0)), power: Size = 0
  proof nothing_gathered(left, right, stretch, lanes)
  while power < stretch + right_count - 1 {
    invariant every at in 0..columns.size {
      columns[at] == gathered(left, right, stretch, power, at, lanes)
    }

    // The vector at i meets the digit at `i + offset`.
    offset = power - (stretch - 1)
    (first, end) = (max(-offset - (tile - 1), 0), min(right_count - offset, stretch))
    sums =
      tile_sums(vectors[first..end], digits[tile + first + offset..2 * tile + end + offset - 1])
    proof tile_has_columns(sums, vectors, digits, left, right, power, first, end)
    proof tile_is_gathered(sums, left, right, stretch, power, lanes)
    add_tile(edit columns, sums, stretch, power)
    power += tile
  }

  proof all_gathered(left, right, stretch, power, lanes)
  proof columns_make_product(columns, left, right, lanes * stretch)
  columns
}

// Writes the next digit of a number that's being built from its lowest digit up.
inline fn put_digit(edit number: [u64], power: Size, value: Digit) {
  proved require ends_at(number, power)
  claim ends_at(number, power + 1)
  claim unsigned(number) == unsigned(old number) + value * digit_place(power)

  (at, shift) = (power * digit_bits / 64, power * digit_bits % 64)
  number[at] |= u64(value) <<% shift
  spec partial = number
  number[at + 1] |= (u64(value) >> 1) >> (63 - shift)

  proof digit_is_split((old number)[at], value, shift)
  proof word_changes(old number, partial, at)
  proof word_changes(partial, number, at + 1)
  proof place_of_digit(power)
}

// Adds the number that has these sums in its places, if that fits in `word_count` words.
fn add_columns(edit number: [u64], columns: [u64], word_count: Size) {
  require 64 * word_count <= digit_bits * columns.size
  claim if columns_value(columns) < place(word_count) {
    unsigned(number) == unsigned(old number) + columns_value(columns)
  }

  var carried = List.filled(columns.size * digit_bits / 64 + 2, u64(0)), carry: u64 = 0
  proof zeros(carried)
  for power, column in columns {
    invariant unsigned(carried) + carry * digit_place(power) == columns_value(columns[..power])

    carry += column
    put_digit(edit carried, power, u32(carry & ((1 << digit_bits) - 1)))
    carry >>= digit_bits
  }

  proof enough_digits(word_count, columns.size)
  proof split_at(carried, word_count)

  words.add_shorter(edit number, carried[..word_count])
}

// Adds the product of a block of left words and all of the right ones.
fn add_block(edit product: [u64], block: [u64], right: [u64]) {
  claim unsigned(product) == unsigned(old product) + unsigned(block) * unsigned(right)

  var start: Size = 0
  while start < right.size {
    end = min(start + max_right_words, right.size)
    other = right[start..end]
    spec before = product
    add_columns(edit product[start..], column_sums(block, other), block.size + other.size)
    proof product_fits(block, other)
    proof one_more_part(before, product, right, start, end, unsigned(block))
    start = end
  }
}

fn multiply_by_blocks(left: [u64], right: [u64]) -> List<u64> {
  claim unsigned(result) == unsigned(left) * unsigned(right)

  var product = List.filled(left.size + right.size, u64(0)), start: Size = 0
  proof zeros(product)
  block_size = left.size.ceil_div(left.size.ceil_div(max_left_words))
  while start < left.size {
    end = min(start + block_size, left.size)
    spec before = product
    add_block(edit product[start..], left[start..end], right)
    proof one_more_part(before, product, left, start, end, unsigned(right))
    start = end
  }

  product
}

const max_parts = 8

pub fn multiply(edit product: [u64], left: [u64], right: [u64]) {
  require left.size > 0, product.size == left.size + right.size
  claim unsigned(product) == unsigned(left) * unsigned(right)

  count = min(left.size.ceil_div(max_left_words), max_parts)
  bounds = List.filled_by(count + 1, at => left.size * at / count)
  parts =
    parallel.filled_by(count, at => multiply_by_blocks(left[bounds[at]..bounds[at + 1]], right))
  product.fill(0)
  proof zeros(product)
  for at, part in parts {
    invariant unsigned(product) == unsigned(left[..bounds[at]]) * unsigned(right)

    spec before = product
    words.add_shorter(edit product[bounds[at]..], part)
    proof one_more_part(before, product, left, bounds[at], bounds[at + 1], unsigned(right))
  }
}
