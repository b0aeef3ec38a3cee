// Untangling is row reduction. Each buffer holds a sum of multiples of the answer's coefficients,
// which is a row of a matrix, and the job is done when every row is a single 1.

import ./magnitudes { max_row_bits, max_weight_bits }
import ./words { inverse_of }

// A row without its common factor, which is kept apart as the buffer's scale. The first entry that
// isn't 0 is positive.
pub type Row {
  pub readonly entries: List<Int> = [],
  pub readonly support: u64 = 0,  // a bit for each entry that isn't 0
  pub readonly bits: Int = 0,     // the size of the sum of the magnitudes
}

pub fn Row.empty() -> Row { Row {} }

// The row of a point's weights, or none if they're too large.
pub fn Row.of(take entries: List<Int>) -> Row? {
  if entries.sum(entry => i128(entry).abs()) >= 1 << max_weight_bits { return none }

  var row = Row { entries }
  _ = row.normalize()
  row
}

pub inline fn bits_in(number: Int) -> Int { 64 - number.abs().leading_zeros() }
pub inline fn odd_part(number: Int) -> Int { number.abs() >> number.trailing_zeros() }

// The most bits that the scale of a buffer with this row may have.
pub inline fn Row.room(self) -> Int { max_row_bits - @bits }

// Whether a buffer can hold this row at a scale of that many bits.
pub inline fn Row.has_room_for(self, scale_bits: Int) -> Bool { scale_bits <= @room() }

pub inline fn mix(hash: u64, number: Int) -> u64 {
  mixed = (hash ^ u64.wrap(number)) *% 0x9e37_79b9_7f4a_7c15
  mixed ^ (mixed >> 29)
}

pub fn Row.hash(self) -> u64 {
  var hash: u64 = 1
  for entry in @entries { hash = mix(hash, entry) }
  hash
}

// The column of the first or last entry, whichever is smaller. Cancelling at the ends keeps numbers
// small.
pub fn Row.pivot_column(self) -> Size {
  (first, last) = (@support.trailing_zeros(), @support.bit_width() - 1)
  if @entries[last].abs() < @entries[first].abs() { last } else { first }
}

// The greatest common divisor of two positive odd numbers. Here one of them is often 1, or divides
// the other.
pub inline fn odd_gcd(one: Int, other: Int) -> Int {
  (low, high) = (min(one, other), max(one, other))
  if low == 1 { return 1 }
  rest = high % low
  if rest == 0 { low } else { low.gcd(rest) }
}

// The odd part of what the entries have in common, and its inverse. Multiplying a number by that
// gives the quotient if there's no remainder, and otherwise something too large to be it.
inline fn common_odd_part(entries: [Int], smallest: Int) -> (Int, u64) {
  if smallest == 1 { return (1, 1) }

  var common = smallest, inverse = inverse_of(u64(smallest))
  for entry in entries {
    if (u64(entry.abs()) *% inverse).mul_high(u64(common)) == 0 { continue }
    common = odd_gcd(common, odd_part(entry))
    if common == 1 { return (1, 1) }
    inverse = inverse_of(u64(common))
  }

  (common, inverse)
}

// Takes out the common factor, and returns it.
inline fn Row.normalize(edit self) -> Int {
  var support: u64 = 0, all_bits = 0, total = 0, smallest = u64.max_value()
  for column, entry in @entries {
    support |= u64(entry != 0) << column
    all_bits |= entry
    total += entry.abs()

    // This is 1 less than the odd part, and wraps so that 0 is never the smallest.
    smallest = min(smallest, (u64(entry.abs()) >> (entry.trailing_zeros() & 63)) -% 1)
  }

  (twos, sign) = (all_bits.trailing_zeros(), @entries[support.trailing_zeros()].sign())
  (odd, inverse) = common_odd_part(@entries, Int(smallest + 1))
  for edit entry in @entries { entry = (entry >> twos) *% (Int.wrap(inverse) *% sign) }

  @support = support
  @bits = bits_in((total >> twos) *% Int.wrap(inverse))
  sign * (odd << twos)
}

// A way to cancel an entry: `target * of_target - source * of_source` is `scale` times a new row.
pub data Cancellation { of_target: Int, of_source: Int, scale: Int }

// Makes this the row that's left when `source` cancels the entry of `target` in a column. It
// returns none if the numbers would be too large.
pub simd fn Row.set_to_reduced(edit self, target: Row, source: Row, column: Size) -> Cancellation? {
  unwanted = target.entries[column]
  pivot = source.entries[column]
  twos = (unwanted | pivot).trailing_zeros()
  common = odd_gcd(odd_part(unwanted), odd_part(pivot)) * pivot.sign()
  (of_target, of_source) = ((pivot >> twos) / common, (unwanted >> twos) / common)
  if not target.has_room_for(bits_in(of_target)) { return none }
  if not source.has_room_for(bits_in(of_source)) { return none }

  size = target.entries.size
  @entries.truncate(size)
  @entries.grow_to(size, 0)
  for at in 0..size {
    @entries[at] = target.entries[at] * of_target - source.entries[at] * of_source
  }

  Cancellation { of_target, of_source, scale: @normalize() }
}
