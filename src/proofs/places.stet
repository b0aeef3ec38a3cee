// How the number in an array of words is made up of the numbers in its parts.
import ../numbers { place, radix, signed, unsigned, wraps_to }

pub proof fn place_of_sum(low: Int, high: Int) {
  require low >= 0, high >= 0
  claim place(low + high) == place(low) * place(high)

  if high > 0 { place_of_sum(low, high - 1) }
}

pub proof fn one_more_word(number: [u64], at: Int) {
  require 0 <= at < number.size
  claim unsigned(number[..at + 1]) == unsigned(number[..at]) + number[at] * place(at)
  claim place(at + 1) == radix() * place(at)
}

pub proof fn split_at(number: [u64], at: Int) {
  require 0 <= at <= number.size
  claim unsigned(number) == unsigned(number[..at]) + place(at) * unsigned(number[at..])
  claim place(number.size) == place(at) * place(number.size - at)

  if at < number.size { split_at(number[..number.size - 1], at) }
}

// Only the top word has a sign.
pub proof fn signed_top(number: [u64]) {
  require number.size > 0
  claim signed(number)
    == unsigned(number[..number.size - 1])
      + Int.wrap(number[number.size - 1]) * place(number.size - 1)
}

pub proof fn zeros(number: [u64]) {
  require every word in number { word == 0 }
  claim unsigned(number) == 0

  if number.size > 0 { zeros(number[..number.size - 1]) }
}

pub proof fn zeros_above(number: [u64], start: Int) {
  require 0 <= start <= number.size, every at in start..number.size { number[at] == 0 }
  claim unsigned(number) == unsigned(number[..start])

  if start < number.size { zeros_above(number[..number.size - 1], start) }
}

pub proof fn all_ones(number: [u64], start: Int, end: Int) {
  require 0 <= start <= end <= number.size, every at in start..end { number[at] == u64.max_value() }
  claim unsigned(number[..end]) == unsigned(number[..start]) + place(end) - place(start)

  if start < end { all_ones(number, start, end - 1) }
}

pub proof fn product_fits(left: [u64], right: [u64]) {
  claim 0 <= unsigned(left) * unsigned(right) < place(left.size + right.size)

  place_of_sum(left.size, right.size)
}

// Changing some words changes the number by the same amount, at their place.
pub proof fn part_changes(before: [u64], after: [u64], start: Int, end: Int) {
  require 0 <= start <= end <= before.size == after.size
  require before[..start] == after[..start], before[end..] == after[end..]
  claim unsigned(after) - unsigned(before)
    == place(start) * (unsigned(after[start..end]) - unsigned(before[start..end]))

  split_at(before[..end], start)
  split_at(after[..end], start)
}

pub proof fn word_changes(before: [u64], after: [u64], at: Int) {
  require 0 <= at < before.size == after.size, after == before.with_item_at(at, after[at])
  claim unsigned(after) - unsigned(before) == place(at) * (after[at] - before[at])
}

// Adding a multiple of some of a number's words, at their own place, takes them into a product.
pub proof fn one_more_part(
  before: [u64],
  after: [u64],
  number: [u64],
  start: Int,
  end: Int,
  factor: Int,
) {
  require 0 <= start <= end <= number.size, start <= before.size == after.size
  require after[..start] == before[..start]
  require unsigned(after[start..])
    == unsigned(before[start..]) + unsigned(number[start..end]) * factor
  claim unsigned(after) - unsigned(before)
    == (unsigned(number[..end]) - unsigned(number[..start])) * factor

  part_changes(before, after, start, after.size)
  split_at(number[..end], start)
}

// How many times over a value has wrapped.
pub spec fn laps(value: Int, number: [u64]) -> Int {
  opaque

  claim if wraps_to(value, number) { value == unsigned(number) + result * place(number.size) }

  (value - unsigned(number)) / place(number.size)
}

pub proof fn wraps_by(value: Int, number: [u64], count: Int) {
  require value == unsigned(number) + count * place(number.size)
  claim wraps_to(value, number)
}

pub proof fn unwrapped(value: Int, number: [u64]) {
  require wraps_to(value, number), 0 <= value < place(number.size)
  claim unsigned(number) == value
}
