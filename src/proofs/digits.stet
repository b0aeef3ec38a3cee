// How a number's short digits lie across its words.
part of digit_products

spec fn digit_place(power: Int) -> Int {
  claim result >= 1

  if power <= 0 { 1 } else { (1 << digit_bits) * digit_place(power - 1) }
}

// The words from `at` on, which may be past the end.
spec fn words_from(number: [u64], at: Int) -> Int {
  claim result >= 0

  if 0 <= at < number.size { unsigned(number[at..]) } else { 0 }
}

// What's left of a number without the digits below this one.
spec fn digits_from(number: [u64], power: Int) -> Int {
  opaque

  claim result >= 0

  if power < 0 { return 0 }
  words_from(number, power * digit_bits / 64) / (1 << (power * digit_bits % 64))
}

// There are zeros past both ends.
spec fn digit_of(number: [u64], power: Int) -> Int {
  opaque

  claim 0 <= result < 1 << digit_bits
  claim if power < 0 or power * digit_bits >= 64 * number.size { result == 0 }

  digits_from(number, power) % (1 << digit_bits)
}

// The value of a number's lowest `count` digits.
spec fn digits_value(number: [u64], count: Int) -> Int {
  if count <= 0 { return 0 }
  digits_value(number, count - 1) + digit_of(number, count - 1) * digit_place(count - 1)
}

// The value of sums that stand in the places of digits.
spec fn columns_value(columns: [u64]) -> Int {
  last = columns.last() else return 0
  columns_value(columns[..columns.size - 1]) + last * digit_place(columns.size - 1)
}

// No bit is set from this digit up.
spec fn ends_at(number: [u64], power: Int) -> Bool {
  at = power * digit_bits / 64
  power >= 0
    and at < number.size
    and number[at] < 1 << (power * digit_bits % 64)
    and every above in at + 1..number.size { number[above] == 0 }
}

proof fn place_of_digit(power: Int) {
  require power >= 0
  claim digit_place(power) == place(power * digit_bits / 64) * (1 << (power * digit_bits % 64))

  if power == 0 { return }
  place_of_digit(power - 1)
  shift = (power - 1) * digit_bits % 64
  prove (1 << shift) * (1 << digit_bits)
    == (1 << ((shift + digit_bits) % 64)) * (if shift + digit_bits >= 64 { radix() } else { 1 })
}

proof fn enough_digits(word_count: Int, count: Int) {
  require 0 <= 64 * word_count <= digit_bits * count
  claim place(word_count) <= digit_place(count)

  place_of_digit(count)
}

spec fn word_at(number: [u64], at: Int) -> u64 { number.get(at) else 0 }

proof fn lowest_word(number: [u64], at: Int) {
  require at >= 0
  claim words_from(number, at) == word_at(number, at) + radix() * words_from(number, at + 1)

  if at < number.size { split_at(number[at..], 1) }
}

proof fn digit_in_words(word: u64, above: u64, rest: Int, shift: Int) {
  require rest >= 0, 0 <= shift < 64

  spec bits = (word >> shift) | ((above <<% 1) <<% (63 - shift))
  claim (word + radix() * (above + radix() * rest)) / (1 << shift) % (1 << digit_bits)
    == bits & ((1 << digit_bits) - 1)

  prove bits == Int(word) / (1 << shift) + Int(above) % (1 << shift) * (1 << (64 - shift))

  higher = Int(above) / (1 << shift) + (1 << (64 - shift)) * rest
  prove (word + radix() * (above + radix() * rest)) / (1 << shift) == bits + radix() * higher
}

proof fn digit_is_in_two_words(number: [u64], power: Size) {
  spec at = power * digit_bits / 64
  spec shift = power * digit_bits % 64
  claim digit_of(number, power)
    == ((word_at(number, at) >> shift) | ((word_at(number, at + 1) <<% 1) <<% (63 - shift)))
      & ((1 << digit_bits) - 1)

  lowest_word(number, at)
  digit_in_words(word_at(number, at), word_at(number, at + 1), words_from(number, at + 2), shift)
}

proof fn digit_is_split(word: u64, value: Digit, shift: Int) {
  require 0 <= shift < 64, word < 1 << shift

  spec low = word | (u64(value) <<% shift)
  spec high = (u64(value) >> 1) >> (63 - shift)
  claim low + radix() * high == word + value * (1 << shift)
  claim if shift + digit_bits < 64 {
    low < 1 << (shift + digit_bits) and high == 0
  } else {
    high < 1 << (shift + digit_bits - 64)
  }
}

proof fn one_digit_fewer(word: u64, rest: Int, shift: Int) {
  require rest >= 0, 0 <= shift < 64
  claim (word + radix() * rest) / (1 << shift) / (1 << digit_bits)
    == (if shift + digit_bits < 64 { word + radix() * rest } else { rest })
      / (1 << ((shift + digit_bits) % 64))
}

proof fn digits_and_rest(number: [u64], count: Int) {
  require count >= 0
  claim unsigned(number)
    == digits_value(number, count) + digits_from(number, count) * digit_place(count)

  if count == 0 { return }
  digits_and_rest(number, count - 1)
  at = (count - 1) * digit_bits / 64
  lowest_word(number, at)
  one_digit_fewer(word_at(number, at), words_from(number, at + 1), (count - 1) * digit_bits % 64)
  prove digits_from(number, count - 1)
    == digit_of(number, count - 1) + (1 << digit_bits) * digits_from(number, count)
}

proof fn all_digits(number: [u64], count: Int) {
  require count * digit_bits >= 64 * number.size
  claim digits_value(number, count) == unsigned(number)

  digits_and_rest(number, count)
}
