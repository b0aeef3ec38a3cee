// Why shifting each word, and passing on the bits that leave it, shifts the whole number.
import ../numbers { place, radix, signed, unsigned, wraps_to }
import ./places { signed_top }

proof fn left_word(word: u64, below: u64, bits: Int) {
  require 0 < bits < 64
  claim ((word <<% bits) | (below >> (64 - bits))) + (word >> (64 - bits)) * radix()
    == word * (1 << bits) + (below >> (64 - bits))
}

pub proof fn spilled_word(word: u64, spill: u64, bits: Int) {
  require 0 < bits < 64, spill < 1 << bits
  claim ((word <<% bits) | spill) + (word >> (64 - bits)) * radix() == word * (1 << bits) + spill
  claim word >> (64 - bits) < 1 << bits
}

spec fn is_shifted_left(before: [u64], after: [u64], bits: Int) -> Bool {
  0 < bits < 64
    and 0 < before.size == after.size
    and after[0] == before[0] <<% bits
    and every at in 1..after.size {
      after[at] == (before[at] <<% bits) | (before[at - 1] >> (64 - bits))
    }
}

proof fn left_words(before: [u64], after: [u64], bits: Int, count: Int) {
  require is_shifted_left(before, after, bits), 1 <= count <= after.size
  claim unsigned(before[..count]) * (1 << bits)
    == unsigned(after[..count]) + (before[count - 1] >> (64 - bits)) * place(count)

  if count == 1 {
    left_word(before[0], 0, bits)
  } else {
    left_words(before, after, bits, count - 1)
    left_word(before[count - 1], before[count - 2], bits)
  }
}

pub proof fn shifted_left(before: [u64], after: [u64], bits: Int) {
  require is_shifted_left(before, after, bits)
  claim wraps_to(unsigned(before) * (1 << bits), after)

  left_words(before, after, bits, after.size)
}

spec fn low_bits(word: u64, bits: Int) -> Int {
  require 0 < bits < 64
  claim 0 <= result < 1 << bits

  Int(word) % (1 << bits)
}

proof fn right_word(word: u64, above: u64, bits: Int) {
  require 0 < bits < 64
  claim ((word >> bits) | (above <<% (64 - bits))) * (1 << bits) + low_bits(word, bits)
    == word + low_bits(above, bits) * radix()
}

proof fn top_word(word: u64, bits: Int) {
  require 0 < bits < 64
  claim (Int.wrap(word) >> bits) * (1 << bits) + low_bits(word, bits) == Int.wrap(word)
}

spec fn is_shifted_right(before: [u64], after: [u64], bits: Int) -> Bool {
  0 < bits < 64
    and 0 < before.size == after.size
    and after[after.size - 1] == u64.wrap(Int.wrap(before[after.size - 1]) >> bits)
    and every at in 0..after.size - 1 {
      after[at] == (before[at] >> bits) | (before[at + 1] <<% (64 - bits))
    }
}

proof fn right_words(before: [u64], after: [u64], bits: Int, count: Int) {
  require is_shifted_right(before, after, bits), 0 <= count < after.size
  claim unsigned(after[..count]) * (1 << bits) + low_bits(before[0], bits)
    == unsigned(before[..count]) + low_bits(before[count], bits) * place(count)

  if count == 0 { return }
  right_words(before, after, bits, count - 1)
  right_word(before[count - 1], before[count], bits)
}

pub proof fn shifted_right(before: [u64], after: [u64], bits: Int) {
  require is_shifted_right(before, after, bits)
  claim 0 <= signed(before) - signed(after) * (1 << bits) < 1 << bits

  top = after.size - 1
  right_words(before, after, bits, top)
  top_word(before[top], bits)
  signed_top(after)
  prove Int.wrap(after[top]) == Int.wrap(before[top]) >> bits
  prove signed(before) - signed(after) * (1 << bits) == low_bits(before[0], bits)
}
