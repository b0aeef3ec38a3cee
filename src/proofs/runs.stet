// Why buffers of words follow the whole numbers that a verified recipe works on.
part of runner

spec data Values { all: List<Int> }

// What a program starts with, in buffers of `size` words and one more.
spec data Start { inputs: List<Int>, size: Size }

spec fn are_sized(buffers: [List<u64>], size: Int) -> Bool {
  every at in 0..buffers.size { buffers[at].size == size + 1 }
}

spec fn numbers_in(buffers: [List<u64>]) -> [Int] { buffers.map(buffer => signed(buffer)) }

// The first buffers have these values.
spec fn are_held(values: [Int], buffers: [List<u64>]) -> Bool {
  values.size <= buffers.size and every at in 0..values.size { signed(buffers[at]) == values[at] }
}

spec fn are_results(values: [Int], buffers: [List<u64>], outputs: [Size]) -> Bool {
  values.size == outputs.size and every at in 0..values.size {
    outputs[at] < buffers.size and signed(buffers[outputs[at]]) == values[at]
  }
}

// A number's lowest `count` pieces.
spec fn pieces_of(number: [u64], size: Size, count: Int) -> [Int] {
  claim result.size == max(count, 0)

  if count <= 0 { return [] }
  piece = if count * size <= number.size {
    unsigned(number[(count - 1) * size..count * size])
  } else {
    0
  }

  pieces_of(number, size, count - 1) + [piece]
}

proof fn place_of_piece(size: Size, power: Int) {
  require power >= 0
  claim place(size).power(power) == place(power * size)

  if power == 0 { return }
  place_of_piece(size, power - 1)
  place_of_sum((power - 1) * size, size)
}

proof fn pieces_make_number(number: [u64], size: Size, count: Int) {
  require count >= 0, count * size <= number.size
  claim assembled(pieces_of(number, size, count), place(size)) == unsigned(number[..count * size])
  claim are_below(pieces_of(number, size, count), place(size))

  if count == 0 { return }
  pieces_make_number(number, size, count - 1)
  place_of_piece(size, count - 1)
  split_at(number[..count * size], (count - 1) * size)
}

spec fn sign_of(number: [u64]) -> Int {
  claim signed(number) == unsigned(number) - result * place(number.size)

  if signed(number) < 0 { 1 } else { 0 }
}

// What the word arithmetic says of an operation's result.
spec fn is_word_result(operation: Operation, first: [u64], second: [u64], words: [u64]) -> Bool {
  size = words.size
  match operation {
    :add(_, _) => unsigned(first) + unsigned(second) == unsigned(words)
      or unsigned(first) + unsigned(second) == unsigned(words) + place(size)
      or wraps_to(unsigned(first) + unsigned(second), words)
    :subtract(_, _) => unsigned(first) - unsigned(second) == unsigned(words)
      or unsigned(first) - unsigned(second) == unsigned(words) - place(size)
    :shift_left(_, bits) => wraps_to(unsigned(first) * (1 << bits), words)
    :shift_right(_, bits) => 0 <= signed(first) - signed(words) * (1 << bits) < 1 << bits
    :divide(_, divisor) => signed(first) % divisor != 0 or wraps_to(signed(first) / divisor, words)
    :add_shifted(_, _, _, _) | :add_multiple(_, _, _) =>
      wraps_to(combined(operation, unsigned(first), unsigned(second)), words)
  }
}

// Two's complement lets the same arithmetic serve for signed numbers.
proof fn operation_wraps(operation: Operation, first: [u64], second: [u64], words: [u64]) {
  require first.size == second.size == words.size, is_word_result(operation, first, second, words)
  claim if divides_evenly(operation, signed(first)) {
    wraps_to(combined(operation, signed(first), signed(second)), words)
  }

  if not divides_evenly(operation, signed(first)) { return }
  value = combined(operation, signed(first), signed(second))
  match operation {
    // Each negative source is worth one lap less than it looks.
    :add(_, _) => {
      sum = unsigned(first) + unsigned(second)
      if sum == unsigned(words) { wraps_by(sum, words, 0) }
      if sum == unsigned(words) + place(words.size) { wraps_by(sum, words, 1) }
      wraps_by(value, words, laps(sum, words) - sign_of(first) - sign_of(second))
    }
    :subtract(_, _) => {
      borrow = if unsigned(first) < unsigned(second) { 1 } else { 0 }
      wraps_by(value, words, sign_of(second) - sign_of(first) - borrow)
    }
    :shift_left(_, bits) => wraps_by(
      value,
      words,
      laps(unsigned(first) * (1 << bits), words) - sign_of(first) * (1 << bits),
    )
    :add_shifted(_, _, _, _) | :add_multiple(_, _, _) => wraps_by(
      value,
      words,
      laps(combined(operation, unsigned(first), unsigned(second)), words)
        - combined(operation, sign_of(first), sign_of(second)),
    )
    :shift_right(_, _) => { prove value == signed(words) }
    else => {}
  }
}

// A value that keeps to its width loses nothing when it wraps to its buffer.
proof fn fits_in_buffer(value: Int, words: [u64], widths: [Width], buffer: Int) {
  require words.size > 0, wraps_to(value, words), fits(value, widths, buffer, place(words.size - 1))
  claim signed(words) == value

  half = (1 << 63) * place(words.size - 1)
  prove -half <= value < half
  prove -half <= signed(words) < half
  prove value - signed(words) == (laps(value, words) + sign_of(words)) * place(words.size)
}

proof fn step_is_held(
  step: Step,
  values: [Int],
  before: [List<u64>],
  after: [List<u64>],
  widths: [Width],
  size: Size,
) {
  require are_held(values, before), is_safe(step, values, widths, place(size))
  require step.target < after.size == before.size, are_sized(after, size)
  require every at in 0..after.size { at == step.target or after[at] == before[at] }
  require if is_exact(step.operation, numbers_in(before)) {
    wraps_to(result_of(step.operation, numbers_in(before)), after[step.target])
  }

  claim are_held(written(values, step.target, result_of(step.operation, values)), after)

  prove is_exact(step.operation, numbers_in(before))
  prove result_of(step.operation, numbers_in(before)) == result_of(step.operation, values)

  fits_in_buffer(result_of(step.operation, values), after[step.target], widths, step.target)
}

proof fn sum_only_grows(coefficients: [Int], base: Int, count: Int) {
  require base >= 1,
    0 <= count <= coefficients.size,
    every coefficient in coefficients { coefficient >= 0 }
  claim 0 <= assembled(coefficients[..count], base) <= assembled(coefficients, base)

  if coefficients.size == 0 { return }
  top = coefficients.size - 1
  sum_only_grows(coefficients[..top], base, min(count, top))
}

// The words of a coefficient that are past the end of the answer are 0.
proof fn coefficient_fits(
  coefficients: [Int],
  power: Int,
  words: [u64],
  size: Size,
  answer_size: Int,
) {
  require 0 <= power < coefficients.size,
    signed(words) == coefficients[power],
    power * size <= answer_size
  require every coefficient in coefficients { coefficient >= 0 }
  require assembled(coefficients, place(size)) < place(answer_size)

  spec kept = min(words.size, answer_size - power * size)
  claim assembled(coefficients[..power + 1], place(size))
    == assembled(coefficients[..power], place(size)) + unsigned(words[..kept]) * place(power * size)

  sum_only_grows(coefficients, place(size), power)
  sum_only_grows(coefficients, place(size), power + 1)
  place_of_piece(size, power)
  place_of_sum(power * size, answer_size - power * size)
  prove unsigned(words) == coefficients[power]
  prove unsigned(words) * place(power * size) < place(answer_size)
  split_at(words, kept)
  prove unsigned(words[kept..]) == 0
}
