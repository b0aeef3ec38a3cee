// Decides whether a recipe fits a library's words. Every function with "fits_words" or "fit_words"
// in its name comes down to the check here, and is exact. What speaks of headroom is only a guide.
import ./meaning { fits, suits_words }
import ./program { Operation, Program, Width }

pub type WordBits = Int where 8 <= it <= 64

// Whether the extra word holds the extra bits, and the sign if there is one.
fn width_fits(width: Width, word_bits: WordBits) -> Bool {
  width.extra_bits + Int(width.is_signed) <= word_bits
}

// A step is only priced for a shift within a word, or a constant of one word.
fn constant_fits(operation: Operation, word_bits: WordBits) -> Bool {
  match operation {
    :add(_, _) | :subtract(_, _) => true
    :shift_left(_, bits) | :shift_right(_, bits) | :add_shifted(_, _, bits, _) => bits < word_bits
    :divide(_, divisor) => divisor < i128(1) << word_bits
    :add_multiple(_, _, factor) => factor.abs() < i128(1) << word_bits
  }
}

pub fn program_fits_words(program: Program, word_bits: WordBits) -> Bool {
  claim result == suits_words(program, word_bits)

  program.widths.all(width => width_fits(width, word_bits))
    and program.steps.all(step => constant_fits(step.operation, word_bits))
}

// A value that keeps to its width can't overflow a buffer that's allocated with one extra word.
// `unit` is the least number that's too large for the other words.
pub proof fn fits_extra_word(
  program: Program,
  word_bits: WordBits,
  buffer: Size,
  value: Int,
  unit: Int,
) {
  require suits_words(program, word_bits), unit > 0, fits(value, program.widths, buffer, unit)

  spec limit = (1 << word_bits) * unit
  claim if program.widths[buffer].is_signed {
    -limit <= 2 * value < limit
  } else {
    0 <= value < limit
  }
}
