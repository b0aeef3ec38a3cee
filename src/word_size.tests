import ./samples { step }

test "the extra word has to hold the sign too" {
  word_bits = each(8, 30, 62)
  (spare, is_signed, fits) = each((0, false, true), (0, true, false), (1, true, true))
  widths = [Width {}, Width { extra_bits: word_bits - spare, is_signed }]
  expect program_fits_words(Program { steps: [], widths, outputs: [] }, word_bits) == fits
}

test "a shift has to be within a word, and a constant has to fit in one" {
  (fitting, too_large) = each(
    (Operation.shift_left(1, 7), Operation.shift_left(1, 8)),
    (:shift_right(1, 7), :shift_right(1, 8)),
    (:add_shifted(0, 1, 7, :sum), :add_shifted(0, 1, 8, :sum)),
    (:divide(1, 255), :divide(1, 257)),
    (:add_multiple(0, 1, 255), :add_multiple(0, 1, 256)),
    (:add_multiple(0, 1, -255), :add_multiple(0, 1, -256)),
  )

  expect program_fits_words(Program { steps: [step(0, fitting)], widths: [], outputs: [] }, 8)
  expect not program_fits_words(Program { steps: [step(0, too_large)], widths: [], outputs: [] }, 8)
}

test "any program fits in 64-bit words" (program: Program) {
  expect program_fits_words(program, 64)
}
