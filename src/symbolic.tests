fn one_step(operation: Operation, width: Width) -> Program {
  Program { steps: [Step { target: 1, operation }], widths: [wide, width], outputs: [1] }
}

const wide = Width { extra_bits: 62, is_signed: true }

test "a division has to be exact for every unknown" {
  expect trace_program(one_step(:divide(0, 3), wide), [[6, -9]]) == [[2, -3]]
  expect trace_program(one_step(:divide(0, 3), wide), [[7, 2]]) fails :remainder
  expect trace_program(one_step(:shift_right(0, 2), wide), [[4, -12]]) == [[1, -3]]
  expect trace_program(one_step(:shift_right(0, 2), wide), [[6, -2]]) fails :remainder
}

test "a stated width has to hold the highest value and the lowest" {
  doubling = one_step(:add(0, 0), Width { extra_bits: 3 })
  expect trace_program(doubling, [[3, 1]]) == [[6, 2]]
  expect trace_program(doubling, [[3, 2]]) fails :too_wide
  expect trace_program(doubling, [[3, -1]]) fails :too_wide

  signed = one_step(:add(0, 0), Width { extra_bits: 3, is_signed: true })
  expect trace_program(signed, [[4, -4]]) == [[8, -8]]
  expect trace_program(signed, [[4, -5]]) fails :too_wide
}

test "a coefficient that overflows is too wide" {
  expect trace_program(one_step(:shift_left(0, 62), wide), [[4]]) fails :too_wide
  expect fit_widths(
    [[1, 1]],
    [Step { target: 0, operation: :shift_left(0, 62) }],
    [0],
  ) fails :too_wide
}

test "only a fused step's result has to fit, and not its bracketed value" {
  narrow = Program {
    steps: [Step { target: 2, operation: :add_shifted(0, 1, 62, :reversed) }],
    widths: [wide, wide, wide],
    outputs: [2],
  }

  expect trace_program(narrow, [[1 << 62], [2]]) == [[1 << 62]]
  expect trace_program(narrow, [[(1 << 62) - 1], [2]]) fails :too_wide
  expect trace_program(narrow, [[0], [4]]) fails :too_wide
}

test "a multiple can only be added to a buffer that holds a value" {
  expect trace_program(one_step(:add_multiple(1, 0, -3), wide), [[1, 2], [3, 1]]) == [[0, -5]]
  expect trace_program(one_step(:add_multiple(1, 0, -3), wide), [[1, 2]]) fails :unset_buffer
}

test "a buffer can't be read before it's written" {
  expect trace_program(one_step(:add(0, 1), wide), [[1]]) fails :unset_buffer
  expect trace_program(Program { steps: [], widths: [wide, wide], outputs: [1] }, [
    [1],
  ]) fails :unset_buffer
}

test "fitted widths are the narrowest that pass" {
  steps = [
    Step { target: 2, operation: :shift_left(0, 2) },
    Step { target: 2, operation: :subtract(1, 2) },
    Step { target: 1, operation: :add(0, 1) },
  ]
  fitted = fit_widths(unknowns(2), steps, [2, 1])
  expect fitted.widths
    == [Width {}, Width { extra_bits: 1 }, Width { extra_bits: 2, is_signed: true }]
  expect trace_program(fitted, unknowns(2)) == [[-4, 1], [1, 1]]
}

expect product_form([1, -2], [3, 0, 5]) == [3, 0, 5, -6, 0, -10]
