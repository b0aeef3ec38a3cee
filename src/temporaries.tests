import ./samples { step }

test "values that are needed one after the other share a temporary" {
  expect pack_temporaries(
    [
      step(2, :shift_left(0, 1)),
      step(1, :add(1, 2)),
      step(3, :shift_left(0, 2)),
      step(1, :add(1, 3)),
    ],
    2,
  )
    == [
      step(2, :shift_left(0, 1)),
      step(1, :add(1, 2)),
      step(2, :shift_left(0, 2)),
      step(1, :add(1, 2)),
    ]
}

test "values that are needed together don't" {
  steps = [step(2, :shift_left(0, 1)), step(3, :shift_left(0, 2)), step(1, :add(2, 3))]
  expect pack_temporaries(steps, 2) == steps
}

test "temporaries can be numbered as they come into use, without sharing" {
  expect in_order_of_use(
    [step(4, :shift_left(0, 1)), step(1, :add(1, 4)), step(2, :shift_left(0, 2))],
    2,
  ) == [step(2, :shift_left(0, 1)), step(1, :add(1, 2)), step(3, :shift_left(0, 2))]
}
