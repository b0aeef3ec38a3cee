import ./point { usual_points }
import ./samples { fused_costs, points_of, step, typical_costs }
import ./symbolic { trace_program }

test "each result is the operand's value at its point" (choices: List<u8>, size: u8) {
  pieces = 2 + Int(size) % 7
  usual = usual_points(48, 20, 64)
  points = Set.of(choices.map(choice => usual[Int(choice) % usual.size])).keys()
  program = evaluate(points, pieces, typical_costs)
  expect trace_program(program, unknowns(pieces)) == points.filter_map(at => at.weights(pieces))
  expect program.steps.all(each_step => each_step.target >= pieces)
}

test "a point and its negative share their work, and 0 and infinity take none" {
  program = evaluate(points_of("0,1,-1,inf"), 3, typical_costs)
  expect program.steps == [step(3, :add(0, 2)), step(4, :add(3, 1)), step(3, :subtract(3, 1))]
  expect program.outputs == [0, 4, 3, 2]
}

test "a value is doubled by adding when shifts cost more" {
  program = evaluate(points_of("2"), 2, Costs { ..typical_costs, shift: 3 })
  expect program.steps == [step(2, :add(1, 1)), step(2, :add(2, 0))]
}

test "fused steps give the same values, and each kind that's added is only used if it pays" (
  choices: List<u8>,
  size: u8,
  prices: [u8; 4],
) {
  pieces = 2 + Int(size) % 7
  usual = usual_points(48, 20, 64)
  points = Set.of(choices.map(choice => usual[Int(choice) % usual.size])).keys()
  both = Fusions { add_shifted: prices[0] % 12, add_multiple: prices[1] % 12 }
  costs = Costs { ..typical_costs, add: prices[2] % 6, shift: prices[3] % 6, offered: both }
  one = each(Fusions { ..both, add_shifted: none }, Fusions { ..both, add_multiple: none })

  plain = evaluate(points, pieces, costs)
  var highest = costs.of_steps(plain.steps)
  for usable in [one, both] {
    program = evaluate(points, pieces, costs, usable)
    expect trace_program(program, unknowns(pieces)) == points.filter_map(at => at.weights(pieces))
    expect program.steps.all(each_step => each_step.target >= pieces)

    cost = Costs { ..costs, offered: usable }.of_steps(program.steps)
    expect cost <= highest
    expect cost < costs.of_steps(plain.steps) or program == plain
    highest = cost
  }
}

test "a shift that a point shares with its negative is fused into both, if that's cheaper" {
  expect evaluate(points_of("2,-2"), 2, fused_costs, fused_costs.offered).steps
    == [step(2, :add_shifted(0, 1, 1, :sum)), step(3, :add_shifted(0, 1, 1, :difference))]

  offered = Fusions { add_shifted: 3 }
  expect evaluate(points_of("2,-2"), 2, Costs { ..typical_costs, offered }, offered)
    == evaluate(points_of("2,-2"), 2, typical_costs)
}

test "weights with many digits are multiplied by" {
  offered = Fusions { add_multiple: 4 }
  expect evaluate(points_of("3"), 5, fused_costs, offered).steps.last_items(2)
    == [step(5, :add_multiple(5, 3, 27)), step(5, :add_multiple(5, 4, 81))]

  // The sum needs a buffer of its own before anything can be added to it in place.
  expect evaluate(points_of("1001"), 2, fused_costs, offered).steps
    == [step(2, :add(0, 1)), step(2, :add_multiple(2, 1, 1000))]
}

expect evaluate(points_of("1000000"), 5, typical_costs) fails :too_wide
expect evaluate(points_of("-9223372036854775807"), 2, typical_costs) fails :too_wide
