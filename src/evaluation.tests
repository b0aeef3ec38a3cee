import ./point { usual_points }
import ./samples { points_of, step, typical_costs }
import ./symbolic { trace_program }

test "each result is the operand's value at its point" (choices: List<u8>, size: u8) {
  pieces = 2 + Int(size) % 7
  usual = usual_points(48, 20)
  points = Set.of(choices.map(choice => usual[Int(choice) % usual.size])).keys()
  program = evaluate(points, pieces, typical_costs)
  expect trace_program(program, unknowns(pieces)) == points.filter_map(at => at.weights(pieces))
  expect program.steps.all(each_step => each_step.target >= pieces)
}

test "a point and its negative share their work, and 0 and infinity take none" {
  program = evaluate(points_of("0,1,-1,inf"), 3, typical_costs)
  expect program.steps == [step(3, :add(0, 2)), step(4, :add(3, 1)), step(3, :subtract(3, 1))]
  expect program.outputs == [0, 4, 3, 2]
}

test "a value is doubled by adding when shifts cost more" {
  program = evaluate(points_of("2"), 2, Costs { ..typical_costs, shift: 3 })
  expect program.steps == [step(2, :add(1, 1)), step(2, :add(2, 0))]
}

expect evaluate(points_of("1000000"), 5, typical_costs) fails :too_wide
expect evaluate(points_of("-9223372036854775807"), 2, typical_costs) fails :too_wide
