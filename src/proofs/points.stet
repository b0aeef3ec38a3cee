// What's checked of an evaluation, and why it then gives an operand's value at each point.
import ../meaning { are_below, held, results, value_at, weight }
import ../point { Point }
import ../program { Program }
import ./forms { passes, program_is_sound, result_forms, value }
import ./products { singles, values_of_singles }

pub spec fn weights_of(point: Point, count: Int) -> [Int] {
  range_list(0, count).map(power => weight(point, count, power))
}

pub spec fn has_weights(program: Program, pieces: Int, points: [Point]) -> Bool {
  result_forms(program, singles(pieces)) == points.map(point => weights_of(point, pieces))
}

proof fn value_is_sum(form: [Int], x: [Int]) {
  claim value(form, x) == range_list(0, form.size).sum(at => held(form, at) * held(x, at))

  if form.size > 0 { value_is_sum(form[..form.size - 1], x) }
}

pub proof fn weights_give_values(program: Program, points: [Point], x: [Int], base: Int) {
  require passes(program, singles(x.size)), has_weights(program, x.size, points)
  require base >= 1, are_below(x, base)
  claim results(program, x) == points.map(point => value_at(point, x))

  values_of_singles(x)
  program_is_sound(program, singles(x.size), x, base)
  prove every point in points { value(weights_of(point, x.size), x) == value_at(point, x) } by {
    value_is_sum(weights_of(point, x.size), x)
  }
}
