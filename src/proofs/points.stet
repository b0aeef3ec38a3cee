// What's checked of an evaluation, and why it then gives an operand's value at each point.
import ../meaning { are_below, results, value_at, weight }
import ../point { Point }
import ../program { Program }
import ./forms { passes, program_is_sound, result_forms }
import ./products { singles, values_of_singles }

pub spec fn weights_of(point: Point, count: Int) -> [Int] {
  range_list(0, count).map(power => weight(point, count, power))
}

pub spec fn has_weights(program: Program, pieces: Int, points: [Point]) -> Bool {
  result_forms(program, singles(pieces)) == points.map(point => weights_of(point, pieces))
}

pub proof fn weights_give_values(program: Program, points: [Point], x: [Int], base: Int) {
  require passes(program, singles(x.size)), has_weights(program, x.size, points)
  require base >= 1, are_below(x, base)
  claim results(program, x) == points.map(point => value_at(point, x))

  values_of_singles(x)
  program_is_sound(program, singles(x.size), x, base)
}
