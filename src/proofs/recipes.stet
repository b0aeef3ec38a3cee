// What verification checks of a whole recipe, and why that's enough.
import ../meaning { are_below, assembled, leaves_pieces_alone, paired, results, runs_safely }
import ../program { Program }
import ../recipe { Recipe, Shape }
import ./forms { all_sized, form_in, passes, program_is_sound, result_forms, value, values }
import ./products {
  diagonals, diagonals_are_not_negative, diagonals_make_product, outer, outer_is_below, singles,
  value_of_outer, values_of_singles,
}

pub spec fn passes_evaluation(program: Program, pieces: Int, count: Int) -> Bool {
  passes(program, singles(pieces))
    and program.outputs.size == count
    and leaves_pieces_alone(program, pieces)
}

pub spec fn starting_forms(shape: Shape, left: Program, right: Program) -> [[Int]] {
  left_forms = result_forms(left, singles(shape.left))
  right_forms = result_forms(right, singles(shape.right))
  range_list(0, left_forms.size).map(at => outer(form_in(left_forms, at), form_in(right_forms, at)))
}

pub spec fn is_sound(recipe: Recipe) -> Bool {
  shape = recipe.shape
  count = shape.left + shape.right - 1
  start = starting_forms(shape, recipe.left, recipe.right)
  passes_evaluation(recipe.left, shape.left, count)
    and passes_evaluation(recipe.right, shape.right, count)
    and passes(recipe.untangle, start)
    and result_forms(recipe.untangle, start) == diagonals(shape.left, shape.right, count)
}

pub proof fn sound_recipe_multiplies(recipe: Recipe, a: [Int], b: [Int], base: Int) {
  require is_sound(recipe)
  require a.size == recipe.shape.left, are_below(a, base)
  require b.size == recipe.shape.right, are_below(b, base)

  spec products = paired(results(recipe.left, a), results(recipe.right, b))
  claim assembled(results(recipe.untangle, products), base)
    == assembled(a, base) * assembled(b, base)
  claim runs_safely(recipe.left, a, base) and runs_safely(recipe.right, b, base)
  claim runs_safely(recipe.untangle, products, base * base)
  claim every coefficient in results(recipe.untangle, products) { coefficient >= 0 }

  prove 0 <= a[0] < base
  values_of_singles(a)
  values_of_singles(b)
  program_is_sound(recipe.left, singles(a.size), a, base)
  program_is_sound(recipe.right, singles(b.size), b, base)

  left_forms = result_forms(recipe.left, singles(a.size))
  right_forms = result_forms(recipe.right, singles(b.size))
  start = starting_forms(recipe.shape, recipe.left, recipe.right)
  prove every at in 0..start.size { value(start[at], outer(a, b)) == products[at] } by {
    value_of_outer(left_forms[at], right_forms[at], a, b)
  }

  prove values(start, outer(a, b)) == products
  prove all_sized(start, outer(a, b).size)

  outer_is_below(a, b, base)
  program_is_sound(recipe.untangle, start, outer(a, b), base * base)
  diagonals_make_product(a, b, base)
  diagonals_are_not_negative(a, b, base, a.size + b.size - 1)
}
