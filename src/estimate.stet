// Estimates when a recipe, with schoolbook multiplication for its products, beats schoolbook
// multiplication of the whole operands.
import ./costs { Costs }
import ./prices { factor_words, price_by_recipe, price_by_schoolbook, products_price }
import ./program { Program, Width }
import ./recipe { Recipe }

// For pieces of n words, schoolbook multiplication costs `schoolbook` n^2, and the recipe costs
// `products` n^2 + `per_word` n + `fixed`.
pub data Estimate { schoolbook: Int, products: Int, per_word: Int, fixed: Int }
  where 0 <= products < schoolbook, 0 <= fixed <= per_word

pub spec fn Estimate.describes(self, recipe: Recipe, costs: Costs) -> Bool {
  every n: Int {
    @schoolbook * n * n == price_by_schoolbook(recipe.shape, costs, n)
      and @products * n * n + @per_word * n + @fixed == price_by_recipe(recipe, costs, n)
  }
}

// 1 if a result is a word longer than a piece, and otherwise 0.
fn extra_words(program: Program, output: Size) -> Int {
  claim every n: Int { factor_words(program, output, n) == n + result }

  Int(program.widths[program.outputs[output]] != Width {})
}

// An evaluation step works on n + 1 words. An untangling step works on 2n + 1, and so does adding a
// coefficient into the answer.
pub fn Estimate.new(recipe: Recipe, costs: Costs) -> Estimate {
  claim result.describes(recipe, costs)

  count = recipe.shape.coefficient_count()
  short_steps = costs.of_steps(recipe.left.steps) + costs.of_steps(recipe.right.steps)
  long_steps = costs.of_steps(recipe.untangle.steps) + count * costs.add

  var per_word = short_steps + 2 * long_steps, fixed = short_steps + long_steps
  for output in 0..count {
    invariant every n: Int {
      products_price(recipe, costs, output, n)
        == output * costs.multiply * n * n
          + (per_word - short_steps - 2 * long_steps) * n
          + (fixed - short_steps - long_steps)
    }

    (left, right) = (extra_words(recipe.left, output), extra_words(recipe.right, output))
    per_word += (left + right) * costs.multiply
    fixed += left * right * costs.multiply
  }

  Estimate {
    schoolbook: recipe.shape.left * recipe.shape.right * costs.multiply,
    products: count * costs.multiply,
    per_word,
    fixed,
  }
}

pub fn Estimate.schoolbook_cost(self, words: Int) -> i128 {
  claim result == @schoolbook * words * words

  i128(@schoolbook) * words * words
}

pub fn Estimate.recipe_cost(self, words: Int) -> i128 {
  claim result == @products * words * words + @per_word * words + @fixed

  i128(@products) * words * words + i128(@per_word) * words + @fixed
}

spec fn wins_at(estimate: Estimate, n: Int) -> Bool {
  estimate.products * n * n + estimate.per_word * n + estimate.fixed < estimate.schoolbook * n * n
}

// The fewest words in a piece for which the recipe is cheaper.
pub fn Estimate.crossover(self) -> Int {
  claim result >= 1
  claim every words: Int {
    if words >= 1 { wins_at(self, words) == (words >= result) }
  }

  // Below this, the saving doesn't even pay for the part that grows with the size.
  saving = @schoolbook - @products
  words = @per_word / saving + 1
  if (saving * words - @per_word) * words > @fixed { words } else { words + 1 }
}
