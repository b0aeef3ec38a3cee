// What the user would pay for a recipe, step by step. The claims about costs are stated in these
// terms, and none of this is built.
import ./costs { Costs }
import ./program { Operation, Program, Step }
import ./recipe { Recipe, Shape }

// For one word. A kind that isn't on offer has no price, and `are_offered` rules it out.
pub spec fn operation_price(operation: Operation, costs: Costs) -> Int {
  match operation {
    :add(_, _) | :subtract(_, _) => costs.add
    :shift_left(_, _) | :shift_right(_, _) => costs.shift
    :divide(_, _) => costs.divide
    :add_shifted(_, _, _, _) => costs.offered.add_shifted else 0
    :add_multiple(_, _, _) => costs.offered.add_multiple else 0
  }
}

// Each fused step is of a kind that the user gave a cost for.
pub spec fn are_offered(steps: [Step], costs: Costs) -> Bool {
  every step in steps {
    (if step.operation is :add_shifted(_, _, _, _) { costs.offered.add_shifted is not none })
      and (if step.operation is :add_multiple(_, _, _) { costs.offered.add_multiple is not none })
  }
}

pub spec fn keeps_to_offer(recipe: Recipe, costs: Costs) -> Bool {
  are_offered(recipe.left.steps, costs)
    and are_offered(recipe.right.steps, costs)
    and are_offered(recipe.untangle.steps, costs)
}

// For one word.
pub spec fn steps_price(steps: [Step], costs: Costs) -> Int {
  steps.sum(step => operation_price(step.operation, costs))
}

// For each word in a piece. A product has two words for each of those.
pub spec fn recipe_price(recipe: Recipe, costs: Costs) -> Int {
  steps_price(recipe.left.steps, costs)
    + steps_price(recipe.right.steps, costs)
    + 2 * steps_price(recipe.untangle.steps, costs)
}

// The words in one of an evaluation's results, for pieces of n words.
pub spec fn factor_words(program: Program, output: Int, n: Int) -> Int {
  buffer = program.outputs.get(output) else return n
  width = program.widths.get(buffer) else return n
  if width.extra_bits > 0 or width.is_signed { n + 1 } else { n }
}

// A recipe's first `count` products, by schoolbook multiplication.
pub spec fn products_price(recipe: Recipe, costs: Costs, count: Int, n: Int) -> Int {
  if count <= 0 { return 0 }
  products_price(recipe, costs, count - 1, n)
    + costs.multiply * factor_words(recipe.left, count - 1, n)
      * factor_words(recipe.right, count - 1, n)
}

// A whole multiplication by the recipe, for pieces of n words. It evaluates, multiplies, untangles,
// and adds each coefficient into the answer. Every step takes in its buffer's extra word.
pub spec fn price_by_recipe(recipe: Recipe, costs: Costs, n: Int) -> Int {
  count = recipe.shape.left + recipe.shape.right - 1
  (n + 1) * (steps_price(recipe.left.steps, costs) + steps_price(recipe.right.steps, costs))
    + products_price(recipe, costs, count, n)
    + (2 * n + 1) * steps_price(recipe.untangle.steps, costs)
    + (2 * n + 1) * count * costs.add
}

// Each word of one operand times each word of the other.
pub spec fn price_by_schoolbook(shape: Shape, costs: Costs, n: Int) -> Int {
  costs.multiply * (shape.left * n) * (shape.right * n)
}

// The recipe beats schoolbook multiplication at this size and every larger one, and at no smaller.
pub spec fn wins_from(recipe: Recipe, costs: Costs, size: Int) -> Bool {
  size >= 1 and every n: Int {
    if n >= 1 {
      (price_by_recipe(recipe, costs, n) < price_by_schoolbook(recipe.shape, costs, n))
        == (n >= size)
    }
  }
}
