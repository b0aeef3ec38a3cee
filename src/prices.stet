// What the user would pay for a recipe, step by step. The claims about costs are stated in these
// terms, and none of this is built.
import ./costs { Costs }
import ./program { Operation, Step }
import ./recipe { Recipe }

// For one word.
pub spec fn operation_price(operation: Operation, costs: Costs) -> Int {
  match operation {
    :add(_, _) | :subtract(_, _) => costs.add
    :shift_left(_, _) | :shift_right(_, _) => costs.shift
    :divide(_, _) => costs.divide
  }
}

// For one word.
pub spec fn steps_price(steps: [Step], costs: Costs) -> Int {
  steps.sum(step => operation_price(step.operation, costs))
}

// For each word in a piece. A product has two words for each of those.
pub spec fn recipe_price(recipe: Recipe, costs: Costs) -> Int {
  steps_price(recipe.left.steps, costs)
    + steps_price(recipe.right.steps, costs)
    + 2 * steps_price(recipe.untangle.steps, costs)
}
