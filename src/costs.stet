// What the user's word operations cost, and so what a recipe does.
import ./prices { are_offered, keeps_to_offer, recipe_price, steps_price }
import ./program { Bits, Operation, Step }
import ./recipe { Recipe }

const max_cost = 1_000_000

pub type Cost = Int where 0 <= it <= max_cost

// No recipe could beat schoolbook multiplication if that were free.
pub type ProductCost = Int where 1 <= it <= max_cost

// Some kinds of fused step, with their costs.
pub data Fusions { add_shifted: Cost? = none, add_multiple: Cost? = none }

pub fn Fusions.is_empty(self) -> Bool { @add_shifted is none and @add_multiple is none }

// The cost of each operation for one word, in any one unit. A subtraction counts as an addition.
pub data Costs {
  add: Cost,
  shift: Cost,
  divide: Cost,
  multiply: ProductCost,
  offered: Fusions = Fusions {},  // the fused steps that the user has
}

pub fn Costs.of(self, operation: Operation) -> Cost {
  match operation {
    :add(_, _) | :subtract(_, _) => @add
    :shift_left(_, _) | :shift_right(_, _) => @shift
    :divide(_, _) => @divide
    :add_shifted(_, _, _, _) => @offered.add_shifted else panic("a step isn't on offer")
    :add_multiple(_, _, _) => @offered.add_multiple else panic("a step isn't on offer")
  }
}

pub fn Costs.of_steps(self, steps: [Step]) -> Int {
  claim result == steps_price(steps, self)
  claim are_offered(steps, self)

  steps.sum(step => @of(step.operation))
}

// The cost of a recipe's steps, for each word in a piece. Untangling counts twice, since a product
// is twice as long as a piece.
pub fn Costs.of_recipe(self, recipe: Recipe) -> Int {
  claim result == recipe_price(recipe, self)
  claim keeps_to_offer(recipe, self)

  @of_steps(recipe.left.steps)
    + @of_steps(recipe.right.steps)
    + 2 * @of_steps(recipe.untangle.steps)
}

// The cheapest way to shift a buffer left, which may be to add it to itself.
pub fn Costs.left_shift(self, source: Size, bits: Bits) -> Operation {
  if bits == 1 and @add < @shift { :add(source, source) } else { :shift_left(source, bits) }
}

// Whether that many shifted additions cost less than one shift and as many plain ones.
pub fn Fusions.save_on_shift(self, costs: Costs, bits: Bits, additions: Int) -> Bool {
  @add_shifted is some(cost)
    and additions * cost < costs.of(costs.left_shift(0, bits)) + additions * costs.add
}
