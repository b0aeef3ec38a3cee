// A verified recipe, with what's printed about it.
import ./costs { Costs }
import ./point { Point }
import ./prices { recipe_price }
import ./recipe { Verified }

pub type Design {
  pub readonly points: List<Point>,
  pub readonly verified: Verified,
  pub readonly costs: Costs,
  pub readonly cost: Int,
}
  // The cost is that of the recipe's own steps.
  claim @cost == recipe_price(@verified.recipe, @costs)

pub fn Design.new(take points: List<Point>, take verified: Verified, costs: Costs) -> Design {
  claim result.points == old points and result.verified == old verified and result.costs == costs

  cost = costs.of_recipe(verified.recipe)
  Design { points, verified, costs, cost }
}

pub fn Design.temporaries(self) -> Int { @verified.recipe.temporaries() }
