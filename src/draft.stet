// Puts the parts of a recipe together, and has it verified.
import ./costs { Costs }
import ./design { Design }
import ./evaluation { evaluate }
import ./plan { Machine }
import ./point { Point }
import ./program { Operation, Program, Step }
import ./recipe { Recipe, Shape, product_forms, verify }
import ./symbolic { Form, fit_widths, form_after, store }
import ./tableau { Move, Tableau }
import ./temporaries { pack_temporaries }

// A recipe that only lacks its untangling.
pub type Draft {
  pub readonly shape: Shape,
  pub readonly points: List<Point>,
  pub readonly start: Tableau,
  left: Program,
  right: Program,
}

// Returns none if the values at these points are too wide.
pub fn Draft.of(shape: Shape, take points: List<Point>, costs: Costs) -> Draft? {
  require points.size == shape.coefficient_count()

  start = try Tableau.of(points)
  left = evaluate(points, shape.left, costs) catch _ { return none }
  right = evaluate(points, shape.right, costs) catch _ { return none }
  Draft { shape, points, start, left, right }
}

pub fn Draft.evaluation_cost(self, costs: Costs) -> Int {
  costs.of_steps(@left.steps) + costs.of_steps(@right.steps)
}

fn leads_negative(form: [Int]) -> Bool { form.first_where(entry => entry != 0) is some(..0) }

// Orders each subtraction so that the first entry of its result is positive. The two terms of a sum
// then never both need negating, and each coefficient comes out with the right sign.
fn with_signs(sketch: [Step], products: [Form]) -> List<Step> {
  var forms = copy products, steps = List<Step>()
  var is_negated = List.filled(products.size + plan.max_temporaries, false)
  for step in sketch {
    (first, second) = step.operation.sources()
    var operation = step.operation, negates = is_negated[first]
    if operation is :add(_, _) | :subtract(_, _) {
      adds = (operation is :add(_, _)) == (is_negated[first] == is_negated[second])
      operation = if adds { Operation.add(first, second) } else { :subtract(first, second) }
      if leads_negative(form_after(operation, forms)) {
        (operation, negates) = (:subtract(second, first), not negates)
      }
    }

    store(edit forms, step.target, form_after(operation, forms))
    is_negated[step.target] = negates
    steps.push(Step { ..step, operation })
  }

  steps
}

fn Draft.recipe(self, moves: [Move], machine: Machine) -> Recipe {
  sketch = @start.sketch(moves, machine)
  products = product_forms(@shape, @left, @right)
  steps = pack_temporaries(with_signs(sketch.steps, products), products.size)
  untangle = fit_widths(products, steps, sketch.outputs)
  Recipe { shape: @shape, left: @left, right: @right, untangle }
}

// The design for moves that finish the untangling. If it isn't right, that's a bug in the search.
pub fn Draft.design(self, moves: [Move], machine: Machine) -> Design {
  Design(@points, verify(@recipe(moves, machine)), machine.costs) catch flaw {
    panic("a recipe failed verification: {flaw}")
  }
}
