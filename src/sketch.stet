// The steps of a whole untangling, and the settling of their signs. That's slow, and doesn't change
// what they cost, so it's put off until a recipe is wanted.
import ./program { Operation, Step, count_buffers, has_fused_step }
import ./proofs/signs { are_alike }
import ./symbolic { Form, form_after, store }

type SignState =
  | open     // a buffer may end with the negative of its coefficient
  | settled  // the steps are just those of the recipe

pub type Sketch {
  pub readonly steps: List<Step>,
  pub readonly outputs: List<Size>,  // the buffer that has each coefficient
  signs: SignState,
}

// Only plain steps can have their signs settled afterward, so steps with a fused one among them
// have to come with theirs. Plain steps are always open, even if they came of a retracing, or of
// writing fused steps out. That gives every plain recipe its subtractions in the same order.
pub fn Sketch.new(take steps: List<Step>, take outputs: List<Size>) -> Sketch {
  signs: SignState = if has_fused_step(steps) { :settled } else { :open }
  Sketch { steps, outputs, signs }
}

// The steps of the recipe that starts from these products.
pub fn Sketch.signed_steps(self, products: [Form]) -> List<Step> {
  claim if succeeds { are_alike(result, @steps) }

  match @signs {
    :open => with_signs(@steps, products)
    :settled => copy @steps
  }
}

fn leads_negative(form: [Int]) -> Bool { form.first_where(entry => entry != 0) is some(..0) }

// Orders each subtraction so that the first entry of its result is positive. The two terms of a sum
// then never both need negating, and each coefficient comes out with the right sign.
fn with_signs(sketch: [Step], products: [Form]) -> List<Step> {
  claim if succeeds { are_alike(result, sketch) }

  var forms = copy products, steps = List<Step>()
  var is_negated = List.filled(count_buffers(sketch, products.size), false)
  for step in sketch {
    (first, second) = step.operation.sources()
    var operation = step.operation, negates = is_negated[first]
    if operation is :add(_, _) | :subtract(_, _) {
      adds = (operation is :add(_, _)) == (is_negated[first] == is_negated[second])
      operation = if adds { Operation.add(first, second) } else { :subtract(first, second) }
      if leads_negative(form_after(operation, forms)) {
        (operation, negates) = (:subtract(second, first), not negates)
      }
    }

    store(edit forms, step.target, form_after(operation, forms))
    is_negated[step.target] = negates
    steps.push(Step { ..step, operation })
  }

  steps
}
