// A plain way to write fused steps out, for other modules' tests. It shares no code with
// src/unfusing.
import ./costs { Costs }
import ./design { Design }
import ./digits { Digits }
import ./program { Step, has_fused_step }
import ./recipe { Recipe, product_forms }
import ./symbolic { fit_widths }

// A fused step, as shifts into `spare` and additions or subtractions. It leaves any other as it is.
fn written_out(step: Step, spare: Size) -> List<Step> {
  var steps = List<Step>()
  match step.operation {
    :add_shifted(y, z, bits, signs) => {
      steps.push(Step { target: spare, operation: :shift_left(z, bits) })
      steps.push(Step {
        ..step,
        operation: match signs {
          :sum => :add(y, spare)
          :difference => :subtract(y, spare)
          :reversed => :subtract(spare, y)
        },
      })
    }
    :add_multiple(y, z, factor) => for digit in Digits(factor.abs()) {
      if digit.exponent > 0 {
        steps.push(Step { target: spare, operation: :shift_left(z, digit.exponent) })
      }

      term = if digit.exponent > 0 { spare } else { z }
      adds = digit.is_negative == (factor < 0)
      steps.push(Step { ..step, operation: if adds { :add(y, term) } else { :subtract(y, term) } })
    }
    else => steps.push(step)
  }

  steps
}

// A design's cost with the chosen steps of its untangling written out in one more temporary. It's
// none if that doesn't fit.
pub fn cost_written_out(design: Design, is_chosen: fn(Size) -> Bool) -> Int? {
  recipe = design.verified.recipe
  spare = recipe.untangle.widths.size
  var steps = List<Step>()
  for at, step in recipe.untangle.steps {
    steps.append(if is_chosen(at) { written_out(step, spare) } else { [step] })
  }

  // Every buffer starts with a value, so that the spare one may be written before the others.
  var forms = product_forms(recipe.shape, recipe.left, recipe.right)
  forms.grow_to(spare + 1, forms[0].map(_ => 0))
  rewritten = Recipe { ..recipe, untangle: fit_widths(forms, steps, recipe.untangle.outputs) }
  if rewritten.fits_words(design.word_bits) { design.costs.of_recipe(rewritten) } else { none }
}

// What it adds to write out an evaluation's fused step. That has no limit on its buffers.
pub fn surcharge(step: Step, costs: Costs) -> Int {
  costs.of_steps(written_out(step, 99)) - costs.of(step.operation)
}

// No one step of its untangling could be written out to make a cheaper recipe that fits.
pub fn expect_no_dear_step(design: Design) {
  for chosen, step in design.verified.recipe.untangle.steps {
    if has_fused_step([step]) and cost_written_out(design, at => at == chosen) is some(cost) {
      expect design.cost <= cost
    }
  }
}
