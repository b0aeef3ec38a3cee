// A recipe that a run has finished and priced, and the way from there to a verified design.
import ./design { Design }
import ./draft { Draft }
import ./machine { Machine }
import ./prices { recipe_price, steps_price }
import ./program { Step, buffers_needed, count_buffers, has_fused_step }
import ./proofs/signs { signs_are_free }
import ./recipe { Recipe, product_forms, verify }
import ./sketch { Sketch }
import ./symbolic { Form, fit_widths }
import ./tableau { Move }

// All the steps of a recipe, whether they came of a search, of a retracing or of writing fused
// steps out. That's enough to rank it, and takes much less time than verifying it.
pub type Find {
  pub readonly draft: Frozen<Draft>,
  pub readonly sketch: Sketch,
  pub readonly cost: Int,
  pub readonly temporaries: Int,
  pub readonly is_fused: Bool,
}
  // The cost and the temporaries are those of its own steps.
  claim @cost
    == steps_price(@draft.left.steps, @draft.costs)
      + steps_price(@draft.right.steps, @draft.costs)
      + 2 * steps_price(@sketch.steps, @draft.costs)
  claim @temporaries
    == buffers_needed(@sketch.steps, @draft.shape.coefficient_count())
      - @draft.shape.coefficient_count()
  claim @is_fused
    == (has_fused_step(@draft.left.steps)
      or has_fused_step(@draft.right.steps)
      or has_fused_step(@sketch.steps))

// The find for moves that finish the untangling.
pub fn Find.new(draft: Frozen<Draft>, moves: [Move], machine: Machine) -> Find {
  claim identical(result.draft, draft)

  priced(draft, draft.start.sketch(moves, machine))
}

// The same untangling, with another draft's evaluation at the same points.
pub fn Find.with_draft(self, draft: Frozen<Draft>) -> Find {
  claim identical(result.draft, draft)

  priced(draft, @sketch)
}

// The same recipe, with other steps that leave its coefficients in the same buffers.
pub fn Find.with_steps(self, take steps: List<Step>) -> Find {
  claim identical(result.draft, @draft)

  priced(@draft, Sketch(steps, @sketch.outputs))
}

fn priced(draft: Frozen<Draft>, take sketch: Sketch) -> Find {
  (count, costs) = (draft.shape.coefficient_count(), draft.costs)
  cost = costs.of_steps(draft.left.steps)
    + costs.of_steps(draft.right.steps)
    + 2 * costs.of_steps(sketch.steps)
  temporaries = count_buffers(sketch.steps, count) - count
  is_fused = has_fused_step(draft.left.steps)
    or has_fused_step(draft.right.steps)
    or has_fused_step(sketch.steps)
  Find { draft, sketch, cost, temporaries, is_fused }
}

pub fn Find.products(self) -> List<Form> { product_forms(@draft.shape, @draft.left, @draft.right) }

// Settles the signs, and works out the widths. It isn't verified yet.
fn Find.recipe(self) -> Recipe {
  claim result.shape == @draft.shape and recipe_price(result, @draft.costs) == @cost
  claim result.untangle.widths.size == @draft.shape.coefficient_count() + @temporaries

  {
    products = @products()
    steps = @sketch.signed_steps(products)
    proof signs_are_free(steps, @sketch.steps, products.size, @draft.costs)
    untangle = fit_widths(products, steps, @sketch.outputs)
    Recipe { shape: @draft.shape, left: @draft.left, right: @draft.right, untangle }
  } catch flaw {
    panic("a find's widths can't be worked out: {flaw}")
  }
}

// Whether the recipe fits the draft's words. Working out its widths is slow, so that's skipped if
// any would do.
pub fn Find.fits_words(self) -> Bool {
  @draft.headroom.is_ample() or @recipe().fits_words(@draft.word_bits)
}

// Whether the recipe that these moves finish fits the draft's words.
pub fn moves_fit_words(draft: Frozen<Draft>, moves: [Move], machine: Machine) -> Bool {
  draft.headroom.is_ample() or Find(draft, moves, machine).fits_words()
}

// Whether this leaves no reason to want the other, whatever the buffer limit, and with or without
// fused steps.
pub fn Find.is_as_good_as(self, other: Find) -> Bool {
  @cost <= other.cost and @temporaries <= other.temporaries and (other.is_fused or not @is_fused)
}

// Whether a design is for the same request as a find, and ranks the same.
pub spec fn is_design_of(design: Design, find: Find) -> Bool {
  design.cost == find.cost
    and design.temporaries() == find.temporaries
    and design.points == find.draft.points
    and design.costs == find.draft.costs
    and design.word_bits == find.draft.word_bits
    and design.verified.recipe.shape == find.draft.shape
}

// Writes a find out in full, and verifies it. If it isn't right, that's a bug in the search.
pub fn Find.design(self) -> Design {
  claim is_design_of(result, self)

  Design(@draft.points, verify(@recipe()), @draft.costs, @draft.word_bits) catch flaw {
    panic("a recipe failed verification: {flaw}")
  }
}
