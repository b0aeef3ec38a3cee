// The part of a recipe that its points decide, which all the untanglings for those points share.
import ./costs { Costs, Fusions }
import ./evaluation { evaluate }
import ./headroom { Headroom }
import ./machine { Machine }
import ./point { Point }
import ./program { Program }
import ./recipe { Shape }
import ./tableau { Tableau }
import ./word_size { WordBits }

// A recipe that only lacks its untangling.
pub type Draft {
  pub readonly shape: Shape,
  pub readonly points: List<Point>,
  pub readonly costs: Costs,
  pub readonly word_bits: WordBits,
  pub readonly headroom: Headroom,
  pub readonly start: Tableau,
  pub readonly left: Program,
  pub readonly right: Program,
}

// Returns none if the values at these points are too wide. Evaluation may have `usable` fused
// steps.
pub fn Draft.of(
  shape: Shape,
  take points: List<Point>,
  costs: Costs,
  word_bits: WordBits,
  usable: Fusions = Fusions {},
) -> Draft? {
  require points.size == shape.coefficient_count()
  claim if result is some(draft) {
    draft.shape == shape
      and draft.points == old points
      and draft.costs == costs
      and draft.word_bits == word_bits
  }

  start = try Tableau.of(points)
  left = evaluate(points, shape.left, costs, usable) catch _ { return none }
  right = evaluate(points, shape.right, costs, usable) catch _ { return none }
  Draft {
    shape,
    points,
    costs,
    word_bits,
    headroom: Headroom(word_bits, shape),
    start,
    left,
    right,
  }
}

// A machine for this draft's untangling, with no fused steps.
pub fn Draft.machine(self, temporaries: Size) -> Machine {
  Machine { costs: @costs, product_count: @points.size, temporaries, headroom: @headroom }
}
