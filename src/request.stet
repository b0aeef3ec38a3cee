// What the user asked for.
import ./costs { Costs }
import ./design { Design }
import ./draft { Draft }
import ./headroom { lacks_headroom }
import ./point { Point }
import ./recipe { Shape }
import ./word_size { WordBits }

pub data Request {
  shape: Shape,
  candidates: List<Point>,
  costs: Costs,
  buffer_limit: Size,  // temporaries
  budget: Size,        // moves to try
  word_bits: WordBits,
}

// The candidates, without those whose products outgrow a narrow word. The rest may still give no
// recipe that fits.
pub fn Request.candidates_with_headroom(self) -> List<Point> {
  claim every point in result { @candidates.has(point) }

  @candidates.filter(point => not lacks_headroom(point, @shape, @word_bits))
}

pub spec fn is_drafted_for(draft: Draft, request: Request) -> Bool {
  draft.shape == request.shape
    and draft.costs == request.costs
    and draft.word_bits == request.word_bits
    and every point in draft.points { request.candidates.has(point) }
}

// A design has the shape and the word size that were asked for, uses only candidate points, and is
// priced at the costs that were given.
pub spec fn is_designed_for(design: Design, request: Request) -> Bool {
  design.verified.recipe.shape == request.shape
    and design.costs == request.costs
    and design.word_bits == request.word_bits
    and every point in design.points { request.candidates.has(point) }
}
