// Drafts the sets of points that a race starts with.
import parallel
import ./draft { Draft }
import ./point_sets { point_sets }
import ./request { Request, is_drafted_for }

// A draft for each of the first `limit` sets of points, unless its values are too wide. If they're
// nearly so, the searches may all fail, so the first set that leaves room is always drafted.
pub fn draft_sets(request: Request, limit: Size) -> List<Frozen<Draft>> {
  claim every draft in result { is_drafted_for(draft, request) }

  size = request.shape.coefficient_count()
  candidates = request.candidates_with_headroom()
  var sets = point_sets(candidates, size, limit)
  roomy = candidates.filter(point => point.leaves_room(size - 1, request.word_bits))
  if point_sets(roomy, size, 1).first() is some(safe) and not sets.has(safe) {
    // It takes the last one's place, so that the others keep their moves.
    if sets.size > 1 { _ = sets.pop() }
    sets.push(safe)
  }

  parallel
    .map(
      sets,
      points => Draft.of(request.shape, points, request.costs, request.word_bits).map(Frozen.of),
    )
    .filter_map(draft => draft)
}
