import random
import ./costs { Costs }
import ./find { moves_fit_words }
import ./point { usual_points }
import ./point_sets { point_sets }
import ./recipe { Shape }
import ./samples { fused_costs, typical_costs, wide_machine }
import ./searching { drafted, searched }

// A short search's result for each of several sets, with each number of temporaries up to `limit`.
fn toom_3_results(costs: Costs, limit: Size) -> List<SearchResult> {
  var results = List<SearchResult>()
  for points in point_sets(usual_points(9, 4, 64), 5, 3) {
    draft = drafted(Shape { left: 3, right: 3 }, points, costs, 64)
    for temporaries in 0..=limit {
      results.push(searched(draft, draft.machine(temporaries), 500) else continue)
    }
  }

  results
}

// This is why the winner can't be dearer. It also fails where luck would have hidden the harm.
fn expect_untanglings_kept(before: [Find], after: [Find]) {
  expect not before.is_empty()
  for lost in before {
    expect after.any(
      find => find.draft.points == lost.draft.points
        and find.sketch == lost.sketch
        and find.cost <= lost.cost
    )
  }
}

test "with both kinds on offer, it makes every untangling that it does with either, at no more cost" {
  both = fused_costs.offered
  offered = each(Fusions { ..both, add_shifted: none }, Fusions { ..both, add_multiple: none })
  expect_untanglings_kept(
    fuse(toom_3_results(Costs { ..fused_costs, offered }, 1), [], offered, 1),
    fuse(toom_3_results(fused_costs, 1), [], both, 1),
  )
}

test "with a higher buffer limit, it makes every find that it does with a lower one" {
  limit = each(0..max_search_temporaries)
  expect_untanglings_kept(
    fuse(toom_3_results(fused_costs, limit), [], fused_costs.offered, limit),
    fuse(toom_3_results(fused_costs, limit + 1), [], fused_costs.offered, limit + 1),
  )
}

expect fuse(toom_3_results(fused_costs, 1), [], Fusions {}, 1).is_empty()

// Its words may be barely wide enough, and its fused steps may be too dear to use.
fn drawn_draft(seed: u32) -> Frozen<Draft> {
  var rng = random.new(seed)
  shape = Shape { left: rng.between(2, 3), right: rng.between(2, 4) }
  size = shape.coefficient_count()
  offered = Fusions { add_shifted: rng.below(16), add_multiple: rng.below(32) }
  costs = Costs { ..typical_costs, add: rng.between(1, 4), shift: rng.between(1, 10), offered }
  word_bits = if rng.below(4) == 0 { 64 } else { rng.between(8, 2 * size + 3) }
  points = rng.sample(usual_points(size + 6, 20, 64), size)
  drafted(shape, points, costs, word_bits)
}

// Each of the retraced untanglings that fits, with both evaluations, has a find that's as good.
fn expect_retracings_compete(lead: Lead, finds: [Find]) {
  draft = lead.find.draft
  offered = draft.costs.offered
  fused = Draft.of(draft.shape, draft.points, draft.costs, draft.word_bits, offered)
    else panic("too wide")
  for usable in selections(offered) {
    machine = Machine { ..draft.machine(lead.temporaries), usable }
    for untangling in retrace(draft.start, lead.moves, machine, lead.width) {
      for evaluation in [draft, Frozen.of(fused)] {
        recipe = Find(evaluation, untangling.moves, machine)
        expect finds.any(find => find.is_as_good_as(recipe)) or not recipe.fits_words()
      }
    }
  }
}

test "every recipe that's written again competes if it fits, with a fused step or without" (
  seed: u32,
  has_temporary: Bool,
) {
  draft = drawn_draft(seed)
  machine = draft.machine(Int(has_temporary))
  found = searched(draft, machine, 300) else return
  finds = fuse([found], [], draft.costs.offered, machine.temporaries)
  for lead in best_leads([found], machine.temporaries) { expect_retracings_compete(lead, finds) }
}

test "every recipe that's made from plain elimination competes if it fits" (seed: u32) {
  draft = drawn_draft(seed)
  finds = fuse([], [draft], draft.costs.offered, 1)
  for lead in elimination_leads([draft]) {
    expect finds.any(find => find.is_as_good_as(lead.find)) or not lead.find.fits_words()
    expect_retracings_compete(lead, finds)
  }
}
