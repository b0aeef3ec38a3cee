import random
import ./costs { Fusions }
import ./machine { Machine }
import ./point { usual_points }
import ./recipe { Shape }
import ./retrace { retrace }
import ./samples { points_of, step, typical_costs, wide_machine }
import ./searching { drafted, searched }
import ./written_out { cost_written_out, expect_no_dear_step }

// Untanglings with plenty of fused steps, some of them dear, in the narrowest words that they fit.
fn drawn_finds(seed: u32) -> List<Find> {
  var rng = random.new(seed)
  shape = Shape { left: rng.between(2, 3), right: rng.between(2, 4) }
  points = rng.sample(usual_points(16, 20, 64), shape.coefficient_count())
  cheap = Costs {
    ..typical_costs,
    offered: Fusions { add_shifted: rng.below(3), add_multiple: rng.below(6) },
  }

  costs = Costs {
    ..cheap,
    add: rng.between(1, 3),
    offered: Fusions { add_shifted: rng.between(3, 8), add_multiple: rng.between(3, 12) },
  }

  searching = drafted(shape, points, cheap, 64)
  found = searched(searching, searching.machine(rng.between(1, 2)), 100) else return []
  machine = Machine { ..searching.machine(rng.below(3)), usable: cheap.offered }
  drafts = List.filled_by(57, more => drafted(shape, points, costs, 8 + more))
  retrace(drafts[0].start, found.moves, machine, 2).map(untangling => {
    find = Find(drafts[0], untangling.moves, machine)
    find.with_draft(
      drafts[drafts.partition_point(draft => not find.with_draft(draft).fits_words())]
    )
  })
}

test "writing out dear steps gives right recipes that fit, and leaves none that could go" (
  seed: u32,
) {
  for find in drawn_finds(seed) {
    var latest = find.design()
    for spare, other in without_dear_steps(find) {
      latest = other.design()
      expect latest.cost <= find.cost and latest.temporaries() <= find.temporaries + spare
      if latest.temporaries() < find.temporaries + spare { expect_no_dear_step(latest) }
    }

    expect_no_dear_step(latest)
  }
}

test "a recipe is written in plain steps if it would fit with one more temporary" (seed: u32) {
  for find in drawn_finds(seed) {
    plain = in_plain_steps(find)
    expect plain.design().cost == plain.cost
    cost = cost_written_out(find.design(), _ => true) else continue
    expect not plain.is_fused and plain.cost <= cost and plain.temporaries <= find.temporaries + 1
  }
}

// A find for 2 x 2 pieces at inf, 0 and 1. It takes a detour before Karatsuba's two subtractions.
fn with_detour(detour: [Step], word_bits: Int) -> Find {
  costs = Costs { ..typical_costs, offered: Fusions { add_shifted: 5 } }
  draft = drafted(Shape { left: 2, right: 2 }, points_of("inf,0,1"), costs, word_bits)
  found = searched(draft, draft.machine(0), 0) else panic("none")
  found.find.with_steps(detour + [step(2, :subtract(2, 0)), step(2, :subtract(2, 1))])
}

// Adds a shifted buffer to the third product, and takes it away again.
fn there_and_back(source: Size, bits: Int) -> List<Step> {
  [
    step(2, :add_shifted(2, source, bits, :sum)),
    step(2, :add_shifted(2, source, bits, :difference)),
  ]
}

test "a signed value and one that takes the top bit are shifted into different temporaries" {
  // These shift w0 - w1, and then 65 times w0.
  var detour: List<Step> = [step(1, :subtract(0, 1)), step(1, :add_shifted(1, 1, 1, :reversed))]
  detour.extend([step(1, :subtract(0, 1)), step(0, :add_shifted(0, 0, 6, :sum))])
  detour.extend(there_and_back(0, 1) + [step(0, :divide(0, 65))])

  (word_bits, temporaries) = each((8, 2), (9, 1))
  design = without_dear_steps(with_detour(detour, word_bits)).last()?.design() else panic("none")
  expect not has_fused_step(design.verified.recipe.untangle.steps)
  expect design.temporaries() == temporaries
}

test "a temporary is used again if it's free, and there may be a fifth if four are in use" {
  made = List.filled_by(4, at => step(3 + at, :shift_left(0, at + 1)))
  used =
    made.flat_map(shift => [step(2, :add(2, shift.target)), step(2, :subtract(2, shift.target))])
  expect in_plain_steps(with_detour(made + used + there_and_back(1, 3), 64)).design().temporaries()
    == 4
  expect in_plain_steps(with_detour(made + there_and_back(1, 3) + used, 64)).design().temporaries()
    == 5
}
