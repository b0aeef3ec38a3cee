// Writing out and verifying a recipe takes longer than a short search does. So that's only done for
// the finds that could be printed.
import ./design { Design }
import ./find { Find, is_design_of }

// One of the designs is as cheap as the find, and has as few temporaries.
pub spec fn is_matched(find: Find, designs: [Design]) -> Bool {
  any design in designs {
    design.cost <= find.cost and design.temporaries() <= find.temporaries
  }
}

// The design for the cheapest find, and then for the cheapest with fewer temporaries than that, and
// so on. A tie goes to the find with fewer temporaries, then to one with no fused step, and then
// to the earlier one.
pub fn shortlist(finds: [Find]) -> List<Design> {
  // No find is left out unless another is as good, and each design is one of the finds.
  claim every find in finds { is_matched(find, result) }
  claim every design in result {
    any find in finds { is_design_of(design, find) }
  }

  var designs = List<Design>(), limit = Int.max_value()
  loop {
    invariant every find in finds { find.temporaries <= limit or is_matched(find, designs) }

    best = finds.min_by(
      find => (find.temporaries > limit, find.cost, find.temporaries, find.is_fused)
    ) else return designs
    if best.temporaries > limit { return designs }
    designs.push(best.design())
    limit = best.temporaries - 1
  }
}
