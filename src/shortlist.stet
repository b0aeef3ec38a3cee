// Writing out and verifying a recipe takes longer than a short search does. So that's only done for
// the finds that could be printed.
import ./design { Design }
import ./draft { Draft }
import ./plan { Machine, max_temporaries }
import ./point { Point }
import ./recipe { Shape }
import ./tableau { Move }

// What one search found, and what its whole recipe would cost.
pub data Find { points: List<Point>, machine: Machine, moves: List<Move>, cost: Int }

// The design for the cheapest find, and then for the cheapest with fewer temporaries than that, and
// so on. A tie goes to the earlier find.
pub fn shortlist(shape: Shape, finds: [Find]) -> List<Design> {
  var order = List.filled_by(finds.size, at => at), designs = List<Design>()
  order.sort_by_int(at => finds[at].cost)

  var fewest = max_temporaries + 1
  for at in order {
    find = finds[at]
    at_least = Int(find.moves.any(move => move.tactic.supply is :temporary))
    if at_least >= fewest { continue }

    draft =
      Draft.of(shape, find.points, find.machine.costs) else panic("a find's points are too large")
    design = draft.design(find.moves, find.machine)
    if design.cost != find.cost { panic("a recipe doesn't cost what the search said") }
    if design.temporaries() < fewest {
      fewest = design.temporaries()
      designs.push(design)
    }
  }

  designs
}
