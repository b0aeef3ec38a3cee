import random
import ./costs { Costs }
import ./plain_tableau { finish_plainly }
import ./plan { Plan }
import ./point { usual_points }
import ./samples { wide_machine }
import ./tableau { Tableau }

test "it makes the plain tableau's moves, whatever it has remembered" (seed: u32, costs: Costs) {
  var rng = random.new(seed), catalog = Catalog(costs, :ample), eliminator = Eliminator()
  count = rng.between(3, 6)
  candidates = rng.sample(usual_points(rng.between(8, 60), 6, 64), count + 1)
  for _ in 0..4 {
    machine = wide_machine(costs, count, rng.below(5))
    var tableau = Tableau.of(rng.sample(candidates, count)) else continue
    var plan = Plan(machine)
    start = catalog.first_state(tableau)
    cost = eliminator.finish(start, Int.max_value(), machine, edit catalog)
    expect finish_plainly(edit tableau, edit plan) == (cost is not none)

    total = cost else continue
    expect eliminator.moves == tableau.moves
    expect total == tableau.cost + tableau.scales.sum(scale => unscaling_cost(scale, costs))
    expect eliminator.finish(start, total, machine, edit catalog) == total
    expect eliminator.finish(start, total - 1, machine, edit catalog) is none
  }
}
