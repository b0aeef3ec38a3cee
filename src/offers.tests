import random
import ./costs { Costs }
import ./pairs { Pairs, pair_key }
import ./plain_tableau { each_tactic }
import ./plan { Plan }
import ./point { usual_points }
import ./row { Row }
import ./tableau { Move, Tableau }

// Each move that the plain tableau has for a pair, with how many entries it turns to zero.
fn plain_moves(tableau: Tableau, target: Size, source: Size, edit plan: Plan) -> List<(Int, Move)> {
  (row, pivot) = (tableau.rows[target], tableau.rows[source])
  var moves = List<(Int, Move)>(), reduced = Row.empty(), done: u64 = 0
  for column, entry in pivot.entries {
    if entry == 0 or ((done >> column) & 1) == 1 { continue }
    cancellation = reduced.set_to_reduced(row, pivot, column) else continue
    zeroed = row.support & ~reduced.support
    done |= zeroed
    each_tactic(tableau, target, source, column, cancellation, edit plan, (move, _) => {
      moves.push((zeroed.count_ones(), move))
    })
  }

  moves.sorted_by(((drop, _)) => drop)
}

test "along any run of moves, a pair offers the plain tableau's" (seed: u32, costs: Costs) {
  var rng = random.new(seed), catalog = Catalog(costs), offers = Offers(), pairs = Pairs()
  points = rng.sample(usual_points(rng.between(6, 30), 6), rng.between(3, 5))
  machine = Machine { costs, product_count: points.size, temporaries: rng.below(5) }
  setting = Setting { machine, outlook: Outlook(points, costs) }
  var tableau = Tableau.of(points) else return
  var plan = Plan(machine), state = catalog.first_state(tableau)
  for _ in 0..40 {
    (target, source) = (rng.below(points.size), rng.below(points.size))
    fills_in = (tableau.rows[source].support & ~tableau.rows[target].support) != 0
    if target == source or fills_in { continue }

    key = pair_key(state.held[target], catalog.source_id(state, source, machine.temporaries))
    pair = pairs.get_or_add(key, () => offers.add_pair(state, target, source, setting, catalog))
    expected = plain_moves(tableau, target, source, edit plan)
    expect pair.move_count() == expected.size
    expect offers.groups[pair.first_group].size == expected.count(((drop, _)) => drop == 1)
    expect pair.has_far() == expected.any(((drop, _)) => drop > 1)
    if expected.is_empty() { continue }

    choice = rng.below(expected.size)
    at = offers.groups[pair.first_group + u32(expected[0].0 > 1)].first + choice
    expect offers.all[at].drop == expected[choice].0
    offers.apply(at, edit state, target, source, machine, edit catalog)
    tableau.apply(expected[choice].1, edit plan)
    expect state.cost == tableau.cost
    for buffer, row in tableau.rows {
      holding = catalog.holdings[state.held[buffer]]
      expect catalog.rows[holding.row] == row.value
        and holding.scale == tableau.scales[buffer].abs()
    }
  }
}
