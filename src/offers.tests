import random
import ./costs { Costs }
import ./pair { has_far, move_count, no_pair }
import ./plain_tableau { each_tactic }
import ./plan { Plan }
import ./point { usual_points }
import ./row { Row }
import ./samples { wide_machine }
import ./table { Table, key_of }
import ./tableau { Move, Tableau }

// Each move that the plain tableau has for a pair, with how many entries it turns to zero.
fn plain_moves(tableau: Tableau, target: Size, source: Size, edit plan: Plan) -> List<(Int, Move)> {
  (row, pivot) = (tableau.rows[target], tableau.rows[source])
  var moves = List<(Int, Move)>(), reduced = Row.empty(), done: u64 = 0
  for column, entry in pivot.entries {
    if entry == 0 or ((done >> column) & 1) == 1 { continue }
    cancellation = reduced.set_to_reduced(row, pivot, column) else continue
    zeroed = row.support & ~reduced.support
    done |= zeroed
    each_tactic(tableau, target, source, column, cancellation, edit plan, (move, _) => {
      moves.push((zeroed.count_ones(), move))
    })
  }

  moves
}

test "along any run of moves, a pair offers the plain tableau's" (seed: u32, costs: Costs) {
  var rng = random.new(seed)
  var catalog = Catalog(costs, :ample)
  var offers = Offers()
  var pairs = Table(no_pair)
  points = rng.sample(usual_points(rng.between(6, 30), 6, 64), rng.between(3, 5))
  machine = wide_machine(costs, points.size, rng.below(5))
  setting = Setting { machine, outlook: Outlook(points, costs) }
  var tableau = Tableau.of(points) else return
  var plan = Plan(machine), state = catalog.first_state(tableau)
  for _ in 0..40 {
    (target, source) = (rng.below(points.size), rng.below(points.size))
    fills_in = (tableau.rows[source].support & ~tableau.rows[target].support) != 0
    if target == source or fills_in { continue }

    key = key_of(state.held[target], catalog.source_id(state, source, machine.temporaries))
    span = offers.prepare(
      catalog.holdings[state.held[target]].row,
      catalog.holdings[state.held[source]].row,
      catalog,
    )
    pair =
      pairs.get_or_add(key, () => offers.add_pair(span, state, target, source, setting, catalog))
    expected = plain_moves(tableau, target, source, edit plan)
    expect move_count(pair.summary) == expected.size
    expect has_far(pair.summary) == expected.any(((drop, _)) => drop > 1)

    var offered = List<(Int, Move)>(), states = List<State>()
    for number in Int(pair.first_group)..offers.groups.size {
      if not offers.groups[number].is_listed {
        best = offers.list(number, state, target, source, setting, catalog)
        expect offers.groups[number].size == 0
          or (best - offers.groups[number].best_change).abs() <= 1
      }

      group = offers.groups[number]
      for at in Int(group.first)..group.first + group.size {
        var after = state
        offers.apply(at, edit after, target, source, machine, edit catalog)
        effect = offers.effects[offers.details[at].known]
        move = Move {
          target: u8(target),
          source: u8(source),
          column: effect.column,
          tactic: effect.tactic,
        }

        offered.push((group.drop, move))
        states.push(after)
      }

      if group.is_last { break }
    }

    expect offered.size == expected.size and expected.all(move => offered.has(move))
    if offered.is_empty() { continue }

    choice = rng.below(offered.size)
    state = states[choice]
    tableau.apply(offered[choice].1, edit plan)
    expect state.cost == tableau.cost
    for buffer, row in tableau.rows {
      holding = catalog.holdings[state.held[buffer]]
      expect catalog.rows[holding.row] == row.value
      expect holding.scale == tableau.scales[buffer].abs()
    }
  }
}
