import random
import ./costs { Costs }
import ./headroom { Headroom }
import ./outlook { kind_of }
import ./plain_tableau { each_tactic }
import ./plan { Plan, Stash }
import ./point { usual_points }
import ./recipe { Shape }
import ./row { Row }
import ./stock { Stock, buffer_in, scale_in }
import ./tableau { Move, Tableau }

// A tactic, its cost, the two scales, and the buffer and scale that each temporary is left with.
data Effect { tactic: Tactic, cost: Int, scales: (Int, Int), held: List<(Int, Int)?> }

fn held_in_stash(stash: Stash) -> List<(Int, Int)?> {
  stash.held.map(held => held.map(multiple => (Int(multiple.buffer), multiple.scale.abs())))
}

fn held_in_stock(stock: Stock) -> List<(Int, Int)?> {
  stock.slots.map(slot => if slot == 0 { none } else { some((buffer_in(slot), scale_in(slot))) })
}

test "along any run of moves, the quotes agree with the plans" (seed: u32, costs: Costs) {
  var rng = random.new(seed)
  points = rng.sample(usual_points(rng.between(6, 60), 6, 64), rng.between(3, 5))
  shape = Shape { left: 2, right: points.size - 1 }
  headroom = Headroom(each(64, 8 + Int(seed) % 24), shape)
  machine = Machine { costs, product_count: points.size, temporaries: rng.below(5), headroom }
  var tableau = Tableau.of(points) else return
  var stock = Stock {}, plan = Plan(machine), reduced = Row.empty()
  for _ in 0..60 {
    // Temporaries only matter when a source is used again.
    (target, source) = (rng.below(points.size), rng.below(1 + rng.below(points.size)))
    (row, pivot, column) = (tableau.rows[target], tableau.rows[source], rng.below(points.size))
    if target == source or row.entries[column] == 0 or pivot.entries[column] == 0 { continue }
    cancellation = reduced.set_to_reduced(row, pivot, column) else continue

    var planned = List<Effect>(), quoted = List<Effect>(), stocks = List<Stock>()
    each_tactic(tableau, target, source, column, cancellation, edit plan, (move, made) => {
      scales = (made.target.scale.abs(), made.source.scale.abs())
      planned.push(Effect {
        tactic: move.tactic,
        cost: made.cost,
        scales,
        held: held_in_stash(made.stash),
      })
    })

    source_scale = tableau.scales[source].abs()
    terms = Terms {
      target_scale: tableau.scales[target].abs(),
      source_scale,
      target_limit: machine.headroom.scale_limit(row),
      source_limit: machine.headroom.scale_limit(pivot),
      multiples: stock.multiples_of(source, source_scale, machine.temporaries),
    }

    each_quote(terms, cancellation, machine, quote => {
      var after = stock
      after.update(quote.usage, target, source, machine.temporaries)
      stocks.push(after)
      expect quote.target_kind() == kind_of(quote.target_scale())
      expect quote.source_kind() == kind_of(quote.source_scale())
      scales = (quote.target_scale(), quote.source_scale())
      quoted.push(Effect {
        tactic: quote.tactic,
        cost: quote.cost,
        scales,
        held: held_in_stock(after),
      })
    })

    expect quoted == planned
    if quoted.is_empty() { continue }

    choice = rng.below(quoted.size)
    move = Move {
      target: u8(target),
      source: u8(source),
      column: u8(column),
      tactic: quoted[choice].tactic,
    }

    tableau.apply(move, edit plan)
    stock = stocks[choice]
  }
}
