// Finishes an untangling by Gaussian elimination, with no search. The search does this from each of
// its levels, and those runs have most of their steps in common, so each step is remembered.
import ./catalog { Catalog, Effect, SourceId, State, max_points }
import ./machine { Machine }
import ./quotes { Quote, each_quote }
import ./row { Row }
import ./table { Table, key_of }
import ./tableau { Move, unscaling_cost }

// It has to be used with one catalog only.
pub type Eliminator {
  pub readonly moves: List<Move> = [],  // of the last run

  // For each column, without temporaries and with them, the effect for a target and a source.
  steps: List<Table<Effect?>> = List.filled(2 * max_points, Table<Effect?>(none)),
  reduced: Row = Row.empty(),  // scratch space
}

pub fn Eliminator.new() -> Eliminator { Eliminator {} }

// Makes a cancellation by its cheapest tactic. It returns none if none applies.
fn Eliminator.cheapest_effect(
  edit self,
  state: State,
  target: Size,
  source: Size,
  column: Size,
  machine: Machine,
  edit catalog: Catalog,
) -> Effect? {
  (to, from) = (catalog.holdings[state.held[target]], catalog.holdings[state.held[source]])
  cancellation = try @reduced.set_to_reduced(catalog.rows[to.row], catalog.rows[from.row], column)

  var best: Quote? = none, lowest = Int.max_value()
  terms = catalog.terms(state, target, source, machine.temporaries)
  largest = machine.headroom.largest_scale(@reduced)
  each_quote(terms, cancellation, machine, quote => {
    if quote.target_scale() > largest { return }
    cost = quote.cost
      + unscaling_cost(quote.target_scale(), machine.costs)
      + unscaling_cost(quote.source_scale(), machine.costs)
    if cost < lowest { (best, lowest) = (quote, cost) }
  })

  quote = try best
  catalog.effect(quote, catalog.row_id(@reduced), state.held[source], column)
}

// Clears a column from each of `targets`. It returns false if it can't.
inline fn Eliminator.clear_column(
  edit self,
  edit state: State,
  targets: [u8],
  source: Size,
  column: Size,
  machine: Machine,
  edit catalog: Catalog,
) -> Bool {
  var remaining: u32 = 0
  for at, target in targets {
    remaining |= ((catalog.holdings[state.held[target]].support >> column) & 1) << at
  }

  while remaining != 0 {
    target = targets[remaining.trailing_zeros()]
    remaining &= remaining - 1
    source_id = catalog.source_id(state, source, machine.temporaries)
    (table, key) =
      (2 * column + Int(machine.temporaries > 0), key_of(state.held[target], source_id))
    step = @steps[table].get(key) else {
      made = @cheapest_effect(state, target, source, column, machine, edit catalog)
      @steps[table].add(key, made)
      made
    }

    effect = step else return false
    state.apply(effect, target, source, machine.temporaries, catalog)
    @moves.push(Move { target, source: u8(source), column: u8(column), tactic: effect.tactic })
  }

  true
}

// What a state with one entry in each row costs, once its scales are removed.
pub inline fn finished_cost(state: State, machine: Machine, catalog: Catalog) -> Int {
  state.cost + state.held[..machine.product_count].sum(
    id => unscaling_cost(catalog.holdings[id].scale, machine.costs)
  )
}

// Returns what the whole untangling costs. It returns none if that's over `limit`, or if it needs a
// temporary that there isn't, or makes a value too wide.
pub simd fn Eliminator.finish(
  edit self,
  start: State,
  limit: Int,
  machine: Machine,
  edit catalog: Catalog,
) -> Int? {
  count = machine.product_count
  var state = start

  // The pivots so far are first, and the other buffers follow in their own order.
  var order = [u8(0); max_points], columns = [u8(0); max_points]
  for at in 0..count { order[at] = u8(at) }

  @moves.clear()
  for done in 0..count {
    var lowest = Int.max_value()
    for at in done..count {
      lowest = min(lowest, Int(catalog.holdings[state.held[order[at]]].rank) * max_points + at)
    }

    source = order[lowest % max_points]
    for at in reverse done..lowest % max_points { order[at + 1] = order[at] }
    order[done] = source
    columns[done] = catalog.holdings[state.held[source]].pivot_column
    if not @clear_column(
      edit state,
      order[done + 1..count],
      source,
      columns[done],
      machine,
      edit catalog,
    ) {
      return none
    }

    if state.cost > limit { return none }
  }

  for at in reverse 1..count {
    if not @clear_column(edit state, order[..at], order[at], columns[at], machine, edit catalog) {
      return none
    }

    if state.cost > limit { return none }
  }

  cost = finished_cost(state, machine, catalog)
  if cost > limit { none } else { cost }
}
