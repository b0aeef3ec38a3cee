// The moves that one buffer offers on another. A state differs from its parent in only two buffers,
// and the states of a level are much alike, so a search works these out once for each pair of
// holdings and then looks them up.
import hint
import ./catalog { Catalog, Effect, HoldingId, SourceId, State }
import ./outlook { Outlook, Rough, ScaleKind, kind_of, units_per_cost }
import ./pairs { Pair }
import ./plan { Machine, Tactic }
import ./quotes { Quote, Terms, each_quote }
import ./reductions { Reductions, RowPair }
import ./row { mix }

// One move. Its scale kinds are as it leaves them.
pub data Offer {
  key_change: u64,
  reduction: u32,
  cost: u32,
  effect: u32,  // `unknown` until the move is made
  number: u8,   // its place among its reduction's quotes
  drop: u8,
  target_kind: ScaleKind,
  source_kind: ScaleKind,
}

const unknown = u32.max_value()

// Those of a pair's offers that turn the same number of entries to zero, and so lead to the same
// level. The outlook and the scale kinds are from before the move.
pub data Group {
  target_outlook: F64,
  first: u32,
  best_change: Rough,
  size: u16,
  drop: u8,
  target_kind: ScaleKind,
  source_kind: ScaleKind,
  is_last: Bool,
}

// The first group of a pair that has no move with a drop of 1. Its change keeps it out of the way.
const no_offers = Group {
  target_outlook: 0.0,
  first: 0,
  best_change: 16 * units_per_cost,
  size: 0,
  drop: 1,
  target_kind: 0,
  source_kind: 0,
  is_last: false,
}

// How many changes may be read at once, even at the end of the list.
pub const change_lanes = 8

pub type Offers {
  pub readonly reductions: Reductions = Reductions(),
  pub readonly groups: List<Group> = [],
  pub readonly all: List<Offer> = [],
  pub readonly changes: List<Rough> = [],  // what each offer does to the score
  pub readonly effects: List<Effect> = [],
}

pub fn Offers.new() -> Offers { Offers {} }

// Forgets all that only holds for one outlook and one machine.
pub fn Offers.start_search(edit self) {
  @groups.clear()
  @all.clear()
  @changes.clear()
  @effects.clear()
}

// A state's key is the sum of these, so it ignores signs and which buffer has which row.
pub inline fn buffer_key(row_hash: u64, scale: Int) -> u64 { mix(mix(row_hash, scale), 0) }

// What a search's offers depend on, apart from the state.
pub data Setting { machine: Machine, outlook: Outlook }

// Adds a group with up to `limit` offers from some of a pair's reductions, which have the same
// drop. It adds nothing if they have no offers.
simd fn Offers.add_group(
  edit self,
  rows: RowPair,
  first: Size,
  end: Size,
  terms: Terms,
  limit: Size,
  setting: Setting,
) {
  outlook = setting.outlook
  (target_kind, source_kind) = (kind_of(terms.target_scale), kind_of(terms.source_scale))
  old_outlook = rows.target_outlook + outlook.of_scale(target_kind) + outlook.of_scale(source_kind)
  old_key = buffer_key(rows.target_hash, terms.target_scale)
    +% buffer_key(rows.source_hash, terms.source_scale)

  start = @all.size
  var best_change = i32.max_value()
  @changes.truncate(start)
  for at in first..end {
    reduction = @reductions.all[at]
    rows_change = reduction.outlook + outlook.of_growth(reduction.growth) - old_outlook
    var number: u8 = 0
    each_quote(terms, reduction.cancellation, setting.machine, quote => {
      if @all.size - start == limit { return }
      offer = Offer {
        key_change: buffer_key(reduction.hash, quote.target_scale)
          +% buffer_key(rows.source_hash, quote.source_scale)
          -% old_key,
        reduction: u32(at),
        cost: u32(quote.cost),
        effect: unknown,
        number,
        drop: reduction.drop,
        target_kind: kind_of(quote.target_scale),
        source_kind: kind_of(quote.source_scale),
      }

      change = outlook.rough(
        rows_change
          + F64(quote.cost)
          + outlook.of_scale(offer.target_kind)
          + outlook.of_scale(offer.source_kind)
      )
      best_change = min(best_change, change)
      @all.push(offer)
      @changes.push(change)
      number += 1
    })
  }

  @changes.grow_by(change_lanes, 0)
  if @all.size == start { return }
  @groups.push(Group {
    target_outlook: rows.target_outlook,
    first: u32(start),
    best_change,
    size: u16(@all.size - start),
    drop: @reductions.all[first].drop,
    target_kind,
    source_kind,
    is_last: false,
  })
}

inline fn Offers.rows_of(
  edit self,
  state: State,
  target: Size,
  source: Size,
  catalog: Catalog,
) -> RowPair {
  @reductions.between(
    catalog.holdings[state.held[target]].row,
    catalog.holdings[state.held[source]].row,
    catalog,
  )
}

pub fn Offers.add_pair(
  edit self,
  state: State,
  target: Size,
  source: Size,
  setting: Setting,
  catalog: Catalog,
) -> Pair {
  hint.no_inline()
  rows = @rows_of(state, target, source, catalog)
  terms = catalog.terms(state, target, source, setting.machine.temporaries)
  (first_group, first_offer) = (@groups.size, @all.size)
  var first = Int(rows.first)
  while first < rows.end {
    var end = first + 1
    while end < rows.end and @reductions.all[end].drop == @reductions.all[first].drop { end += 1 }
    @add_group(rows, first, end, terms, u16.max_value(), setting)
    first = end
  }

  if @groups.size == first_group or @groups[first_group].drop > 1 {
    @groups.insert(first_group, no_offers)
  }

  @groups[@groups.size - 1].is_last = true
  Pair(
    first_group,
    @groups[first_group].best_change,
    @all.size - first_offer,
    @groups.size > first_group + 1,
  )
}

// Adds groups with only a pair's first `limit` moves, in the order of their columns. That's for
// where the budget runs out.
pub fn Offers.add_first_moves(
  edit self,
  state: State,
  target: Size,
  source: Size,
  limit: Size,
  setting: Setting,
  catalog: Catalog,
) {
  hint.no_inline()
  rows = @rows_of(state, target, source, catalog)
  terms = catalog.terms(state, target, source, setting.machine.temporaries)
  end = @all.size + limit
  var order = List.filled_by(rows.end - rows.first, at => rows.first + at)
  order.sort_by(at => @reductions.all[at].column)
  for at in order {
    @add_group(rows, at, at + 1, terms, end - @all.size, setting)
  }
}

simd fn Offers.add_effect(
  edit self,
  at: Size,
  state: State,
  target: Size,
  source: Size,
  machine: Machine,
  edit catalog: Catalog,
) {
  hint.no_inline()
  offer = @all[at]
  (cancellation, column) =
    (@reductions.all[offer.reduction].cancellation, @reductions.all[offer.reduction].column)
  var chosen: Quote? = none, number = 0
  each_quote(
    catalog.terms(state, target, source, machine.temporaries),
    cancellation,
    machine,
    quote => {
      if number == offer.number { chosen = quote }
      number += 1
    },
  )

  (to, from) = (catalog.holdings[state.held[target]].row, catalog.holdings[state.held[source]].row)
  row = @reductions.row_left(offer.reduction, to, from, edit catalog)
  quote = chosen else panic("an offered move doesn't apply")
  @all[at].effect = u32(@effects.size)
  @effects.push(catalog.effect(quote, row, state.held[source], column))
}

// Makes a move that was offered in `state`.
pub inline fn Offers.apply(
  edit self,
  at: Size,
  edit state: State,
  target: Size,
  source: Size,
  machine: Machine,
  edit catalog: Catalog,
) {
  if @all[at].effect == unknown {
    @add_effect(at, state, target, source, machine, edit catalog)
  }

  state.apply(@effects[@all[at].effect], target, source, machine.temporaries)
}
