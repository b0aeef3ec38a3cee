// The moves that one buffer offers on another. A state differs from its parent in only two buffers,
// and the states of a level are much alike, so a search works these out once for each pair of
// holdings and then looks them up.
import ./catalog { Catalog, Effect, HoldingId, RowId, State }
import ./machine { Machine }
import ./outlook { Outlook, Rough, ScaleKind, kind_of, units_per_cost }
import ./pair { Pair }
import ./plan { Tactic }
import ./quotes { Quote, Terms, each_quote }
import ./reductions { Reductions, Span }
import ./row { mix }

// What it takes to score one move. Its outlooks and its scale kinds are as it leaves them.
pub type Offer {
  pub readonly key_change: u64,
  pub readonly row_outlook: F64,
  pub readonly growth_outlook: F64,
  pub readonly later_change: Rough,  // the best change to the score in the rest of its group
  cost_and_kinds: u32,               // No move has 2^8 steps, and no step costs 2^20.
}

pub inline fn Offer.cost(self) -> Int { @cost_and_kinds >> 4 }
pub inline fn Offer.target_kind(self) -> ScaleKind { u8((@cost_and_kinds >> 2) & 3) }
pub inline fn Offer.source_kind(self) -> ScaleKind { u8(@cost_and_kinds & 3) }

// What it takes to make an offer's move.
pub data Detail {
  known: u32,  // the number of its effect once it's been made, and until then that of its reduction
  number: u8,  // its place among its reduction's quotes
  drop: u8,
  is_made: Bool,
}

// Those of a pair's moves that turn the same number of entries to zero, and so lead to the same
// level. The outlook and the scale kinds are from before the move. Many groups are never wanted, so
// `first` and `size` are of its reductions until its offers are listed.
pub data Group {
  target_outlook: F64,
  first: u32,
  best_change: Rough,
  size: u16,
  drop: u8,
  target_kind: ScaleKind,
  source_kind: ScaleKind,
  is_listed: Bool,
  is_last: Bool,
}

pub type Offers {
  pub readonly reductions: Reductions = Reductions(),
  pub readonly groups: List<Group> = [],
  pub readonly all: List<Offer> = [],
  pub readonly details: List<Detail> = [],  // for each offer
  pub readonly effects: List<Effect> = [],
}

pub fn Offers.new() -> Offers { Offers {} }

// Forgets all that only holds for one outlook and one machine.
pub fn Offers.start_search(edit self) {
  @groups.clear()
  @all.clear()
  @details.clear()
  @effects.clear()
}

// A state's key is the sum of these, so it ignores signs and which buffer has which row.
pub inline fn buffer_key(row_hash: u64, scale: Int) -> u64 { mix(mix(row_hash, scale), 0) }

// What a search's offers depend on, apart from the state.
pub data Setting { machine: Machine, outlook: Outlook }

// A pair's group with no moves yet. Its change is high, to keep it out of the way if it gets none.
inline fn empty_group(target_outlook: F64, terms: Terms) -> Group {
  Group {
    target_outlook,
    first: 0,
    best_change: 16 * units_per_cost,
    size: 0,
    drop: 1,
    target_kind: kind_of(terms.target_scale),
    source_kind: kind_of(terms.source_scale),
    is_listed: false,
    is_last: false,
  }
}

inline fn Group.old_outlook(self, outlook: Outlook) -> F64 {
  @target_outlook + outlook.of_scale(@target_kind) + outlook.of_scale(@source_kind)
}

// Finds the reductions between two rows, and asks for their memory.
pub inline fn Offers.prepare(edit self, target: RowId, source: RowId, catalog: Catalog) -> Span {
  span = @reductions.between(target, source, catalog)
  for at in span.first..span.end { @reductions.all.prefetch(at) }
  span
}

// Counts a pair's moves, and adds its groups. `span` is what `prepare` gave for its rows.
pub simd fn Offers.add_pair(
  edit self,
  span: Span,
  state: State,
  target: Size,
  source: Size,
  setting: Setting,
  catalog: Catalog,
) -> Pair {
  terms = catalog.terms(state, target, source, setting.machine.temporaries)
  empty = empty_group(catalog.holdings[state.held[target]].outlook, terms)
  (outlook, first_group) = (setting.outlook, @groups.size)

  var at = Int(span.first), move_count = 0, drop: u8 = 1
  loop {
    (first, moves_before) = (at, move_count)
    var lowest = F64.infinity()
    while at < span.end and @reductions.all[at].drop == drop {
      reduction = @reductions.all[at]
      at += 1
      var fifths = Int.max_value()
      each_quote(terms, reduction.cancellation, setting.machine, quote => {
        fifths = min(fifths, outlook.fifths(quote.cost, quote.target_kind(), quote.source_kind()))
        move_count += 1
      })

      change = reduction.outlook + outlook.of_growth(reduction.growth) + 0.2 * F64(fifths)
      lowest = if change < lowest { change } else { lowest }
    }

    if move_count > moves_before {
      best_change = outlook.rough(lowest - empty.old_outlook(outlook))
      @groups.push(Group { ..empty, first: u32(first), size: u16(at - first), drop, best_change })
    } else if drop == 1 {
      @groups.push(empty)
    }

    if at == span.end { break }
    drop = @reductions.all[at].drop
  }

  @groups[@groups.size - 1].is_last = true
  Pair(first_group, @groups[first_group].best_change, move_count, @groups.size > first_group + 1)
}

// Adds an offer to the group that starts at `first`, about in order of their changes. Two moves can
// only have the same score if their rough changes are at most 1 apart, and those keep their order.
// Until the group is closed, each offer has its own change in place of the later ones'.
inline fn Offers.insert(edit self, first: Size, offer: Offer, detail: Detail) {
  var at = @all.size
  @all.push(offer)
  @details.push(detail)
  while at > first and @all[at - 1].later_change > offer.later_change + 1 {
    (@all[at], @details[at]) = (@all[at - 1], @details[at - 1])
    at -= 1
  }

  (@all[at], @details[at]) = (offer, detail)
}

// Lists up to `limit` of a group's offers, given a state that has its pair. It returns the best
// change among them.
pub simd fn Offers.list(
  edit self,
  number: Size,
  state: State,
  target: Size,
  source: Size,
  setting: Setting,
  catalog: Catalog,
  limit: Size = 1 << 10,
) -> Rough {
  terms = catalog.terms(state, target, source, setting.machine.temporaries)
  (to, from) = (catalog.holdings[state.held[target]], catalog.holdings[state.held[source]])
  old_key = buffer_key(to.row_hash, to.scale) +% buffer_key(from.row_hash, from.scale)
  (group, outlook, first) = (@groups[number], setting.outlook, @all.size)
  for at in Int(group.first)..group.first + group.size {
    reduction = @reductions.all[at]
    growth_outlook = outlook.of_growth(reduction.growth)
    rows_change = reduction.outlook + growth_outlook - group.old_outlook(outlook)
    first_quote = @all.size
    each_quote(terms, reduction.cancellation, setting.machine, quote => {
      if @all.size - first == limit { return }
      (target_kind, source_kind) = (quote.target_kind(), quote.source_kind())
      offer = Offer {
        key_change: buffer_key(reduction.hash, quote.target_scale())
          +% buffer_key(from.row_hash, quote.source_scale())
          -% old_key,
        row_outlook: reduction.outlook,
        growth_outlook,
        later_change: outlook.rough(
          rows_change + 0.2 * F64(outlook.fifths(quote.cost, target_kind, source_kind))
        ),
        cost_and_kinds: u32(quote.cost * 16 + target_kind * 4 + source_kind),
      }

      @insert(first, offer, Detail {
        known: u32(at),
        number: u8(@all.size - first_quote),
        drop: group.drop,
        is_made: false,
      })
    })
  }

  var best = i32.max_value()
  for at in reverse first..@all.size { best = min(best, replace(edit @all[at].later_change, best)) }
  @groups[number] = Group {
    ..group,
    first: u32(first),
    size: u16(@all.size - first),
    is_listed: true,
  }

  best
}

// Adds groups with only a pair's first `limit` moves, in the order of their columns. That's for
// where the budget runs out.
pub fn Offers.add_first_moves(
  edit self,
  state: State,
  target: Size,
  source: Size,
  limit: Size,
  setting: Setting,
  catalog: Catalog,
) {
  span = @prepare(
    catalog.holdings[state.held[target]].row,
    catalog.holdings[state.held[source]].row,
    catalog,
  )
  terms = catalog.terms(state, target, source, setting.machine.temporaries)
  empty = empty_group(catalog.holdings[state.held[target]].outlook, terms)
  var order = List.filled_by(span.end - span.first, at => span.first + at), left = limit
  order.sort_by(at => @reductions.all[at].column)
  for at in order {
    @groups.push(Group { ..empty, first: u32(at), size: 1, drop: @reductions.all[at].drop })
    best_change = @list(@groups.size - 1, state, target, source, setting, catalog, left)
    edit group = @groups[@groups.size - 1]
    if group.size > 0 { group.best_change = best_change }
    left -= group.size
  }
}

simd fn Offers.add_effect(
  edit self,
  at: Size,
  state: State,
  target: Size,
  source: Size,
  machine: Machine,
  edit catalog: Catalog,
) {
  detail = @details[at]
  (cancellation, column) =
    (@reductions.all[detail.known].cancellation, @reductions.all[detail.known].column)
  var chosen: Quote? = none, number = 0
  each_quote(
    catalog.terms(state, target, source, machine.temporaries),
    cancellation,
    machine,
    quote => {
      if number == detail.number { chosen = quote }
      number += 1
    },
  )

  (to, from) = (catalog.holdings[state.held[target]].row, catalog.holdings[state.held[source]].row)
  row = @reductions.row_left(detail.known, to, from, edit catalog)
  quote = chosen else panic("an offered move doesn't apply")
  @details[at] = Detail { ..detail, known: u32(@effects.size), is_made: true }
  @effects.push(catalog.effect(quote, row, state.held[source], column))
}

// Makes a move that was offered in `state`.
pub inline fn Offers.apply(
  edit self,
  at: Size,
  edit state: State,
  target: Size,
  source: Size,
  machine: Machine,
  edit catalog: Catalog,
) {
  if not @details[at].is_made {
    @add_effect(at, state, target, source, machine, edit catalog)
  }

  state.apply(@effects[@details[at].known], target, source, machine.temporaries, catalog)
}
