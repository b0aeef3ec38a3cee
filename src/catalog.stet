// The search meets the same few thousand rows again and again, even for different sets of points.
// This gives a number to each row, and to each multiple of one, so that what's been worked out
// about them can be looked up. It's only a cache, and no answer depends on what's in it.
import ./costs { Costs }
import ./headroom { Headroom }
import ./outlook { row_outlook }
import ./plan { Tactic }
import ./quotes { Quote, Terms }
import ./row { Row, odd_part }
import ./stock { Stock, Usage, buffer_in, scale_in }
import ./table { Table, key_of }
import ./tableau { Tableau }

pub type RowId = u32
pub type HoldingId = u32

// Stands for a holding, along with the multiples of its row that are in the temporaries. If there
// are none, it's the holding's own id.
pub type SourceId = u32

// What a product buffer holds, apart from its sign.
pub data Holding {
  scale: Int,
  scale_limit: Int,  // A move can leave a row with 0.
  outlook: F64,      // of its row
  row_hash: u64,
  row: RowId,
  support: u32,
  outgrows_word: Bool,
  rank: u16,         // Plain elimination takes the row with the lowest as its next pivot,
  pivot_column: u8,  // and clears this column with it.
}

// No more points than this have weights that fit in a word.
pub const max_points = 24

// An untangling partway through, as a Tableau is.
pub data State { held: [HoldingId; max_points], stock: Stock = Stock {}, cost: Int = 0 }

// What a move leaves in its two buffers and in the temporaries.
pub data Effect {
  stocked: u64,  // as a usage's `twos`
  target: HoldingId,
  source: HoldingId,
  cost: u32,
  multiplies: Bool,
  column: u8,
  tactic: Tactic,
}

pub inline fn State.apply(
  edit self,
  effect: Effect,
  target: Size,
  source: Size,
  temporaries: Size,
  catalog: Catalog,
) {
  @held[target] = effect.target
  @held[source] = effect.source
  @cost += effect.cost
  if temporaries == 0 { return }

  odd = if effect.stocked == 0 { 1 } else { odd_part(catalog.holdings[effect.source].scale) }
  @stock.update(
    Usage { multiplies: effect.multiplies, odd, twos: effect.stocked },
    target,
    source,
    temporaries,
  )
}

pub type Catalog {
  pub readonly costs: Costs,
  pub readonly headroom: Headroom,
  pub readonly rows: List<Row> = [],
  pub readonly holdings: List<Holding> = [],
  row_ids: Table<RowId> = Table(0),
  scale_ids: Table<u32> = Table(0),
  holding_ids: Table<HoldingId> = Table(0),
  source_ids: Table<SourceId> = Table(0),
}

pub fn Catalog.new(costs: Costs, headroom: Headroom) -> Catalog { Catalog { costs, headroom } }

pub fn Catalog.row_id(edit self, row: Row) -> RowId {
  hash = row.hash() | 1
  known = @row_ids.get(hash)
  if known is some(id) and @rows[id] == row { return id }

  id = u32(@rows.size)
  @rows.push(row)
  if known is none { @row_ids.add(hash, id) }
  id
}

inline fn Catalog.scale_id(edit self, scale: Int) -> u32 {
  next = u32(@scale_ids.size)
  @scale_ids.get_or_add(u64(scale), () => next)
}

pub fn Catalog.holding_id(edit self, row_id: RowId, scale: Int) -> HoldingId {
  key = key_of(row_id, @scale_id(scale))
  if @holding_ids.get(key) is some(id) { return id }

  row = @rows[row_id]
  id = u32(@holdings.size)
  @holding_ids.add(key, id)
  @holdings.push(Holding {
    scale,
    outlook: row_outlook(row, @costs),
    row_hash: row.hash(),
    scale_limit: @headroom.scale_limit(row),
    outgrows_word: scale > @headroom.largest_scale(row),
    row: row_id,
    support: u32(row.support),
    rank: u16(row.support.count_ones() * 64 + row.bits),
    pivot_column: u8(row.pivot_column()),
  })

  id
}

// The state of a tableau in which no move has been made.
pub fn Catalog.first_state(edit self, start: Tableau) -> State {
  require start.rows.size <= max_points

  var state = State { held: [0; max_points] }
  for buffer, row in start.rows { state.held[buffer] = @holding_id(@row_id(row), 1) }
  state
}

// The id for a source that also has the multiple in one temporary. These count down from the top,
// so that none is a holding's.
pub inline fn Catalog.with_multiple(
  edit self,
  source: SourceId,
  stock: Stock,
  at: Size,
  temporaries: Size,
) -> SourceId {
  multiple = @scale_id(scale_in(stock.slots[at])) * 2 + u32(at == stock.next_slot(temporaries))
  next = u32.max_value() - 1 - u32(@source_ids.size)
  @source_ids.get_or_add(key_of(source, multiple), () => next)
}

pub inline fn Catalog.source_id(
  edit self,
  state: State,
  buffer: Size,
  temporaries: Size,
) -> SourceId {
  var id = state.held[buffer]
  for at in 0..temporaries {
    slot = state.stock.slots[at]
    if slot != 0 and buffer_in(slot) == buffer {
      id = @with_multiple(id, state.stock, at, temporaries)
    }
  }

  id
}

pub inline fn Catalog.terms(
  self,
  state: State,
  target: Size,
  source: Size,
  temporaries: Size,
) -> Terms {
  (to, from) = (@holdings[state.held[target]], @holdings[state.held[source]])
  Terms {
    target_scale: to.scale,
    source_scale: from.scale,
    target_limit: to.scale_limit,
    source_limit: from.scale_limit,
    multiples: state.stock.multiples_of(source, from.scale, temporaries),
  }
}

// The effect of a quoted move, which leaves the row `reduced` in its target.
pub fn Catalog.effect(
  edit self,
  quote: Quote,
  reduced: RowId,
  source: HoldingId,
  column: Size,
) -> Effect {
  from = @holdings[source]
  Effect {
    target: @holding_id(reduced, quote.target_scale()),
    source: if quote.source_scale() == from.scale {
      source
    } else {
      @holding_id(from.row, quote.source_scale())
    },
    stocked: quote.usage.twos,
    multiplies: quote.usage.multiplies,
    cost: u32(quote.cost),
    column: u8(column),
    tactic: quote.tactic,
  }
}
