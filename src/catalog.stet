// The search meets the same few thousand rows again and again, even for different sets of points.
// This gives a number to each row, and to each multiple of one, so that what's been worked out
// about them can be looked up. It's only a cache, and no answer depends on what's in it.
import ./costs { Costs }
import ./outlook { row_outlook }
import ./plan { Tactic }
import ./quotes { Quote, Terms }
import ./row { Row, mix }
import ./stock { Stock, Usage, buffer_in, scale_in }
import ./table { Table }
import ./tableau { Tableau }

pub type RowId = u32
pub type HoldingId = u32

// Stands for a holding, along with the multiples of its row that are in the temporaries. If there
// are none, it's the holding's own id.
pub type SourceId = u32

// What a product buffer holds, apart from its sign.
pub data Holding {
  scale: Int,
  outlook: F64,  // of its row
  row_hash: u64,
  support_hash: u64,
  row: RowId,
  support: u32,
  room: u8,
  rank: u16,         // Plain elimination takes the row with the lowest as its next pivot,
  pivot_column: u8,  // and clears this column with it.
}

// No more points than this have weights that fit in a word.
pub const max_points = 24

// An untangling partway through, as a Tableau is.
pub data State { held: [HoldingId; max_points], stock: Stock = Stock {}, cost: Int = 0 }

// What a move leaves in its two buffers and in the temporaries.
pub data Effect {
  target: HoldingId,
  source: HoldingId,
  usage: Usage,
  cost: u32,
  column: u8,
  tactic: Tactic,
}

pub inline fn State.apply(
  edit self,
  effect: Effect,
  target: Size,
  source: Size,
  temporaries: Size,
) {
  @held[target] = effect.target
  @held[source] = effect.source
  @cost += effect.cost
  if temporaries > 0 { @stock.update(effect.usage, target, source, temporaries) }
}

pub type Catalog {
  pub readonly costs: Costs,
  pub readonly rows: List<Row> = [],
  pub readonly holdings: List<Holding> = [],
  row_ids: Table<RowId> = Table(),
  holding_ids: Table<HoldingId> = Table(),
  source_ids: Table<SourceId> = Table(),
}

pub fn Catalog.new(costs: Costs) -> Catalog { Catalog { costs } }

pub fn Catalog.row_id(edit self, row: Row) -> RowId {
  hash = row.hash()
  known = @row_ids.get(0, hash)
  if known is some(id) and @rows[id] == row { return id }

  id = u32(@rows.size)
  @rows.push(row)
  if known is none { @row_ids.add(0, hash, id) }
  id
}

pub fn Catalog.holding_id(edit self, row_id: RowId, scale: Int) -> HoldingId {
  if @holding_ids.get(row_id, u64(scale)) is some(id) { return id }

  row = @rows[row_id]
  id = u32(@holdings.size)
  @holding_ids.add(row_id, u64(scale), id)
  @holdings.push(Holding {
    scale,
    outlook: row_outlook(row, @costs),
    row_hash: row.hash(),
    room: u8(row.room()),
    support_hash: mix(mix(1, Int(row.support)), 0),
    row: row_id,
    support: u32(row.support),
    rank: u16(row.support.count_ones() * 64 + row.bits),
    pivot_column: u8(row.pivot_column()),
  })

  id
}

// The state of a tableau in which no move has been made.
pub fn Catalog.first_state(edit self, start: Tableau) -> State {
  require start.rows.size <= max_points

  var state = State { held: [0; max_points] }
  for buffer, row in start.rows { state.held[buffer] = @holding_id(@row_id(row), 1) }
  state
}

// The id for a source that also has the multiple in one temporary. These count down from the top,
// so that none is a holding's.
pub inline fn Catalog.with_multiple(
  edit self,
  source: SourceId,
  stock: Stock,
  at: Size,
  temporaries: Size,
) -> SourceId {
  detail = u64(scale_in(stock.slots[at]) * 2 + Int(at == stock.next_slot(temporaries)))
  if @source_ids.get(source, detail) is some(id) { return id }

  id = u32.max_value() - u32(@source_ids.size())
  @source_ids.add(source, detail, id)
  id
}

pub inline fn Catalog.source_id(
  edit self,
  state: State,
  buffer: Size,
  temporaries: Size,
) -> SourceId {
  var id = state.held[buffer]
  for at in 0..temporaries {
    slot = state.stock.slots[at]
    if slot != 0 and buffer_in(slot) == buffer {
      id = @with_multiple(id, state.stock, at, temporaries)
    }
  }

  id
}

pub inline fn Catalog.terms(
  self,
  state: State,
  target: Size,
  source: Size,
  temporaries: Size,
) -> Terms {
  (to, from) = (@holdings[state.held[target]], @holdings[state.held[source]])
  Terms {
    target_scale: to.scale,
    source_scale: from.scale,
    target_room: to.room,
    source_room: from.room,
    multiples: state.stock.multiples_of(source, from.scale, temporaries),
  }
}

// The effect of a quoted move, which leaves the row `reduced` in its target.
pub fn Catalog.effect(
  edit self,
  quote: Quote,
  reduced: RowId,
  source: HoldingId,
  column: Size,
) -> Effect {
  from = @holdings[source]
  Effect {
    target: @holding_id(reduced, quote.target_scale()),
    source: if quote.source_scale() == from.scale {
      source
    } else {
      @holding_id(from.row, quote.source_scale())
    },
    usage: quote.usage,
    cost: u32(quote.cost),
    column: u8(column),
    tactic: quote.tactic,
  }
}
