// Remembers every way that one row can cancel entries of another. This doesn't depend on the
// points, the scales or the temporaries, so many searches can share it.
import ./catalog { Catalog, RowId }
import ./outlook { Growth, row_outlook }
import ./row { Cancellation, Row }
import ./table { Table, key_of }

// One cancellation, and what the search needs to know about the row that it leaves.
pub data Reduction {
  outlook: F64,
  growth: Growth,
  hash: u64,
  cancellation: Cancellation,
  row: RowId,  // `unlisted` until a state has this row, which few ever do
  column: u8,
  drop: u8,  // how many entries go to zero
}

const unlisted = u32.max_value()

// A pair's reductions are in order of their drops, and then of their columns.
pub data Span { first: u32, end: u32 }

// It has to be used with one catalog only.
pub type Reductions {
  pub readonly all: List<Reduction> = [],
  pairs: Table<Span> = Table(Span { first: 0, end: 0 }),
  reduced: Row = Row.empty(),  // scratch space
}

pub fn Reductions.new() -> Reductions { Reductions {} }

// Asks for the memory that says where a pair's reductions are.
pub inline fn Reductions.prefetch_span(self, target: RowId, source: RowId) {
  @pairs.prefetch(key_of(target, source))
}

pub inline fn Reductions.between(
  edit self,
  target: RowId,
  source: RowId,
  catalog: Catalog,
) -> Span {
  @pairs.get(key_of(target, source)) else @add_pair(target, source, catalog)
}

simd fn Reductions.add_pair(edit self, target: RowId, source: RowId, catalog: Catalog) -> Span {
  (row, pivot) = (catalog.rows[target], catalog.rows[source])
  first = @all.size
  var columns = pivot.support
  while columns != 0 {
    column = columns.trailing_zeros()
    columns &= columns - 1
    cancellation = @reduced.set_to_reduced(row, pivot, column) else continue
    columns &= @reduced.support  // Any other entry that went to zero would give the same move.

    @all.push(Reduction {
      outlook: row_outlook(@reduced, catalog.costs),
      growth: Growth.of(cancellation),
      hash: @reduced.hash(),
      cancellation,
      row: unlisted,
      column: u8(column),
      drop: u8((row.support & ~@reduced.support).count_ones()),
    })

    var at = @all.size - 1
    while at > first and @all[at - 1].drop > @all[at].drop {
      @all.swap(at - 1, at)
      at -= 1
    }
  }

  span = Span { first: u32(first), end: u32(@all.size) }
  @pairs.add(key_of(target, source), span)
  span
}

// The row that's left by one of the reductions between `target` and `source`.
pub fn Reductions.row_left(
  edit self,
  at: Size,
  target: RowId,
  source: RowId,
  edit catalog: Catalog,
) -> RowId {
  if @all[at].row == unlisted {
    _ = @reduced.set_to_reduced(catalog.rows[target], catalog.rows[source], @all[at].column)
    @all[at].row = catalog.row_id(@reduced)
  }

  @all[at].row
}
