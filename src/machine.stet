// What an untangling may use.
import ./costs { Costs, Fusions }
import ./headroom { Headroom }

// The most temporaries that a search or a retracing works with. There a temporary only saves work
// while it keeps a shifted row for a later move, and more haven't been seen to help. A recipe may
// have up to two more than this, which src/unfusing takes to write fused steps out.
pub const max_search_temporaries = 4

// The temporaries are numbered after the products.
pub data Machine {
  costs: Costs,
  product_count: Size,
  temporaries: Size,
  headroom: Headroom,

  // Which of `costs.offered` this untangling may use. A search uses none, whatever is offered, and
  // its quotes don't cover them.
  usable: Fusions = Fusions {},
} where temporaries <= max_search_temporaries

pub inline fn Machine.has_fused_steps(self) -> Bool { not @usable.is_empty() }
