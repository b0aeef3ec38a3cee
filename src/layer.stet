// The states that the search has kept at one level.
import ./catalog { HoldingId, State }
import ./plan { Machine }
import ./stock { Slot }

pub data Node { score: F64, key: u64, cost: Int, newest: u8 }

// A state is spread over these lists, so that it takes only as much room as its machine needs.
pub type Layer {
  pub readonly nodes: List<Node> = [],
  held: List<HoldingId> = [],
  slots: List<Slot> = [],
}

pub fn Layer.new() -> Layer { Layer {} }

pub fn Layer.clear(edit self) {
  @nodes.clear()
  @held.clear()
  @slots.clear()
}

pub inline fn Layer.add(edit self, state: State, score: F64, key: u64, machine: Machine) {
  @nodes.push(Node { score, key, cost: state.cost, newest: u8(state.stock.newest) })
  for buffer in 0..machine.product_count { @held.push(state.held[buffer]) }
  for at in 0..machine.temporaries { @slots.push(state.stock.slots[at]) }
}

pub inline fn Layer.load(self, number: Size, edit state: State, machine: Machine) {
  (count, temporaries) = (machine.product_count, machine.temporaries)
  for buffer, id in @held[number * count..(number + 1) * count] { state.held[buffer] = id }
  for at in 0..temporaries { state.stock.slots[at] = @slots[number * temporaries + at] }
  state.stock.newest = @nodes[number].newest
  state.cost = @nodes[number].cost
}
