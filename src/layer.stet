// The states that the search has kept at one level.
import ./catalog { HoldingId, State }
import ./machine { Machine }

pub data Node { score: F64, key: u64 }

// Each state is packed into as few words as its machine needs. They have its cost with its newest
// temporary, then its stock, and then its holdings.
pub type Layer { pub readonly nodes: List<Node> = [], words: List<u32> = [] }

pub fn Layer.new() -> Layer { Layer {} }

pub fn Layer.clear(edit self) { @nodes.clear() }

// Holdings are copied this many at a time, which may go past the last of them.
const lanes = 8

inline fn stride(machine: Machine) -> Size { 2 + 2 * machine.temporaries + machine.product_count }

inline fn put(edit words: [u32], at: Size, number: Int) {
  (words[at], words[at + 1]) = (u32.wrap(number), u32(number >> 32))
}

inline fn get(words: [u32], at: Size) -> Int { Int(words[at]) | (Int(words[at + 1]) << 32) }

inline fn copy_holdings(edit to: [u32], from: [u32], count: Size) {
  to[..lanes].copy_from(from[..lanes])
  if count > lanes { to[lanes..3 * lanes].copy_from(from[lanes..3 * lanes]) }
}

pub inline fn Layer.add(edit self, state: State, node: Node, machine: Machine) {
  start = @nodes.size * stride(machine)
  @nodes.push(node)
  if @words.size < start + stride(machine) + 3 * lanes { @words.grow_to(start + 256, 0) }

  edit words = @words[start..]
  put(edit words, 0, state.cost * 4 + state.stock.newest)
  for at in 0..machine.temporaries { put(edit words, 2 + 2 * at, state.stock.slots[at]) }
  copy_holdings(edit words[2 + 2 * machine.temporaries..], state.held, machine.product_count)
}

// What it leaves in `state` beyond the machine's buffers means nothing.
pub inline fn Layer.load(self, number: Size, edit state: State, machine: Machine) {
  words = @words[number * stride(machine)..]
  (state.cost, state.stock.newest) = (get(words, 0) >> 2, get(words, 0) & 3)
  for at in 0..machine.temporaries { state.stock.slots[at] = get(words, 2 + 2 * at) }
  copy_holdings(edit state.held, words[2 + 2 * machine.temporaries..], machine.product_count)
}

pub inline fn Layer.prefetch(self, number: Size, machine: Machine) {
  @words.prefetch(number * stride(machine))
  @words.prefetch((number + 1) * stride(machine) - 1)
}

pub inline fn Layer.holding(self, number: Size, buffer: Size, machine: Machine) -> HoldingId {
  @words[number * stride(machine) + 2 + 2 * machine.temporaries + buffer]
}
