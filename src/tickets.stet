// Few of a state's moves are good enough to be looked at again, but how good that is isn't known
// until their level's turn comes. So expanding a state only files a ticket for each group of moves,
// with the rough score of the best.
import ./outlook { Rough }

// The state's number counts within its own level.
pub data Ticket { group: u32, parent: u16, target: u8, source: u8 }

const block_size = 64

// Both lists are longer than `size`, so that whole blocks can be read.
pub type Tickets {
  pub readonly size: Size = 0,
  pub readonly items: List<Ticket> = [],
  pub readonly scores: List<Rough> = [],
}

pub fn Tickets.new() -> Tickets { Tickets {} }

pub fn Tickets.clear(edit self) { @size = 0 }

pub fn Tickets.truncate(edit self, size: Size) { @size = min(@size, size) }

inline fn Tickets.make_room(edit self, count: Size) {
  if @items.size < @size + count + block_size {
    @items.grow_by(count + 256, Ticket { group: 0, parent: 0, target: 0, source: 0 })
    @scores.grow_to(@items.size, 0)
  }
}

pub inline fn Tickets.edit_range(
  edit self,
  first: Size,
  count: Size,
  write: fn(edit [Ticket], edit [Rough]),
) {
  write(edit @items[first..first + count], edit @scores[first..first + count])
}

// Adds `count` tickets, which `write` has to fill in.
pub inline fn Tickets.add_by(edit self, count: Size, write: fn(edit [Ticket], edit [Rough])) {
  @make_room(count)
  @edit_range(@size, count, write)
  @size += count
}

pub inline fn Tickets.add(edit self, ticket: Ticket, score: Rough) {
  @add_by(1, (edit items, edit scores) => { (items[0], scores[0]) = (ticket, score) })
}

pub simd fn Tickets.lowest_and_highest(self) -> (Rough, Rough) {
  var lowest = i32.max_value(), highest = i32.min_value()
  for score in @scores[..@size] {
    (lowest, highest) = (min(lowest, score), max(highest, score))
  }

  (lowest, highest)
}

pub simd fn Tickets.count_below(self, limit: Rough) -> Size {
  var count: u32 = 0
  for score in @scores[..@size] { count = count +% u32(score < limit) }
  count
}

// Passes on the tickets whose scores are below `limit`, from one block. It returns where the next
// block starts.
pub inline fn Tickets.some_below(
  self,
  limit: Rough,
  start: Size,
  visit: fn(Ticket, Rough),
) -> Size {
  block = @scores[start..start + block_size]
  var below: u64 = 0
  for k in 0..block_size {
    below |= if block[k] < limit { u64(1) << k } else { 0 }
  }

  below &= u64.max_value() >> max(start + block_size - @size, 0)
  while below != 0 {
    at = start + below.trailing_zeros()
    below &= below - 1
    visit(@items[at], @scores[at])
  }

  start + block_size
}
