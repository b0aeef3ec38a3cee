// Few of a state's moves are good enough to be looked at again, but how good that is isn't known
// until their level's turn comes. So expanding a state only files a ticket for each group of moves,
// with the rough score of the best.
import ./outlook { Rough }

// The state's number counts within its own level.
pub data Ticket { group: u32, parent: u16, target: u8, source: u8 }

// A ticket's parent, target and source in one word.
pub type Site = u32

pub inline fn site_of(parent: u16, target: u8, source: u8) -> Site {
  (u32(parent) << 16) | (u32(target) << 8) | u32(source)
}

const block_size = 64

// The lists are a block longer than `size`, so that whole blocks can be read.
pub type Tickets {
  pub readonly size: Size = 0,
  pub groups: List<u32> = [],
  pub sites: List<Site> = [],
  pub scores: List<Rough> = [],
}

pub fn Tickets.new() -> Tickets { Tickets {} }

pub inline fn Tickets.item(self, at: Size) -> Ticket {
  site = @sites[at]
  Ticket {
    group: @groups[at],
    parent: u16(site >> 16),
    target: u8.wrap(site >> 8),
    source: u8.wrap(site),
  }
}

// Any tickets that this adds have still to be filled in.
pub inline fn Tickets.resize(edit self, size: Size) {
  @size = size
  if @groups.size < size + block_size {
    @groups.grow_to(size + 4 * block_size, 0)
    @sites.grow_to(@groups.size, 0)
    @scores.grow_to(@groups.size, 0)
  }
}

pub inline fn Tickets.add(edit self, ticket: Ticket, score: Rough) {
  at = @size
  @resize(at + 1)
  (@groups[at], @scores[at]) = (ticket.group, score)
  @sites[at] = site_of(ticket.parent, ticket.target, ticket.source)
}

pub simd fn Tickets.lowest_and_highest(self) -> (Rough, Rough) {
  var lowest = i32.max_value(), highest = i32.min_value()
  for score in @scores[..@size] {
    (lowest, highest) = (min(lowest, score), max(highest, score))
  }

  (lowest, highest)
}

// A bit for each ticket in a block whose score is below `limit`.
inline fn Tickets.block_below(self, limit: Rough, start: Size) -> u64 {
  block = @scores[start..start + block_size]
  var below: u64 = 0
  for k in 0..block_size {
    below |= if block[k] < limit { u64(1) << k } else { 0 }
  }

  below & (u64.max_value() >> max(start + block_size - @size, 0))
}

pub simd fn Tickets.count_below(self, limit: Rough) -> Size {
  var count = 0
  for start in 0..@size by block_size { count += @block_below(limit, start).count_ones() }
  count
}

// Looks at as many tickets from `first` on as `places` has room for, which has to be whole blocks.
// It writes the places of those whose scores are below `limit`, and returns how many there are.
pub simd fn Tickets.find_below(self, limit: Rough, first: Size, edit places: [u32]) -> Size {
  require places.size % block_size == 0

  var count = 0
  for start in first..min(first + places.size, @size) by block_size {
    var below = @block_below(limit, start)
    while below != 0 {
      places[count] = u32(start + below.trailing_zeros())
      below &= below - 1
      count += 1
    }
  }

  count
}

test "it finds the tickets below a limit" (scores: List<i8>, limit: i8, dropped: u8) {
  var tickets = Tickets(), places = List.filled(block_size, u32(0)), found = List<Int>()
  for at, score in scores {
    tickets.add(Ticket { group: u32(at), parent: 9, target: 8, source: 7 }, score)
  }

  tickets.resize(max(scores.size - dropped % 4, 0))
  for first in 0..tickets.size by block_size {
    count = tickets.find_below(limit, first, edit places)
    for at in places[..count] {
      expect tickets.item(at) == Ticket { group: at, parent: 9, target: 8, source: 7 }
      found.push(at)
    }
  }

  expect found == List.filled_by(tickets.size, at => at).filter(at => scores[at] < limit)
  expect tickets.count_below(limit) == found.size
}
