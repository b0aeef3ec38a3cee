// Expands states, by filing a ticket for each way that one row can cancel entries of another. Most
// of the time would go in waiting for memory, so this takes a block of states through each stage
// together, and their waits overlap.
part of beam

// The tickets that have been started, which are the last of the next level's. They have the scores
// of their own states, and no groups yet.
type Block {
  size: Size = 0,
  keys: List<u64> = [],
  pairs: List<Pair> = [],
  missed: List<u32> = [],  // the places of the keys that weren't at home
}

// Starts a ticket for each pair of rows in the state that was last added to a level.
inline fn Beam.start_tickets(
  edit self,
  state: State,
  supports: Supports,
  level: Size,
  score: Rough,
  machine: Machine,
  edit catalog: Catalog,
) {
  var sources = state.held
  for at in 0..machine.temporaries {
    slot = state.stock.slots[at]
    if slot == 0 { continue }
    edit source = sources[buffer_in(slot)]
    source = catalog.with_multiple(source, state.stock, at, machine.temporaries)
  }

  count = machine.product_count
  parent = u16(@layers[level].nodes.size - 1)
  if @block.keys.size < @block.size + count * count { @block.keys.grow_by(count * count, 0) }

  // The pairs of several targets share a word, so that there are few loops to mispredict.
  stride_bits = if count <= 8 { 3 } else if count <= 16 { 4 } else { 5 }
  var first = 0
  while first < count {
    end = min(first + (64 >> stride_bits), count)
    var bits: u64 = 0
    for target in first..end {
      others = rows_within(supports[target], supports, count) ^ (u32(1) << target)
      bits |= u64(others) <<% ((target - first) << stride_bits)
    }

    added = bits.count_ones()
    edit keys = @block.keys[@block.size..@block.size + added]
    @next_tickets.add_by(added, (edit tickets, edit scores) => {
      for at in 0..added {
        bit = bits.trailing_zeros()
        bits &= bits -% 1
        (target, source) = (first + (bit >> stride_bits), bit & ((1 << stride_bits) - 1))
        keys[at] = pair_key(state.held[target], sources[source])
        tickets[at] = Ticket { group: 0, parent, target: u8(target), source: u8(source) }
        scores[at] = score
      }
    })

    @block.size += added
    first = end
  }
}

// Reads each key's pair from the slot where it belongs, with no branch. It returns how many weren't
// there.
simd fn glance(keys: [u64], slots: [Slot], edit pairs: [Pair], edit missed: [u32]) -> Size {
  require pairs.size == keys.size

  var count = 0
  for at, key in keys {
    slot = slots[home(key, slots.size)]
    pairs[at] = slot.pair
    missed[count] = u32.wrap(at)
    count += Int(slot.key != key)
  }

  count
}

// Finds the pair for each of the block's tickets.
inline fn Beam.find_pairs(edit self, level: Size, setting: Setting, catalog: Catalog) {
  (size, first) = (@block.size, @next_tickets.size - @block.size)
  @block.pairs.grow_to(size, Slot {}.pair)
  @block.missed.grow_to(size, 0)
  count = glance(@block.keys[..size], @pairs.slots, edit @block.pairs[..size], edit @block.missed)

  var state = State { held: [0; max_points] }
  for at in @block.missed[..count] {
    @block.pairs[at] = @pairs.get_or_add(@block.keys[at], () => {
      ticket = @next_tickets.items[first + at]
      @layers[level].load(ticket.parent, edit state, setting.machine)
      @offers.add_pair(state, ticket.target, ticket.source, setting, catalog)
    })
  }
}

// Files a ticket for one group, with the level that it leads to. `score` is its state's.
inline fn Beam.file(edit self, ticket: Ticket, level: Size, score: Rough) {
  group = @offers.groups[ticket.group]
  if group.drop == 1 { return @next_tickets.add(ticket, score + group.best_change) }

  edit tickets = @levels[level - group.drop].far_tickets
  if tickets.items.is_empty() and @spare_tickets.pop() is some(spare) { tickets = spare }
  tickets.add(ticket, score + group.best_change)
  edit lowest = @levels[level].lowest_reached
  lowest = min(lowest, level - group.drop)
}

// Pays for the block's tickets in order, and returns how many it paid for. It stops before a state
// once only `reserved` moves are left, or before a ticket that the budget can't cover, and says
// whether it was the latter.
inline fn Beam.pay(edit self, reserved: Size) -> (Size, Bool) {
  pairs = @block.pairs[..@block.size]
  total = pairs.sum(pair => pair.move_count())
  if total <= @moves_left - reserved {
    @moves_left -= total
    return (pairs.size, false)
  }

  tickets = @next_tickets.items[@next_tickets.size - pairs.size..]
  for at, pair in pairs {
    if @moves_left <= reserved and at > 0 and tickets[at].parent != tickets[at - 1].parent {
      return (at, false)
    }

    if pair.move_count() > @moves_left { return (at, true) }

    @moves_left -= pair.move_count()
  }

  (pairs.size, false)
}

// Files as many of a ticket's moves as the budget has left.
fn Beam.spend_the_rest(
  edit self,
  ticket: Ticket,
  level: Size,
  score: Rough,
  setting: Setting,
  catalog: Catalog,
) {
  hint.no_inline()
  var state = State { held: [0; max_points] }
  @layers[level].load(ticket.parent, edit state, setting.machine)
  first_group = @offers.groups.size
  @offers.add_first_moves(state, ticket.target, ticket.source, @moves_left, setting, catalog)
  @moves_left = 0
  for group in first_group..@offers.groups.size {
    @file(Ticket { ..ticket, group: u32(group) }, level, score)
  }
}

// Finishes the block's tickets as far as the budget allows, and drops the rest.
simd fn Beam.file_block(
  edit self,
  level: Size,
  reserved: Size,
  setting: Setting,
  catalog: Catalog,
) {
  hint.no_inline()
  @find_pairs(level, setting, catalog)
  first = @next_tickets.size - @block.size
  (paid, is_cut_short) = @pay(reserved)

  var far_count = 0
  edit far = @block.missed[..paid]
  pairs = @block.pairs[..paid]
  @next_tickets.edit_range(first, paid, (edit tickets, edit scores) => {
    for at, pair in pairs {
      tickets[at].group = pair.first_group
      scores[at] = scores[at] +% pair.change()
      far[far_count] = u32.wrap(at)
      far_count += Int(pair.has_far())
    }
  })

  for at in 0..far_count {
    @offers.groups.prefetch(@block.pairs[@block.missed[at]].first_group + 1)
  }

  for number in 0..far_count {
    at = @block.missed[number]
    var ticket = copy @next_tickets.items[first + at]
    score = @next_tickets.scores[first + at] - @block.pairs[at].change()
    loop {
      ticket.group += 1
      @file(ticket, level, score)
      if @offers.groups[ticket.group].is_last { break }
    }
  }

  (unpaid, unpaid_score) = (@next_tickets.items[first + paid], @next_tickets.scores[first + paid])
  @next_tickets.truncate(first + paid)
  if is_cut_short {
    @spend_the_rest(unpaid, level, unpaid_score, setting, catalog)
  }

  @block.size = 0
}
