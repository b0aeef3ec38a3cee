// Expands states, by filing a ticket for each way that one row can cancel entries of another. Most
// of the time would go in waiting for memory, so this takes a block of states through each stage
// together, and their waits overlap.
part of beam

// The tickets that have been started, which are the last of the next level's. They have the scores
// of their own states, and no groups yet.
type Block {
  size: Size = 0,
  keys: List<u64> = [],
  summaries: List<Summary> = [],
  missed: List<u32> = [],  // the places of the keys that weren't in their first slots
  newcomers: List<Newcomer> = [],
}

// A ticket whose pair hasn't been met, unless that's earlier in the block.
type Newcomer { place: u32, target: RowId, source: RowId, span: Span = Span { first: 0, end: 0 } }

// Starts a ticket for each pair of rows in the state that was last added to a level.
inline fn Beam.start_tickets(
  edit self,
  state: State,
  supports: Supports,
  level: Size,
  score: Rough,
  machine: Machine,
  edit catalog: Catalog,
) {
  var sources = state.held
  for at in 0..machine.temporaries {
    slot = state.stock.slots[at]
    if slot == 0 { continue }
    edit source = sources[buffer_in(slot)]
    source = catalog.with_multiple(source, state.stock, at, machine.temporaries)
  }

  count = machine.product_count
  parent = u16(@layers[level].nodes.size - 1)
  if @block.keys.size < @block.size + count * count { @block.keys.grow_by(count * count, 0) }

  // The pairs of several targets share a word, so that there are few loops to mispredict.
  stride_bits = if count <= 8 { 3 } else if count <= 16 { 4 } else { 5 }
  var first = 0
  while first < count {
    end = min(first + (64 >> stride_bits), count)
    var bits: u64 = 0
    for target in first..end {
      others = rows_within(supports[target], supports, count) ^ (u32(1) << target)
      bits |= u64(others) <<% ((target - first) << stride_bits)
    }

    (start, added) = (@next_tickets.size, bits.count_ones())
    @next_tickets.resize(start + added)
    edit keys = @block.keys[@block.size..@block.size + added]
    edit sites = @next_tickets.sites[start..start + added]
    edit scores = @next_tickets.scores[start..start + added]
    for at in 0..added {
      bit = bits.trailing_zeros()
      bits &= bits -% 1
      (target, source) = (first + (bit >> stride_bits), bit & ((1 << stride_bits) - 1))
      keys[at] = key_of(state.held[target], sources[source])
      sites[at] = site_of(parent, u8(target), u8(source))
      scores[at] = score
    }

    @block.size += added
    first = end
  }
}

// Reads each key's pair from the slot where it belongs, with no branch. It returns how many weren't
// there.
simd fn glance(
  keys: [u64],
  slots: [Slot<Pair>],
  edit groups: [u32],
  edit summaries: [Summary],
  edit missed: [u32],
) -> Size {
  require groups.size == keys.size, summaries.size == keys.size

  var count = 0
  for at, key in keys {
    slot = slots[home(key, slots.size)]
    (groups[at], summaries[at]) = (slot.value.first_group, slot.value.summary)
    missed[count] = u32.wrap(at)
    count += Int(slot.key != key)
  }

  count
}

// Finds the pair for each of the block's tickets.
inline fn Beam.find_pairs(edit self, level: Size, setting: Setting, catalog: Catalog) {
  (size, first) = (@block.size, @next_tickets.size - @block.size)
  @block.summaries.grow_to(size + far_lanes, 0)
  @block.missed.grow_to(size, 0)
  count = glance(
    @block.keys[..size],
    @pairs.slots,
    edit @next_tickets.groups[first..first + size],
    edit @block.summaries[..size],
    edit @block.missed,
  )

  @block.newcomers.clear()
  for place in @block.missed[..count] {
    if @pairs.get(@block.keys[place]) is some(pair) {
      (@next_tickets.groups[first + place], @block.summaries[place]) =
        (pair.first_group, pair.summary)
      continue
    }

    ticket = @next_tickets.item(first + place)
    target =
      catalog.holdings[@layers[level].holding(ticket.parent, ticket.target, setting.machine)].row
    source =
      catalog.holdings[@layers[level].holding(ticket.parent, ticket.source, setting.machine)].row
    @offers.reductions.prefetch_span(target, source)
    @block.newcomers.push(Newcomer { place, target, source })
  }

  for edit newcomer in @block.newcomers {
    newcomer.span = @offers.prepare(newcomer.target, newcomer.source, catalog)
  }

  var state = State { held: [0; max_points] }
  for newcomer in @block.newcomers {
    place = newcomer.place
    pair = @pairs.get_or_add(@block.keys[place], () => {
      ticket = @next_tickets.item(first + place)
      @layers[level].load(ticket.parent, edit state, setting.machine)
      @offers.add_pair(newcomer.span, state, ticket.target, ticket.source, setting, catalog)
    })

    (@next_tickets.groups[first + place], @block.summaries[place]) =
      (pair.first_group, pair.summary)
  }
}

// Files a ticket for one group, with the level that it leads to. `score` is its state's.
inline fn Beam.file(edit self, ticket: Ticket, level: Size, score: Rough) {
  group = @offers.groups[ticket.group]
  if group.drop == 1 { return @next_tickets.add(ticket, score + group.best_change) }

  edit tickets = @levels[level - group.drop].far_tickets
  if tickets.groups.is_empty() and @spare_tickets.pop() is some(spare) { tickets = spare }
  tickets.add(ticket, score + group.best_change)
  edit lowest = @levels[level].lowest_reached
  lowest = min(lowest, level - group.drop)
}

// Pays for the block's tickets in order, and returns how many it paid for. It stops before a state
// once only `reserved` moves are left, or before a ticket that the budget can't cover, and says
// whether it was the latter.
inline fn Beam.pay(edit self, reserved: Size) -> (Size, Bool) {
  require @block.size < 1 << 16

  // The budget goes down by exactly the moves that those tickets have.
  claim result.0 <= @block.size
  claim @moves_left
    == old @moves_left - @block.summaries[..result.0].sum(summary => Int(move_count(summary)))

  summaries = @block.summaries[..@block.size]
  var total: i32 = 0  // So few tickets can't make it wrap.
  for summary in summaries { total = total +% move_count(summary) }

  if total <= @moves_left - reserved {
    @moves_left -= total
    return (summaries.size, false)
  }

  first = @next_tickets.size - summaries.size
  for at, summary in summaries {
    if @moves_left <= reserved
        and at > 0
        and @next_tickets.item(first + at).parent != @next_tickets.item(first + at - 1).parent {
      return (at, false)
    }

    if move_count(summary) > @moves_left { return (at, true) }
    @moves_left -= move_count(summary)
  }

  (summaries.size, false)
}

// Files as many of a ticket's moves as the budget has left.
fn Beam.spend_the_rest(
  edit self,
  ticket: Ticket,
  level: Size,
  score: Rough,
  setting: Setting,
  catalog: Catalog,
) {
  var state = State { held: [0; max_points] }
  @layers[level].load(ticket.parent, edit state, setting.machine)
  first_group = @offers.groups.size
  @offers.add_first_moves(state, ticket.target, ticket.source, @moves_left, setting, catalog)
  @moves_left = 0
  for group in first_group..@offers.groups.size {
    @file(Ticket { ..ticket, group: u32(group) }, level, score)
  }
}

const far_lanes = 64

// Files tickets for the far groups of the block's first `count` tickets.
inline fn Beam.file_far(edit self, count: Size, level: Size) {
  first = @next_tickets.size - @block.size
  for start in 0..count by far_lanes {
    summaries = @block.summaries[start..start + far_lanes]
    var far: u64 = 0
    for k in 0..far_lanes {
      far |= if has_far(summaries[k]) { u64(1) << k } else { 0 }
    }

    far &= u64.max_value() >> max(start + far_lanes - count, 0)
    while far != 0 {
      at = first + start + far.trailing_zeros()
      far &= far - 1
      var ticket = @next_tickets.item(at)
      loop {
        ticket.group += 1
        @file(ticket, level, @next_tickets.scores[at])
        if @offers.groups[ticket.group].is_last { break }
      }
    }
  }
}

// Finishes the block's tickets as far as the budget allows, and drops the rest.
simd fn Beam.file_block(
  edit self,
  level: Size,
  reserved: Size,
  setting: Setting,
  catalog: Catalog,
) {
  @find_pairs(level, setting, catalog)
  (paid, is_cut_short) = @pay(reserved)
  @file_far(paid, level)

  first = @next_tickets.size - @block.size
  edit scores = @next_tickets.scores[first..first + paid]
  for at, summary in @block.summaries[..paid] { scores[at] = scores[at] +% best_change(summary) }

  (unpaid, score) = (@next_tickets.item(first + paid), @next_tickets.scores[first + paid])
  @next_tickets.resize(first + paid)
  if is_cut_short { @spend_the_rest(unpaid, level, score, setting, catalog) }
  @block.size = 0
}
