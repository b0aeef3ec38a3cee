// Expands a state, by filing a ticket for each way that one of its rows can cancel entries of
// another.
part of beam

// The state that's being expanded.
type Parent { level: Size, number: u16, score: Rough }

// The pairs of several targets share a word, so that there are few loops to mispredict. Each target
// from `first` on has 2^`stride_bits` bits, with one for each source.
type PairSet { bits: u64, first: Size, stride_bits: Int where 3 <= it <= 5 }

// What a quick look at some pairs found. Each mask has a bit for each pair, and the last is lowest.
type Glance { move_count: Int, missed: u64, far: u64 }

// Writes a ticket for each pair, from the slot where its key belongs. That's wrong for the few that
// aren't there, but it lets the loop run without a branch.
simd fn glance(
  set: PairSet,
  targets: [HoldingId; max_points],
  sources: [SourceId; max_points],
  parent: Parent,
  slots: [Slot],
  edit tickets: [Ticket],
  edit scores: [Rough],
) -> Glance {
  require scores.size == tickets.size

  var bits = set.bits, move_count = 0, missed: u64 = 0, far: u64 = 0
  for at in 0..tickets.size {
    bit = bits.trailing_zeros() + (set.first << set.stride_bits)
    bits &= bits -% 1
    (target, source) = (bit >> set.stride_bits, bit & ((1 << set.stride_bits) - 1))
    key = pair_key(targets[target], sources[source])
    slot = slots[home(key, slots.size)]
    tickets[at] = Ticket {
      group: slot.pair.first_group,
      parent: parent.number,
      target: u8(target),
      source: u8(source),
    }

    scores[at] = parent.score + slot.pair.change()
    move_count += if slot.key == key { slot.pair.move_count() } else { 0 }
    missed = (missed <<% 1) +% u64(slot.key != key)
    far = (far <<% 1) +% u64(slot.pair.has_far())
  }

  Glance { move_count, missed, far }
}

inline fn Beam.pair_for(
  edit self,
  ticket: Ticket,
  state: State,
  sources: [SourceId; max_points],
  setting: Setting,
  catalog: Catalog,
) -> Pair {
  key = pair_key(state.held[ticket.target], sources[ticket.source])
  @pairs.get_or_add(
    key,
    () => @offers.add_pair(state, ticket.target, ticket.source, setting, catalog),
  )
}

// Files a ticket for one group, with the level that it leads to.
inline fn Beam.file(edit self, ticket: Ticket, parent: Parent) {
  group = @offers.groups[ticket.group]
  if group.drop == 1 {
    return @next_tickets.add(ticket, parent.score + group.best_change)
  }

  edit tickets = @levels[parent.level - group.drop].far_tickets
  if tickets.items.is_empty() and @spare_tickets.pop() is some(spare) { tickets = spare }
  tickets.add(ticket, parent.score + group.best_change)
  edit lowest = @levels[parent.level].lowest_reached
  lowest = min(lowest, parent.level - group.drop)
}

// Files tickets for the groups that follow a pair's first.
simd fn Beam.file_far(edit self, near: Ticket, parent: Parent) {
  var group = near.group
  while not @offers.groups[group].is_last {
    group += 1
    @file(Ticket { ..near, group }, parent)
  }
}

// Goes through the tickets from `first` on, which have more moves than the budget has left, and
// keeps as many as it has.
fn Beam.spend_the_rest(
  edit self,
  first: Size,
  state: State,
  sources: [SourceId; max_points],
  parent: Parent,
  setting: Setting,
  catalog: Catalog,
) {
  hint.no_inline()
  for at in first..@next_tickets.size {
    ticket = @next_tickets.items[at]
    move_count = @pair_for(ticket, state, sources, setting, catalog).move_count()
    if move_count <= @moves_left {
      @moves_left -= move_count
      @file_far(ticket, parent)
      continue
    }

    first_group = @offers.groups.size
    @offers.add_first_moves(state, ticket.target, ticket.source, @moves_left, setting, catalog)
    @moves_left = 0
    @next_tickets.truncate(at)
    for group in first_group..@offers.groups.size {
      @file(Ticket { ..ticket, group: u32(group) }, parent)
    }

    return
  }
}

// Puts right the tickets that a glance missed, which end at `last`.
simd fn Beam.look_again(
  edit self,
  edit seen: Glance,
  last: Size,
  state: State,
  sources: [SourceId; max_points],
  parent: Parent,
  setting: Setting,
  catalog: Catalog,
) {
  seen.far &= ~seen.missed
  while seen.missed != 0 {
    bit = seen.missed.trailing_zeros()
    seen.missed &= seen.missed - 1
    pair = @pair_for(@next_tickets.items[last - bit], state, sources, setting, catalog)
    @next_tickets.set(last - bit, pair.first_group, parent.score + pair.change())
    seen.move_count += pair.move_count()
    seen.far |= u64(pair.has_far()) << bit
  }
}

// Files the tickets of the state that was last added to a level, while the budget lasts.
inline fn Beam.expand(
  edit self,
  state: State,
  supports: Supports,
  parent: Parent,
  setting: Setting,
  edit catalog: Catalog,
) {
  (count, temporaries) = (setting.machine.product_count, setting.machine.temporaries)
  var sources = state.held
  for at in 0..temporaries {
    slot = state.stock.slots[at]
    if slot == 0 { continue }
    sources[buffer_in(slot)] =
      catalog.with_multiple(sources[buffer_in(slot)], state.stock, at, temporaries)
  }

  stride_bits = if count <= 8 { 3 } else if count <= 16 { 4 } else { 5 }
  var first = 0
  while first < count and @moves_left > 0 {
    end = min(first + (64 >> stride_bits), count)
    var set = PairSet { bits: 0, first, stride_bits }
    for target in first..end {
      others = rows_within(supports[target], supports, count) ^ (u32(1) << target)
      set.bits |= u64(others) <<% ((target - first) << stride_bits)
    }

    first = end
    start = @next_tickets.size
    var seen = Glance { move_count: 0, missed: 0, far: 0 }
    @next_tickets.add_by(set.bits.count_ones(), (edit tickets, edit scores) => {
      seen = glance(set, state.held, sources, parent, @pairs.slots, edit tickets, edit scores)
    })

    last = @next_tickets.size - 1
    if seen.missed != 0 {
      @look_again(edit seen, last, state, sources, parent, setting, catalog)
    }

    if seen.move_count > @moves_left {
      return @spend_the_rest(start, state, sources, parent, setting, catalog)
    }

    @moves_left -= seen.move_count
    while seen.far != 0 {
      bit = seen.far.bit_width() - 1
      seen.far ^= u64(1) << bit
      @file_far(@next_tickets.items[last - bit], parent)
    }
  }
}
