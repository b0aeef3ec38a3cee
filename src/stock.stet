// What the temporaries hold, in the small form that the search keeps for each state. It follows the
// same rules as a plan's stash, but has no signs, since they don't affect any cost.
import ./machine { max_search_temporaries }
import ./row { odd_part }

// A multiple of a product buffer's row, packed as its scale above the buffer's number. A scale is
// never 0, so 0 stands for an empty temporary.
pub type Slot = Int

const buffer_bits = 5

pub inline fn buffer_in(slot: Slot) -> Int { slot & ((1 << buffer_bits) - 1) }
pub inline fn scale_in(slot: Slot) -> Int { slot >> buffer_bits }

// Only the first `temporaries` slots are used.
pub data Stock {
  slots: [Slot; max_search_temporaries] = [0; max_search_temporaries],
  newest: Size = 0,
}

// The temporary that would be used next, which is an empty one, or else each in turn.
pub inline fn Stock.next_slot(self, temporaries: Size) -> Size {
  for at in 0..temporaries {
    if @slots[at] == 0 { return at }
  }

  if @newest + 1 == temporaries { 0 } else { @newest + 1 }
}

inline fn Stock.store(edit self, slot: Slot, temporaries: Size) {
  @newest = @next_slot(temporaries)
  @slots[@newest] = slot
}

// What a move does with the temporaries. It may multiply its target in one, and then leaves the
// source's row in others, at a scale of `odd << n` for each bit n of `twos`.
pub data Usage { multiplies: Bool, odd: Int, twos: u64 }

pub inline fn Stock.update(edit self, usage: Usage, target: Size, source: Size, temporaries: Size) {
  if usage.multiplies { @store(0, temporaries) }

  var twos = usage.twos
  while twos != 0 {
    highest = twos.bit_width() - 1
    twos ^= u64(1) << highest
    @store((usage.odd << (highest + buffer_bits)) | source, temporaries)
  }

  for edit slot in @slots {
    slot = if buffer_in(slot) == target { 0 } else { slot }
  }
}

// The multiples of one buffer's row that are in the temporaries. Each mask has a bit for each power
// of two that's there.
pub data Multiples {
  undivided: u64 = 0,   // times the odd part of the buffer's scale
  divided: u64 = 0,     // times 1
  next_to_go: Int = 0,  // the scale of the one that the next temporary holds, if any
}

pub inline fn Stock.multiples_of(self, buffer: Size, scale: Int, temporaries: Size) -> Multiples {
  var multiples = Multiples {}
  for at, slot in @slots[..temporaries] {
    if slot == 0 or buffer_in(slot) != buffer { continue }
    held = scale_in(slot)
    if odd_part(held) == odd_part(scale) { multiples.undivided |= u64(held & -held) }
    if odd_part(held) == 1 { multiples.divided |= u64(held) }
    if at == @next_slot(temporaries) { multiples.next_to_go = held }
  }

  multiples
}
