// The hash table that the search spends most of its time in. It has an entry for each target and
// source that have met.
import ./catalog { HoldingId, SourceId }
import ./outlook { Rough }

// A pair's groups follow each other, and the first has the moves that zero just one entry. Those of
// any others are far.
pub data Pair { first_group: u32, summary: Summary }

// The first group's best change to the score, the number of moves and whether any is far. No change
// is 2^11 times the dearest cost, and no pair has 2^10 moves.
pub type Summary = i32

const count_bits = 10

pub fn Pair.new(first_group: Size, best: Rough, moves: Size, is_any_far: Bool) -> Pair {
  require moves < 1 << count_bits

  summary = (((Int(best) << count_bits) + moves) << 1) + Int(is_any_far)
  Pair { first_group: u32(first_group), summary: i32(summary) }
}

pub inline fn best_change(summary: Summary) -> Rough { summary >> (count_bits + 1) }
pub inline fn move_count(summary: Summary) -> i32 { (summary >> 1) & ((1 << count_bits) - 1) }
pub inline fn has_far(summary: Summary) -> Bool { (summary & 1) == 1 }

// It's never 0, since no two buffers of a state have the same row.
pub inline fn pair_key(target: HoldingId, source: SourceId) -> u64 {
  (u64(target) << 32) | u64(source)
}

pub data Slot { key: u64 = 0, pair: Pair = Pair { first_group: 0, summary: 0 } }

pub type Pairs {
  pub readonly slots: List<Slot> = List.filled(first_slot_count, Slot {}),
  size: Size = 0,
}

const first_slot_count = 256

pub fn Pairs.new() -> Pairs { Pairs {} }

// Where a key belongs. It's nearly always there if it has been looked up lately.
pub inline fn home(key: u64, slot_count: Size) -> Int {
  Int((key *% 0x9e37_79b9_7f4a_7c15).mul_high(u64(slot_count)))
}

// Finds a key, or else the free slot for it, and swaps that with its home.
inline fn Pairs.bring_home(edit self, key: u64) -> Int {
  first = home(key, @slots.size)
  var at = first
  while (@slots[at].key != key) & (@slots[at].key != 0) { at = (at + 1) & (@slots.size - 1) }
  @slots.swap(first, at)
  first
}

// Returns a key's pair, which `make` gives if it's new.
pub inline fn Pairs.get_or_add(edit self, key: u64, make: fn() -> Pair) -> Pair {
  at = @bring_home(key)
  if @slots[at].key == key { return @slots[at].pair }

  pair = make()
  @slots[at] = Slot { key, pair }
  @size += 1
  if @size * 8 > @slots.size * 5 { @grow() }
  pair
}

fn Pairs.grow(edit self) {
  old_slots = replace(edit @slots, List.filled(2 * @slots.size, Slot {}))
  for slot in old_slots {
    if slot.key != 0 { @slots[@bring_home(slot.key)] = slot }
  }
}

// Empties it, and keeps about as many slots as it was using.
pub fn Pairs.clear(edit self) {
  if @size * 16 < @slots.size { @slots.truncate(max(@slots.size / 4, first_slot_count)) }
  @slots.fill(Slot {})
  @size = 0
}

test "it keeps each key's first pair, and leaves it at home" (seed: u16) {
  var pairs = Pairs()
  for round in 0..2 {
    var model = Map<u64, Pair>()
    for at in 0..500 {
      key = pair_key(u32(at * Int(seed) % 23), u32(1 + at * at % 41))
      new = Pair(at, i32(round - at), at, round == 1)
      expect best_change(new.summary) == round - at
        and move_count(new.summary) == at
        and has_far(new.summary) == (round == 1)
      expect pairs.get_or_add(key, () => new) == model.get_or_insert(key, new)
    }

    for key, pair in model {
      expect pairs.get_or_add(key, () => panic("a key was lost")) == pair
      expect pairs.slots[home(key, pairs.slots.size)].key == key
    }

    pairs.clear()
  }
}
