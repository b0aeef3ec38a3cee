// A hash table for the search's caches. A key is a word that isn't 0. Each value is kept with its
// key, and is moved to the key's first slot when it's looked up, so that finding it again takes one
// read from memory.

pub data Slot<V> { key: u64, value: V }

pub type Table<V: Plain> {
  pub readonly slots: List<Slot<V>>,
  pub readonly size: Size = 0,
  free: Slot<V>,
}

const first_slot_count = 64

// `filler` is only for the free slots.
pub fn Table.new<V: Plain>(filler: V) -> Table<V> {
  free = Slot { key: 0, value: filler }
  Table { slots: List.filled(first_slot_count, free), free }
}

// The key for two ids. The second can't be the largest u32.
pub inline fn key_of(first: u32, second: u32) -> u64 { (u64(first) << 32) + u64(second) + 1 }

// A key's first slot.
pub inline fn home(key: u64, slot_count: Size) -> Int {
  Int((key *% 0x9e37_79b9_7f4a_7c15).mul_high(u64(slot_count)))
}

pub inline fn Table.prefetch(self, key: u64) { @slots.prefetch(home(key, @slots.size)) }

// The slot that has a key, or else the free one for it.
inline fn Table.slot_for(self, key: u64, first: Int) -> Int {
  var at = first
  while (@slots[at].key != key) & (@slots[at].key != 0) { at = (at + 1) & (@slots.size - 1) }
  at
}

pub inline fn Table.get(edit self, key: u64) -> V? {
  first = home(key, @slots.size)
  if @slots[first].key != key {
    at = @slot_for(key, first)
    if @slots[at].key == 0 { return none }
    @slots.swap(first, at)
  }

  @slots[first].value
}

// Adds a key that isn't there yet.
pub fn Table.add(edit self, key: u64, value: V) {
  require key != 0

  @size += 1
  if @size * 4 > @slots.size * 3 { @grow() }
  first = home(key, @slots.size)
  @slots[@slot_for(key, first)] = @slots[first]
  @slots[first] = Slot { key, value }
}

// Returns a key's value, which `make` gives if it's new.
pub inline fn Table.get_or_add(edit self, key: u64, make: fn() -> V) -> V {
  if @get(key) is some(value) { return value }
  value = make()
  @add(key, value)
  value
}

fn Table.grow(edit self) {
  old_slots = replace(edit @slots, List.filled(2 * @slots.size, @free))
  for slot in old_slots {
    if slot.key != 0 {
      @slots[@slot_for(slot.key, home(slot.key, @slots.size))] = slot
    }
  }
}

// Empties it, and keeps about as many slots as it was using.
pub fn Table.clear(edit self) {
  if @size * 16 < @slots.size { @slots.truncate(max(@slots.size / 4, first_slot_count)) }
  @slots.fill(@free)
  @size = 0
}

test "it agrees with a Map" (rounds: List<List<(u8, u8)>>) {
  var table = Table(-1)
  for ids in rounds {
    var model = Map<(u8, u8), Int>()
    for at, (first, second) in ids {
      expect table.get(key_of(first, second)) == model.get((first, second))
      expect table.get_or_add(key_of(first, second), () => at)
        == model.get_or_insert((first, second), at)
    }

    expect table.size == model.size
    table.clear()
  }
}

test "it grows, and a key that's been looked up is in its first slot" {
  var table = Table(-1)
  for at in 0..1000 { table.add(key_of(u32(at % 30), u32(at / 30)), at) }
  for at in 0..1000 {
    key = key_of(u32(at % 30), u32(at / 30))
    expect table.get(key) == at and table.slots[home(key, table.slots.size)].key == key
  }
}
