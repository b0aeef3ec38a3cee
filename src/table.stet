// A hash table for the search's caches, where a key is an id and one more number. It only grows,
// and its entries are numbered in the order that they were added.

type Entry<V> { detail: u64, id: u32, value: V }

// A slot has an entry's number plus 1, or 0 if it's free. Most are free, so that few lookups need a
// second try.
pub type Table<V: Plain> {
  slots: List<u32> = List.filled(first_slot_count, 0),
  entries: List<Entry<V>> = [],
}

const first_slot_count = 256
const slots_per_entry = 4

pub fn Table.new<V: Plain>() -> Table<V> { Table {} }

inline fn first_slot(id: u32, detail: u64, slot_count: Size) -> Int {
  mixed = (detail ^ (u64(id) << 32) ^ (u64(id) << 13)) *% 0x9e37_79b9_7f4a_7c15
  Int(mixed >> (u64(slot_count).leading_zeros() + 1))
}

pub inline fn Table.size(self) -> Size { @entries.size }

pub inline fn Table.get(self, id: u32, detail: u64) -> V? {
  var at = first_slot(id, detail, @slots.size)
  loop {
    number = @slots[at]
    if number == 0 { return none }
    entry = @entries[number - 1]
    if (entry.id == id) & (entry.detail == detail) { return entry.value }
    at = (at + 1) & (@slots.size - 1)
  }
}

inline fn Table.place(edit self, number: Size) {
  var at = first_slot(@entries[number].id, @entries[number].detail, @slots.size)
  while @slots[at] != 0 { at = (at + 1) & (@slots.size - 1) }
  @slots[at] = u32(number + 1)
}

// Adds a key that isn't there yet.
pub fn Table.add(edit self, id: u32, detail: u64, value: V) {
  @entries.push(Entry { detail, id, value })
  if @entries.size * slots_per_entry <= @slots.size {
    @place(@entries.size - 1)
    return
  }

  slot_count = 2 * @slots.size
  @slots.clear()
  @slots.grow_to(slot_count, 0)
  for number in 0..@entries.size { @place(number) }
}

// Empties it, and keeps about as many slots as it was using.
pub fn Table.clear(edit self) {
  if @entries.size * 4 * slots_per_entry < @slots.size {
    @slots.truncate(max(@slots.size / 4, first_slot_count))
  }

  @slots.fill(0)
  @entries.clear()
}

test "it agrees with a Map" (rounds: List<List<(u8, u8)>>) {
  var table = Table<Int>()
  for keys in rounds {
    var model = Map<(u8, u8), Int>()
    for at, (id, detail) in keys {
      expect table.get(id, detail) == model.get((id, detail))
      if model.has((id, detail)) { continue }
      table.add(id, detail, at)
      model[(id, detail)] = at
    }

    expect table.size() == model.size
    table.clear()
  }
}

test "it grows" {
  var table = Table<Int>()
  for at in 0..1000 { table.add(u32(at % 30), u64(at / 30), at) }
  for at in 0..1000 { expect table.get(u32(at % 30), u64(at / 30)) == at }
}
