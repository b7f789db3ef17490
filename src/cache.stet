// A hash table from pairs of numbers to numbers, which never allocates to add one. When it has no
// room it just doesn't remember.

data Slot { key: u64, value: u32 }

const no_key = u64.max_value()
const empty = Slot { key: no_key, value: 0 }

internal type Cache { slots: List<Slot> = [empty; 64], count: Size = 0 }

internal fn Cache.new() -> Cache { Cache {} }

internal inline fn Cache.get(self, first: u32, second: u32) -> u32? {
  key = key_of(first, second)
  slot = @slots[@place(key)]
  if slot.key == key { slot.value } else { none }
}

// The pair mustn't be there already.
internal fn Cache.put(edit self, first: u32, second: u32, value: u32) {
  if 2 * @count >= @slots.size { return }
  key = key_of(first, second)
  @slots[@place(key)] = Slot { key, value }
  @count += 1
}

internal inline fn Cache.size(self) -> Size { @count }

// Grows, if that's needed and it holds fewer than `max_size`. It's kept sparse, so that a lookup
// seldom needs a second slot.
internal inline fn Cache.make_room(edit self, max_size: Size) {
  if 4 * @count >= @slots.size and @slots.size < 2 * max_size { @grow() }
}

fn Cache.grow(edit self) {
  for slot in replace(edit @slots, List.filled(2 * @slots.size, empty)) {
    if slot.key != no_key { @slots[@place(slot.key)] = slot }
  }
}

// Returns the key's slot, or the empty one where it would go.
inline fn Cache.place(self, key: u64) -> Int {
  mask = @slots.size - 1
  var at = Int((key *% 0x9e37_79b9_7f4a_7c15) >> 40) & mask
  while @slots[at].key != key and @slots[at].key != no_key { at = (at + 1) & mask }
  at
}

inline fn key_of(first: u32, second: u32) -> u64 { (u64(second) << 32) | u64(first) }
