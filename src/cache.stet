// A hash table from pairs of numbers to numbers, which never allocates to add one. When it has no
// room it just doesn't remember.

data Slot { key: u64, value: u32 }

const no_key = u64.max_value()
const empty = Slot { key: no_key, value: 0 }

internal type Cache { slots: List<Slot> = [empty; 64], count: Size = 0 }
  claim is_sound(@slots)

internal fn Cache.new() -> Cache {
  claim every key: u64 {
    every value: u32 { not result.holds(key, value) }
  }

  Cache {}
}

internal inline fn Cache.get(self, first: u32, second: u32) -> u32? {
  claim every value: u32 { (result == value) == @holds(key_of(first, second), value) }

  slot = @slots[place(@slots, key_of(first, second))]
  if slot.key == no_key { none } else { slot.value }
}

// The pair mustn't be there already.
internal fn Cache.put(edit self, first: u32, second: u32, value: u32) {
  // It adds nothing else, and changes no other pair.
  claim every key: u64 {
    every kept: u32 {
      if key == key_of(first, second) {
        not @holds(key, kept) or kept == value or (old self).holds(key, kept)
      } else {
        @holds(key, kept) == (old self).holds(key, kept)
      }
    }
  }

  if 2 * @count >= @slots.size { return }
  store(edit @slots, Slot { key: key_of(first, second), value })
  @count += 1
}

internal inline fn Cache.size(self) -> Size { @count }

// Grows, if that's needed and it holds fewer than `max_size`. It's kept sparse, so that a lookup
// seldom needs a second slot.
internal inline fn Cache.make_room(edit self, max_size: Size) {
  claim @holds_the_same_as(old self)

  if 4 * @count >= @slots.size and @slots.size < 2 * max_size { @grow() }
}

fn Cache.grow(edit self) {
  claim @holds_the_same_as(old self)

  var slots = List.filled(2 * @slots.size, empty)
  for slot in @slots {
    if slot.key != no_key { store(edit slots, slot) }
  }

  @slots = slots
}

inline fn store(edit slots: [Slot], slot: Slot) {
  proved require is_sound(slots)
  claim is_sound(slots)
  claim every kept: Slot {
    kept.key == no_key
      or slots.has(kept) == if kept.key == slot.key { kept == slot } else { (old slots).has(kept) }
  }

  slots[place(slots, slot.key)] = slot
}

// Returns the key's slot, or the empty one where it would go.
inline fn place(slots: [Slot], key: u64) -> Int {
  proved require is_sound(slots)
  claim 0 <= result < slots.size and leads_to(slots, key, result)
  claim slots[result].key == key or slots[result].key == no_key
  claim key == no_key or every at, slot in slots { slot.key != key or at == result }

  mask = slots.size - 1
  var at = home(key, slots.size)
  while slots[at].key != key and slots[at].key != no_key {
    prove (at + 1) & mask == if at == mask { 0 } else { at + 1 }
    at = (at + 1) & mask
  }

  at
}

inline fn home(key: u64, size: Size) -> Int {
  Int((key *% 0x9e37_79b9_7f4a_7c15) >> 40) & (size - 1)
}

internal inline fn key_of(first: u32, second: u32) -> u64 {
  claim result == second * 0x1_0000_0000 + first

  (u64(second) << 32) | u64(first)
}

internal spec fn Cache.holds(self, key: u64, value: u32) -> Bool {
  key != no_key and @slots.has(Slot { key, value })
}

internal spec fn Cache.holds_the_same_as(self, other: Cache) -> Bool {
  every key: u64 {
    every value: u32 { @holds(key, value) == other.holds(key, value) }
  }
}

// Whether the size is a power of two, and a search for each key gets to it.
spec fn is_sound(slots: [Slot]) -> Bool {
  0 < slots.size <= 1 << 48
    and slots.size & (slots.size - 1) == 0
    and every at, slot in slots { slot.key == no_key or leads_to(slots, slot.key, at) }
}

// Whether a search for a key meets only other keys on its way to a slot.
spec fn leads_to(slots: [Slot], key: u64, end: Int) -> Bool {
  require 0 < slots.size <= 1 << 48

  start = home(key, slots.size)
  every at, slot in slots {
    is_on_the_way = if start <= end { start <= at < end } else { start <= at or at < end }
    if is_on_the_way { slot.key != key and slot.key != no_key }
  }
}
