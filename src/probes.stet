// A hash table that holds only the numbers 0, 1, 2 and so on. Its owner keeps the keys that they
// stand for, so each key is stored once, and a slot is four bytes.

// A slot is 0 if it's empty. Otherwise its low bits are a number plus one, and the bits that no
// number needs yet come from the hash, so that most wrong keys are never read.
internal type Probes { slots: List<u32> = [0; 16], internal readonly count: u32 = 0 }

internal fn Probes.new() -> Probes { Probes {} }

internal inline fn Probes.find(self, hash: u64, is_key: fn(u32) -> Bool) -> u32? {
  mask = u32(@slots.size - 1)
  var at = u32(hash >> 32) & mask
  loop {
    slot = @slots[at]
    if slot == 0 { return none }
    if (slot ^ u32.wrap(hash)) & ~mask == 0 and is_key((slot & mask) - 1) {
      return (slot & mask) - 1
    }

    at = (at + 1) & mask
  }
}

internal inline fn Probes.prefetch(self, hash: u64) {
  @slots.prefetch(u32(hash >> 32) & u32(@slots.size - 1))
}

// Adds the next number, and returns it. `hash_of` gives the hashes of the earlier ones.
internal inline fn Probes.add(edit self, hash: u64, hash_of: fn(u32) -> u64) -> u32 {
  if 4 * Int(@count) >= 3 * @slots.size {
    size = 2 * @slots.size
    @slots = []  // The old slots are freed first.
    @slots = List.filled(size, 0)
    for number in 0..@count { @place(hash_of(number), number) }
  }

  @place(hash, @count)
  @count += 1
  @count - 1
}

inline fn Probes.place(edit self, hash: u64, number: u32) {
  mask = u32(@slots.size - 1)
  var at = u32(hash >> 32) & mask
  while @slots[at] != 0 { at = (at + 1) & mask }
  @slots[at] = (u32.wrap(hash) & ~mask) | (number + 1)
}

// Stirs one more word into a hash.
internal inline fn mix(hash: u64, word: u64) -> u64 {
  stirred = (hash ^ word) *% 0x9e37_79b9_7f4a_7c15
  (stirred ^ (stirred >> 32)) *% 0xd6e8_feb8_6659_fd93
}
