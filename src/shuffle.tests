import random

test "a shuffle visits each number once" (seed: u64, size: u8) {
  var rng = random.new(seed)
  expect Shuffle(size, edit rng).list().sorted() == List.filled_by(size, at => u32(at))
}

test "a shuffle by lanes only leaves numbers out" (seed: u64, size: u8, open: u8) {
  var rng = random.new(seed), found = List<u32>()
  var shuffle = Shuffle(size, edit rng)
  lanes = List.filled_by(256, at => Lane(if at < size { at % 8 } else { 63 }))
  expected = (copy shuffle).list().filter(at => (open >> (at % 8)) & 1 != 0)
  while shuffle.next_in_lanes(lanes, open) is some(at) { found.push(at) }
  expect found == expected and shuffle.remaining == 0
}
