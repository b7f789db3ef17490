import random

test "a shuffle visits each number once" (seed: u64, size: u8) {
  var rng = random.new(seed)
  expect Shuffle(size, edit rng).list().sorted() == List.filled_by(size, at => u32(at))
}
