import random

test "an odometer visits each way once" (seed: u64) {
  var rng = random.new(seed), seen = Set<List<u32>>(), expected = 1
  sizes = List.filled_by(rng.between(0, 4), _ => u32(rng.below(5)))
  var odometer = Odometer(sizes.map(size => Shuffle(size, edit rng)))
  while odometer.turn() {
    expect seen.add(odometer.numbers)
    expect every at, size in sizes { odometer.numbers[at] < size }
  }

  for size in sizes { expected *= size }
  expect seen.size == expected and not odometer.turn()
}
