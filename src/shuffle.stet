// Visits 0..size in a random order without storing it. An odd stride reaches every number below a
// power of two, and those that are too large are passed over.
import random { Rng }

internal type Lane = u8 where it < 64

internal type Shuffle {
  size: u32,
  mask: u32,
  stride: u32,
  at: u32,
  internal readonly remaining: u32,
}

internal inline fn Shuffle.new(size: u32, edit rng: Rng) -> Shuffle {
  if size <= 1 {
    return Shuffle { size, mask: 0, stride: 1, at: 0, remaining: size }
  }

  mask = u32((1 << (size - 1).bit_width()) - 1)
  Shuffle {
    size,
    mask,
    stride: u32.wrap(rng.next()) | 1,
    at: u32(rng.below(size)),
    remaining: size,
  }
}

pub Shuffle is Iterator {
  fn next(edit self) -> u32? {
    while @remaining > 0 {
      current = @step()
      if current < @size { return current }
    }

    none
  }
}

// Moves on to the next number whose lane has a bit in `open`. `lanes` goes on to a power of two,
// with a lane that's never open, so that there's only one branch that can't be foreseen.
internal inline fn Shuffle.next_in_lanes(edit self, lanes: [Lane], open: u64) -> u32? {
  if open == 0 { @remaining = 0 }
  while @remaining > 0 {
    current = @step()
    if (open >> lanes[current]) & 1 != 0 { return current }
  }

  none
}

inline fn Shuffle.step(edit self) -> u32 {
  current = @at
  @at = (@at +% @stride) & @mask
  @remaining -= u32(Int(current < @size))
  current
}
