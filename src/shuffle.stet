// Visits 0..size in a random order without storing it. An odd stride reaches every number below a
// power of two, and those that are too large are passed over.
import random { Rng }

internal type Lane = u8 where it < 64

internal type Shuffle {
  size: u32,
  mask: u32,
  stride: u32,
  at: u32,
  internal readonly remaining: u32,
}

internal inline fn Shuffle.new(size: u32, edit rng: Rng) -> Shuffle {
  if size <= 1 {
    return Shuffle { size, mask: 0, stride: 1, at: 0, remaining: size }
  }

  mask = u32((1 << (size - 1).bit_width()) - 1)
  Shuffle {
    size,
    mask,
    stride: u32.wrap(rng.next()) | 1,
    at: u32(rng.below(size)),
    remaining: size,
  }
}

internal fn Shuffle.starting_at(first: u32, size: u32, edit rng: Rng) -> Shuffle {
  require first < size

  Shuffle { ..Shuffle(size, edit rng), at: first }
}

pub Shuffle is Iterator {
  fn next(edit self) -> u32? {
    while @remaining > 0 {
      current = @at
      @at = (current +% @stride) & @mask
      if current < @size {
        @remaining -= 1
        return current
      }
    }

    none
  }
}

// Moves on to the next number whose lane has a bit in `open`. `lanes` goes on to a power of two,
// with a lane that's never open, so that there's only one branch that can't be foreseen.
internal inline fn Shuffle.next_in_lanes(edit self, lanes: [Lane], open: u64) -> u32? {
  Shuffle { size, mask, stride, .. } = self
  var at = @at, remaining = if open == 0 { 0 } else { Int(@remaining) }
  while remaining > 0 {
    current = at
    at = (at +% stride) & mask
    remaining -= Int(current < size)
    if (open >> lanes[current]) & 1 != 0 {
      (@at, @remaining) = (at, u32(remaining))
      return current
    }
  }

  @remaining = 0
  none
}
