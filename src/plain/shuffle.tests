// Visits 0..size in a random order without storing it. An odd stride reaches every number below a
// power of two, and those that are too large are passed over.
import random { Rng }

internal type Shuffle { size: u32, mask: u32, stride: u32, at: u32, remaining: u32 }

internal inline fn Shuffle.new(size: u32, edit rng: Rng) -> Shuffle {
  if size <= 1 {
    return Shuffle { size, mask: 0, stride: 1, at: 0, remaining: size }
  }

  mask = u32((1 << (size - 1).bit_width()) - 1)
  Shuffle {
    size,
    mask,
    stride: u32.wrap(rng.next()) | 1,
    at: u32(rng.below(size)),
    remaining: size,
  }
}

pub Shuffle is Iterator {
  fn next(edit self) -> u32? {
    if @remaining == 0 { return none }
    @remaining -= 1
    current = @at
    loop {
      @at = (@at +% @stride) & @mask
      if @at < @size { return current }
    }
  }
}
