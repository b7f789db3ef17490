// Numbers rows of items from 0, in the order that they first come, and keeps each row once. A row
// has a label too, which counts as part of it.
import ./probes { Probes, mix }

internal trait Hashed { bits(self) -> u64 }

pub u8 is Hashed {
  fn bits(self) -> u64 { self }
}

pub u32 is Hashed {
  fn bits(self) -> u64 { self }
}

data Head { label: u32, end: u32 }

internal type Interner<T: Plain + Equal + Hashed> {
  // The first head only marks where the first row starts.
  heads: List<Head> = [Head { label: 0, end: 0 }],
  items: List<T> = [],
  probes: Probes = Probes(),
}
  claim @heads.last() is some(head) and head.end == @items.size
  claim every each_head in @heads { each_head.end <= @items.size }
  claim @probes.count == @heads.size - 1

internal fn Interner.new() -> Interner<T> { Interner {} }

internal inline fn Interner.count(self) -> Int { @heads.size - 1 }

internal inline fn Interner.item_count(self) -> Size { @items.size }

internal inline fn Interner.label(self, number: Int) -> u32 { @heads[number + 1].label }

internal inline fn Interner.row(self, number: Int) -> [T] {
  claim every size: Size {
    if @rows_fit(size) { result.size <= size }
  }

  @items[@heads[number].end..@heads[number + 1].end]
}

internal fn Interner.intern(edit self, label: u32, row: [T]) -> u32 {
  claim @entry(result) is some((kept_label, kept_row)) and kept_label == label and kept_row == row
  claim @extends(old self)
  claim every size: Size {
    if (old self).rows_fit(size) and row.size <= size { @rows_fit(size) }
  }

  hash = hash_of(label, row)
  known = @probes.find(hash, number => @label(number) == label and @row(number) == row)
  if known is some(number) { return number }

  @items.extend(row)
  @heads.push(Head { label, end: u32(@items.size) })
  @probes.add(hash, earlier => {
    (start, head) = (@heads[earlier].end, @heads[earlier + 1])
    hash_of(head.label, @items[start..head.end])
  })
}

// A row's label and items, if it has been given that number.
internal spec fn Interner.entry(self, number: Int) -> (u32, [T])? {
  (start, head) = (try @heads.get(number), try @heads.get(number + 1))
  if start.end <= head.end <= @items.size {
    (head.label, @items[start.end..head.end])
  } else {
    none
  }
}

// Whether each of the earlier rows still has its number.
internal spec fn Interner.extends(self, earlier: Interner<T>) -> Bool {
  every number: Int {
    earlier.entry(number) is none or identical(@entry(number), earlier.entry(number))
  }
}

// Whether no row has more than `size` items.
internal spec fn Interner.rows_fit(self, size: Int) -> Bool {
  every at in 1..@heads.size { @heads[at].end - @heads[at - 1].end <= size }
}

inline fn hash_of<T: Plain + Hashed>(label: u32, row: [T]) -> u64 {
  var hash = u64(label)
  for item in row {
    hash = ((hash *% 0xff51_afd7_ed55_8ccd).rotate_left(29)) ^ item.bits()
  }

  mix(hash, u64(row.size))
}
