// Rows of numbers, for tables in which most rows have just one. Such a row takes four bytes, and is
// read in one step.

internal type Rows {
  // Every item is less than this.
  limit: u32,
  // A row's only item, or else `limit` plus the row's place in `starts`.
  heads: List<u32> = [],
  starts: List<u32> = [0],
  items: List<u32> = [],
}

internal fn Rows.new(limit: Size) -> Rows { Rows { limit: u32(limit) } }

// Puts each of `count` items in the row that `row_of` gives, if any, and keeps them in order.
internal inline fn Rows.gather(
  row_count: Size,
  limit: Size,
  count: Size,
  row_of: fn(Int) -> u32?,
  item_of: fn(Int) -> u32,
) -> Rows {
  var heads = List.filled(row_count, u32(0)), starts = List<u32>(), end: u32 = 0
  for at in 0..count { heads[row_of(at) else continue] += 1 }

  // Rows are filled from the back, so each start begins as its row's end.
  for edit head in heads {
    size = head
    head = 0
    if size == 1 { continue }
    head = u32(limit + starts.size)
    end += size
    starts.push(end)
  }

  starts.push(end)
  var items = List.filled(end, u32(0))
  for at in reverse 0..count {
    edit head = heads[row_of(at) else continue]
    if head < limit {
      head = item_of(at)
    } else {
      starts[head - limit] -= 1
      items[starts[head - limit]] = item_of(at)
    }
  }

  Rows { limit: u32(limit), heads, starts, items }
}

internal inline fn Rows.push(edit self, row: [u32]) {
  if row is [only] { return @heads.push(only) }
  @heads.push(@limit + u32(@starts.size - 1))
  @items.extend(row)
  @starts.push(u32(@items.size))
}

// Replaces each item, in the same memory. The new ones have to be under the limit too.
internal inline fn Rows.renumbered(take self, item_of: fn(u32) -> u32) -> Rows {
  for edit item in @items { item = item_of(item) }
  for edit head in @heads {
    if head < @limit { head = item_of(head) }
  }

  self
}

internal inline fn Rows.count(self) -> Size { @heads.size }

internal inline fn Rows.row(self, number: Int) -> [u32] {
  claim every item in result { @holds(number, item) }

  head = @heads[number]
  if head < @limit { return @heads[number..number + 1] }
  @items[@starts[head - @limit]..@starts[head - @limit + 1]]
}

// Whether a row has an item. It's false if there's no such row.
internal spec fn Rows.holds(self, number: Int, item: u32) -> Bool {
  head = @heads.get(number) else return false
  if head < @limit { return head == item }
  start = @starts.get(head - @limit) else return false
  end = @starts.get(head - @limit + 1) else return false
  start <= end <= @items.size and @items[start..end].has(item)
}

internal inline fn Rows.prefetch(self, number: Int) { @heads.prefetch(number) }
