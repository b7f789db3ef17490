// Scratch marks on numbered cells. Any number of the newest marks can expire at once, in constant
// time, so a failed attempt has nothing to undo.
//
// Marks are written to a log, and each cell remembers the place of its mark. A mark counts only if
// that place is in the live part of the log and still names the cell. Unlike a generation stamp,
// this lets attempts nest, and has no counter that could wrap around.

data Mark<T: Plain> { cell: u32, value: T }

internal type Marks<T: Plain> {
  places: List<u32> = [],
  log: List<Mark<T>> = [],
  internal readonly live: u32 = 0,
}
  claim @live <= @log.size == @places.size
  claim @log.size <= u32.max_value()
  // So no cell has two live marks, and the log can't fill up before every cell has one.
  claim every place in 0..@live { @places.get(@log[place].cell) == place }

internal fn Marks.new() -> Marks<T> { Marks {} }

// The number of cells that can be marked.
internal spec fn Marks.room(self) -> Int { @places.size }

// Makes room for a mark on each of the first `cells` cells. The filler is never read.
internal fn Marks.make_room(edit self, cells: Size, filler: T) {
  require cells <= u32.max_value()
  claim @room() == max((old self).room(), cells)
  claim @live == old @live and @builds_on(old self)

  @places.grow_to(cells, 0)
  @log.grow_to(cells, Mark { cell: 0, value: filler })
}

internal inline fn Marks.get(self, cell: u32) -> T? {
  require cell < @places.size
  claim never panics
  claim identical(result, @as_of(@live, cell))

  place = @places[cell]
  if place < @live and @log[place].cell == cell { @log[place].value } else { none }
}

// A cell can't be marked twice, since its first mark wouldn't come back when the second expired.
internal inline fn Marks.set(edit self, cell: u32, value: T) {
  require cell < @places.size and @get(cell) is none
  claim never panics
  claim every other: u32 {
    identical(
      @as_of(@live, other),
      if other == cell { some(value) } else { (old self).as_of(old @live, other) },
    )
  }

  claim @builds_on(old self) and @live == old @live + 1 and @room() == (old self).room()

  proof pigeonhole_in_range(@log[..@live], mark => Int(mark.cell), 0, @places.size)
  @places[cell] = @live
  @log[@live] = Mark { cell, value }
  @live += 1
}

// Returns a cell that has a mark, counting from the one that was marked first.
internal inline fn Marks.marked(self, number: Int) -> u32 {
  require 0 <= number < @live

  @log[number].cell
}

// Expires every mark but the oldest `count`.
internal inline fn Marks.keep_oldest(edit self, count: u32) {
  require count <= @live
  claim @live == count and @room() == (old self).room()
  claim every earlier in 0..=count {
    every cell: u32 {
      identical(@as_of(earlier, cell), (old self).as_of(earlier, cell))
    }
  }

  @live = count
}

// The mark that a cell would have if only the oldest `count` were kept.
internal spec fn Marks.as_of(self, count: Int, cell: u32) -> T? {
  place = try @places.get(cell)
  mark = try @log.get(place)
  if place < count and mark.cell == cell { mark.value } else { none }
}

// Whether these are the earlier marks, with some or none added after them.
internal spec fn Marks.builds_on(self, earlier: Marks<T>) -> Bool {
  @live >= earlier.live and every count in 0..=earlier.live {
    every cell: u32 { identical(@as_of(count, cell), earlier.as_of(count, cell)) }
  }
}
