// Scratch marks on numbered cells. Any number of the newest marks can expire at once, in constant
// time, so a failed attempt has nothing to undo.
//
// Marks are written to a log, and each cell remembers the place of its mark. A mark counts only if
// that place is in the live part of the log and still names the cell. Unlike a generation stamp,
// this lets attempts nest, and has no counter that could wrap around.

data Mark<T: Plain> { cell: u32, value: T }

internal type Marks<T: Plain> {
  places: List<u32> = [],
  log: List<Mark<T>> = [],
  internal readonly live: u32 = 0,
}

internal fn Marks.new() -> Marks<T> { Marks {} }

// Makes room for a mark on each of the first `cells` cells. The filler is never read.
internal fn Marks.make_room(edit self, cells: Size, filler: T) {
  @places.grow_to(cells, 0)
  @log.grow_to(cells, Mark { cell: 0, value: filler })
}

internal inline fn Marks.get(self, cell: u32) -> T? {
  place = @places[cell]
  if place < @live and @log[place].cell == cell { @log[place].value } else { none }
}

// A cell can't be marked twice, since its first mark wouldn't come back when the second expired.
internal inline fn Marks.set(edit self, cell: u32, value: T) {
  require @get(cell) is none

  @places[cell] = @live
  @log[@live] = Mark { cell, value }
  @live += 1
}

// Expires every mark but the oldest `count`.
internal inline fn Marks.keep_oldest(edit self, count: u32) {
  require count <= @live

  @live = count
}
