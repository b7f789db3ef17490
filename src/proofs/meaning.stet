// What each change to a layout does to the worlds that satisfy it.
part of meaning

internal proof fn root_says_nothing(layout: Layout, name: Symbol) {
  require layout.is_well_formed() and layout.size() < u32.max_value()
  claim every placing: Placing {
    placing.satisfies(layout.with_root(name)) == placing.satisfies(layout)
  }
}

internal proof fn symbol_is_said(layout: Layout, owner: Cell, symbol: Symbol) {
  require layout.is_well_formed() and layout.is_open(owner)
  claim every placing: Placing {
    placing.satisfies(layout.with_symbol(owner, symbol))
      == (placing.satisfies(layout) and placing.world.value(placing.thing(owner)) == symbol)
  }
}

internal proof fn feature_is_said(layout: Layout, owner: Cell, last: Cell?, name: Symbol) {
  require layout.is_well_formed() and layout.size() < u32.max_value()
  require if last is some(feature) { layout.is_last(owner, feature) } else { layout.is_open(owner) }
  require layout.lacks(owner, name)
  claim every placing: Placing {
    placing.satisfies(layout.with_feature(owner, last, name))
      == (placing.satisfies(layout)
        and placing.world.feature(placing.thing(owner), name) == placing.thing(Cell(layout.size())))
  }

  prove every cell: Cell {
    layout.with_feature(owner, last, name).counts(cell)
      == (cell == layout.size() or layout.counts(cell))
  }
}

internal proof fn new_cell_is_free(layout: Layout, cell: Cell) {
  require layout.is_well_formed() and cell >= layout.size()
  claim every placing: Placing {
    every thing: Thing {
      if placing.satisfies(layout) { placing.moved(cell, thing).satisfies(layout) }
    }
  }
}

// A link says that two cells are one thing, once the features that they both have are paired up.
internal proof fn link_is_said(layout: Layout, link: Link, pairs: [Pair], start: Int, end: Int) {
  require layout.is_well_formed() and layout.can_link(link)
  require layout.at(link.dropped).content is none
    or (layout.at(link.kept).content is not none
      and symbol_in(layout.at(link.dropped).content) == symbol_in(layout.at(link.kept).content))
  require 0 <= start <= end <= pairs.size
  require every at in start..end { layout.are_partners(pairs[at], link.dropped, link.kept) }
  require every cell: Cell {
    if layout.counts(cell) and layout.at(cell).group == link.dropped {
      (link.last is not none and layout.lacks(link.kept, layout.at(cell).name))
        or any at in start..end { pairs[at].left == cell }
    }
  }

  claim every placing: Placing {
    (placing.satisfies(layout.with_link(link)) and placing.unites(pairs, start, end))
      == (placing.satisfies(layout) and placing.thing(link.dropped) == placing.thing(link.kept))
  }

  prove every cell: Cell {
    layout.with_link(link).counts(cell)
      == (layout.counts(cell)
        and (layout.at(cell).group != link.dropped
          or (link.last is not none and layout.lacks(link.kept, layout.at(cell).name))))
  }
}

// Cells that are well formed never contradict each other: their leaders are the things of a world.
internal proof fn has_a_world(layout: Layout) {
  require layout.is_well_formed()
  claim any placing: Placing { placing.satisfies(layout) }

  world = World {
    values: own_values(layout, layout.size()),
    features: own_features(layout, layout.size()),
  }

  placing = Placing { world, things: own_things(layout, layout.size()) }
  prove placing.satisfies(layout)
}

spec fn own_things(layout: Layout, count: Int) -> SpecMap<Cell, Thing> {
  require 0 <= count <= u32.max_value()
  claim every cell: Cell {
    result.get(cell) == if cell < count { layout.at(cell).leader } else { none }
  }

  if count == 0 { return SpecMap<Cell, Thing>() }
  cell = Cell(count - 1)
  own_things(layout, count - 1).with_entry(cell, layout.at(cell).leader)
}

spec fn own_values(layout: Layout, count: Int) -> SpecMap<Thing, Symbol> {
  require 0 <= count <= u32.max_value()
  claim every cell: Cell {
    result.get(cell) == if cell < count { symbol_in(layout.at(cell).content) } else { none }
  }

  if count == 0 { return SpecMap<Thing, Symbol>() }
  cell = Cell(count - 1)
  earlier = own_values(layout, count - 1)
  if symbol_in(layout.at(cell).content) is some(symbol) {
    earlier.with_entry(cell, symbol)
  } else {
    earlier
  }
}

spec fn own_features(layout: Layout, count: Int) -> SpecMap<(Thing, Symbol), Thing> {
  require layout.is_well_formed() and 0 <= count <= u32.max_value()
  claim every cell: Cell {
    if cell < count and layout.counts(cell) and layout.at(cell).group is some(group) {
      result.get((group, layout.at(cell).name)) == layout.at(cell).leader
    }
  }

  if count == 0 { return SpecMap<(Thing, Symbol), Thing>() }
  cell = Cell(count - 1)
  spot = layout.at(cell)
  earlier = own_features(layout, count - 1)
  if layout.counts(cell) and spot.group is some(group) {
    earlier.with_entry((group, spot.name), spot.leader)
  } else {
    earlier
  }
}
