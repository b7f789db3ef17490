// The cells as proofs see them: what their marks say, and what follows from that. None of this is
// compiled. Each change that the machine makes is a function here, which keeps a layout well
// formed.
import ./cells { Cell, Content, Pair, Symbol }

internal spec data Spot {
  name: Symbol,
  link: Cell? = none,
  content: Content? = none,
  next: Cell? = none,
  // The cell that its links lead to.
  leader: Cell,
  // The leader whose chain of features it's in, and how far along that chain it is.
  group: Cell? = none,
  rank: Int = 0,
}

internal spec data Layout { spots: List<Spot> = [] }

internal spec fn Layout.size(self) -> Int { @spots.size }

// A cell that hasn't been made yet has no marks.
internal spec fn Layout.at(self, cell: Cell) -> Spot {
  opaque

  claim if cell >= @size() { result == Spot { name: 0, leader: cell } }

  @spots.get(cell) else Spot { name: 0, leader: cell }
}

internal spec fn Layout.is_well_formed(self) -> Bool {
  @size() <= u32.max_value() and @has_sound_links() and @has_sound_chains()
}

spec fn Layout.has_sound_links(self) -> Bool {
  every cell: Cell {
    spot = @at(cell)
    (spot.link is none) == (spot.leader == cell)
      and @at(spot.leader).link is none
      and (cell >= @size() or spot.leader < @size())
      and if spot.link is some(target) { target < @size() and @at(target).leader == spot.leader }
  }
}

// Each group's features are in one line, from rank 0 to the only one that has no next.
spec fn Layout.has_sound_chains(self) -> Bool {
  (every cell: Cell {
    if @at(cell).link is none and @at(cell).content is some(:group(first)) {
      @at(first).group == cell and @at(first).rank == 0
    }
  })
    and (every cell: Cell {
      if @at(cell).group is some(group) {
        @at(cell).rank >= 0 and @at(group).link is none and @at(group).content is some(:group(_))
      }
    })
    and (every cell: Cell {
      if @at(cell).group is some(group) and @at(cell).next is some(next) {
        @at(next).group == group and @at(next).rank == @at(cell).rank + 1
      }
    })
    and (every one: Cell {
      every other: Cell {
        if @are_siblings(one, other) and one != other {
          @at(one).rank != @at(other).rank
            and (@at(one).next is not none or @at(other).rank < @at(one).rank)
        }
      }
    })
}

internal spec fn Layout.are_siblings(self, one: Cell, other: Cell) -> Bool {
  @at(one).group is not none and @at(one).group == @at(other).group
}

// Whether a cell is a group's feature, and isn't hidden by an earlier one of the same name.
internal spec fn Layout.counts(self, feature: Cell) -> Bool {
  @at(feature).group is not none and every other: Cell {
    if @are_siblings(feature, other) and @at(other).name == @at(feature).name {
      @at(feature).rank <= @at(other).rank
    }
  }
}

internal spec fn Layout.lacks(self, group: Cell, name: Symbol) -> Bool {
  every cell: Cell { @at(cell).group != group or @at(cell).name != name }
}

internal spec fn Layout.is_open(self, cell: Cell) -> Bool {
  cell < @size() and @at(cell).link is none and @at(cell).content is none
}

internal spec fn Layout.is_last(self, group: Cell, feature: Cell) -> Bool {
  @at(feature).group == group and @at(feature).next is none
}

// Whether these are the features of one name in two groups.
internal spec fn Layout.are_partners(self, pair: Pair, left: Cell, right: Cell) -> Bool {
  @at(pair.left).group == left
    and @at(pair.right).group == right
    and @at(pair.left).name == @at(pair.right).name
    and @counts(pair.left)
    and @counts(pair.right)
}

internal spec fn Layout.with_root(self, name: Symbol) -> Layout {
  opaque

  require @is_well_formed() and @size() < u32.max_value()
  claim result.size() == @size() + 1
  claim every cell: Cell {
    result.at(cell) == if cell == @size() { Spot { name, leader: cell } } else { @at(cell) }
  }

  claim result.is_well_formed()

  Layout { spots: @spots + [Spot { name, leader: Cell(@size()) }] }
}

internal spec fn Layout.with_symbol(self, owner: Cell, symbol: Symbol) -> Layout {
  opaque

  require @is_well_formed() and @is_open(owner)
  claim result.size() == @size()
  claim every cell: Cell {
    result.at(cell)
      == if cell == owner { Spot { ..@at(cell), content: :symbol(symbol) } } else { @at(cell) }
  }

  claim result.is_well_formed()

  Layout { spots: @spots.with_item_at(owner, Spot { ..@at(owner), content: :symbol(symbol) }) }
}

// Adds a feature to an open cell, or to a group after its `last` one.
internal spec fn Layout.with_feature(self, owner: Cell, last: Cell?, name: Symbol) -> Layout {
  opaque

  require @is_well_formed() and @size() < u32.max_value()
  require if last is some(feature) { @is_last(owner, feature) } else { @is_open(owner) }
  claim result.size() == @size() + 1
  claim every cell: Cell {
    result.at(cell) == @spot_with_feature(cell, owner, last, name)
  }

  claim result.is_well_formed()

  Layout {
    spots: range_list(0, @size() + 1)
      .map(cell => @spot_with_feature(u32.wrap(cell), owner, last, name)),
  }
}

spec fn Layout.spot_with_feature(self, cell: Cell, owner: Cell, last: Cell?, name: Symbol) -> Spot {
  require @size() <= u32.max_value()

  added = Cell(@size())
  if cell == added {
    return Spot { name, leader: added, group: owner, rank: @rank_after(last) }
  }

  if last == cell { return Spot { ..@at(cell), next: added } }
  if last is none and cell == owner {
    Spot { ..@at(cell), content: :group(added) }
  } else {
    @at(cell)
  }
}

spec fn Layout.rank_after(self, last: Cell?) -> Int {
  if last is some(feature) { @at(feature).rank + 1 } else { 0 }
}

// Two leaders that are to become one. The dropped one's chain is hung after the kept one's `last`
// feature, or else it's left behind.
internal spec data Link { dropped: Cell, kept: Cell, last: Cell? }

internal spec fn Layout.can_link(self, link: Link) -> Bool {
  link.dropped != link.kept
    and link.dropped < @size()
    and link.kept < @size()
    and @at(link.dropped).link is none
    and @at(link.kept).link is none
    and if link.last is some(last) {
      @is_last(link.kept, last) and @at(link.dropped).content is some(:group(_))
    }
}

internal spec fn Layout.with_link(self, link: Link) -> Layout {
  opaque

  require @is_well_formed() and @can_link(link)
  claim result.size() == @size()
  claim every cell: Cell { result.at(cell) == @spot_with_link(cell, link) }
  claim result.is_well_formed()

  Layout { spots: range_list(0, @size()).map(cell => @spot_with_link(u32.wrap(cell), link)) }
}

spec fn Layout.spot_with_link(self, cell: Cell, link: Link) -> Spot {
  spot = @at(cell)
  is_moved = spot.group == link.dropped
  Spot {
    ..spot,
    link: if cell == link.dropped { link.kept } else { spot.link },
    leader: if spot.leader == link.dropped { link.kept } else { spot.leader },
    next: if link.last == cell and @at(link.dropped).content is some(:group(first)) {
      first
    } else {
      spot.next
    },
    group: if not is_moved { spot.group } else if link.last is none { none } else { link.kept },
    rank: if is_moved { spot.rank + @rank_after(link.last) } else { spot.rank },
  }
}
