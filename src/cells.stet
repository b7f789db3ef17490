// The graph that unification works on. A cell stands for one feature. It starts out open, and all
// that's learned about it is written in scratch marks, so going back to a checkpoint is only a
// matter of lowering four counts.
//
// Only make_room allocates. A cell has at most one mark of each kind, and a merge makes no cells,
// so room for the cells is room for everything.
import ./layout { Layout, Link }
import ./marks { Marks }
import ./meaning { Placing, feature_is_said, link_is_said, symbol_is_said }

// The number of a feature's name, or of a value such as "plural".
internal type Symbol = distinct u32
internal type Cell = u32

// A group holds its first feature, and the rest are chained to that one.
internal type Content = symbol(Symbol) | group(Cell)

internal data Pair { left: Cell, right: Cell }
internal data Counts { size: u32 = 0, links: u32 = 0, contents: u32 = 0, nexts: u32 = 0 }

internal type Checkpoint {
  internal readonly counts: Counts,
  internal readonly layout: ProofOnly<Layout>,
}
  claim @layout.is_well_formed()

internal type Cells {
  internal readonly size: u32 = 0,
  names: List<Symbol> = [],
  // The cell that this one was merged into.
  links: Marks<Cell> = Marks(),
  contents: Marks<Content> = Marks(),
  // The next feature of the same group. If a name comes twice in a chain, the first one counts.
  nexts: Marks<Cell> = Marks(),
  // The pairs that a merge has yet to visit.
  pending: List<Pair> = [],
  pending_count: Int = 0,
  clashes: List<Pair> = [],
  internal readonly layout: ProofOnly<Layout> = proof_only(Layout {}),
}
  claim @size <= @names.size
  claim @names.size == @links.room() == @contents.room() == @nexts.room()
  claim @names.size == @pending.size == @clashes.size
  claim @layout.is_well_formed()
  claim @shows(@layout, @counts())

internal fn Cells.new() -> Cells { Cells {} }

// Makes sure that `count` more cells can be added.
internal inline fn Cells.make_room(edit self, count: Int) {
  claim @spare() >= count and @only_grew(old self)

  if @size + count > @names.size { @grow(2 * (@size + count)) }
}

fn Cells.grow(edit self, capacity: Size) {
  claim @names.size >= capacity and @only_grew(old self)

  @names.grow_to(capacity, 0)
  @links.make_room(capacity, 0)
  @contents.make_room(capacity, :group(0))
  @nexts.make_room(capacity, 0)
  @pending.grow_to(capacity, Pair { left: 0, right: 0 })
  @clashes.grow_to(capacity, Pair { left: 0, right: 0 })
}

inline fn Cells.counts(self) -> Counts {
  Counts { size: @size, links: @links.live, contents: @contents.live, nexts: @nexts.live }
}

internal inline fn Cells.checkpoint(self) -> Checkpoint {
  Checkpoint { counts: @counts(), layout: @layout }
}

// Drops the cells and expires the marks that were made since the checkpoint.
internal inline fn Cells.rewind(edit self, checkpoint: Checkpoint) {
  proved require @can_rewind_to(checkpoint)

  @size = checkpoint.counts.size
  @links.keep_oldest(checkpoint.counts.links)
  @contents.keep_oldest(checkpoint.counts.contents)
  @nexts.keep_oldest(checkpoint.counts.nexts)
  @layout = checkpoint.layout
}

internal fn Cells.clear(edit self) {
  claim @size == 0 and @room() == (old self).room()

  @rewind(Checkpoint { counts: Counts {}, layout: proof_only(Layout {}) })
}

// Adds a cell that isn't a feature of any other, to stand for a whole word or phrase.
internal inline fn Cells.add_root(edit self) -> Cell {
  require @size < @names.size
  claim never panics
  claim result == old @size and @layout == (old @layout).with_root(0)
  claim @builds_on(old self) and @size == old @size + 1

  @layout = proof_only(@layout.with_root(0))
  @names[@size] = 0
  @size += 1
  @size - 1
}

// Returns the cell that speaks for all those that this one was merged with.
internal inline fn Cells.resolve(self, cell: Cell) -> Cell {
  require cell < @size
  claim never panics
  claim result == @layout.at(cell).leader and result < @size

  var at = cell
  while @links.get(at) is some(target) {
    invariant at < @size and @layout.at(at).leader == @layout.at(cell).leader

    at = target
  }

  at
}

// Returns what a cell held before it was merged into another, so resolve it first to learn what it
// holds now. An open cell holds nothing.
internal inline fn Cells.content(self, cell: Cell) -> Content? { @contents.get(cell) }

internal inline fn Cells.name(self, feature: Cell) -> Symbol { @names[feature] }

// Replaces `features` with those of a resolved cell, in the order of their names.
internal fn Cells.list_features(self, cell: Cell, edit features: List<Cell>) {
  features.clear()
  some(:group(first)) = @contents.get(cell) else return

  var next: Cell? = first
  while next is some(feature) {
    var at = features.size
    while at > 0 and @names[features[at - 1]] > @names[feature] { at -= 1 }
    is_hidden = at > 0 and @names[features[at - 1]] == @names[feature]
    if not is_hidden { features.insert(at, feature) }
    next = @nexts.get(feature)
  }
}

// Returns the resolved cell at a path, if anything has mentioned it.
internal fn Cells.find(self, root: Cell, path: [Symbol]) -> Cell? {
  var cell = @resolve(root)
  for name in path {
    some(:group(first)) = @contents.get(cell) else return none
    found = @find_or_last(first, name)
    if @names[found] != name { return none }
    cell = @resolve(found)
  }

  cell
}

// Whether `inner` is the same as `outer`, or lies under it. `reached` needs room for every cell.
internal fn Cells.contains(self, outer: Cell, inner: Cell, edit reached: Marks<Bool>) -> Bool {
  reached.keep_oldest(0)
  reached.set(@resolve(outer), true)

  var visited = 0
  while visited < reached.live {
    group = reached.marked(visited)
    visited += 1
    some(:group(first)) = @contents.get(group) else continue

    var next: Cell? = first
    while next is some(feature) {
      cell = @resolve(feature)
      if reached.get(cell) is none { reached.set(cell, true) }
      next = @nexts.get(feature)
    }
  }

  reached.get(@resolve(inner)) is not none
}

// Returns a group's feature, adding it if it's new, or none if `group` holds a symbol.
internal inline fn Cells.feature(edit self, group: Cell, name: Symbol) -> Cell? {
  require group < @size < @names.size
  claim never panics
  claim @builds_on(old self) and @size <= old @size + 1
  claim if result is some(cell) { cell < @size }
  claim @layout == old @layout or result == old @size
  claim every placing: Placing {
    wanted = placing.world.feature(placing.thing(group), name)
    match result {
      some(cell) => placing.satisfies(@layout)
        == (placing.satisfies(old @layout) and wanted == placing.thing(cell))
      none => not placing.satisfies(old @layout) or wanted is none
    }
  }

  owner = @resolve(group)
  content = @contents.get(owner) else return @add_feature(owner, none, name)
  :group(first) = content else return none
  found = @find_or_last(first, name)
  if @names[found] == name { found } else { @add_feature(owner, found, name) }
}

// Adds a feature to an open cell, or to a group after its `last` one.
inline fn Cells.add_feature(edit self, owner: Cell, last: Cell?, name: Symbol) -> Cell {
  proved require @size < @names.size
  proved require if last is some(feature) {
    @layout.is_last(owner, feature)
  } else {
    @layout.is_open(owner)
  }

  proved require @layout.lacks(owner, name)

  claim never panics
  claim result == old @size and @layout == (old @layout).with_feature(owner, last, name)
  claim @builds_on(old self) and @size == old @size + 1
  claim every placing: Placing {
    placing.satisfies(@layout)
      == (placing.satisfies(old @layout)
        and placing.world.feature(placing.thing(owner), name) == placing.thing(result))
  }

  proof feature_is_said(@layout, owner, last, name)
  added = @size
  @layout = proof_only(@layout.with_feature(owner, last, name))
  @names[added] = name
  @size += 1
  if last is some(feature) {
    @nexts.set(feature, added)
  } else {
    @contents.set(owner, :group(added))
  }

  added
}

inline fn Cells.find_or_last(self, first: Cell, name: Symbol) -> Cell {
  proved require @layout.at(first).group is not none and @layout.at(first).rank == 0
  claim never panics
  claim result < @size and @layout.are_siblings(first, result)
  claim if @layout.at(result).name == name {
    @layout.counts(result)
  } else {
    @layout.at(first).group is some(group)
      and @layout.is_last(group, result)
      and @layout.lacks(group, name)
  }

  var at = first
  while @names[at] != name {
    invariant at < @size and @layout.are_siblings(first, at)
    invariant every other: Cell {
      if @layout.are_siblings(at, other) and @layout.at(other).rank < @layout.at(at).rank {
        @layout.at(other).name != name
      }
    }

    at = @nexts.get(at) else break
  }

  at
}

// Gives a cell a symbol, and returns false if it holds something else.
internal inline fn Cells.assign(edit self, cell: Cell, symbol: Symbol) -> Bool {
  require cell < @size
  claim never panics
  claim @builds_on(old self) and @size == old @size
  claim every placing: Placing {
    is_true = placing.satisfies(old @layout) and placing.world.value(placing.thing(cell)) == symbol
    is_true == (result and placing.satisfies(@layout))
  }

  owner = @resolve(cell)
  if @contents.get(owner) is some(content) { return content == :symbol(symbol) }
  proof symbol_is_said(@layout, owner, symbol)
  @layout = proof_only(@layout.with_symbol(owner, symbol))
  @contents.set(owner, :symbol(symbol))
  true
}

// Unifies two cells. If that fails, it leaves marks that the caller has to rewind.
internal fn Cells.merge(edit self, left: Cell, right: Cell) -> Bool {
  require left < @size and right < @size
  claim never panics
  claim @builds_on(old self) and @size == old @size
  claim every placing: Placing {
    placing.unifies(old @layout, Pair { left, right }) == (result and placing.satisfies(@layout))
  }

  var pair = Pair { left, right }
  @pending_count = 0
  loop {
    invariant @builds_on(old self) and @size == old @size
    invariant every placing: Placing {
      placing.unifies(old @layout, Pair { left, right }) == @is_met_by(placing, pair)
    }

    if @join(pair) is not none { return false }
    pair = @pop_pending() else return true
  }
}

// Unifies two cells, going on past each clash, and returns how many agreements were broken. Cells
// that have to share one value are one agreement, however many of them differ.
internal fn Cells.merge_despite_clashes(edit self, left: Cell, right: Cell) -> Int {
  require left < @size and right < @size
  claim never panics
  claim @builds_on(old self) and @size == old @size
  claim result >= 0
  claim every placing: Placing {
    placing.unifies(old @layout, Pair { left, right })
      == (result == 0 and placing.satisfies(@layout))
  }

  var pair = Pair { left, right }, found = 0
  @pending_count = 0
  loop {
    invariant @builds_on(old self) and @size == old @size
    invariant pair.left < @size and pair.right < @size and @has_sound_pending()

    // Each clash comes with a link, and there's room for as many clashes as links.
    invariant 0 <= found <= @links.live
    invariant every at in 0..found { @clashes[at].left < @size }
    invariant every placing: Placing {
      placing.unifies(old @layout, Pair { left, right })
        == (found == 0 and @is_met_by(placing, pair))
    }

    if @join(pair) is some(clash) {
      @clashes[found] = clash
      found += 1
    }

    pair = @pop_pending() else break
  }

  spec merged = @layout
  var distinct_count = 0
  for at in 0..found {
    invariant @builds_on(old self) and @size == old @size
    invariant @layout == merged and (at == 0 or distinct_count > 0)
    invariant 0 <= distinct_count <= at and found <= @clashes.size
    invariant every other in 0..found { @clashes[other].left < @size }

    clash = @clashes[at]
    owner = @resolve(clash.left)
    if @clashes[..distinct_count].all(earlier => @resolve(earlier.left) != owner) {
      @clashes[distinct_count] = clash
      distinct_count += 1
    }
  }

  distinct_count
}

// Returns two cells whose contents broke one of the agreements that the last such merge counted.
internal fn Cells.clash(self, index: Int) -> Pair { @clashes[index] }

// Links two cells, and leaves their features pending. If they clash, it links them anyway, and
// returns the cells that hold the two contents. They're linked before their features are visited,
// so a merge ends even if a group contains itself.
inline fn Cells.join(edit self, pair: Pair) -> Pair? {
  proved require pair.left < @size and pair.right < @size and @has_sound_pending()
  claim never panics
  claim @builds_on(old self) and @size == old @size and @has_sound_pending()
  claim @clashes == old @clashes
  claim if result is some(clash) { clash.left < @size and @links.live > old @links.live }
  claim every placing: Placing {
    (old self).is_met_by(placing, pair)
      == (result is none
        and placing.satisfies(@layout)
        and placing.unites(@pending, 0, @pending_count))
  }

  left = @resolve(pair.left)
  right = @resolve(pair.right)
  if left == right { return none }

  // The cell that's kept is the one that says more, so that no feature is lost.
  (dropped, kept, does_clash) = match (@contents.get(left), @contents.get(right)) {
    (none, _) => (left, right, false)
    (_, none) => (right, left, false)
    (some(:symbol(a)), some(:symbol(b))) => (left, right, a != b)
    (some(:symbol(_)), some(:group(_))) => (left, right, true)
    (some(:group(_)), some(:symbol(_))) => (right, left, true)
    (some(:group(a)), some(:group(b))) => {
      @join_groups(left, a, right, b)
      return none
    }
  }

  proof if not does_clash {
    link_is_said(@layout, Link { dropped, kept, last: none }, @pending, 0, 0)
  }

  @link(dropped, kept, none)
  if does_clash { Pair { left, right } } else { none }
}

// Pairs up the features that two chains both have. If the left has others, its whole chain is hung
// on the end of the right one, where those that were paired are hidden by their partners.
fn Cells.join_groups(edit self, left: Cell, left_first: Cell, right: Cell, right_first: Cell) {
  proved require @layout.can_link(Link { dropped: left, kept: right, last: none })
  proved require @layout.at(left).content == :group(left_first)
  proved require @layout.at(right).content == :group(right_first)
  proved require @has_sound_pending()
  claim never panics
  claim @builds_on(old self) and @size == old @size and @has_sound_pending()
  claim @clashes == old @clashes
  claim every placing: Placing {
    (old self).is_met_by(placing, Pair { left, right })
      == (placing.satisfies(@layout) and placing.unites(@pending, 0, @pending_count))
  }

  spec layout = @layout
  spec start = @pending_count
  var at = left_first, right_last: Cell? = none
  loop {
    invariant identical(self, Cells {
      ..old self,
      pending: @pending,
      pending_count: @pending_count,
    })

    invariant layout.at(at).group == left
    invariant if right_last is some(last) { layout.is_last(right, last) }
    invariant start <= @pending_count <= @pending.size
    invariant every i in 0..start { @pending[i] == (old @pending)[i] }
    invariant every i in start..@pending_count {
      layout.are_partners(@pending[i], left, right)
        and layout.at(@pending[i].left).rank < layout.at(at).rank
    }

    invariant every j in 0..@pending_count {
      every i in 0..j { @pending[i].left != @pending[j].left }
    }

    invariant every cell: Cell {
      if layout.counts(cell)
          and layout.at(cell).group == left
          and layout.at(cell).rank < layout.at(at).rank {
        (right_last is not none and layout.lacks(right, layout.at(cell).name))
          or any i in start..@pending_count { @pending[i].left == cell }
      }
    }

    name = @names[at]
    partner = @find_or_last(right_first, name)
    if @names[partner] != name {
      right_last = partner
    } else if @find_or_last(left_first, name) == at {
      // A hidden feature is never paired again, so there can't be more pairs than cells.
      proof pigeonhole_in_range(@pending[..@pending_count], pair => Int(pair.left), 0, @size)
      @pending[@pending_count] = Pair { left: at, right: partner }
      @pending_count += 1
    }

    at = @nexts.get(at) else break
  }

  proof link_is_said(
    layout,
    Link { dropped: left, kept: right, last: right_last },
    @pending,
    start,
    @pending_count,
  )
  @link(left, right, right_last)
}

// Links two leaders. If `last` ends the kept one's chain, the dropped one's is hung on it.
inline fn Cells.link(edit self, dropped: Cell, kept: Cell, last: Cell?) {
  spec link = Link { dropped, kept, last }

  proved require @layout.can_link(link)
  claim never panics
  claim @layout == (old @layout).with_link(link)
  claim @builds_on(old self) and @size == old @size and @links.live == old @links.live + 1
  claim @pending == old @pending
    and @pending_count == old @pending_count
    and @clashes == old @clashes

  @layout = proof_only(@layout.with_link(link))
  if last is some(end) and @contents.get(dropped) is some(:group(first)) { @nexts.set(end, first) }
  @links.set(dropped, kept)
}

inline fn Cells.pop_pending(edit self) -> Pair? {
  if @pending_count == 0 { return none }
  @pending_count -= 1
  @pending[@pending_count]
}

internal spec fn Cells.room(self) -> Int { @names.size }

// How many more cells there's room for.
internal spec fn Cells.spare(self) -> Int { @names.size - @size }

// Whether these would be the cells, if only so many of them and of each kind of mark were kept.
spec fn Cells.shows(self, layout: Layout, counts: Counts) -> Bool {
  layout.size() == counts.size and every cell: Cell {
    spot = layout.at(cell)
    (cell >= counts.size or @names.get(cell) == spot.name)
      and @links.as_of(counts.links, cell) == spot.link
      and @contents.as_of(counts.contents, cell) == spot.content
      and @nexts.as_of(counts.nexts, cell) == spot.next
  }
}

internal spec fn Cells.can_rewind_to(self, checkpoint: Checkpoint) -> Bool {
  checkpoint.counts.are_within(@counts()) and @shows(checkpoint.layout, checkpoint.counts)
}

internal spec fn Counts.are_within(self, later: Counts) -> Bool {
  @size <= later.size
    and @links <= later.links
    and @contents <= later.contents
    and @nexts <= later.nexts
}

// Whether a placing satisfies the cells, and all that a merge has still to do.
spec fn Cells.is_met_by(self, placing: Placing, next: Pair) -> Bool {
  placing.unifies(@layout, next) and placing.unites(@pending, 0, @pending_count)
}

// Each pending pair's left cell is a different feature, which no longer counts.
spec fn Cells.has_sound_pending(self) -> Bool {
  0 <= @pending_count <= @pending.size
    and (every i in 0..@pending_count {
      @pending[i].left < @size
        and @pending[i].right < @size
        and not @layout.counts(@pending[i].left)
    })
    and every j in 0..@pending_count {
      every i in 0..j { @pending[i].left != @pending[j].left }
    }
}

// Whether all that's changed since `earlier` is that cells and marks were added.
internal spec fn Cells.builds_on(self, earlier: Cells) -> Bool {
  @size >= earlier.size
    and @names.size == earlier.names.size
    and (every cell, name in earlier.names {
      if cell < earlier.size { @names[cell] == name }
    })
    and @links.builds_on(earlier.links)
    and @contents.builds_on(earlier.contents)
    and @nexts.builds_on(earlier.nexts)
}

// Whether these are the same cells as `earlier`, each with the same name and the same marks.
internal spec fn Cells.is_back_to(self, earlier: Cells) -> Bool {
  @builds_on(earlier)
    and @size == earlier.size
    and @links.live == earlier.links.live
    and @contents.live == earlier.contents.live
    and @nexts.live == earlier.nexts.live
    and @layout == earlier.layout
}

// Whether nothing has changed since `earlier` but the room, which is no less.
internal spec fn Cells.only_grew(self, earlier: Cells) -> Bool {
  @room() >= earlier.room()
    and @counts() == earlier.counts()
    and @layout == earlier.layout
    and every checkpoint: Checkpoint {
      if earlier.can_rewind_to(checkpoint) { @can_rewind_to(checkpoint) }
    }
}
