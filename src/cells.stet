// The graph that unification works on. A cell stands for one feature. It starts out open, and all
// that's learned about it is written in scratch marks, so going back to a checkpoint is only a
// matter of lowering four counts.
//
// Only make_room allocates. A cell has at most one mark of each kind, and a merge makes no cells,
// so room for the cells is room for everything.
import ./marks { Marks }

// The number of a feature's name, or of a value such as "plural".
internal type Symbol = distinct u32
internal type Cell = u32

// A group holds its first feature, and the rest are chained to that one.
internal type Content = symbol(Symbol) | group(Cell)

internal data Pair { left: Cell, right: Cell }
internal type Checkpoint { size: u32, links: u32, contents: u32, nexts: u32 }

internal type Cells {
  internal readonly size: u32 = 0,
  names: List<Symbol> = [],
  // The cell that this one was merged into.
  links: Marks<Cell> = Marks(),
  contents: Marks<Content> = Marks(),
  // The next feature of the same group. If a name comes twice in a chain, the first one counts.
  nexts: Marks<Cell> = Marks(),
  // The pairs that a merge has yet to visit.
  pending: List<Pair> = [],
  pending_count: Int = 0,
  clashes: List<Pair> = [],
}

internal fn Cells.new() -> Cells { Cells {} }

// Makes sure that `count` more cells can be added.
internal inline fn Cells.make_room(edit self, count: Int) {
  if @size + count > @names.size { @grow(2 * (@size + count)) }
}

fn Cells.grow(edit self, capacity: Size) {
  @names.grow_to(capacity, 0)
  @links.make_room(capacity, 0)
  @contents.make_room(capacity, :group(0))
  @nexts.make_room(capacity, 0)
  @pending.grow_to(capacity, Pair { left: 0, right: 0 })
  @clashes.grow_to(capacity, Pair { left: 0, right: 0 })
}

internal inline fn Cells.checkpoint(self) -> Checkpoint {
  Checkpoint { size: @size, links: @links.live, contents: @contents.live, nexts: @nexts.live }
}

// Drops the cells and expires the marks that were made since the checkpoint.
internal inline fn Cells.rewind(edit self, checkpoint: Checkpoint) {
  @size = checkpoint.size
  @links.keep_oldest(checkpoint.links)
  @contents.keep_oldest(checkpoint.contents)
  @nexts.keep_oldest(checkpoint.nexts)
}

internal fn Cells.clear(edit self) {
  @rewind(Checkpoint { size: 0, links: 0, contents: 0, nexts: 0 })
}

// Adds a cell that isn't a feature of any other, to stand for a whole word or phrase.
internal inline fn Cells.add_root(edit self) -> Cell { @add(0) }

inline fn Cells.add(edit self, name: Symbol) -> Cell {
  cell = @size
  @names[cell] = name
  @size += 1
  cell
}

// Returns the cell that speaks for all those that this one was merged with.
internal inline fn Cells.resolve(self, cell: Cell) -> Cell {
  var at = cell
  while @links.get(at) is some(target) { at = target }
  at
}

// Returns what a cell held before it was merged into another, so resolve it first to learn what it
// holds now. An open cell holds nothing.
internal inline fn Cells.content(self, cell: Cell) -> Content? { @contents.get(cell) }

internal inline fn Cells.name(self, feature: Cell) -> Symbol { @names[feature] }

// Replaces `features` with those of a resolved cell, in the order of their names.
internal fn Cells.list_features(self, cell: Cell, edit features: List<Cell>) {
  features.clear()
  some(:group(first)) = @contents.get(cell) else return

  var next: Cell? = first
  while next is some(feature) {
    var at = features.size
    while at > 0 and @names[features[at - 1]] > @names[feature] { at -= 1 }
    is_hidden = at > 0 and @names[features[at - 1]] == @names[feature]
    if not is_hidden { features.insert(at, feature) }
    next = @nexts.get(feature)
  }
}

// Returns a group's feature, adding it if it's new, or none if `group` holds a symbol.
internal inline fn Cells.feature(edit self, group: Cell, name: Symbol) -> Cell? {
  claim @builds_on(old self)

  owner = @resolve(group)
  content = @contents.get(owner) else {
    added = @add(name)
    @contents.set(owner, :group(added))
    return added
  }

  :group(first) = content else return none
  found = @find_or_last(first, name)
  if @names[found] == name { return found }

  added = @add(name)
  @nexts.set(found, added)
  added
}

inline fn Cells.find_or_last(self, first: Cell, name: Symbol) -> Cell {
  var at = first
  while @names[at] != name { at = @nexts.get(at) else break }
  at
}

// Gives a cell a symbol, and returns false if it holds something else.
internal inline fn Cells.assign(edit self, cell: Cell, symbol: Symbol) -> Bool {
  claim @builds_on(old self)

  owner = @resolve(cell)
  if @contents.get(owner) is some(content) { return content == :symbol(symbol) }
  @contents.set(owner, :symbol(symbol))
  true
}

// Unifies two cells. If that fails, it leaves marks that the caller has to rewind.
internal fn Cells.merge(edit self, left: Cell, right: Cell) -> Bool {
  claim @builds_on(old self)

  var pair = Pair { left, right }
  @pending_count = 0
  loop {
    if @join(pair) is not none { return false }
    pair = @pop_pending() else return true
  }
}

// Unifies two cells, going on past each clash, and returns how many agreements were broken. Cells
// that have to share one value are one agreement, however many of them differ.
internal fn Cells.merge_despite_clashes(edit self, left: Cell, right: Cell) -> Int {
  claim @builds_on(old self)

  var pair = Pair { left, right }, found = 0
  @pending_count = 0
  loop {
    if @join(pair) is some(clash) {
      @clashes[found] = clash
      found += 1
    }

    pair = @pop_pending() else break
  }

  var distinct_count = 0
  for at in 0..found {
    clash = @clashes[at]
    owner = @resolve(clash.left)
    if @clashes[..distinct_count].all(earlier => @resolve(earlier.left) != owner) {
      @clashes[distinct_count] = clash
      distinct_count += 1
    }
  }

  distinct_count
}

// Returns two cells whose contents broke one of the agreements that the last such merge counted.
internal fn Cells.clash(self, index: Int) -> Pair { @clashes[index] }

// Links two cells, and leaves their features pending. If they clash, it links them anyway, and
// returns the cells that hold the two contents. They're linked before their features are visited,
// so a merge ends even if a group contains itself.
inline fn Cells.join(edit self, pair: Pair) -> Pair? {
  claim @builds_on(old self)

  left = @resolve(pair.left)
  right = @resolve(pair.right)
  if left == right { return none }

  // The cell that's kept is the one that says more, so that no feature is lost.
  (dropped, kept, does_clash) = match (@contents.get(left), @contents.get(right)) {
    (none, _) => (left, right, false)
    (_, none) => (right, left, false)
    (some(:symbol(a)), some(:symbol(b))) => (left, right, a != b)
    (some(:symbol(_)), some(:group(_))) => (left, right, true)
    (some(:group(_)), some(:symbol(_))) => (right, left, true)
    (some(:group(a)), some(:group(b))) => {
      @join_features(a, b)
      (left, right, false)
    }
  }

  @links.set(dropped, kept)
  if does_clash { Pair { left, right } } else { none }
}

// Pairs up the features that two chains both have. If the left has others, its whole chain is hung
// on the end of the right one, where those that were paired are hidden by their partners.
fn Cells.join_features(edit self, left_first: Cell, right_first: Cell) {
  claim @builds_on(old self)

  var at = left_first, right_last: Cell? = none
  loop {
    name = @names[at]
    right = @find_or_last(right_first, name)
    if @names[right] != name {
      right_last = right
    } else if @find_or_last(left_first, name) == at {
      // A hidden feature is never paired again, so there can't be more pairs than cells.
      @pending[@pending_count] = Pair { left: at, right }
      @pending_count += 1
    }

    at = @nexts.get(at) else break
  }

  if right_last is some(last) { @nexts.set(last, left_first) }
}

inline fn Cells.pop_pending(edit self) -> Pair? {
  if @pending_count == 0 { return none }
  @pending_count -= 1
  @pending[@pending_count]
}

// Whether all that's changed since `earlier` is that cells and marks were added.
internal spec fn Cells.builds_on(self, earlier: Cells) -> Bool {
  @size >= earlier.size
    and @names.size == earlier.names.size
    and (every cell, name in earlier.names {
      if cell < earlier.size { @names[cell] == name }
    })
    and @links.builds_on(earlier.links)
    and @contents.builds_on(earlier.contents)
    and @nexts.builds_on(earlier.nexts)
}

// Whether these are the same cells as `earlier`, each with the same name and the same marks.
internal spec fn Cells.is_back_to(self, earlier: Cells) -> Bool {
  @builds_on(earlier)
    and @size == earlier.size
    and @links.live == earlier.links.live
    and @contents.live == earlier.contents.live
    and @nexts.live == earlier.nexts.live
}
