// What it means for features to agree, in terms that owe nothing to how the machine merges them.
// A world has things, each of which is a value or has features. Descriptions agree if some world
// makes them all true at once. None of this is compiled.
part proofs/meaning

import ./cells { Cell, Content, Pair, Symbol }
import ./layout { Layout, Link }

internal type Thing = u32

internal spec data World {
  values: SpecMap<Thing, Symbol>,
  features: SpecMap<(Thing, Symbol), Thing>,
}

internal spec fn World.value(self, thing: Thing) -> Symbol? { @values.get(thing) }

// A value has no features.
internal spec fn World.feature(self, thing: Thing, name: Symbol) -> Thing? {
  if @value(thing) is none { @features.get((thing, name)) } else { none }
}

// A world, and the thing in it that each cell stands for.
internal spec data Placing { world: World, things: SpecMap<Cell, Thing> }

internal spec fn Placing.thing(self, cell: Cell) -> Thing { @things.get(cell) else 0 }

internal spec fn Placing.moved(self, cell: Cell, thing: Thing) -> Placing {
  opaque

  claim identical(result.world, @world)
  claim every other: Cell {
    result.thing(other) == if other == cell { thing } else { @thing(other) }
  }

  Placing { world: @world, things: @things.with_entry(cell, thing) }
}

// Whether all that the cells say is true of the things that they stand for.
internal spec fn Placing.satisfies(self, layout: Layout) -> Bool {
  opaque

  (every cell: Cell { @thing(cell) == @thing(layout.at(cell).leader) })
    and (every cell: Cell {
      if layout.at(cell).link is none and layout.at(cell).content is some(content) {
        @world.value(@thing(cell)) == symbol_in(content)
      }
    })
    and every cell: Cell {
      if layout.counts(cell) and layout.at(cell).group is some(group) {
        @world.feature(@thing(group), layout.at(cell).name) == @thing(cell)
      }
    }
}

// Whether it satisfies the cells, with these two standing for one thing.
internal spec fn Placing.unifies(self, layout: Layout, pair: Pair) -> Bool {
  @satisfies(layout) and @thing(pair.left) == @thing(pair.right)
}

internal spec fn symbol_in(content: Content?) -> Symbol? {
  if content is some(:symbol(symbol)) { symbol } else { none }
}

// Whether each of the pairs from `start` to `end` stands for one thing.
internal spec fn Placing.unites(self, pairs: [Pair], start: Int, end: Int) -> Bool {
  every at in 0..pairs.size {
    if start <= at < end { @thing(pairs[at].left) == @thing(pairs[at].right) }
  }
}
