// What the generator needs in order to try productions. There are two ways to provide it, which
// give the same answers: the memo, and the scratch marks alone.
import ./bytecode { Interpreter, Program }
import ./cells { Cell, Checkpoint, Symbol }
import ./shuffle { Lane }
import ./syntax { CategoryId, ProductionId, Syntax }

// A rule that still needs some parts, with all that the sentence so far asks of them.
internal type Item = u32

internal type Outcome =
  | clash
  | known(Item)
  // The attempt succeeded, and its result is in the scratch marks, for `keep_part`.
  | fresh

internal trait Unifier {
  // Whether any attempt that's made with this syntax will fit.
  spec has_room(self, syntax: Syntax) -> Bool

  // Whether all that it remembers about which attempts clash is true.
  spec is_right(self, syntax: Syntax) -> Bool

  // Whether a production can make an item's next part. Direct keeps no record that could say.
  spec agrees(self, syntax: Syntax, item: Item, production: ProductionId) -> Bool

  // Returns an item that needs one phrase of this category, with any features.
  begin(edit self, syntax: Syntax, category: CategoryId) -> Item
    claim @has_room(syntax)

  // Makes room ahead of all the attempts of the choice at this depth, so that none of them has to.
  open(edit self, syntax: Syntax, depth: Int)
    proved require @has_room(syntax)
    claim @has_room(syntax)

  // Tries to make an item's next part by a production. The result is that item moved on, for a
  // word, and an item of the production, for a rule.
  try_part(edit self, syntax: Syntax, depth: Int, item: Item, production: ProductionId) -> Outcome
    proved require @has_room(syntax)
    claim @has_room(syntax)

  keep_part(edit self, syntax: Syntax, item: Item, production: ProductionId) -> Item
    proved require @has_room(syntax)
    claim @has_room(syntax)

  // Moves an item on, now that the rule that was making its next part is finished.
  finish_part(edit self, syntax: Syntax, item: Item, finished: Item) -> Item
    proved require @has_room(syntax)
    claim @has_room(syntax)

  // The value that the sentence so far gives to an item's next part, as its choice is opened.
  value_at(self, syntax: Syntax, item: Item, path: [Symbol]) -> Symbol?

  // A bit for each lane of productions that's known to clash with an item's next part.
  clashing_lanes(self, item: Item) -> u64
  note_clash(edit self, item: Item, lane: Lane)

  is_full(self) -> Bool
}

// How things stood when a choice was opened.
data Saved { checkpoint: Checkpoint, part_count: Size }

// Keeps the whole sentence in scratch marks, and remembers nothing. That's faster than a memo that
// knows little yet, or whose attempts seldom repeat. An item is a position in `parts`.
internal type Direct {
  interpreter: Interpreter = Interpreter(),
  // The cells of each rule's parts.
  parts: List<Cell> = [],
  saved: List<Saved> = [],
  // The size of the largest program that it's given from outside the grammar.
  extra_room: Size,
}
  // Each open choice can still be gone back to, and that leaves the earlier ones as they are.
  claim every choice in @saved { @interpreter.cells.can_rewind_to(choice.checkpoint) }
  claim every later in 0..@saved.size {
    every earlier in 0..later {
      @saved[earlier].checkpoint.counts.are_within(@saved[later].checkpoint.counts)
    }
  }

internal fn Direct.new(extra_room: Size = 0) -> Direct { Direct { extra_room } }

// Tries to make a program true of an item's next part, which is then still to be made.
internal fn Direct.try_extra(
  edit self,
  syntax: Syntax,
  depth: Int,
  item: Item,
  program: Program,
) -> Bool {
  require program.size() <= @extra_room
  proved require @has_room(syntax)
  claim @has_room(syntax)

  @go_back_to(depth)
  @interpreter.attempt(program, 0, @parts[item])
}

internal inline fn Direct.go_back_to(edit self, depth: Int) {
  @saved.truncate(depth + 1)
  @interpreter.cells.rewind(@saved[depth].checkpoint)
  @parts.truncate(@saved[depth].part_count)
}

pub Direct is Unifier {
  spec fn has_room(self, syntax: Syntax) -> Bool {
    size = max(syntax.largest_program, @extra_room)
    every choice in @saved {
      choice.checkpoint.counts.size + size <= @interpreter.cells.room()
        and size <= @interpreter.register_count()
    }
  }

  spec fn is_right(self, _syntax: Syntax) -> Bool { true }
  spec fn agrees(self, _syntax: Syntax, _item: Item, _production: ProductionId) -> Bool { true }

  fn begin(edit self, _syntax: Syntax, _category: CategoryId) -> Item {
    @saved.clear()
    @interpreter.cells.clear()
    @interpreter.make_room(1)
    @parts.clear()
    @parts.push(@interpreter.cells.add_root())
    0
  }

  fn open(edit self, syntax: Syntax, depth: Int) {
    @interpreter.make_room(max(syntax.largest_program, @extra_room))
    @saved.truncate(depth)
    @saved.push(Saved { checkpoint: @interpreter.cells.checkpoint(), part_count: @parts.size })
  }

  fn try_part(
    edit self,
    syntax: Syntax,
    depth: Int,
    item: Item,
    production: ProductionId,
  ) -> Outcome {
    @go_back_to(depth)
    if @interpreter.attempt(production.program(), 0, @parts[item]) { :fresh } else { :clash }
  }

  fn keep_part(edit self, syntax: Syntax, item: Item, production: ProductionId) -> Item {
    if production.parts.is_empty() { return item + 1 }
    first = Item(@parts.size)
    for root in 1..=production.parts.size { @parts.push(@interpreter.register(root)) }
    first
  }

  fn value_at(self, _syntax: Syntax, item: Item, path: [Symbol]) -> Symbol? {
    cells = @interpreter.cells
    some(:symbol(value)) = cells.content(try cells.find(@parts[item], path)) else return none
    value
  }

  fn finish_part(edit self, _syntax: Syntax, item: Item, _finished: Item) -> Item { item + 1 }
  fn clashing_lanes(self, _item: Item) -> u64 { 0 }
  fn note_clash(edit self, _item: Item, _lane: Lane) {}
  fn is_full(self) -> Bool { false }
}
