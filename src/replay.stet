// Runs a whole sentence through the machine, apart from one word. Its cells then hold all that's
// asked of that place, however the features are tied together, and where each value came from.
import ./bytecode { Interpreter, Program, has_tags }
import ./cells { Cell, Symbol }
import ./clash { Clash, Side, Source }
import ./dictionary { SpellingId }
import ./grammar { Grammar }
import ./insistence { insists }
import ./marks { Marks }
import ./sentence { Sentence }
import ./syntax { CategoryId, ProductionId, Syntax }

// The instruction that gave a cell its content. `position` is none for a rule.
data Origin { production: ProductionId, register: u32, position: u32? }

// A value that a rule or one of the other words gives to a cell.
data Stated { origin: Origin, cell: Cell, value: Symbol }

// An origin, and the path that its author gave it under one of the roots.
data Quote { origin: Origin, root: Int, path: List<Symbol> }

// Lists the places where a word or a rule states what an origin does. Words that share a production
// may state it at different paths, if they tie those together.
fn Origin.quotes(self, grammar: Grammar, words: [SpellingId]) -> List<Quote> {
  program = grammar.syntax.productions[@production].quotable()
  quote = Quote { origin: self, root: program.root_of(@register), path: program.path(@register) }
  position = @position else return [quote]
  if not has_tags(program.code) { return [quote] }

  paths = grammar.lexicon.written.paths_stating(words[position], @production, quote.path)
  var quotes = List<Quote>()
  for path in take paths { quotes.push(Quote { origin: self, root: 0, path }) }
  quotes
}

data Leaf { reading: ProductionId, cell: Cell }

// A reading, and how many agreements it breaks.
internal data Miss { reading: ProductionId, broken: Int }

internal type Replay {
  interpreter: Interpreter = Interpreter(),
  origins: Marks<Origin> = Marks(),
  // The rules' come first, and then the words' from the nearest outward.
  stated: List<Stated> = [],
  leaves: List<Leaf> = [],
  position: Int = 0,
  reached: Marks<Bool> = Marks(),
}

internal fn Replay.new() -> Replay { Replay {} }

// Runs the sentence's derivation again, apart from the word at `position`. A value is credited to
// whatever states it first, so the rules go first, and then the words from the nearest outward.
internal fn Replay.open(edit self, sentence: Sentence, position: Int) {
  claim @has_room(sentence.grammar.syntax)

  syntax = sentence.grammar.syntax
  @position = position
  @leaves.clear()
  @stated.clear()
  @origins.keep_oldest(0)
  @interpreter.cells.clear()
  @make_room(syntax)

  var goals: List<Cell> = [@interpreter.cells.add_root()]
  @make_room(syntax)
  for node in sentence.derivation {
    id = node.production
    cell = goals.pop() else panic("a derivation is one tree")
    part_count = syntax.productions[id].parts.size
    if part_count == 0 {
      @leaves.push(Leaf { reading: id, cell })
      continue
    }

    @replay(syntax, id, cell, none)
    for root in reverse 1..=part_count { goals.push(@interpreter.register(root)) }
  }

  for distance in 1..@leaves.size {
    for at in [position - distance, position + distance] {
      if @leaves.get(at) is some(leaf) { @replay(syntax, leaf.reading, leaf.cell, u32(at)) }
    }
  }
}

fn Replay.replay(edit self, syntax: Syntax, id: ProductionId, cell: Cell, position: u32?) {
  proved require @has_room(syntax)
  claim @has_room(syntax)

  if not @interpreter.attempt(id.quotable(), 0, cell) { panic("a sentence's own words agree") }
  @note_origins(syntax, id, position)
  @note_values(syntax, id, position)
  @make_room(syntax)
}

internal spec fn Replay.has_room(self, syntax: Syntax) -> Bool {
  @interpreter.has_room_for(syntax.largest_program)
}

internal fn Replay.make_room(edit self, syntax: Syntax) {
  claim @has_room(syntax)

  @interpreter.make_room(syntax.largest_program)
  @reached.make_room(@interpreter.cells.size + syntax.largest_program, false)
  @origins.make_room(@interpreter.cells.size + syntax.largest_program, Origin {
    production: ProductionId(0),
    register: 0,
    position: none,
  })
}

// Credits the program that just ran with each symbol and group that it was the first to state.
fn Replay.note_origins(edit self, syntax: Syntax, id: ProductionId, position: u32?) {
  claim @origins.builds_on(old @origins)

  program = id.quotable()
  for at, instruction in program.code {
    @note(Origin { production: id, register: instruction.group, position })
    if instruction.operand is :symbol(_) {
      @note(Origin { production: id, register: u32(program.roots + at), position })
    }
  }
}

fn Replay.note(edit self, origin: Origin) {
  cell = @interpreter.cells.resolve(@interpreter.register(origin.register))
  if @origins.get(cell) is none { @origins.set(cell, origin) }
}

fn Replay.note_values(edit self, syntax: Syntax, id: ProductionId, position: u32?) {
  program = id.quotable()
  for at, instruction in program.code {
    :symbol(value) = instruction.operand else continue
    origin = Origin { production: id, register: u32(program.roots + at), position }
    @stated.push(Stated { origin, cell: @interpreter.register(origin.register), value })
  }
}

fn Replay.category(self, syntax: Syntax) -> CategoryId { @leaves[@position].reading.category }

// Whether it has the same sentence as `earlier`, with the same marks and the same origins.
internal spec fn Replay.is_back_to(self, earlier: Replay) -> Bool {
  @interpreter.cells.is_back_to(earlier.interpreter.cells)
    and @origins.builds_on(earlier.origins)
    and @origins.live == earlier.origins.live
    and @stated == earlier.stated
    and @leaves == earlier.leaves
    and @position == earlier.position
}

// Whether a reading is of the blank's category, and can agree with all that's asked of it.
internal spec fn Replay.admits(self, syntax: Syntax, reading: ProductionId) -> Bool {
  leaf = @leaves.get(@position) else return false
  word = syntax.productions.get(Int(reading)) else return false
  syntax.productions.get(Int(leaf.reading))?.category == word.category
    and Program { roots: 1 + word.parts.size, code: word.code }.can_be(
      0,
      leaf.cell,
      @interpreter.cells.layout,
    )
}

// Finds the reading that breaks the fewest agreements, among those of the blank's category.
internal fn Replay.closest(edit self, syntax: Syntax, readings: [ProductionId]) -> Miss? {
  proved require @has_room(syntax)
  claim @has_room(syntax)
  claim never allocates
  claim @is_back_to(old self)

  // A reading is said to break nothing just when one can be true along with the rest.
  claim (result is some(miss) and miss.broken == 0)
    == any reading in readings { (old self).admits(syntax, reading) }

  var best: Miss? = none
  for reading in readings {
    invariant @has_room(syntax) and @is_back_to(old self)
    invariant if best is some(miss) { miss.broken >= 0 }

    if reading.category != @category(syntax) { continue }
    broken = @interpreter.count_clashes(reading.program(), @leaves[@position].cell)
    if best is some(known) and known.broken <= broken { continue }
    best = Miss { reading, broken }
  }

  best
}

// Whether a reading breaks just one agreement, which is at this path of the word or under it.
internal fn Replay.breaks_only_at(
  edit self,
  syntax: Syntax,
  reading: ProductionId,
  path: [Symbol],
) -> Bool {
  proved require @has_room(syntax)
  claim @has_room(syntax) and @is_back_to(old self)

  before = @interpreter.cells.checkpoint()
  word = @interpreter.load(reading.program())
  edit cells = @interpreter.cells
  is_there = cells.merge_despite_clashes(word, @leaves[@position].cell) == 1
    and cells.find(word, path) is some(outer)
    and cells.contains(outer, cells.clash(0).left, edit @reached)

  cells.rewind(before)
  is_there
}

// Returns a clash for each agreement that a reading breaks, in the order of their paths. `words`
// has that word in the blank.
internal fn Replay.explain(
  edit self,
  grammar: Grammar,
  reading: ProductionId,
  words: [SpellingId],
) -> List<Clash> {
  proved require @has_room(grammar.syntax)
  claim @has_room(grammar.syntax) and @is_back_to(old self)

  syntax = grammar.syntax
  before = @interpreter.cells.checkpoint()
  origins_before = @origins.live
  word = @interpreter.load(syntax.productions[reading].program())
  @note_origins(syntax, reading, u32(@position))

  broken = @interpreter.cells.merge_despite_clashes(word, @leaves[@position].cell)
  var clashes = List.filled_by(broken, at => {
    pair = @interpreter.cells.clash(at)
    is_chosen = @origin(pair.right).position == u32(@position)
    (first, second) = if is_chosen { (pair.right, pair.left) } else { (pair.left, pair.right) }
    blamed = @culprit(grammar, words, first, second) else @origin(second).quotes(grammar, words)[0]
    Clash {
      first: @side(grammar, words, first, @origin(first).quotes(grammar, words)[0]),
      second: @side(grammar, words, second, blamed),
    }
  })

  @interpreter.cells.rewind(before)
  @origins.keep_oldest(origins_before)
  clashes.sort_by(clash => clash.first.path[..])
  clashes
}

fn Replay.origin(self, cell: Cell) -> Origin {
  @origins.get(cell) else panic("only a cell that was given content can clash")
}

// Returns what's blamed for the second of two cells that have clashed, or none for its own origin.
// If both have plain values and the first is the chosen word's, that's a rule, or else the nearest
// word that insists.
fn Replay.culprit(
  self,
  grammar: Grammar,
  words: [SpellingId],
  first: Cell,
  second: Cell,
) -> Quote? {
  cells = @interpreter.cells
  if @origin(first).position != u32(@position) or @origin(second).position is none { return none }
  some(:symbol(chosen)) = cells.content(first) else return none
  some(:symbol(needed)) = cells.content(second) else return none

  var nearest: Quote? = none
  for Stated { origin, cell, value } in @stated {
    if value != needed or cells.resolve(cell) != cells.resolve(second) { continue }
    for quote in origin.quotes(grammar, words) {
      position = origin.position else return quote
      if insists(grammar, words[position], origin.production, quote.path, chosen) { return quote }
      if nearest is none { nearest = quote }
    }
  }

  nearest
}

fn Replay.side(self, grammar: Grammar, words: [SpellingId], cell: Cell, quote: Quote) -> Side {
  Grammar { syntax, lexicon } = grammar
  source: Source = if quote.origin.position is some(position) {
    :word(position, lexicon.spellings.text(words[position]))
  } else {
    rule = syntax.productions[quote.origin.production]
    :rule(rule.name, syntax.categories[rule.root_category(quote.root)].name)
  }

  value: Text? = if @interpreter.cells.content(cell) is some(:symbol(symbol)) {
    syntax.symbols.text(symbol)
  } else {
    none
  }

  Side { source, path: syntax.symbols.join(quote.path), value }
}
