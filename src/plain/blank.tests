// A sentence with one word left out. It holds all that the rules and the other words ask of that
// place, so that any number of readings can be tried against it.
import ../bytecode { Instruction, Interpreter, Program }
import ../cells { Cell, Symbol }
import ../clash { Clash, Side, Source }
import ./grammar { CategoryId, ProductionId, SpellingId, Tables }
import ../marks { Marks }
import ./sentence { Sentence }
import ./wording { paths_stating }

// The instruction that gave a cell its content. `position` is none for a rule.
data Origin { production: ProductionId, register: u32, position: u32? }

data Leaf { reading: ProductionId, cell: Cell }

// A reading, and how many agreements it breaks.
internal data Miss { reading: ProductionId, broken: Int }

internal type Blank {
  interpreter: Interpreter = Interpreter(),
  origins: Marks<Origin> = Marks(),
  // Each value that the rest of the sentence states, in the order that they were run.
  stated: List<(Origin, Cell, Symbol)> = [],
  leaves: List<Leaf> = [],
  internal readonly position: Int = 0,
}

internal fn Blank.new() -> Blank { Blank {} }

// Runs the sentence's derivation again, apart from the word at `position`. A value is credited to
// whatever states it first, so the rules go first, and then the words from the nearest outward.
internal fn Blank.open(edit self, sentence: Sentence, position: Int) {
  tables = sentence.grammar.tables
  @position = position
  @leaves.clear()
  @stated.clear()
  @origins.keep_oldest(0)
  @interpreter.cells.clear()
  @make_room(tables)

  var goals: List<Cell> = [@interpreter.cells.add_root()]
  @make_room(tables)
  for id in sentence.derivation {
    cell = goals.pop() else panic("a derivation is one tree")
    part_count = tables.productions[id].parts.size
    if part_count == 0 {
      @leaves.push(Leaf { reading: id, cell })
      continue
    }

    @replay(tables, id, cell, none)
    for root in reverse 1..=part_count { goals.push(@interpreter.register(root)) }
  }

  for distance in 1..@leaves.size {
    for at in [position - distance, position + distance] {
      if @leaves.get(at) is some(leaf) { @replay(tables, leaf.reading, leaf.cell, u32(at)) }
    }
  }
}

fn Blank.replay(edit self, tables: Tables, id: ProductionId, cell: Cell, position: u32?) {
  if not @interpreter.attempt(id.program(), 0, cell) { panic("a sentence's own words agree") }
  @note_origins(tables, id, position)
  for at, instruction in id.code {
    :symbol(value) = instruction.operand else continue
    register = u32(id.program().roots + at)
    @stated.push(
      (Origin { production: id, register, position }, @interpreter.register(register), value)
    )
  }

  @make_room(tables)
}

fn Blank.make_room(edit self, tables: Tables) {
  @interpreter.make_room(tables.largest_program)
  @origins.make_room(@interpreter.cells.size + tables.largest_program, Origin {
    production: ProductionId(0),
    register: 0,
    position: none,
  })
}

// Credits the program that just ran with each symbol and group that it was the first to state.
fn Blank.note_origins(edit self, tables: Tables, id: ProductionId, position: u32?) {
  program = id.program()
  for at, instruction in program.code {
    @note(Origin { production: id, register: instruction.group, position })
    if instruction.operand is :symbol(_) {
      @note(Origin { production: id, register: u32(program.roots + at), position })
    }
  }
}

fn Blank.note(edit self, origin: Origin) {
  cell = @interpreter.cells.resolve(@interpreter.register(origin.register))
  if @origins.get(cell) is none { @origins.set(cell, origin) }
}

internal fn Blank.category(self, tables: Tables) -> CategoryId {
  @leaves[@position].reading.category
}

// Finds the reading that breaks the fewest agreements, among those of the blank's category.
internal fn Blank.closest(edit self, tables: Tables, readings: [ProductionId]) -> Miss? {
  var best: Miss? = none
  before = @interpreter.cells.checkpoint()
  for reading in readings {
    if reading.category != @category(tables) { continue }
    word = @interpreter.load(reading.program())
    broken = @interpreter.cells.merge_despite_clashes(word, @leaves[@position].cell)
    @interpreter.cells.rewind(before)
    if best is some(known) and known.broken <= broken { continue }
    best = Miss { reading, broken }
  }

  best
}

// Returns a clash for each agreement that a reading breaks, in the order of their paths. `words`
// has that word in the blank.
internal fn Blank.explain(
  edit self,
  tables: Tables,
  reading: ProductionId,
  words: [SpellingId],
) -> List<Clash> {
  before = @interpreter.cells.checkpoint()
  origins_before = @origins.live
  word = @interpreter.load(reading.program())
  @note_origins(tables, reading, u32(@position))

  broken = @interpreter.cells.merge_despite_clashes(word, @leaves[@position].cell)
  var clashes = List.filled_by(broken, at => {
    pair = @interpreter.cells.clash(at)
    var first = pair.left, second = pair.right
    if @origin(second).position == u32(@position) { swap(edit first, edit second) }
    blamed =
      @find_culprit(tables, first, second, words) else quotes(tables, @origin(second), words)[0]
    Clash {
      first: @side(tables, first, quotes(tables, @origin(first), words)[0], words),
      second: @side(tables, second, blamed, words),
    }
  })

  @interpreter.cells.rewind(before)
  @origins.keep_oldest(origins_before)
  clashes.sort_by(clash => clash.first.path[..])
  clashes
}

data Quote { origin: Origin, path: List<Symbol> }

fn quotes(tables: Tables, origin: Origin, words: [SpellingId]) -> List<Quote> {
  path = tables.productions[origin.production].program().path(origin.register)
  position = origin.position else return [Quote { origin, path }]
  written = tables.spellings[words[position]].wordings[origin.production]
  paths_stating(written, path).map(own => Quote { origin, path: own })
}

fn Blank.origin(self, cell: Cell) -> Origin {
  @origins.get(cell) else panic("only a cell that was given content can clash")
}

// Returns none if the second cell's own origin is to be named.
fn Blank.find_culprit(
  self,
  tables: Tables,
  first: Cell,
  second: Cell,
  words: [SpellingId],
) -> Quote? {
  cells = @interpreter.cells
  if @origin(first).position != u32(@position) or @origin(second).position is none { return none }
  some(:symbol(chosen)) = cells.content(first) else return none
  some(:symbol(needed)) = cells.content(second) else return none
  sources = @stated
    .filter_map(((origin, cell, value)) => {
      if value == needed and cells.resolve(cell) == cells.resolve(second) { origin } else { none }
    })
    .flat_map(origin => quotes(tables, origin, words))

  rules = sources.filter(quote => quote.origin.position is none)
  insisting = sources.filter((Quote { origin, path }) => {
    position = origin.position else return false
    taken = tables.productions[origin.production]
    tables.spellings[words[position]].written.all(((category, code)) => {
      category != taken.category or not can_have(code, path, chosen)
    })
  })

  (rules + insisting + sources).first()
}

fn can_have(code: [Instruction], path: [Symbol], value: Symbol) -> Bool {
  var interpreter = Interpreter()
  interpreter.make_room(1 + code.size + path.size)
  var cell = interpreter.load(Program { roots: 1, code })
  for name in path {
    cell = interpreter.cells.feature(cell, name) else return false
  }

  interpreter.cells.assign(cell, value)
}

fn Blank.side(self, tables: Tables, cell: Cell, quote: Quote, words: [SpellingId]) -> Side {
  origin = quote.origin
  production = tables.productions[origin.production]
  program = production.program()

  source: Source = match production.kind {
    :words(_) => {
      position = origin.position else panic("a word has a position")
      :word(position, words[position].text)
    }
    :rule(name) => {
      root = program.root_of(origin.register)
      :rule(
        name,
        if root == 0 { production.category.name } else { production.parts[root - 1].name },
      )
    }
  }

  value: Text? = if @interpreter.cells.content(cell) is some(:symbol(symbol)) {
    tables.symbols.text(symbol)
  } else {
    none
  }

  Side { source, path: quote.path.map(name => tables.symbols.text(name)).join("."), value }
}
