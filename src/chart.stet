// Decides whether a row of words is a phrase, under any readings and by any rules. It works from
// the bottom up, and keeps each different phrase over each span once, however many ways it was
// made.
import ./budget { Budget, GaveUp }
import ./bytecode { Instruction, Interpreter, Program }
import ./cells { Cell }
import ./copier { Copier }
import ./syntax { CategoryId, KindId, ProductionId, Syntax }

type EdgeId = index of Chart.edges

// A rule that's partial has this many of its parts so far.
type State = complete(CategoryId) | partial(ProductionId, u32)

// A phrase, or the beginning of one. Its code has a root for the phrase and each missing part.
data Edge {
  state: State,
  start: u32,
  roots: u32,
  code_start: Size,
  code_end: Size,
  // The first way that it was made: the edge that it extends, and the phrase that was added.
  production: ProductionId,
  previous: EdgeId? = none,
  last_part: EdgeId? = none,
  // Another edge that waits for the same category at the same place.
  next_waiting: EdgeId? = none,
}

internal type Chart {
  edges: List<Edge> = [],
  code: List<Instruction> = [],
  // The newest edge that needs a phrase of this category to start at this position.
  waiting: Map<(u32, CategoryId), EdgeId> = Map(),
  // The edges that end at `end`, by a hash of all that they say.
  latest: Map<u64, EdgeId> = Map(),
  end: u32 = 0,
  words_left: Int = 0,
  largest_program: Size = 0,
  copier: Copier = Copier(),
  roots: List<Cell> = [],
}

internal fn Chart.new() -> Chart { Chart {} }

// Returns a derivation of the words, if they have one.
internal fn Chart.parse(
  edit self,
  syntax: Syntax,
  category: CategoryId,
  words: [KindId],
  edit interpreter: Interpreter,
  edit budget: Budget,
) -> List<ProductionId>? fails GaveUp {
  @edges.clear()
  @code.clear()
  @waiting.clear()
  @largest_program = syntax.largest_program
  interpreter.cells.clear()
  interpreter.make_room(2 * @largest_program)

  for position, word in words {
    @end = u32(position + 1)
    @words_left = words.size - @end
    @latest.clear()

    var visited = @edges.size
    for reading in syntax.kinds.row(word) { @add_word(syntax, reading) }
    while visited < @edges.size {
      id = EdgeId(visited)
      visited += 1
      :complete(found) = @edges[id].state else continue
      if found == category and @edges[id].start == 0 and @words_left == 0 { return @derivation(id) }
      @use_phrase(syntax, id, found, edit interpreter, edit budget)
    }
  }

  none
}

fn Chart.add_word(edit self, syntax: Syntax, reading: ProductionId) {
  code_start = @code.size
  @code.extend(reading.code)
  @edges.push(Edge {
    state: :complete(reading.category),
    start: @end - 1,
    roots: 1,
    code_start,
    code_end: @code.size,
    production: reading,
  })
}

// Tries a phrase as the first part of each rule, and as the next part of each edge that ends where
// it starts.
fn Chart.use_phrase(
  edit self,
  syntax: Syntax,
  phrase: EdgeId,
  category: CategoryId,
  edit interpreter: Interpreter,
  edit budget: Budget,
) fails GaveUp {
  interpreter.cells.clear()
  cell = interpreter.load(@program(phrase))
  loaded = interpreter.cells.checkpoint()

  for rule in category.rules_begun {
    if @attempt(rule.program(), cell, edit interpreter, edit budget) {
      @add_match(syntax, rule, none, phrase, edit interpreter, edit budget)
      interpreter.cells.rewind(loaded)
    }
  }

  var next = @waiting.get((@edges[phrase].start, category))
  while next is some(id) {
    if @attempt(@program(id), cell, edit interpreter, edit budget) {
      @add_match(syntax, @edges[id].production, id, phrase, edit interpreter, edit budget)
      interpreter.cells.rewind(loaded)
    }

    next = @edges[id].next_waiting
  }
}

// Tries a phrase as a program's first missing part, unless too few words are left for the others.
fn Chart.attempt(
  self,
  program: Program,
  phrase: Cell,
  edit interpreter: Interpreter,
  edit budget: Budget,
) -> Bool fails GaveUp {
  claim never allocates

  budget.spend()
  program.roots - 2 <= @words_left and interpreter.attempt(program, 1, phrase)
}

// Keeps the result of the attempt that just succeeded, unless the chart already has it.
fn Chart.add_match(
  edit self,
  syntax: Syntax,
  rule: ProductionId,
  previous: EdgeId?,
  last_part: EdgeId,
  edit interpreter: Interpreter,
  edit budget: Budget,
) fails GaveUp {
  missing = if previous is some(id) { Int(@edges[id].roots) - 2 } else { rule.parts.size - 1 }
  found = rule.parts.size - missing

  @roots.clear()
  @roots.push(interpreter.register(0))
  for at in 0..missing { @roots.push(interpreter.register(2 + at)) }
  code_start = @code.size
  @copier.copy_out(interpreter.cells, @roots, edit @code)

  var edge = Edge {
    state: if missing == 0 { :complete(rule.category) } else { :partial(rule, u32(found)) },
    start: @edges[previous else last_part].start,
    roots: u32(@roots.size),
    code_start,
    code_end: @code.size,
    production: rule,
    previous,
    last_part,
  }

  id = EdgeId(@edges.size)
  twin = @latest.get_or_insert(fingerprint(edge, @code[code_start..]), id)
  if twin != id and @says_the_same(twin, edge) { return @code.truncate(code_start) }

  budget.spend(edge.code_end - code_start)
  if missing > 0 {
    edge.next_waiting = @waiting.get((@end, rule.parts[found]))
    @waiting[(@end, rule.parts[found])] = id
  }

  @edges.push(edge)

  // An attempt runs two programs, and this may be both. Room is made now, so no attempt has to.
  @largest_program = max(@largest_program, @program(id).size())
  interpreter.make_room(2 * @largest_program)
}

fn Chart.program(self, id: EdgeId) -> Program {
  Program { roots: id.roots, code: @code[id.code_start..id.code_end] }
}

fn Chart.says_the_same(self, id: EdgeId, edge: Edge) -> Bool {
  id.state == edge.state
    and id.start == edge.start
    and @program(id).code == @code[edge.code_start..edge.code_end]
}

// A collision only leaves the chart with an edge twice.
fn fingerprint(edge: Edge, code: [Instruction]) -> u64 {
  var hash = match edge.state {
    :complete(category) => mix(1, u32(category), edge.start)
    :partial(rule, found) => mix(mix(2, u32(rule), found), edge.start, 0)
  }

  for instruction in code {
    hash = mix(hash, instruction.group, u32(instruction.name))
    hash = match instruction.operand {
      :anything => mix(hash, 0, 0)
      :symbol(symbol) => mix(hash, 1, u32(symbol))
      :same_as(register) => mix(hash, 2, register)
    }
  }

  hash
}

fn mix(hash: u64, high: u32, low: u32) -> u64 {
  (((hash *% 0x9e37_79b9_7f4a_7c15).rotate_left(29) ^ (u64(high) << 32)) ^ u64(low))
}

fn Chart.derivation(self, top: EdgeId) -> List<ProductionId> {
  var derivation = List<ProductionId>(), stack: List<EdgeId> = [top]
  while stack.pop() is some(phrase) {
    derivation.push(phrase.production)

    // The parts are met from the last to the first, so the first is popped next.
    var step: EdgeId? = phrase
    while step is some(id) and id.last_part is some(last_part) {
      stack.push(last_part)
      step = id.previous
    }
  }

  derivation
}
