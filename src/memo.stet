// Runs each different attempt through the bytecode machine once, and remembers how it came out.
// A language has endless sentences, but they're put together from the same few unifications.
import ./bytecode { Instruction, Interpreter, Program }
import ./cache { Cache }
import ./cells { Cell }
import ./copier { Copier }
import ./interner { Interner }
import ./shuffle { Lane }
import ./syntax { CategoryId, ProductionId, StageId, Syntax }
import ./unifier { Item, Outcome, Unifier }

// The number of a program. A grammar's productions come first, and then the results of attempts.
// A *phrase* is a word, or the result of a rule that has all of its parts. An *item* is a rule that
// still needs some, and has a root for its phrase and for each of those.
internal type StateId = u32

const clashed: u32 = 0xffff_ffff

internal type Memo {
  // It's full once it has this many results, or instructions.
  capacity: Size,
  first_result: u32,
  // The code of each result, labeled by its stage.
  states: Interner<Instruction> = Interner(),
  outcomes: Cache = Cache(),
  // The clashing lanes of each result.
  clashes: List<u64> = [],
  // The most instructions that a result has.
  longest_result: Size = 0,
  // There's room to run two programs of this size.
  largest_program: Size = 0,
  interpreter: Interpreter = Interpreter(),
  copier: Copier = Copier(),
  roots: List<Cell> = [],
  code: List<Instruction> = [],
}
  claim @states.rows_fit(@longest_result)
  claim 2 * @largest_program <= @interpreter.cells.room()
  claim 2 * @largest_program <= @interpreter.register_count()

internal fn Memo.new(syntax: Syntax, capacity: Size) -> Memo {
  Memo { capacity, first_result: u32(syntax.productions.size) }
}

// Makes room ahead of all attempts, so that none of them has to. One runs two programs.
internal inline fn Memo.make_room(edit self, syntax: Syntax) {
  claim @has_room(syntax)

  @outcomes.make_room(@capacity)

  // A result has the roots of a rule, or the two of a goal.
  program_size = syntax.largest_program + 2 + @longest_result
  if program_size <= @largest_program { return }
  @largest_program = program_size
  @interpreter.cells.clear()
  @interpreter.make_room(2 * program_size)
}

// Tries a phrase as an item's next part. In place of the phrase it can have a rule, to make that
// part by, and then the result is an item of that rule.
inline fn Memo.attempt(edit self, syntax: Syntax, item: StateId, part: StateId) -> Outcome {
  proved require @has_room(syntax)
  claim never allocates

  outcome = @outcomes.get(item, part) else return @run(syntax, item, part)
  if outcome == clashed { :clash } else { :known(outcome) }
}

fn Memo.run(edit self, syntax: Syntax, item: StateId, part: StateId) -> Outcome {
  proved require @has_room(syntax)
  claim never allocates

  item_program = program(syntax, @states, item)
  part_program = program(syntax, @states, part)
  @interpreter.cells.clear()
  agrees = if part_program.roots == 1 {
    @interpreter.attempt(item_program, 1, @interpreter.load(part_program))
  } else {
    _ = @interpreter.load(item_program)
    @interpreter.attempt(part_program, 0, @interpreter.register(1))
  }

  if agrees { return :fresh }
  @outcomes.put(item, part, clashed)
  :clash
}

// Copies out the result of the attempt that just came out fresh.
fn Memo.keep(edit self, syntax: Syntax, item: StateId, part: StateId) -> StateId {
  claim @has_room(syntax)

  is_phrase = syntax.stages[@stage(syntax, part)].missing == 0
  stage = if is_phrase { syntax.stages[@stage(syntax, item)].after } else { @stage(syntax, part) }

  @roots.clear()
  @roots.push(@interpreter.register(0))
  for at in 0..syntax.stages[stage].missing {
    @roots.push(@interpreter.register(1 + Int(is_phrase) + at))
  }

  @code.clear()
  @copier.copy_out(@interpreter.cells, @roots, edit @code)
  state = @intern(stage)
  @make_room(syntax)
  @outcomes.put(item, part, state)
  state
}

// Returns the result of an attempt, or none if it clashes.
internal inline fn Memo.combine(
  edit self,
  syntax: Syntax,
  item: StateId,
  part: StateId,
) -> StateId? {
  proved require @has_room(syntax)
  claim @has_room(syntax)
  claim if result is none { Memo.keep never called }

  match @attempt(syntax, item, part) {
    :clash => none
    :known(state) => state
    :fresh => @keep(syntax, item, part)
  }
}

fn Memo.intern(edit self, stage: StageId) -> StateId {
  @longest_result = max(@longest_result, @code.size)
  number = @states.intern(u32(stage), @code)
  @clashes.grow_to(@states.count(), 0)
  @first_result + number
}

fn Memo.stage(self, syntax: Syntax, state: StateId) -> StageId {
  if state < @first_result { return syntax.productions[ProductionId(state)].stage }
  StageId(@states.label(state - @first_result))
}

internal inline fn Memo.feature_count(self, result: StateId) -> Size {
  @states.row(result - @first_result).size
}

pub Memo is Unifier {
  spec fn has_room(self, syntax: Syntax) -> Bool {
    syntax.largest_program + 2 + @longest_result <= @largest_program
  }

  fn begin(edit self, syntax: Syntax, category: CategoryId) -> Item {
    @make_room(syntax)
    @code.clear()
    @intern(syntax.goal_stage(category))
  }

  fn open(edit self, _syntax: Syntax, _depth: Int) {}

  inline fn try_part(
    edit self,
    syntax: Syntax,
    _depth: Int,
    item: Item,
    production: ProductionId,
  ) -> Outcome {
    @attempt(syntax, item, u32(production))
  }

  fn keep_part(edit self, syntax: Syntax, item: Item, production: ProductionId) -> Item {
    @keep(syntax, item, u32(production))
  }

  inline fn finish_part(edit self, syntax: Syntax, item: Item, finished: Item) -> Item {
    @combine(syntax, item, finished) else panic("a phrase agrees with what it was made for")
  }

  inline fn clashing_lanes(self, item: Item) -> u64 { @clashes[item - @first_result] }

  fn note_clash(edit self, item: Item, lane: Lane) { @clashes[item - @first_result] |= 1 << lane }

  inline fn is_full(self) -> Bool {
    @outcomes.size() >= @capacity or @states.item_count() >= @capacity
  }
}

fn program(syntax: Syntax, states: Interner<Instruction>, state: StateId) -> Program {
  if state < syntax.productions.size { return syntax.productions[ProductionId(state)].program() }
  number = state - syntax.productions.size
  Program {
    roots: 1 + syntax.stages[StageId(states.label(number))].missing,
    code: states.row(number),
  }
}
