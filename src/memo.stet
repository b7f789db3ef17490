// Runs each different attempt through the bytecode machine once, and remembers how it came out.
// A language has endless sentences, but they're put together from the same few unifications.
import ./bytecode { Instruction, Interpreter, Program, Solution }
import ./cache { Cache, key_of }
import ./cells { Cell, Symbol }
import ./copier { Copier }
import ./interner { Interner }
import ./meaning { Placing, Thing, World }
import ./shuffle { Lane }
import ./syntax { CategoryId, ProductionId, StageId, Syntax }
import ./unifier { Item, Outcome, Unifier }

// The number of a program. A grammar's productions come first, and then the results of attempts.
// A *phrase* is a word, or the result of a rule that has all of its parts. An *item* is a rule that
// still needs some, and has a root for its phrase and for each of those.
internal type StateId = u32

const clashed: u32 = 0xffff_ffff

internal type Memo {
  // It's full once it has this many results, or instructions.
  capacity: Size,
  first_result: u32,
  // The code of each result, labeled by its stage.
  states: Interner<Instruction> = Interner(),
  outcomes: Cache = Cache(),
  // The clashing lanes of each result.
  clashes: List<u64> = [],
  // The most instructions that a result has.
  longest_result: Size = 0,
  // There's room to run two programs of this size.
  largest_program: Size = 0,
  interpreter: Interpreter = Interpreter(),
  copier: Copier = Copier(),
  roots: List<Cell> = [],
  code: List<Instruction> = [],
}
  claim @states.rows_fit(@longest_result)
  claim 2 * @largest_program <= @interpreter.cells.room()
  claim 2 * @largest_program <= @interpreter.register_count()

internal fn Memo.new(syntax: Syntax, capacity: Size) -> Memo {
  claim result.is_right(syntax)

  Memo { capacity, first_result: u32(syntax.productions.size) }
}

// Makes room ahead of all attempts, so that none of them has to. One runs two programs.
internal inline fn Memo.make_room(edit self, syntax: Syntax) {
  claim @has_room(syntax)
  claim @outcomes.holds_the_same_as(old @outcomes)
  claim if (old self).is_right(syntax) { @is_right(syntax) }

  @outcomes.make_room(@capacity)

  // A result has the roots of a rule, or the two of a goal.
  program_size = syntax.largest_program + 2 + @longest_result
  if program_size <= @largest_program { return }
  @largest_program = program_size
  @interpreter.cells.clear()
  @interpreter.make_room(2 * program_size)
}

// Tries a phrase as an item's next part. In place of the phrase it can have a rule, to make that
// part by, and then the result is an item of that rule.
inline fn Memo.attempt(edit self, syntax: Syntax, item: StateId, part: StateId) -> Outcome {
  proved require @has_room(syntax)
  claim never allocates

  // It changes no outcome that's already kept, and no result.
  claim every key: u64 {
    every kept: u32 {
      if (old @outcomes).holds(key, kept) { @outcomes.holds(key, kept) }
    }
  }

  claim identical(@states, old @states) and @clashes == old @clashes

  // A remembered answer is as right as one that's worked out.
  claim if (old self).is_right(syntax) {
    @is_right(syntax) and is_answer(syntax, @states, item, part, does_agree: result is not :clash)
  }

  outcome = @outcomes.get(item, part) else return @run(syntax, item, part)
  prove @outcomes.holds(key_of(item, part), outcome)
  if outcome == clashed { :clash } else { :known(outcome) }
}

fn Memo.run(edit self, syntax: Syntax, item: StateId, part: StateId) -> Outcome {
  proved require @has_room(syntax)
  claim never allocates
  claim is_answer(syntax, @states, item, part, does_agree: result is not :clash)
  claim every key: u64 {
    every kept: u32 {
      if key == key_of(item, part) and result is :clash {
        not @outcomes.holds(key, kept) or kept == clashed or (old @outcomes).holds(key, kept)
      } else {
        @outcomes.holds(key, kept) == (old @outcomes).holds(key, kept)
      }
    }
  }

  item_program = program(syntax, @states, item)
  part_program = program(syntax, @states, part)
  agrees = if part_program.roots == 1 {
    unify(edit @interpreter, part_program, 0, item_program, 1)
  } else {
    unify(edit @interpreter, item_program, 1, part_program, 0)
  }

  if agrees { return :fresh }
  @outcomes.put(item, part, clashed)
  :clash
}

// Unifies a root of each of two programs, on empty cells. The registers are then the second's.
inline fn unify(
  edit interpreter: Interpreter,
  first: Program,
  first_root: Size,
  second: Program,
  second_root: Size,
) -> Bool {
  require first_root < first.roots
  proved require first.size() + second.size()
    <= min(interpreter.cells.room(), interpreter.register_count())
  claim interpreter.cells.room() == (old interpreter).cells.room()
  claim interpreter.register_count() == (old interpreter).register_count()
  claim result == can_agree(first, first_root, second, second_root)

  interpreter.cells.clear()
  spec empty = interpreter.cells
  _ = interpreter.load(first)
  cell = interpreter.register(first_root)

  // The cell can stand for just those things that the first program describes.
  prove every placing: Placing {
    if placing.satisfies(interpreter.cells.layout) {
      interpreter.things(placing).get(first_root) == placing.thing(cell)
        and first.describes(placing.world, first_root, placing.thing(cell))
    }
  }

  prove every world: World {
    every things: List<Thing> {
      if first.size() <= things.size and first.holds(world, things) {
        solution = Solution { placing: Placing { world, things: SpecMap() }, cell_count: 0, things }
        solution.solves(first, empty) and interpreter.can_reach(solution, first.size())
      }
    }
  }

  interpreter.attempt(second, second_root, cell)
}

// Copies out the result of the attempt that just came out fresh.
fn Memo.keep(edit self, syntax: Syntax, item: StateId, part: StateId) -> StateId {
  claim @has_room(syntax)
  claim if (old self).is_right(syntax)
      and is_answer(syntax, old @states, item, part, does_agree: true) {
    @is_right(syntax)
  }

  claim @states.extends(old @states)

  is_phrase = syntax.stages[@stage(syntax, part)].missing == 0
  stage = if is_phrase { syntax.stages[@stage(syntax, item)].after } else { @stage(syntax, part) }

  @roots.clear()
  @roots.push(@interpreter.register(0))
  for at in 0..syntax.stages[stage].missing {
    @roots.push(@interpreter.register(1 + Int(is_phrase) + at))
  }

  @code.clear()
  @copier.copy_out(@interpreter.cells, @roots, edit @code)
  state = @intern(stage)
  @make_room(syntax)
  @outcomes.put(item, part, state)
  state
}

// Returns the result of an attempt, or none if it clashes.
internal inline fn Memo.combine(
  edit self,
  syntax: Syntax,
  item: StateId,
  part: StateId,
) -> StateId? {
  proved require @has_room(syntax)
  claim @has_room(syntax)
  claim if result is none { Memo.keep never called }
  claim if (old self).is_right(syntax) {
    @is_right(syntax) and is_answer(syntax, @states, item, part, does_agree: result is not none)
  }

  match @attempt(syntax, item, part) {
    :clash => none
    :known(state) => state
    :fresh => @keep(syntax, item, part)
  }
}

fn Memo.intern(edit self, stage: StageId) -> StateId {
  claim result != clashed and @states.extends(old @states)

  @longest_result = max(@longest_result, @code.size)
  number = @states.intern(u32(stage), @code)
  @clashes.grow_to(@states.count(), 0)
  if number >= clashed - @first_result {
    panic("a memo is emptied long before it runs out of numbers")
  }

  @first_result + number
}

fn Memo.stage(self, syntax: Syntax, state: StateId) -> StageId {
  if state < @first_result { return syntax.productions[ProductionId(state)].stage }
  StageId(@states.label(state - @first_result))
}

internal inline fn Memo.feature_count(self, result: StateId) -> Size {
  @states.row(result - @first_result).size
}

pub Memo is Unifier {
  spec fn has_room(self, syntax: Syntax) -> Bool {
    syntax.largest_program + 2 + @longest_result <= @largest_program
  }

  spec fn is_right(self, syntax: Syntax) -> Bool { are_right(@outcomes, syntax, @states) }

  spec fn agrees(self, syntax: Syntax, item: Item, production: ProductionId) -> Bool {
    is_answer(syntax, @states, item, u32(production), does_agree: true)
  }

  fn begin(edit self, syntax: Syntax, category: CategoryId) -> Item {
    claim if (old self).is_right(syntax) { @is_right(syntax) }

    @make_room(syntax)
    @code.clear()
    @intern(syntax.goal_stage(category))
  }

  fn open(edit self, _syntax: Syntax, _depth: Int) {}

  inline fn try_part(
    edit self,
    syntax: Syntax,
    _depth: Int,
    item: Item,
    production: ProductionId,
  ) -> Outcome {
    @attempt(syntax, item, u32(production))
  }

  fn keep_part(edit self, syntax: Syntax, item: Item, production: ProductionId) -> Item {
    @keep(syntax, item, u32(production))
  }

  inline fn finish_part(edit self, syntax: Syntax, item: Item, finished: Item) -> Item {
    @combine(syntax, item, finished) else panic("a phrase agrees with what it was made for")
  }

  fn value_at(self, syntax: Syntax, item: Item, path: [Symbol]) -> Symbol? {
    Program { roots, code } = program(syntax, @states, item)
    var register = 1
    for name in path {
      at = try code.find_where(step => step.group == register and step.name == name)
      register = if code[at].operand is :same_as(other) { other } else { roots + at }
    }

    :symbol(value) = code[register - roots].operand else return none
    value
  }

  inline fn clashing_lanes(self, item: Item) -> u64 { @clashes[item - @first_result] }

  fn note_clash(edit self, item: Item, lane: Lane) { @clashes[item - @first_result] |= 1 << lane }

  inline fn is_full(self) -> Bool {
    @outcomes.size() >= @capacity or @states.item_count() >= @capacity
  }
}

fn program(syntax: Syntax, states: Interner<Instruction>, state: StateId) -> Program {
  claim program_of(syntax, states, state) == result

  if state < syntax.productions.size { return syntax.productions[ProductionId(state)].program() }
  number = state - syntax.productions.size
  Program {
    roots: 1 + syntax.stages[StageId(states.label(number))].missing,
    code: states.row(number),
  }
}

spec fn program_of(syntax: Syntax, states: Interner<Instruction>, state: StateId) -> Program? {
  if syntax.productions.get(state) is some(production) {
    return Program { roots: 1 + production.parts.size, code: production.code }
  }

  (label, code) = try states.entry(state - syntax.productions.size)
  Program { roots: 1 + (try syntax.stages.get(label)).missing, code }
}

// Whether there's a world in which one thing is a root of each of two programs.
spec fn can_agree(first: Program, first_root: Int, second: Program, second_root: Int) -> Bool {
  any world: World {
    any thing: Thing {
      first.describes(world, first_root, thing) and second.describes(world, second_root, thing)
    }
  }
}

// Whether this is the truth about whether an item's next part can be this phrase, or this rule's.
spec fn is_answer(
  syntax: Syntax,
  states: Interner<Instruction>,
  item: StateId,
  part: StateId,
  does_agree: Bool,
) -> Bool {
  program_of(syntax, states, item) is some(item_program)
    and program_of(syntax, states, part) is some(part_program)
    and does_agree == can_agree(item_program, 1, part_program, 0)
}

// Whether each attempt that's remembered as a clash can't agree, and each of the others can.
spec fn are_right(outcomes: Cache, syntax: Syntax, states: Interner<Instruction>) -> Bool {
  opaque

  every item: StateId {
    every part: StateId {
      every outcome: u32 {
        if outcomes.holds(key_of(item, part), outcome) {
          is_answer(syntax, states, item, part, does_agree: outcome != clashed)
        }
      }
    }
  }
}
