// The bytecode, and its interpreter. Words, rules and parsed phrases are all programs. A program
// never becomes part of the graph. It's only read, while its instructions leave marks on cells.
import ./cells { Cell, Cells, Symbol }
import ./interner { Hashed }
import ./layout { Layout }
import ./meaning { Placing, Thing, World, has_a_world, new_cell_is_free, root_says_nothing }

// A program starts with its roots in the first registers. Root 0 is the word or phrase itself, and
// a rule has one more for each of its parts. Each instruction then fills the next register.
internal type Register = u32

// Finds or adds the feature `name` of the cell in `group`, and unifies it with `operand`.
internal data Instruction { group: Register, name: Symbol, operand: Operand }
internal type Operand = anything | symbol(Symbol) | same_as(Register)

pub Instruction is Hashed {
  fn bits(self) -> u64 {
    operand: u64 = match @operand {
      :anything => 0
      :symbol(symbol) => 2 * u64(u32(symbol)) + 1
      :same_as(register) => 2 * u64(register)
    }

    (u64(@group) <<% 48) ^ (u64(u32(@name)) << 24) ^ operand
  }
}

internal fn Instruction.write(self, edit bytes: List<u8>) {
  (case, value): (u8, u32) = match @operand {
    :anything => (0, 0)
    :symbol(symbol) => (1, u32(symbol))
    :same_as(register) => (2, register)
  }

  bytes.push(case)
  for number in [@group, u32(@name), value] { bytes.put_le32(number) }
}

internal fn has_tags(code: [Instruction]) -> Bool {
  code.any(instruction => instruction.operand is :same_as(_))
}

internal data Program { roots: Size, code: [Instruction] }

// The number of registers that a program fills, which is also the most cells that it can add.
internal fn Program.size(self) -> Int { @roots + @code.size }

// Returns the root that a register's feature lies under.
internal fn Program.root_of(self, register: Int) -> Int {
  var at = register
  while at >= @roots { at = @code[at - @roots].group }
  at
}

// Returns the names that lead from a root to the feature in a register.
internal fn Program.path(self, register: Int) -> List<Symbol> {
  var names = List<Symbol>(), at = register
  while at >= @roots {
    names.push(@code[at - @roots].name)
    at = @code[at - @roots].group
  }

  names.reverse()
  names
}

internal type Interpreter { internal cells: Cells = Cells(), registers: List<Cell> = [] }

internal fn Interpreter.new() -> Interpreter { Interpreter {} }

// Makes room to run programs whose sizes add up to `size`.
internal inline fn Interpreter.make_room(edit self, size: Size) {
  claim @has_room_for(size)
    and @cells.only_grew(old @cells)
    and @registers.size >= old @registers.size

  @cells.make_room(size)
  if @registers.size < size { @registers.grow_to(size, 0) }
}

// Returns the cell that the last program to run put in a register.
internal inline fn Interpreter.register(self, register: Int) -> Cell { @registers[register] }

// Tries to unify one of a program's roots with a cell. If they clash, the attempt's marks expire.
internal fn Interpreter.attempt(edit self, program: Program, root: Int, cell: Cell) -> Bool {
  require 0 <= root < program.roots and cell < @cells.size
  proved require @has_room_for(program.size())
  claim never allocates
  claim never panics except [malformed]
  claim @used_at_most(program.size(), old self)
  claim if not result { @cells.is_back_to(old @cells) }

  // It succeeds just when the program and the cells can all be true at once.
  claim result == program.can_be(root, cell, old @cells.layout)

  // The cells then say all that they did and all that the program does, and nothing more.
  claim if result {
    @registers[root] == cell and @has_learned(program, old @cells)
  }

  claim every solution: Solution {
    if solution.solves(program, old @cells) and solution.puts(root, cell) {
      result and @can_reach(solution, program.size())
    }
  }

  before = @cells.checkpoint()
  @add_roots(program.roots, root, cell)
  agrees = @run(program) is none
  prove every placing: Placing {
    every things: List<Thing> {
      solution = Solution { placing, cell_count: before.counts.size, things }
      if solution.solves(program, old @cells) and solution.puts(root, cell) { agrees }
    }
  }

  if not agrees {
    @cells.rewind(before)
    return false
  }

  proof has_a_world(@cells.layout)

  true
}

// Returns how many agreements would be broken if a program's root 0 were this cell.
internal inline fn Interpreter.count_clashes(edit self, program: Program, cell: Cell) -> Int {
  require program.roots > 0 and cell < @cells.size
  proved require @has_room_for(program.size())
  claim @cells.is_back_to(old @cells) and @registers.size == old @registers.size
  claim result >= 0 and (result == 0) == program.can_be(0, cell, old @cells.layout)

  before = @cells.checkpoint()
  root = @load(program)
  prove every placing: Placing {
    every things: List<Thing> {
      solution = Solution { placing, cell_count: before.counts.size, things }
      if solution.solves(program, old @cells) { @can_reach(solution, program.size()) }
    }
  }

  broken = @cells.merge_despite_clashes(root, cell)
  proof has_a_world(@cells.layout)
  prove every placing: Placing {
    if broken == 0 and placing.satisfies(@cells.layout) {
      @things(placing).get(0) == placing.thing(cell)
        and program.describes(placing.world, 0, placing.thing(cell))
    }
  }

  @cells.rewind(before)
  broken
}

// Runs a program on new cells, and returns the cell of root 0.
internal fn Interpreter.load(edit self, program: Program) -> Cell {
  proved require @has_room_for(program.size())
  claim never allocates
  claim @used_at_most(program.size(), old self)
  claim result == @register(0) and @has_learned(program, old @cells)
  claim every solution: Solution {
    if solution.solves(program, old @cells) { @can_reach(solution, program.size()) }
  }

  if @find_contradiction(program) is not none { panic("a stored program agrees with itself") }
  @registers[0]
}

// Runs a program on new cells, and returns the register of the first instruction that fails.
internal fn Interpreter.find_contradiction(edit self, program: Program) -> Int? {
  proved require @has_room_for(program.size())
  claim never panics except [malformed]
  claim @used_at_most(program.size(), old self)
  claim if result is none { @has_learned(program, old @cells) }
  claim every solution: Solution {
    if solution.solves(program, old @cells) {
      result is none and @can_reach(solution, program.size())
    }
  }

  @add_roots(program.roots, -1, 0)
  @run(program)
}

// Fills the first registers with new cells. If `root` is one of them, it gets `cell` instead.
inline fn Interpreter.add_roots(edit self, count: Size, root: Int, cell: Cell) {
  proved require @has_room_for(count) and (root < 0 or cell < @cells.size)
  claim never panics
  claim @used_at_most(count, old self) and @has_filled(count)
  claim if 0 <= root < count { @registers[root] == cell }
  claim every placing: Placing {
    placing.satisfies(@cells.layout) == placing.satisfies(old @cells.layout)
  }

  claim every solution: Solution {
    if solution.starts_from(old @cells, count) and (root < 0 or solution.puts(root, cell)) {
      @can_reach(solution, count)
    }
  }

  for register in 0..count {
    invariant @used_at_most(register, old self) and @has_filled(register)

    invariant every solution: Solution {
      if solution.starts_from(old @cells, count) and (root < 0 or solution.puts(root, cell)) {
        @can_reach(solution, register)
      }
    }

    spec before = self
    proof root_says_nothing(@cells.layout, 0)
    proof new_cell_is_free(@cells.layout, @cells.size)
    @registers[register] = if register == root { cell } else { @cells.add_root() }
    prove every solution: Solution {
      every wider: Placing {
        if solution.starts_from(old @cells, count)
            and (root < 0 or solution.puts(root, cell))
            and before.reaches(solution, register, wider) {
          @reaches(
            solution,
            register + 1,
            wider.moved(before.cells.size, solution.things[register]),
          )
        }
      }
    }
  }
}

// Returns the register of the instruction that failed, if one did.
inline fn Interpreter.run(edit self, program: Program) -> Int? {
  proved require @has_filled(program.roots)
  proved require program.code.size <= @cells.spare() and program.size() <= @registers.size
  claim never panics except [malformed]
  claim @used_at_most(program.code.size, old self)
  claim @registers[..program.roots] == (old @registers)[..program.roots]
  claim if result is none { @has_learned(program, old @cells) }
  claim every solution: Solution {
    if program.holds(solution.placing.world, solution.things)
        and (old self).can_reach(solution, program.roots) {
      result is none and @can_reach(solution, program.size())
    }
  }

  for at, instruction in program.code {
    invariant @used_at_most(at, old self) and @has_filled(program.roots + at)
    invariant every done in 0..at { program.code[done].reads_up_to(program.roots + done) }
    invariant every placing: Placing {
      if placing.satisfies(@cells.layout) {
        placing.satisfies(old @cells.layout) and every done in 0..at {
          program.code[done].holds(placing.world, @things(placing), program.roots + done)
        }
      }
    }

    invariant every solution: Solution {
      if program.holds(solution.placing.world, solution.things)
          and (old self).can_reach(solution, program.roots) {
        @can_reach(solution, program.roots + at)
      }
    }

    if not @step(instruction, program.roots + at) { return program.roots + at }
  }

  none
}

// Runs one instruction, and returns false if it clashes.
inline fn Interpreter.step(edit self, instruction: Instruction, register: Int) -> Bool {
  proved require @has_filled(register) and 0 <= register < @registers.size and @cells.spare() >= 1
  claim never panics except [malformed]
  claim @used_at_most(1, old self)
  claim every other in 0..register { @registers[other] == (old @registers)[other] }
  claim if result {
    @has_filled(register + 1) and instruction.reads_up_to(register)
  }

  claim every placing: Placing {
    if result and placing.satisfies(@cells.layout) {
      placing.satisfies(old @cells.layout)
        and instruction.holds(placing.world, @things(placing), register)
    }
  }

  claim every solution: Solution {
    if instruction.holds(solution.placing.world, solution.things, register)
        and (old self).can_reach(solution, register) {
      result and @can_reach(solution, register + 1)
    }
  }

  proof new_cell_is_free(@cells.layout, @cells.size)
  if instruction.group >= register { malformed() }
  cell = @cells.feature(@registers[instruction.group], instruction.name) else return false
  @registers[register] = cell

  agrees = match instruction.operand {
    :anything => true
    :symbol(symbol) => @cells.assign(cell, symbol)
    :same_as(other) => {
      if other > register { malformed() }
      @cells.merge(cell, @registers[other])
    }
  }

  // If a cell was added, it stands for the register's thing.
  prove every solution: Solution {
    every wider: Placing {
      if instruction.holds(solution.placing.world, solution.things, register)
          and (old self).reaches(solution, register, wider) {
        moved = wider.moved(old @cells.size, solution.things[register])
        moved.satisfies(old @cells.layout) and agrees and @reaches(solution, register + 1, moved)
      }
    }
  }

  agrees
}

fn malformed() -> never {
  panic("an instruction only reads registers that have been filled")
}

spec fn Instruction.reads_up_to(self, register: Int) -> Bool {
  @group < register and if @operand is :same_as(other) { other <= register }
}

internal spec fn Interpreter.register_count(self) -> Int { @registers.size }

internal spec fn Interpreter.has_room_for(self, size: Int) -> Bool {
  size <= @cells.spare() and size <= @registers.size
}

// Whether all that's been used up since `earlier` is the room for a program of this size.
internal spec fn Interpreter.used_at_most(self, size: Int, earlier: Interpreter) -> Bool {
  @cells.builds_on(earlier.cells)
    and @cells.size <= earlier.cells.size + size
    and @registers.size == earlier.registers.size
}

// Whether each of the first `count` registers holds a cell.
spec fn Interpreter.has_filled(self, count: Int) -> Bool {
  count <= @registers.size and every register in 0..count { @registers[register] < @cells.size }
}

// Whether all that a program says is true in a world, if its registers stand for these things.
internal spec fn Program.holds(self, world: World, things: [Thing]) -> Bool {
  every at in 0..@code.size { @code[at].holds(world, things, @roots + at) }
}

spec fn Instruction.holds(self, world: World, things: [Thing], register: Int) -> Bool {
  group = things.get(@group) else return false
  thing = things.get(register) else return false
  world.feature(group, @name) == thing and match @operand {
    :anything => true
    :symbol(symbol) => world.value(thing) == symbol
    :same_as(other) => things.get(other) == thing
  }
}

// Whether a program can be true with this thing as one of its roots.
internal spec fn Program.describes(self, world: World, root: Int, thing: Thing) -> Bool {
  any things: List<Thing> {
    @size() <= things.size and @holds(world, things) and things.get(root) == thing
  }
}

// Whether a program and some cells can all be true at once, with a root and a cell as one thing.
internal spec fn Program.can_be(self, root: Int, cell: Cell, layout: Layout) -> Bool {
  any placing: Placing {
    placing.satisfies(layout) and @describes(placing.world, root, placing.thing(cell))
  }
}

// The things that the registers' cells stand for.
internal spec fn Interpreter.things(self, placing: Placing) -> [Thing] {
  @registers.map(cell => placing.thing(cell))
}

// Whether the cells say all that the `earlier` ones did, and all that a program does.
internal spec fn Interpreter.has_learned(self, program: Program, earlier: Cells) -> Bool {
  every placing: Placing {
    if placing.satisfies(@cells.layout) {
      placing.satisfies(earlier.layout) and program.holds(placing.world, @things(placing))
    }
  }
}

// One way for some cells and a program to be true together: a thing for each of the first
// `cell_count` cells, and one for each register.
internal spec data Solution { placing: Placing, cell_count: u32, things: List<Thing> }

internal spec fn Solution.starts_from(self, cells: Cells, register_count: Int) -> Bool {
  @placing.satisfies(cells.layout) and @cell_count == cells.size and register_count <= @things.size
}

internal spec fn Solution.solves(self, program: Program, cells: Cells) -> Bool {
  @starts_from(cells, program.size()) and program.holds(@placing.world, @things)
}

// Whether a root and a cell stand for one thing.
internal spec fn Solution.puts(self, root: Int, cell: Cell) -> Bool {
  @things.get(root) == @placing.thing(cell)
}

// Whether a solution is still open to the cells, now that the first `count` registers are filled.
internal spec fn Interpreter.can_reach(self, solution: Solution, count: Int) -> Bool {
  any wider: Placing { @reaches(solution, count, wider) }
}

// Whether `wider` is a solution's placing, with things for the newer cells that satisfy those too.
spec fn Interpreter.reaches(self, solution: Solution, count: Int, wider: Placing) -> Bool {
  wider.satisfies(@cells.layout)
    and identical(wider.world, solution.placing.world)
    and solution.cell_count <= @cells.size
    and (every cell: Cell {
      if cell < solution.cell_count { wider.thing(cell) == solution.placing.thing(cell) }
    })
    and every register in 0..count {
      @registers.get(register) is some(cell) and solution.things.get(register) == wider.thing(cell)
    }
}
