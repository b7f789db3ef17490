// The bytecode, and its interpreter. Words, rules and parsed phrases are all programs. A program
// never becomes part of the graph. It's only read, while its instructions leave marks on cells.
import ./cells { Cell, Cells, Symbol }
import ./interner { Hashed }

// A program starts with its roots in the first registers. Root 0 is the word or phrase itself, and
// a rule has one more for each of its parts. Each instruction then fills the next register.
internal type Register = u32

// Finds or adds the feature `name` of the cell in `group`, and unifies it with `operand`.
internal data Instruction { group: Register, name: Symbol, operand: Operand }
internal type Operand = anything | symbol(Symbol) | same_as(Register)

pub Instruction is Hashed {
  fn bits(self) -> u64 {
    operand: u64 = match @operand {
      :anything => 0
      :symbol(symbol) => 2 * u64(u32(symbol)) + 1
      :same_as(register) => 2 * u64(register)
    }

    (u64(@group) <<% 48) ^ (u64(u32(@name)) << 24) ^ operand
  }
}

internal fn Instruction.write(self, edit bytes: List<u8>) {
  (case, value): (u8, u32) = match @operand {
    :anything => (0, 0)
    :symbol(symbol) => (1, u32(symbol))
    :same_as(register) => (2, register)
  }

  bytes.push(case)
  for number in [@group, u32(@name), value] { bytes.put_le32(number) }
}

internal data Program { roots: Size, code: [Instruction] }

// The number of registers that a program fills, which is also the most cells that it can add.
internal fn Program.size(self) -> Int { @roots + @code.size }

// Returns the root that a register's feature lies under.
internal fn Program.root_of(self, register: Int) -> Int {
  var at = register
  while at >= @roots { at = @code[at - @roots].group }
  at
}

// Returns the names that lead from a root to the feature in a register.
internal fn Program.path(self, register: Int) -> List<Symbol> {
  var names = List<Symbol>(), at = register
  while at >= @roots {
    names.push(@code[at - @roots].name)
    at = @code[at - @roots].group
  }

  names.reverse()
  names
}

internal type Interpreter { internal cells: Cells = Cells(), registers: List<Cell> = [] }

internal fn Interpreter.new() -> Interpreter { Interpreter {} }

// Makes room to run programs whose sizes add up to `size`.
internal inline fn Interpreter.make_room(edit self, size: Size) {
  claim @has_room_for(size)
    and @cells.only_grew(old @cells)
    and @registers.size >= old @registers.size

  @cells.make_room(size)
  if @registers.size < size { @registers.grow_to(size, 0) }
}

internal spec fn Interpreter.register_count(self) -> Int { @registers.size }

internal spec fn Interpreter.has_room_for(self, size: Int) -> Bool {
  size <= @cells.spare() and size <= @registers.size
}

// Whether all that's been used up since `earlier` is the room for a program of this size.
internal spec fn Interpreter.used_at_most(self, size: Int, earlier: Interpreter) -> Bool {
  @cells.builds_on(earlier.cells)
    and @cells.size <= earlier.cells.size + size
    and @registers.size == earlier.registers.size
}

// Whether each of the first `count` registers holds a cell.
spec fn Interpreter.has_filled(self, count: Int) -> Bool {
  count <= @registers.size and every register in 0..count { @registers[register] < @cells.size }
}

// Returns the cell that the last program to run put in a register.
internal inline fn Interpreter.register(self, register: Int) -> Cell { @registers[register] }

// Tries to unify one of a program's roots with a cell. If they clash, the attempt's marks expire.
internal fn Interpreter.attempt(edit self, program: Program, root: Int, cell: Cell) -> Bool {
  require cell < @cells.size
  proved require @has_room_for(program.size())
  claim never allocates
  claim never panics except [malformed]
  claim @used_at_most(program.size(), old self)
  claim if not result { @cells.is_back_to(old @cells) }

  before = @cells.checkpoint()
  for register in 0..program.roots {
    invariant @used_at_most(register, old self) and @has_filled(register)

    @registers[register] = if register == root { cell } else { @cells.add_root() }
  }

  if @run(program) is none { return true }
  @cells.rewind(before)
  false
}

// Runs a program on new cells, and returns the cell of root 0.
internal fn Interpreter.load(edit self, program: Program) -> Cell {
  proved require @has_room_for(program.size())
  claim never allocates
  claim @used_at_most(program.size(), old self)

  if @find_contradiction(program) is not none { panic("a stored program agrees with itself") }
  @registers[0]
}

// Runs a program on new cells, and returns the register of the first instruction that fails.
internal fn Interpreter.find_contradiction(edit self, program: Program) -> Int? {
  proved require @has_room_for(program.size())
  claim never panics except [malformed]
  claim @used_at_most(program.size(), old self)

  for register in 0..program.roots {
    invariant @used_at_most(register, old self) and @has_filled(register)

    @registers[register] = @cells.add_root()
  }

  @run(program)
}

// Returns the register of the instruction that failed, if one did.
inline fn Interpreter.run(edit self, program: Program) -> Int? {
  proved require @has_filled(program.roots)
  proved require program.code.size <= @cells.spare() and program.size() <= @registers.size
  claim never panics except [malformed]
  claim @used_at_most(program.code.size, old self)

  for at, instruction in program.code {
    invariant @used_at_most(at, old self) and @has_filled(program.roots + at)

    register = program.roots + at
    if instruction.group >= register { malformed() }
    cell = @cells.feature(@registers[instruction.group], instruction.name) else return register
    @registers[register] = cell

    agrees = match instruction.operand {
      :anything => true
      :symbol(symbol) => @cells.assign(cell, symbol)
      :same_as(other) => if other <= register {
        @cells.merge(cell, @registers[other])
      } else {
        malformed()
      }
    }

    if not agrees { return register }
  }

  none
}

fn malformed() -> never {
  panic("an instruction only reads registers that have been filled")
}
