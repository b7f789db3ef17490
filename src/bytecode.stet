// The bytecode, and its interpreter. Words, rules and parsed phrases are all programs. A program
// never becomes part of the graph. It's only read, while its instructions leave marks on cells.
import ./cells { Cell, Cells, Symbol }
import ./interner { Hashed }

// A program starts with its roots in the first registers. Root 0 is the word or phrase itself, and
// a rule has one more for each of its parts. Each instruction then fills the next register.
internal type Register = u32

// Finds or adds the feature `name` of the cell in `group`, and unifies it with `operand`.
internal data Instruction { group: Register, name: Symbol, operand: Operand }
internal type Operand = anything | symbol(Symbol) | same_as(Register)

pub Instruction is Hashed {
  fn bits(self) -> u64 {
    operand: u64 = match @operand {
      :anything => 0
      :symbol(symbol) => 2 * u64(u32(symbol)) + 1
      :same_as(register) => 2 * u64(register)
    }

    (u64(@group) <<% 48) ^ (u64(u32(@name)) << 24) ^ operand
  }
}

internal fn Instruction.write(self, edit bytes: List<u8>) {
  (case, value): (u8, u32) = match @operand {
    :anything => (0, 0)
    :symbol(symbol) => (1, u32(symbol))
    :same_as(register) => (2, register)
  }

  bytes.push(case)
  for number in [@group, u32(@name), value] { bytes.put_le32(number) }
}

internal data Program { roots: Int, code: [Instruction] }

// The number of registers that a program fills, which is also the most cells that it can add.
internal fn Program.size(self) -> Int { @roots + @code.size }

// Returns the root that a register's feature lies under.
internal fn Program.root_of(self, register: Int) -> Int {
  var at = register
  while at >= @roots { at = @code[at - @roots].group }
  at
}

// Returns the names that lead from a root to the feature in a register.
internal fn Program.path(self, register: Int) -> List<Symbol> {
  var names = List<Symbol>(), at = register
  while at >= @roots {
    names.push(@code[at - @roots].name)
    at = @code[at - @roots].group
  }

  names.reverse()
  names
}

internal type Interpreter { internal cells: Cells = Cells(), registers: List<Cell> = [] }

internal fn Interpreter.new() -> Interpreter { Interpreter {} }

// Makes room to run programs whose sizes add up to `size`.
internal inline fn Interpreter.make_room(edit self, size: Size) {
  @cells.make_room(size)
  if @registers.size < size { @registers.grow_to(size, 0) }
}

// Returns the cell that the last program to run put in a register.
internal inline fn Interpreter.register(self, register: Int) -> Cell { @registers[register] }

// Tries to unify one of a program's roots with a cell. If they clash, the attempt's marks expire.
internal fn Interpreter.attempt(edit self, program: Program, root: Int, cell: Cell) -> Bool {
  claim never allocates
  claim if not result { @cells.is_back_to(old @cells) }

  before = @cells.checkpoint()
  for register in 0..program.roots {
    @registers[register] = if register == root { cell } else { @cells.add_root() }
  }

  if @run(program) is none { return true }
  @cells.rewind(before)
  false
}

// Runs a program on new cells, and returns the cell of root 0.
internal fn Interpreter.load(edit self, program: Program) -> Cell {
  claim never allocates
  claim @cells.builds_on(old @cells)

  if @find_contradiction(program) is not none { panic("a stored program agrees with itself") }
  @registers[0]
}

// Runs a program on new cells, and returns the register of the first instruction that fails.
internal fn Interpreter.find_contradiction(edit self, program: Program) -> Int? {
  claim @cells.builds_on(old @cells)

  for register in 0..program.roots { @registers[register] = @cells.add_root() }

  @run(program)
}

// Returns the register of the instruction that failed, if one did.
inline fn Interpreter.run(edit self, program: Program) -> Int? {
  claim @cells.builds_on(old @cells)

  for at, instruction in program.code {
    register = program.roots + at
    cell = @cells.feature(@registers[instruction.group], instruction.name) else return register
    @registers[register] = cell

    agrees = match instruction.operand {
      :anything => true
      :symbol(symbol) => @cells.assign(cell, symbol)
      :same_as(other) => @cells.merge(cell, @registers[other])
    }

    if not agrees { return register }
  }

  none
}
