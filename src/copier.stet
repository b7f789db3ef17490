// Copies the result of a successful attempt out of the scratch marks, as a program that rebuilds
// it. Features come out in a fixed order, so graphs that say the same thing get the same code.
import ./bytecode { Instruction, Interpreter, Operand, Program, Register }
import ./cells { Cell, Cells }
import ./marks { Marks }

internal type Copier {
  // Whether features that share a symbol stay tied. That only matters once one of them has clashed.
  does_tie_symbols: Bool = false,
  // The register of each cell that's been reached, so that sharing and cycles are kept.
  registers: Marks<Register> = Marks(),
  // The cells that have been reached, in the order that their features are copied.
  queue: List<(Cell, Register)> = [],
  features: List<Cell> = [],
}

internal fn Copier.new() -> Copier { Copier {} }

// Appends a program with these roots to `code`. A root can't be given a tag, so none of them is
// reached from another. Root 0 comes last, so a part's instructions never refer to a phrase's.
internal fn Copier.copy_out(edit self, cells: Cells, roots: [Cell], edit code: List<Instruction>) {
  @registers.keep_oldest(0)
  @registers.make_room(cells.size, 0)
  @queue.clear()

  var visited = 0, register = Register(roots.size)
  for turn in 1..=roots.size {
    root = if turn < roots.size { turn } else { 0 }
    @queue.push((cells.resolve(roots[root]), Register(root)))
    while @queue.get(visited) is some((cell, group)) {
      visited += 1
      cells.list_features(cell, edit @features)
      for at in 0..@features.size {
        feature = @features[at]
        operand = @reach(cells, cells.resolve(feature), register)
        code.push(Instruction { group, name: cells.name(feature), operand })
        register += 1
      }
    }
  }
}

fn Copier.reach(edit self, cells: Cells, cell: Cell, register: Register) -> Operand {
  if @registers.get(cell) is some(earlier) { return :same_as(earlier) }
  if cells.content(cell) is some(:symbol(symbol)) {
    if @does_tie_symbols { @registers.set(cell, register) }
    return :symbol(symbol)
  }

  @registers.set(cell, register)
  @queue.push((cell, register))
  :anything
}

// Returns code that says the same as a program. Of the features that are tied together, one has all
// that's said of them, and the others just refer to it.
internal fn merged(program: Program) -> List<Instruction> {
  var interpreter = Interpreter(), code = List<Instruction>()
  var copier = Copier { does_tie_symbols: true }
  interpreter.make_room(program.size())
  _ = interpreter.load(program)
  roots = List.filled_by(program.roots, root => interpreter.register(root))
  copier.copy_out(interpreter.cells, roots, edit code)
  code
}
