// Compiled code says a thing once, at one of the paths that are tied to it. This finds where the
// author said it.
import ./bytecode { Interpreter, Program }
import ./cells { Symbol }

internal type Wording { written: Program, interpreter: Interpreter }

internal fn Wording.new(written: Program) -> Wording {
  var interpreter = Interpreter()
  interpreter.make_room(written.size())
  _ = interpreter.load(written)
  Wording { written, interpreter }
}

// Lists the registers that were given the value or the features that a path has, in their order.
internal fn Wording.registers_stating(self, root: Int, path: [Symbol]) -> List<Int> {
  cells = @interpreter.cells
  cell = cells.find(@interpreter.register(root), path)
  var registers = List<Int>()
  for at, instruction in @written.code {
    registers.push(instruction.group)
    if instruction.operand is :symbol(_) { registers.push(@written.roots + at) }
  }

  registers.retain(register => cells.resolve(@interpreter.register(register)) == cell)
  registers
}
