// Restates a word's features in a standard way, and finds where its author stated one.
import ../../agreement { Feature, group, has, shares }
import ../bytecode { Instruction, Interpreter, Program }
import ../cells { Cell, Symbol }
import ./features { Symbols }

// Says each thing once, at its shortest path, in the order of the names' numbers.
internal fn restated(code: [Instruction], symbols: Symbols) -> List<Feature> {
  var interpreter = Interpreter(), said = List<Feature>(), inner = List<Cell>()
  interpreter.make_room(1 + code.size)
  var paths = Map<Cell, Text>(), visited = 0
  paths[interpreter.load(Program { roots: 1, code })] = ""
  cells = interpreter.cells
  while visited < paths.size {
    outer = paths.key_at(visited)
    visited += 1
    cells.list_features(outer, edit inner)
    for feature in inner {
      path = Text("{paths[outer]}.{symbols.text(cells.name(feature))}".trim_prefix("."))
      cell = cells.resolve(feature)
      if paths.get(cell) is some(first) {
        if not said.has(shares(first, first)) { said.push(shares(first, first)) }
        said.push(shares(path, first))
        continue
      }

      paths[cell] = path
      match cells.content(cell) {
        some(:symbol(value)) => said.push(has(path, symbols.text(value)))
        else => said.push(group(path, []))
      }
    }
  }

  said
}

// Lists the paths at which a word was given the value, or the features, that it has at this one.
internal fn paths_stating(code: [Instruction], path: [Symbol]) -> List<List<Symbol>> {
  word = Program { roots: 1, code }
  var interpreter = Interpreter(), stated = List<List<Symbol>>()
  interpreter.make_room(word.size())
  root = interpreter.load(word)
  for at, instruction in code {
    stated.push(word.path(instruction.group))
    if instruction.operand is :symbol(_) { stated.push(word.path(1 + at)) }
  }

  stated.filter(own => interpreter.cells.find(root, own) == interpreter.cells.find(root, path))
}
