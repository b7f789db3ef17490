// Features as authors write them, and the assembler that turns them into bytecode.
import ../bytecode { Instruction, Interpreter, Operand, Program, Register }
import ../cells { Symbol }
import ../features { Feature, FeatureError }

// Gives each feature name and value a number.
internal type Symbols { numbers: Map<Text, Symbol> = Map(), texts: List<Text> = [] }

internal fn Symbols.new() -> Symbols { Symbols {} }

fn Symbols.intern(edit self, text: Str) -> Symbol {
  if @numbers.get(text) is some(symbol) { return symbol }
  symbol = Symbol(@texts.size)
  @numbers[text] = symbol
  @texts.push(text)
  symbol
}

internal fn Symbols.text(self, symbol: Symbol) -> Str { @texts[Int(symbol)] }

// Returns the path from a program's root to the feature in a register, as in "agreement.number".
internal fn Symbols.path(self, program: Program, register: Int) -> Text {
  var names = List<Str>(), at = register
  while at >= program.roots {
    instruction = program.code[at - program.roots]
    names.push(@text(instruction.name))
    at = instruction.group
  }

  names.reverse()
  names.join(".")
}

data Tag { register: Register, is_shared: Bool }

type Assembly {
  roots: Int,
  code: List<Instruction> = [],
  tags: Map<Text, Tag> = Map(),
  // The register that holds each feature of each group, so that a path is only walked once.
  known: Map<(Register, Symbol), Register> = Map(),
}

// Returns the code of a program that has these features on each of its roots.
internal fn assemble(
  roots: [[Feature]],
  edit symbols: Symbols,
  edit interpreter: Interpreter,
) -> List<Instruction> fails FeatureError {
  var assembly = Assembly { roots: roots.size }
  for root, features in roots {
    assembly.add_features(Register(root), features, edit symbols)
  }

  // A tag that's misspelled would otherwise switch an agreement off without a word.
  for name, tag in assembly.tags {
    if not tag.is_shared { fail :lone_tag(name) }
  }

  program = Program { roots: roots.size, code: assembly.code }
  interpreter.cells.clear()
  interpreter.make_room(program.size())
  if interpreter.find_contradiction(program) is some(register) {
    fail :contradiction(symbols.path(program, register))
  }

  assembly.code
}

fn Assembly.add_features(edit self, group: Register, features: [Feature], edit symbols: Symbols)
    fails FeatureError {
  for feature in features {
    names = feature.path.split('.').list()
    if names.has("") { fail :empty_name(feature.path) }

    var owner = group
    for name in names[..names.size - 1] { owner = @reach(owner, symbols.intern(name)) }

    name = symbols.intern(names[names.size - 1])
    match feature.value {
      :symbol(text) => _ = @emit(owner, name, :symbol(symbols.intern(text)))
      :tag(tag) => @add_tag(owner, name, tag)
      :group(inner) => @add_features(@reach(owner, name), inner, edit symbols)
    }
  }
}

fn Assembly.add_tag(edit self, group: Register, name: Symbol, tag: Str) {
  if @tags.get(tag) is some(first) {
    _ = @emit(group, name, :same_as(first.register))
    @tags[tag] = Tag { ..first, is_shared: true }
  } else {
    @tags[tag] = Tag { register: @reach(group, name), is_shared: false }
  }
}

// Returns a register that holds a group's feature, and says nothing about its value.
fn Assembly.reach(edit self, group: Register, name: Symbol) -> Register {
  @known.get((group, name)) else @emit(group, name, :anything)
}

fn Assembly.emit(edit self, group: Register, name: Symbol, operand: Operand) -> Register {
  register = Register(@roots + @code.size)
  @code.push(Instruction { group, name, operand })
  @known[(group, name)] = register
  register
}
