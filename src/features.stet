// Features as authors write them, and the assembler that turns them into bytecode.
import ./bytecode { Instruction, Interpreter, Operand, Program, Register }
import ./cells { Symbol }
import ./names { Names }

// One thing that's said about a word or a phrase.
pub data Feature { path: Text, value: Value }
pub type Value = symbol(Text) | tag(Text) | group(List<Feature>)

// What can be wrong with the features of one word or rule.
pub type FeatureError = empty_name(Text) | lone_tag(Text) | contradiction(Text)

FeatureError is Shown {
  fn text(self) -> Text {
    match self {
      :empty_name(path) => "the path \"{path}\" has an empty name in it"
      :lone_tag(tag) => "the tag \"{tag}\" is used only once, so it shares nothing"
      :contradiction(path) => "{path} contradicts the features before it"
    }
  }
}

// Gives each feature name and value a number.
internal type Symbols { names: Names = Names() }

internal fn Symbols.new() -> Symbols { Symbols {} }

internal fn Symbols.count(self) -> Size { @names.count() }

inline fn Symbols.intern(edit self, text: Str) -> Symbol { Symbol(@names.intern(text)) }

internal fn Symbols.find(self, text: Str) -> Symbol? { Symbol(try @names.find(text)) }

internal inline fn Symbols.text(self, symbol: Symbol) -> Str { @names.text(u32(symbol)) }

internal spec fn Symbols.spells(self, symbol: Symbol, spelling: [u8]) -> Bool {
  @names.spells(u32(symbol), spelling)
}

// Returns the path from a program's root to the feature in a register, as in "agreement.number".
internal fn Symbols.path(self, program: Program, register: Int) -> Text {
  @join(program.path(register))
}

internal fn Symbols.join(self, path: [Symbol]) -> Text { path.map(name => @text(name)).join(".") }

data Tag { register: Register, is_shared: Bool }

// Scratch space for assembling one program after another.
internal type Assembler {
  internal readonly symbols: Symbols,
  // The code of the last program.
  internal readonly code: List<Instruction> = [],
  roots: Int = 0,
  tags: Map<Text, Tag> = Map(),
  // Features can only contradict each other if two of them are about one cell.
  may_contradict: Bool = false,
  interpreter: Interpreter = Interpreter(),
}

internal fn Assembler.new(take symbols: Symbols = Symbols()) -> Assembler { Assembler { symbols } }

// Fills in `code` with a program that has these features on each of its roots.
internal fn Assembler.assemble(edit self, roots: [[Feature]]) fails FeatureError {
  @code.clear()
  @roots = roots.size
  if not @tags.is_empty() { @tags.clear() }
  @may_contradict = false
  for root, features in roots { @add_features(Register(root), features) }

  // A tag that's misspelled would otherwise switch an agreement off without a word.
  for name, tag in @tags {
    if not tag.is_shared { fail :lone_tag(name) }
  }

  if not @may_contradict { return }
  program = Program { roots: roots.size, code: @code }
  @interpreter.cells.clear()
  @interpreter.make_room(program.size())
  if @interpreter.find_contradiction(program) is some(register) {
    fail :contradiction(@symbols.path(program, register))
  }
}

fn Assembler.add_features(edit self, group: Register, features: [Feature]) fails FeatureError {
  for feature in features {
    var owner = group, rest: Str = feature.path
    while rest.cut('.') is (first, some(others)) {
      if first.is_empty() { fail :empty_name(feature.path) }
      owner = @reach(owner, @symbols.intern(first))
      rest = others
    }

    if rest.is_empty() { fail :empty_name(feature.path) }
    name = @symbols.intern(rest)
    match feature.value {
      :symbol(text) => {
        if @find(owner, name) is not none { @may_contradict = true }
        _ = @emit(owner, name, :symbol(@symbols.intern(text)))
      }
      :tag(tag) => @add_tag(owner, name, tag)
      :group(inner) => @add_features(@reach(owner, name), inner)
    }
  }
}

fn Assembler.add_tag(edit self, group: Register, name: Symbol, tag: Str) {
  @may_contradict = true
  if @tags.get(tag) is some(first) {
    _ = @emit(group, name, :same_as(first.register))
    @tags[tag] = Tag { ..first, is_shared: true }
  } else {
    @tags[tag] = Tag { register: @reach(group, name), is_shared: false }
  }
}

// Returns a register that holds a group's feature, and says nothing about its value.
inline fn Assembler.reach(edit self, group: Register, name: Symbol) -> Register {
  at = @find(group, name) else return @emit(group, name, :anything)
  if @code[at].operand is :symbol(_) { @may_contradict = true }
  Register(@roots + at)
}

// Returns the position of the last instruction for a group's feature. It comes after the group's.
inline fn Assembler.find(self, group: Register, name: Symbol) -> Int? {
  for at in reverse max(0, group - @roots + 1)..@code.size {
    if @code[at].name == name and @code[at].group == group { return at }
  }

  none
}

inline fn Assembler.emit(edit self, group: Register, name: Symbol, operand: Operand) -> Register {
  @code.push(Instruction { group, name, operand })
  Register(@roots + @code.size - 1)
}
