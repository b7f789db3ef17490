// Compiling leaves out what's idle, and says each thing once, at one of the paths that are tied to
// it. Topics and explanations need what the author wrote, and this is the way back to that.
//
// It's stored once: a word's in WrittenWords, and a rule's in its Production. A rule's can't be
// here, since a machine remembers its paths, and may only remember what's in a Syntax.
import ./bytecode { Instruction, Interpreter, Program, has_tags }
import ./cells { Symbol }
import ./copier { merged }
import ./dictionary { EntryId, Reading, SpellingId, fill, unpack }
import ./interner { Interner }
import ./rows { Rows }
import ./syntax { CategoryId, Production, ProductionId }

internal type WrittenWords {
  // These are the dictionary's own.
  internal readonly shapes: Interner<Instruction>,
  internal readonly entries: Interner<u8>,
  // The production of each entry, and the entries of each spelling.
  internal readonly productions: List<ProductionId>,
  internal readonly by_spelling: Rows,
  // The lemma of each of those readings, since a lesson may have only some of a spelling's.
  internal readonly lemmas: Rows,
  // The words that have a reading with a tag, and one of another shape in the same category.
  internal readonly unevenly_tagged: Set<(SpellingId, CategoryId)>,
}

// `by_spelling` has the positions of each spelling's readings.
internal fn WrittenWords.new(
  take shapes: Interner<Instruction>,
  take entries: Interner<u8>,
  take productions: List<ProductionId>,
  readings: [Reading],
  take by_spelling: Rows,
) -> WrittenWords {
  WrittenWords {
    unevenly_tagged: find_unevenly_tagged(shapes, entries, readings),
    lemmas: by_spelling.renumbered(at => readings[at].lemma),
    by_spelling: by_spelling.renumbered(at => readings[at].entry),
    shapes,
    entries,
    productions,
  }
}

fn find_unevenly_tagged(
  shapes: Interner<Instruction>,
  entries: Interner<u8>,
  readings: [Reading],
) -> Set<(SpellingId, CategoryId)> {
  if not any shape in 0..shapes.count() { has_tags(shapes.row(shape)) } { return Set() }

  var tagged = Map<(SpellingId, CategoryId), u32>(), uneven = Set<(SpellingId, CategoryId)>()
  for Reading { entry, spelling, .. } in readings {
    shape = entries.label(entry)
    if has_tags(shapes.row(shape)) { tagged[(spelling, CategoryId(shapes.label(shape)))] = shape }
  }

  for Reading { entry, spelling, .. } in readings {
    shape = entries.label(entry)
    word = (spelling, CategoryId(shapes.label(shape)))
    if tagged.get(word) is some(other) and other != shape { uneven.add(word) }
  }

  uneven
}

internal fn WrittenWords.code_of(self, entry: EntryId) -> List<Instruction> {
  var values = List<u32>()
  unpack(@entries.row(entry), edit values)
  fill(@shapes.row(@entries.label(entry)), values)
}

internal fn WrittenWords.has_name(self, name: Symbol) -> Bool {
  any shape in 0..@shapes.count() { @shapes.row(shape).any(step => step.name == name) }
}

internal fn WrittenWords.has_value(self, value: Symbol) -> Bool {
  var values = List<u32>()
  for entry in 0..@entries.count() {
    unpack(@entries.row(entry), edit values)
    if values.has(u32(value)) { return true }
  }

  false
}

// Lists the paths at which a word's author stated what one of its readings has at this path.
internal fn WrittenWords.paths_stating(
  self,
  word: SpellingId,
  reading: ProductionId,
  path: [Symbol],
) -> List<List<Symbol>> {
  entry = @by_spelling.row(word).first_where(own => @productions[own] == reading)
    else panic("it's one of the word's readings")
  shape = Program { roots: 1, code: @shapes.row(@entries.label(entry)) }
  Locator(shape).registers_stating(0, path).map(register => shape.path(register))
}

// Returns the first register of a rule as it was written that states what a compiled one has.
internal fn written_register(rule: Production, compiled: Int) -> Int {
  program = rule.program()
  Locator(rule.quotable()).registers_stating(program.root_of(compiled), program.path(compiled))[0]
}

// Returns a shape's merged code. In place of each value, it has that value's position in an entry.
internal fn numbered(shape: [Instruction]) -> List<Instruction> {
  written = Program { roots: 1, code: shape }
  locator = Locator(written)
  var code = merged(written)
  for at in 0..code.size {
    if code[at].operand is not :symbol(_) { continue }
    register = locator.registers_stating(0, Program { roots: 1, code }.path(1 + at))[0]
    position = shape[..register - 1].count(earlier => earlier.operand is :symbol(_))
    code[at].operand = :symbol(Symbol(position))
  }

  code
}

// Runs written code, so as to find where in it a thing was said.
type Locator { written: Program, interpreter: Interpreter }

fn Locator.new(written: Program) -> Locator {
  var interpreter = Interpreter()
  interpreter.make_room(written.size())
  _ = interpreter.load(written)
  Locator { written, interpreter }
}

// Lists the registers that were given the value or the features that a path has, in their order.
fn Locator.registers_stating(self, root: Int, path: [Symbol]) -> List<Int> {
  cells = @interpreter.cells
  cell = cells.find(@interpreter.register(root), path)
  var registers = List<Int>()
  for at, instruction in @written.code {
    registers.push(instruction.group)
    if instruction.operand is :symbol(_) { registers.push(@written.roots + at) }
  }

  registers.retain(register => cells.resolve(@interpreter.register(register)) == cell)
  registers
}
