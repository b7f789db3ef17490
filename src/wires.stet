// Follows a blank's slots through one word or rule. A wire says at what path each slot is found in
// one node of a sentence. The machine runs a production to see which of those paths it gives a
// value, and where they come out in its other roots. That's done once, and remembered.
import ./bytecode { Interpreter, Program, has_tags }
import ./cache { Cache }
import ./cells { Cell, Cells, Symbol }
import ./interner { Interner }
import ./marks { Marks }
import ./slots { Slot }
import ./syntax { CategoryId, Production, ProductionId, Syntax }
import ./written { written_register }

internal type WireId = u32

// The wire that carries no slots.
internal const dead: WireId = 0

// A value that a production gives to a slot, and what it calls that feature.
internal data Statement {
  slot: u32,
  value: Symbol,
  production: ProductionId,
  // The category of the root that it's given to.
  category: CategoryId,
  path: Text,
  names: List<Symbol>,
}

// What a production does with a wire that enters at one of its roots.
internal data Crossing {
  // Where its roots' wires start in `exits`. The root that was entered has a dead one.
  first_exit: u32,
  first_statement: u32,
  statement_end: u32,
}

// Slots can't describe a production that ties two paths of one root together, or that has a group
// where a slot has a value, or a value where it has a group.
type Outcome = unknown | irregular | regular(Crossing)

internal type Wires {
  capacity: Size,
  // For each slot that a wire carries: its number, the size of its path, and the path.
  wires: Interner<u32> = Interner(),
  // The wire of each category's own slots, once it's needed.
  starts: List<WireId?>,
  // Where the outcomes of a wire and a production start. There's one for each root.
  places: Cache = Cache(),
  outcomes: List<Outcome> = [],
  // It starts with enough dead wires for any production's roots.
  internal readonly exits: List<WireId>,
  internal readonly statements: List<Statement> = [],
  interpreter: Interpreter = Interpreter(),
  routes: Routes = Routes {},
  row: List<u32> = [],
}

internal fn Wires.new(syntax: Syntax, capacity: Size) -> Wires {
  var wires = Wires {
    capacity,
    starts: List.filled(syntax.categories.size, none),
    exits: List.filled(syntax.largest_program, dead),
  }

  _ = wires.wires.intern(0, [])
  wires
}

internal inline fn Wires.empty_if_full(edit self, syntax: Syntax) {
  // A statement takes about as much room as eight of the others.
  size = 8 * @statements.size + @outcomes.size + @wires.item_count()
  if size >= @capacity { self = Wires(syntax, @capacity) }
}

internal inline fn Wires.start(edit self, category: CategoryId, slots: [Slot]) -> WireId {
  if @starts[Int(category)] is some(wire) { return wire }
  @row.clear()
  for number, slot in slots {
    @row.extend([u32(number), u32(slot.path.size)])
    for name in slot.path { @row.push(u32(name)) }
  }

  wire = @wires.intern(0, @row)
  @starts[Int(category)] = wire
  wire
}

// Returns none if the production is one that slots can't describe.
internal inline fn Wires.cross(
  edit self,
  syntax: Syntax,
  wire: WireId,
  production: ProductionId,
  root: u32,
) -> Crossing? {
  claim (old @statements).is_prefix_of(@statements)

  at = (@places.get(wire, u32(production)) else @add_place(syntax, wire, production)) + root
  if @outcomes[at] is :unknown { @outcomes[at] = @work_out(syntax, wire, production, root) }
  if @outcomes[at] is :regular(crossing) { crossing } else { none }
}

fn Wires.add_place(edit self, syntax: Syntax, wire: WireId, production: ProductionId) -> u32 {
  place = u32(@outcomes.size)
  @outcomes.grow_by(production.program().roots, :unknown)
  @places.make_room(@capacity)
  @places.put(wire, u32(production), place)
  place
}

fn Wires.work_out(
  edit self,
  syntax: Syntax,
  wire: WireId,
  production: ProductionId,
  entry: u32,
) -> Outcome {
  claim (old @statements).is_prefix_of(@statements)

  program = production.program()
  @interpreter.cells.clear()
  @interpreter.make_room(program.size() + @wires.row(wire).size)
  _ = @interpreter.load(program)
  ends = @find_ends(wire, @interpreter.register(entry)) else return :irregular

  (first_exit, first_statement) = (u32(@exits.size), u32(@statements.size))
  for root in 0..program.roots {
    if not @routes.explore(@interpreter.cells, @interpreter.register(root)) { return :irregular }
    @row.clear()
    for (slot, cell) in ends {
      if root != entry { @routes.write(slot, cell, edit @row) }
    }

    @exits.push(@wires.intern(0, @row))
  }

  for (slot, cell) in ends {
    content = @interpreter.cells.content(cell) else continue
    :symbol(value) = content else return :irregular
    quoted = production.quotable()
    register = first_to_state(@interpreter, syntax.productions[production], cell)
    @statements.push(Statement {
      slot,
      value,
      production,
      category: production.root_category(quoted.root_of(register)),
      path: syntax.symbols.path(quoted, register),
      names: quoted.path(register),
    })
  }

  :regular(Crossing { first_exit, first_statement, statement_end: u32(@statements.size) })
}

// Returns each of a wire's slots with its cell under `root`, adding those that aren't there.
fn Wires.find_ends(edit self, wire: WireId, root: Cell) -> List<(u32, Cell)>? {
  var ends = List<(u32, Cell)>(), rest = @wires.row(wire)
  while rest is [slot, size, ..] {
    var cell = root
    for name in rest[2..2 + size] { cell = try @interpreter.cells.feature(cell, Symbol(name)) }
    ends.push((slot, @interpreter.cells.resolve(cell)))
    rest = rest[2 + size..]
  }

  ends
}

// Returns the register of the first instruction that gives a cell its symbol, in a production's
// quotable program. The interpreter has run its compiled one.
fn first_to_state(interpreter: Interpreter, production: Production, cell: Cell) -> Int {
  program = production.program()
  for at, instruction in program.code {
    register = program.roots + at
    is_there = interpreter.cells.resolve(interpreter.register(register)) == cell
    if not is_there or instruction.operand is not :symbol(_) { continue }
    if production.parts.is_empty() { return register }
    return written_register(production, register)
  }

  panic("only an instruction gives a cell a symbol")
}

// Unless some word or rule does this, no sentence can tie two paths of one word together.
internal fn ties_paths_of_one_root(program: Program) -> Bool {
  if not has_tags(program.code) { return false }

  var interpreter = Interpreter(), routes = Routes {}
  interpreter.make_room(program.size())
  _ = interpreter.load(program)
  for root in 0..program.roots {
    if not routes.explore(interpreter.cells, interpreter.register(root)) { return true }
  }

  false
}

// The way from one root to each cell under it.
type Routes {
  // Each cell's group, and its name there.
  steps: Marks<(Cell, Symbol)> = Marks(),
  queue: List<Cell> = [],
  features: List<Cell> = [],
}

// Returns false if there are two ways to some cell.
fn Routes.explore(edit self, cells: Cells, root: Cell) -> Bool {
  @steps.keep_oldest(0)
  @steps.make_room(cells.size, (0, 0))
  @queue.clear()
  @queue.push(root)
  while @queue.pop() is some(group) {
    cells.list_features(group, edit @features)
    for feature in @features {
      cell = cells.resolve(feature)
      if @steps.get(cell) is not none { return false }
      @steps.set(cell, (group, cells.name(feature)))
      @queue.push(cell)
    }
  }

  true
}

// Adds a slot to a wire, if its cell is under the root.
fn Routes.write(self, slot: u32, cell: Cell, edit wire: List<u32>) {
  if @steps.get(cell) is none { return }
  wire.extend([slot, 0])
  start = wire.size
  var at = cell
  while @steps.get(at) is some((group, name)) {
    wire.push(u32(name))
    at = group
  }

  wire[start..].reverse()
  wire[start - 1] = u32(wire.size - start)
}
