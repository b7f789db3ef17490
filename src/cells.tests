const number: Symbol = 1
const gender: Symbol = 2
const singular: Symbol = 3
const plural: Symbol = 4
const feminine: Symbol = 5
const masculine: Symbol = 6

fn roomy() -> Cells {
  var cells = Cells()
  cells.make_room(20)
  cells
}

fn Cells.at(edit self, group: Cell, name: Symbol) -> Cell {
  @feature(group, name) else panic("the test expects a group")
}

fn Cells.add_group(edit self, features: [(Symbol, Symbol)]) -> Cell {
  group = @add_root()
  for (name, symbol) in features { expect @assign(@at(group, name), symbol) }
  group
}

fn Cells.value(edit self, group: Cell, name: Symbol) -> Content? {
  cell = @at(group, name)
  @content(@resolve(cell))
}

test "merged groups each see the other's features" {
  var cells = roomy()
  noun = cells.add_group([(number, plural), (gender, feminine)])
  verb = cells.add_group([(number, plural)])
  expect if each(true, false) { cells.merge(noun, verb) } else { cells.merge(verb, noun) }
  expect cells.value(verb, gender) == :symbol(feminine)
  expect cells.value(noun, gender) == :symbol(feminine)
}

test "rewinding a failed merge keeps what was known before it" {
  var cells = roomy()
  noun = cells.add_group([(number, plural), (gender, feminine)])
  verb = cells.add_group([(number, singular)])
  before = cells.checkpoint()
  expect not cells.merge(noun, verb)
  cells.rewind(before)
  expect cells.value(noun, number) == :symbol(plural)
  expect cells.value(verb, number) == :symbol(singular)
  expect cells.value(verb, gender) is none
}

test "a symbol has no features, and a group can't be a symbol" {
  var cells = roomy()
  noun = cells.add_group([(number, plural)])
  expect cells.feature(cells.at(noun, number), gender) is none
  expect not cells.assign(noun, plural)
  expect not cells.merge(noun, cells.at(noun, number))
}

test "groups that contain themselves can be merged" {
  var cells = roomy()
  short = cells.add_group([(number, plural)])
  expect cells.merge(cells.at(short, gender), short)
  long = cells.add_root()
  inner = cells.at(long, gender)
  expect cells.merge(cells.at(inner, gender), long)
  expect cells.merge(long, short)
  expect cells.value(inner, number) == :symbol(plural)
}

test "two features that clash are two agreements, unless they have to share a value" {
  var cells = roomy()
  noun = cells.add_group([(number, plural), (gender, feminine)])
  adjective = cells.add_group([(number, singular), (gender, masculine)])
  tied = cells.add_group([(number, plural)])
  expect cells.merge(cells.at(tied, number), cells.at(tied, gender))

  before = cells.checkpoint()
  expect cells.merge_despite_clashes(adjective, noun) == 2
  cells.rewind(before)
  expect cells.merge_despite_clashes(adjective, tied) == 1
}

test "a feature that merges have hidden is neither listed nor paired again" {
  var cells = roomy(), listed = List<Cell>()
  noun = cells.add_group([(gender, feminine), (number, plural)])
  expect cells.merge(noun, cells.add_group([(number, plural)]))
  cells.list_features(cells.resolve(noun), edit listed)
  expect listed.map(cell => cells.name(cell)) == [number, gender]

  verb = cells.add_group([(number, plural)])
  _ = cells.join(Pair { left: noun, right: verb })
  expect cells.pending_count == 1
}
