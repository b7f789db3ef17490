// Leaves a word's idle features out, by following each one's path through the cells of the rules.
import ../../agreement { Feature, group }
import ../bytecode { Interpreter }
import ../cells { Cell, Cells }
import ./features { Symbols }
import ./grammar { CategoryId, Production }

internal type Rules {
  // The cells of the parts that have each category.
  parts: Map<CategoryId, List<Cell>> = Map(),
  features: Map<(Cell, Text), Cell> = Map(),
  values: Set<Cell> = Set(),
  groups: Set<Cell> = Set(),
  // The cells that there's more than one way to from a rule's parts.
  tied: Set<Cell> = Set(),
  // For each cell of a phrase, those that it can be merged with in the rules above it.
  above: Map<Cell, Set<Cell>> = Map(),
}

internal fn Rules.new(productions: [Production], symbols: Symbols) -> Rules {
  var rules = Rules {}, interpreter = Interpreter(), seen = Set<Cell>()
  var phrases = List<(Cell, CategoryId)>()
  for rule in productions {
    interpreter.make_room(rule.program().size())
    phrase = interpreter.load(rule.program())
    for at, category in rule.parts {
      root = interpreter.register(1 + at)
      rules.parts.get_or_insert(category, []).push(root)
      rules.tied.extend(rules.explore(interpreter.cells, symbols, root, edit seen))
    }

    _ = rules.explore(interpreter.cells, symbols, phrase, edit seen)
    phrases.push((phrase, rule.category))
  }

  for cell in seen { rules.above[cell] = Set() }
  for (phrase, category) in phrases {
    rules.above[phrase] = Set.of(rules.parts.get(category) else [])
  }

  loop {
    before = copy rules.above
    for (outer, name), inner in copy rules.features {
      met = rules.step(rules.above[outer].keys(), name)
      rules.above[inner].extend(met)
    }

    if rules.above == before { return rules }
  }
}

// Notes all that's under a root, and returns the cells there that had been seen before.
fn Rules.explore(
  edit self,
  cells: Cells,
  symbols: Symbols,
  root: Cell,
  edit seen: Set<Cell>,
) -> List<Cell> {
  var stack: List<Cell> = [root], again = List<Cell>(), inner = List<Cell>()
  while stack.pop() is some(cell) {
    if not seen.add(cell) {
      again.push(cell)
      continue
    }

    match cells.content(cell) else continue {
      :symbol(_) => @values.add(cell)
      :group(_) => @groups.add(cell)
    }

    cells.list_features(cell, edit inner)
    for feature in inner {
      @features[(cell, Text(symbols.text(cells.name(feature))))] = cells.resolve(feature)
      stack.push(cells.resolve(feature))
    }
  }

  again
}

// Lists the cells that a word's feature can be merged with, and the tied ones that it can be under.
fn Rules.met_by(self, category: CategoryId, path: Str) -> List<Cell> {
  var cells: List<Cell> = @parts.get(category) else []
  for name in path.split('.') { cells = @step(cells, name) }
  cells
}

fn Rules.step(self, cells: [Cell], name: Str) -> List<Cell> {
  var met = Set.of(cells.filter(cell => @tied.has(cell)))
  for cell in cells {
    inner = @features.get((cell, Text(name))) else continue
    met.add(inner)
    met.add_all(@above[inner])
  }

  met.keys()
}

// Each of the features has to have its whole path.
internal fn Rules.without_idle(self, category: CategoryId, all: [Feature]) -> List<Feature> {
  tagged = all.filter(feature => feature.value is :tag(_)).map(feature => top_name(feature))
  var kept = all.filter(feature => {
    feature.value is not :group(_)
      and (tagged.has(top_name(feature)) or @met_by(category, feature.path)
        .any(cell => { @tied.has(cell) or @values.has(cell) or @groups.has(cell) }))
  })

  // A group that may be given a value has to stay a group.
  for feature in reverse all {
    (path, some(_)) = feature.path.cut_last('.') else continue
    if kept.any(other => other.path.starts_with("{path}.")) { continue }
    if tagged.has(top_name(feature))
        or @met_by(category, path).any(cell => @values.has(cell) or @tied.has(cell)) {
      kept.push(group("{path}.{path.cut_last('.').1 else path}", []))
    }
  }

  kept
}

fn top_name(feature: Feature) -> Text { feature.path.cut('.').0 }
