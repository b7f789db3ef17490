// Leaves a word's idle features out, by following each one's path through the cells of the rules.
import ../../agreement { Feature }
import ../bytecode { Interpreter }
import ../cells { Cell, Cells }
import ./features { Symbols }
import ./grammar { CategoryId, Production }

internal type Rules {
  // The cells of the parts that have each category.
  parts: Map<CategoryId, List<Cell>> = Map(),
  features: Map<(Cell, Text), Cell> = Map(),
  values: Set<Cell> = Set(),
  groups: Set<Cell> = Set(),
  // The cells that there's more than one way to, or that have a value.
  tied: Set<Cell> = Set(),
}

internal fn Rules.new(productions: [Production], symbols: Symbols) -> Rules {
  var rules = Rules {}, interpreter = Interpreter(), seen = Set<Cell>()
  for rule in productions {
    interpreter.make_room(rule.program().size())
    phrase = interpreter.load(rule.program())
    for at, category in rule.parts {
      root = interpreter.register(1 + at)
      rules.parts.get_or_insert(category, []).push(root)
      rules.tied.extend(rules.explore(interpreter.cells, symbols, root, edit seen))
    }

    rules.tied.extend(rules.explore(interpreter.cells, symbols, phrase, edit seen))
  }

  rules.tied.add_all(rules.values)
  rules
}

// Notes all that's under a root, and returns the cells there that had been seen before.
fn Rules.explore(
  edit self,
  cells: Cells,
  symbols: Symbols,
  root: Cell,
  edit seen: Set<Cell>,
) -> List<Cell> {
  var stack: List<Cell> = [root], again = List<Cell>(), inner = List<Cell>()
  while stack.pop() is some(cell) {
    if not seen.add(cell) {
      again.push(cell)
      continue
    }

    match cells.content(cell) else continue {
      :symbol(_) => @values.add(cell)
      :group(_) => @groups.add(cell)
    }

    cells.list_features(cell, edit inner)
    for feature in inner {
      @features[(cell, Text(symbols.text(cells.name(feature))))] = cells.resolve(feature)
      stack.push(cells.resolve(feature))
    }
  }

  again
}

// Lists the cells that a word's feature can be merged with, and the tied ones that it can be under.
fn Rules.met_by(self, category: CategoryId, path: Str) -> List<Cell> {
  var cells: List<Cell> = @parts.get(category) else []
  for name in path.split('.') { cells = @step(cells, name) }
  cells
}

fn Rules.step(self, cells: [Cell], name: Str) -> List<Cell> {
  cells.filter_map(cell => if @tied.has(cell) { cell } else { @features.get((cell, Text(name))) })
}

internal fn Rules.without_idle(self, category: CategoryId, written: [Feature]) -> List<Feature> {
  all = flatten(written, "")
  tagged = all.filter(feature => feature.value is :tag(_)).map(feature => top_name(feature))
  all.filter(feature => {
    tagged.has(top_name(feature)) or @met_by(category, feature.path).any(cell => {
      @tied.has(cell) or (feature.value is :symbol(_) and (@values.has(cell) or @groups.has(cell)))
    })
  })
}

// Gives each feature its whole path, so that the only groups left are empty.
fn flatten(written: [Feature], prefix: Str) -> List<Feature> {
  written.flat_map(feature => {
    path = "{prefix}{feature.path}"
    if feature.value is :group(inner) and not inner.is_empty() {
      flatten(inner, "{path}.")
    } else {
      [Feature { path, value: feature.value }]
    }
  })
}

fn top_name(feature: Feature) -> Text { feature.path.cut('.').0 }
