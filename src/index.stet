// Finds the productions of a large category that can have a value, without trying the others. Once
// a rule names one gloss, every stem has productions of its own.
import ./cells { Symbol }
import ./syntax { ProductionId, Syntax }

// Up to this many productions are quicker to try than to look up.
const few_productions = 64

// A path, and the positions of the productions that state each value there, or state none.
data Column { path: List<Symbol>, stating: Map<Symbol, List<u32>> = Map(), silent: List<u32> = [] }

internal type Index { columns: List<Column> = [], paradigm: Paradigm? = none }

// The paths that have few values, such as tense and number, and the rows of values that productions
// have there. It shows at once that no stem has a plural future, though many have each.
data Paradigm { paths: List<List<Symbol>>, forms: Set<List<Symbol?>> }

// The productions that state one value at a column's path, and then those that state none.
internal data Shortlist { column: u32, value: Symbol, size: u32 }

internal fn Index.new(syntax: Syntax, productions: [ProductionId]) -> Index {
  if productions.size <= few_productions { return Index {} }

  // A path that most words leave out wouldn't rule out many.
  var columns = list_columns(syntax, productions)
  columns.retain(column => 2 * column.stating.map((_, own) => own.size).sum() >= productions.size)
  for edit column in columns { column.find_silent(productions.size) }
  columns.sort_by(column => syntax.symbols.join(column.path))
  Index { paradigm: find_paradigm(columns, productions.size), columns }
}

// Returns a column for each path that a word has.
fn list_columns(syntax: Syntax, productions: [ProductionId]) -> List<Column> {
  var columns: List<Column> = [Column { path: [] }]
  var children = Map<(Int, Symbol), Int>(), registers = List<Int>()
  for position, id in productions {
    word = syntax.productions[id]
    if not word.parts.is_empty() { continue }

    registers.clear()
    registers.push(0)
    for step in word.code {
      outer = registers[step.group]
      column = children.get_or_insert((outer, step.name), columns.size)
      if column == columns.size {
        columns.push(Column { path: columns[outer].path + [step.name] })
      }

      registers.push(column)

      holder = if step.operand is :same_as(other) { word.code[other - 1] } else { step }
      :symbol(value) = holder.operand else continue
      columns[column].stating.get_or_insert(value, []).push(u32(position))
    }
  }

  columns
}

fn Column.find_silent(edit self, count: Size) {
  var is_silent = List.filled(count, true)
  for _, positions in @stating {
    for position in positions { is_silent[position] = false }
  }

  for position in 0..u32(count) {
    if is_silent[position] { @silent.push(position) }
  }
}

// Returns none unless there are far fewer forms than productions.
fn find_paradigm(columns: [Column], count: Size) -> Paradigm? {
  width = columns.count(column => column.has_few_values())
  var paradigm = Paradigm { paths: [], forms: Set() }
  var values = List<Symbol?>.filled(count * width, none)
  for column in columns {
    if not column.has_few_values() { continue }
    for value, positions in column.stating {
      for position in positions { values[position * width + paradigm.paths.size] = value }
    }

    paradigm.paths.push(column.path)
  }

  for position in 0..count { paradigm.forms.add(values[position * width..][..width]) }
  if paradigm.forms.size * few_productions <= count { paradigm } else { none }
}

fn Column.has_few_values(self) -> Bool { @stating.size <= few_productions }

fn Paradigm.has_form(self, value_at: fn([Symbol]) -> Symbol?) -> Bool {
  @forms.any(form => {
    for at, path in @paths {
      if form[at] is some(own) and value_at(path) is some(needed) and own != needed { return false }
    }

    true
  })
}

// Returns the shortest list that has every production that could agree with the values that are
// asked for, or none if they all have to be tried.
internal inline fn Index.shortlist(self, value_at: fn([Symbol]) -> Symbol?) -> Shortlist? {
  var best: Shortlist? = none
  for at, column in @columns {
    value = value_at(column.path) else continue
    size = u32(column.with_value(value).size + column.silent.size)
    if best is some(known) and known.size <= size { continue }
    best = Shortlist { column: u32(at), value, size }
  }

  shortlist = try best
  is_gap = @paradigm is some(paradigm) and not paradigm.has_form(value_at)
  if is_gap { Shortlist { ..shortlist, size: 0 } } else { shortlist }
}

// Returns the position of one of a shortlist's productions.
internal fn Index.position(self, shortlist: Shortlist, number: u32) -> u32 {
  column = @columns[shortlist.column]
  stating = column.with_value(shortlist.value)
  stating.get(number) else column.silent[number - stating.size]
}

fn Column.with_value(self, value: Symbol) -> [u32] {
  if @stating.get(value) is some(positions) { positions[..] } else { [] }
}
