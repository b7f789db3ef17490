// Finds a random derivation, from the top down. It backtracks, so it finds one whenever one exists
// and the budget lasts.
import random { Rng }
import ../budget { Budget, GaveUp }
import ../bytecode { Interpreter, Program }
import ../cells { Cell, Symbol }
import ./grammar { CategoryId, ProductionId, Tables }
import ./shuffle { Shuffle }

// The dead ends that the shortest run may meet before the search starts again.
const least_patience = 16

// A phrase that's still to be made, and the rule and the part at each step down to it.
data Goal { category: CategoryId, cell: Cell, route: List<(ProductionId, Int)> = [] }

type Progress = found | exhausted | out_of_patience

type Generator {
  budget: Budget,
  // Whether the goal that failed last goes first. If not, they go from left to right.
  does_reorder: Bool,
  interpreter: Interpreter = Interpreter(),
  patience: Int = 0,
  failures: Int = 0,
  last_failures: Map<(ProductionId, Int), Int> = Map(),
  // The productions of the tree that was found, each after the parts that lead down to it.
  nodes: List<(List<Int>, ProductionId)> = [],
}

// Returns a tree in preorder, or none if the category has no phrase that's short enough.
internal fn find_derivation(
  tables: Tables,
  category: CategoryId,
  max_words: Size,
  max_steps: Size,
  edit rng: Rng,
) -> List<ProductionId>? fails GaveUp {
  before = rng
  var generator = Generator { budget: Budget { max_steps }, does_reorder: false }
  var progress = generator.run(tables, category, max_words, 1, edit rng)
  if progress is :out_of_patience {
    (rng, generator) = (before, Generator { budget: Budget { max_steps }, does_reorder: true })
  }

  // The runs have Luby's lengths (1, 1, 2, 1, 1, 2, 4 and so on), which grow until one is long
  // enough to try everything.
  var round = 1, run_length = 1
  while progress is :out_of_patience {
    progress = generator.run(tables, category, max_words, run_length, edit rng)
    (round, run_length) = if round % (2 * run_length) == 0 {
      (round, 2 * run_length)
    } else {
      (round + 1, 1)
    }
  }

  if progress is :exhausted { return none }
  generator.nodes.sorted_by(node => node.0[..]).map(node => node.1)
}

fn Generator.run(
  edit self,
  tables: Tables,
  category: CategoryId,
  max_words: Size,
  run_length: Int,
  edit rng: Rng,
) -> Progress fails GaveUp {
  @patience = least_patience * run_length
  @interpreter.cells.clear()
  @interpreter.make_room(1)
  root = Goal { category, cell: @interpreter.cells.add_root() }
  progress = @make(tables, [root], max_words - category.shortest, edit rng)
  if progress is :exhausted and not @does_reorder and @patience == 0 { return :out_of_patience }
  progress
}

// Makes all of the goals, of which the leftmost is last.
fn Generator.make(
  edit self,
  tables: Tables,
  goals: [Goal],
  spare_words: Int,
  edit rng: Rng,
  may_give_way: Bool = true,
) -> Progress fails GaveUp {
  if goals.is_empty() { return :found }
  place = @next_place(goals)
  var rest = goals.list(), is_first_match = true
  goal = rest.swap_remove(place)
  category = tables.categories[goal.category]
  @interpreter.make_room(tables.largest_program)
  checkpoint = @interpreter.cells.checkpoint()

  candidates = @candidates(tables, goal)
  var untried = candidates.size
  for at in Shuffle(u32(candidates.size), edit rng) {
    untried -= 1
    @budget.spend()
    id = candidates[at]
    spare = spare_words - (id.shortest - category.shortest)
    if spare < 0 or not @interpreter.attempt(id.program(), 0, goal.cell) { continue }

    progress = @make(tables, rest + @parts_of(tables, goal, id).reversed(), spare, edit rng)
    if progress is :found { @nodes.push((goal.route.map(step => step.1), id)) }
    if progress is not :exhausted { return progress }

    @interpreter.cells.rewind(checkpoint)
    if replace(edit is_first_match, false) and may_give_way and @next_place(goals) != place {
      return @make(tables, goals, spare_words, edit rng, may_give_way: false)
    }

    if @does_reorder and untried == 0 { continue }
    if @patience == 0 { return :out_of_patience }
    @patience -= 1
  }

  if is_first_match and @does_reorder {
    @failures += 1
    for step in goal.route { @last_failures[step] = @failures }
  }

  :exhausted
}

// In a large category, it leaves out the words that have the wrong value at one path, which most of
// them have. It takes the path that leaves the fewest. If they have few forms, and none of those
// will do, it leaves them all out.
fn Generator.candidates(self, tables: Tables, goal: Goal) -> List<ProductionId> {
  all = tables.categories[goal.category].productions
  if all.size <= 64 { return all }

  values = Map.of(all, id => (id, values_of(tables.productions[id].program())))
  paths = Set.of(all.flat_map(id => values[id].keys())).keys()
  common = paths
    .filter(path => 2 * all.count(id => values[id].has(path)) >= all.size)
    .sorted_by(path => path.map(name => tables.symbols.text(name)).join("."))
  lists = common.filter_map(path => {
    needed = try @value_at(goal, path)
    all.filter(id => values[id].get(path) == needed) + all.filter(id => not values[id].has(path))
  })

  inflected = common.filter(path => Set.of(all.filter_map(id => values[id].get(path))).size <= 64)
  forms = Set.of(all.map(id => inflected.map(path => values[id].get(path))))
  is_gap = all.all(id => inflected.any(path => {
    values[id].get(path) is some(own) and @value_at(goal, path) is some(needed) and own != needed
  }))

  if is_gap and 64 * forms.size <= all.size { return [] }
  lists.min_by(list => list.size) else all
}

fn Generator.value_at(self, goal: Goal, path: [Symbol]) -> Symbol? {
  cells = @interpreter.cells
  some(:symbol(value)) = cells.content(try cells.find(goal.cell, path)) else return none
  value
}

fn values_of(word: Program) -> Map<List<Symbol>, Symbol> {
  var values = Map<List<Symbol>, Symbol>()
  if word.roots > 1 { return values }
  for at, instruction in word.code {
    values[word.path(1 + at)] = match instruction.operand {
      :anything => continue
      :symbol(value) => value
      :same_as(other) => values.get(word.path(other)) else continue
    }
  }

  values
}

fn Generator.next_place(self, goals: [Goal]) -> Int {
  places = List.filled_by(goals.size, at => at)
  places.max_by(at => (@last_failure(goals[at]), at)) else panic("there's a goal")
}

fn Generator.last_failure(self, goal: Goal) -> Int {
  @last_failures.get(goal.route.last() else return 0) else 0
}

// Makes goals of the parts of the production that just matched.
fn Generator.parts_of(self, tables: Tables, goal: Goal, id: ProductionId) -> List<Goal> {
  List.filled_by(id.parts.size, at => {
    Goal {
      category: id.parts[at],
      cell: @interpreter.register(1 + at),
      route: goal.route + [(id, at)],
    }
  })
}
