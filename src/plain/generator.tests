// Finds a random derivation, from the top down and from left to right. It backtracks, so it finds
// one whenever one exists and the budget lasts.
import random { Rng }
import ../budget { Budget, GaveUp }
import ../bytecode { Interpreter }
import ../cells { Cell, Checkpoint }
import ./grammar { CategoryId, ProductionId, Tables }
import ./shuffle { Shuffle }

// The dead ends that the shortest run may meet before the search starts again.
const least_patience = 16

// A phrase that's still to be made. `next` is the one to its right, so the goals form linked lists
// that share their tails, and backtracking has none to rebuild.
data Goal { category: CategoryId, cell: Cell, next: u32? }

// A goal, the productions that it has left to try, and the state to try each from.
data Choice {
  goal: Goal,
  untried: Shuffle,
  checkpoint: Checkpoint,
  goal_count: Size,
  // How many words the sentence can gain, beyond the fewest that its goals need.
  spare_words: Int,
}

type Progress = matched(ProductionId) | exhausted | out_of_patience

internal type Generator {
  goals: List<Goal> = [],
  choices: List<Choice> = [],
  // The production that each choice took, which is the tree in preorder.
  internal readonly derivation: List<ProductionId> = [],
  patience: Int = 0,
}

internal fn Generator.new() -> Generator { Generator {} }

// Fills in `derivation`, or returns false if the category has no phrase that's short enough.
internal fn Generator.search(
  edit self,
  tables: Tables,
  category: CategoryId,
  max_words: Size,
  edit interpreter: Interpreter,
  edit rng: Rng,
  edit budget: Budget,
) -> Bool fails GaveUp {
  // After a bad early choice, backtracking would try every way to fill the words between it and the
  // clash. So the search starts again now and then, after runs of Luby's lengths (1, 1, 2, 1, 1, 2,
  // 4 and so on), which grow until one is long enough to try everything.
  var round = 1, run_length = 1
  loop {
    @patience = least_patience * run_length
    @goals.clear()
    @choices.clear()
    @derivation.clear()
    interpreter.cells.clear()
    interpreter.make_room(1)
    root = Goal { category, cell: interpreter.cells.add_root(), next: none }
    @open(tables, root, max_words - category.shortest, edit interpreter, edit rng)

    loop {
      match @find_match(tables, edit interpreter, edit budget) {
        :matched(id) => if not @advance(tables, id, edit interpreter, edit rng) { return true }
        :exhausted => return false
        :out_of_patience => break
      }
    }

    (round, run_length) = if round % (2 * run_length) == 0 {
      (round, 2 * run_length)
    } else {
      (round + 1, 1)
    }
  }
}

// Tries productions, and backs out of dead ends, until an attempt succeeds.
fn Generator.find_match(
  edit self,
  tables: Tables,
  edit interpreter: Interpreter,
  edit budget: Budget,
) -> Progress fails GaveUp {
  while not @choices.is_empty() {
    edit choice = @choices[@choices.size - 1]
    interpreter.cells.rewind(choice.checkpoint)
    category = tables.categories[choice.goal.category]
    while choice.untried.next() is some(at) {
      budget.spend()
      id = category.productions[at]
      if id.shortest - category.shortest > choice.spare_words { continue }
      if interpreter.attempt(id.program(), 0, choice.goal.cell) { return :matched(id) }
    }

    if @patience == 0 { return :out_of_patience }
    @patience -= 1
    _ = @choices.pop()
  }

  :exhausted
}

// Makes goals of the parts of the production that just matched, and opens a choice for the next
// goal. Returns false if there's none, and so the derivation is complete.
fn Generator.advance(
  edit self,
  tables: Tables,
  id: ProductionId,
  edit interpreter: Interpreter,
  edit rng: Rng,
) -> Bool {
  choice = @choices[@choices.size - 1]
  @derivation.truncate(@choices.size - 1)
  @derivation.push(id)

  @goals.truncate(choice.goal_count)
  var next = choice.goal.next
  for at, category in reverse id.parts {
    @goals.push(Goal { category, cell: interpreter.register(1 + at), next })
    next = u32(@goals.size - 1)
  }

  goal = @goals[next else return false]
  spare_words = choice.spare_words - (id.shortest - choice.goal.category.shortest)
  @open(tables, goal, spare_words, edit interpreter, edit rng)
  true
}

// Makes room ahead of all the choice's attempts, so that none of them has to.
fn Generator.open(
  edit self,
  tables: Tables,
  goal: Goal,
  spare_words: Int,
  edit interpreter: Interpreter,
  edit rng: Rng,
) {
  interpreter.make_room(tables.largest_program)
  @choices.push(Choice {
    goal,
    untried: Shuffle(u32(goal.category.productions.size), edit rng),
    checkpoint: interpreter.cells.checkpoint(),
    goal_count: @goals.size,
    spare_words,
  })
}
