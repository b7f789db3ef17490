// Goes through the trees that have a blank with a topic's values, in a random order. It takes the
// rules from the top down to the blank first, then the answer, and then the rest from the inside
// out. So the other words are picked to suit the blank, and a rare topic isn't left to luck.
import random { Rng }
import ./agenda { Goal }
import ./answers { AnswerTable, Answers, find_answers }
import ./budget { Budget, GaveUp }
import ./bytecode { Instruction, Program }
import ./grammar { Grammar }
import ./menu { Menu }
import ./patience { Patience, Progress }
import ./syntax { CategoryId, ProductionId, Syntax }
import ./topic { CheckedTopic }
import ./trees { Action, Guide, Move, Moves, Tree, Trees }
import ./unifier { Direct }
import ./vocabulary { Vocabulary }

internal data TreeWithBlank { tree: Tree, position: Int }

// Returns one of the words around the blank, counting from 0.
internal fn TreeWithBlank.other(self, at: Int) -> ProductionId {
  @tree.words[at + Int(at >= @position)]
}

// One step from a phrase toward the blank that it holds.
data Descent {
  // A rule and one of its parts, or none if the phrase is itself the blank.
  into: (ProductionId, Int)?,
  extra_words: Int = 0,
}

// What a topic asks of a tree.
data Target {
  // A program that states the blank's values.
  code: List<Instruction>,
  answers: AnswerTable,
  answer_menu: Menu,
  // The steps toward the blank from each category.
  descents: List<List<Descent>>,
  vocabulary: Frozen<Vocabulary>,
}

Target is Guide {
  inline fn moves(self, syntax: Syntax, so_far: Direct, goal: Goal) -> Moves {
    if goal.role is not :holds_blank {
      return Moves.from_menu(@menu_of(goal), syntax, so_far, goal)
    }

    Moves { count: u32(@descents[Int(goal.category)].size) }
  }

  inline fn move(self, goal: Goal, moves: Moves, number: u32) -> Move {
    if goal.role is not :holds_blank {
      return Move.make(@menu_of(goal).candidate(moves.shortlist, number))
    }

    Descent { into, extra_words } = @descents[Int(goal.category)][number]
    action: Action = match into {
      some((rule, part)) => :descend(rule, part)
      none => :leave_blank(Program { roots: 1, code: @code })
    }

    Move { action, extra_words }
  }
}

inline fn Target.menu_of(self, goal: Goal) -> read Menu {
  if goal.role is :is_blank { @answer_menu } else { @vocabulary.menus[Int(goal.category)] }
}

internal type TopicTrees {
  target: Frozen<Target>,
  // Its sentence has the topic's values put on its blank.
  trees: Trees,
  // The same sentence without them, which shows whether it gives them by itself.
  unaided: Direct = Direct(),
}

internal fn TopicTrees.new(
  grammar: Grammar,
  root: CategoryId,
  topic: CheckedTopic,
  max_words: Size,
) -> TopicTrees {
  CheckedTopic { category, code, vocabulary, .. } = topic
  (syntax, menus) = (grammar.syntax, vocabulary.menus[..])
  detours = find_detours(syntax, menus, category)
  var descents = menus.map(menu => list_descents(syntax, menu, detours))
  descents[Int(category)].push(Descent { into: none })
  for at, edit steps in descents {
    detour = detours[at] else continue
    for edit step in steps { step.extra_words -= detour }
  }

  // A root that can't hold the blank has no moves, so its spare words don't matter.
  fewest = (menus[Int(root)].shortest else 0).saturating_add(detours[Int(root)] else 0)
  answers = find_answers(grammar, topic)
  answer_menu = Menu.of_words(syntax, answers.all.map(answer => answer.production))
  TopicTrees {
    target: Frozen.of(Target { code, answers, answer_menu, descents, vocabulary }),
    trees: Trees(syntax, root, max_words - fewest, :holds_blank, extra_room: 1 + code.size),
  }
}

// Says how many more words than its fewest each category needs to hold the blank, if it can.
fn find_detours(syntax: Syntax, menus: [Menu], blank: CategoryId) -> List<Int?> {
  var detours = List<Int?>.filled(syntax.categories.size, none), has_changed = true
  detours[Int(blank)] = 0
  while has_changed {
    has_changed = false
    for at in 0..detours.size {
      descents = list_descents(syntax, menus[at], detours)
      least = descents.map(descent => descent.extra_words).min() else continue
      if detours[at] is some(known) and known <= least { continue }
      detours[at] = least
      has_changed = true
    }
  }

  detours
}

// Lists each part of a category's rules that can hold the blank, with the whole detour that it
// takes.
fn list_descents(syntax: Syntax, menu: Menu, detours: [Int?]) -> List<Descent> {
  var descents = List<Descent>()
  for candidate in menu.candidates {
    production = candidate.production
    for part, inner in production.parts {
      extra_words = candidate.extra_words.saturating_add(detours[Int(inner)] else continue)
      descents.push(Descent { into: (production, part), extra_words })
    }
  }

  descents
}

internal fn TopicTrees.has_answers(self) -> Bool { not @target.answers.all.is_empty() }

// Returns the words that can go in the blank of one of its trees.
internal fn TopicTrees.answers_for(self, found: TreeWithBlank) -> read Answers {
  @target.answers.of(found.tree.words[found.position])
}

// Starts again, in a new order.
internal fn TopicTrees.restart(edit self, syntax: Syntax, edit rng: Rng) {
  claim @has_room(syntax)

  @trees.restart(syntax, @target.value, edit rng)
}

internal spec fn TopicTrees.has_room(self, syntax: Syntax) -> Bool { @trees.has_room(syntax) }

// Finds a tree that hasn't come up since the last restart.
internal fn TopicTrees.find_next(
  edit self,
  syntax: Syntax,
  edit patience: Patience,
  edit budget: Budget,
  edit rng: Rng,
) -> Progress<TreeWithBlank> fails GaveUp {
  proved require @has_room(syntax)
  claim @has_room(syntax)

  loop {
    match @trees.find_next(syntax, @target.value, edit patience, edit budget, edit rng) {
      :found(_) => if @gives_unstated_values(syntax, edit budget) { break }
      :exhausted => return :exhausted
      :out_of_patience => return :out_of_patience
    }

    if not patience.bear_dead_end() { return :out_of_patience }
  }

  (tree, blank) = @trees.read_tree(syntax)
  :found(TreeWithBlank { tree, position: blank else panic("the root holds a blank") })
}

// So far it's only known that the topic's values don't clash with the tree.
fn TopicTrees.gives_unstated_values(edit self, syntax: Syntax, edit budget: Budget) -> Bool
    fails GaveUp {
  (blank, word) = @trees.blank() else panic("the root holds a blank")
  unstated = @target.answers.of(word).unstated
  if unstated.is_empty() { return true }

  @trees.remake_in(edit @unaided, syntax, edit budget)
  unstated.all(wanted => @unaided.value_at(syntax, blank, wanted.path) == wanted.value)
}
