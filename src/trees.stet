// Goes through the trees that have a blank with a topic's values, in a random order. It takes the
// rules from the top down to the blank first, then the answer, and then the rest from the inside
// out. So the other words are picked to suit the blank, and a rare topic isn't left to luck. A
// phrase that can't be made to suit them is moved ahead of them.
import random { Rng }
import ./agenda { Agenda, Goal, Role, Turn }
import ./answers { Answers, find_answers }
import ./budget { Budget, GaveUp }
import ./bytecode { Instruction, Program }
import ./grammar { Grammar }
import ./index { Shortlist }
import ./menu { Candidate, Menu }
import ./patience { Patience, Progress }
import ./sentence { Node, Sentence }
import ./shuffle { Shuffle }
import ./syntax { CategoryId, ProductionId, Syntax }
import ./topic { CheckedTopic }
import ./unifier { Direct, Item }
import ./vocabulary { Vocabulary }

// One way to go on from a goal.
internal data Move {
  // It's none for the move that makes the goal itself the blank.
  production: ProductionId?,
  // The part that holds the blank.
  part: Int? = none,
  // The fewest words that it leads to, beyond the fewest that its goal needs.
  extra_words: Int = 0,
}

data Choice {
  turn: Turn,
  // Without a shortlist, it tries all of its goal's moves.
  shortlist: Shortlist? = none,
  untried: Shuffle,
  // How many words the sentence can gain, beyond the fewest that its goals need.
  spare_words: Int,
  has_matched: Bool = false,
  // Another goal may take its place, but only once, and only until it has led to a tree.
  is_settled: Bool = false,
  // What it took, and the item of that rule's first part.
  taken: ProductionId? = none,
  first_part: Item = 0,
}

internal data Tree {
  derivation: List<Node> = [],
  // The productions of all of its words, from left to right.
  words: List<ProductionId> = [],
  // If it has a blank, its position, and the place in `answers` of the words that go there.
  position: Int = 0,
  answers: Int,
}

// Returns one of the words around the blank, counting from 0.
internal fn Tree.other(self, at: Int) -> ProductionId { @words[at + Int(at >= @position)] }

// What a topic asks of a tree.
internal data Target {
  // A program that states the blank's values.
  code: List<Instruction> = [],
  answers: List<Answers> = [],
  // It has the production of each of those.
  menu: Menu,
  // The moves toward the blank from each category.
  descents: List<List<Move>> = [],
}

internal type Trees {
  internal readonly target: Frozen<Target>,
  vocabulary: Frozen<Vocabulary>,
  root: CategoryId,
  root_role: Role,
  spare_words: Int,
  choices: List<Choice> = [],
  agenda: Agenda,
  // How many goals have had no move that agreed.
  failures: Int = 0,
  // The blank's item, if there's a blank yet, and the answers that it took.
  blank: Item? = none,
  taken_answers: Int = 0,
  // The sentence so far, with the topic's values put on its blank.
  direct: Direct,
  // The same without them, which shows whether the sentence gives them by itself.
  unaided: Direct = Direct(),
}

internal fn Trees.new(
  grammar: Grammar,
  root: CategoryId,
  topic: CheckedTopic,
  max_words: Size,
) -> Trees {
  (syntax, menus) = (grammar.syntax, topic.vocabulary.menus[..])
  detours = find_detours(syntax, menus, topic.category)
  var descents = menus.map(menu => list_descents(syntax, menu, detours))
  descents[Int(topic.category)].push(Move { production: none })
  for at, edit moves in descents {
    detour = detours[at] else continue
    for edit move in moves { move.extra_words -= detour }
  }

  // A root that can't hold the blank has no moves, so its spare words don't matter.
  fewest = (menus[Int(root)].shortest else 0).saturating_add(detours[Int(root)] else 0)
  answers = find_answers(grammar, topic)
  menu = Menu.of_words(syntax, answers.map(answer => answer.production))
  Trees {
    target: Frozen.of(Target { code: topic.code, answers, menu, descents }),
    vocabulary: topic.vocabulary,
    root,
    root_role: :holds_blank,
    spare_words: max_words - fewest,
    agenda: Agenda(syntax),
    direct: Direct(extra_room: 1 + topic.code.size),
  }
}

// Returns a random sentence, if the category has one that's short enough.
internal fn find_sentence(
  grammar: Grammar,
  root: CategoryId,
  max_words: Size,
  max_steps: Size,
  edit rng: Rng,
) -> Sentence? fails GaveUp {
  claim if succeeds and result is some(sentence) { not sentence.spellings.is_empty() }

  syntax = grammar.syntax
  var budget = Budget { max_steps }, patience = Patience()
  var trees = Trees {
    target: Frozen.of(Target { menu: Menu.of_words(syntax, []) }),
    vocabulary: grammar.lexicon.vocabulary,
    root,
    root_role: :beside_blank,
    spare_words: grammar.lexicon.vocabulary.menus[Int(root)].spare_words(max_words),
    agenda: Agenda(syntax),
    direct: Direct(),
  }

  loop {
    trees.restart(syntax, edit rng)
    match trees.find_next(syntax, edit patience, edit budget, edit rng) {
      :found(tree) => {
        var words = tree.words.map(word => u32(word))
        grammar.lexicon.spell(edit words, edit rng)
        return Sentence(grammar, tree.derivation, words)
      }
      :exhausted => return none
      :out_of_patience => patience.start_next_run()
    }
  }
}

// Says how many more words than its fewest each category needs to hold the blank, if it can.
fn find_detours(syntax: Syntax, menus: [Menu], blank: CategoryId) -> List<Int?> {
  var detours = List<Int?>.filled(syntax.categories.size, none), has_changed = true
  detours[Int(blank)] = 0
  while has_changed {
    has_changed = false
    for at in 0..detours.size {
      moves = list_descents(syntax, menus[at], detours)
      least = moves.map(move => move.extra_words).min() else continue
      if detours[at] is some(known) and known <= least { continue }
      detours[at] = least
      has_changed = true
    }
  }

  detours
}

// Lists each part of a category's rules that can hold the blank, with the whole detour that it
// takes.
fn list_descents(syntax: Syntax, menu: Menu, detours: [Int?]) -> List<Move> {
  var moves = List<Move>()
  for candidate in menu.candidates {
    production = candidate.production
    for part, inner in production.parts {
      extra_words = candidate.extra_words.saturating_add(detours[Int(inner)] else continue)
      moves.push(Move { production, part, extra_words })
    }
  }

  moves
}

// Starts again, in a new order.
internal fn Trees.restart(edit self, syntax: Syntax, edit rng: Rng) {
  claim @has_room(syntax)

  @choices.clear()
  @agenda.keep_oldest(0)
  @agenda.push(Goal {
    item: @direct.begin(syntax, @root),
    category: @root,
    role: @root_role,
    stage: syntax.goal_stage(@root),
    parent: none,
  })

  @open(syntax, @spare_words, edit rng)
}

internal spec fn Trees.has_room(self, syntax: Syntax) -> Bool { @direct.has_room(syntax) }

// Finds a tree that hasn't come up since the last restart.
internal fn Trees.find_next(
  edit self,
  syntax: Syntax,
  edit patience: Patience,
  edit budget: Budget,
  edit rng: Rng,
) -> Progress<Tree> fails GaveUp {
  proved require @has_room(syntax)
  claim @has_room(syntax)

  loop {
    move = match @find_move(syntax, edit patience, edit budget, edit rng) {
      :found(found) => found
      :exhausted => return :exhausted
      :out_of_patience => return :out_of_patience
    }

    spare_words = @choices[@choices.size - 1].spare_words - move.extra_words
    @follow(syntax, move)
    if not @agenda.is_empty() {
      @open(syntax, spare_words, edit rng)
      continue
    }

    for edit choice in @choices { choice.is_settled = true }
    if @gives_unstated_values(syntax, edit budget) { return :found(@tree(syntax)) }
    if not patience.bear_dead_end() { return :out_of_patience }
  }
}

fn Trees.open(edit self, syntax: Syntax, spare_words: Int, edit rng: Rng) {
  proved require @has_room(syntax)
  claim @has_room(syntax)

  @direct.open(syntax, @choices.size)
  turn = @agenda.take_next()
  @choices.push(@choice_for(syntax, turn, spare_words, edit rng))
}

fn Trees.choice_for(self, syntax: Syntax, turn: Turn, spare_words: Int, edit rng: Rng) -> Choice {
  goal = turn.goal
  if goal.role is :holds_blank {
    count = @target.descents[Int(goal.category)].size
    return Choice { turn, untried: Shuffle(u32(count), edit rng), spare_words }
  }

  menu = @menu_of(goal)
  shortlist = menu.index.shortlist(path => @direct.value_at(syntax, goal.item, path))
  untried = Shuffle(shortlist?.size else u32(menu.candidates.size), edit rng)
  Choice { turn, shortlist, untried, spare_words }
}

inline fn Trees.menu_of(self, goal: Goal) -> read Menu {
  if goal.role is :is_blank { @target.menu } else { @vocabulary.menus[Int(goal.category)] }
}

inline fn Trees.move_from(self, goal: Goal, number: u32) -> Move {
  if goal.role is :holds_blank { return @target.descents[Int(goal.category)][number] }
  Candidate { production, extra_words, .. } = @menu_of(goal).candidates[number]
  Move { production, extra_words }
}

// Tries moves, and backs out of dead ends, until an attempt succeeds.
fn Trees.find_move(
  edit self,
  syntax: Syntax,
  edit patience: Patience,
  edit budget: Budget,
  edit rng: Rng,
) -> Progress<Move> fails GaveUp {
  proved require @has_room(syntax)
  claim @has_room(syntax)
  claim never allocates

  while not @choices.is_empty() {
    depth = @choices.size - 1
    Choice { turn: Turn { goal, .. }, shortlist, spare_words, .. } = @choices[depth]
    while @choices[depth].untried.next() is some(drawn) {
      budget.spend()
      number = shortlist.map(listed => @menu_of(goal).index.position(listed, drawn)) else drawn
      move = @move_from(goal, number)
      if move.extra_words > spare_words { continue }
      agrees = match move.production {
        some(production) => @direct.try_part(syntax, depth, goal.item, production) is not :clash
        none =>
          @direct.try_extra(syntax, depth, goal.item, Program { roots: 1, code: @target.code })
      }

      if not agrees { continue }
      if goal.role is :is_blank { (@blank, @taken_answers) = (goal.item, number) }
      return :found(move)
    }

    if not @choices[depth].has_matched { @blame(goal) }
    @agenda.undo(@choices[depth].turn)
    _ = @choices.pop()
    if depth == 0 or @give_way(syntax, depth - 1, edit rng) { continue }
    if @choices[depth - 1].untried.remaining > 0 and not patience.bear_dead_end() {
      return :out_of_patience
    }
  }

  :exhausted
}

// A goal can only go first along with the phrases that it's in, so they're blamed too.
fn Trees.blame(edit self, failed: Goal) {
  @failures += 1
  var goal = failed
  loop {
    @agenda.blame(goal, @failures)
    goal = @choices[goal.parent else return].turn.goal
  }
}

// Replaces a choice that has led to a dead end, if another goal would now go ahead of it. That
// saves trying all of its other moves when they aren't the cause.
fn Trees.give_way(edit self, syntax: Syntax, depth: Int, edit rng: Rng) -> Bool {
  proved require @has_room(syntax)
  claim @has_room(syntax)

  if replace(edit @choices[depth].is_settled, true) { return false }
  Choice { turn, spare_words, .. } = @choices[depth]
  @agenda.undo(turn)
  next = @agenda.take_next()
  if next.place == turn.place { return false }

  @direct.go_back_to(depth)
  @choices[depth] = Choice { ..@choice_for(syntax, next, spare_words, edit rng), is_settled: true }
  true
}

// Keeps the last choice's move, and adds the goals that it leads to.
fn Trees.follow(edit self, syntax: Syntax, move: Move) {
  proved require @has_room(syntax)
  claim @has_room(syntax)

  depth = @choices.size - 1
  edit choice = @choices[depth]
  (choice.taken, choice.has_matched) = (move.production, true)
  Turn { goal, rest, .. } = choice.turn
  @agenda.keep_oldest(rest)
  production = move.production else return @agenda.push(Goal { ..goal, role: :is_blank })
  choice.first_part = @direct.keep_part(syntax, goal.item, production)

  var holder: Goal? = none
  for part, category in reverse production.parts {
    inner = Goal {
      item: choice.first_part + u32(part),
      category,
      role: :beside_blank,
      stage: production.stage_before(part),
      parent: depth,
    }

    if move.part == part { holder = inner } else { @agenda.push(inner) }
  }

  if holder is some(inner) { @agenda.push(Goal { ..inner, role: :holds_blank }) }
}

// So far it's only known that the topic's values don't clash with the tree.
fn Trees.gives_unstated_values(edit self, syntax: Syntax, edit budget: Budget) -> Bool
    fails GaveUp {
  blank = @blank else return true
  unstated = @target.answers[@taken_answers].unstated
  if unstated.is_empty() { return true }

  _ = @unaided.begin(syntax, @root)
  for Choice { turn: Turn { goal, .. }, taken, .. } in @choices {
    production = taken else continue
    budget.spend()
    @unaided.open(syntax, 0)
    if @unaided.try_part(syntax, 0, goal.item, production) is :clash {
      panic("it agreed when more was asked of it")
    }

    _ = @unaided.keep_part(syntax, goal.item, production)
  }

  unstated.all(wanted => @unaided.value_at(syntax, blank, wanted.path) == wanted.value)
}

// A phrase that's still to be put in a derivation.
data Branch { item: Item, parent: u32, root: u32 }

// Puts the choices in preorder.
fn Trees.tree(self, syntax: Syntax) -> Tree {
  // The blank has two choices, and the later one is its word.
  var depths = List.filled(@choices.size, 0)
  for depth, choice in @choices { depths[choice.turn.goal.item] = depth }

  var tree = Tree { answers: @taken_answers }
  var branches: List<Branch> = [Branch { item: @choices[0].turn.goal.item, parent: 0, root: 0 }]
  while branches.pop() is some(Branch { item, parent, root }) {
    choice = @choices[depths[item]]
    production = choice.taken else panic("each phrase of a whole tree has been made")
    for part in reverse 0..u32(production.parts.size) {
      branches.push(Branch {
        item: choice.first_part + part,
        parent: u32(tree.derivation.size),
        root: part + 1,
      })
    }

    tree.derivation.push(Node { production, parent, root, position: u32(tree.words.size) })
    if not production.parts.is_empty() { continue }
    if item == @blank { tree.position = tree.words.size }
    tree.words.push(production)
  }

  tree
}
