// Goes through a category's trees in a random order. A phrase that can't be made to suit those
// before it is moved ahead of them. A guide says what may be tried for each phrase. A vocabulary
// allows any tree, and src/topic_trees.stet has a guide that leads to a worksheet's blank.
import random { Rng }
import ./agenda { Agenda, Goal, Role, Turn }
import ./budget { Budget, GaveUp }
import ./bytecode { Program }
import ./grammar { Grammar }
import ./index { Shortlist }
import ./menu { Candidate, Menu }
import ./patience { Patience, Progress }
import ./sentence { Node, Sentence }
import ./shuffle { Shuffle }
import ./syntax { CategoryId, ProductionId, Syntax }
import ./unifier { Direct, Item }
import ./vocabulary { Vocabulary }

// One way to go on from a goal.
internal data Move {
  action: Action,
  // The fewest words that it leads to, beyond the fewest that its goal needs.
  extra_words: Int,
}

internal type Action =
  | make(ProductionId)
  // Makes the goal by a rule, of which this part holds the blank.
  | descend(ProductionId, Int)
  // Makes the goal itself the blank, and states this of it. Its word is then still to be picked.
  | leave_blank(Program)

internal inline fn Move.make(candidate: Candidate) -> Move {
  Move { action: :make(candidate.production), extra_words: candidate.extra_words }
}

// The moves that are worth trying for a goal. Without a shortlist, that's all that it has.
internal data Moves { count: u32, shortlist: Shortlist? = none }

internal inline fn Moves.from_menu(
  menu: Menu,
  syntax: Syntax,
  so_far: Direct,
  goal: Goal,
) -> Moves {
  shortlist = menu.index.shortlist(path => so_far.value_at(syntax, goal.item, path))
  Moves { count: shortlist?.size else u32(menu.candidates.size), shortlist }
}

internal trait Guide {
  moves(self, syntax: Syntax, so_far: Direct, goal: Goal) -> Moves

  // Returns one of those, by a number that's less than their count.
  move(self, goal: Goal, moves: Moves, number: u32) -> Move
}

pub Vocabulary is Guide {
  inline fn moves(self, syntax: Syntax, so_far: Direct, goal: Goal) -> Moves {
    Moves.from_menu(@menus[Int(goal.category)], syntax, so_far, goal)
  }

  inline fn move(self, goal: Goal, moves: Moves, number: u32) -> Move {
    Move.make(@menus[Int(goal.category)].candidate(moves.shortlist, number))
  }
}

data Choice {
  turn: Turn,
  moves: Moves,
  untried: Shuffle,
  // How many words the sentence can gain, beyond the fewest that its goals need.
  spare_words: Int,
  has_matched: Bool = false,
  // Another goal may take its place, but only once, and only until it has led to a tree.
  is_settled: Bool = false,
  // What it took, and the item of that rule's first part.
  taken: ProductionId? = none,
  first_part: Item = 0,
}

internal data Tree {
  derivation: List<Node> = [],
  // The productions of all of its words, from left to right.
  words: List<ProductionId> = [],
}

internal type Trees {
  root: CategoryId,
  root_role: Role,
  spare_words: Int,
  choices: List<Choice> = [],
  agenda: Agenda,
  // How many goals have had no move that agreed.
  failures: Int = 0,
  // The sentence so far.
  direct: Direct,
}

// `extra_room` is the size of any program that a move states of the blank.
internal fn Trees.new(
  syntax: Syntax,
  root: CategoryId,
  spare_words: Int,
  root_role: Role = :ordinary,
  extra_room: Size = 0,
) -> Trees {
  Trees { root, root_role, spare_words, agenda: Agenda(syntax), direct: Direct(extra_room) }
}

// Returns a random sentence, if the category has one that's short enough.
internal fn find_sentence(
  grammar: Grammar,
  root: CategoryId,
  max_words: Size,
  max_steps: Size,
  edit rng: Rng,
) -> Sentence? fails GaveUp {
  (syntax, vocabulary) = (grammar.syntax, grammar.lexicon.vocabulary.value)
  var trees = Trees(syntax, root, vocabulary.menus[Int(root)].spare_words(max_words))
  var budget = Budget { max_steps }, patience = Patience()
  loop {
    trees.restart(syntax, vocabulary, edit rng)
    match trees.find_next(syntax, vocabulary, edit patience, edit budget, edit rng) {
      :found(_) => break
      :exhausted => return none
      :out_of_patience => patience.start_next_run()
    }
  }

  (tree, _) = trees.read_tree(syntax)
  var words = tree.words.map(word => u32(word))
  grammar.lexicon.spell(edit words, edit rng)
  Sentence(grammar, tree.derivation, words)
}

// Starts again, in a new order.
internal fn Trees.restart(edit self, syntax: Syntax, guide: any Guide, edit rng: Rng) {
  claim @has_room(syntax)

  @choices.clear()
  @agenda.keep_oldest(0)
  @agenda.push(Goal {
    item: @direct.begin(syntax, @root),
    category: @root,
    role: @root_role,
    stage: syntax.goal_stage(@root),
    parent: none,
  })

  @open(syntax, guide, @spare_words, edit rng)
}

internal spec fn Trees.has_room(self, syntax: Syntax) -> Bool { @direct.has_room(syntax) }

// Stops at a tree that hasn't come up since the last restart. `read_tree` can then copy it out.
internal fn Trees.find_next(
  edit self,
  syntax: Syntax,
  guide: any Guide,
  edit patience: Patience,
  edit budget: Budget,
  edit rng: Rng,
) -> Progress<()> fails GaveUp {
  proved require @has_room(syntax)
  claim @has_room(syntax)

  loop {
    move = match @find_move(syntax, guide, edit patience, edit budget, edit rng) {
      :found(found) => found
      :exhausted => return :exhausted
      :out_of_patience => return :out_of_patience
    }

    spare_words = @choices[@choices.size - 1].spare_words - move.extra_words
    @follow(syntax, move)
    if @agenda.is_empty() { break }
    @open(syntax, guide, spare_words, edit rng)
  }

  for edit choice in @choices { choice.is_settled = true }
  :found(())
}

fn Trees.open(edit self, syntax: Syntax, guide: any Guide, spare_words: Int, edit rng: Rng) {
  proved require @has_room(syntax)
  claim @has_room(syntax)

  @direct.open(syntax, @choices.size)
  turn = @agenda.take_next()
  @choices.push(@choice_for(syntax, guide, turn, spare_words, edit rng))
}

fn Trees.choice_for(
  self,
  syntax: Syntax,
  guide: any Guide,
  turn: Turn,
  spare_words: Int,
  edit rng: Rng,
) -> Choice {
  moves = guide.moves(syntax, @direct, turn.goal)
  Choice { turn, moves, untried: Shuffle(moves.count, edit rng), spare_words }
}

// Tries moves, and backs out of dead ends, until an attempt succeeds.
inline fn Trees.find_move(
  edit self,
  syntax: Syntax,
  guide: any Guide,
  edit patience: Patience,
  edit budget: Budget,
  edit rng: Rng,
) -> Progress<Move> fails GaveUp {
  proved require @has_room(syntax)
  claim @has_room(syntax)
  claim never allocates

  while not @choices.is_empty() {
    depth = @choices.size - 1
    Choice { turn: Turn { goal, .. }, moves, spare_words, .. } = @choices[depth]
    while @choices[depth].untried.next() is some(number) {
      budget.spend()
      move = guide.move(goal, moves, number)
      if move.extra_words > spare_words { continue }
      agrees = match move.action {
        :make(production) | :descend(production, _) =>
          @direct.try_part(syntax, depth, goal.item, production) is not :clash
        :leave_blank(values) => @direct.try_extra(syntax, depth, goal.item, values)
      }

      if agrees { return :found(move) }
    }

    if not @choices[depth].has_matched { @blame(goal) }
    @agenda.undo(@choices[depth].turn)
    _ = @choices.pop()
    if depth == 0 or @give_way(syntax, guide, depth - 1, edit rng) { continue }
    if @choices[depth - 1].untried.remaining > 0 and not patience.bear_dead_end() {
      return :out_of_patience
    }
  }

  :exhausted
}

// A goal can only go first along with the phrases that it's in, so they're blamed too.
fn Trees.blame(edit self, failed: Goal) {
  @failures += 1
  var goal = failed
  loop {
    @agenda.blame(goal, @failures)
    goal = @choices[goal.parent else return].turn.goal
  }
}

// Replaces a choice that has led to a dead end, if another goal would now go ahead of it. That
// saves trying all of its other moves when they aren't the cause.
fn Trees.give_way(edit self, syntax: Syntax, guide: any Guide, depth: Int, edit rng: Rng) -> Bool {
  proved require @has_room(syntax)
  claim @has_room(syntax)

  if replace(edit @choices[depth].is_settled, true) { return false }
  Choice { turn, spare_words, .. } = @choices[depth]
  @agenda.undo(turn)
  next = @agenda.take_next()
  if next.place == turn.place { return false }

  @direct.go_back_to(depth)
  @choices[depth] = Choice {
    ..@choice_for(syntax, guide, next, spare_words, edit rng),
    is_settled: true,
  }

  true
}

// Keeps the last choice's move, and adds the goals that it leads to.
inline fn Trees.follow(edit self, syntax: Syntax, move: Move) {
  proved require @has_room(syntax)
  claim @has_room(syntax)

  depth = @choices.size - 1
  edit choice = @choices[depth]
  choice.has_matched = true
  Turn { goal, rest, .. } = choice.turn
  @agenda.keep_oldest(rest)
  (production, blank_part): (ProductionId, Int?) = match move.action {
    :make(made) => (made, none)
    :descend(rule, part) => (rule, part)
    :leave_blank(_) => {
      choice.taken = none
      return @agenda.push(Goal { ..goal, role: :is_blank })
    }
  }

  choice.taken = production
  choice.first_part = @direct.keep_part(syntax, goal.item, production)

  var holder: Goal? = none
  for part, category in reverse production.parts {
    inner = Goal {
      item: choice.first_part + u32(part),
      category,
      role: :ordinary,
      stage: production.stage_before(part),
      parent: depth,
    }

    if blank_part == part { holder = inner } else { @agenda.push(inner) }
  }

  if holder is some(inner) { @agenda.push(Goal { ..inner, role: :holds_blank }) }
}

// Returns the item and the word of the found tree's blank, if it has one.
internal fn Trees.blank(self) -> (Item, ProductionId)? {
  choice = try @choices.first_where(made => made.turn.goal.role is :is_blank)
  (choice.turn.goal.item, try choice.taken)
}

// Makes the found tree again, with the same items, but without what was stated of its blank.
internal fn Trees.remake_in(self, edit other: Direct, syntax: Syntax, edit budget: Budget)
    fails GaveUp {
  _ = other.begin(syntax, @root)
  for Choice { turn: Turn { goal, .. }, taken, .. } in @choices {
    production = taken else continue
    budget.spend()
    other.open(syntax, 0)
    if other.try_part(syntax, 0, goal.item, production) is :clash {
      panic("it agreed when more was asked of it")
    }

    _ = other.keep_part(syntax, goal.item, production)
  }
}

// A phrase that's still to be put in a derivation.
data Branch { item: Item, parent: u32, root: u32 }

// Returns the found tree, and the position of its blank if it has one.
internal fn Trees.read_tree(self, syntax: Syntax) -> (Tree, Int?) {
  claim not result.0.words.is_empty()

  // The blank has two choices, and the later one is its word.
  var depths = List.filled(@choices.size, 0)
  for depth, choice in @choices { depths[choice.turn.goal.item] = depth }

  var tree = Tree {}, blank: Int? = none
  tree.derivation.reserve(@choices.size)
  tree.words.reserve(@choices.size)

  var branches: List<Branch> = [Branch { item: @choices[0].turn.goal.item, parent: 0, root: 0 }]
  while branches.pop() is some(Branch { item, parent, root }) {
    choice = @choices[depths[item]]
    production = choice.taken else panic("each phrase of a whole tree has been made")
    for part in reverse 0..u32(production.parts.size) {
      branches.push(Branch {
        item: choice.first_part + part,
        parent: u32(tree.derivation.size),
        root: part + 1,
      })
    }

    tree.derivation.push(Node { production, parent, root, position: u32(tree.words.size) })
    if not production.parts.is_empty() { continue }
    if choice.turn.goal.role is :is_blank { blank = tree.words.size }
    tree.words.push(production)
  }

  (tree, blank)
}
