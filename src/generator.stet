// Finds a random derivation, from the top down and from left to right. That order lets it use the
// memo, but may meet a clash late, so it stops after a few dead ends.
import random { Rng }
import ./budget { Budget, GaveUp }
import ./grammar { Grammar }
import ./index { Shortlist }
import ./menu { Candidate, Menu, shared_lane }
import ./patience { Patience, Progress }
import ./sentence { Node, Sentence }
import ./shuffle { Lane, Shuffle }
import ./syntax { CategoryId, Stage, StageId, Syntax }
import ./unifier { Item, Unifier }

// An item whose next part is to be made.
data Goal {
  item: Item,
  // The part's category, and the item's stage once it has that part.
  category: CategoryId,
  after: StageId,
  // The choice that took the item's rule, and the part's root in that rule.
  parent: u32,
  root: u32,
}

data Choice {
  goal: Goal,
  // Without a shortlist, it tries all of its category's menu.
  shortlist: Shortlist?,
  untried: Shuffle,
  // The position in the menu of what it took.
  taken: u32 = 0,
  // How many words the sentence can gain, beyond the fewest that its goals need.
  spare_words: Int,
  // How many phrases are still to be made, including this one.
  goals_left: Int,
} where goals_left >= 1

// A candidate that agreed. It has no item yet if the unifier has still to keep it.
data Match { taken: Candidate, known: Item? }

internal type Generator {
  // The tree so far, in preorder.
  choices: List<Choice> = [],
  patience: Patience = Patience(),
}

internal fn Generator.new() -> Generator { Generator {} }

// Makes one run at a sentence that's short enough. Returns none if the unifier fills up first.
internal fn Generator.search(
  edit self,
  grammar: Grammar,
  category: CategoryId,
  max_words: Size,
  max_steps: Size,
  edit unifier: any Unifier,
  edit rng: Rng,
) -> Progress<Sentence>? fails GaveUp {
  claim if (old unifier).is_right(grammar.syntax) { unifier.is_right(grammar.syntax) }
  claim if succeeds and result is some(:found(_)) {
    @ends_in_word(grammar.lexicon.vocabulary.menus)
  }

  (syntax, menus) = (grammar.syntax, grammar.lexicon.vocabulary.menus[..])
  var budget = Budget { max_steps }
  @patience = Patience()
  @choices.clear()
  root = Goal {
    item: unifier.begin(syntax, category),
    category,
    after: syntax.stages[syntax.goal_stage(category)].after,
    parent: 0,
    root: 0,
  }

  unifier.open(syntax, 0)
  @open(syntax, menus, root, menus[Int(category)].spare_words(max_words), 1, unifier, edit rng)

  loop {
    invariant if (old unifier).is_right(syntax) { unifier.is_right(syntax) }

    match @find_match(syntax, menus, edit unifier, edit budget) {
      :found(Match { taken, known }) => {
        last = @choices.size - 1
        Choice { goal, spare_words, goals_left, .. } = @choices[last]
        state = known else unifier.keep_part(syntax, goal.item, taken.production)
        left = goals_left - 1 + taken.missing
        if left == 0 { return :found(@sentence(grammar, edit rng)) }

        next = @follow(syntax, last, taken, state, edit unifier)
        unifier.open(syntax, last + 1)
        @open(syntax, menus, next, spare_words - taken.extra_words, left, unifier, edit rng)
        if known is none and unifier.is_full() { return none }
      }
      :exhausted => return :exhausted
      :out_of_patience => return :out_of_patience
    }
  }
}

internal spec fn Generator.ends_in_word(self, menus: [Menu]) -> Bool {
  choice = @choices.last() else return false
  menu = menus.get(Int(choice.goal.category)) else return false
  menu.candidates.get(choice.taken)?.missing == 0
}

// Picks a spelling for each word of a finished tree.
fn Generator.sentence(self, grammar: Grammar, edit rng: Rng) -> Sentence {
  proved require @ends_in_word(grammar.lexicon.vocabulary.menus)

  menus = grammar.lexicon.vocabulary.menus[..]

  // The words' productions are gathered without a branch, which couldn't be foreseen.
  var words = List.filled(@choices.size, u32(0)), position: u32 = 0
  nodes = @choices.map(choice => {
    Goal { category, parent, root, .. } = choice.goal
    taken = menus[Int(category)].candidates[choice.taken]
    node = Node { production: taken.production, parent, root, position }
    words[position] = u32(taken.production)
    position += u32(Int(taken.missing == 0))
    node
  })

  words.truncate(position)
  grammar.lexicon.spell(edit words, edit rng)
  Sentence(grammar, nodes, words)
}

// Tries productions, and backs out of dead ends, until an attempt succeeds.
inline fn Generator.find_match(
  edit self,
  syntax: Syntax,
  menus: [Menu],
  edit unifier: any Unifier,
  edit budget: Budget,
) -> Progress<Match> fails GaveUp {
  proved require unifier.has_room(syntax)
  claim unifier.has_room(syntax)
  claim if (old unifier).is_right(syntax) { unifier.is_right(syntax) }

  // It only takes a word or a rule that agrees with the item that it's for.
  claim if succeeds and (old unifier).is_right(syntax) and result is :found(Match { taken, .. }) {
    @choices.last() is some(choice) and unifier.agrees(syntax, choice.goal.item, taken.production)
  }

  claim if succeeds and result is :found(Match { taken, .. }) and taken.missing == 0 {
    @ends_in_word(menus)
  }

  claim never allocates

  while not @choices.is_empty() {
    depth = @choices.size - 1
    edit choice = @choices[depth]
    menu = menus[Int(choice.goal.category)]
    loop {
      // Productions that are known to clash are passed over, but each still counts as a step.
      untried_count = choice.untried.remaining
      drawn = if choice.shortlist is some(shortlist) {
        choice.untried.next().map(number => menu.index.position(shortlist, number))
      } else {
        open_lanes = menu.used_lanes & ~unifier.clashing_lanes(choice.goal.item)
        choice.untried.next_in_lanes(menu.lanes, open_lanes)
      }

      budget.spend(untried_count - choice.untried.remaining)
      choice.taken = drawn else break
      candidate = menu.candidates[choice.taken]
      if candidate.extra_words > choice.spare_words { continue }
      match unifier.try_part(syntax, depth, choice.goal.item, candidate.production) {
        :known(state) => return :found(Match { taken: candidate, known: state })
        :fresh => return :found(Match { taken: candidate, known: none })
        :clash => if choice.taken < shared_lane {
          unifier.note_clash(choice.goal.item, Lane(choice.taken))
        }
      }
    }

    if not @patience.bear_dead_end() { return :out_of_patience }
    _ = @choices.pop()
  }

  :exhausted
}

// Returns the goal that comes after a choice, whose attempt gave `result`. There has to be one.
inline fn Generator.follow(
  self,
  syntax: Syntax,
  choice: Int,
  taken: Candidate,
  result: Item,
  edit unifier: any Unifier,
) -> Goal {
  proved require unifier.has_room(syntax)
  claim unifier.has_room(syntax)
  claim if (old unifier).is_right(syntax) { unifier.is_right(syntax) }

  if taken.missing > 0 {
    return Goal {
      item: result,
      category: taken.category,
      after: taken.after,
      parent: u32(choice),
      root: 1,
    }
  }

  // Each phrase that the word finishes tells the item above what it turned out to be.
  var goal = @choices[choice].goal, state = result
  loop {
    Stage { missing, category, after, .. } = syntax.stages[goal.after]
    if missing > 0 {
      return Goal { item: state, category, after, parent: goal.parent, root: goal.root + 1 }
    }

    goal = @choices[goal.parent].goal
    state = unifier.finish_part(syntax, goal.item, state)
  }
}

inline fn Generator.open(
  edit self,
  syntax: Syntax,
  menus: [Menu],
  goal: Goal,
  spare_words: Int,
  goals_left: Int,
  unifier: any Unifier,
  edit rng: Rng,
) {
  menu = menus[Int(goal.category)]
  shortlist = menu.index.shortlist(path => unifier.value_at(syntax, goal.item, path))
  untried = Shuffle(shortlist?.size else u32(menu.candidates.size), edit rng)
  @choices.push(Choice { goal, shortlist, untried, spare_words, goals_left })
}
