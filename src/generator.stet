// Finds a random derivation, from the top down and from left to right. It backtracks, so it finds
// one whenever one exists and the budget lasts.
import random { Rng }
import ./budget { Budget, GaveUp }
import ./grammar { Grammar }
import ./lexicon { Lexicon, shared_lane }
import ./memo { Memo, StateId }
import ./sentence { Node, Sentence }
import ./shuffle { Shuffle }
import ./syntax { CategoryId, Expansion, Stage, StageId, Syntax }

// The dead ends that the shortest run may meet before the search starts again.
const least_patience = 16

// An item whose next part is to be made. All that the sentence so far asks of that part is in the
// item's features, so backtracking has nothing to undo.
data Goal {
  item: StateId,
  // The part's category, and the item's stage once it has that part.
  category: CategoryId,
  after: StageId,
  // The choice that took the item's rule, and the part's root in that rule.
  parent: u32,
  root: u32,
}

data Choice {
  goal: Goal,
  untried: Shuffle,
  // What it took, and where that entry's spellings are in the lexicon.
  expansion: u32 = 0,
  entry: u32 = 0,
  // How many words the sentence can gain, beyond the fewest that its goals need.
  spare_words: Int,
  // How many phrases are still to be made, including this one.
  goals_left: Int,
}

// A match has no state yet if the memo has still to keep it.
type Progress = matched(Expansion, StateId?) | exhausted | out_of_patience

internal type Generator {
  // After a search, these are its tree in preorder.
  choices: List<Choice> = [],
  patience: Int = 0,
}

internal fn Generator.new() -> Generator { Generator {} }

// Fills in `choices`, or returns false if the category has no phrase that's short enough.
internal fn Generator.search(
  edit self,
  syntax: Syntax,
  lexicon: Lexicon,
  category: CategoryId,
  max_words: Size,
  edit memo: Memo,
  edit rng: Rng,
  edit budget: Budget,
) -> Bool fails GaveUp {
  // After a bad early choice, backtracking would try every way to fill the words between it and the
  // clash. So the search starts again now and then, after runs of Luby's lengths (1, 1, 2, 1, 1, 2,
  // 4 and so on), which grow until one is long enough to try everything.
  var round = 1, run_length = 1, code_needed = 0
  loop {
    @patience = least_patience * run_length
    @choices.clear()
    root = Goal {
      item: memo.goal(syntax, category),
      category,
      after: syntax.goal_stage(category).after,
      parent: 0,
      root: 0,
    }

    @open(lexicon, root, max_words - category.shortest, 1, edit rng)

    loop {
      match @find_match(syntax, lexicon, edit memo, edit budget) {
        :matched(taken, known) => {
          last = @choices.size - 1
          Choice { goal, spare_words, goals_left, .. } = @choices[last]
          state = known else memo.keep(syntax, goal.item, u32(taken.production))
          left = goals_left - 1 + taken.missing
          if left == 0 { return true }

          next = @follow(syntax, last, taken, state, edit memo)
          @open(lexicon, next, spare_words - taken.extra_words, left, edit rng)
          if known is none and memo.is_full() and memo.code_size() > 2 * code_needed {
            @start_memo_again(syntax, category, edit memo)
            code_needed = memo.code_size()
          }
        }
        :exhausted => return false
        :out_of_patience => break
      }
    }

    (round, run_length) = if round % (2 * run_length) == 0 {
      (round, 2 * run_length)
    } else {
      (round + 1, 1)
    }
  }
}

// Picks a spelling for each word of the last search's tree.
internal fn Generator.sentence(self, grammar: Grammar, edit rng: Rng) -> Sentence {
  Grammar { syntax, lexicon } = grammar

  // The words' entries are gathered without a branch, which couldn't be foreseen.
  var words = List.filled(@choices.size, u32(0)), position: u32 = 0
  nodes = @choices.map(choice => {
    Goal { parent, root, .. } = choice.goal
    taken = choice.taken(syntax)
    node = Node { production: taken.production, parent, root, position }
    words[position] = choice.entry
    position += u32(Int(taken.missing == 0))
    node
  })

  words.truncate(position)
  for edit word in words {
    spellings = lexicon.words.row(word)
    word = spellings[rng.below(spellings.size)]
    lexicon.spellings.prefetch(word)
  }

  Sentence(grammar, nodes, words)
}

inline fn Choice.taken(self, syntax: Syntax) -> Expansion {
  syntax.categories[@goal.category].expansions[@expansion]
}

// Tries productions, and backs out of dead ends, until an attempt succeeds.
inline fn Generator.find_match(
  edit self,
  syntax: Syntax,
  lexicon: Lexicon,
  edit memo: Memo,
  edit budget: Budget,
) -> Progress fails GaveUp {
  claim never allocates

  while not @choices.is_empty() {
    edit choice = @choices[@choices.size - 1]
    category = choice.goal.category
    shelf = lexicon.shelves[Int(category)]
    loop {
      // Entries that are known to clash are passed over, but each still counts as a step.
      untried_count = choice.untried.remaining
      open_lanes = shelf.used_lanes & ~memo.clashing_lanes_of(choice.goal.item)
      drawn = choice.untried.next_in_lanes(shelf.lanes, open_lanes)
      budget.spend(untried_count - choice.untried.remaining)
      at = drawn else break

      lane = shelf.lanes[at]
      choice.expansion = if lane == shared_lane { shelf.positions[at] } else { lane }
      expansion = category.expansions[choice.expansion]
      if expansion.extra_words > choice.spare_words { continue }
      choice.entry = shelf.first_entry + at
      lexicon.words.prefetch(choice.entry)
      match memo.attempt(syntax, choice.goal.item, u32(expansion.production)) {
        :known(state) => return :matched(expansion, state)
        :fresh => return :matched(expansion, none)
        :clash => if lane != shared_lane { memo.clashing_lanes_of(choice.goal.item) |= 1 << lane }
      }
    }

    if @patience == 0 { return :out_of_patience }
    @patience -= 1
    _ = @choices.pop()
  }

  :exhausted
}

// Returns the goal that comes after a choice, whose attempt gave `result`. There has to be one.
inline fn Generator.follow(
  self,
  syntax: Syntax,
  choice: Int,
  taken: Expansion,
  result: StateId,
  edit memo: Memo,
) -> Goal {
  if taken.missing > 0 {
    return Goal {
      item: result,
      category: taken.category,
      after: taken.after,
      parent: u32(choice),
      root: 1,
    }
  }

  // Each phrase that the word finishes tells the item above what it turned out to be.
  var goal = @choices[choice].goal, state = result
  loop {
    Stage { missing, category, after, .. } = syntax.stages[goal.after]
    if missing > 0 {
      return Goal { item: state, category, after, parent: goal.parent, root: goal.root + 1 }
    }

    goal = @choices[goal.parent].goal
    state =
      memo.combine(syntax, goal.item, state) else panic("a phrase agrees with what it was made for")
  }
}

inline fn Generator.open(
  edit self,
  lexicon: Lexicon,
  goal: Goal,
  spare_words: Int,
  goals_left: Int,
  edit rng: Rng,
) {
  entry_count = lexicon.shelves[Int(goal.category)].entry_count
  @choices.push(Choice { goal, untried: Shuffle(entry_count, edit rng), spare_words, goals_left })
}

// Drops what dead ends have left in the memo, so that a long search needs only so much memory.
fn Generator.start_memo_again(edit self, syntax: Syntax, category: CategoryId, edit memo: Memo) {
  memo.empty(syntax)
  @choices[0].goal.item = memo.goal(syntax, category)
  for at in 0..@choices.size - 1 {
    taken = @choices[at].taken(syntax)
    result = memo.combine(syntax, @choices[at].goal.item, u32(taken.production))
      else panic("an attempt that succeeded does so again")
    @choices[at + 1].goal = @follow(syntax, at, taken, result, edit memo)
  }
}
