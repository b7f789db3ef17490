// Makes a list of exercises on one topic. For each, it finds a frame (src/frames.stet) and then
// spells it. Whether there's a wrong choice doesn't depend on the spellings, so a large dictionary
// doesn't make it slower to learn that nothing is left.
part of machine

// Returns `count` exercises that meet a topic, of which no two have the same sentence or prompt.
// There are only fewer if no other could be added. Each exercise has `max_steps` to be found in.
pub fn Machine.worksheet(
  edit self,
  grammar: Grammar,
  category: Str,
  count: Size,
  topic: Topic,
  max_words: Size = default_max_words,
  max_choices: Positive = default_max_choices,
) -> List<Exercise> fails UnknownCategory | TopicError | GaveUp {
  claim if succeeds { result.size <= count }
  claim if succeeds {
    every exercise in result {
      1 <= exercise.wrong_choices.size <= max_choices and exercise.has_right_options()
    }
  }

  // So what's proved of a single exercise's wrong choices is true of these.
  claim before Exercise.new(asked, at, choices, _) {
    last Machine.draw_wrong_choices(_, asked, at, _, _, _) returned choices
  }

  // No exercise gives away another's answer.
  claim if succeeds {
    every later in 0..result.size {
      every earlier in 0..later {
        result[earlier].sentence.text() != result[later].sentence.text()
          and result[earlier].prompt() != result[later].prompt()
      }
    }
  }

  // A learner never meets a word from outside the lesson.
  claim if succeeds {
    every exercise in result { exercise.keeps_to(topic, grammar) }
  }

  root = find_category(grammar, category)
  checked = topic.check(grammar, find_category(grammar, topic.category))
  if not may_have_wrong_choices(grammar.syntax, grammar.lexicon.mentions, checked) { return [] }
  trees = TopicTrees(grammar, root, checked, max_words)
  if not trees.has_answers() { return [] }

  @turn_to(grammar)
  var exercises = List<Exercise>(), printed = Printed()
  var searches = Searches { fresh: Frames(trees), sweep: Frames(trees) }
  while exercises.size < count {
    invariant every made in exercises {
      printed.sentences.has(made.sentence.text()) and printed.prompts.has(made.prompt())
    }

    (sentence, position) = @find_blank(grammar, checked, edit searches, edit printed) else break
    if not sentence.spellings.all(word => checked.vocabulary.has_word(word)) {
      panic("a tree is spelled with the lesson's words")
    }

    wrong_choices =
      @draw_wrong_choices(sentence, position, max_choices, checked.practised, checked.vocabulary)
    if wrong_choices.is_empty() { panic("the search has seen a wrong choice for this blank") }
    printed.add(sentence, position)
    exercises.push(Exercise(sentence, position, wrong_choices, edit @rng))
  }

  exercises
}

spec fn Exercise.keeps_to(self, topic: Topic, grammar: Grammar) -> Bool {
  (every word in @sentence.spellings { topic.teaches(grammar, word) })
    and every choice in @wrong_choices {
      any word: SpellingId {
        @sentence.grammar.lexicon.spellings.spells(word, choice.word)
          and topic.teaches(grammar, word)
      }
    }
}

// Starting afresh keeps exercises varied, but is slow to find the last few, or that there are none.
// So once an exercise has taken a while, that takes turns with one sweep, which lasts for the whole
// worksheet and only moves on from what has nothing left.
data Searches {
  fresh: Frames,
  sweep: Frames,
  // How many more times the sweep can earn a new budget, by passing a frame that's already printed.
  renewals: Int = 0,
}

// Which search has the next run. The fresh one runs alone until its head start is over.
type WhoseTurn = fresh_alone | sweep | fresh

table next_turn(turn: WhoseTurn, is_head_start_over: Bool) -> WhoseTurn {
  :fresh_alone | false => :fresh_alone
  :fresh_alone | true  => :sweep
  :sweep       | _     => :fresh
  :fresh       | _     => :sweep
}

fn head_start_steps(max_steps: Size) -> Size { max_steps / 64 }

// Finds a new sentence, and a blank in it that meets the topic and has a wrong choice.
fn Machine.find_blank(
  edit self,
  grammar: Grammar,
  topic: CheckedTopic,
  edit searches: Searches,
  edit printed: Printed,
) -> (Sentence, Int)? fails GaveUp {
  proved require searches.sweep.has_room(grammar.syntax)
  claim searches.sweep.has_room(grammar.syntax)
  claim printed.sentences == old printed.sentences and printed.prompts == old printed.prompts
  claim if succeeds and result is some((made, position)) {
    printed.lacks(made.text(), made.prompt(position, default_gap))
  }

  var budget = Budget { max_steps: @max_steps }, patience = Patience()
  var turn = WhoseTurn.fresh_alone
  searches.fresh.restart()
  loop {
    edit frames = if turn is :sweep { searches.sweep } else { searches.fresh }
    outcome = @try_next_frame(grammar, topic, edit frames, edit printed, edit patience, edit budget)
    if outcome is :already_printed and turn is :sweep and searches.renewals > 0 {
      searches.renewals -= 1
      (budget, patience) = (Budget { max_steps: @max_steps }, Patience())
    }

    match take outcome {
      :found(sentence, position) => {
        // The sweep will meet this sentence once for each place that the blank can have.
        searches.renewals += sentence.word_count()
        return (sentence, position)
      }
      :no_frame_left => return none
      :already_printed | :no_wrong_choice => if patience.bear_dead_end() { continue }
      :out_of_patience => {}
    }

    patience.start_next_run()
    turn = next_turn(turn, budget.spent >= head_start_steps(@max_steps))
    searches.fresh.restart()
  }
}

type FrameOutcome =
  // A sentence, and the position of its blank.
  | found(Sentence, Int)
  | already_printed
  | no_wrong_choice
  | no_frame_left
  | out_of_patience

fn Machine.try_next_frame(
  edit self,
  grammar: Grammar,
  topic: CheckedTopic,
  edit frames: Frames,
  edit printed: Printed,
  edit patience: Patience,
  edit budget: Budget,
) -> FrameOutcome fails GaveUp {
  proved require frames.has_room(grammar.syntax)
  claim frames.has_room(grammar.syntax)
  claim printed.sentences == old printed.sentences and printed.prompts == old printed.prompts
  claim if succeeds and result is :found(made, position) {
    printed.lacks(made.text(), made.prompt(position, default_gap))
  }

  (syntax, vocabulary) = (grammar.syntax, topic.vocabulary)
  (frame, trial) = match frames.take_next(
    syntax,
    vocabulary,
    edit patience,
    edit budget,
    edit @rng,
  ) {
    :found(next) => next
    :exhausted => return :no_frame_left
    :out_of_patience => return :out_of_patience
  }

  budget.spend()
  answers = frames.trees.answers_for(frame.outline)
  sentence = printed.spell_anew(grammar, vocabulary, frame, answers, edit budget, edit @rng) else {
    frames.go_past(frame)
    return :already_printed
  }

  position = frame.outline.position
  match @look_for_wrong_choice(sentence, position, topic, trial, edit patience, edit budget) {
    :wrong_choice(untried) => {
      frames.stay_at(frame, untried)
      :found(sentence, position)
    }
    :out_of_patience(untried) => {
      frames.stay_at(frame, untried)
      :out_of_patience
    }
    :near_misses_all_fit => {
      frames.go_past(frame)
      :no_wrong_choice
    }
    // The tree's other frames can't have one either, so this one isn't given back.
    :no_near_miss => :no_wrong_choice
  }
}

// What came of trying words in a blank. A *near miss* breaks one agreement of the tree, at the
// practised path. It's a wrong choice unless the sentence can be read another way, so that it fits.
type TrialOutcome =
  // These two have the word sets that are still to be tried. A wrong choice's own is the first of
  // them, so that it's found again at once for the frame's next spelling.
  | wrong_choice(Shuffle)
  | out_of_patience(Shuffle)
  | near_misses_all_fit
  | no_near_miss

// The parses count toward `budget`, since one search may look at a great many blanks.
fn Machine.look_for_wrong_choice(
  edit self,
  sentence: Sentence,
  position: Int,
  topic: CheckedTopic,
  trial: Trial,
  edit patience: Patience,
  edit budget: Budget,
) -> TrialOutcome fails GaveUp {
  Grammar { syntax, lexicon } = sentence.grammar
  CheckedTopic { practised, vocabulary, .. } = topic
  @workspace.blank.open(sentence, position)
  if not @workspace.blank.may_clash_at(syntax, practised) { return :no_near_miss }

  sets = vocabulary.sets_in(@workspace.blank.category)
  var has_near_miss = trial is :paused(_)
  var untried = if trial is :paused(rest) { rest } else { Shuffle(u32(sets.size), edit @rng) }
  loop {
    from_here = untried
    at = untried.next() else break
    budget.spend()
    word = vocabulary.word_sets.row(sets[at])[0]
    allowed = vocabulary.readings_of(sentence.grammar, word)
    if @workspace.blank.near_miss(syntax, lexicon.kinds[word], allowed, practised) is none {
      continue
    }

    has_near_miss = true
    words = sentence.spellings_with(position, word)
    parsed = @workspace.parse(sentence.grammar, sentence.category(), words)
    budget.spend(@workspace.last_parse_steps())
    if parsed is none { return :wrong_choice(from_here) }
    if not patience.bear_dead_end() { return :out_of_patience(untried) }
  }

  if has_near_miss { :near_misses_all_fit } else { :no_near_miss }
}
