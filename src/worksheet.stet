// Makes a list of exercises on one topic. For each, it finds a tree, then a word set for each place
// around the blank, and then the spellings. Whether there's a wrong choice doesn't depend on that
// last step, so a large dictionary doesn't make it slower to learn that nothing is left.
part of machine

// Returns `count` exercises that meet a topic, of which no two have the same sentence or prompt.
// There are only fewer if no other could be added. Each exercise has `max_steps` to be found in.
pub fn Machine.worksheet(
  edit self,
  grammar: Grammar,
  category: Str,
  count: Size,
  topic: Topic,
  max_words: Size = default_max_words,
  max_choices: Positive = default_max_choices,
) -> List<Exercise> fails UnknownCategory | TopicError | GaveUp {
  claim if succeeds { result.size <= count }
  claim if succeeds {
    every exercise in result {
      1 <= exercise.wrong_choices.size <= max_choices and exercise.has_right_options()
    }
  }

  // So what's proved of a single exercise's wrong choices is true of these.
  claim before Exercise.new(asked, at, choices, _) {
    last Machine.draw_wrong_choices(_, asked, at, _, _, _) returned choices
  }

  // No exercise gives away another's answer.
  claim if succeeds {
    every later in 0..result.size {
      every earlier in 0..later {
        result[earlier].sentence.text() != result[later].sentence.text()
          and result[earlier].prompt() != result[later].prompt()
      }
    }
  }

  // A learner never meets a word from outside the lesson.
  claim if succeeds {
    every exercise in result { exercise.keeps_to(topic, grammar) }
  }

  root = find_category(grammar, category)
  checked = topic.check(grammar, find_category(grammar, topic.category))
  if not may_have_wrong_choices(grammar.syntax, grammar.lexicon.mentions, checked) { return [] }
  trees = TopicTrees(grammar, root, checked, max_words)
  if not trees.has_answers() { return [] }

  @turn_to(grammar)
  var exercises = List<Exercise>(), printed = Printed()
  var hunts = Hunts { fresh: Hunt { trees }, sweep: Hunt { trees } }
  while exercises.size < count {
    invariant every made in exercises {
      printed.sentences.has(made.sentence.text()) and printed.prompts.has(made.prompt())
    }

    (sentence, position) = @find_blank(grammar, checked, edit hunts, edit printed) else break
    if not sentence.spellings.all(word => checked.vocabulary.has_word(word)) {
      panic("a tree is spelled with the lesson's words")
    }

    wrong_choices =
      @draw_wrong_choices(sentence, position, max_choices, checked.practised, checked.vocabulary)
    if wrong_choices.is_empty() { panic("the search has seen a wrong choice for this blank") }
    printed.add(sentence, position)
    exercises.push(Exercise(sentence, position, wrong_choices, edit @rng))
  }

  exercises
}

spec fn Exercise.keeps_to(self, topic: Topic, grammar: Grammar) -> Bool {
  (every word in @sentence.spellings { topic.teaches(grammar, word) })
    and every choice in @wrong_choices {
      any word: SpellingId {
        @sentence.grammar.lexicon.spellings.spells(word, choice.word)
          and topic.teaches(grammar, word)
      }
    }
}

// A search through a topic's trees, which can stop and go on later.
data Hunt {
  trees: TopicTrees,
  has_started: Bool = false,
  site: Site? = none,
  // How many more times its steps and its patience start again, as it passes what's already
  // printed.
  free_passes: Int = 0,
}

spec fn Hunt.has_room(self, syntax: Syntax) -> Bool { not @has_started or @trees.has_room(syntax) }

// The tree that a hunt has come to.
data Site {
  tree: TreeWithBlank,
  // The ways to take a word set for each place around the blank.
  ways: Odometer,
  // The word sets that are still to be tried in the blank, or none if it's done with that way.
  untried: Shuffle? = none,
  has_near_miss: Bool = false,
}

// Starting afresh keeps exercises varied, but is slow to find the last few, or that there are none.
// So once an exercise has taken a while, that takes turns with one sweep, which lasts for the whole
// worksheet and only moves on from what has nothing left.
data Hunts { fresh: Hunt, sweep: Hunt }

// The sweep joins in after one part in this many of an exercise's steps.
const head_start = 64

// Finds a new sentence, and a blank in it that meets the topic and has a wrong choice.
fn Machine.find_blank(
  edit self,
  grammar: Grammar,
  topic: CheckedTopic,
  edit hunts: Hunts,
  edit printed: Printed,
) -> (Sentence, Int)? fails GaveUp {
  proved require hunts.sweep.has_room(grammar.syntax)
  claim hunts.sweep.has_room(grammar.syntax)
  claim printed.sentences == old printed.sentences and printed.prompts == old printed.prompts
  claim if succeeds and result is some((made, position)) {
    printed.lacks(made.text(), made.prompt(position, default_gap))
  }

  var budget = Budget { max_steps: @max_steps }, patience = Patience()
  var is_slow = false, is_sweeping = false
  loop {
    hunts.fresh.has_started = false
    edit hunt = if is_sweeping { hunts.sweep } else { hunts.fresh }
    match @go_on(grammar, topic, edit hunt, edit printed, edit patience, edit budget) {
      :found(blank) => {
        // The sweep will meet this sentence once for each place that the blank can have.
        hunts.sweep.free_passes += blank.0.word_count()
        return blank
      }
      :exhausted => return none
      :out_of_patience => patience.start_next_run()
    }

    is_slow |= budget.spent >= @max_steps / head_start
    is_sweeping = is_slow and not is_sweeping
  }
}

fn Machine.go_on(
  edit self,
  grammar: Grammar,
  topic: CheckedTopic,
  edit hunt: Hunt,
  edit printed: Printed,
  edit patience: Patience,
  edit budget: Budget,
) -> Progress<(Sentence, Int)> fails GaveUp {
  proved require hunt.has_room(grammar.syntax)
  claim hunt.has_room(grammar.syntax)
  claim printed.sentences == old printed.sentences and printed.prompts == old printed.prompts
  claim if succeeds and result is :found((made, position)) {
    printed.lacks(made.text(), made.prompt(position, default_gap))
  }

  (syntax, vocabulary) = (grammar.syntax, topic.vocabulary)
  if not replace(edit hunt.has_started, true) {
    hunt.trees.restart(syntax, edit @rng)
    hunt.site = none
  }

  loop {
    edit site = hunt.site else {
      tree = match hunt.trees.find_next(syntax, edit patience, edit budget, edit @rng) {
        :found(found) => found
        :exhausted => return :exhausted
        :out_of_patience => return :out_of_patience
      }

      ways = Odometer(List.filled_by(tree.tree.words.size - 1, at => {
        vocabulary.shuffle_sets_of(tree.other(at), edit @rng)
      }))

      hunt.site = Site { tree, ways }
      continue
    }

    if site.untried is none and not site.ways.turn() {
      hunt.site = none
      continue
    }

    budget.spend()
    answers = hunt.trees.answers_for(site.tree)
    sets = site.sets(vocabulary)
    spelled =
      printed.spell_anew(grammar, vocabulary, site.tree, answers, sets, edit budget, edit @rng)
    if spelled is some(sentence) {
      match @look_for_wrong_choice(sentence, edit site, topic, edit patience, edit budget) {
        :found => return :found((sentence, site.tree.position))
        :all_fit => site.untried = none
        :no_near_miss => hunt.site = none
        :out_of_patience => return :out_of_patience
      }
    } else {
      site.untried = none
      if hunt.free_passes > 0 {
        hunt.free_passes -= 1
        (budget.spent, patience) = (0, Patience())
      }
    }

    if not patience.bear_dead_end() { return :out_of_patience }
  }
}

fn Site.sets(self, vocabulary: Vocabulary) -> List<WordSetId> {
  List.filled_by(@ways.numbers.size, at => vocabulary.sets_of(@tree.other(at))[@ways.numbers[at]])
}

type Prospect =
  | found
  // Some words break one agreement of the tree, but each can be read so that it fits among these.
  | all_fit
  // No word does, so it's no use to spell the tree another way.
  | no_near_miss
  | out_of_patience

// The parses count toward `budget`, since one search may look at a great many blanks. A wrong
// choice stays untried, so that the site finds it again for its next spelling.
fn Machine.look_for_wrong_choice(
  edit self,
  sentence: Sentence,
  edit site: Site,
  topic: CheckedTopic,
  edit patience: Patience,
  edit budget: Budget,
) -> Prospect fails GaveUp {
  Grammar { syntax, lexicon } = sentence.grammar
  CheckedTopic { practised, vocabulary, .. } = topic
  position = site.tree.position
  @workspace.blank.open(sentence, position)
  if not @workspace.blank.may_clash_at(syntax, practised) { return :no_near_miss }

  sets = vocabulary.sets_in(@workspace.blank.category)
  var untried = site.untried else Shuffle(u32(sets.size), edit @rng), is_patient = true
  loop {
    site.untried = untried
    if not is_patient { return :out_of_patience }
    at = untried.next() else break
    budget.spend()
    word = vocabulary.word_sets.row(sets[at])[0]
    allowed = vocabulary.readings_of(sentence.grammar, word)
    if @workspace.blank.near_miss(syntax, lexicon.kinds[word], allowed, practised) is none {
      continue
    }

    site.has_near_miss = true
    words = sentence.spellings_with(position, word)
    parsed = @workspace.parse(sentence.grammar, sentence.category(), words)
    budget.spend(@workspace.last_parse_steps())
    if parsed is none { return :found }
    is_patient = patience.bear_dead_end()
  }

  if site.has_near_miss { :all_fit } else { :no_near_miss }
}
