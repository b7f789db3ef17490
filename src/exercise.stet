// Finds the wrong choices for a blank, and makes exercises of them.
part of machine

// A word that doesn't fit, with the one agreement that a closest reading of it breaks.
pub data WrongChoice { word: Text, clash: Clash }

// A sentence with one word to be filled in. `options` has that word and the wrong ones, shuffled.
pub type Exercise {
  pub readonly sentence: Sentence,
  pub readonly position: Int,
  pub readonly wrong_choices: List<WrongChoice>,
  pub readonly options: List<Text>,
}

inline fn Exercise.new(
  take sentence: Sentence,
  position: Int,
  take wrong_choices: List<WrongChoice>,
  edit rng: Rng,
) -> Exercise {
  var options = List.filled_by(wrong_choices.size + 1, at => {
    Text(
      if wrong_choices.get(at) is some(choice) { choice.word[..] } else { sentence.word(position) }
    )
  })

  rng.shuffle(edit options)
  Exercise { sentence, position, wrong_choices, options }
}

pub fn Exercise.answer(self) -> Str { @sentence.word(@position) }

// Returns the sentence with `gap` in place of the answer.
pub fn Exercise.prompt(self, gap: Str = default_gap) -> Text { @sentence.prompt(@position, gap) }

// Whether the learner is shown the answer and the wrong choices, and nothing else.
spec fn Exercise.has_right_options(self) -> Bool {
  answer = @sentence.spellings.get(@position) else return false
  spellings = @sentence.grammar.lexicon.spellings
  @options.size == @wrong_choices.size + 1
    and (any option in @options { spellings.spells(answer, option) })
    and (every choice in @wrong_choices { @options.has(choice.word) })
    and every option in @options {
      spellings.spells(answer, option) or any choice in @wrong_choices { choice.word == option }
    }
}

pub data NoWrongChoice { max_sentences: Int }

NoWrongChoice is Shown {
  fn text(self) -> Text {
    "no word had a wrong choice in {@max_sentences} sentences, which is max_sentences"
  }
}

pub type Positive = Int where it >= 1

// Generates a sentence, and picks one of its words that has wrong choices. The exercise has from
// one to `max_choices` of them. A sentence that has none is passed over.
pub fn Machine.exercise(
  edit self,
  grammar: Grammar,
  category: Str,
  max_words: Size = default_max_words,
  max_choices: Positive = default_max_choices,
  max_sentences: Size = 100,
) -> Exercise fails UnknownCategory | NoSentence | NoWrongChoice | GaveUp {
  claim if succeeds { 1 <= result.wrong_choices.size <= max_choices }
  claim if succeeds {
    @are_wrong(result.sentence, result.position, result.wrong_choices)
  }

  claim if succeeds { result.has_right_options() }

  for _ in 0..max_sentences {
    sentence = @generate(grammar, category, max_words)
    for spelling in sentence.spellings { grammar.lexicon.prefetch(spelling) }
    for position in Shuffle(u32(sentence.word_count()), edit @rng) {
      wrong_choices = @wrong_choices(sentence, position, max_choices)
      if wrong_choices.is_empty() { continue }
      return Exercise(sentence, position, wrong_choices, edit @rng)
    }
  }

  fail NoWrongChoice { max_sentences }
}

// Some spellings that have the same readings, and those of them that haven't been drawn.
data Pool { set: WordSetId, undrawn: Shuffle }

// Returns different words that each break one agreement at `position`. There are `max_choices` of
// them, unless the dictionary has fewer. Other forms of the right word come first.
pub fn Machine.wrong_choices(
  edit self,
  sentence: Sentence,
  position: Int,
  max_choices: Positive = default_max_choices,
) -> List<WrongChoice> fails GaveUp {
  require 0 <= position < sentence.word_count()
  claim if succeeds {
    result.size <= max_choices and @are_wrong(sentence, position, result)
  }

  @draw_wrong_choices(sentence, position, max_choices, [], sentence.grammar.lexicon.vocabulary)
}

// The same, for just the agreements at one path of the word or under it, and just these words.
fn Machine.draw_wrong_choices(
  edit self,
  sentence: Sentence,
  position: Int,
  max_choices: Positive,
  practised: [Symbol],
  vocabulary: Vocabulary,
) -> List<WrongChoice> fails GaveUp {
  require 0 <= position < sentence.word_count()
  claim if succeeds {
    result.size <= max_choices and @are_wrong(sentence, position, result)
  }

  claim if succeeds { @are_under(sentence, result, practised) }
  claim if succeeds { are_from(vocabulary, sentence.grammar, result) }

  lexicon = sentence.grammar.lexicon
  lexicon.list_forms(sentence.spellings[position], vocabulary, edit @forms)
  @turn_to(sentence.grammar)
  @workspace.blank.open(sentence, position)
  @offered.clear()
  var found = List<WrongChoice>()
  @rng.shuffle(edit @forms)
  for at in 0..@forms.size {
    // The prover can find this by itself, but only by a long search.
    invariant @are_wrong(sentence, position, found) and @are_under(sentence, found, practised)

    if found.size == max_choices { break }
    _ = @offer(sentence, @forms[at], practised, vocabulary, edit found)
  }

  // If one word of a set isn't a wrong choice then none is, so each set is tried once. Those that
  // gave a choice then take turns, which keeps the mistakes varied.
  sets = vocabulary.sets_in(@workspace.blank.category)
  var untried = Shuffle(u32(sets.size), edit @rng), fruitful = Deque<Pool>()
  while found.size < max_choices {
    // This shortens the prover's search too.
    invariant @are_wrong(sentence, position, found) and @are_under(sentence, found, practised)

    var pool = if untried.next() is some(at) {
      Pool {
        set: sets[at],
        undrawn: Shuffle(u32(vocabulary.word_sets.row(sets[at]).size), edit @rng),
      }
    } else {
      fruitful.pop_front() else break
    }

    drawn = pool.undrawn.next() else continue
    is_wrong =
      @offer(sentence, vocabulary.word_sets.row(pool.set)[drawn], practised, vocabulary, edit found)
    if is_wrong and pool.undrawn.remaining > 0 { fruitful.push_back(pool) }
  }

  found
}

// Whether the parser has found no sentence with any of these words in this place, and each one's
// clash is the only one that its closest reading has.
spec fn Machine.are_wrong(self, sentence: Sentence, position: Int, choices: [WrongChoice]) -> Bool {
  @workspace.blank.is_open_at(sentence, position) and every choice in choices {
    any word: SpellingId {
      sentence.grammar.lexicon.spellings.spells(word, choice.word)
        and @workspace.has_ruled_out(sentence, position, word)
        and @workspace.blank.is_explanation(sentence, word, [choice.clash])
    }
  }
}

// Whether each one's clash is at this path of its word, or under it.
spec fn Machine.are_under(
  self,
  sentence: Sentence,
  choices: [WrongChoice],
  path: [Symbol],
) -> Bool {
  every choice in choices {
    @workspace.blank.quotes_under(sentence.grammar.syntax, choice.clash, path)
  }
}

spec fn are_from(vocabulary: Vocabulary, grammar: Grammar, choices: [WrongChoice]) -> Bool {
  every choice in choices {
    any word: SpellingId {
      grammar.lexicon.spellings.spells(word, choice.word) and vocabulary.has_word(word)
    }
  }
}

// Returns whether a word is a wrong choice for the open blank, and if it is, adds it to `found`.
inline fn Machine.offer(
  edit self,
  sentence: Sentence,
  spelling: SpellingId,
  practised: [Symbol],
  vocabulary: Vocabulary,
  edit found: List<WrongChoice>,
) -> Bool fails GaveUp {
  proved require @workspace.is_open_in(sentence)
  claim @workspace.is_open_in(sentence)
    and @workspace.blank.position == old @workspace.blank.position
  claim found.size <= old found.size + 1
  claim if (old self).are_wrong(sentence, @workspace.blank.position, old found) {
    @are_wrong(sentence, @workspace.blank.position, found)
  }

  claim if (old self).are_under(sentence, old found, practised) {
    @are_under(sentence, found, practised)
  }

  claim if are_from(vocabulary, sentence.grammar, old found) {
    are_from(vocabulary, sentence.grammar, found)
  }

  // A word is only added after a parse of the whole sentence with its kind has found nothing.
  claim before Blank.explain(_, _, explained, _) {
    last Workspace.is_sentence(_, _, sentence.grammar.lexicon.kinds[explained]) returned false
  }

  lexicon = sentence.grammar.lexicon
  allowed = vocabulary.readings_of(sentence.grammar, spelling)
  reading = @workspace.wrong_reading(sentence, lexicon.kinds[spelling], allowed, practised)
    else return false
  if not @offered.add(spelling) { return true }

  [clash] =
    take @workspace.blank.explain(sentence, spelling, reading) else panic("it breaks one agreement")
  found.push(WrongChoice { word: lexicon.spellings.text(spelling), clash })
  true
}

// The words that one call has found. There are usually so few that searching them beats hashing.
type Offered { first: List<SpellingId> = [], rest: Set<SpellingId> = Set() }

const few_words = 16

inline fn Offered.clear(edit self) {
  @first.clear()
  if not @rest.is_empty() { @rest = Set() }
}

// Returns false if it has the word already.
inline fn Offered.add(edit self, spelling: SpellingId) -> Bool {
  if @first.has(spelling) { return false }
  if @first.size == few_words { return @rest.add(spelling) }
  @first.push(spelling)
  true
}
