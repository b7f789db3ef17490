// The calls that a program makes once it has a grammar.
import random { Rng }
import ./blank { Blank }
import ../budget { Budget, GaveUp }
import ../bytecode { Interpreter }
import ./chart { Chart }
import ../clash { Clash, Verdict }
import ../machine { NoSentence, NoWrongChoice, Positive, UnknownCategory, WrongChoice }
import ./generator { find_derivation }
import ./grammar { CategoryId, Grammar, ProductionId, SpellingId, Tables, WordSetId }
import ./sentence { Sentence }
import ./shuffle { Shuffle }

const default_max_words = 12
const default_max_choices = 3

// Scratch space and a source of random numbers. Keep one and reuse it, with any grammars. The same
// seed and the same calls give the same results.
pub type Machine {
  rng: Rng,
  max_steps: Size,
  interpreter: Interpreter = Interpreter(),
  chart: Chart = Chart(),
  blank: Blank = Blank(),
}

// One search, to generate a sentence or to parse one, fails with GaveUp after `max_steps`. A step
// is trying a word or a rule, or keeping one feature of a parsed phrase.
pub fn Machine.new(seed: i128, max_steps: Size = 10_000_000) -> Machine {
  Machine { rng: random.new(seed), max_steps }
}

// Returns a random sentence of this category.
pub fn Machine.generate(
  edit self,
  grammar: Grammar,
  category: Str,
  max_words: Size = default_max_words,
) -> Sentence fails UnknownCategory | NoSentence | GaveUp {
  root = find_category(grammar, category)
  derivation = find_derivation(grammar.tables, root, max_words, @max_steps, edit @rng)
    else fail NoSentence { max_words }

  spellings = derivation.filter_map(id => {
    :words(words) = grammar.tables.productions[id].kind else return none
    words[@rng.below(words.size)]
  })

  Sentence(grammar, derivation, spellings)
}

// Reads words that have spaces between them. Returns none unless the grammar knows them all, and
// they make a sentence of this category. If they do so in several ways, one of those is taken.
pub fn Machine.parse(edit self, grammar: Grammar, category: Str, text: Str) -> Sentence?
    fails UnknownCategory | GaveUp {
  root = find_category(grammar, category)
  var spellings = List<SpellingId>()
  for word in text.words() { spellings.push(try grammar.tables.spelling_ids.get(word)) }

  is_phrase = @derive(grammar.tables, root, spellings) is not none
  derivation = @derive(grammar.trimmed.tables, root, spellings)
  expect (derivation is not none) == is_phrase
  Sentence(grammar, try derivation, spellings)
}

// Says whether a word can take the place of the one at `position`, and if it can't, why.
pub fn Machine.judge(edit self, sentence: Sentence, position: Int, word: Str) -> Verdict
    fails GaveUp {
  require 0 <= position < sentence.word_count()

  tables = sentence.grammar.tables
  spelling = tables.spelling_ids.get(word) else return :unknown_word
  @blank.open(sentence, position)
  closest = @blank.closest(tables, tables.spellings[spelling].readings)
  if closest is some(miss) and miss.broken == 0 { return :fits }

  words = sentence.spellings_with(position, spelling)
  if @is_sentence(sentence, words) { return :fits }
  miss = closest else return :wrong_category(tables.categories[@blank.category(tables)].name)
  :clashes(@blank.explain(tables, miss.reading, words))
}

// A word that clashes with the sentence as it was made may still fit, if it or its neighbors are
// read another way. Only a full parse can rule that out.
fn Machine.is_sentence(edit self, like: Sentence, words: [SpellingId]) -> Bool fails GaveUp {
  Grammar { tables, trimmed } = like.grammar
  root = tables.productions[like.derivation[0]].category
  answer = @derive(tables, root, words) is not none

  // Unless a rule keeps a marker, the real machine owes an answer whenever the written rules give
  // one.
  derivation = @derive(trimmed.tables, root, words) catch gave_up {
    if trimmed.has_marker { fail gave_up }
    return answer
  }

  expect (derivation is not none) == answer
  answer
}

fn Machine.derive(
  edit self,
  tables: Tables,
  root: CategoryId,
  words: [SpellingId],
) -> List<ProductionId>? fails GaveUp {
  var budget = Budget { max_steps: @max_steps }
  @chart.parse(tables, root, words, edit @interpreter, edit budget)
}

fn find_category(grammar: Grammar, category: Str) -> CategoryId fails UnknownCategory {
  grammar.tables.category_ids.get(category) else fail UnknownCategory { category }
}

// A sentence with one word to be filled in. `options` has that word and the wrong ones, shuffled.
pub type Exercise {
  pub readonly sentence: Sentence,
  pub readonly position: Int,
  pub readonly wrong_choices: List<WrongChoice>,
  pub readonly options: List<Text>,
}

pub fn Exercise.answer(self) -> Str { @sentence.word(@position) }

// Returns the sentence with `gap` in place of the answer.
pub fn Exercise.prompt(self, gap: Str = "___") -> Text {
  var words = @sentence.words()
  words[@position] = gap
  words.join(" ")
}

// Generates a sentence, and picks one of its words that has wrong choices. The exercise has from
// one to `max_choices` of them. A sentence that has none is passed over.
pub fn Machine.exercise(
  edit self,
  grammar: Grammar,
  category: Str,
  max_words: Size = default_max_words,
  max_choices: Positive = default_max_choices,
  max_sentences: Size = 100,
) -> Exercise fails UnknownCategory | NoSentence | NoWrongChoice | GaveUp {
  for _ in 0..max_sentences {
    sentence = @generate(grammar, category, max_words)
    for position in Shuffle(u32(sentence.word_count()), edit @rng) {
      wrong_choices = @wrong_choices(sentence, position, max_choices)
      if wrong_choices.is_empty() { continue }

      var options = wrong_choices.map(choice => choice.word)
      options.push(sentence.word(position))
      @rng.shuffle(edit options)
      return Exercise { sentence, position, wrong_choices, options }
    }
  }

  fail NoWrongChoice { max_sentences }
}

// Some spellings that have the same readings, and those of them that haven't been drawn.
data Pool { set: WordSetId, undrawn: Shuffle }

// Returns different words that each break one agreement at `position`. There are `max_choices` of
// them, unless the dictionary has fewer. Other forms of the right word come first.
pub fn Machine.wrong_choices(
  edit self,
  sentence: Sentence,
  position: Int,
  max_choices: Positive = default_max_choices,
) -> List<WrongChoice> fails GaveUp {
  require 0 <= position < sentence.word_count()

  tables = sentence.grammar.tables
  @blank.open(sentence, position)
  var found = Map<SpellingId, Clash>(), forms = tables.forms_of(sentence.spellings[position])
  @rng.shuffle(edit forms)
  for form in forms {
    if found.size == max_choices { break }
    _ = @offer(sentence, form, edit found)
  }

  // If one word of a set isn't a wrong choice then none is, so each set is tried once. Those that
  // gave a choice then take turns, which keeps the mistakes varied.
  sets = tables.categories[@blank.category(tables)].word_sets
  var untried = Shuffle(u32(sets.size), edit @rng), fruitful = Deque<Pool>()
  while found.size < max_choices {
    var pool = if untried.next() is some(at) {
      Pool { set: sets[at], undrawn: Shuffle(u32(tables.word_sets[sets[at]].size), edit @rng) }
    } else {
      fruitful.pop_front() else break
    }

    drawn = pool.undrawn.next() else continue
    if @offer(sentence, tables.word_sets[pool.set][drawn], edit found) { fruitful.push_back(pool) }
  }

  found.map((spelling, clash) => WrongChoice { word: tables.spellings[spelling].text, clash })
}

// Returns whether a word is a wrong choice for the open blank, and if it is, adds it to `found`.
fn Machine.offer(
  edit self,
  sentence: Sentence,
  spelling: SpellingId,
  edit found: Map<SpellingId, Clash>,
) -> Bool fails GaveUp {
  if found.has(spelling) { return true }

  tables = sentence.grammar.tables
  miss = @blank.closest(tables, tables.spellings[spelling].readings) else return false
  if miss.broken != 1 { return false }

  words = sentence.spellings_with(@blank.position, spelling)
  if @is_sentence(sentence, words) { return false }

  [clash] = @blank.explain(tables, miss.reading, words) else panic("it breaks one agreement")
  found[spelling] = clash
  true
}
