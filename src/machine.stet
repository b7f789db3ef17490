// The calls that a program makes once it has a grammar.
part exercise

import random { Rng }
import ./blank { Blank }
import ./budget { Budget, GaveUp }
import ./bytecode { Interpreter }
import ./chart { Chart }
import ./clash { Clash, Verdict }
import ./generator { Generator }
import ./dictionary { SpellingId }
import ./grammar { Grammar }
import ./sentence { Sentence }
import ./shuffle { Shuffle }
import ./syntax { CategoryId }

const default_max_words = 12
const default_max_choices = 3

pub data UnknownCategory { category: Text }

UnknownCategory is Shown {
  fn text(self) -> Text { "the grammar has no category \"{@category}\"" }
}

// Every way to make a sentence that's short enough was tried, and each broke an agreement.
pub data NoSentence { max_words: Int }

NoSentence is Shown {
  fn text(self) -> Text {
    "no sentence agrees within {@max_words} words, which is max_words"
  }
}

// Scratch space and a source of random numbers. Keep one and reuse it, with any grammars. The same
// seed and the same calls give the same results.
pub type Machine {
  rng: Rng,
  max_steps: Size,
  interpreter: Interpreter = Interpreter(),
  generator: Generator = Generator(),
  chart: Chart = Chart(),
  blank: Blank = Blank(),
}

// One search, to generate a sentence or to parse one, fails with GaveUp after `max_steps`. A step
// is trying a word or a rule, or keeping one feature of a parsed phrase.
pub fn Machine.new(seed: i128, max_steps: Size = 10_000_000) -> Machine {
  Machine { rng: random.new(seed), max_steps }
}

// Returns a random sentence of this category.
pub fn Machine.generate(
  edit self,
  grammar: Grammar,
  category: Str,
  max_words: Size = default_max_words,
) -> Sentence fails UnknownCategory | NoSentence | GaveUp {
  root = find_category(grammar, category)
  var budget = Budget { max_steps: @max_steps }
  if not @generator.search(
    grammar.syntax,
    grammar.lexicon,
    root,
    max_words,
    edit @interpreter,
    edit @rng,
    edit budget,
  ) {
    fail NoSentence { max_words }
  }

  spellings = @generator.choices.filter_map(choice => {
    words = grammar.lexicon.words.row(choice.entry)
    if words.is_empty() { return none }
    words[@rng.below(words.size)]
  })

  Sentence(grammar, @generator.derivation, spellings)
}

// Reads words that have spaces between them. Returns none unless the grammar knows them all, and
// they make a sentence of this category. If they do so in several ways, one of those is taken.
pub fn Machine.parse(edit self, grammar: Grammar, category: Str, text: Str) -> Sentence?
    fails UnknownCategory | GaveUp {
  root = find_category(grammar, category)
  var spellings = List<SpellingId>(), budget = Budget { max_steps: @max_steps }
  for word in text.words() { spellings.push(try grammar.lexicon.spellings.find(word)) }

  kinds = spellings.map(spelling => grammar.lexicon.kinds[spelling])
  derivation = try @chart.parse(grammar.syntax, root, kinds, edit @interpreter, edit budget)
  Sentence(grammar, derivation, spellings)
}

// Says whether a word can take the place of the one at `position`, and if it can't, why.
pub fn Machine.judge(edit self, sentence: Sentence, position: Int, word: Str) -> Verdict
    fails GaveUp {
  require 0 <= position < sentence.word_count()

  // A word that the dictionary has is only turned down after a parse has found nothing.
  claim if succeeds and result is :clashes(_) | :wrong_category(_) {
    last Machine.is_sentence returned false
  }

  Grammar { syntax, lexicon } = sentence.grammar
  spelling = lexicon.spellings.find(word) else return :unknown_word
  @blank.open(sentence, position)
  closest = @blank.closest(syntax, syntax.kinds.row(lexicon.kinds[spelling]))
  if closest is some(miss) and miss.broken == 0 { return :fits }

  words = sentence.spellings_with(position, spelling)
  if @is_sentence(sentence, words) { return :fits }
  miss = closest else return :wrong_category(syntax.categories[@blank.category(syntax)].name)
  :clashes(@blank.explain(syntax, miss.reading, lexicon.spellings, words))
}

// A word that clashes with the sentence as it was made may still fit, if it or its neighbors are
// read another way. Only a full parse can rule that out.
fn Machine.is_sentence(edit self, like: Sentence, words: [SpellingId]) -> Bool fails GaveUp {
  syntax = like.grammar.syntax
  root = syntax.productions[like.derivation[0]].category
  var budget = Budget { max_steps: @max_steps }
  kinds = words.map(spelling => like.grammar.lexicon.kinds[spelling])
  @chart.parse(syntax, root, kinds, edit @interpreter, edit budget) is not none
}

fn find_category(grammar: Grammar, category: Str) -> CategoryId fails UnknownCategory {
  CategoryId(grammar.syntax.category_names.find(category) else fail UnknownCategory { category })
}
