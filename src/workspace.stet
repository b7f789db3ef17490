// All that a machine remembers about one grammar, and the decisions that use it.
import random { Rng }
import ./blank { Blank }
import ./budget { GaveUp }
import ./chart { Chart }
import ./clash { Clash, Verdict }
import ./dictionary { SpellingId }
import ./generator { Ending, Generator }
import ./grammar { Grammar }
import ./memo { Memo }
import ./sentence { Sentence }
import ./syntax { CategoryId, Digest, KindId, ProductionId, Syntax }
import ./unifier { Direct }

// The answers that are kept for one blank. They're searched one by one.
const max_answers = 32

// A row of words with one left out, and whether some kinds of word make it a phrase.
data Question {
  category: CategoryId = CategoryId(0),
  position: Int = 0,
  // The word that's left out is 0.
  words: List<KindId> = [],
  answers: List<(KindId, Bool)> = [],
}

// What a machine remembers only saves time, so these change no answer.
internal data Tuning {
  // A memo is emptied once it has this many results, or instructions.
  capacity: Size = 1 << 19,
  // The sentences to make without the memo, since it takes a while to pay for itself.
  warm_up: Size = 32,
}

internal type Workspace {
  internal readonly digest: Digest,
  max_steps: Size,
  tuning: Tuning,
  memo: Memo,
  // The sentences that have been made since the memo was empty.
  sentence_count: Int = 0,
  does_memo_pay: Bool = true,
  direct: Direct = Direct(),
  generator: Generator = Generator(),
  chart: Chart = Chart(),
  internal blank: Blank,
  last_question: Question = Question {},
  words: List<KindId> = [],
}

internal fn Workspace.new(syntax: Syntax, max_steps: Size, tuning: Tuning) -> Workspace {
  claim result.memo.is_right(syntax)

  (memo, blank) = (Memo(syntax, tuning.capacity), Blank(syntax, tuning.capacity))
  Workspace { digest: syntax.digest, max_steps, tuning, memo, blank }
}

inline fn Workspace.empty_memo_if_full(edit self, syntax: Syntax) {
  claim if (old @memo).is_right(syntax) { @memo.is_right(syntax) }

  if not @memo.is_full() { return }

  // If it filled up this soon, most attempts are new, and keeping them costs more than it saves.
  if @sentence_count < @tuning.capacity / 16 { @does_memo_pay = false }
  (@memo, @chart, @sentence_count) = (Memo(syntax, @tuning.capacity), Chart(), 0)
}

// Returns none if the category has no phrase that's short enough.
internal fn Workspace.generate(
  edit self,
  grammar: Grammar,
  category: CategoryId,
  max_words: Size,
  edit rng: Rng,
) -> Sentence? fails GaveUp {
  claim if (old @memo).is_right(grammar.syntax) { @memo.is_right(grammar.syntax) }

  @empty_memo_if_full(grammar.syntax)
  @sentence_count += 1

  var ending = Ending.out_of_room
  if @does_memo_pay and @sentence_count > @tuning.warm_up {
    before = rng
    ending = @generator.search(grammar, category, max_words, @max_steps, edit @memo, edit rng)
    if ending is :out_of_room { rng = before }
  }

  if ending is :out_of_room {
    ending = @generator.search(grammar, category, max_words, @max_steps, edit @direct, edit rng)
  }

  if ending is :found { @generator.sentence(grammar, edit rng) } else { none }
}

internal fn Workspace.parse(
  edit self,
  grammar: Grammar,
  category: CategoryId,
  take spellings: List<SpellingId>,
) -> Sentence? fails GaveUp {
  claim if (old @memo).is_right(grammar.syntax) { @memo.is_right(grammar.syntax) }

  @empty_memo_if_full(grammar.syntax)
  @list_kinds(grammar, spellings)
  top = try @chart.parse(grammar.syntax, category, @words, edit @memo, @max_steps)
  Sentence(grammar, @chart.derivation(grammar.syntax, top), spellings)
}

inline fn Workspace.list_kinds(edit self, grammar: Grammar, spellings: [SpellingId]) {
  @words.clear()
  for spelling in spellings { @words.push(grammar.lexicon.kinds[spelling]) }
}

// Judges a word in the open blank.
internal fn Workspace.judge(edit self, sentence: Sentence, word: SpellingId) -> Verdict
    fails GaveUp {
  proved require @blank.has_room(sentence.grammar.syntax)
  claim @blank.has_room(sentence.grammar.syntax)

  Grammar { syntax, lexicon } = sentence.grammar
  kind = lexicon.kinds[word]
  closest = @blank.closest(syntax, kind)
  if closest is some(miss) and miss.broken == 0 { return :fits }
  if @is_sentence(sentence, kind) { return :fits }
  miss = closest else return :wrong_category(syntax.categories[@blank.category].name)
  :clashes(@blank.explain(sentence, word, miss.reading))
}

// If words of this kind are wrong choices for the open blank, returns their closest reading.
internal inline fn Workspace.wrong_reading(
  edit self,
  sentence: Sentence,
  kind: KindId,
) -> ProductionId? fails GaveUp {
  proved require @blank.has_room(sentence.grammar.syntax)
  claim @blank.has_room(sentence.grammar.syntax)

  // A word is only wrong after a parse of the whole sentence with its kind has found nothing.
  claim if succeeds and result is not none { last Workspace.is_sentence(_, _, kind) returned false }

  miss = try @blank.closest(sentence.grammar.syntax, kind)
  if miss.broken != 1 or @is_sentence(sentence, kind) { return none }
  miss.reading
}

// A word that clashes with the sentence as it was made may still fit, if it or its neighbors are
// read another way. Only a full parse can rule that out, but one will do for all words of a kind.
internal fn Workspace.is_sentence(edit self, like: Sentence, kind: KindId) -> Bool fails GaveUp {
  claim if (old @memo).is_right(like.grammar.syntax) { @memo.is_right(like.grammar.syntax) }

  syntax = like.grammar.syntax
  (category, position) =
    (syntax.productions[like.derivation[0].production].category, @blank.position)
  @empty_memo_if_full(syntax)
  @list_kinds(like.grammar, like.spellings)
  @words[position] = 0

  edit question = @last_question
  if question.category != category or question.position != position or question.words != @words {
    (question.category, question.position) = (category, position)
    question.words.clear()
    question.words.extend(@words)
    question.answers.clear()
  }

  for (known, answer) in question.answers {
    if known == kind { return answer }
  }

  @words[position] = kind
  answer = @chart.parse(syntax, category, @words, edit @memo, @max_steps) is not none
  if question.answers.size < max_answers { question.answers.push((kind, answer)) }
  answer
}
