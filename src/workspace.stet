// All that a machine remembers about one grammar, and the decisions that use it.
import ./blank { Blank }
import ./budget { GaveUp }
import ./chart { Chart }
import ./clash { Clash, Verdict }
import ./dictionary { SpellingId }
import ./grammar { Grammar }
import ./memo { Memo }
import ./sentence { Sentence }
import ./syntax { CategoryId, Digest, KindId, ProductionId, Syntax }

// The answers that are kept for one blank. They're searched one by one.
const max_answers = 32

// A row of words with one left out, and whether some kinds of word make it a phrase.
data Question {
  category: CategoryId = CategoryId(0),
  position: Int = 0,
  // The word that's left out is 0.
  words: List<KindId> = [],
  answers: List<(KindId, Bool)> = [],
}

internal type Workspace {
  internal readonly digest: Digest,
  max_steps: Size,
  internal memo: Memo,
  internal blank: Blank,
  chart: Chart = Chart(),
  last_question: Question = Question {},
  words: List<KindId> = [],
}

internal fn Workspace.new(syntax: Syntax, max_steps: Size, capacity: Size) -> Workspace {
  Workspace {
    digest: syntax.digest,
    max_steps,
    memo: Memo(syntax, capacity),
    blank: Blank(syntax, capacity),
  }
}

internal inline fn Workspace.is_full(self) -> Bool { @memo.is_full() or @blank.is_full() }

internal fn Workspace.parse(
  edit self,
  grammar: Grammar,
  category: CategoryId,
  take spellings: List<SpellingId>,
) -> Sentence? fails GaveUp {
  @list_kinds(grammar, spellings)
  top = try @chart.parse(grammar.syntax, category, @words, edit @memo, @max_steps)
  Sentence(grammar, @chart.derivation(grammar.syntax, top), spellings)
}

inline fn Workspace.list_kinds(edit self, grammar: Grammar, spellings: [SpellingId]) {
  @words.clear()
  for spelling in spellings { @words.push(grammar.lexicon.kinds[spelling]) }
}

// Judges a word in the open blank.
internal fn Workspace.judge(edit self, sentence: Sentence, word: SpellingId) -> Verdict
    fails GaveUp {
  Grammar { syntax, lexicon } = sentence.grammar
  kind = lexicon.kinds[word]
  closest = @blank.closest(syntax, kind)
  if closest is some(miss) and miss.broken == 0 { return :fits }
  if @is_sentence(sentence, kind) { return :fits }
  miss = closest else return :wrong_category(syntax.categories[@blank.category].name)
  :clashes(@blank.explain(sentence, word, miss.reading))
}

// If words of this kind are wrong choices for the open blank, returns their closest reading.
internal inline fn Workspace.wrong_reading(
  edit self,
  sentence: Sentence,
  kind: KindId,
) -> ProductionId? fails GaveUp {
  // A word is only wrong after a parse of the whole sentence with its kind has found nothing.
  claim if succeeds and result is not none { last Workspace.is_sentence(_, _, kind) returned false }

  miss = try @blank.closest(sentence.grammar.syntax, kind)
  if miss.broken != 1 or @is_sentence(sentence, kind) { return none }
  miss.reading
}

// A word that clashes with the sentence as it was made may still fit, if it or its neighbors are
// read another way. Only a full parse can rule that out, but one will do for all words of a kind.
internal fn Workspace.is_sentence(edit self, like: Sentence, kind: KindId) -> Bool fails GaveUp {
  syntax = like.grammar.syntax
  (category, position) =
    (syntax.productions[like.derivation[0].production].category, @blank.position)
  @list_kinds(like.grammar, like.spellings)
  @words[position] = 0

  edit question = @last_question
  if question.category != category or question.position != position or question.words != @words {
    (question.category, question.position) = (category, position)
    question.words.clear()
    question.words.extend(@words)
    question.answers.clear()
  }

  for (known, answer) in question.answers {
    if known == kind { return answer }
  }

  if @memo.is_full() { @memo.empty(syntax) }
  @words[position] = kind
  answer = @chart.parse(syntax, category, @words, edit @memo, @max_steps) is not none
  if question.answers.size < max_answers { question.answers.push((kind, answer)) }
  answer
}
