// All that a machine remembers about one grammar, and the decisions that use it.
import random { Rng }
import ./blank { Blank }
import ./budget { GaveUp }
import ./cells { Symbol }
import ./chart { Chart }
import ./clash { Clash, Verdict }
import ./dictionary { SpellingId }
import ./generator { Generator }
import ./grammar { Grammar }
import ./memo { Memo }
import ./patience { Progress }
import ./replay { Miss }
import ./sentence { Sentence }
import ./syntax { CategoryId, Digest, KindId, ProductionId, Syntax }
import ./trees { find_sentence }
import ./unifier { Direct }

// The answers that are kept for one blank. They're searched one by one.
const max_answers = 32

// A row of words with one left out, and whether some kinds of word make it a phrase.
data Question {
  category: CategoryId = CategoryId(0),
  position: Int = 0,
  // The word that's left out is 0.
  words: List<KindId> = [],
  answers: List<(KindId, Bool)> = [],
}

// A row of words that the parser was given, and whether it found a phrase of the category in them.
spec data Parse { category: CategoryId, words: List<KindId>, is_phrase: Bool }

// What a machine remembers only saves time, so these change no answer.
internal data Tuning {
  // A memo is emptied once it has this many results, or instructions.
  capacity: Size = 1 << 19,
  // The sentences to make without the memo, since it takes a while to pay for itself.
  warm_up: Size = 32,
}

internal type Workspace {
  internal readonly digest: Digest,
  max_steps: Size,
  tuning: Tuning,
  memo: Memo,
  // The sentences that have been made since the memo was empty.
  sentence_count: Int = 0,
  does_memo_pay: Bool = true,
  direct: Direct = Direct(),
  generator: Generator = Generator(),
  chart: Chart = Chart(),
  internal blank: Blank,
  last_question: Question = Question {},
  words: List<KindId> = [],
  parses: ProofOnly<List<Parse>> = proof_only([]),
}
  // Each answer that's remembered came from a parse of that row, with that kind in that place.
  claim every (kind, is_phrase) in @last_question.answers {
    Question { category, position, words, .. } = @last_question
    0 <= position < words.size
      and @parses.has(Parse { category, words: words.with_item_at(position, kind), is_phrase })
  }
  // Only a call of the parser, with this workspace's grammar, adds to the record of parses.
  claim every method {
    @digest == old @digest and (old @parses).is_prefix_of(@parses) and every parse in @parses {
      (old @parses).has(parse)
        or any Chart.parse(_, syntax, category, words, _, _) returned top {
          syntax.digest == @digest
            and parse == Parse { category, words, is_phrase: top is not none }
        }
    }
  }

// Whether the parser has said this of a sentence, with one word replaced by any of a kind.
internal spec fn Workspace.has_parsed(
  self,
  like: Sentence,
  position: Int,
  kind: KindId,
  is_phrase: Bool,
) -> Bool {
  Grammar { syntax, lexicon } = like.grammar
  top = like.derivation.first() else return false
  production = syntax.productions.get(Int(top.production)) else return false
  kinds = like.spellings.map(spelling => lexicon.kinds.get(spelling) else 0)
  @digest == syntax.digest and 0 <= position < kinds.size and @parses.has(Parse {
    category: production.category,
    words: kinds.with_item_at(position, kind),
    is_phrase,
  })
}

// Whether the parser has found no sentence with this word in this place.
internal spec fn Workspace.has_ruled_out(
  self,
  like: Sentence,
  position: Int,
  word: SpellingId,
) -> Bool {
  like.grammar.lexicon.kinds.get(word) is some(kind)
    and @has_parsed(like, position, kind, is_phrase: false)
}

// Whether a reading of this word breaks nothing in the open blank, or the parser has found a
// sentence with the word in that place.
internal spec fn Workspace.has_let_in(self, like: Sentence, word: SpellingId) -> Bool {
  kind = like.grammar.lexicon.kinds.get(word) else return false
  @blank.admits(like.grammar.syntax, kind)
    or @has_parsed(like, @blank.position, kind, is_phrase: true)
}

// Whether it's for a sentence's grammar, and its blank is open in that sentence.
internal spec fn Workspace.is_open_in(self, sentence: Sentence) -> Bool {
  @digest == sentence.grammar.syntax.digest and @blank.is_open_at(sentence, @blank.position)
}

internal fn Workspace.new(syntax: Syntax, max_steps: Size, tuning: Tuning) -> Workspace {
  claim result.memo.is_right(syntax) and result.digest == syntax.digest and result.parses.is_empty()

  (memo, blank) = (Memo(syntax, tuning.capacity), Blank(syntax, tuning.capacity))
  Workspace { digest: syntax.digest, max_steps, tuning, memo, blank }
}

inline fn Workspace.empty_memo_if_full(edit self, syntax: Syntax) {
  claim if (old @memo).is_right(syntax) { @memo.is_right(syntax) }

  if not @memo.is_full() { return }

  // If it filled up this soon, most attempts are new, and keeping them costs more than it saves.
  if @sentence_count < @tuning.capacity / 16 { @does_memo_pay = false }
  (@memo, @chart, @sentence_count) = (Memo(syntax, @tuning.capacity), Chart(), 0)
}

// Returns none if the category has no phrase that's short enough.
internal fn Workspace.generate(
  edit self,
  grammar: Grammar,
  category: CategoryId,
  max_words: Size,
  edit rng: Rng,
) -> Sentence? fails GaveUp {
  claim if (old @memo).is_right(grammar.syntax) { @memo.is_right(grammar.syntax) }

  @empty_memo_if_full(grammar.syntax)
  @sentence_count += 1

  before = rng
  match @search_left_to_right(grammar, category, max_words, edit rng) {
    :found(sentence) => sentence
    :exhausted => none
    :out_of_patience => {
      // With the same numbers it starts on the same rules, so easier ones don't crowd those out.
      rng = before
      find_sentence(grammar, category, max_words, @max_steps, edit rng)
    }
  }
}

// It comes out the same with the memo as without, so it can start again if the memo fills up.
inline fn Workspace.search_left_to_right(
  edit self,
  grammar: Grammar,
  category: CategoryId,
  max_words: Size,
  edit rng: Rng,
) -> Progress<Sentence> fails GaveUp {
  claim if (old @memo).is_right(grammar.syntax) { @memo.is_right(grammar.syntax) }

  if @does_memo_pay and @sentence_count > @tuning.warm_up {
    before = rng
    match @generator.search(grammar, category, max_words, @max_steps, edit @memo, edit rng) {
      some(progress) => return progress
      none => rng = before
    }
  }

  @generator.search(grammar, category, max_words, @max_steps, edit @direct, edit rng)
    else panic("only a memo can fill up")
}

internal fn Workspace.parse(
  edit self,
  grammar: Grammar,
  category: CategoryId,
  take spellings: List<SpellingId>,
) -> Sentence? fails GaveUp {
  claim if (old @memo).is_right(grammar.syntax) { @memo.is_right(grammar.syntax) }

  @empty_memo_if_full(grammar.syntax)
  @list_kinds(grammar, spellings)
  top = try @chart.parse(grammar.syntax, category, @words, edit @memo, @max_steps)
  Sentence(grammar, @chart.derivation(grammar.syntax, top), spellings)
}

internal fn Workspace.last_parse_steps(self) -> Int { @chart.steps_spent }

inline fn Workspace.list_kinds(edit self, grammar: Grammar, spellings: [SpellingId]) {
  claim @words == spellings.map(spelling => grammar.lexicon.kinds.get(spelling) else 0)

  @words.clear()
  for spelling in spellings { @words.push(grammar.lexicon.kinds[spelling]) }
}

// Judges a word in the open blank.
internal fn Workspace.judge(edit self, sentence: Sentence, word: SpellingId) -> Verdict
    fails GaveUp {
  proved require @is_open_in(sentence)
  claim @is_open_in(sentence) and @blank.position == old @blank.position
  claim @blank.is_back_to(old @blank)
  claim if succeeds { result is not :unknown_word }
  claim if succeeds and result is :clashes(clashes) {
    @blank.is_explanation(sentence, word, clashes)
  }

  claim if succeeds and result is not :fits { @has_ruled_out(sentence, @blank.position, word) }
  claim if succeeds and result is :fits { @has_let_in(sentence, word) }

  Grammar { syntax, lexicon } = sentence.grammar
  kind = lexicon.kinds[word]
  closest = @blank.closest(syntax, kind)
  if closest is some(miss) and miss.broken == 0 { return :fits }
  if @is_sentence(sentence, kind) { return :fits }
  miss = closest else return :wrong_category(syntax.categories[@blank.category].name)
  :clashes(@blank.explain(sentence, word, miss.reading))
}

// If words of this kind are wrong choices for the open blank, returns an `allowed` reading that
// breaks one agreement, at the practised path or under it. None of their other readings fits
// either.
internal inline fn Workspace.wrong_reading(
  edit self,
  sentence: Sentence,
  kind: KindId,
  allowed: [ProductionId],
  practised: [Symbol],
) -> ProductionId? fails GaveUp {
  proved require @is_open_in(sentence)
  claim @is_open_in(sentence) and @blank.position == old @blank.position
  claim @blank.is_back_to(old @blank)
  claim if succeeds and result is some(reading) {
    @blank.is_closest_of(sentence.grammar.syntax, kind, Miss { reading, broken: 1 })
      and @blank.only_breaks_under(sentence.grammar.syntax, reading, practised)
      and allowed.has(reading)
  }

  // A word is only wrong after a parse of the whole sentence with its kind has found nothing.
  claim if succeeds and result is not none { last Workspace.is_sentence(_, _, kind) returned false }
  claim if succeeds and result is not none {
    @has_parsed(sentence, @blank.position, kind, is_phrase: false)
  }

  reading = try @blank.near_miss(sentence.grammar.syntax, kind, allowed, practised)
  if @is_sentence(sentence, kind) { none } else { reading }
}

// A word that clashes with the sentence as it was made may still fit, if it or its neighbors are
// read another way. Only a full parse can rule that out, but one will do for all words of a kind.
internal fn Workspace.is_sentence(edit self, like: Sentence, kind: KindId) -> Bool fails GaveUp {
  proved require @digest == like.grammar.syntax.digest
  claim if succeeds { @has_parsed(like, @blank.position, kind, is_phrase: result) }
  claim if (old @memo).is_right(like.grammar.syntax) { @memo.is_right(like.grammar.syntax) }

  syntax = like.grammar.syntax
  (category, position) = (like.category(), @blank.position)
  @empty_memo_if_full(syntax)
  @list_kinds(like.grammar, like.spellings)
  @words[position] = 0

  edit question = @last_question
  if question.category != category or question.position != position or question.words != @words {
    (question.category, question.position) = (category, position)
    question.words.clear()
    question.words.extend(@words)
    question.answers.clear()
  }

  for (known, answer) in question.answers {
    if known == kind { return answer }
  }

  @words[position] = kind
  answer = @chart.parse(syntax, category, @words, edit @memo, @max_steps) is not none
  @parses = proof_only(@parses + [Parse { category, words: @words, is_phrase: answer }])
  if question.answers.size < max_answers { question.answers.push((kind, answer)) }
  answer
}
