// The calls that a program makes once it has a grammar.
part exercise, worksheet

import random { Rng }
import ./answers { may_have_wrong_choices }
import ./blank { Blank }
import ./budget { Budget, GaveUp }
import ./cells { Symbol }
import ./clash { Clash, Verdict }
import ./dictionary { SpellingId }
import ./frames { Frames, Trial }
import ./grammar { Grammar }
import ./patience { Patience, Progress }
import ./printed { Printed }
import ./sentence { Sentence, default_gap }
import ./shuffle { Shuffle }
import ./syntax { CategoryId, Syntax }
import ./topic { CheckedTopic, Topic, TopicError }
import ./topic_trees { TopicTrees }
import ./vocabulary { Vocabulary, WordSetId }
import ./workspace { Tuning, Workspace }

const default_max_words = 12
const default_max_choices = 3

// A machine remembers this many grammars besides the one that it was last given.
const max_idle_workspaces = 7

pub data UnknownCategory { category: Text }

UnknownCategory is Shown {
  fn text(self) -> Text { "the grammar has no category \"{@category}\"" }
}

// Every way to make a sentence that's short enough was tried, and each broke an agreement.
pub data NoSentence { max_words: Int }

NoSentence is Shown {
  fn text(self) -> Text {
    "no sentence agrees within {@max_words} words, which is max_words"
  }
}

// Scratch space and a source of random numbers. Keep one and reuse it, with any grammars. The same
// seed and the same calls give the same results.
pub type Machine {
  rng: Rng,
  max_steps: Size,
  workspace: Workspace,
  idle_workspaces: List<Workspace> = [],
  tuning: Tuning,
  forms: List<SpellingId> = [],
  offered: Offered = Offered {},
}

// One search, to generate a sentence or to parse one, fails with GaveUp after `max_steps`. A step
// is trying a word or a rule, or keeping one feature of a parsed phrase.
pub fn Machine.new(seed: i128, max_steps: Size = 10_000_000) -> Machine {
  Machine.tuned(seed, max_steps, Tuning {})
}

internal fn Machine.tuned(seed: i128, max_steps: Size, tuning: Tuning) -> Machine {
  workspace = Workspace(Syntax(), max_steps, tuning)
  Machine { rng: random.new(seed), max_steps, workspace, tuning }
}

inline fn Machine.turn_to(edit self, grammar: Grammar) {
  claim @workspace.digest == grammar.syntax.digest

  if @workspace.digest != grammar.syntax.digest { @switch_workspace(grammar) }
}

fn Machine.switch_workspace(edit self, grammar: Grammar) {
  workspace = match @idle_workspaces.find_where(idle => idle.digest == grammar.syntax.digest) {
    some(at) => @idle_workspaces.remove(at)
    none => Workspace(grammar.syntax, @max_steps, @tuning)
  }

  @idle_workspaces.insert(0, replace(edit @workspace, workspace))
  @idle_workspaces.truncate(max_idle_workspaces)
}

// Returns a random sentence of this category.
pub fn Machine.generate(
  edit self,
  grammar: Grammar,
  category: Str,
  max_words: Size = default_max_words,
) -> Sentence fails UnknownCategory | NoSentence | GaveUp {
  root = find_category(grammar, category)
  @turn_to(grammar)
  @workspace.generate(grammar, root, max_words, edit @rng) else fail NoSentence { max_words }
}

// Reads words that have spaces between them. Returns none unless the grammar knows them all, and
// they make a sentence of this category. If they do so in several ways, one of those is taken.
pub fn Machine.parse(edit self, grammar: Grammar, category: Str, text: Str) -> Sentence?
    fails UnknownCategory | GaveUp {
  root = find_category(grammar, category)
  spellings = try grammar.lexicon.spellings.find_words(text)
  @turn_to(grammar)
  @workspace.parse(grammar, root, spellings)
}

// Says whether a word can take the place of the one at `position`, and if it can't, why.
pub fn Machine.judge(edit self, sentence: Sentence, position: Int, word: Str) -> Verdict
    fails GaveUp {
  require 0 <= position < sentence.word_count()

  // A word that the dictionary has is only turned down after a parse has found nothing.
  claim if succeeds and result is :clashes(_) | :wrong_category(_) {
    last Workspace.is_sentence returned false
  }

  // That parse was of this sentence, with this word in this place.
  claim if succeeds and result is :clashes(_) | :wrong_category(_) {
    sentence.grammar.lexicon.spellings.find(word) is some(known)
      and @workspace.has_ruled_out(sentence, position, known)
  }

  claim if succeeds and result is :fits {
    @workspace.blank.is_open_at(sentence, position)
      and sentence.grammar.lexicon.spellings.find(word) is some(known)
      and @workspace.has_let_in(sentence, known)
  }

  claim if succeeds {
    (result is :unknown_word) == (sentence.grammar.lexicon.spellings.find(word) is none)
  }

  claim if succeeds and result is :clashes(clashes) {
    @workspace.blank.is_open_at(sentence, position)
      and sentence.grammar.lexicon.spellings.find(word) is some(known)
      and @workspace.blank.is_explanation(sentence, known, clashes)
  }

  spelling = sentence.grammar.lexicon.spellings.find(word) else return :unknown_word
  @turn_to(sentence.grammar)
  @workspace.blank.open(sentence, position)
  @workspace.judge(sentence, spelling)
}

fn find_category(grammar: Grammar, category: Str) -> CategoryId fails UnknownCategory {
  CategoryId(grammar.syntax.category_names.find(category) else fail UnknownCategory { category })
}
