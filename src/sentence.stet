import ./dictionary { SpellingId }
import ./grammar { Grammar }
import ./syntax { CategoryId, ProductionId }

internal const default_gap = "___"

// A word or a rule in a sentence's tree. It's root number `root` of its parent, and starts at the
// word at `position`. The top one has 0 for all three.
internal data Node { production: ProductionId, parent: u32, root: u32, position: u32 }

// Words that agree, and the rules that put them together. It keeps hold of its grammar, so it can't
// be judged by another one.
pub type Sentence {
  internal readonly grammar: Grammar,
  // The tree of productions, in preorder.
  internal readonly derivation: List<Node>,
  internal readonly spellings: List<SpellingId>,
}
  // A learner is never shown a sentence with no words.
  claim not @spellings.is_empty()

internal fn Sentence.new(
  take grammar: Grammar,
  take derivation: List<Node>,
  take spellings: List<SpellingId>,
) -> Sentence {
  proved require not spellings.is_empty()

  Sentence { grammar, derivation, spellings }
}

pub fn Sentence.word_count(self) -> Size { @spellings.size }

// Returns one word, counting from 0.
pub fn Sentence.word(self, position: Int) -> Str {
  require 0 <= position < @word_count()

  @grammar.lexicon.spellings.text(@spellings[position])
}

pub fn Sentence.words(self) -> List<Text> { List.filled_by(@word_count(), at => Text(@word(at))) }

// Returns the words with a space between each two.
pub fn Sentence.text(self) -> Text { @grammar.lexicon.spellings.join(@spellings) }

internal fn Sentence.prompt(self, position: Int, gap: Str) -> Text {
  var words = @words()
  words[position] = gap
  words.join(" ")
}

// The word has to have the reading that the derivation takes there.
internal fn Sentence.respell(edit self, position: Int, word: SpellingId) {
  @spellings[position] = word
}

internal inline fn Sentence.category(self) -> CategoryId {
  @grammar.syntax.productions[@derivation[0].production].category
}

internal fn Sentence.spellings_with(self, position: Int, word: SpellingId) -> List<SpellingId> {
  var spellings = @spellings
  spellings[position] = word
  spellings
}
