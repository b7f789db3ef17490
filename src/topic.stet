// What a worksheet is about, and the mistakes that a teacher can make in saying so.
import ./bytecode { Instruction, Operand, Program }
import ./cells { Symbol }
import ./dictionary { LemmaId, SpellingId }
import ./features { Assembler, Feature, FeatureError }
import ./grammar { Grammar }
import ./lesson { Lesson }
import ./syntax { CategoryId }
import ./vocabulary { Vocabulary }

pub data Topic {
  // The blank's category.
  category: Text,
  // Values that the blank has, whether its word states them or the sentence gives them to it.
  values: List<Feature> = [],
  // Each wrong choice breaks an agreement at this path of the word, or under it.
  practised: Text? = none,
  // Lemmas. Sentences, answers and wrong choices are then made only from the readings that have
  // one.
  lesson: List<Text>? = none,
}

pub type TopicError =
  | no_words(Text)
  | bad_features(FeatureError)
  | tag(Text)
  | unknown_name(Text)
  | unknown_value(Text)
  | unknown_lemma(Text)

TopicError is Shown {
  fn text(self) -> Text {
    match self {
      :no_words(category) => "the category \"{category}\" has no words of its own to leave blank"
      :bad_features(error) => "in the topic, {error}"
      :tag(tag) => "the topic has the tag \"{tag}\", but it can only have values"
      :unknown_name(name) => "the grammar has no feature \"{name}\""
      :unknown_value(value) => "the grammar has no value \"{value}\""
      :unknown_lemma(lemma) => "no word of the grammar has the lemma \"{lemma}\""
    }
  }
}

// A value that the blank has to have.
internal data Wanted { path: List<Symbol>, value: Symbol }

// A topic that has no mistakes, in one grammar's own numbers.
internal type CheckedTopic {
  internal readonly category: CategoryId,
  internal readonly values: List<Wanted>,
  // A program that states those values.
  internal readonly code: List<Instruction>,
  // It's empty if any agreement may be broken.
  internal readonly practised: List<Symbol>,
  // The words that its worksheets are made from.
  internal readonly vocabulary: Frozen<Vocabulary>,
}

internal fn Topic.check(self, grammar: Grammar, category: CategoryId) -> CheckedTopic
    fails TopicError {
  claim if succeeds { @covers(grammar, result.vocabulary) }

  if grammar.lexicon.vocabulary.sets_in(category).is_empty() { fail :no_words(@category) }
  refuse_tags(@values)
  code = assemble(grammar, @values)

  var values = List<Wanted>(), practised = List<Symbol>()
  for at, instruction in code {
    :symbol(value) = instruction.operand else continue
    values.push(Wanted { path: Program { roots: 1, code }.path(1 + at), value })
  }

  if @practised is some(path) {
    practised = assemble(grammar, [Feature { path, value: :group([]) }]).map(step => step.name)
  }

  CheckedTopic { category, values, code, practised, vocabulary: @find_vocabulary(grammar) }
}

fn Topic.find_vocabulary(self, grammar: Grammar) -> Frozen<Vocabulary> fails TopicError {
  claim if succeeds { @covers(grammar, result) }

  names = @lesson else return grammar.lexicon.vocabulary
  var lemmas = Set<LemmaId>()
  for name in names {
    invariant every lemma in lemmas {
      any listed in names { grammar.lexicon.lemma_names.find(listed) == lemma }
    }

    lemmas.add(grammar.lexicon.lemma_names.find(name) else fail :unknown_lemma(name))
  }

  Frozen.of(Lesson(grammar, lemmas).into_vocabulary(grammar))
}

// Whether a word is a form of one of the lesson's lemmas. Any word will do if there's no lesson.
internal spec fn Topic.teaches(self, grammar: Grammar, word: SpellingId) -> Bool {
  names = @lesson else return true
  any name in names {
    grammar.lexicon.lemma_names.find(name) is some(lemma)
      and grammar.lexicon.forms.holds(lemma, word)
  }
}

internal spec fn Topic.covers(self, grammar: Grammar, vocabulary: Vocabulary) -> Bool {
  every word: SpellingId {
    if vocabulary.has_word(word) { @teaches(grammar, word) }
  }
}

fn refuse_tags(features: [Feature]) fails TopicError {
  for feature in features {
    match feature.value {
      :symbol(_) => {}
      :tag(tag) => fail :tag(tag)
      :group(inner) => refuse_tags(inner)
    }
  }
}

// A grammar's symbols are frozen, so features are assembled with their own, and then renumbered.
fn assemble(grammar: Grammar, features: [Feature]) -> List<Instruction> fails TopicError {
  var assembler = Assembler()
  assembler.assemble([features]) catch error { fail :bad_features(error) }
  assembler.code.map(step => {
    name = find_name(grammar, assembler.symbols.text(step.name))
    operand: Operand = if step.operand is :symbol(value) {
      :symbol(find_value(grammar, assembler.symbols.text(value)))
    } else {
      step.operand
    }

    Instruction { group: step.group, name, operand }
  })
}

// Having a symbol isn't enough, since names and values share them, and refused words leave theirs.
fn find_name(grammar: Grammar, text: Str) -> Symbol fails TopicError {
  Grammar { syntax, lexicon } = grammar
  name = syntax.symbols.find(text) else fail :unknown_name(text)
  is_used = syntax.productions.any(
    production => production.quotable().code.any(step => step.name == name)
  ) or lexicon.written.has_name(name)
  if is_used { name } else { fail :unknown_name(text) }
}

fn find_value(grammar: Grammar, text: Str) -> Symbol fails TopicError {
  Grammar { syntax, lexicon } = grammar
  value = syntax.symbols.find(text) else fail :unknown_value(text)
  is_used = syntax.productions.any(production => {
    production.quotable().code.any(step => step.operand == :symbol(value))
  })

  if is_used or lexicon.written.has_value(value) { value } else { fail :unknown_value(text) }
}
