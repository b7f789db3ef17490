// Collects an author's words and rules, and compiles them into tables that can't change.
import ./dictionary { Dictionary }
import ./features { Assembler, Feature, FeatureError }
import ./lexicon { Lexicon, add_word_productions }
import ./menu { Menu }
import ./slots { add_slots }
import ./syntax { Production, Syntax }
import ./visible { Mentions }

// One of the things that a rule puts in a row.
pub data Part { category: Text, features: List<Feature> }

pub type GrammarError =
  | bad_spelling(Text)
  | bad_word(Text, FeatureError)
  | bad_rule(Text, FeatureError)
  | no_parts(Text)
  | no_words(Text)
  | rule_cycle(List<Text>)

GrammarError is Shown {
  fn text(self) -> Text {
    match self {
      :bad_spelling(spelling) => "the spelling \"{spelling}\" is empty or has a space in it"
      :bad_word(spelling, error) => "in the word \"{spelling}\", {error}"
      :bad_rule(name, error) => "in the rule \"{name}\", {error}"
      :no_parts(name) => "the rule \"{name}\" has no parts"
      :no_words(category) => "no words can make up the category \"{category}\""
      :rule_cycle(categories) => "rules of one part lead in a circle: {categories.join(", ")}"
    }
  }
}

// A compiled grammar. Nothing can change it, and a copy shares the original's tables.
pub type Grammar {
  internal readonly syntax: Frozen<Syntax>,
  internal readonly lexicon: Frozen<Lexicon>,
}

// A grammar that's still being written. Words and rules may come in any order, and one that's
// refused leaves the grammar as it was.
pub type GrammarBuilder {
  // It has only the rules, until compiling shows which words they can tell apart.
  syntax: Syntax = Syntax(),
  dictionary: Dictionary = Dictionary(),
  assembler: Assembler = Assembler(),
}

pub fn GrammarBuilder.new() -> GrammarBuilder { GrammarBuilder {} }

// Adds one reading of a word. To give it more, add the same spelling again. The forms of one word
// share a `lemma`, which is the spelling if it's left out.
pub fn GrammarBuilder.add_word(
  edit self,
  spelling: Str,
  category: Str,
  features: [Feature],
  lemma: Str? = none,
) fails GrammarError {
  // With a space inside a word, a wrong choice could print the same as a good sentence.
  if spelling.is_empty() or spelling.bytes.any(byte => byte.is_space()) {
    fail :bad_spelling(spelling)
  }

  @assembler.assemble([features]) catch error { fail :bad_word(spelling, error) }

  category_id = @syntax.intern_category(category)
  @dictionary.add_word(spelling, lemma else spelling, category_id, @assembler.code)
}

// Adds a rule, which says that these parts in a row make a phrase of `category` that has
// `features`. Explanations call the rule by its name.
pub fn GrammarBuilder.add_rule(
  edit self,
  name: Str,
  category: Str,
  features: [Feature],
  parts: [Part],
) fails GrammarError {
  // A phrase of no words could be repeated without end, so no choice could be shown to be wrong.
  if parts.is_empty() { fail :no_parts(name) }

  var roots: List<[Feature]> = [features]
  for each_part in parts { roots.push(each_part.features) }
  @assembler.assemble(roots) catch error { fail :bad_rule(name, error) }

  production = Production {
    category: @syntax.intern_category(category),
    code: @assembler.code,
    written_rule: @assembler.code,
    name,
    parts: parts.map(each_part => @syntax.intern_category(each_part.category)),
  }

  _ = @syntax.add_production(production)
}

// Checks the grammar as a whole. It reuses the builder's memory, so a builder that goes on to make
// a larger grammar is copied first.
pub fn GrammarBuilder.compile(take self) -> Grammar fails GrammarError {
  GrammarBuilder { syntax: rules, dictionary, assembler } = take self
  var syntax = rules
  syntax.refuse_cycles()
  syntax.symbols = assembler.symbols

  mentions = Mentions(syntax.categories.size, syntax.productions)
  mentions.trim_rules(dictionary.shapes, edit syntax)
  productions = add_word_productions(dictionary, mentions, edit syntax)
  syntax.add_stages()

  lexicon = Lexicon(dictionary, productions, mentions, edit syntax)
  refuse_wordless_categories(syntax, lexicon.vocabulary.menus)
  syntax.find_neighbors()
  add_slots(edit syntax)
  syntax.digest = syntax.find_digest()
  Grammar { syntax: Frozen.of(syntax), lexicon: Frozen.of(lexicon) }
}

fn refuse_wordless_categories(syntax: Syntax, menus: [Menu]) fails GrammarError {
  first = menus.find_where(menu => menu.shortest is none) else return

  // One with no word or rule is most often misspelled, so it's named ahead of those that need it.
  var is_defined = List.filled(menus.size, false)
  for production in syntax.productions { is_defined[Int(production.category)] = true }
  fail :no_words(syntax.categories[is_defined.find(false) else first].name)
}
