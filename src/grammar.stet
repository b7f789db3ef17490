// Collects an author's words and rules, and compiles them into tables that can't change.
import graph
import ./bytecode { Instruction, Program }
import ./features { Assembler, Feature, FeatureError, Symbols }
import ./names { Names }

// One of the things that a rule puts in a row.
pub data Part { category: Text, features: List<Feature> }

pub type GrammarError =
  | bad_spelling(Text)
  | bad_word(Text, FeatureError)
  | bad_rule(Text, FeatureError)
  | no_parts(Text)
  | no_words(Text)
  | rule_cycle(List<Text>)

GrammarError is Shown {
  fn text(self) -> Text {
    match self {
      :bad_spelling(spelling) => "the spelling \"{spelling}\" is empty or has a space in it"
      :bad_word(spelling, error) => "in the word \"{spelling}\", {error}"
      :bad_rule(name, error) => "in the rule \"{name}\", {error}"
      :no_parts(name) => "the rule \"{name}\" has no parts"
      :no_words(category) => "no words can make up the category \"{category}\""
      :rule_cycle(categories) => "rules of one part lead in a circle: {categories.join(", ")}"
    }
  }
}

internal type CategoryId = index of Tables.categories
internal type ProductionId = index of Tables.productions
internal type SpellingId = index of Tables.spellings
internal type WordSetId = index of Tables.word_sets
internal type LemmaId = index of Tables.lemmas

internal data Category {
  name: Text,
  productions: List<ProductionId> = [],
  // The rules that have it as their first part.
  rules_begun: List<ProductionId> = [],
  // The sets whose words have a reading of this category.
  word_sets: List<WordSetId> = [],
  // The fewest words that it can have, if features are ignored. Compiling works it out.
  shortest: Int = 0,
}

// One way to make a category. The words of a category that have the same features are a single
// production, so that a search tries them all in one attempt.
internal data Production {
  category: CategoryId,
  code: List<Instruction>,
  kind: Kind,
  parts: List<CategoryId> = [],
  shortest: Int = 1,
}

internal type Kind = rule(Text) | words(List<SpellingId>)

internal fn Production.program(self) -> Program { Program { roots: 1 + @parts.size, code: @code } }

internal data Spelling { readings: List<ProductionId> = [], lemmas: List<LemmaId> = [] }

internal data Tables {
  symbols: Symbols = Symbols(),
  categories: List<Category> = [],
  category_ids: Map<Text, CategoryId> = Map(),
  productions: List<Production> = [],
  spellings: List<Spelling> = [],
  texts: Names = Names(),
  // The forms of each word.
  lemmas: List<List<SpellingId>> = [],
  // The spellings, in sets that have exactly the same readings. Compiling works them out.
  word_sets: List<List<SpellingId>> = [],
  largest_program: Size = 0,
}

// Returns each spelling that shares a lemma with this one, including itself.
internal fn Tables.forms_of(self, spelling: SpellingId) -> List<SpellingId> {
  @spellings[spelling].lemmas.flat_map(lemma => @lemmas[lemma])
}

// A compiled grammar. Nothing can change it, and a copy shares the original's tables.
pub type Grammar { internal readonly tables: Frozen<Tables> }

// A grammar that's still being written. Words and rules may come in any order, and one that's
// refused leaves the grammar as it was.
pub type GrammarBuilder {
  tables: Tables = Tables {},
  word_productions: Map<(CategoryId, List<Instruction>), ProductionId> = Map(),
  lemmas: Names = Names(),
  assembler: Assembler = Assembler(),
}

pub fn GrammarBuilder.new() -> GrammarBuilder { GrammarBuilder {} }

// Adds one reading of a word. To give it more, add the same spelling again. The forms of one word
// share a `lemma`, which is the spelling if it's left out.
pub fn GrammarBuilder.add_word(
  edit self,
  spelling: Str,
  category: Str,
  features: [Feature],
  lemma: Str? = none,
) fails GrammarError {
  // With a space inside a word, a wrong choice could print the same as a good sentence.
  if spelling.is_empty() or spelling.bytes.any(byte => byte.is_space()) {
    fail :bad_spelling(spelling)
  }

  @assembler.assemble([features]) catch error { fail :bad_word(spelling, error) }

  code = @assembler.code
  category_id = @tables.intern_category(category)
  reading = @word_productions.get_or_insert_by((category_id, code), () => {
    @tables.add_production(Production { category: category_id, code, kind: :words([]) })
  })

  spelling_id = @tables.intern_spelling(spelling)
  @tables.spellings[spelling_id].readings.push_unique(reading)
  if edit @tables.productions[reading].kind is :words(words) { words.push(spelling_id) }
  @add_form(spelling_id, lemma else spelling)
}

fn GrammarBuilder.add_form(edit self, spelling: SpellingId, lemma: Str) {
  id = LemmaId(@lemmas.intern(lemma))
  if Int(id) == @tables.lemmas.size { @tables.lemmas.push([]) }
  if @tables.spellings[spelling].lemmas.has(id) { return }
  @tables.spellings[spelling].lemmas.push(id)
  @tables.lemmas[id].push(spelling)
}

// Adds a rule, which says that these parts in a row make a phrase of `category` that has
// `features`. Explanations call the rule by its name.
pub fn GrammarBuilder.add_rule(
  edit self,
  name: Str,
  category: Str,
  features: [Feature],
  parts: [Part],
) fails GrammarError {
  // A phrase of no words could be repeated without end, so no choice could be shown to be wrong.
  if parts.is_empty() { fail :no_parts(name) }

  var roots: List<[Feature]> = [features]
  for each_part in parts { roots.push(each_part.features) }
  @assembler.assemble(roots) catch error { fail :bad_rule(name, error) }

  production = Production {
    category: @tables.intern_category(category),
    code: @assembler.code,
    kind: :rule(name),
    parts: parts.map(each_part => @tables.intern_category(each_part.category)),
  }

  _ = @tables.add_production(production)
}

// Checks the grammar as a whole. The builder can go on to make a larger one.
pub fn GrammarBuilder.compile(self) -> Grammar fails GrammarError {
  var tables = @tables
  tables.symbols = @assembler.symbols
  tables.refuse_cycles()
  tables.measure()
  tables.gather_word_sets()
  Grammar { tables: Frozen.of(tables) }
}

fn Tables.intern_category(edit self, name: Str) -> CategoryId {
  id = @category_ids.get_or_insert(name, CategoryId(@categories.size))
  if Int(id) == @categories.size { @categories.push(Category { name }) }
  id
}

fn Tables.intern_spelling(edit self, text: Str) -> SpellingId {
  id = SpellingId(@texts.intern(text))
  if Int(id) == @spellings.size { @spellings.push(Spelling {}) }
  id
}

fn Tables.add_production(edit self, take production: Production) -> ProductionId {
  id = ProductionId(@productions.size)
  @categories[production.category].productions.push(id)
  if production.parts.first() is some(first) { @categories[first].rules_begun.push(id) }
  @largest_program = max(@largest_program, production.program().size())
  @productions.push(production)
  id
}

// Rules of one part that lead in a circle could pile features on a phrase forever, and then there
// would be no telling whether a word fits.
fn Tables.refuse_cycles(self) fails GrammarError {
  var names = List<Text>(), edges = List<(Text, Text)>()
  for category in @categories { names.push(category.name) }
  for production in @productions {
    if production.parts is [only] { edges.push((production.category.name, only.name)) }
  }

  if graph.dependency_order(names, edges) is :cycle(cycle) { fail :rule_cycle(cycle) }
}

// Works out the fewest words of each category and production.
fn Tables.measure(edit self) fails GrammarError {
  // This is most often a misspelled category, so it's named ahead of those that depend on it.
  for category in @categories {
    if category.productions.is_empty() { fail :no_words(category.name) }
  }

  var shortest = List<Int?>.filled(@categories.size, none), has_changed = true
  while has_changed {
    has_changed = false
    for edit production in @productions {
      production.shortest = fewest_words(production.parts, shortest) else continue
      edit best = shortest[Int(production.category)]
      if best is some(known) and known <= production.shortest { continue }
      best = production.shortest
      has_changed = true
    }
  }

  for at, edit category in @categories {
    category.shortest = shortest[at] else fail :no_words(category.name)
  }
}

// The answer is a lower bound, so it's still true when it stops at the largest Int.
fn fewest_words(parts: [CategoryId], shortest: [Int?]) -> Int? {
  if parts.is_empty() { return 1 }

  var total = 0
  for category in parts { total = total.saturating_add(try shortest[Int(category)]) }
  total
}

fn Tables.gather_word_sets(edit self) {
  var sets = Map<List<ProductionId>, List<SpellingId>>()
  for id: SpellingId, spelling in @spellings {
    sets.get_or_insert(spelling.readings.sorted(), []).push(id)
  }

  for readings, spellings in sets {
    id = WordSetId(@word_sets.size)
    @word_sets.push(spellings)
    for reading in readings {
      edit known = @categories[@productions[reading].category].word_sets
      if known.last() != id { known.push(id) }
    }
  }
}
