// Collects an author's words and rules, and compiles them into tables that can't change.
import graph
import ../bytecode { Instruction, Interpreter, Program }
import ../features { Feature }
import ../grammar { GrammarError, Part }
import ./features as plain_features { Symbols, assemble }
import ./idle { Rules }
import ./wording { restated }

internal type CategoryId = index of Tables.categories
internal type ProductionId = index of Tables.productions
internal type SpellingId = index of Tables.spellings
internal type WordSetId = index of Tables.word_sets
internal type LemmaId = index of Tables.lemmas

internal data Category {
  name: Text,
  productions: List<ProductionId> = [],
  // The rules that have it as their first part.
  rules_begun: List<ProductionId> = [],
  // The sets whose words have a reading of this category.
  word_sets: List<WordSetId> = [],
  // The fewest words that it can have, if features are ignored. Compiling works it out.
  shortest: Int = 0,
}

// One way to make a category. The words of a category that have the same features, apart from idle
// ones, are a single production, so that a search tries them all in one attempt.
internal data Production {
  category: CategoryId,
  code: List<Instruction>,
  kind: Kind,
  parts: List<CategoryId> = [],
  shortest: Int = 1,
}

internal type Kind = rule(Text) | words(List<SpellingId>)

internal fn Production.program(self) -> Program { Program { roots: 1 + @parts.size, code: @code } }

internal data Spelling {
  text: Text,
  readings: List<ProductionId> = [],
  // The category and the code of each reading, with its idle features.
  written: List<(CategoryId, List<Instruction>)> = [],
  // How each of its productions was first written.
  wordings: Map<ProductionId, List<Instruction>> = Map(),
  lemmas: List<LemmaId> = [],
}

internal data Tables {
  symbols: Symbols = Symbols(),
  categories: List<Category> = [],
  category_ids: Map<Text, CategoryId> = Map(),
  productions: List<Production> = [],
  spellings: List<Spelling> = [],
  spelling_ids: Map<Text, SpellingId> = Map(),
  // The forms of each word.
  lemmas: List<List<SpellingId>> = [],
  // The spellings, in sets that have the same readings, apart from idle features.
  word_sets: List<List<SpellingId>> = [],
  largest_program: Size = 0,
}

// Returns each spelling that shares a lemma with this one, including itself.
internal fn Tables.forms_of(self, spelling: SpellingId) -> List<SpellingId> {
  @spellings[spelling].lemmas.flat_map(lemma => @lemmas[lemma])
}

// A compiled grammar. Nothing can change it, and a copy shares the original's tables.
pub type Grammar {
  internal readonly tables: Frozen<Tables>,
  internal readonly trimmed: Frozen<Trimmed>,
}

// The same tables with the real machine's rules, which carry nothing idle. They decide which of a
// sentence's readings is found first, since that depends on which phrases are twins.
internal data Trimmed {
  tables: Tables,
  // A marker can tell two phrases apart, so only then can these rules take more steps to parse with
  // than the written ones.
  has_marker: Bool = false,
}

fn Trimmed.new(take tables: Tables, rules: [List<Instruction>]) -> Trimmed {
  var trimmed = Trimmed { tables }
  for at, code in rules {
    edit rule = trimmed.tables.productions[ProductionId(at)]
    rule.code = code
    trimmed.tables.largest_program = max(trimmed.tables.largest_program, rule.program().size())
    trimmed.has_marker |= keeps_marker(rule.program())
  }

  trimmed
}

// A group that's been emptied keeps a marker, which is a feature with no value, features or ties.
fn keeps_marker(rule: Program) -> Bool {
  any at, step in rule.code {
    register = u32(rule.roots + at)
    step.operand is :anything
      and rule.code.all(other => other.group != register and other.operand != :same_as(register))
  }
}

// A reading as its author wrote it.
data Word { spelling: SpellingId, category: CategoryId, code: List<Instruction> }

// A grammar that's still being written. Words and rules may come in any order, and one that's
// refused leaves the grammar as it was.
pub type GrammarBuilder {
  tables: Tables = Tables {},
  words: List<Word> = [],
  lemma_ids: Map<Text, LemmaId> = Map(),
  interpreter: Interpreter = Interpreter(),
}

pub fn GrammarBuilder.new() -> GrammarBuilder { GrammarBuilder {} }

// Adds one reading of a word. To give it more, add the same spelling again. The forms of one word
// share a `lemma`, which is the spelling if it's left out.
pub fn GrammarBuilder.add_word(
  edit self,
  spelling: Str,
  category: Str,
  features: [Feature],
  lemma: Str? = none,
) fails GrammarError {
  // With a space inside a word, a wrong choice could print the same as a good sentence.
  if spelling.is_empty() or spelling.bytes.any(byte => byte.is_space()) {
    fail :bad_spelling(spelling)
  }

  code = assemble([features], edit @tables.symbols, edit @interpreter) catch error {
    fail :bad_word(spelling, error)
  }

  category_id = @tables.intern_category(category)
  spelling_id = @tables.intern_spelling(spelling)
  @tables.spellings[spelling_id].written.push((category_id, code))
  @words.push(Word { spelling: spelling_id, category: category_id, code })
  @add_form(spelling_id, lemma else spelling)
}

fn GrammarBuilder.add_form(edit self, spelling: SpellingId, lemma: Str) {
  id = @lemma_ids.get_or_insert(lemma, LemmaId(@tables.lemmas.size))
  if Int(id) == @tables.lemmas.size { @tables.lemmas.push([]) }
  if @tables.spellings[spelling].lemmas.has(id) { return }
  @tables.spellings[spelling].lemmas.push(id)
  @tables.lemmas[id].push(spelling)
}

// Adds a rule, which says that these parts in a row make a phrase of `category` that has
// `features`. Explanations call the rule by its name.
pub fn GrammarBuilder.add_rule(
  edit self,
  name: Str,
  category: Str,
  features: [Feature],
  parts: [Part],
) fails GrammarError {
  // A phrase of no words could be repeated without end, so no choice could be shown to be wrong.
  if parts.is_empty() { fail :no_parts(name) }

  var roots: List<[Feature]> = [features]
  for each_part in parts { roots.push(each_part.features) }
  code = assemble(roots, edit @tables.symbols, edit @interpreter) catch error {
    fail :bad_rule(name, error)
  }

  production = Production {
    category: @tables.intern_category(category),
    code,
    kind: :rule(name),
    parts: parts.map(each_part => @tables.intern_category(each_part.category)),
  }

  _ = @tables.add_production(production)
}

// Checks the grammar as a whole. `trimmed_rules` is the real machine's code for each rule.
internal fn GrammarBuilder.compile(self, trimmed_rules: [List<Instruction>]) -> Grammar
    fails GrammarError {
  var tables = @tables
  tables.refuse_cycles()
  tables.add_words(@words)
  tables.measure()
  tables.gather_word_sets()
  Grammar { trimmed: Frozen.of(Trimmed(tables, trimmed_rules)), tables: Frozen.of(tables) }
}

fn Tables.add_words(edit self, words: [Word]) {
  rules = Rules(@productions, @symbols)
  var known = Map<(CategoryId, List<Instruction>), ProductionId>(), interpreter = Interpreter()
  for Word { spelling, category, code: written } in words {
    kept = rules.without_idle(category, restated(written, @symbols))
    code = assemble([kept[..]], edit @symbols, edit interpreter) catch _ {
      panic("they agreed when there were more of them")
    }

    reading = known.get_or_insert_by((category, code), () => {
      @add_production(Production { category, code, kind: :words([]) })
    })

    if @spellings[spelling].readings.has(reading) { continue }
    @spellings[spelling].readings.push(reading)
    @spellings[spelling].wordings[reading] = written
    if edit @productions[reading].kind is :words(spellings) { spellings.push(spelling) }
  }
}

fn Tables.intern_category(edit self, name: Str) -> CategoryId {
  id = @category_ids.get_or_insert(name, CategoryId(@categories.size))
  if Int(id) == @categories.size { @categories.push(Category { name }) }
  id
}

fn Tables.intern_spelling(edit self, text: Str) -> SpellingId {
  id = @spelling_ids.get_or_insert(text, SpellingId(@spellings.size))
  if Int(id) == @spellings.size { @spellings.push(Spelling { text }) }
  id
}

fn Tables.add_production(edit self, take production: Production) -> ProductionId {
  id = ProductionId(@productions.size)
  @categories[production.category].productions.push(id)
  if production.parts.first() is some(first) { @categories[first].rules_begun.push(id) }
  @largest_program = max(@largest_program, production.program().size())
  @productions.push(production)
  id
}

// Rules of one part that lead in a circle could pile features on a phrase forever, and then there
// would be no telling whether a word fits.
fn Tables.refuse_cycles(self) fails GrammarError {
  var names = List<Text>(), edges = List<(Text, Text)>()
  for category in @categories { names.push(category.name) }
  for production in @productions {
    if production.parts is [only] { edges.push((production.category.name, only.name)) }
  }

  if graph.dependency_order(names, edges) is :cycle(cycle) { fail :rule_cycle(cycle) }
}

// Works out the fewest words of each category and production.
fn Tables.measure(edit self) fails GrammarError {
  // This is most often a misspelled category, so it's named ahead of those that depend on it.
  for category in @categories {
    if category.productions.is_empty() { fail :no_words(category.name) }
  }

  var shortest = List<Int?>.filled(@categories.size, none), has_changed = true
  while has_changed {
    has_changed = false
    for edit production in @productions {
      production.shortest = fewest_words(production.parts, shortest) else continue
      edit best = shortest[Int(production.category)]
      if best is some(known) and known <= production.shortest { continue }
      best = production.shortest
      has_changed = true
    }
  }

  for at, edit category in @categories {
    category.shortest = shortest[at] else fail :no_words(category.name)
  }
}

// The answer is a lower bound, so it's still true when it stops at the largest Int.
fn fewest_words(parts: [CategoryId], shortest: [Int?]) -> Int? {
  if parts.is_empty() { return 1 }

  var total = 0
  for category in parts { total = total.saturating_add(try shortest[Int(category)]) }
  total
}

fn Tables.gather_word_sets(edit self) {
  var sets = Map<List<Int>, List<SpellingId>>()
  for at, spelling in @spellings {
    readings = spelling.readings.map(reading => Int(reading))
    sets.get_or_insert(readings.sorted(), []).push(SpellingId(at))
  }

  for _, spellings in sets {
    id = WordSetId(@word_sets.size)
    @word_sets.push(spellings)
    for reading in @spellings[spellings[0]].readings {
      edit known = @categories[@productions[reading].category].word_sets
      if known.last() != id { known.push(id) }
    }
  }
}
