// Grammars for tests. The random ones have so few names that their features often overlap, clash
// and contain themselves.
import random { Rng }
import ../agreement {
  Feature, Grammar, GrammarBuilder, Machine, Part, Sentence, group, has, part, shares,
}
import ./bytecode { Instruction, Program }
import ./copier { merged }
import ./features { Assembler, Symbols }
import ./lesson as lessons { Lesson }
import ./model { Entry, Model, Tree }
import ./sentence as sentences { Node }
import ./syntax { CategoryId }
import ./topic { CheckedTopic, Topic }
import ./vocabulary as vocabularies { Vocabulary }
import ./workspace { Tuning }

fn pick(edit rng: Rng, choices: [Str]) -> Text { choices[rng.below(choices.size)] }

fn random_path(edit rng: Rng) -> Text {
  pick(edit rng, ["n", "n", "g", "g", "a", "a.n", "a.g", "b", "b.n", "a.a"])
}

// Returns the features of a word or a rule that has this many roots. Each tag is used twice or
// more.
pub fn random_features(edit rng: Rng, roots: Size) -> List<List<Feature>> {
  var features = List.filled(roots, List<Feature>())
  for _ in 0..rng.between(0, 3) {
    value = pick(edit rng, ["x", "y"])
    features[rng.below(roots)].push(match rng.below(8) {
      0 => has(random_path(edit rng), value)
      1 => group(pick(edit rng, ["a", "b"]), [has("n", value), has("g", "x")])
      else => has(pick(edit rng, ["n", "g", "a.n", "a.g"]), value)
    })
  }

  for tag in 0..rng.between(0, roots + 1) {
    usual_path = random_path(edit rng)
    first_root = rng.below(roots)
    for use in 0..rng.between(2, 3) {
      path = if rng.chance(0.7) { usual_path } else { random_path(edit rng) }
      features[(first_root + use) % roots].push(shares(path, "{tag}"))
    }
  }

  for edit list in features { rng.shuffle(edit list) }
  features
}

pub const spellings: List<Text> = ["ka", "lo", "mi", "nu"]

// Returns one grammar for both the model and the machine. Its sentences have the category "s".
pub fn random_grammar(edit rng: Rng) -> (Model, Grammar) {
  categories = ["s", "p", "v", "w"]
  var model = Model {}, builder = GrammarBuilder()
  for category in ["p", "v", "v", "v", "w", "w", "w"] {
    add_random_entry(
      edit rng,
      edit model,
      edit builder,
      pick(edit rng, spellings.map(s => s[..])),
      category,
      [],
    )
  }

  add_random_entry(edit rng, edit model, edit builder, "clause", "s", [
    pick(edit rng, ["p", "v"]),
    "w",
  ])
  for rule in 0..rng.between(0, 3) {
    // A rule of one part only leads down the list of categories, so there's no circle.
    rank = rng.below(2)
    size = rng.between(1, 3)
    parts =
      List.filled_by(size, _ => pick(edit rng, categories[if size == 1 { rank + 1 } else { 0 }..]))
    add_random_entry(edit rng, edit model, edit builder, "rule {rule}", categories[rank], parts)
  }

  (model, builder.compile())
}

fn add_random_entry(
  edit rng: Rng,
  edit model: Model,
  edit builder: GrammarBuilder,
  name: Str,
  category: Str,
  part_categories: [Text],
) {
  loop {
    features = random_features(edit rng, 1 + part_categories.size)
    parts = List.filled_by(part_categories.size, at => part(part_categories[at], features[1 + at]))
    entry = Entry { name, category, features: features[0], parts }
    if (Model { entries: [entry] }).facts([("top", 0)]).broken_agreements() > 0 { continue }

    if parts.is_empty() {
      builder.add_word(name, category, entry.features)
    } else {
      builder.add_rule(name, category, entry.features, parts)
    }

    model.entries.push(entry)
    return
  }
}

// Returns words that mostly have plain values and a gloss, and rules that mostly pass them along.
pub fn course(edit rng: Rng, stems: Int) -> List<Entry> {
  var entries = List<Entry>()
  gloss = if rng.chance(0.7) { "gloss" } else { "a.gloss" }
  for category in ["n", "v", "d"] {
    for stem in 0..stems {
      for _ in 0..rng.between(1, 4) {
        var features = inflection(edit rng)
        if rng.chance(0.8) {
          features.insert(rng.below(features.size + 1), has(gloss, "{stem}"))
        }

        if rng.chance(0.02) { features.extend([shares("b", "t"), shares("a.c", "t")]) }
        prefix = if rng.chance(0.9) { category } else { "n" }
        name = "{prefix}{stem}{rng.below(4)}"
        lemma: Text? = if rng.chance(0.9) { "{prefix}{stem}" } else { none }
        entries.push(Entry { name, category, features, lemma })
      }
    }
  }

  categories = ["s", "p", "q", "n", "v", "d"]
  for number in 0..rng.between(4, 9) {
    // The first three get down to words, and a rule of one part only leads down the list.
    rank = number % 3
    size = rng.between(1, 3)
    lowest = if number < 3 or size == 1 { rank + 1 } else { 0 }
    features = links(edit rng, 1 + size)
    parts = List.filled_by(size, at => part(categories[rng.between(lowest, 5)], features[1 + at]))
    if number < 3 {
      entries.push(Entry {
        name: "bare {number}",
        category: categories[rank],
        features: [shares("a", "a")],
        parts: parts.map(each_part => part(each_part.category, [shares("a", "a")])),
      })
    }

    entries.push(Entry {
      name: "rule {number}",
      category: categories[rank],
      features: features[0],
      parts,
    })
  }

  rng.shuffle(edit entries)
  entries
}

fn any_value(edit rng: Rng) -> Str {
  if rng.chance(0.5) { "x" } else { "y" }
}

fn inflection(edit rng: Rng) -> List<Feature> {
  var inner = List<Feature>()
  for name in ["n", "g", "c"] {
    if rng.chance(0.8) { inner.push(has(name, any_value(edit rng))) }
  }

  var features: List<Feature> = if inner.is_empty() { [] } else { [group("a", inner)] }
  if rng.chance(0.3) { features.push(has("b", any_value(edit rng))) }
  features
}

fn links(edit rng: Rng, roots: Size) -> List<List<Feature>> {
  var features = List.filled(roots, List<Feature>())
  leaves = ["a.n", "a.g", "a.c", "b"]
  for tag in 0..rng.between(0, 2) {
    path = if rng.chance(0.6) { "a" } else { leaves[rng.below(4)] }
    first = rng.below(roots)
    for use in 0..rng.between(2, roots) {
      used = if path != "a" and rng.chance(0.2) { leaves[rng.below(4)] } else { path }
      features[(first + use) % roots].push(shares(used, "{tag}"))
    }
  }

  for _ in 0..rng.between(0, 2) {
    features[rng.below(roots)].push(has(leaves[rng.below(4)], any_value(edit rng)))
  }

  for edit list in features { rng.shuffle(edit list) }
  features
}

// Returns a grammar whose rules mostly carry features up under other names, and seldom compare one.
pub fn relay_grammar(edit rng: Rng) -> (Model, Grammar) {
  categories = ["s", "p", "q", "w"]
  var model = Model {}
  for _ in 0..6 {
    features = ["a.a", "a.b", "b"].filter_map(path => {
      if rng.chance(0.7) { has(path, any_value(edit rng)) } else { none }
    })

    model.entries.push(Entry { name: spellings[rng.below(4)], category: "w", features })
  }

  // Each category has a rule of one part that leads down, and the last two rules may be recursive.
  paths = ["a", "a", "a", "b", "a.a", "a.b", "b.a"]
  for number in 0..5 {
    loop {
      size = if number < 3 { 1 } else { 2 }
      var features = List.filled(1 + size, List<Feature>())
      for tag in 0..rng.between(1, 2) {
        for root in [Int(rng.chance(0.1)), rng.between(1, size)] {
          features[root].push(shares(pick(edit rng, paths), "{tag}"))
        }
      }

      if number == 0 or rng.chance(0.2) {
        features[size].push(has(pick(edit rng, paths[3..]), any_value(edit rng)))
      }

      rank = if number < 3 { number } else { rng.below(3) }
      parts = List.filled_by(size, at => {
        part(categories[if number < 3 { rank + 1 } else { rng.between(rank, 3) }], features[1 + at])
      })

      entry = Entry {
        name: "rule {number}",
        category: categories[rank],
        features: features[0],
        parts,
      }

      if (Model { entries: [entry] }).facts([("top", 0)]).broken_agreements() > 0 { continue }
      model.entries.push(entry)
      break
    }
  }

  (model, compile(model))
}

// Returns a grammar in which four words share a value, and most of them can be read in several
// ways.
pub fn ambiguous_grammar(edit rng: Rng) -> (Model, Grammar) {
  var model = Model {}
  has_tags = rng.chance(0.5)
  for name in spellings {
    for category in ["v", "w"] {
      for _ in 0..rng.between(1, 2) {
        (value, other) = (pick(edit rng, ["x", "y", "z"]), pick(edit rng, ["x", "y", "z"]))
        features: List<Feature> = match rng.below(if has_tags { 16 } else { 13 }) {
          0 => [has("b", value)]
          1 => [has(pick(edit rng, ["a", "a.n.n"]), value)]
          13 => [has("b", value), shares("b", "t"), shares("a.n", "t")]
          14 => [has("a.n", value), shares("a.g", "t"), shares("a.n", "t")]
          15 => [has("b", value), has("a.n", value), shares("b", "t"), shares("a.n", "t")]
          else => [has("a.n", value), has(pick(edit rng, ["a.g", "b", "b"]), other)]
        }

        model.entries.push(Entry { name, category, features })
      }
    }
  }

  for (category, inner) in [("p", "w"), ("q", "p"), ("s", "q")] {
    features: List<Feature> = [shares(pick(edit rng, ["a", "a.n"]), "t")]
    var parts: List<Part> = [part(pick(edit rng, ["v", "w"]), features), part(inner, features)]
    if rng.chance(0.1) {
      parts[0].features.push(has(pick(edit rng, ["a.n", "a.g"]), "x"))
    }

    rng.shuffle(edit parts)
    model.entries.push(Entry { name: "rule {category}", category, features, parts })
  }

  (model, compile(model))
}

// Returns a tangled grammar, whose blanks are mostly replayed, or one like a course's, whose blanks
// mostly have slots.
pub fn either_grammar(edit rng: Rng) -> (Model, Grammar) {
  if rng.chance(0.5) { random_grammar(edit rng) } else { course_grammar(edit rng) }
}

// Returns a grammar of any of the four sorts.
pub fn any_grammar(edit rng: Rng) -> (Model, Grammar) {
  match rng.below(6) {
    0 => relay_grammar(edit rng)
    1 => ambiguous_grammar(edit rng)
    else => either_grammar(edit rng)
  }
}

pub fn course_grammar(edit rng: Rng) -> (Model, Grammar) {
  loop {
    model = Model { entries: course(edit rng, stems: rng.between(1, 2)) }
    return (model, compile(model) catch _ { continue })
  }
}

pub fn compile(model: Model) -> Grammar {
  var builder = GrammarBuilder()
  for Entry { name, category, features, parts, lemma } in model.entries {
    if parts.is_empty() {
      builder.add_word(name, category, features, lemma)
    } else {
      builder.add_rule(name, category, features, parts)
    }
  }

  builder.compile()
}

pub fn category_s(grammar: Grammar) -> CategoryId {
  CategoryId(grammar.syntax.category_names.find("s") else panic("each sample has it"))
}

// It may have a name or a value that the grammar lacks, or contradict itself.
pub fn random_topic(model: Model, edit rng: Rng) -> Topic {
  words = model.entries.filter(entry => entry.parts.is_empty())
  paths = ["a", "a.n", "a.n", "a.g", "a.c", "a.a", "b", "b.n", "n", "g"]
  var topic = Topic { category: words[rng.below(words.size)].category }
  for _ in 0..[0, 1, 1, 1, 2][rng.below(5)] {
    stated = words[rng.below(words.size)].features.filter(feature => feature.value is not :tag(_))
    if stated.is_empty() or rng.chance(0.3) {
      topic.values.push(has(pick(edit rng, paths), any_value(edit rng)))
    } else {
      topic.values.push(stated[rng.below(stated.size)])
    }
  }

  if rng.chance(0.5) { topic.practised = pick(edit rng, paths) }
  topic
}

// Gives many words a lemma that they share with others, so that a spelling often has several.
pub fn with_mixed_lemmas(take model: Model, edit rng: Rng) -> (Model, Grammar) {
  for edit entry in model.entries {
    if entry.parts.is_empty() and rng.chance(0.5) { entry.lemma = "lemma {rng.below(4)}" }
  }

  (model, compile(model))
}

// Gives some categories a word of their own, and some a rule that sends a search into many dead
// ends. Just one pair of words meets that rule, or none does.
pub fn with_dead_ends(take model: Model, edit rng: Rng) -> (Model, Grammar) {
  parts = ["key", "lock"].map(category => part(category, [shares("cut", "cut")]))
  for category in categories_of(model) {
    if rng.chance(0.6) {
      name = spellings[rng.below(spellings.size)]
      model.entries.push(Entry { name, category, features: inflection(edit rng) })
    }

    if rng.chance(0.6) {
      model.entries.push(Entry { name: "unlock {category}", category, features: [], parts })
    }
  }

  for cut in 0..30 {
    model.entries.push(Entry { name: "key{cut}", category: "key", features: [has("cut", "{cut}")] })
  }

  features: List<Feature> = [has("cut", pick(edit rng, ["0", "none"]))]
  model.entries.push(Entry { name: "lock", category: "lock", features })
  (model, compile(model))
}

pub fn categories_of(model: Model) -> List<Text> {
  Set.of(model.entries.map(entry => entry.category)).keys()
}

// Returns features that say just what a word's do, in other words.
pub fn reworded(features: [Feature], edit rng: Rng) -> List<Feature> {
  var said = flatten(features)
  tags = said.filter(feature => feature.value is :tag(_))

  // What's said of one path is said of any that's tied to it.
  for edit feature in said {
    if feature.value is :tag(_) { continue }
    from = tags.first_where(tag => "{feature.path}.".starts_with("{tag.path}.")) else continue
    tied = tags.filter(tag => tag.value == from.value)
    feature.path = tied[rng.below(tied.size)].path + feature.path.trim_prefix(from.path)
  }

  for feature in copy said {
    outer = feature.path.cut_last('.').0
    match rng.below(8) {
      0 => said.push(feature)
      1 => said.extend(List.filled(2, shares(outer, "just {outer}")))
      2 => said.push(group(if outer == feature.path { "g" } else { "{outer}.g" }, []))
      else => {}
    }
  }

  rng.shuffle(edit said)
  for edit feature in said {
    if feature.value is :tag(tag) { feature.value = :tag("another {tag}") }
    if feature.path.cut('.') is (outer, some(path)) and rng.chance(0.5) {
      feature = group(outer, [Feature { path, value: feature.value }])
    }
  }

  said
}

// Gives each feature its whole path, so that the only groups left are empty.
fn flatten(written: [Feature], prefix: Str = "") -> List<Feature> {
  written.flat_map(feature => {
    path = "{prefix}{feature.path}"
    if feature.value is :group(inner) and not inner.is_empty() {
      flatten(inner, "{path}.")
    } else {
      [Feature { path, value: feature.value }]
    }
  })
}

// Gives each word a twin, whose features say the same.
pub fn with_synonyms(model: Model, word_it: fn([Feature]) -> List<Feature>) -> Model {
  twins = model.entries.filter(entry => entry.parts.is_empty()).map(word => {
    Entry { ..word, name: "{word.name}-too", features: word_it(word.features) }
  })

  Model { entries: model.entries + twins }
}

pub fn lemmas(model: Model) -> List<Text> {
  words = model.entries.filter(entry => entry.parts.is_empty())
  Set.of(words.map(word => word.lemma else word.name)).keys()
}

pub fn random_lesson(model: Model, edit rng: Rng) -> List<Text> {
  lemmas(model).filter(_ => rng.chance(0.75))
}

// Prints all of a short worksheet, or else its failure.
pub fn print_worksheet(edit machine: Machine, grammar: Grammar, topic: Topic) -> List<Text> {
  exercises = machine.worksheet(grammar, "s", 5, topic, 5) catch error { return ["{error}"] }
  exercises.map(exercise => "{exercise.prompt()} {exercise.options} {exercise.wrong_choices}")
}

// Prints a call's failure, or returns none if it succeeds.
pub fn refusal<E: Shown>(call: fn() fails E) -> Text? {
  call() catch error { return "{error}" }
  none
}

pub fn checked(topic: Topic, grammar: Grammar) -> CheckedTopic {
  category = grammar.syntax.category_names.find(topic.category) else panic("the sample has it")
  topic.check(grammar, CategoryId(category))
}

pub fn vocabulary(grammar: Grammar, lesson: [Text]) -> Vocabulary {
  known =
    lesson.map(lemma => grammar.lexicon.lemma_names.find(lemma) else panic("the sample has it"))
  Lesson(grammar, Set.of(known)).into_vocabulary(grammar)
}

// A machine with this tuning turns to its memo at once, or nearly. If the memo is small, it keeps
// forgetting, even in the middle of a search.
pub fn tuning(seed: u64) -> Tuning {
  Tuning { capacity: [1, 15, 200, 100_000, 100_000][seed % 5], warm_up: Int(seed % 3) }
}

// Restates a sentence's derivation in the model's terms.
pub fn tree_of(sentence: Sentence, model: Model) -> Tree {
  var tree = Tree(), nodes: List<Text> = ["top"], position = 0
  for each_node in sentence.derivation {
    production = sentence.grammar.syntax.productions[each_node.production]
    number = model.entries.find_where(entry => is_entry_of(entry, each_node, sentence))
    node = nodes.pop() else panic("a derivation is one tree")
    tree.push((node, number else panic("a derivation has only the grammar's words and rules")))
    for at in reverse 0..production.parts.size { nodes.push("{node}/{at}") }
    if production.parts.is_empty() { position += 1 }
  }

  expect nodes.is_empty() and position == sentence.word_count()
  tree
}

// The same, once for each of a word's readings that differ from its own only in idle features.
pub fn trees_of(sentence: Sentence, position: Int, model: Model) -> List<Tree> {
  leaf = sentence.derivation.count(node => node.position <= position) - 1
  var tree = tree_of(sentence, model), trees = List<Tree>()
  for number, entry in model.entries {
    tree[leaf].1 = number
    if is_entry_of(entry, sentence.derivation[leaf], sentence) { trees.push(tree) }
  }

  trees
}

fn is_entry_of(entry: Entry, node: Node, sentence: Sentence) -> Bool {
  Grammar { syntax, lexicon } = sentence.grammar
  production = syntax.productions[node.production]
  if not production.parts.is_empty() { return entry.name == production.name }
  entry.name == sentence.word(node.position)
    and entry.category == syntax.categories[production.category].name
    and lexicon.mentions.visible(production.category, code_of(entry, syntax.symbols))
      == production.code
}

fn code_of(entry: Entry, symbols: Symbols) -> List<Instruction> {
  var assembler = Assembler(symbols)
  assembler.assemble([entry.features[..]])
  merged(Program { roots: 1, code: assembler.code })
}

pub fn random_row(edit rng: Rng, size: Size) -> List<Text> {
  List.filled_by(size, _ => spellings[rng.below(spellings.size)])
}

// Lists every row of up to `max_words` of these words.
pub fn all_rows(max_words: Int, words: [Text] = spellings) -> List<List<Text>> {
  if max_words == 0 { return [[]] }
  var rows: List<List<Text>> = [[]]
  for row in all_rows(max_words - 1, words) {
    for word in words { rows.push(row + [word]) }
  }

  rows
}

// A scrap of English, in which "sheep" and "the" are both singular and plural.
pub fn english() -> Grammar {
  singular = has("agreement.number", "singular")
  plural = has("agreement.number", "plural")
  first = has("agreement.person", "first")
  third = has("agreement.person", "third")

  var builder = GrammarBuilder()
  builder.add_word("the", "article", [])
  builder.add_word("this", "article", [singular])
  builder.add_word("these", "article", [plural])
  for (one, many) in [("dog", "dogs"), ("cat", "cats"), ("sheep", "sheep")] {
    builder.add_word(one, "noun", [singular, third])
    builder.add_word(many, "noun", [plural, third], lemma: one)
  }

  for (subject, object, person) in [("I", "me", first), ("she", "her", third)] {
    builder.add_word(subject, "phrase", [singular, person, has("case", "subject")])
    builder.add_word(object, "phrase", [singular, person, has("case", "object")])
  }

  for (verb, category) in [("run", "verb"), ("walk", "verb"), ("see", "transitive")] {
    builder.add_word(verb, category, [plural])
    builder.add_word(verb, category, [singular, first])
    builder.add_word("{verb}s", category, [singular, third], lemma: verb)
  }

  agrees = shares("agreement", "agreement")
  subject = part("phrase", [agrees, has("case", "subject")])
  object = part("phrase", [has("case", "object")])
  builder.add_rule(
    "phrase",
    "phrase",
    [agrees],
    [part("article", [agrees]), part("noun", [agrees])],
  )
  builder.add_rule("clause", "sentence", [], [subject, part("verb", [agrees])])
  builder.add_rule(
    "transitive clause",
    "sentence",
    [],
    [subject, part("transitive", [agrees]), object],
  )
  builder.compile()
}

// A smaller scrap, whose only feature is a number.
pub fn sheep() -> Grammar {
  var builder = GrammarBuilder()
  builder.add_word("dog", "noun", [has("num", "sg")])
  for (category, one, many) in [
    ("article", "this", "these"),
    ("noun", "sheep", "sheep"),
    ("verb", "runs", "run"),
  ] {
    builder.add_word(one, category, [has("num", "sg")])
    builder.add_word(many, category, [has("num", "pl")])
  }

  parts = ["article", "noun", "verb"].map(category => part(category, [shares("num", "num")]))
  builder.add_rule("clause", "S", [], parts)
  builder.compile()
}

// The smallest scrap, whose only sentences are "dog runs" and "dogs run".
pub fn dogs(plural_noun_path: Str = "agr.num") -> GrammarBuilder {
  var builder = GrammarBuilder()
  builder.add_word("dog", "N", [has("agr.num", "sg")])
  builder.add_word("dogs", "N", [has(plural_noun_path, "pl")])
  builder.add_word("runs", "V", [has("agr.num", "sg")])
  builder.add_word("run", "V", [has("agr.num", "pl")])
  agrees = shares("agr.num", "num")
  builder.add_rule("clause", "S", [], [part("N", [agrees]), part("V", [agrees])])
  builder
}

// A scrap of German, whose nouns have a gloss and state no case.
pub fn german(does_noun_share_case: Bool = true, article_lemma: Str? = none) -> GrammarBuilder {
  var builder = GrammarBuilder()
  for (word, its_case, gender) in [
    ("der", "dat", "f"),
    ("der", "nom", "m"),
    ("den", "acc", "m"),
    ("dem", "dat", "m"),
    ("die", "nom", "f"),
    ("die", "acc", "f"),
  ] {
    builder.add_word(word, "article", [has("case", its_case), has("gen", gender)], article_lemma)
  }

  builder.add_word("Hund", "noun", [has("gen", "m"), has("gloss", "dog")])
  builder.add_word("Katze", "noun", [has("gen", "f"), has("gloss", "cat")])
  builder.add_word("sieht", "verb", [has("obj", "acc")])
  builder.add_word("hilft", "verb", [has("obj", "dat")])

  (case, gen) = (shares("case", "case"), shares("gen", "gen"))
  noun = part("noun", if does_noun_share_case { [case, gen] } else { [gen] })
  builder.add_rule("phrase", "NP", [case], [part("article", [case, gen]), noun])
  parts = [
    part("NP", [has("case", "nom")]),
    part("verb", [shares("obj", "case")]),
    part("NP", [case]),
  ]
  builder.add_rule("clause", "S", [], parts)
  builder
}

// The same with a few more words, so that there are lessons to pick. Its articles have two lemmas.
pub fn primer() -> GrammarBuilder {
  var builder = german(article_lemma: "der")
  for (word, its_case, gender) in [
    ("ein", "nom", "m"),
    ("einen", "acc", "m"),
    ("einem", "dat", "m"),
    ("eine", "nom", "f"),
    ("eine", "acc", "f"),
    ("einer", "dat", "f"),
  ] {
    builder.add_word(word, "article", [has("case", its_case), has("gen", gender)], lemma: "ein")
  }

  builder.add_word("Mann", "noun", [has("gen", "m"), has("gloss", "man")])
  builder
}
