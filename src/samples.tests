// Grammars for tests. The random ones have so few names that their features often overlap, clash
// and contain themselves.
import random { Rng }
import ../agreement { Feature, Grammar, GrammarBuilder, Sentence, group, has, part, shares }
import ./bytecode { Instruction }
import ./features { Assembler, Symbols }
import ./model { Entry, Model, Tree }
import ./visible { Mentions }

fn pick(edit rng: Rng, choices: [Str]) -> Text { choices[rng.below(choices.size)] }

fn random_path(edit rng: Rng) -> Text {
  pick(edit rng, ["n", "n", "g", "g", "a", "a.n", "a.g", "b", "b.n", "a.a"])
}

// Returns the features of a word or a rule that has this many roots. Each tag is used twice or
// more.
pub fn random_features(edit rng: Rng, roots: Size) -> List<List<Feature>> {
  var features = List.filled(roots, List<Feature>())
  for _ in 0..rng.between(0, 3) {
    value = pick(edit rng, ["x", "y"])
    features[rng.below(roots)].push(match rng.below(8) {
      0 => has(random_path(edit rng), value)
      1 => group(pick(edit rng, ["a", "b"]), [has("n", value), has("g", "x")])
      else => has(pick(edit rng, ["n", "g", "a.n", "a.g"]), value)
    })
  }

  for tag in 0..rng.between(0, roots + 1) {
    usual_path = random_path(edit rng)
    first_root = rng.below(roots)
    for use in 0..rng.between(2, 3) {
      path = if rng.chance(0.7) { usual_path } else { random_path(edit rng) }
      features[(first_root + use) % roots].push(shares(path, "{tag}"))
    }
  }

  for edit list in features { rng.shuffle(edit list) }
  features
}

pub const spellings: List<Text> = ["ka", "lo", "mi", "nu"]

// Returns one grammar for both the model and the machine. Its sentences have the category "s".
pub fn random_grammar(edit rng: Rng) -> (Model, Grammar) {
  categories = ["s", "p", "v", "w"]
  var model = Model {}, builder = GrammarBuilder()
  for category in ["p", "v", "v", "v", "w", "w", "w"] {
    add_random_entry(
      edit rng,
      edit model,
      edit builder,
      pick(edit rng, spellings.map(s => s[..])),
      category,
      [],
    )
  }

  add_random_entry(edit rng, edit model, edit builder, "clause", "s", [
    pick(edit rng, ["p", "v"]),
    "w",
  ])
  for rule in 0..rng.between(0, 3) {
    // A rule of one part only leads down the list of categories, so there's no circle.
    rank = rng.below(2)
    size = rng.between(1, 3)
    parts =
      List.filled_by(size, _ => pick(edit rng, categories[if size == 1 { rank + 1 } else { 0 }..]))
    add_random_entry(edit rng, edit model, edit builder, "rule {rule}", categories[rank], parts)
  }

  (model, builder.compile())
}

fn add_random_entry(
  edit rng: Rng,
  edit model: Model,
  edit builder: GrammarBuilder,
  name: Str,
  category: Str,
  part_categories: [Text],
) {
  loop {
    features = random_features(edit rng, 1 + part_categories.size)
    parts = List.filled_by(part_categories.size, at => part(part_categories[at], features[1 + at]))
    entry = Entry { name, category, features: features[0], parts }
    if (Model { entries: [entry] }).facts([("top", 0)]).broken_agreements() > 0 { continue }

    if parts.is_empty() {
      builder.add_word(name, category, entry.features)
    } else {
      builder.add_rule(name, category, entry.features, parts)
    }

    model.entries.push(entry)
    return
  }
}

// Restates a sentence's derivation in the model's terms.
pub fn tree_of(sentence: Sentence, model: Model) -> Tree {
  syntax = sentence.grammar.syntax
  mentions =
    Mentions(syntax.categories.size, syntax.productions.filter(each_one => each_one.name != ""))
  var tree = Tree(), nodes: List<Text> = ["top"], position = 0
  for each_node in sentence.derivation {
    production = syntax.productions[each_node.production]
    number = model.entries.find_where(entry => {
      if not production.parts.is_empty() { return entry.name == production.name }
      entry.name == sentence.word(position)
        and entry.category == syntax.categories[production.category].name
        and mentions.visible(production.category, code_of(entry, syntax.symbols)).code
          == production.code
    })

    node = nodes.pop() else panic("a derivation is one tree")
    tree.push((node, number else panic("a derivation has only the grammar's words and rules")))
    for at in reverse 0..production.parts.size { nodes.push("{node}/{at}") }
    if production.parts.is_empty() { position += 1 }
  }

  expect nodes.is_empty() and position == sentence.word_count()
  tree
}

fn code_of(entry: Entry, symbols: Symbols) -> List<Instruction> {
  var assembler = Assembler(symbols)
  assembler.assemble([entry.features[..]])
  assembler.code
}

pub fn random_row(edit rng: Rng, size: Size) -> List<Text> {
  List.filled_by(size, _ => spellings[rng.below(spellings.size)])
}

// Lists every row of up to `max_words` of the random grammars' spellings.
pub fn all_rows(max_words: Int) -> List<List<Text>> {
  if max_words == 0 { return [[]] }
  var rows: List<List<Text>> = [[]]
  for row in all_rows(max_words - 1) {
    for spelling in spellings { rows.push(row + [spelling]) }
  }

  rows
}

// A scrap of English, in which "sheep" and "the" are both singular and plural.
pub fn english() -> Grammar {
  singular = has("agreement.number", "singular")
  plural = has("agreement.number", "plural")
  first = has("agreement.person", "first")
  third = has("agreement.person", "third")

  var builder = GrammarBuilder()
  builder.add_word("the", "article", [])
  builder.add_word("this", "article", [singular])
  builder.add_word("these", "article", [plural])
  for (one, many) in [("dog", "dogs"), ("cat", "cats"), ("sheep", "sheep")] {
    builder.add_word(one, "noun", [singular, third])
    builder.add_word(many, "noun", [plural, third], lemma: one)
  }

  for (subject, object, person) in [("I", "me", first), ("she", "her", third)] {
    builder.add_word(subject, "phrase", [singular, person, has("case", "subject")])
    builder.add_word(object, "phrase", [singular, person, has("case", "object")])
  }

  for (verb, category) in [("run", "verb"), ("walk", "verb"), ("see", "transitive")] {
    builder.add_word(verb, category, [plural])
    builder.add_word(verb, category, [singular, first])
    builder.add_word("{verb}s", category, [singular, third], lemma: verb)
  }

  agrees = shares("agreement", "agreement")
  subject = part("phrase", [agrees, has("case", "subject")])
  object = part("phrase", [has("case", "object")])
  builder.add_rule(
    "phrase",
    "phrase",
    [agrees],
    [part("article", [agrees]), part("noun", [agrees])],
  )
  builder.add_rule("clause", "sentence", [], [subject, part("verb", [agrees])])
  builder.add_rule(
    "transitive clause",
    "sentence",
    [],
    [subject, part("transitive", [agrees]), object],
  )
  builder.compile()
}
