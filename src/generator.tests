import random { Rng }
import ../agreement {
  Feature, GaveUp, Grammar, GrammarBuilder, Machine, NoSentence, Part, UnknownCategory, group, has,
  part, shares,
}
import ./model { Entry, Model }
import ./samples/convert
import ./samples/drawn
import ./samples/languages
import ./samples/not_idle { comparing_rule }
import ./samples/printing { print_exercise, text_or_failure, try_worksheet }
import ./samples/requests
import ./topic as topics { Topic }

test "every short sentence comes up, and nothing else does" {
  grammar = languages.english()
  var machine = Machine(1), seen = Set<Text>()
  for _ in 0..200 {
    seen.add(machine.generate(grammar, "sentence", max_words: 2).text())
  }

  expect seen.keys().sorted() == ["I run", "I walk", "she runs", "she walks"]
}

test "one entry serves two places of a sentence with different values" {
  var builder = GrammarBuilder()
  builder.add_word("the", "article", [shares("in", "number"), shares("out", "number")])
  builder.add_rule(
    "pair",
    "pair",
    [],
    [part("article", [has("in", "singular")]), part("article", [has("out", "plural")])],
  )

  var machine = Machine(1)
  expect machine.generate(builder.compile(), "pair").text() == "the the"
}

test "a seed repeats its sentences" (seed: u64) {
  grammar = languages.english()
  var first = Machine(seed), second = Machine(seed)
  for _ in 0..5 {
    expect first.generate(grammar, "sentence").text() == second.generate(grammar, "sentence").text()
  }
}

test "the last of many sets of features is still found once those around it have clashed" {
  var builder = GrammarBuilder(), machine = Machine(1)
  for n in 0..80 { builder.add_word("w{n}", "word", [has("n", "{n}")]) }
  builder.add_rule("last", "s", [], [part("word", [has("n", "79")])])
  grammar = builder.compile()
  for _ in 0..50 { expect machine.generate(grammar, "s").text() == "w79" }
}

test "a request that can't be met says why" {
  grammar = languages.english()
  var machine = Machine(1), hasty = Machine(1, max_steps: 2)
  expect machine.generate(grammar, "poem") fails UnknownCategory { category: "poem" }
  expect machine.generate(grammar, "sentence", each(0, 1)) fails NoSentence { .. }
  expect hasty.generate(grammar, "sentence") fails GaveUp { max_steps: 2 }
}

// The first word has to agree with the last, and there are 10^fillers ways to fill the gap.
fn long_gap(fillers: Size, last_number: Str) -> GrammarBuilder {
  var builder = GrammarBuilder()
  for n in 0..10 {
    builder.add_word("first{n}", "first", [has("number", "{n}")])
    builder.add_word("filler{n}", "filler", [has("meaning", "{n}")])
  }

  builder.add_word("last", "last", [has("number", last_number)])
  ends = ["first", "last"].map(category => part(category, [shares("number", "number")]))
  builder.add_rule("gap", "gap", [], [ends[0]] + List.filled(fillers, part("filler")) + [ends[1]])
  builder
}

test "a bad first word doesn't trap the search" (seed: u64) {
  var machine = Machine(seed, max_steps: 100_000)
  expect machine.generate(long_gap(10, "7").compile(), "gap").word(0) == "first7"
}

test "starting again doesn't stop a search from trying everything" {
  var machine = Machine(1)
  expect machine.generate(long_gap(2, "none").compile(), "gap") fails NoSentence { .. }
}

test "a sentence is generated just when the model has one, and the model accepts it" (seed: u64) {
  var rng = random.new(seed), machine = Machine(seed)
  (model, grammar) = drawn.tangled_grammar(edit rng)
  for max_words in [2, 3, 3, 3, 5, 5] {
    sentence = machine.generate(grammar, "s", max_words) catch NoSentence(_) {
      expect requests.all_rows(min(max_words, 3)).all(words => not model.accepts("s", words))
      continue
    }

    expect sentence.word_count() <= max_words
    expect model.accepts("s", sentence.words())
  }
}

// Each word has a gloss, and only a singular verb has a future.
fn glossed_stems(stems: Int) -> Grammar {
  var builder = GrammarBuilder()
  for number in ["singular", "dual", "plural"] {
    builder.add_word("the-{number}", "article", [has("number", number)])
    for stem in 0..stems {
      features = [has("number", number), has("gloss", "{stem}")]
      builder.add_word("noun{stem}-{number}", "noun", features)
      for tense in ["past", "present", "future"] {
        if tense == "future" and number != "singular" { continue }
        builder.add_word("verb{stem}-{number}-{tense}", "verb", features + [has("tense", tense)])
      }
    }
  }

  agrees = shares("number", "number")
  for tense in ["future", "pluperfect"] {
    verb = part("verb", [agrees, has("tense", tense)])
    builder.add_rule(tense, tense, [], [part("article", [agrees]), part("noun", [agrees]), verb])
  }

  builder.compile()
}

test "a gap in a paradigm doesn't make the search give up, however many stems have a gloss" {
  grammar = glossed_stems(200)
  var machine = Machine(1, max_steps: 100_000)
  for _ in 0..50 {
    expect machine.generate(grammar, "future").word(2).ends_with("-singular-future")
  }

  expect machine.generate(grammar, "pluperfect") fails NoSentence { .. }
}

// Puts the rules first, and adds some that no sentence uses, so that every feature can be seen.
fn with_nothing_hidden(model: Model) -> Model {
  (words, rules) = (
    model.entries.filter(entry => entry.parts.is_empty()),
    model.entries.filter(entry => not entry.parts.is_empty()),
  )

  comparisons = Set.of(words.map(word => word.category))
    .map(category => { comparing_rule(category, ["n", "g", "a", "b", "gloss"]) })

  Model { entries: rules + comparisons + words }
}

// Makes several words of each one, which differ only in a feature that no rule can see.
fn with_twins(model: Model, edit rng: Rng) -> Model {
  var entries = List<Entry>()
  for entry in model.entries {
    if not entry.parts.is_empty() {
      entries.push(entry)
      continue
    }

    for twin in 0..[1, 3, 30][rng.below(3)] {
      features = entry.features + [has("note", "{twin}")]
      entries.push(Entry { ..entry, name: "{entry.name}-{twin}", features })
    }
  }

  Model { entries }
}

test "features that no rule can see never cost a search its answer" (seed: u64) {
  var rng = random.new(seed)
  model = with_nothing_hidden(drawn.tangled_or_course_grammar(edit rng).0)
  twins = with_twins(model, edit rng)
  (bare, annotated) = (convert.compile(model), convert.compile(twins))
  for _ in 0..10 {
    max_words = rng.between(1, 4)
    var machine = Machine.tuned(rng.next(), rng.below(100), requests.tuning(seed))
    var other = copy machine
    _ = machine.generate(bare, "s", max_words) catch error {
      if error is NoSentence(_) {
        expect other.generate(annotated, "s", max_words) fails NoSentence { .. }
      }

      continue
    }

    sentence = other.generate(annotated, "s", max_words)
    expect sentence.word_count() <= max_words
    expect twins.derives("s", sentence.words(), convert.tree_of(sentence, twins))
  }
}

// A phrase is one of 10,000 names, each with its own gloss, or else it's "the dog".
fn glossed_names(is_carried: Bool) -> Grammar {
  var builder = GrammarBuilder()
  singular = has("num", "sg")
  for n in 0..10_000 {
    builder.add_word("name{n}", "NP", [singular, has("gloss", "{n}")])
  }

  for word in ["the", "dog", "runs"] { builder.add_word(word, word, [singular]) }

  agrees = shares("num", "num")
  builder.add_rule("phrase", "NP", [agrees], [part("the"), part("dog", [agrees])])
  meaning: List<Feature> = if is_carried { [shares("who", "who")] } else { [] }
  subject: List<Feature> = if is_carried { [agrees, shares("gloss", "who")] } else { [agrees] }
  builder.add_rule("clause", "S", meaning, [part("NP", subject), part("runs", [agrees])])
  builder.compile()
}

fn times_in_2000(grammar: Grammar, text: Str) -> Int {
  var machine = Machine(1)
  List.filled_by(2_000, _ => machine.generate(grammar, "S").text()).count(made => made == text)
}

test "glossed names don't crowd out a rule of their category" {
  expect 900 <= times_in_2000(glossed_names(each(false, true)), "the dog runs") <= 1_100
}

test "a spelling comes up no more often for having many glosses" {
  var builder = GrammarBuilder()
  for n in 0..9 { builder.add_word("bank", "S", [has("gloss", "{n}")]) }
  builder.add_word("dog", "S", [])
  expect 900 <= times_in_2000(builder.compile(), "dog") <= 1_100
}

// Its sentences are "odd", whose gloss is y, and 99 words whose gloss is x.
fn odd_gloss_out(path: Str, tags: [Feature] = []) -> Grammar {
  var builder = GrammarBuilder()
  for n in 0..99 { builder.add_word("w{n}", "S", [has(path, "x")] + tags) }
  builder.add_word("odd", "S", [has(path, "y")] + tags)
  builder.compile()
}

test "a gloss only sets a word apart if the word has a tag under the same top name" {
  expect 5 <= times_in_2000(odd_gloss_out("gloss"), "odd") <= 50
  tags = [shares("gloss.a", "t"), shares("gloss.b", "t")]
  expect 900 <= times_in_2000(odd_gloss_out("gloss.a", tags), "odd") <= 1_100
}

// Gives most words a note that no rule mentions, and some of them more readings with other notes.
fn with_notes(model: Model, edit rng: Rng) -> Model {
  var entries = List<Entry>()
  for entry in model.entries {
    if not entry.parts.is_empty() or rng.chance(0.2) {
      entries.push(entry)
      continue
    }

    for _ in 0..rng.between(1, 3) {
      var features = entry.features
      note = has(["note", "notes.first"][rng.below(2)], "{rng.below(9)}")
      features.insert(rng.below(features.size + 1), note)
      entries.push(Entry { ..entry, features })
    }
  }

  Model { entries }
}

// If every seed and limit gets the same from two grammars, each sentence is as likely in both.
fn expect_same_sentences(one: Model, other: Model, seed: u64) {
  var rng = random.new(seed)
  var machine = Machine.tuned(seed, rng.below(100), requests.tuning(seed)), twin = copy machine
  (first, second) = (convert.compile(one), convert.compile(other))
  for _ in 0..20 {
    max_words = rng.between(1, 6)
    expect text_or_failure(() => machine.generate(first, "s", max_words).text())
      == text_or_failure(() => twin.generate(second, "s", max_words).text())
  }
}

test "features that no rule mentions change no sentence, and no failure" (seed: u64) {
  var rng = random.new(seed)
  (model, _) = drawn.tangled_or_course_grammar(edit rng)
  expect_same_sentences(model, with_notes(model, edit rng), seed)
}

test "nor do they change a worksheet, or its wrong choices" (seed: u64) {
  var rng = random.new(seed)
  (model, plain) = drawn.tangled_or_course_grammar(edit rng)
  noted = convert.compile(with_notes(model, edit rng))
  var machine = Machine(seed, rng.below(1_000)), twin = copy machine
  for _ in 0..5 {
    topic = requests.random_topic(model, edit rng)
    for asked in [topic, Topic { ..topic, lesson: requests.random_lesson(model, edit rng) }] {
      expect try_worksheet(edit machine, plain, asked) == try_worksheet(edit twin, noted, asked)
    }
  }
}

// How a noun's gloss gets to its sentence.
type Route = alone | in_a_group

// Only a singular verb has a future, and a sentence takes the glosses of its noun and its verb.
fn carried_glosses(stems: Int, route: Route, article: [Feature] = []) -> GrammarBuilder {
  var builder = GrammarBuilder()
  (subject, prefix) = if route is :alone { ("noun", "") } else { ("NP", "head.") }
  for num in ["sg", "du", "pl"] {
    builder.add_word("the-{num}", "article", [has("num", num)])
    for stem in 0..stems {
      noun = [has("{prefix}num", num), has("{prefix}gloss", "stem {stem}")]
      builder.add_word("noun{stem}-{num}", "noun", noun)
      for tense in ["present", "future"] {
        if tense == "future" and num != "sg" { continue }
        verb = [has("num", num), has("tense", tense), has("gloss", "stem {stem}")]
        builder.add_word("verb{stem}-{num}-{tense}", "verb", verb)
      }
    }
  }

  head = [shares("head", "head")]
  if route is :in_a_group { builder.add_rule("phrase", "NP", head, [part("noun", head)]) }
  builder.add_rule(
    "clause",
    "S",
    [shares("who", "who"), shares("does", "does")],
    [
      part("article", article.list() + [shares("num", "num")]),
      part(subject, [shares("{prefix}num", "num"), shares("{prefix}gloss", "who")]),
      part("verb", [shares("num", "num"), has("tense", "future"), shares("gloss", "does")]),
    ],
  )

  builder
}

test "a gap in a paradigm doesn't make the search give up when rules pass glosses up" {
  grammar = carried_glosses(20_000, each(Route.all)).compile()
  var machine = Machine(1)
  for _ in 0..1_000 {
    sentence = machine.generate(grammar, "S")
    expect sentence.word(0) == "the-sg" and sentence.word(1).ends_with("-sg")
    expect sentence.word(2).ends_with("-sg-future")
  }
}

test "glosses that are passed up don't hide that there's no sentence, or add steps" {
  grammar = carried_glosses(20_000, each(Route.all), [has("num", "du")]).compile()
  var machine = Machine(1), hasty = Machine(1, max_steps: 20)
  expect machine.generate(grammar, "S") fails NoSentence { .. }
  expect hasty.generate(grammar, "S") fails NoSentence { .. }
}

test "a gap in a paradigm takes few steps even if a rule names a gloss, so that no stems are alike" {
  var builder = carried_glosses(2_000, each(Route.all)), machine = Machine(1, max_steps: 1_000)
  builder.add_rule("idiom", "Q", [], [part("S", [has("who", "stem 7"), has("does", "stem 8")])])
  grammar = builder.compile()
  for _ in 0..100 {
    expect machine.generate(grammar, "S").word(2).ends_with("-sg-future")
    expect machine.generate(grammar, "Q").text() == "the-sg noun7-sg verb8-sg-future"
  }
}

test "a gloss that's passed up still counts where a rule asks for it" {
  route = each(Route.all)
  var builder = carried_glosses(20, route), machine = Machine(1)
  builder.add_rule("question", "Q", [], [part("S", [has("who", "stem 7")])])
  grammar = builder.compile()
  path = if route is :alone { "gloss" } else { "head.gloss" }
  for _ in 0..50 {
    sentence = machine.generate(grammar, "Q")
    expect sentence.word(1) == "noun7-sg"
    expect machine.judge(sentence, 1, "noun8-sg").text()
      == "\"noun8-sg\" has {path} = stem 8, but the rule \"question\" gives its S who = stem 7"
  }
}

// Has each rule pass up its parts' notes, or what they've made of them, in any of several ways.
fn with_notes_carried(model: Model, edit rng: Rng) -> Model {
  var entries = model.entries
  for edit entry in entries {
    is_headed = rng.chance(0.3)
    for at, edit each_part in entry.parts {
      from = ["note", "notes", "notes.first", "meaning", "meaning.p0"][rng.below(5)]
      each_part.features.push(shares(from, "note {at}"))
      if is_headed and at == 0 and from == "meaning" {
        entry.features.push(shares("meaning", "note {at}"))
        break
      }

      entry.features.push(shares("meaning.p{at}", "note {at}"))
      if rng.chance(0.2) { entry.features.push(shares("topic{at}", "note {at}")) }
    }
  }

  Model { entries }
}

test "features that rules only carry up change no sentence, and no failure" (seed: u64) {
  var rng = random.new(seed)
  (model, _) = drawn.tangled_or_course_grammar(edit rng)
  expect_same_sentences(model, with_notes_carried(with_notes(model, edit rng), edit rng), seed)
}

fn try_verdict(edit machine: Machine, grammar: Grammar, text: Str, word: Str) -> Text {
  parsed = machine.parse(grammar, "s", text) catch error { return "{error}" }
  machine.judge(parsed else return "none", 0, word).text() catch error { "then {error}" }
}

// The limit is low, so that one more step would often make a call give up.
fn expect_same_answers(one: Model, other: Model, seed: u64) {
  var rng = random.new(seed), source = Machine(seed)
  var machine = Machine.tuned(seed, rng.below(200), requests.tuning(seed)), twin = copy machine
  (first, second) = (convert.compile(one), convert.compile(other))
  for word in rng.sample(one.spellings(), 5) {
    expect text_or_failure(() => print_exercise(machine.exercise(first, "s", 5, max_sentences: 2)))
      == text_or_failure(() => print_exercise(twin.exercise(second, "s", 5, max_sentences: 2)))
    topic = requests.random_topic(one, edit rng)
    expect try_worksheet(edit machine, first, topic) == try_worksheet(edit twin, second, topic)
    text = source.generate(first, "s", 5).text() catch NoSentence(_) { return }
    expect try_verdict(edit machine, first, text, word)
      == try_verdict(edit twin, second, text, word)
  }
}

test "nor do they change a parse, a verdict, an exercise or a worksheet" (seed: u64) {
  var rng = random.new(seed)
  (model, _) = drawn.grammar_of_any_sort(edit rng)
  expect_same_answers(model, with_notes_carried(with_notes(model, edit rng), edit rng), seed)
}

// Puts the features of each word without tags in a group, which `depth` rules carry up whole. One
// more takes out all but the notes.
fn with_heads(model: Model, depth: Int) -> Model {
  var entries = model.entries, categories = Set<Text>()
  for edit entry in entries {
    if not entry.parts.is_empty() or entry.features.any(feature => feature.value is :tag(_)) {
      continue
    }

    categories.add(entry.category)
    (entry.category, entry.features) = ("{entry.category} 0", [group("head0", entry.features)])
  }

  tags = ["n", "g", "a", "b", "gloss"].map(name => shares(name, name))
  for category in categories {
    for level in 0..depth {
      parts: List<Part> = [part("{category} {level}", [shares("head{level}", "head")])]
      features: List<Feature> = [shares("head{level + 1}", "head")]
      entries.push(Entry { name: "lift", category: "{category} {level + 1}", features, parts })
    }

    parts: List<Part> = [part("{category} {depth}", [group("head{depth}", tags)])]
    entries.push(Entry { name: "open", category, features: tags, parts })
  }

  Model { entries }
}

test "notes that ride up in a group with features that are compared change nothing" (seed: u64) {
  var rng = random.new(seed)
  (model, _) = drawn.tangled_or_course_grammar(edit rng)
  depth = rng.between(1, 5)
  noted = with_notes(model, edit rng)
  expect_same_sentences(with_heads(model, depth), with_heads(noted, depth), seed)
  expect_same_answers(with_heads(model, depth), with_heads(noted, depth), seed)
}
