// Idle features mustn't change any answer, or how likely it is.
import random { Rng }
import ../agreement {
  Feature, Grammar, GrammarBuilder, Machine, NoSentence, Part, Topic, group, has, part, shares,
}
import ../src/model as models { Entry, Model }
import ../src/samples/convert
import ../src/samples/drawn
import ../src/samples/not_idle { comparing_rule }
import ../src/samples/printing { print_exercise, text_or_failure, try_worksheet }
import ../src/samples/requests
import ../src/samples/vary

// A phrase is one of 10,000 names, each with its own gloss, or else it's "the dog".
fn glossed_names(is_carried: Bool) -> Grammar {
  var builder = GrammarBuilder()
  singular = has("num", "sg")
  for n in 0..10_000 {
    builder.add_word("name{n}", "NP", [singular, has("gloss", "{n}")])
  }

  for word in ["the", "dog", "runs"] { builder.add_word(word, word, [singular]) }

  agrees = shares("num", "num")
  builder.add_rule("phrase", "NP", [agrees], [part("the"), part("dog", [agrees])])
  meaning: List<Feature> = if is_carried { [shares("who", "who")] } else { [] }
  subject: List<Feature> = if is_carried { [agrees, shares("gloss", "who")] } else { [agrees] }
  builder.add_rule("clause", "S", meaning, [part("NP", subject), part("runs", [agrees])])
  builder.compile()
}

fn times_in_2000(grammar: Grammar, text: Str) -> Int {
  var machine = Machine(1)
  List.filled_by(2_000, _ => machine.generate(grammar, "S").text()).count(made => made == text)
}

test "glossed names don't crowd out a rule of their category" {
  expect 900 <= times_in_2000(glossed_names(each(false, true)), "the dog runs") <= 1_100
}

test "a spelling comes up no more often for having many glosses" {
  var builder = GrammarBuilder()
  for n in 0..9 { builder.add_word("bank", "S", [has("gloss", "{n}")]) }
  builder.add_word("dog", "S", [])
  expect 900 <= times_in_2000(builder.compile(), "dog") <= 1_100
}

// Its sentences are "odd", whose gloss is y, and 99 words whose gloss is x.
fn odd_gloss_out(path: Str, tags: [Feature] = []) -> Grammar {
  var builder = GrammarBuilder()
  for n in 0..99 { builder.add_word("w{n}", "S", [has(path, "x")] + tags) }
  builder.add_word("odd", "S", [has(path, "y")] + tags)
  builder.compile()
}

test "a gloss only sets a word apart if the word has a tag under the same top name" {
  expect 5 <= times_in_2000(odd_gloss_out("gloss"), "odd") <= 50
  tags = [shares("gloss.a", "t"), shares("gloss.b", "t")]
  expect 900 <= times_in_2000(odd_gloss_out("gloss.a", tags), "odd") <= 1_100
}

// Puts the rules first, and adds some that no sentence uses, so that every feature can be seen.
fn with_nothing_hidden(model: Model) -> Model {
  (words, rules) = (
    model.entries.filter(entry => entry.parts.is_empty()),
    model.entries.filter(entry => not entry.parts.is_empty()),
  )

  comparisons = Set.of(words.map(word => word.category))
    .map(category => { comparing_rule(category, ["n", "g", "a", "b", "gloss"]) })

  Model { entries: rules + comparisons + words }
}

// Makes several words of each one, which differ only in a feature that no rule can see.
fn with_twins(model: Model, edit rng: Rng) -> Model {
  var entries = List<Entry>()
  for entry in model.entries {
    if not entry.parts.is_empty() {
      entries.push(entry)
      continue
    }

    for twin in 0..[1, 3, 30][rng.below(3)] {
      features = entry.features + [has("note", "{twin}")]
      entries.push(Entry { ..entry, name: "{entry.name}-{twin}", features })
    }
  }

  Model { entries }
}

test "features that no rule can see never cost a search its answer" (seed: u64) {
  var rng = random.new(seed)
  model = with_nothing_hidden(drawn.tangled_or_course_grammar(edit rng).0)
  twins = with_twins(model, edit rng)
  (bare, annotated) = (convert.compile(model), convert.compile(twins))
  for _ in 0..10 {
    max_words = rng.between(1, 4)
    var machine = requests.tuned_machine(rng.next(), rng.below(100))
    var other = copy machine
    _ = machine.generate(bare, "s", max_words) catch error {
      if error is NoSentence(_) {
        expect other.generate(annotated, "s", max_words) fails NoSentence { .. }
      }

      continue
    }

    sentence = other.generate(annotated, "s", max_words)
    expect sentence.word_count() <= max_words
    expect twins.derives("s", sentence.words(), convert.tree_of(sentence, twins))
  }
}

// Gives most words a note that no rule mentions, and some of them more readings with other notes.
fn with_notes(model: Model, edit rng: Rng) -> Model {
  var entries = List<Entry>()
  for entry in model.entries {
    if not entry.parts.is_empty() or rng.chance(0.2) {
      entries.push(entry)
      continue
    }

    for _ in 0..rng.between(1, 3) {
      var features = entry.features
      note = has(["note", "notes.first"][rng.below(2)], "{rng.below(9)}")
      features.insert(rng.below(features.size + 1), note)
      entries.push(Entry { ..entry, features })
    }
  }

  Model { entries }
}

// If every seed and limit gets the same from two grammars, each sentence is as likely in both.
fn expect_same_sentences(one: Model, other: Model, seed: u64) {
  var rng = random.new(seed)
  var machine = requests.tuned_machine(seed, rng.below(100)), twin = copy machine
  (first, second) = (convert.compile(one), convert.compile(other))
  for _ in 0..20 {
    max_words = rng.between(1, 6)
    expect text_or_failure(() => machine.generate(first, "s", max_words).text())
      == text_or_failure(() => twin.generate(second, "s", max_words).text())
  }
}

test "features that no rule mentions change no sentence, and no failure" (seed: u64) {
  var rng = random.new(seed)
  (model, _) = drawn.tangled_or_course_grammar(edit rng)
  expect_same_sentences(model, with_notes(model, edit rng), seed)
}

test "features that no rule mentions change no worksheet, or its wrong choices" (seed: u64) {
  var rng = random.new(seed)
  (model, plain) = drawn.tangled_or_course_grammar(edit rng)
  noted = convert.compile(with_notes(model, edit rng))
  var machine = Machine(seed, rng.below(1_000)), twin = copy machine
  for _ in 0..5 {
    topic = requests.random_topic(model, edit rng)
    for asked in [topic, Topic { ..topic, lesson: requests.random_lesson(model, edit rng) }] {
      expect try_worksheet(edit machine, plain, asked) == try_worksheet(edit twin, noted, asked)
    }
  }
}

// Has each rule pass up its parts' notes, or what they've made of them, in any of several ways.
fn with_notes_carried(model: Model, edit rng: Rng) -> Model {
  var entries = model.entries
  for edit entry in entries {
    is_headed = rng.chance(0.3)
    for at, edit each_part in entry.parts {
      from = ["note", "notes", "notes.first", "meaning", "meaning.p0"][rng.below(5)]
      each_part.features.push(shares(from, "note {at}"))
      if is_headed and at == 0 and from == "meaning" {
        entry.features.push(shares("meaning", "note {at}"))
        break
      }

      entry.features.push(shares("meaning.p{at}", "note {at}"))
      if rng.chance(0.2) { entry.features.push(shares("topic{at}", "note {at}")) }
    }
  }

  Model { entries }
}

test "features that rules only carry up change no sentence, and no failure" (seed: u64) {
  var rng = random.new(seed)
  (model, _) = drawn.tangled_or_course_grammar(edit rng)
  expect_same_sentences(model, with_notes_carried(with_notes(model, edit rng), edit rng), seed)
}

fn try_verdict(edit machine: Machine, grammar: Grammar, text: Str, word: Str) -> Text {
  parsed = machine.parse(grammar, "s", text) catch error { return "{error}" }
  machine.judge(parsed else return "none", 0, word).text() catch error { "then {error}" }
}

// The limit is low, so that one more step would often make a call give up.
fn expect_same_answers(one: Model, other: Model, seed: u64) {
  var rng = random.new(seed), source = Machine(seed)
  var machine = requests.tuned_machine(seed, rng.below(200)), twin = copy machine
  (first, second) = (convert.compile(one), convert.compile(other))
  for word in rng.sample(one.spellings(), 5) {
    expect text_or_failure(() => print_exercise(machine.exercise(first, "s", 5, max_sentences: 2)))
      == text_or_failure(() => print_exercise(twin.exercise(second, "s", 5, max_sentences: 2)))
    topic = requests.random_topic(one, edit rng)
    expect try_worksheet(edit machine, first, topic) == try_worksheet(edit twin, second, topic)
    text = source.generate(first, "s", 5).text() catch NoSentence(_) { return }
    expect try_verdict(edit machine, first, text, word)
      == try_verdict(edit twin, second, text, word)
  }
}

test "features that are only carried up change no parse, verdict, exercise or worksheet" (
  seed: u64,
) {
  var rng = random.new(seed)
  (model, _) = drawn.grammar_of_any_sort(edit rng)
  expect_same_answers(model, with_notes_carried(with_notes(model, edit rng), edit rng), seed)
}

// Puts the features of each word without tags in a group, which `depth` rules carry up whole. One
// more takes out all but the notes.
fn with_heads(model: Model, depth: Int) -> Model {
  var entries = model.entries, categories = Set<Text>()
  for edit entry in entries {
    if not entry.parts.is_empty() or entry.features.any(feature => feature.value is :tag(_)) {
      continue
    }

    categories.add(entry.category)
    (entry.category, entry.features) = ("{entry.category} 0", [group("head0", entry.features)])
  }

  tags = ["n", "g", "a", "b", "gloss"].map(name => shares(name, name))
  for category in categories {
    for level in 0..depth {
      parts: List<Part> = [part("{category} {level}", [shares("head{level}", "head")])]
      features: List<Feature> = [shares("head{level + 1}", "head")]
      entries.push(Entry { name: "lift", category: "{category} {level + 1}", features, parts })
    }

    parts: List<Part> = [part("{category} {depth}", [group("head{depth}", tags)])]
    entries.push(Entry { name: "open", category, features: tags, parts })
  }

  Model { entries }
}

test "notes that ride up in a group with features that are compared change nothing" (seed: u64) {
  var rng = random.new(seed)
  (model, _) = drawn.tangled_or_course_grammar(edit rng)
  depth = rng.between(1, 5)
  noted = with_notes(model, edit rng)
  expect_same_sentences(with_heads(model, depth), with_heads(noted, depth), seed)
  expect_same_answers(with_heads(model, depth), with_heads(noted, depth), seed)
}
