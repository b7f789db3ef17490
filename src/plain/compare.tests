// The other files in this folder are the plain version of the machine, which tries each word and
// rule afresh and remembers nothing. Given the same seed and calls, the real one has to give the
// same answers, down to the order of the options and the source that a clash names.
import random { Rng }
import ../../agreement {
  Feature, GaveUp, Grammar, GrammarBuilder, Machine, Sentence, has, part, shares,
}
import ../model { Entry }
import ../samples/drawn
import ../samples/not_idle { comparing_rule }
import ../samples/printing { refusal, text_or_failure }
import ../samples/requests
import ../samples/vary
import ../workspace { Tuning }
import ./grammar as plain_grammar
import ./machine as plain_machine
import ./sentence as plain_sentence

// One language, compiled by each version.
data Language { real: Grammar, plain: plain_grammar.Grammar, spellings: List<Text> }

// Both versions have to refuse the same entries and grammars, in the same words.
fn compile(entries: [Entry]) -> Language? {
  var real = GrammarBuilder(), plain = plain_grammar.GrammarBuilder(), spellings = Set<Text>()
  for entry in entries {
    Entry { name, category, features, parts, lemma } = entry
    if parts.is_empty() {
      expect refusal(() => real.add_word(name, category, features, lemma))
        == refusal(() => plain.add_word(name, category, features, lemma))
      spellings.add(name)
    } else {
      expect refusal(() => real.add_rule(name, category, features, parts))
        == refusal(() => plain.add_rule(name, category, features, parts))
    }
  }

  refused = refusal(() => { _ = plain.compile(trimmed_rules: []) })
  expect refusal(() => { _ = real.compile() }) == refused
  if refused is not none { return none }
  ours = real.compile()
  rules = ours.syntax.productions.filter(production => not production.parts.is_empty())
  theirs = plain.compile(trimmed_rules: rules.map(rule => rule.code))
  Language { real: ours, plain: theirs, spellings: spellings.keys() }
}

data Machines { real: Machine, plain: plain_machine.Machine }

// The real machine may find an answer where the plain one gives up, so that ends a comparison.
fn machines(seed: u64) -> Machines {
  max_steps = if seed % 4 == 0 { 150 } else { 100_000 }
  Machines {
    real: requests.tuned_machine(seed, max_steps),
    plain: plain_machine.Machine(seed, max_steps),
  }
}

fn Machines.compare(edit self, language: Language, max_words: Size, edit rng: Rng) fails GaveUp {
  expected = @plain.exercise(language.plain, "s", max_words, max_sentences: 3) catch error {
    if error is GaveUp(gave_up) { fail gave_up }
    expect refusal(() => {
      _ = @real.exercise(language.real, "s", max_words, max_sentences: 3)
    }) == "{error}"

    return
  }

  exercise = @real.exercise(language.real, "s", max_words, max_sentences: 3) catch _ {
    panic("the plain version found an exercise")
  }

  expect exercise.prompt() == expected.prompt() and exercise.options == expected.options
  expect exercise.wrong_choices == expected.wrong_choices
  @compare_blanks(language, exercise.sentence, expected.sentence, edit rng)

  var words = exercise.sentence.words()
  for _ in 0..3 {
    text = words.join(" ")
    plain = @parse_plainly(language.plain, text)
    real = @real.parse(language.real, "s", text) catch _ { panic("the plain version could tell") }
    expect (real is none) == (plain is none)
    if (real, plain) is (some(ours), some(theirs)) {
      @compare_blanks(language, ours, theirs, edit rng)
    }

    words[rng.below(words.size)] = language.spellings[rng.below(language.spellings.size)]
  }
}

fn Machines.parse_plainly(
  edit self,
  grammar: plain_grammar.Grammar,
  text: Str,
) -> plain_sentence.Sentence? fails GaveUp {
  @plain.parse(grammar, "s", text) catch error {
    if error is GaveUp(gave_up) { fail gave_up }
    panic("the grammar has this category")
  }
}

fn Machines.compare_blanks(
  edit self,
  language: Language,
  real: Sentence,
  plain: plain_sentence.Sentence,
  edit rng: Rng,
) fails GaveUp {
  expect real.text() == plain.text()
  for position in 0..real.word_count() {
    count = if rng.chance(0.1) { 99 } else { rng.between(1, 5) }
    choices = @plain.wrong_choices(plain, position, count)
    expect (@real.wrong_choices(real, position, count) catch _ { gave_up_alone() }) == choices
    for word in rng.sample(language.spellings, 4) + choices.map(choice => choice.word) {
      verdict = @plain.judge(plain, position, word)
      expect (@real.judge(real, position, word) catch _ { gave_up_alone() }) == verdict
    }
  }
}

fn gave_up_alone() -> never {
  panic("the real machine gave up where the plain version could tell")
}

// One machine takes turns between the languages, as it may in a caller.
fn compare_languages(languages: [Language], seed: u64, rounds: Int) {
  var rng = random.new(seed), both = machines(seed)
  for _ in 0..rounds {
    both.compare(languages[rng.below(languages.size)], rng.between(2, 8), edit rng) catch _ {
      return
    }
  }
}

test "tangled grammars get the plain version's answers" (seed: u64) {
  var rng = random.new(seed)
  languages = List.filled_by(rng.between(1, 10), _ => {
    compile(drawn.tangled_grammar(edit rng).0.entries) else panic("it has compiled once")
  })

  compare_languages(languages, seed, rounds: 12)
}

test "grammars like a course's get the plain version's answers" (seed: u64) {
  var rng = random.new(seed)
  language = compile(drawn.course_entries(edit rng, stems: rng.between(1, 5))) else return
  compare_languages([language], seed, rounds: 5)
}

test "both versions agree where rules mostly carry features up" (seed: u64) { compare_relays(seed) }

test "both versions agree where a group is carried to a tied value" {
  compare_relays(30_064_771_106)
}

fn compare_relays(seed: u64) {
  var rng = random.new(seed)
  language = compile(drawn.relay_grammar(edit rng).0.entries) else panic("it has compiled once")
  compare_languages([language], seed, rounds: 5)
}

test "both versions agree where only some words insist" (seed: u64) {
  var rng = random.new(seed)
  (model, _) = drawn.ambiguous_grammar(edit rng)
  compare_languages([compile(model.entries) else panic("it has compiled once")], seed, rounds: 3)
}

test "both versions agree on sentences of one word, amid many dead ends" (seed: u64) {
  compare_dead_ends(seed)
}

test "both versions agree where a marker makes trimmed rules take more steps than written ones" {
  compare_dead_ends(6_830_879_353_001_244)
}

fn compare_dead_ends(seed: u64) {
  var rng = random.new(seed)
  (model, _) = vary.with_dead_ends(drawn.grammar_of_any_sort(edit rng).0, edit rng)
  compare_languages([compile(model.entries) else panic("it has compiled once")], seed, rounds: 5)
}

// A rule carries up `a.gloss`, which is idle, and so it's left with nothing in the group `a`.
fn keeps_marker_beside(take word: List<Feature>) -> Bool {
  carried: List<Feature> = [shares("a.gloss", "gloss")]
  language = compile([
    Entry { name: "lift", category: "s", features: carried, parts: [part("w", carried)] },
    Entry { name: "ka", category: "w", features: word },
  ]) else panic("it has no mistakes")

  language.plain.trimmed.has_marker
}

test "a grammar is only let off a verdict if a rule has emptied a group that could meet a value" {
  expect keeps_marker_beside([has("a", "x")])
  expect not keeps_marker_beside([has("a.gloss", "x")])
}

test "most random grammars keep no marker, so all of their verdicts are compared" {
  var rng = random.new(1), marked = 0
  for _ in 0..100 {
    language =
      compile(drawn.grammar_of_any_sort(edit rng).0.entries) else panic("it has compiled once")
    marked += Int(language.plain.trimmed.has_marker)
  }

  expect 0 < marked < 50
}

test "both versions agree where there are many words of each kind" (seed: u64) {
  var rng = random.new(seed), entries = List<Entry>()
  has_glosses = rng.chance(0.7)
  for entry in drawn.course_entries(edit rng, stems: 1) {
    if not entry.parts.is_empty() {
      entries.push(entry)
      continue
    }

    for twin in 0..[1, 3, 20][rng.below(3)] {
      meaning: List<Feature> = if has_glosses { [has("meaning", "{twin}")] } else { [] }
      lemma = entry.lemma.map(stem => "{stem}-{twin % 5}")
      entries.push(Entry {
        ..entry,
        name: "{entry.name}-{twin}",
        features: entry.features + meaning,
        lemma,
      })
    }
  }

  compare_languages([compile(entries) else return], seed, rounds: 3)
}

test "both versions agree with over 64 categories, or sets of features in one" (seed: u64) {
  var rng = random.new(seed)
  var entries = List.filled_by(rng.between(55, 70), n => {
    Entry { name: "x{n}", category: "x{n}", features: [] }
  })

  entries.append(drawn.course_entries(edit rng, stems: 35))
  entries.push(comparing_rule("n", ["gloss"], makes: "s"))
  compare_languages([compile(entries) else return], seed, rounds: 2)
}

test "both versions agree where stems are all different, and all lack some forms" (seed: u64) {
  var rng = random.new(seed), entries = List<Entry>()
  for (number, gender) in rng.sample([("x", "x"), ("x", "y"), ("y", "x"), ("y", "y")], 2) {
    for stem in 0..rng.between(62, 68) {
      features: List<Feature> = [has("n", number), has("g", gender), has("gloss", "{stem}")]
      entries.push(Entry { name: "{stem}{number}{gender}", category: "w", features })
    }
  }

  for needs in [has("g", "x"), has("g", "y"), has("gloss", "0")] {
    entries.push(Entry {
      name: "r",
      category: "s",
      features: [],
      parts: [part("w", [has("n", "x"), needs])],
    })
  }

  compare_languages([compile(entries) else panic("it has no mistakes")], seed, rounds: 2)
}

test "both versions agree where words have so many readings that the chart is crowded" (seed: u64) {
  var rng = random.new(seed), entries = List<Entry>()
  for at, spelling in drawn.spellings {
    for value in rng.sample(List.filled_by(12, n => "{n}"), 8) {
      features = [has("n", value), has("g", "{at % 2}")]
      entries.push(Entry { name: spelling, category: ["v", "w"][rng.below(2)], features })
    }
  }

  // The last part asks for a value, so that a clash shows which rule a parse has taken.
  agrees = [shares("n", "n")]
  for number in 0..8 {
    var parts = List.filled_by(rng.between(1, 3), at => {
      needs: List<Feature> = if at == 0 or rng.chance(0.3) { agrees } else { [] }
      part(["v", "v", "v", "w", "w", "w", "s"][rng.below(7)], needs)
    })

    parts.push(part(["v", "w"][rng.below(2)], [has("g", "0")]))
    entries.push(Entry { name: "rule {number}", category: "s", features: agrees, parts })
  }

  // Without this, a phrase's `n` could be idle, and the chart wouldn't keep it.
  entries.push(Entry {
    name: "ask",
    category: "q",
    features: [],
    parts: [part("s", [has("n", "0")])],
  })

  compare_languages([compile(entries) else return], seed, rounds: 4)
}

test "both versions agree where rules reach deep into what they carry" (seed: u64) {
  var rng = random.new(seed), entries = List<Entry>()
  categories = ["s", "p", "q", "w"]
  for number in 0..10 {
    rank = min(number / 2, 3)
    size = if rank == 3 { 0 } else { 1 + Int(rng.chance(0.3)) }
    var features = List.filled(1 + size, List<Feature>())
    for tag in 0..if size > 0 { rng.between(1, 3) } else { Int(rng.chance(0.1)) } {
      for root in [0, if rng.chance(0.1) { 0 } else { size - rng.below(max(size, 1)) }] {
        features[root].push(shares(deep_path(edit rng), "{tag}"))
      }
    }

    if rng.chance(if size > 0 { 0.25 } else { 0.6 }) {
      features[rng.below(1 + size)].push(has(deep_path(edit rng), "{rng.below(2)}"))
    }

    parts = List.filled_by(size, at => part(categories[rank + 1], features[1 + at]))
    entries.push(Entry {
      name: "e{number}",
      category: categories[rank],
      features: features[0],
      parts,
    })
  }

  compare_languages([compile(entries) else return], seed, rounds: 5)
}

fn deep_path(edit rng: Rng) -> Text {
  List.filled_by([1, 1, 2, 3][rng.below(4)], _ => ["a", "b"][rng.below(2)]).join(".")
}

test "a search gives up after just as many steps" (seed: u64) {
  var rng = random.new(seed)
  language = compile(drawn.course_entries(edit rng, stems: 3)) else return
  max_steps = rng.below(60)
  var real = Machine.tuned(seed, max_steps, Tuning { warm_up: 5 })
  var plain = plain_machine.Machine(seed, max_steps)
  for _ in 0..20 {
    expect text_or_failure(() => real.generate(language.real, "s").text())
      == text_or_failure(() => plain.generate(language.plain, "s").text())
  }
}

test "the same words and rules are refused" (seed: u64) {
  var rng = random.new(seed)
  _ = compile(List.filled_by(20, n => {
    features = drawn.random_features(edit rng, 2)
    category = if n == 0 { "w" } else { "s" }
    if n == 0 {
      Entry { name: "w", category, features: [] }
    } else if n % 2 == 0 {
      Entry { name: "w{n}", category, features: features[n / 2 % 2] }
    } else {
      Entry { name: "r{n}", category, features: features[0], parts: [part("w", features[1])] }
    }
  }))
}
