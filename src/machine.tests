import codec
import sha256 { Sha256 }
import ../agreement { GrammarBuilder, has, part, shares }
import ./model { Model }
import ./samples/convert
import ./samples/drawn
import ./samples/languages
import ./samples/printing { try_worksheet }
import ./samples/requests
import ./samples/vary

fn wrong_words(text: Str, position: Int, max_choices: Positive, seed: u64 = 1) -> List<Text> {
  var machine = Machine(seed)
  sentence = machine.parse(languages.english(), "sentence", text) else panic("it's good English")
  machine.wrong_choices(sentence, position, max_choices).map(choice => choice.word).sorted()
}

test "a word isn't a wrong choice if it, or its neighbor, can be read so that it fits" {
  expect wrong_words("this dog runs", 1, 9) == ["cats", "dogs"]
  expect wrong_words("this sheep runs", 2, 9) == ["run", "walk"]
  expect wrong_words("the sheep runs", 2, 9).is_empty()
}

test "a word that breaks two agreements isn't a wrong choice" {
  expect wrong_words("I run", 0, 9) == ["me", "she"]
}

test "other forms of the right word come first" (seed: u64) {
  expect wrong_words("this cat walks", 1, 1, seed) == ["cats"]
  expect wrong_words("this cat walks", 2, 1, seed) == ["walk"]
}

test "a form of another category isn't a wrong choice" {
  var builder = GrammarBuilder(), machine = Machine(1)
  builder.add_word("run", "verb", [])
  builder.add_word("runner", "noun", [], lemma: "run")
  expect machine.wrong_choices(machine.generate(builder.compile(), "verb"), 0).is_empty()
}

test "a rare kind of mistake is offered as often as one that many glossed words make" {
  var builder = GrammarBuilder(), machine = Machine(1)
  builder.add_word("der", "article", [has("num", "sg"), has("gen", "m")])
  builder.add_word("Hund", "noun", [has("num", "sg"), has("gen", "m"), has("gloss", "dog")])
  builder.add_word("Leute", "noun", [has("num", "pl"), has("gen", "m"), has("gloss", "people")])
  for n in 0..1_000 {
    builder.add_word("noun{n}", "noun", [has("num", "sg"), has("gen", "f"), has("gloss", "{n}")])
  }

  agrees = [shares("num", "num"), shares("gen", "gen")]
  builder.add_rule("phrase", "S", [], [part("article", agrees), part("noun", agrees)])
  sentence = machine.parse(builder.compile(), "S", "der Hund") else panic("it's good German")
  offers = List.filled_by(2_000, _ => machine.wrong_choices(sentence, 1, max_choices: 1)[0].word)
  expect 900 <= offers.count(word => word == "Leute") <= 1_100
}

test "an exercise hides one word, and shuffles it among the wrong ones" {
  grammar = languages.english()
  var machine = Machine(1), answer_places = Set<Int>()
  for _ in 0..50 {
    exercise = machine.exercise(grammar, "sentence", max_choices: 2)
    wrong = exercise.wrong_choices.map(choice => choice.word)
    expect 1 <= wrong.size <= 2
    expect exercise.options.sorted() == (wrong + [Text(exercise.answer())]).sorted()
    expect exercise.prompt().replace("___", exercise.answer()) == exercise.sentence.text()
    expect exercise.prompt().words().get(exercise.position) == "___"
    answer_places.add(exercise.options.find(exercise.answer()) else panic("it's an option"))
  }

  expect answer_places.size == 3
}

test "a grammar in which nothing can be wrong has no exercises" {
  var builder = GrammarBuilder(), machine = Machine(1)
  builder.add_word("hello", "greeting", [])
  expect machine.exercise(builder.compile(), "greeting") fails NoWrongChoice { max_sentences: 100 }
}

test "a word isn't called wrong when the search for another reading gives up" {
  var machine = Machine(1), hasty = Machine(1, max_steps: 1)
  sentence =
    machine.parse(languages.english(), "sentence", "the sheep runs") else panic("it's good")
  expect hasty.wrong_choices(sentence, 2) fails GaveUp { .. }
}

test "a sentence is judged by its own grammar, whatever is added later" {
  var builder = GrammarBuilder(), machine = Machine(1)
  builder.add_word("ka", "noun", [has("case", "dative")])
  builder.add_word("ki", "noun", [has("case", "genitive")])
  builder.add_rule("gift", "s", [], [part("noun", [has("case", "dative")])])
  earlier = machine.generate(builder.compile(), "s")
  builder.add_word("ki", "noun", [has("case", "dative")])
  later = machine.generate(builder.compile(), "s")
  expect machine.wrong_choices(earlier, 0).map(choice => choice.word) == ["ki"]
  expect machine.wrong_choices(later, 0).is_empty()
}

// Each variant differs from the first in one thing: a path, a rule's value, a word's readings, or
// their order.
fn variant(number: Int) -> Grammar {
  path = if number == 1 { "role" } else { "case" }
  var builder = GrammarBuilder()
  builder.add_word("ka", "noun", [has(path, "dative")])
  builder.add_word("ki", "noun", [has(path, "genitive")])
  if number == 2 { builder.add_word("ki", "noun", [has(path, "dative")]) }
  for case in if number == 4 { ["genitive", "dative"] } else { ["dative", "genitive"] } {
    builder.add_word("ku", "noun", [has(path, case)])
  }

  needs = [has(path, if number == 3 { "genitive" } else { "dative" })]
  builder.add_rule("gift", "s", [], [part("noun", needs)])
  builder.compile()
}

fn describe(edit machine: Machine, grammar: Grammar) -> List<Text> {
  ["ka", "ki"].filter_map(word => {
    sentence = try machine.parse(grammar, "s", word)
    "{word}: {machine.judge(sentence, 0, "ka")}, {machine.judge(sentence, 0, "ki")}"
  })
}

test "what a machine remembers of one grammar isn't used for another that's nearly the same" {
  numbers = (each(0..5), each(0..5))
  (first, second) = (variant(numbers.0), variant(numbers.1))
  expect (first.syntax.digest == second.syntax.digest) == (numbers.0 == numbers.1)
  var used = Machine(1), fresh = Machine(1)
  _ = describe(edit used, first)
  expect describe(edit used, second) == describe(edit fresh, second)
}

test "what a machine remembers of one category isn't used for another" {
  var builder = GrammarBuilder(), machine = Machine(1)
  builder.add_word("ka", "noun", [has("n", "one")])
  builder.add_word("ki", "noun", [has("n", "many")])
  single = part("noun", [has("n", "one")])
  for category in ["strict", "loose"] { builder.add_rule("pair", category, [], [single, single]) }
  builder.add_rule("mixed", "loose", [], [single, part("noun", [has("n", "many")])])
  grammar = builder.compile()
  for category in ["strict", "loose", "strict"] {
    sentence = machine.parse(grammar, category, "ka ka") else panic("both have pairs")
    expect (machine.judge(sentence, 1, "ki") is :fits) == (category == "loose")
  }
}

// Checks every blank of one random sentence, and returns how many wrong choices they had.
fn compare_with_model(seed: u64) -> Int {
  var rng = random.new(seed), machine = Machine(seed), total = 0
  (model, grammar) = drawn.tangled_grammar(edit rng)
  sentence = machine.generate(grammar, "s", 4) catch NoSentence(_) { return 0 }
  tree = convert.tree_of(sentence, model)
  for position in 0..sentence.word_count() {
    expected = drawn.spellings.filter(word => model.is_wrong_choice(tree, position, word))
    choices = machine.wrong_choices(sentence, position, max_choices: 9)
    expect choices.map(choice => choice.word).sorted() == expected
    for choice in choices {
      expect model.allows_verdict(tree, position, choice.word, :clashes([choice.clash]))
    }

    expect machine.wrong_choices(sentence, position, max_choices: 1).size == min(1, expected.size)
    total += expected.size
  }

  total
}

test "the wrong choices are just the model's" (seed: u64) { _ = compare_with_model(seed) }

test "random grammars often have wrong choices to compare" {
  expect List.filled_by(100, seed => compare_with_model(u64(seed))).sum() >= 30
}

// Practises each of a few paths at one random blank, and returns how many wrong choices they had.
fn compare_practised_paths(seed: u64) -> Int {
  var rng = random.new(seed), machine = Machine(seed), total = 0
  (model, grammar) = drawn.grammar_of_any_sort(edit rng)
  sentence = machine.generate(grammar, "s", 4) catch NoSentence(_) { return 0 }
  (tree, position) = (convert.tree_of(sentence, model), rng.below(sentence.word_count()))
  for path in ["a", "a.n", "a.g", "b", "b.n", "n"] {
    names = path.split('.').filter_map(name => grammar.syntax.symbols.find(name))
    if names.size < path.split('.').count() { continue }
    choices = machine.draw_wrong_choices(sentence, position, 99, names, grammar.lexicon.vocabulary)
    expect choices.map(choice => choice.word).sorted()
      == model.wrong_choices_at(tree, position, path).sorted()
    for WrongChoice { word, clash } in choices {
      expect model.allows_clash_at(tree, position, word, path, clash)
    }

    total += choices.size
  }

  total
}

test "the wrong choices at a practised path are just the model's" (seed: u64) {
  _ = compare_practised_paths(seed)
}

test "random grammars often have wrong choices at a practised path" {
  expect List.filled_by(100, seed => compare_practised_paths(u64(seed))).sum() >= 30
}

// Draws from a random lesson at each blank of a sentence, and returns how many wrong choices it
// had.
fn compare_lessons(seed: u64) -> Int {
  var rng = random.new(seed), machine = Machine(seed), total = 0
  (whole, grammar) = vary.with_mixed_lemmas(drawn.grammar_of_any_sort(edit rng).0, edit rng)
  sentence = machine.generate(grammar, "s", 4) catch NoSentence(_) { return 0 }
  lesson = requests.random_lesson(whole, edit rng)
  (model, vocabulary) = (Model { ..whole, lesson }, convert.vocabulary(grammar, lesson))
  tree = convert.tree_of(sentence, model)
  for position in 0..sentence.word_count() {
    choices = machine.draw_wrong_choices(sentence, position, 99, [], vocabulary)
    expect choices.map(choice => choice.word).sorted()
      == model.wrong_choices(tree, position).sorted()
    for WrongChoice { word, clash } in choices {
      expect model.allows_clash_at(tree, position, word, none, clash)
    }

    total += choices.size
  }

  total
}

test "the wrong choices from a lesson are just the model's" (seed: u64) {
  _ = compare_lessons(seed)
}

test "random lessons often have wrong choices to compare" {
  expect List.filled_by(100, seed => compare_lessons(u64(seed))).sum() >= 30
}

// Checks all that a learner is shown, and all that they're told about each option.
fn expect_good_exercise(
  edit machine: Machine,
  model: Model,
  exercise: Exercise,
  max_choices: Int,
  practised: Str? = none,
) {
  Exercise { sentence, position, wrong_choices, options } = exercise
  tree = convert.tree_of(sentence, model)
  expect model.derives("s", sentence.words(), tree)

  // The answer is the only option that makes a sentence of the prompt.
  expect exercise.prompt().replace("___", exercise.answer()) == sentence.text()
  expect exercise.prompt().words().get(position) == "___"
  expect options.filter(option => {
    model.accepts("s", exercise.prompt(gap: option).words().map(word => Text(word)))
  }) == [exercise.answer()]

  offered = wrong_choices.map(choice => choice.word)
  possible = model.wrong_choices_at(tree, position, practised)
  expect options.sorted() == (offered + [Text(exercise.answer())]).sorted()
  expect offered.all(word => possible.has(word))
  expect not offered.is_empty()
  expect Set.of(offered).size == offered.size == min(max_choices, possible.size)

  forms = possible.filter(word => model.share_a_lemma(word, exercise.answer()))
  expect offered.first_items(forms.size).all(word => forms.has(word))

  expect machine.judge(sentence, position, exercise.answer()) == :fits
  for WrongChoice { word, clash } in wrong_choices {
    expect model.allows_verdict(tree, position, word, :clashes([clash]))
    verdict = machine.judge(sentence, position, word)
    if practised is not none or model.lesson is not none {
      expect model.allows_clash_at(tree, position, word, practised, clash)
      expect model.allows_verdict(tree, position, word, verdict)
    } else {
      expect verdict == :clashes([clash])
    }
  }
}

// Asks one machine for several exercises, and returns how many it had.
fn compare_exercises(seed: u64) -> Int {
  var rng = random.new(seed), total = 0
  var machine = requests.tuned_machine(seed, 1_000_000)
  (model, grammar) = drawn.tangled_or_course_grammar(edit rng)
  for _ in 0..4 {
    var twin = copy machine
    sentence = twin.generate(grammar, "s", 4) catch NoSentence(_) { return 0 }
    max_choices = rng.between(1, 4)
    exercise = machine.exercise(grammar, "s", 4, max_choices, 1) catch NoWrongChoice(_) {
      tree = convert.tree_of(sentence, model)
      expect every at in 0..sentence.word_count() { model.wrong_choices(tree, at).is_empty() }
      continue
    }

    expect exercise.sentence.text() == sentence.text()
    expect_good_exercise(edit machine, model, exercise, max_choices)
    total += 1
  }

  total
}

test "a whole exercise is right by the model, and none is passed over" (seed: u64) {
  _ = compare_exercises(seed)
}

test "random grammars often have exercises to compare" {
  expect List.filled_by(20, seed => compare_exercises(u64(seed))).sum() >= 20
}

// Checks that no row of words makes an exercise that the worksheet has room for.
fn expect_nothing_left(model: Model, topic: Topic, max_words: Int, exercises: [Exercise]) {
  sentences = Set.of(exercises.map(exercise => exercise.sentence.text()))
  prompts = Set.of(exercises.map(exercise => exercise.prompt()))
  for words in requests.all_rows(max_words, model.spellings()) {
    if sentences.has(words.join(" ")) { continue }
    for position in 0..words.size {
      var prompt = copy words
      prompt[position] = "___"
      expect prompts.has(prompt.join(" ")) or not model.has_exercise(words, position, topic)
    }
  }
}

// Asks for worksheets on a few random topics, and returns how many weren't empty.
fn compare_worksheets(seed: u64) -> Int {
  var rng = random.new(seed)
  (model, grammar) = drawn.grammar_of_any_sort(edit rng)
  compare_topics(model, grammar, seed, edit rng)
}

// The same, with a random lesson.
fn compare_lesson_worksheets(seed: u64) -> Int {
  var rng = random.new(seed)
  (model, grammar) = vary.with_mixed_lemmas(drawn.grammar_of_any_sort(edit rng).0, edit rng)
  lesson = requests.random_lesson(model, edit rng)
  compare_topics(Model { ..model, lesson }, grammar, seed, edit rng)
}

fn compare_topics(model: Model, grammar: Grammar, seed: u64, edit rng: Rng) -> Int {
  var machine = requests.tuned_machine(seed, 10_000_000), total = 0

  // The model has to go through every row of words.
  shortest = grammar.lexicon.vocabulary.menus[Int(convert.category_s(grammar))].shortest
    else panic("each category has words")
  max_words = if model.spellings().size > 10 {
    2
  } else if model.spellings().size > 4 {
    3
  } else {
    max(3, min(shortest, 4))
  }

  for _ in 0..3 {
    topic = Topic { ..requests.random_topic(model, edit rng), lesson: model.lesson }
    (count, max_choices) = (if rng.chance(0.3) { 2 } else { 1_000 }, rng.between(1, 4))
    exercises = machine.worksheet(
      grammar,
      "s",
      count,
      topic,
      max_words,
      max_choices,
    ) catch TopicError(_) {
      continue
    }

    expect exercises.size <= count
    expect Set.of(exercises.map(exercise => exercise.sentence.text())).size == exercises.size
    expect Set.of(exercises.map(exercise => exercise.prompt())).size == exercises.size
    if exercises.size < count { expect_nothing_left(model, topic, max_words, exercises) }
    for Exercise { sentence, position, .. } in exercises {
      expect sentence.word_count() <= max_words
      expect convert.trees_of(sentence, position, model)
        .any(tree => model.meets(tree, position, topic) and model.is_taught(tree, position))
      for at in 0..sentence.word_count() {
        expect convert.trees_of(sentence, at, model).any(tree => model.is_taught(tree, at))
      }
    }

    for exercise in rng.sample(exercises, 4) {
      expect_good_exercise(edit machine, model, exercise, max_choices, topic.practised)
    }

    total += Int(not exercises.is_empty())
  }

  total
}

test "a worksheet is right by the model, and is only short if nothing could be added" (seed: u64) {
  set_time_limit(120s)
  _ = compare_worksheets(seed)
}

test "a worksheet gives up, and isn't cut short, if a few sentences have too many trees to try" {
  var rng = random.new(20_788), machine = Machine(1, max_steps: 100_000)
  (_, grammar) = drawn.grammar_of_any_sort(edit rng)
  topic = Topic { category: "v" }
  expect machine.worksheet(grammar, "s", 1_000, topic, max_words: 3) fails GaveUp { .. }
}

test "random topics often have worksheets to compare" {
  set_time_limit(120s)
  expect List.filled_by(30, seed => compare_worksheets(u64(seed))).sum() >= 10
}

test "a lesson's worksheet is right by the model, and is only short if it allows no more" (
  seed: u64,
) {
  set_time_limit(480s)
  _ = compare_lesson_worksheets(seed)
}

test "random lessons often have worksheets to compare" {
  set_time_limit(120s)
  expect List.filled_by(60, seed => compare_lesson_worksheets(u64(seed))).sum() >= 10
}

test "a lesson of every lemma, in any order, gives what no lesson does" (seed: u64) {
  var rng = random.new(seed)
  (model, grammar) = vary.with_mixed_lemmas(drawn.grammar_of_any_sort(edit rng).0, edit rng)
  var lesson = requests.lemmas(model)
  for _ in 0..5 {
    rng.shuffle(edit lesson)
    topic = requests.random_topic(model, edit rng)
    var machine = Machine(seed, max_steps: 3_000), twin = copy machine
    kept = try_worksheet(edit machine, grammar, Topic { ..topic, lesson })
    free = try_worksheet(edit twin, grammar, topic)

    // Only a lesson is seen to have no contrast without a search.
    expect kept == free or (kept.is_empty() and free == ["{GaveUp { max_steps: 3_000 }}"])
  }
}

test "what a machine remembers changes no worksheet, and no failure" (seed: u64) {
  var rng = random.new(seed)
  (model, grammar) = drawn.grammar_of_any_sort(edit rng)
  max_steps = rng.below(300)
  var used = requests.tuned_machine(seed, max_steps)
  for _ in 0..5 {
    _ = used.exercise(grammar, "s", 5, max_sentences: 3).position catch _ { 0 }
    var fresh = Machine { ..Machine(seed, max_steps), rng: used.rng }
    topic = requests.random_topic(model, edit rng)
    for asked in [Topic { ..topic, lesson: requests.random_lesson(model, edit rng) }, topic] {
      expect try_worksheet(edit used, grammar, asked) == try_worksheet(edit fresh, grammar, asked)
    }
  }
}

// The hash may only be renewed by a ticket that lets a seed give other results.
test "worksheets with no lesson stay as they were, seed for seed" {
  var hash = Sha256()
  for seed in 0..300 {
    var rng = random.new(seed), machine = Machine(seed, max_steps: 3_000)
    (model, grammar) = drawn.grammar_of_any_sort(edit rng)
    for _ in 0..5 {
      topic = requests.random_topic(model, edit rng)
      hash.add("{try_worksheet(edit machine, grammar, topic)}")
    }
  }

  expect codec.hex(hash.digest_with("")[..8]) == "efee26c1ee6a033f"
}
