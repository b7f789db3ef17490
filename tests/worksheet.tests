import ../agreement {
  Exercise, GaveUp, GrammarBuilder, Machine, Topic, UnknownCategory, has, part, shares,
}
import ../src/samples { german }

fn dative(category: Str, take practised: Text? = none) -> Topic {
  Topic { category, values: [has("case", "dat")], practised }
}

fn sheet(
  take builder: GrammarBuilder,
  topic: Topic,
  seed: u64 = 1,
  count: Size = 10,
) -> List<Exercise> {
  var machine = Machine(seed)
  machine.worksheet(builder.compile(), "S", count, topic)
}

fn prompts(exercises: [Exercise]) -> List<Text> {
  exercises.map(exercise => exercise.prompt()).sorted()
}

fn keys(exercises: [Exercise]) -> List<Text> {
  lines = exercises.map(exercise => {
    wrong = exercise.wrong_choices.map(choice => choice.word).sorted()
    "{exercise.prompt()}: {exercise.answer()}, not {wrong.join(" or ")}"
  })

  lines.sorted()
}

// The different clashes that a word is offered with.
fn clashes_of(word: Str, exercises: [Exercise]) -> List<Text> {
  choices =
    exercises.flat_map(exercise => exercise.wrong_choices.filter(choice => choice.word == word))
  Set.of(choices.map(choice => choice.clash.text())).keys()
}

test "a worksheet on the case of dative articles offers only mistakes of case" (seed: u64) {
  exercises = sheet(german(), dative("article", "case"), seed)
  expect keys(exercises) == [
    "der Hund hilft ___ Hund: dem, not den or der",
    "der Hund hilft ___ Katze: der, not die",
    "die Katze hilft ___ Hund: dem, not den or der",
    "die Katze hilft ___ Katze: der, not die",
  ]

  expect clashes_of("der", exercises) == [`"der" has case = nom, but "hilft" has obj = dat`]
}

test "any exercise that meets a topic can come first" {
  firsts =
    List.filled_by(200, at => prompts(sheet(german(), dative("article", "case"), u64(1 + at), 1)))
  expect firsts.all(first => first.size == 1) and Set.of(firsts).size == 4
}

test "a word is offered by its reading that clashes at the practised path" (seed: u64) {
  exercises = sheet(german(), dative("article", "gen"), seed)
  expect keys(exercises) == [
    "der Hund hilft ___ Hund: dem, not der",
    "der Hund hilft ___ Katze: der, not dem",
    "die Katze hilft ___ Hund: dem, not der",
    "die Katze hilft ___ Katze: der, not dem",
  ]

  expect clashes_of("der", exercises) == [`"der" has gen = f, but "Hund" has gen = m`]
}

test "a value counts if an agreement gives it, but not if it merely doesn't clash" (seed: u64) {
  cat = Topic { category: "noun", values: [has("case", "dat"), has("gloss", "cat")] }
  expect prompts(sheet(german(), dative("noun"), seed)) == [
    "der Hund hilft dem ___",
    "der Hund hilft der ___",
    "die Katze hilft dem ___",
    "die Katze hilft der ___",
  ]

  expect prompts(sheet(german(), cat, seed))
    == ["der Hund hilft der ___", "die Katze hilft der ___"]
  for topic in [dative("noun"), cat] {
    expect sheet(german(does_noun_share_case: false), topic, seed).is_empty()
  }
}

test "no sentence comes twice, and no prompt" (seed: u64) {
  sentences =
    sheet(german(), Topic { category: "article" }, seed).map(exercise => exercise.sentence.text())
  expect sentences.size == Set.of(sentences).size == 8

  var builder = german()
  builder.add_word("Mann", "noun", [has("gen", "m"), has("gloss", "man")])
  asked = prompts(sheet(builder, dative("noun"), seed))
  expect asked.size == Set.of(asked).size == 6
}

test "a blank is passed over if its near misses all fit by another reading" (seed: u64) {
  var builder = german()
  builder.add_word("hilft", "verb", [has("obj", "acc")])
  expect keys(sheet(builder, dative("article", "case"), seed))
    == ["der Hund hilft ___ Hund: dem, not der", "die Katze hilft ___ Hund: dem, not der"]
}

test "a worksheet is empty if nothing is asked for, or nothing meets its topic" {
  var machine = Machine(1)
  (grammar, topic) = (german().compile(), dative("article", "case"))
  tomcat = Topic { category: "noun", values: [has("gen", "m"), has("gloss", "cat")] }
  expect machine.worksheet(grammar, "S", 0, topic).is_empty()
  expect machine.worksheet(grammar, "S", 10, topic, max_words: 4).is_empty()
  expect machine.worksheet(grammar, "S", 10, tomcat).is_empty()
  expect machine.worksheet(grammar, "S", 10, Topic { category: "noun", practised: "gloss" })
    .is_empty()
}

test "a topic with a mistake is refused, even for a count of 0" {
  var machine = Machine(1)
  (grammar, count) = (german().compile(), each(0, 10))
  misspelled = Topic { category: "article", values: [has("case", "dativ")] }
  both = Topic { category: "article", values: [has("case", "dat"), has("case", "acc")] }
  expect machine.worksheet(grammar, "S", count, dative("NP")) fails :no_words("NP")
  expect machine.worksheet(grammar, "S", count, misspelled) fails :unknown_value("dativ")
  expect machine.worksheet(grammar, "S", count, dative("article", "kase")) fails :unknown_name(
    "kase"
  )
  expect machine.worksheet(grammar, "S", count, both) fails :bad_features(:contradiction("case"))
  expect machine.worksheet(grammar, "S", count, dative("art")) fails UnknownCategory {
    category: "art",
  }

  expect machine.worksheet(grammar, "T", count, dative("noun")) fails UnknownCategory {
    category: "T",
  }
}

test "a worksheet gives up if a search runs out of steps" {
  var machine = Machine(1, max_steps: 1)
  expect machine.worksheet(german().compile(), "S", 10, dative("article", "case")) fails GaveUp {
    max_steps: 1,
  }
}
