import ../agreement { GrammarBuilder, Machine, Topic, has, part, shares }
import ../src/samples/languages { dative_articles, glossed, primer, with_many_nouns }
import ../src/samples/not_idle { add_comparing_rule }
import ../src/samples/printing { print_exercise }
import ./sheets { clashes_of, keys, sheet }

test "a worksheet keeps to its lesson, in its sentences and its options" (seed: u64) {
  exercises = sheet(primer(), dative_articles(["der", "Hund", "hilft"]), seed)
  expect keys(exercises) == ["der Hund hilft ___ Hund: dem, not den or der"]
  expect clashes_of("den", exercises) == [`"den" has case = acc, but "hilft" has obj = dat`]

  expect keys(sheet(primer(), dative_articles(["ein", "Hund", "Katze", "hilft"]), seed)) == [
    "ein Hund hilft ___ Hund: einem, not ein or einen",
    "ein Hund hilft ___ Katze: einer, not eine",
    "eine Katze hilft ___ Hund: einem, not ein or einen",
    "eine Katze hilft ___ Katze: einer, not eine",
  ]
}

test "any of a lesson's exercises can come first, whatever its order and its repeats" {
  listed = dative_articles(["ein", "Hund", "Katze", "hilft"])
  jumbled = dative_articles(["hilft", "Katze", "ein", "Hund", "ein"])
  var firsts = Set<Text>()
  for seed in 1..=200 {
    [first] = sheet(primer(), listed, u64(seed), 1) else panic("there are four to pick from")
    firsts.add(first.prompt())
    for count in [1, 10] {
      expect sheet(primer(), jumbled, u64(seed), count).map(print_exercise)
        == sheet(primer(), listed, u64(seed), count).map(print_exercise)
    }
  }

  expect firsts.size == 4
}

test "a blank is only asked if the lesson has a wrong choice for it" (seed: u64) {
  exercises = sheet(primer(), glossed("dog", ["der", "Hund", "Katze", "hilft"]), seed)
  expect exercises.map(exercise => exercise.sentence.text()).sorted()
    == ["der Hund hilft dem Hund", "der Hund hilft der Katze", "die Katze hilft dem Hund"]
  expect keys(exercises).all(key => key.ends_with(": Hund, not Katze"))
  expect sheet(primer(), glossed("dog", ["der", "Hund", "Mann", "hilft"]), seed).is_empty()
}

test "a lesson that can't meet a topic gives an empty worksheet, and no error" {
  topic = each(
    dative_articles([]),
    dative_articles(["Hund", "hilft"]),
    dative_articles(["der", "Hund", "sieht"]),
    glossed("cat", ["der", "Hund", "Mann", "hilft"]),
  )

  expect sheet(primer(), topic).is_empty()
}

test "an unknown lemma is refused, even if it's a word's form, and even for a count of 0" {
  count = each(0, 10)
  expect sheet(primer(), dative_articles(["der", "Hunt", "hilft"]), 1, count) fails :unknown_lemma(
    "Hunt"
  )
  expect sheet(primer(), dative_articles(["dem", "Hund", "hilft"]), 1, count) fails :unknown_lemma(
    "dem"
  )
  expect sheet(primer(), glossed("cow", []), 1, count) fails :unknown_value("cow")
}

// A search that sifted the dictionary would give up.
test "a small lesson in a large dictionary takes few steps for each exercise" {
  (grammar, small) =
    (with_many_nouns(primer()).compile(), dative_articles(["der", "Hund", "hilft"]))
  var machine = Machine(1, max_steps: 2_000)
  expect machine.worksheet(grammar, "S", 10, small).map(print_exercise)
    == sheet(primer(), small).map(print_exercise)

  lesson = List.filled_by(30, n => "noun{600 * n}") + ["der", "hilft"]
  expect machine.worksheet(grammar, "S", 1_000, dative_articles(lesson)).size == 900
}

test "a machine doesn't keep one call's lesson for the next" (seed: u64) {
  var machine = Machine(seed)
  grammar = primer().compile()
  expect machine.worksheet(grammar, "S", 10, dative_articles(["der", "Hund", "hilft"])).size == 1
  expect machine.worksheet(grammar, "S", 10, dative_articles([
    "ein", "Hund", "Katze", "hilft",
  ])).size == 4
  expect machine.worksheet(grammar, "S", 100, dative_articles(none)).size == 18
}

// "See" is a masculine lake and a feminine sea, and each has its own lemma.
fn with_homonyms() -> GrammarBuilder {
  var builder = primer()
  builder.add_word("See", "noun", [has("gen", "m"), has("gloss", "lake")], lemma: "lake")
  builder.add_word("See", "noun", [has("gen", "f"), has("gloss", "sea")], lemma: "sea")
  builder
}

test "a reading from outside the lesson is neither in a sentence nor an answer" (seed: u64) {
  expect keys(sheet(with_homonyms(), dative_articles(["ein", "lake", "hilft"]), seed))
    == ["ein See hilft ___ See: einem, not ein or einen"]
  expect sheet(with_homonyms(), glossed("sea", ["der", "lake", "Katze", "hilft"]), seed).is_empty()
}

test "a word isn't wrong if it, or a neighbor, fits by a reading from outside the lesson" {
  expect sheet(with_homonyms(), glossed("dog", ["der", "Hund", "sea", "hilft"])).is_empty()
  genders = Topic { ..dative_articles(["ein", "lake", "hilft"]), practised: "gen" }
  expect sheet(with_homonyms(), genders).is_empty()
}

test "it's a wrong choice's reading in the lesson that breaks one agreement, and that's quoted" {
  var builder = primer()
  builder.add_word("des", "article", [has("case", "acc"), has("gen", "m")], lemma: "other")
  builder.add_word("des", "article", [has("case", "gen"), has("gen", "m")], lemma: "der")
  builder.add_word("die", "article", [has("case", "nom"), has("gen", "m")], lemma: "other")
  exercises = sheet(builder, Topic {
    ..dative_articles(["der", "Hund", "hilft"]),
    practised: each(none, "case"),
  })

  expect keys(exercises) == ["der Hund hilft ___ Hund: dem, not den or der or des"]
  expect clashes_of("des", exercises) == [`"des" has case = gen, but "hilft" has obj = dat`]
}

test "a lemma from outside the lesson doesn't make a word one of the answer's forms" (seed: u64) {
  var builder = primer(), machine = Machine(seed)
  builder.add_word("Hund", "verb", [], lemma: "other")
  builder.add_word("Katze", "verb", [], lemma: "other")
  builder.add_word("Hündin", "noun", [has("gen", "f")], lemma: "Hund")
  topic = glossed("dog", ["der", "Hund", "Katze", "hilft"])
  exercises = machine.worksheet(builder.compile(), "S", 10, topic, max_choices: 1)
  expect exercises.size == 5 and keys(exercises).all(key => key.ends_with("not Hündin"))
}

test "words and rules that a lesson can't use cost no steps, even if no two nouns are alike" {
  var builder = with_many_nouns(primer()), machine = Machine(1, max_steps: 500)
  add_comparing_rule(edit builder, "noun", "gloss")
  builder.add_word("ach", "cry", [])
  builder.add_rule("more", "S", [], [part("S"), part("S"), part("cry")])
  grammar = builder.compile()
  for (lesson, count) in [
    (dative_articles(["der", "Hund", "hilft"]), 1),
    (dative_articles(["der", "Hund"]), 0),
  ] {
    expect machine.worksheet(grammar, "S", 10, lesson, max_words: 100).size == count
  }
}

test "a lesson with nothing to contrast is empty, even if there are too many sentences to try" {
  var builder = primer(), machine = Machine(1, max_steps: 500)
  builder.add_rule("more", "S", [], [part("S"), part("S")])
  topic = Topic {
    category: "noun",
    practised: each(none, "gen"),
    lesson: ["der", "Hund", "Mann", "hilft"],
  }

  expect machine.worksheet(builder.compile(), "S", 10, topic, max_words: 100).is_empty()
}

test "a contrast may be at a path that's tied, or with a word that says nothing" {
  var builder = GrammarBuilder()
  builder.add_word("ki", "noun", [has("gen", "f")])
  builder.add_word("ku", "noun", [has("gen", "m")])
  builder.add_rule(
    "call",
    "S",
    [],
    [part("noun", [has("sex", "m"), shares("sex", "t"), shares("gen", "t")])],
  )
  expect keys(sheet(builder, Topic { category: "noun", practised: "sex", lesson: ["ki", "ku"] }))
    == ["___: ku, not ki"]

  var untied = primer()
  untied.add_word("Kind", "noun", [])
  topic = Topic { category: "noun", practised: "gen", lesson: ["ein", "Kind", "Hund", "hilft"] }
  expect sheet(untied, topic, count: 100).size == 5
}
