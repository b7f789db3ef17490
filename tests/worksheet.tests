import ../agreement { GaveUp, GrammarBuilder, Machine, Topic, UnknownCategory, has, part, shares }
import ../src/samples/languages { dative, dative_articles, german, glossed, with_many_nouns }
import ../src/samples/not_idle { add_comparing_rule }
import ./sheets { clashes_of, keys, prompts, sheet }

test "a worksheet on the case of dative articles offers only mistakes of case" (seed: u64) {
  exercises = sheet(german(), dative_articles(), seed)
  expect keys(exercises) == [
    "der Hund hilft ___ Hund: dem, not den or der",
    "der Hund hilft ___ Katze: der, not die",
    "die Katze hilft ___ Hund: dem, not den or der",
    "die Katze hilft ___ Katze: der, not die",
  ]

  expect clashes_of("der", exercises) == [`"der" has case = nom, but "hilft" has obj = dat`]
}

test "any exercise that meets a topic can come first" {
  firsts = List.filled_by(200, at => prompts(sheet(german(), dative_articles(), u64(1 + at), 1)))
  expect firsts.all(first => first.size == 1) and Set.of(firsts).size == 4
}

test "a word is offered by its reading that clashes at the practised path" (seed: u64) {
  exercises = sheet(german(), dative("article", "gen"), seed)
  expect keys(exercises) == [
    "der Hund hilft ___ Hund: dem, not der",
    "der Hund hilft ___ Katze: der, not dem",
    "die Katze hilft ___ Hund: dem, not der",
    "die Katze hilft ___ Katze: der, not dem",
  ]

  expect clashes_of("der", exercises) == [`"der" has gen = f, but "Hund" has gen = m`]
}

test "a value counts if an agreement gives it, but not if it merely doesn't clash" (seed: u64) {
  cat = Topic { category: "noun", values: [has("case", "dat"), has("gloss", "cat")] }
  expect prompts(sheet(german(), dative("noun"), seed)) == [
    "der Hund hilft dem ___",
    "der Hund hilft der ___",
    "die Katze hilft dem ___",
    "die Katze hilft der ___",
  ]

  expect prompts(sheet(german(), cat, seed))
    == ["der Hund hilft der ___", "die Katze hilft der ___"]
  for topic in [dative("noun"), cat] {
    expect sheet(german(does_noun_share_case: false), topic, seed).is_empty()
  }
}

test "no sentence comes twice, and no prompt" (seed: u64) {
  sentences =
    sheet(german(), Topic { category: "article" }, seed).map(exercise => exercise.sentence.text())
  expect sentences.size == Set.of(sentences).size == 8

  var builder = german()
  builder.add_word("Mann", "noun", [has("gen", "m"), has("gloss", "man")])
  asked = prompts(sheet(builder, dative("noun"), seed))
  expect asked.size == Set.of(asked).size == 6
}

test "a blank is passed over if its near misses all fit by another reading" (seed: u64) {
  var builder = german()
  builder.add_word("hilft", "verb", [has("obj", "acc")])
  expect keys(sheet(builder, dative_articles(), seed))
    == ["der Hund hilft ___ Hund: dem, not der", "die Katze hilft ___ Hund: dem, not der"]
}

test "a worksheet is empty if nothing is asked for, or nothing meets its topic" {
  var machine = Machine(1)
  (grammar, topic) = (german().compile(), dative_articles())
  tomcat = Topic { category: "noun", values: [has("gen", "m"), has("gloss", "cat")] }
  expect machine.worksheet(grammar, "S", 0, topic).is_empty()
  expect machine.worksheet(grammar, "S", 10, topic, max_words: 4).is_empty()
  expect machine.worksheet(grammar, "S", 10, tomcat).is_empty()
  expect machine.worksheet(grammar, "S", 10, Topic { category: "noun", practised: "gloss" })
    .is_empty()
}

test "a topic with a mistake is refused, even for a count of 0" {
  var machine = Machine(1)
  (grammar, count) = (german().compile(), each(0, 10))
  misspelled = Topic { category: "article", values: [has("case", "dativ")] }
  both = Topic { category: "article", values: [has("case", "dat"), has("case", "acc")] }
  expect machine.worksheet(grammar, "S", count, dative("NP")) fails :no_words("NP")
  expect machine.worksheet(grammar, "S", count, misspelled) fails :unknown_value("dativ")
  expect machine.worksheet(grammar, "S", count, dative("article", "kase")) fails :unknown_name(
    "kase"
  )
  expect machine.worksheet(grammar, "S", count, both) fails :bad_features(:contradiction("case"))
  expect machine.worksheet(grammar, "S", count, dative("art")) fails UnknownCategory {
    category: "art",
  }

  expect machine.worksheet(grammar, "T", count, dative("noun")) fails UnknownCategory {
    category: "T",
  }
}

test "a worksheet gives up if a search runs out of steps" {
  var machine = Machine(1, max_steps: 1)
  expect machine.worksheet(german().compile(), "S", 10, dative_articles()) fails GaveUp {
    max_steps: 1,
  }
}

// A search that sifted the dictionary, or whose limit was for the whole worksheet, would give up.
test "one word of a large dictionary takes few steps for each exercise, which are varied" {
  grammar = with_many_nouns(german()).compile()
  var machine = Machine(1, max_steps: 500)
  cats = machine.worksheet(grammar, "S", 1_000, glossed("cat"))
  expect cats.size == 1_000 and cats.all(exercise => exercise.answer() == "Katze")
  for verb in ["sieht", "hilft"] {
    expect cats.count(exercise => exercise.sentence.word(2) == verb) >= 100
  }

  for position in [1, 4] {
    expect cats.count(exercise => exercise.position == position) >= 100
  }

  others = machine.worksheet(grammar, "S", 1_000, glossed("12345"))
  expect others.size == 1_000 and others.all(exercise => exercise.answer() == "noun12345")
  expect machine.worksheet(grammar, "S", 1_000, dative_articles()).size == 1_000
}

// Each of these nouns can be either number, as "sheep" can, but "dog" is singular.
fn flock(count: Int) -> GrammarBuilder {
  var builder = GrammarBuilder()
  builder.add_word("dog", "noun", [has("num", "sg")])
  for (article, num) in [("this", "sg"), ("these", "pl")] {
    builder.add_word(article, "article", [has("num", num)])
    for n in 0..count { builder.add_word("sheep{n}", "noun", [has("num", num)]) }
  }

  agrees = shares("num", "num")
  builder.add_rule(
    "phrase",
    "S",
    [],
    [part("article", [agrees, has("near", "yes")]), part("noun", [agrees])],
  )
  builder
}

test "the one neighbor that makes a choice wrong is found among thousands that don't" {
  var machine = Machine(1, max_steps: 500)
  exercises = machine.worksheet(flock(5_000).compile(), "S", 10, Topic { category: "article" })
  expect keys(exercises) == ["___ dog: this, not these"]
}

test "a word is no likelier for having fewer readings than the others" {
  var builder = flock(9), machine = Machine(1)
  builder.add_word("that", "article", [has("near", "no")])
  (grammar, topic) = (builder.compile(), Topic { category: "article", values: [has("num", "sg")] })
  asked = List.filled_by(2_000, _ => machine.worksheet(grammar, "S", 1, topic)[0].prompt())
  expect 150 <= asked.count(prompt => prompt == "___ dog") <= 250
}

test "prompts are compared as printed, even if a word is spelled like the gap" (seed: u64) {
  var builder = GrammarBuilder()
  builder.add_word("___", "line", [])
  builder.add_word("ka", "noun", [has("num", "sg")])
  builder.add_word("ki", "noun", [has("num", "pl")])
  noun = part("noun", [has("num", "sg")])
  builder.add_rule("before", "S", [], [part("line"), noun])
  builder.add_rule("after", "S", [], [noun, part("line")])
  expect prompts(sheet(builder, Topic { category: "noun" }, seed)) == ["___ ___"]
}

test "a mistake is at each path that a word ties to it, but not at a neighbor's" {
  var builder = GrammarBuilder()
  builder.add_word("one", "noun", [has("num", "sg")])
  builder.add_word("is", "verb", [has("subject.num", "sg")])
  builder.add_word("are", "verb", [
    has("own.num", "pl"),
    shares("own", "t"),
    shares("subject", "t"),
  ])
  parts = [part("noun", [shares("num", "t")]), part("verb", [shares("subject.num", "t")])]
  builder.add_rule("clause", "S", [], parts)
  tied = Topic { category: "verb", practised: each("own", "own.num", "subject", "subject.num") }
  expect keys(sheet(builder, tied)) == ["one ___: is, not are"]
  expect sheet(builder, Topic { category: "verb", practised: "num" }).is_empty()
}

test "a topic that the dictionary rules out is empty, even if there are too many sentences to try" {
  var builder = german(does_noun_share_case: false), machine = Machine(1, max_steps: 500)
  builder.add_rule("more", "S", [], [part("S"), part("S")])
  grammar = builder.compile()
  for topic in [dative("noun"), Topic { category: "noun", practised: "gloss" }] {
    expect machine.worksheet(grammar, "S", 10, topic, max_words: 100).is_empty()
  }
}

fn nouns_that_all_differ() -> GrammarBuilder {
  var builder = GrammarBuilder()
  for n in 0..5_000 {
    builder.add_word("noun{n}", "noun", [has("gen", ["m", "f"][n % 2]), has("gloss", "{n}")])
  }

  add_comparing_rule(edit builder, "noun", "gloss")
  builder
}

test "a blank that needs nothing at the practised path is passed over without trying each word" {
  var builder = nouns_that_all_differ(), machine = Machine(1, max_steps: 5_000)
  for word in ["ach", "der"] { builder.add_word(word, word, []) }
  builder.add_rule("call", "S", [], [part("ach"), part("noun")])
  builder.add_rule("phrase", "S", [], [part("der"), part("noun", [has("gen", "m")])])
  topic = Topic { category: "noun", values: [has("gloss", "0")], practised: "gen" }
  expect prompts(machine.worksheet(builder.compile(), "S", 10, topic)) == ["der ___"]
}

test "a search doesn't use up its steps on a blank where thousands of different words all fit" {
  var builder = nouns_that_all_differ()
  for (word, gender) in [("le", "m"), ("les", "m"), ("les", "f")] {
    builder.add_word(word, "article", [has("gen", gender)])
  }

  agrees = [shares("gen", "gen")]
  builder.add_rule("phrase", "S", [], [part("article", agrees), part("noun", agrees)])
  grammar = builder.compile()
  var machine = Machine(1, max_steps: 5_000)
  for _ in 0..20 {
    expect prompts(machine.worksheet(grammar, "S", 1, glossed("0"))) == ["le ___"]
  }
}
