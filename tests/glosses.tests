// Glosses mustn't make any call give up, even if there are thousands, or rules carry them up.
import ../agreement {
  Feature, Grammar, GrammarBuilder, Machine, NoSentence, Topic, has, part, shares,
}

// Two nouns make one in two ways, and its gloss records which.
fn compounds(gloss: Str = "gloss") -> GrammarBuilder {
  var builder = GrammarBuilder()
  builder.add_word("the", "article", [])
  for (noun, verb, number) in [("dog", "runs", "sg"), ("dogs", "run", "pl")] {
    builder.add_word(noun, "N", [has("num", number), has(gloss, "dog")])
    builder.add_word(verb, "verb", [has("num", number)])
  }

  num = shares("num", "num")
  builder.add_rule("clause", "S", [], [part("article"), part("N", [num]), part("verb", [num])])
  parts = [part("N", [shares("gloss", "first")]), part("N", [num, shares("gloss", "head")])]
  for role in ["mod", "owner"] {
    features = [num, shares("gloss.head", "head"), shares("gloss.{role}", "first")]
    builder.add_rule(role, "N", features, parts)
  }

  builder
}

fn expect_long_sentence_is_judged(take builder: GrammarBuilder) {
  var machine = Machine(1, max_steps: 10_000)
  text = "the " + "dog ".repeat(18) + "runs"
  sentence = machine.parse(builder.compile(), "S", text) else panic("all are singular")
  expect machine.judge(sentence, 19, "run").text() == `"run" has num = pl, but "dog" has num = sg`
}

test "a long compound is parsed and judged in few steps" {
  expect_long_sentence_is_judged(compounds())
}

test "exercises and worksheets with long compounds are found in few steps" {
  grammar = compounds().compile()
  var machine = Machine(1, max_steps: 10_000)
  for _ in 0..100 { expect machine.exercise(grammar, "S") succeeds }
  for _ in 0..10 {
    expect machine.worksheet(grammar, "S", 20, Topic { category: "verb", practised: "num" }).size
      == 20
  }
}

test "glosses are still idle if a rule reaches into them, just to carry some further" {
  var builder = compounds(gloss: "gloss.word")
  words = ["head", "mod", "owner"].map(role => shares("gloss.{role}.word", role))
  builder.add_rule("title", "title", words, [part("N", words)])
  expect_long_sentence_is_judged(builder)
}

fn is_about_cats(text: Str) -> Bool {
  var builder = compounds(), machine = Machine(1)
  builder.add_word("cat", "N", [has("num", "sg"), has("gloss", "cat")])
  needs: List<Feature> = [has("gloss.mod", "cat"), has("gloss.owner", "cat")]
  builder.add_rule("question", "Q", [], [part("N", needs)])
  machine.parse(builder.compile(), "Q", text) is not none
}

test is_about_cats {
  "cat dog" => true
  "dog dog" => false
  "dog cat" => false
  "cat"     => false
}

test "a rule can't reach into a plain value, even just to carry something out of it" {
  var builder = compounds(), machine = Machine(1)
  head = [shares("gloss.head.head", "head")]
  builder.add_rule("title", "title", head, [part("N", head)])
  expect machine.parse(builder.compile(), "title", "dog dog") is none
  expect machine.parse(builder.compile(), "title", "dog dog dog") is not none
}

test "a rule can't reach into a value that's there because a gloss is carried to two places" {
  var builder = GrammarBuilder(), machine = Machine(1)
  builder.add_word("it", "N", [])
  twice = [shares("left", "gloss"), shares("right", "gloss")]
  builder.add_rule("copy", "NP", twice, [part("N", [shares("gloss", "gloss")])])
  inner = shares("right.head.word", "word")
  builder.add_rule("title", "title", [inner], [part("NP", [has("left.head", "dog"), inner])])
  expect machine.parse(builder.compile(), "title", "it") is none
}

// Each word has a gloss, and only a singular verb has a future.
fn glossed_stems(stems: Int) -> Grammar {
  var builder = GrammarBuilder()
  for number in ["singular", "dual", "plural"] {
    builder.add_word("the-{number}", "article", [has("number", number)])
    for stem in 0..stems {
      features = [has("number", number), has("gloss", "{stem}")]
      builder.add_word("noun{stem}-{number}", "noun", features)
      for tense in ["past", "present", "future"] {
        if tense == "future" and number != "singular" { continue }
        builder.add_word("verb{stem}-{number}-{tense}", "verb", features + [has("tense", tense)])
      }
    }
  }

  agrees = shares("number", "number")
  for tense in ["future", "pluperfect"] {
    verb = part("verb", [agrees, has("tense", tense)])
    builder.add_rule(tense, tense, [], [part("article", [agrees]), part("noun", [agrees]), verb])
  }

  builder.compile()
}

test "a gap in a paradigm doesn't make the search give up, however many stems have a gloss" {
  grammar = glossed_stems(200)
  var machine = Machine(1, max_steps: 100_000)
  for _ in 0..50 {
    expect machine.generate(grammar, "future").word(2).ends_with("-singular-future")
  }

  expect machine.generate(grammar, "pluperfect") fails NoSentence { .. }
}

// How a noun's gloss gets to its sentence.
type Route = alone | in_a_group

// Only a singular verb has a future, and a sentence takes the glosses of its noun and its verb.
fn carried_glosses(stems: Int, route: Route, article: [Feature] = []) -> GrammarBuilder {
  var builder = GrammarBuilder()
  (subject, prefix) = if route is :alone { ("noun", "") } else { ("NP", "head.") }
  for num in ["sg", "du", "pl"] {
    builder.add_word("the-{num}", "article", [has("num", num)])
    for stem in 0..stems {
      noun = [has("{prefix}num", num), has("{prefix}gloss", "stem {stem}")]
      builder.add_word("noun{stem}-{num}", "noun", noun)
      for tense in ["present", "future"] {
        if tense == "future" and num != "sg" { continue }
        verb = [has("num", num), has("tense", tense), has("gloss", "stem {stem}")]
        builder.add_word("verb{stem}-{num}-{tense}", "verb", verb)
      }
    }
  }

  head = [shares("head", "head")]
  if route is :in_a_group { builder.add_rule("phrase", "NP", head, [part("noun", head)]) }
  builder.add_rule(
    "clause",
    "S",
    [shares("who", "who"), shares("does", "does")],
    [
      part("article", article.list() + [shares("num", "num")]),
      part(subject, [shares("{prefix}num", "num"), shares("{prefix}gloss", "who")]),
      part("verb", [shares("num", "num"), has("tense", "future"), shares("gloss", "does")]),
    ],
  )

  builder
}

test "a gap in a paradigm doesn't make the search give up when rules pass glosses up" {
  grammar = carried_glosses(20_000, each(Route.all)).compile()
  var machine = Machine(1)
  for _ in 0..1_000 {
    sentence = machine.generate(grammar, "S")
    expect sentence.word(0) == "the-sg" and sentence.word(1).ends_with("-sg")
    expect sentence.word(2).ends_with("-sg-future")
  }
}

test "glosses that are passed up don't hide that there's no sentence, or add steps" {
  grammar = carried_glosses(20_000, each(Route.all), [has("num", "du")]).compile()
  var machine = Machine(1), hasty = Machine(1, max_steps: 20)
  expect machine.generate(grammar, "S") fails NoSentence { .. }
  expect hasty.generate(grammar, "S") fails NoSentence { .. }
}

test "a gap in a paradigm takes few steps even if a rule names a gloss, so that no stems are alike" {
  var builder = carried_glosses(2_000, each(Route.all)), machine = Machine(1, max_steps: 1_000)
  builder.add_rule("idiom", "Q", [], [part("S", [has("who", "stem 7"), has("does", "stem 8")])])
  grammar = builder.compile()
  for _ in 0..100 {
    expect machine.generate(grammar, "S").word(2).ends_with("-sg-future")
    expect machine.generate(grammar, "Q").text() == "the-sg noun7-sg verb8-sg-future"
  }
}

test "a gloss that's passed up still counts where a rule asks for it" {
  route = each(Route.all)
  var builder = carried_glosses(20, route), machine = Machine(1)
  builder.add_rule("question", "Q", [], [part("S", [has("who", "stem 7")])])
  grammar = builder.compile()
  path = if route is :alone { "gloss" } else { "head.gloss" }
  for _ in 0..50 {
    sentence = machine.generate(grammar, "Q")
    expect sentence.word(1) == "noun7-sg"
    expect machine.judge(sentence, 1, "noun8-sg").text()
      == "\"noun8-sg\" has {path} = stem 8, but the rule \"question\" gives its S who = stem 7"
  }
}
