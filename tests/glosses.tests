// Rules that only carry glosses up mustn't make any call give up.
import ../agreement { Feature, GrammarBuilder, Machine, Topic, has, part, shares }

// Two nouns make one in two ways, and its gloss records which.
fn compounds(gloss: Str = "gloss") -> GrammarBuilder {
  var builder = GrammarBuilder()
  builder.add_word("the", "article", [])
  for (noun, verb, number) in [("dog", "runs", "sg"), ("dogs", "run", "pl")] {
    builder.add_word(noun, "N", [has("num", number), has(gloss, "dog")])
    builder.add_word(verb, "verb", [has("num", number)])
  }

  num = shares("num", "num")
  builder.add_rule("clause", "S", [], [part("article"), part("N", [num]), part("verb", [num])])
  parts = [part("N", [shares("gloss", "first")]), part("N", [num, shares("gloss", "head")])]
  for role in ["mod", "owner"] {
    features = [num, shares("gloss.head", "head"), shares("gloss.{role}", "first")]
    builder.add_rule(role, "N", features, parts)
  }

  builder
}

fn expect_long_sentence_is_judged(take builder: GrammarBuilder) {
  var machine = Machine(1, max_steps: 10_000)
  text = "the " + "dog ".repeat(18) + "runs"
  sentence = machine.parse(builder.compile(), "S", text) else panic("all are singular")
  expect machine.judge(sentence, 19, "run").text() == `"run" has num = pl, but "dog" has num = sg`
}

test "a long compound is parsed and judged in few steps" {
  expect_long_sentence_is_judged(compounds())
}

test "so are its exercises and worksheets found" {
  grammar = compounds().compile()
  var machine = Machine(1, max_steps: 10_000)
  for _ in 0..100 { expect machine.exercise(grammar, "S") succeeds }
  for _ in 0..10 {
    expect machine.worksheet(grammar, "S", 20, Topic { category: "verb", practised: "num" }).size
      == 20
  }
}

test "glosses are still idle if a rule reaches into them, just to carry some further" {
  var builder = compounds(gloss: "gloss.word")
  words = ["head", "mod", "owner"].map(role => shares("gloss.{role}.word", role))
  builder.add_rule("title", "title", words, [part("N", words)])
  expect_long_sentence_is_judged(builder)
}

fn is_about_cats(text: Str) -> Bool {
  var builder = compounds(), machine = Machine(1)
  builder.add_word("cat", "N", [has("num", "sg"), has("gloss", "cat")])
  needs: List<Feature> = [has("gloss.mod", "cat"), has("gloss.owner", "cat")]
  builder.add_rule("question", "Q", [], [part("N", needs)])
  machine.parse(builder.compile(), "Q", text) is not none
}

test is_about_cats {
  "cat dog" => true
  "dog dog" => false
  "dog cat" => false
  "cat"     => false
}

test "a rule can't reach into a plain value, even just to carry something out of it" {
  var builder = compounds(), machine = Machine(1)
  head = [shares("gloss.head.head", "head")]
  builder.add_rule("title", "title", head, [part("N", head)])
  expect machine.parse(builder.compile(), "title", "dog dog") is none
  expect machine.parse(builder.compile(), "title", "dog dog dog") is not none
}

test "nor can it if the value gets there because a gloss is carried to two places" {
  var builder = GrammarBuilder(), machine = Machine(1)
  builder.add_word("it", "N", [])
  twice = [shares("left", "gloss"), shares("right", "gloss")]
  builder.add_rule("copy", "NP", twice, [part("N", [shares("gloss", "gloss")])])
  inner = shares("right.head.word", "word")
  builder.add_rule("title", "title", [inner], [part("NP", [has("left.head", "dog"), inner])])
  expect machine.parse(builder.compile(), "title", "it") is none
}
