import ../agreement { GrammarBuilder, group, has, part, shares }
import ./samples/convert
import ./samples/languages

fn mistake(topic: Topic, take builder: GrammarBuilder = languages.german()) -> Text? {
  grammar = builder.compile()
  _ = convert.checked(topic, grammar) catch error { return "{error}" }
  none
}

fn article(take values: List<Feature>, take practised: Text? = none) -> Topic {
  Topic { category: "article", values, practised }
}

test "a mistake in a topic is named" {
  expect mistake(Topic { category: "NP" })
    == `the category "NP" has no words of its own to leave blank`
  expect mistake(article([has("case", "dativ")])) == `the grammar has no value "dativ"`
  expect mistake(article([has("kase", "dat")])) == `the grammar has no feature "kase"`
  expect mistake(article([], "kase")) == `the grammar has no feature "kase"`
  expect mistake(article([], "case.kase")) == `the grammar has no feature "kase"`
  expect mistake(Topic { category: "noun", lesson: ["Hund", "Hunt", "Kaze"] })
    == `no word of the grammar has the lemma "Hunt"`
  expect mistake(article([], "")) == `in the topic, the path "" has an empty name in it`
  expect mistake(article([has("case", "dat"), has("case", "acc")]))
    == "in the topic, case contradicts the features before it"
  expect mistake(article([has("case", "dat"), has("case.gen", "m")]))
    == "in the topic, case.gen contradicts the features before it"
  expect mistake(article([group("case", [shares("gen", "t")])]))
    == `the topic has the tag "t", but it can only have values`
}

test "a topic may repeat itself, and use any name or value that a word or a rule has" {
  expect mistake(article([has("case", "dat"), has("case", "dat")], "case")) is none
  expect mistake(article([has("gloss", "cat"), has("obj", "f")], "gloss")) is none

  var builder = languages.german()
  builder.add_rule("call", "S", [has("mood", "call")], [part("noun")])
  expect mistake(article([has("mood", "call")], "mood"), builder) is none
}

test "a name isn't a value, and a value isn't a name" {
  expect mistake(article([has("case", "gen")])) == `the grammar has no value "gen"`
  expect mistake(article([], "dat")) == `the grammar has no feature "dat"`
}

test "what only a refused word had is nowhere in the grammar" {
  var builder = languages.german()
  expect builder.add_word("das", "article", [has("num", "sg"), has("num", "pl")]) fails :bad_word(
    _, _,
  )
  expect mistake(article([], "num"), builder) == `the grammar has no feature "num"`
  expect mistake(article([has("gen", "sg")]), builder) == `the grammar has no value "sg"`
  expect mistake(Topic { category: "noun", lesson: ["das"] }, builder)
    == `no word of the grammar has the lemma "das"`
}
