import ../agreement { has, part, shares }

test "words with the same features are one production, and a spelling can have several" {
  var builder = GrammarBuilder()
  for spelling in ["dog", "cat", "sheep"] { builder.add_word(spelling, "noun", [has("n", "one")]) }
  builder.add_word("sheep", "noun", [has("n", "many")])
  builder.add_word("dog", "verb", [has("n", "one")])
  grammar = builder.compile()
  expect grammar.tables.productions.size == 3
  expect grammar.tables.spellings.map(spelling => spelling.readings.size) == [2, 1, 2]
}

test "a word or a rule that's refused leaves nothing behind" {
  var builder = GrammarBuilder()
  expect builder.add_word(each("", "ice cream", "a\tb"), "noun", []) fails :bad_spelling(_)
  expect builder.add_word("dog", "noun", [has("n", "one"), has("n", "many")]) fails :bad_word(
    "dog",
    :contradiction("n"),
  )

  expect builder.add_rule("silence", "sentence", [], []) fails :no_parts("silence")
  expect builder.add_rule(
    "clause",
    "sentence",
    [],
    [part("noun", [shares("n", "number")])],
  ) fails :bad_rule("clause", :lone_tag("number"))

  grammar = builder.compile()
  expect grammar.tables.categories.is_empty() and grammar.tables.spellings.is_empty()
}

test "a misspelled category is named" {
  var builder = GrammarBuilder()
  builder.add_rule("clause", "sentence", [], [part("noun"), part("vreb")])
  builder.add_word("dog", "noun", [])
  expect builder.compile() fails :no_words("vreb")
}

test "a category that never gets down to words is refused until it does" {
  var builder = GrammarBuilder()
  builder.add_rule("clause", "sentence", [], [part("list"), part("list")])
  builder.add_rule("more", "list", [], [part("list"), part("noun")])
  builder.add_word("dog", "noun", [])
  expect builder.compile() fails :no_words(_)
  builder.add_rule("two", "list", [], [part("noun"), part("noun")])
  expect builder.compile().tables.categories.map(category => category.shortest) == [4, 2, 1]
}

test "rules of one part can't lead in a circle" {
  var builder = GrammarBuilder()
  builder.add_word("dog", "noun", [])
  builder.add_rule("up", "phrase", [], [part("noun")])
  builder.add_rule("down", each("noun", "phrase"), [], [part("phrase")])
  expect builder.compile() fails :rule_cycle(_)
}

test "an error says which word or rule is at fault" {
  expect "{GrammarError.bad_rule("clause", :lone_tag("nubmer"))}"
    == `in the rule "clause", the tag "nubmer" is used only once, so it shares nothing`
}
