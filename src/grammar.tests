import ../agreement { has, part, shares }

test "words with the same features are one production, and a spelling can have several" {
  var builder = GrammarBuilder()
  for spelling in ["dog", "cat", "sheep"] { builder.add_word(spelling, "noun", [has("n", "one")]) }
  builder.add_word("sheep", "noun", [has("n", "many")])
  builder.add_word("dog", "verb", [has("n", "one")])
  builder.add_rule("one", "s", [], [part("noun", [has("n", "one")])])
  Grammar { syntax, lexicon } = builder.compile()
  expect syntax.productions.count(production => production.parts.is_empty()) == 3
  expect lexicon.kinds.map(kind => syntax.kinds.row(kind).size) == [2, 1, 2]
}

// Returns how many productions two words have between them, if one rule asks this of them.
fn productions_for(needs: List<Feature>, path: Str, extra: List<Feature> = []) -> Int {
  var builder = GrammarBuilder()
  for word in ["dog", "cat"] { builder.add_word(word, "noun", [has(path, word)] + extra) }
  builder.add_rule("rule", "s", [], [part("noun", needs)])
  builder.compile().syntax.productions.size - 1
}

test "words are told apart only by features that a rule could see" {
  expect productions_for([has("n", "one")], "gloss") == 1
  expect productions_for([has("a.n", "one")], "a.gloss") == 1
  expect productions_for([has("gloss", "dog")], "gloss") == 2
  expect productions_for([shares("a", "t"), shares("b", "t")], each("a.gloss", "b.gloss")) == 2
  expect productions_for([has("n", "dog")], "gloss", [shares("gloss", "t"), shares("n", "t")]) == 2
}

test "a word or a rule that's refused leaves nothing behind" {
  var builder = GrammarBuilder()
  expect builder.add_word(each("", "ice cream", "a\tb"), "noun", []) fails :bad_spelling(_)
  expect builder.add_word("dog", "noun", [has("n", "one"), has("n", "many")]) fails :bad_word(
    "dog",
    :contradiction("n"),
  )

  expect builder.add_rule("silence", "sentence", [], []) fails :no_parts("silence")
  expect builder.add_rule(
    "clause",
    "sentence",
    [],
    [part("noun", [shares("n", "number")])],
  ) fails :bad_rule("clause", :lone_tag("number"))

  grammar = builder.compile()
  expect grammar.syntax.categories.is_empty() and grammar.lexicon.spellings.count() == 0
}

test "a misspelled category is named" {
  var builder = GrammarBuilder()
  builder.add_rule("clause", "sentence", [], [part("noun"), part("vreb")])
  builder.add_word("dog", "noun", [])
  expect builder.compile() fails :no_words("vreb")
}

test "a category that never gets down to words is refused until it does" {
  var builder = GrammarBuilder()
  builder.add_rule("clause", "sentence", [], [part("list"), part("list")])
  builder.add_rule("more", "list", [], [part("list"), part("noun")])
  builder.add_word("dog", "noun", [])
  expect builder.compile() fails :no_words(_)
  builder.add_rule("two", "list", [], [part("noun"), part("noun")])
  expect builder.compile().lexicon.vocabulary.menus.map(menu => menu.shortest) == [4, 2, 1]
}

test "rules of one part can't lead in a circle" {
  var builder = GrammarBuilder()
  builder.add_word("dog", "noun", [])
  builder.add_rule("up", "phrase", [], [part("noun")])
  builder.add_rule("down", each("noun", "phrase"), [], [part("phrase")])
  expect builder.compile() fails :rule_cycle(_)
}

test "an error says which word or rule is at fault" {
  expect "{GrammarError.bad_rule("clause", :lone_tag("nubmer"))}"
    == `in the rule "clause", the tag "nubmer" is used only once, so it shares nothing`
}
