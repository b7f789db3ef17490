import ../agreement { GrammarBuilder, Machine, Part, has, part, shares }

fn lift(edit builder: GrammarBuilder, from: (Str, Str), to: (Str, Str)) {
  builder.add_rule(
    "lift",
    to.0,
    [shares(to.1, "it")],
    [part(from.0, [shares(from.1, "it")]), part("noun")],
  )
}

// A noun's gloss is carried up to "sem.first.gloss" of a list, which then goes under any number of
// "rest", and is taken out again by any number of rules. One more rule has these parts.
fn is_gloss_idle(parts: [Part]) -> Bool {
  var builder = GrammarBuilder()
  for gloss in ["cat", "dog"] { builder.add_word(gloss, "noun", [has("head.gloss", gloss)]) }
  lift(edit builder, ("noun", "head"), ("list", "sem.first"))
  lift(edit builder, ("list", "sem"), ("list", "sem.rest"))
  lift(edit builder, ("list", "sem.rest.rest"), ("tail", "sem"))
  lift(edit builder, ("tail", "sem.rest"), ("tail", "sem"))
  builder.add_rule("top", "s", [], parts)
  builder.compile().syntax.productions.count(production => production.parts.is_empty()) == 1
}

test "a gloss is idle unless it can get to a value, or to a rule that looks inside it" {
  category = each("list", "tail")
  expect is_gloss_idle([part(category)])
  expect is_gloss_idle([part(category, [has(each("sem", "sem.first", "sem.rest.gloss"), "cat")])])
  path = each("sem.first.gloss", "sem.rest.rest.rest.first.gloss", "sem.first.gloss.kind")
  expect not is_gloss_idle([part(category, [has(path, "cat")])])
}

test "a gloss isn't idle if it can get into a group that's tied to another" {
  expect is_gloss_idle(List.filled(2, part("tail", [shares("sem.first.num", "same")])))
  expect not is_gloss_idle(List.filled(2, part("tail", [shares("sem.rest", "same")])))
  expect not is_gloss_idle([part("tail", [shares("sem.first", "same"), shares("other", "same")])])
}

test "a group of idle features still clashes with a value, and doesn't set its word apart" {
  var builder = GrammarBuilder(), machine = Machine(1)
  builder.add_word("sleep", "verb", [has("object", "none")])
  builder.add_word("eat", "verb", [has("object.gloss", "food")])
  builder.add_word("read", "verb", [has("object.note", "a book")])
  builder.add_rule("alone", "s", [], [part("verb", [has("object", "none")])])
  grammar = builder.compile()
  expect grammar.syntax.kinds.count() == 2
  expect machine.judge(machine.generate(grammar, "s"), 0, "eat").text()
    == `"eat" has a group at object, but the rule "alone" gives its verb object = none`
}

test "two groups that are tied are compared, even if the rule wants a value there" {
  var builder = GrammarBuilder(), machine = Machine(1)
  builder.add_word("good", "word", [])
  builder.add_word("bad", "word", [has("a.n", "x"), has("b.n", "y")])
  builder.add_rule(
    "r",
    "s",
    [],
    [part("word", [shares("a", "t"), shares("b", "t"), has("a", "x")])],
  )
  sentence = machine.generate(builder.compile(), "s")
  expect machine.judge(sentence, 0, "bad") is :clashes([_, _])
  expect machine.wrong_choices(sentence, 0).is_empty()
}
