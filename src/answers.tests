import ../agreement { Feature, GrammarBuilder, has }
import ./samples/convert
import ./samples/languages
import ./samples/not_idle { add_tying_rule }
import ./topic as topics { Topic }

fn nouns(take builder: GrammarBuilder, take values: List<Feature>) -> List<Text> {
  grammar = builder.compile()
  find_answers(grammar, convert.checked(Topic { category: "noun", values }, grammar)).all
    .map(answers => grammar.lexicon.spellings.join(answers.spellings))
}

test "an answer has to state an idle value, but may be given any other" {
  var builder = languages.german()
  builder.add_word("Kater", "noun", [has("gloss", "cat"), has("gen", "m")])
  builder.add_word("Kater", "noun", [has("gloss", "hangover"), has("gen", "m")])
  builder.add_word("Frau", "noun", [has("gen", "f")])
  expect nouns(builder, [has("gloss", "cat")]) == ["Katze", "Kater"]
  expect nouns(builder, [has("gloss", "cat"), has("gen", "m")]) == ["Kater"]
  expect nouns(builder, [has("case", "dat")]) == ["Hund Kater", "Katze Frau"]
  expect nouns(builder, [has("obj", "dat")]).is_empty()
}

test "one reading has to meet all of a topic's values" {
  var builder = languages.german()
  builder.add_word("See", "noun", [has("gen", "m"), has("gloss", "lake")])
  builder.add_word("See", "noun", [has("gen", "f"), has("gloss", "sea")])
  expect nouns(builder, [has("gen", "m"), has("gloss", "sea")]).is_empty()
}

fn may_practise(take builder: GrammarBuilder, practised: Str) -> Bool {
  grammar = builder.compile()
  topic = convert.checked(Topic { category: "noun", practised }, grammar)
  may_have_wrong_choices(grammar.syntax, grammar.lexicon.mentions, topic)
}

test "a path that no word has can only be practised if it may be tied to another" {
  var builder = languages.german()
  expect may_practise(builder, "gen")
  expect not may_practise(builder, "case")
  add_tying_rule(edit builder, "noun", "case", "gen")
  expect may_practise(builder, "case")
  expect not may_practise(builder, "gloss")
}
