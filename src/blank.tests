import random
import ../agreement { Feature, GrammarBuilder, Machine, group, has, part, shares }
import ./model { Model }
import ./samples/convert
import ./samples/drawn
import ./samples/languages
import ./samples/vary

fn judged(text: Str, position: Int, word: Str) -> Text {
  var machine = Machine(1)
  sentence = machine.parse(languages.english(), "sentence", text) else panic("it's good English")
  machine.judge(sentence, position, word).text()
}

test judged {
  "this dog runs", 2, "walks"  => "it fits"
  "this dog runs", 1, "sheep"  => "it fits"
  "these dogs run", 1, "sheep" => "it fits"
  "the sheep runs", 2, "run"   => "it fits"
  "this dog runs", 2, "cat"    => `it isn't of the category "verb"`
  "this dog runs", 2, "Runs"   => "it isn't in the dictionary"
  "these dogs run", 2, "runs"  => `"runs" has agreement.number = singular, but "dogs" has agreement.number = plural`
  "the sheep runs", 0, "these" => `"these" has agreement.number = plural, but "runs" has agreement.number = singular`
  "I see her", 2, "she"        => `"she" has case = subject, but the rule "transitive clause" gives its phrase case = object`
}

test "a word that breaks two agreements has both named" {
  expect judged("I run", 0, "her")
    == `"her" has agreement.person = third, but "run" has agreement.person = first; `
      + `"her" has case = object, but the rule "clause" gives its phrase case = subject`
}

test "a word fits if it makes a sentence by another rule" {
  var builder = GrammarBuilder()
  builder.add_word("go", "verb", [has("mood", "command")])
  builder.add_word("gone", "verb", [has("mood", "past")])
  builder.add_word("gone", "adjective", [])
  builder.add_rule("command", "s", [], [part("verb", [has("mood", "command")])])
  builder.add_rule("remark", "s", [], [part("adjective")])
  var machine = Machine(1)
  sentence = machine.parse(builder.compile(), "s", "go") else panic("it's a command")
  expect machine.judge(sentence, 0, "gone") == :fits
}

test "a word of another category that doesn't fit is only told that, though a rule takes its like" {
  var builder = languages.dogs(), machine = Machine(1)
  builder.add_word("he", "Pro", [has("case", "nom")])
  builder.add_word("him", "Pro", [has("case", "acc")])
  parts = [part("Pro", [has("case", "nom")]), part("V", [has("agr.num", "sg")])]
  builder.add_rule("pronoun clause", "S", [], parts)
  sentence = machine.parse(builder.compile(), "S", "dog runs") else panic("both are singular")
  expect machine.judge(sentence, 0, "he") == :fits
  expect machine.judge(sentence, 0, "him").text() == `it isn't of the category "N"`
  expect machine.wrong_choices(sentence, 0).map(choice => choice.word) == ["dogs"]
}

test "a word can make its neighbors clash with each other, or a value clash with a group" {
  var builder = GrammarBuilder()
  builder.add_word("one", "noun", [has("number", "singular")])
  builder.add_word("two", "noun", [has("number", "plural")])
  builder.add_word("and", "link", [])
  builder.add_word("is", "link", [shares("left", "same"), shares("right", "same")])
  builder.add_word("of", "link", [has("left.kind", "mass")])
  builder.add_rule(
    "link",
    "s",
    [],
    [
      part("noun", [shares("number", "left")]),
      part("link", [shares("left", "left"), shares("right", "right")]),
      part("noun", [shares("number", "right")]),
    ],
  )

  var machine = Machine(1)
  sentence =
    machine.parse(builder.compile(), "s", "one and two") else panic("any two can be linked")
  expect machine.judge(sentence, 1, "is").text()
    == `"two" has number = plural, but "one" has number = singular`
  expect machine.judge(sentence, 1, "of").text()
    == `"of" has a group at left, but "one" has number = singular`
}

test "a group clashes with a value even if all that it holds is an empty group" {
  var builder = GrammarBuilder(), machine = Machine(1)
  builder.add_word("good", "word", [])
  builder.add_word("bad", "word", [group("a.b", [])])
  builder.add_rule("r", "s", [], [part("word", [has("a", "x")])])
  expect machine.judge(machine.generate(builder.compile(), "s"), 0, "bad").text()
    == `"bad" has a group at a, but the rule "r" gives its word a = x`
}

test "the chosen word is named first, even if its value reaches the clash through the rule" {
  var builder = GrammarBuilder()
  builder.add_word("good", "word", [])
  builder.add_word("bad", "word", [shares("b", "t"), shares("c", "t"), has("a", "x")])
  needs = [shares("a", "t"), shares("b", "t"), has("c", "y")]
  builder.add_rule("r", "s", [], [part("word", needs)])
  var machine = Machine(1)
  expect machine.judge(machine.generate(builder.compile(), "s"), 0, "bad").text()
    == `"bad" has a = x, but the rule "r" gives its word c = y`
}

test "a clash blames the word that insists, whatever the machine judged before" {
  var machine = Machine(1)
  dog = machine.parse(languages.sheep(), "S", "this dog runs") else panic("it's good English")
  sheep = machine.parse(languages.sheep(), "S", "this sheep runs") else panic("it's good English")
  expect machine.judge(dog, 0, "these").text() == `"these" has num = pl, but "dog" has num = sg`
  expect machine.judge(sheep, 0, "these").text() == `"these" has num = pl, but "runs" has num = sg`
  expect machine.judge(sheep, 2, "run").text() == `"run" has num = pl, but "this" has num = sg`
}

fn german(text: Str) -> Sentence {
  var builder = GrammarBuilder(), machine = Machine(1)
  (m, f, sg, pl) = (has("gen", "m"), has("gen", "f"), has("num", "sg"), has("num", "pl"))
  (nom, dat) = (has("case", "nom"), has("case", "dat"))
  builder.add_word("der", "article", [m, nom, sg])
  builder.add_word("der", "article", [f, dat, sg])
  builder.add_word("die", "article", [f, nom, sg])
  builder.add_word("die", "article", [nom, pl])
  builder.add_word("dem", "article", [m, dat, sg])
  builder.add_word("Hund", "noun", [m, sg])
  builder.add_word("Katze", "noun", [f, sg])
  builder.add_word("Katzen", "noun", [f, pl])
  builder.add_word("schlaeft", "verb", [sg])
  (num, gen) = (shares("num", "num"), shares("gen", "gen"))
  parts = [part("article", [num, gen, nom]), part("noun", [num, gen]), part("verb", [num])]
  builder.add_rule("clause", "S", [], parts)
  machine.parse(builder.compile(), "S", text) else panic("it's good German")
}

test "an article that could be plural isn't blamed for a plural noun" {
  var machine = Machine(1)
  sentence = german("die Katze schlaeft")
  expected = `"Katzen" has num = pl, but "schlaeft" has num = sg`
  expect machine.judge(sentence, 1, "Katzen").text() == expected
  expect machine.wrong_choices(sentence, 1).any(choice => choice.clash.text() == expected)
}

test "the nearest word is blamed if none insists, and a rule ahead of any" {
  var machine = Machine(1)
  sentence = german("der Hund schlaeft")
  expect machine.judge(sentence, 1, "Katze").text() == `"Katze" has gen = f, but "der" has gen = m`
  expect machine.judge(sentence, 0, "dem").text()
    == `"dem" has case = dat, but the rule "clause" gives its article case = nom`
}

// Puts a plural in place of "one" in "one near far". "near" is read as the first of its readings.
fn blamed(first: [Feature], second: [Feature], second_category: Str = "near") -> Text {
  var builder = GrammarBuilder(), machine = Machine(1)
  builder.add_word("one", "blank", [has("a.num", "sg")])
  builder.add_word("many", "blank", [has("a.num", "pl")])
  builder.add_word("near", "near", first)
  builder.add_word("near", second_category, second)
  builder.add_word("far", "far", [has("a.num", "sg")])
  parts = ["blank", "near", "far"].map(category => part(category, [shares("a.num", "num")]))
  builder.add_rule("row", "s", [], parts)
  sentence = machine.parse(builder.compile(), "s", "one near far") else panic("all are singular")
  :clashes([clash]) = machine.judge(sentence, 0, "many") else panic("it breaks one agreement")
  :word(_, spelling) = clash.second.source else panic("no rule states a value")
  spelling
}

test "a word insists if none of its readings of that category can take the chosen value" {
  singular = [has("a.num", "sg")]
  expect blamed(singular, [has("a.num", "pl")]) == "far"
  expect blamed(singular, []) == "far"
  expect blamed(singular, [group("a.num", [])]) == "far"
  expect blamed(singular, [has("a.num", "du")]) == "near"
  expect blamed(singular, [has("a.num.kind", "mass")]) == "near"
  expect blamed(singular, [has("a", "none")]) == "near"
  expect blamed(singular, [has("b", "du"), shares("b", "t"), shares("a.num", "t")]) == "near"
  expect blamed(singular, [has("a.num", "pl")], second_category: "far") == "near"
}

test "a word can insist at a path that only its own tag brings into the agreement" {
  tagged = [has("b", "sg"), shares("b", "t"), shares("a.num", "t")]
  expect blamed(tagged, [has("b", "du"), has("a.num", "du")]) == "near"
  expect blamed(tagged, [has("b", "pl"), has("a.num", "pl")]) == "far"
}

test "a verdict agrees with the model, and each clash is real" (seed: u64) {
  var rng = random.new(seed)
  (model, grammar) = drawn.tangled_grammar(edit rng)
  expect_verdicts(model, grammar, drawn.spellings, seed)
}

test "a verdict agrees with the model in a grammar like a course's" (seed: u64) {
  var rng = random.new(seed)
  (model, grammar) = drawn.course_grammar(edit rng)
  expect_verdicts(model, grammar, rng.sample(model.spellings(), 4), seed)
}

test "a verdict agrees with the model where only some words insist on a value" (seed: u64) {
  var rng = random.new(seed)
  (model, grammar) = drawn.ambiguous_grammar(edit rng)
  expect_verdicts(model, grammar, drawn.spellings, seed)
}

test "a word is quoted as it was written, though others say the same in other words" (seed: u64) {
  var rng = random.new(seed)
  (plain, _) = drawn.grammar_of_any_sort(edit rng)
  model = vary.with_synonyms(plain, features => vary.reworded(features, edit rng))
  expect_verdicts(model, convert.compile(model), rng.sample(model.spellings(), 4), seed)
}

fn expect_verdicts(model: Model, grammar: Grammar, words: [Text], seed: u64) {
  var machine = Machine(seed)
  generated = machine.generate(grammar, "s", 4) catch _ { return }
  parsed = machine.parse(grammar, "s", generated.text()) else panic("a sentence can be parsed")
  for sentence in [generated, parsed] {
    tree = convert.tree_of(sentence, model)
    expect model.derives("s", generated.words(), tree)
    for position in 0..sentence.word_count() {
      for word in words {
        verdict = machine.judge(sentence, position, word)
        expect model.allows_verdict(tree, position, word, verdict)
      }
    }
  }
}
