import random
import ../agreement { GrammarBuilder, Machine, group, has, part, shares }
import ./model { Model }
import ./samples

fn judged(text: Str, position: Int, word: Str) -> Text {
  var machine = Machine(1)
  sentence = machine.parse(samples.english(), "sentence", text) else panic("it's good English")
  machine.judge(sentence, position, word).text()
}

test judged {
  "this dog runs", 2, "walks"  => "it fits"
  "this dog runs", 1, "sheep"  => "it fits"
  "these dogs run", 1, "sheep" => "it fits"
  "the sheep runs", 2, "run"   => "it fits"
  "this dog runs", 2, "cat"    => `it isn't of the category "verb"`
  "this dog runs", 2, "Runs"   => "it isn't in the dictionary"
  "these dogs run", 2, "runs"  => `"runs" has agreement.number = singular, but "dogs" has agreement.number = plural`
  "the sheep runs", 0, "these" => `"these" has agreement.number = plural, but "sheep" has agreement.number = singular`
  "I see her", 2, "she"        => `"she" has case = subject, but the rule "transitive clause" gives its phrase case = object`
}

test "a word that breaks two agreements has both named" {
  expect judged("I run", 0, "her")
    == `"her" has agreement.person = third, but "run" has agreement.person = first; `
      + `"her" has case = object, but the rule "clause" gives its phrase case = subject`
}

test "a word fits if it makes a sentence by another rule" {
  var builder = GrammarBuilder()
  builder.add_word("go", "verb", [has("mood", "command")])
  builder.add_word("gone", "verb", [has("mood", "past")])
  builder.add_word("gone", "adjective", [])
  builder.add_rule("command", "s", [], [part("verb", [has("mood", "command")])])
  builder.add_rule("remark", "s", [], [part("adjective")])
  var machine = Machine(1)
  sentence = machine.parse(builder.compile(), "s", "go") else panic("it's a command")
  expect machine.judge(sentence, 0, "gone") == :fits
}

test "a word can make its neighbors clash with each other, or a value clash with a group" {
  var builder = GrammarBuilder()
  builder.add_word("one", "noun", [has("number", "singular")])
  builder.add_word("two", "noun", [has("number", "plural")])
  builder.add_word("and", "link", [])
  builder.add_word("is", "link", [shares("left", "same"), shares("right", "same")])
  builder.add_word("of", "link", [has("left.kind", "mass")])
  builder.add_rule(
    "link",
    "s",
    [],
    [
      part("noun", [shares("number", "left")]),
      part("link", [shares("left", "left"), shares("right", "right")]),
      part("noun", [shares("number", "right")]),
    ],
  )

  var machine = Machine(1)
  sentence =
    machine.parse(builder.compile(), "s", "one and two") else panic("any two can be linked")
  expect machine.judge(sentence, 1, "is").text()
    == `"two" has number = plural, but "one" has number = singular`
  expect machine.judge(sentence, 1, "of").text()
    == `"of" has a group at left, but "one" has number = singular`
}

test "a group clashes with a value even if all that it holds is an empty group" {
  var builder = GrammarBuilder(), machine = Machine(1)
  builder.add_word("good", "word", [])
  builder.add_word("bad", "word", [group("a.b", [])])
  builder.add_rule("r", "s", [], [part("word", [has("a", "x")])])
  expect machine.judge(machine.generate(builder.compile(), "s"), 0, "bad").text()
    == `"bad" has a group at a, but the rule "r" gives its word a = x`
}

test "the chosen word is named first, even if its value reaches the clash through the rule" {
  var builder = GrammarBuilder()
  builder.add_word("good", "word", [])
  builder.add_word("bad", "word", [shares("b", "t"), shares("c", "t"), has("a", "x")])
  needs = [shares("a", "t"), shares("b", "t"), has("c", "y")]
  builder.add_rule("r", "s", [], [part("word", needs)])
  var machine = Machine(1)
  expect machine.judge(machine.generate(builder.compile(), "s"), 0, "bad").text()
    == `"bad" has a = x, but the rule "r" gives its word c = y`
}

test "a verdict agrees with the model, and each clash is real" (seed: u64) {
  var rng = random.new(seed)
  (model, grammar) = samples.random_grammar(edit rng)
  expect_verdicts(model, grammar, samples.spellings, seed)
}

test "so do the verdicts in a grammar like a course's" (seed: u64) {
  var rng = random.new(seed)
  (model, grammar) = samples.course_grammar(edit rng)
  expect_verdicts(model, grammar, rng.sample(model.spellings(), 4), seed)
}

fn expect_verdicts(model: Model, grammar: Grammar, words: [Text], seed: u64) {
  var machine = Machine(seed)
  generated = machine.generate(grammar, "s", 4) catch _ { return }
  parsed = machine.parse(grammar, "s", generated.text()) else panic("a sentence can be parsed")
  for sentence in [generated, parsed] {
    tree = samples.tree_of(sentence, model)
    expect model.derives("s", generated.words(), tree)
    for position in 0..sentence.word_count() {
      for word in words {
        verdict = machine.judge(sentence, position, word)
        expect model.allows_verdict(tree, position, word, verdict)
      }
    }
  }
}
