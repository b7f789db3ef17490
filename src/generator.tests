import random
import ../agreement {
  GaveUp, GrammarBuilder, Machine, NoSentence, UnknownCategory, has, part, shares,
}
import ./samples/drawn
import ./samples/languages
import ./samples/requests

test "every short sentence comes up, and nothing else does" {
  grammar = languages.english()
  var machine = Machine(1), seen = Set<Text>()
  for _ in 0..200 {
    seen.add(machine.generate(grammar, "sentence", max_words: 2).text())
  }

  expect seen.keys().sorted() == ["I run", "I walk", "she runs", "she walks"]
}

test "one entry serves two places of a sentence with different values" {
  var builder = GrammarBuilder()
  builder.add_word("the", "article", [shares("in", "number"), shares("out", "number")])
  builder.add_rule(
    "pair",
    "pair",
    [],
    [part("article", [has("in", "singular")]), part("article", [has("out", "plural")])],
  )

  var machine = Machine(1)
  expect machine.generate(builder.compile(), "pair").text() == "the the"
}

test "a seed repeats its sentences" (seed: u64) {
  grammar = languages.english()
  var first = Machine(seed), second = Machine(seed)
  for _ in 0..5 {
    expect first.generate(grammar, "sentence").text() == second.generate(grammar, "sentence").text()
  }
}

test "the last of many sets of features is still found once those around it have clashed" {
  var builder = GrammarBuilder(), machine = Machine(1)
  for n in 0..80 { builder.add_word("w{n}", "word", [has("n", "{n}")]) }
  builder.add_rule("last", "s", [], [part("word", [has("n", "79")])])
  grammar = builder.compile()
  for _ in 0..50 { expect machine.generate(grammar, "s").text() == "w79" }
}

test "a request that can't be met says why" {
  grammar = languages.english()
  var machine = Machine(1), hasty = Machine(1, max_steps: 2)
  expect machine.generate(grammar, "poem") fails UnknownCategory { category: "poem" }
  expect machine.generate(grammar, "sentence", each(0, 1)) fails NoSentence { .. }
  expect hasty.generate(grammar, "sentence") fails GaveUp { max_steps: 2 }
}

// The first word has to agree with the last, and there are 10^fillers ways to fill the gap.
fn long_gap(fillers: Size, last_number: Str) -> GrammarBuilder {
  var builder = GrammarBuilder()
  for n in 0..10 {
    builder.add_word("first{n}", "first", [has("number", "{n}")])
    builder.add_word("filler{n}", "filler", [has("meaning", "{n}")])
  }

  builder.add_word("last", "last", [has("number", last_number)])
  ends = ["first", "last"].map(category => part(category, [shares("number", "number")]))
  builder.add_rule("gap", "gap", [], [ends[0]] + List.filled(fillers, part("filler")) + [ends[1]])
  builder
}

test "a bad first word doesn't trap the search" (seed: u64) {
  var machine = Machine(seed, max_steps: 100_000)
  expect machine.generate(long_gap(10, "7").compile(), "gap").word(0) == "first7"
}

test "starting again doesn't stop a search from trying everything" {
  var machine = Machine(1)
  expect machine.generate(long_gap(2, "none").compile(), "gap") fails NoSentence { .. }
}

test "a sentence is generated just when the model has one, and the model accepts it" (seed: u64) {
  var rng = random.new(seed), machine = Machine(seed)
  (model, grammar) = drawn.tangled_grammar(edit rng)
  for max_words in [2, 3, 3, 3, 5, 5] {
    sentence = machine.generate(grammar, "s", max_words) catch NoSentence(_) {
      expect requests.all_rows(min(max_words, 3)).all(words => not model.accepts("s", words))
      continue
    }

    expect sentence.word_count() <= max_words
    expect model.accepts("s", sentence.words())
  }
}
