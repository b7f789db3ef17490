// A category may have words of its own, beside a rule that's hard to meet or can't be met.
import ../agreement { GrammarBuilder, Machine, NoSentence, Sentence, Topic, has, part, shares }
import ./giving { Giving }
import ./sheets { prompts, sheet }

// The nouns have the kinds 0 to 19, and a clause's verb has to have its noun's.
fn clauses(first_verb: Int, last_verb: Int) -> GrammarBuilder {
  var builder = GrammarBuilder()
  for n in 0..20 { builder.add_word("n{n}", "noun", [has("kind", "k{n}")]) }
  for n in first_verb..=last_verb { builder.add_word("v{n}", "verb", [has("kind", "k{n}")]) }
  kind = shares("kind", "kind")
  builder.add_rule("clause", "S", [], [part("noun", [kind]), part("verb", [kind])])
  builder
}

fn with_yes(take builder: GrammarBuilder) -> GrammarBuilder {
  builder.add_word("yes", "S", [])
  builder
}

fn yes_or_no() -> GrammarBuilder {
  var builder = clauses(20, 20)
  builder.add_word("yes", "S", [has("mood", "pos")])
  builder.add_word("no", "S", [has("mood", "neg")])
  builder.add_rule("assent", "T", [], [part("S", [has("mood", "pos")])])
  builder
}

fn thousand(take builder: GrammarBuilder, category: Str = "S") -> List<Sentence> {
  grammar = builder.compile()
  var machine = Machine(1)
  List.filled_by(1_000, _ => machine.generate(grammar, category))
}

fn times(text: Str, sentences: [Sentence]) -> Int {
  sentences.count(sentence => sentence.text() == text)
}

test "a word is every sentence if its category's rule can't be met" {
  for sentence in thousand(with_yes(clauses(20, 20))) {
    expect sentence.text() == "yes" and sentence.word_count() == 1
  }
}

test "a category's own word shares the sentences with a rule that's hard to meet" {
  sentences = thousand(with_yes(clauses(19, 38)))
  (words, phrases) = (times("yes", sentences), times("n19 v19", sentences))
  expect words + phrases == 1_000 and words >= 300 and phrases >= 300
}

test "exercises and worksheets pass over a sentence of one word that has no wrong choice" {
  builder = with_yes(clauses(19, 38))
  expect prompts(sheet(builder, Topic { category: "verb", practised: "kind" })) == ["n19 ___"]

  grammar = builder.compile()
  var machine = Machine(1)
  for _ in 0..100 {
    expect machine.exercise(grammar, "S").sentence.text() == "n19 v19"
  }
}

test "a rule that can't be met leaves no sentence if its category has no word of its own" {
  grammar = clauses(20, 20).compile()
  var machine = Machine(1)
  for _ in 0..1_000 {
    expect machine.generate(grammar, "S") fails NoSentence { max_words: 12 }
  }
}

test "each of a category's words comes up, unless a rule above asks for one" {
  sentences = thousand(yes_or_no())
  (yeses, noes) = (times("yes", sentences), times("no", sentences))
  expect yeses + noes == 1_000 and yeses >= 300 and noes >= 300
  expect times("yes", thousand(yes_or_no(), "T")) == 1_000
}

test "a sentence of one word is judged like any other" {
  grammar = yes_or_no().compile()
  var machine = Machine(1)
  for _ in 0..1_000 {
    sentence = machine.generate(grammar, "S")
    for word in ["yes", "no"] { expect machine.judge(sentence, 0, word) == :fits }
    expect machine.judge(sentence, 0, "n0") == :wrong_category("S")
    expect machine.wrong_choices(sentence, 0).is_empty()
  }
}

test "a rule whose verb comes last keeps its share beside a word" {
  sentences = thousand(with_yes(Giving(verb_position: 3).builder))
  expect 400 <= times("yes", sentences) <= 600
  expect sentences.all(sentence => sentence.text() == "yes" or sentence.word_count() == 7)
}

test "a rule whose verb comes last leaves every sentence to a word if no verb has a gift" {
  giftless = Giving(verb_position: 3, missing_kinds: [1, 2, 3])
  expect times("yes", thousand(with_yes(giftless.builder))) == 1_000
}
