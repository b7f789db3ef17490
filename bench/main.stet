// Times the machine on Velari, with its own few words and with a million more.
import agreement { Feature, Grammar, GrammarBuilder, Machine, has, part, shares }
import ../demo/velari
import ./timing { time }

const extra_stems = 55_556  // Each has 18 forms.

fn main() {
  time_calls("Velari", velari.grammar())
  time_calls("A million words", large_grammar(has_meanings: false))
  time_calls("A million words, each with its own meaning", large_grammar(has_meanings: true))
  time_failed_attempts()
}

fn large_grammar(has_meanings: Bool) -> Grammar {
  start = Clock.monotonic()
  var builder = GrammarBuilder()
  velari.add_rules(edit builder)
  velari.add_words(edit builder)
  for n in 0..extra_stems {
    meaning: List<Feature> = if has_meanings { [has("meaning", "{n}")] } else { [] }
    velari.decline(edit builder, "a{n}", "adjective", extra: meaning)
    velari.decline(edit builder, "n{n}", "noun", if n % 2 == 0 { "sun" } else { "moon" }, meaning)
  }

  grammar = builder.compile()
  Console.print("(built in {Clock.monotonic() - start})")
  grammar
}

fn time_calls(title: Str, grammar: Grammar) {
  Console.print(title)
  var machine = Machine(1)
  time("a sentence", 200_000, _ => machine.generate(grammar, "sentence").word_count())
  time("an exercise", 20_000, _ => machine.exercise(grammar, "sentence").wrong_choices.size)
}

// The rule ties two features that differ in each word, so there's no value to look words up by.
// After the first few rounds, the machine remembers that they clash.
fn time_failed_attempts() {
  words = 10_000
  var builder = GrammarBuilder(), machine = Machine(1)
  needs = [shares("meaning", "same"), shares("opposite", "same")]
  builder.add_rule("impossible", "sentence", [], [part("noun", needs)])
  for n in 0..words {
    builder.add_word("n{n}", "noun", [has("meaning", "{n}"), has("opposite", "not {n}")])
  }

  grammar = builder.compile()

  Console.print("Failure")
  time("{words} failed attempts", 1_000, _ => {
    machine.generate(grammar, "sentence").word_count() catch agreement.NoSentence(_) { 0 }
  })
}
