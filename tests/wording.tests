// How a word's features were written mustn't change how often it comes up.
import random
import ../agreement { Feature, GrammarBuilder, Machine, group, has, part, shares }
import ../src/samples/convert
import ../src/samples/drawn
import ../src/samples/printing { print_question, text_or_failure }
import ../src/samples/vary

type Wording = other_order | repeated | other_order_in_a_group

fn singular(gender: Str, wording: Wording) -> List<Feature> {
  features: List<Feature> = [has("num", "sg"), has("gen", gender)]
  if wording is :other_order_in_a_group { [group("agr", features)] } else { features }
}

// There are 999 masculine nouns, and "odd", which has these features.
fn french(odd: [Feature], wording: Wording) -> GrammarBuilder {
  var builder = GrammarBuilder()
  builder.add_word("le", "article", singular("m", wording))
  builder.add_word("la", "article", singular("f", wording))
  for n in 0..999 { builder.add_word("noun{n}", "noun", singular("m", wording)) }
  builder.add_word("odd", "noun", odd)
  agrees = singular("m", wording).map(feature => shares(feature.path, feature.path))
  builder.add_rule("phrase", "S", [], [part("article", agrees), part("noun", agrees)])
  builder
}

fn reworded_french(wording: Wording) -> GrammarBuilder {
  (num, gen) = (has("num", "sg"), has("gen", "m"))
  odd: List<Feature> = match wording {
    :other_order => [gen, num]
    :repeated => [num, gen, num]
    :other_order_in_a_group => [group("agr", [gen, num])]
  }

  french(odd, wording)
}

fn odd_ones_in_10_000(take builder: GrammarBuilder) -> Int {
  grammar = builder.compile()
  var machine = Machine(1)
  List.filled_by(10_000, _ => machine.generate(grammar, "S")).count(made => made.word(1) == "odd")
}

test "a noun whose features are written another way is in no more sentences" {
  expect 1 <= odd_ones_in_10_000(reworded_french(each(Wording.all))) <= 30
}

test "a noun whose features are written another way isn't offered more often as a wrong choice" {
  wording = each(Wording.all)
  var builder = reworded_french(wording), machine = Machine(1)
  builder.add_word("she", "noun", singular("f", wording))
  sentence = machine.parse(builder.compile(), "S", "la she") else panic("both are feminine")
  offers = List.filled_by(1_000, _ => machine.wrong_choices(sentence, 1))
  expect offers.count(choices => choices.any(choice => choice.word == "odd")) <= 15
}

test "a noun that really has another set of features is in half of the sentences" {
  expect odd_ones_in_10_000(french([has("num", "sg")], :other_order)) >= 4_000
}

// If every seed gets the same from two grammars, each word is as likely in both.
test "words come up as if they were written alike, so long as they say the same" (seed: u64) {
  var rng = random.new(seed), machine = Machine(seed), twin = Machine(seed)
  (model, _) = drawn.grammar_of_any_sort(edit rng)
  alike = convert.compile(vary.with_synonyms(model, features => features.list()))
  unlike = convert.compile(vary.with_synonyms(model, features => vary.reworded(features, edit rng)))
  for _ in 0..10 {
    expect text_or_failure(() => machine.generate(alike, "s", 4).text())
      == text_or_failure(() => twin.generate(unlike, "s", 4).text())

    // The explanations may differ, since each quotes a word as it was written.
    expect text_or_failure(() => print_question(machine.exercise(alike, "s", 4, max_sentences: 2)))
      == text_or_failure(() => print_question(twin.exercise(unlike, "s", 4, max_sentences: 2)))
  }
}
