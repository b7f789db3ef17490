// Every sentence has all of its words, whatever its category and however hard it was to find.
import random { Rng }
import ../agreement { Machine, NoSentence, NoWrongChoice, Topic }
import ./model as models { Model }
import ./samples/convert
import ./samples/drawn
import ./samples/requests
import ./samples/vary

fn hard_grammar(edit rng: Rng) -> (Model, Grammar) {
  vary.with_dead_ends(drawn.grammar_of_any_sort(edit rng).0, edit rng)
}

fn expect_good(sentence: Sentence, model: Model, category: Str, max_words: Int) {
  expect 1 <= sentence.word_count() <= max_words
  expect sentence.text() == sentence.words().join(" ")
  expect model.derives(category, sentence.words(), convert.tree_of(sentence, model))
}

test "a sentence of any category is good, and has from one word to max_words" (seed: u64) {
  var rng = random.new(seed), machine = requests.tuned_machine(seed, 10_000_000)
  (model, grammar) = hard_grammar(edit rng)
  for category in requests.categories_of(model) {
    for max_words in 0..=4 {
      sentence = machine.generate(grammar, category, max_words) catch NoSentence(_) {
        expect max_words == 0 or not model.spellings().any(word => model.accepts(category, [word]))
        continue
      }

      expect_good(sentence, model, category, max_words)
      parsed = machine.parse(grammar, category, sentence.text()) else panic("it's a sentence")
      expect_good(parsed, model, category, max_words)
    }
  }
}

test "an exercise's sentence is good and short enough, alone or on a worksheet" (seed: u64) {
  var rng = random.new(seed), machine = requests.tuned_machine(seed, 10_000_000)
  (model, grammar) = hard_grammar(edit rng)
  for category in requests.categories_of(model) {
    max_words = rng.between(0, 3)
    topic = Topic { category: requests.random_topic(model, edit rng).category }
    for exercise in machine.worksheet(grammar, category, 2, topic, max_words) {
      expect_good(exercise.sentence, model, category, max_words)
    }

    exercise = machine.exercise(grammar, category, max_words, max_sentences: 5) catch error {
      expect error is NoSentence(_) | NoWrongChoice(_)
      continue
    }

    expect_good(exercise.sentence, model, category, max_words)
  }
}

test "a sentence of any category is judged as the model says, however short" (seed: u64) {
  var rng = random.new(seed), machine = requests.tuned_machine(seed, 10_000_000)
  (model, grammar) = hard_grammar(edit rng)
  for category in requests.categories_of(model) {
    sentence = machine.generate(grammar, category, max_words: 2) catch NoSentence(_) { continue }
    tree = convert.tree_of(sentence, model)
    for word in drawn.spellings + rng.sample(model.spellings(), 4) {
      expect model.allows_verdict(tree, 0, word, machine.judge(sentence, 0, word))
    }

    choices = machine.wrong_choices(sentence, 0, max_choices: 99)
    expect choices.map(choice => choice.word).sorted() == model.wrong_choices(tree, 0).sorted()
  }
}
