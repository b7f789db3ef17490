// A machine makes its first sentences without its memo, so these go on until it's in use.
import random
import ./model { Model }
import ./samples/convert { category_s }
import ./samples/drawn
import ./samples/requests
import ./unifier { is_untouched }

// Makes `count` sentences, and checks the tree of each against the model.
fn Workspace.expect_good_sentences(
  edit self,
  model: Model,
  grammar: Grammar,
  count: Int,
  edit rng: Rng,
) {
  has_short_sentence = not model.short_phrases("s").is_empty()
  for _ in 0..count {
    max_words = rng.between(2, 4)
    made = @generate(grammar, category_s(grammar), max_words, edit rng)
    if max_words == 2 or has_short_sentence { expect (made is not none) == has_short_sentence }
    sentence = made else continue
    expect sentence.word_count() <= max_words
    expect model.derives("s", sentence.words(), convert.tree_of(sentence, model))
  }
}

test "sentences still agree once a machine's warm-up is over" (seed: u64) {
  var rng = random.new(seed)
  (model, grammar) = drawn.tangled_or_course_grammar(edit rng)
  var workspace = Workspace(grammar.syntax, 1_000_000, Tuning {})
  for _ in 0..workspace.tuning.warm_up {
    _ = workspace.generate(grammar, category_s(grammar), 4, edit rng)
  }

  workspace.direct = Direct()
  workspace.expect_good_sentences(model, grammar, 20, edit rng)
  expect is_untouched(workspace.direct)
}

test "sentences agree while the memo keeps filling up" (seed: u64) { expect_good_when_tuned(seed) }

test "sentences agree in a grammar in which four words have too many trees to list" {
  expect_good_when_tuned(38_654_705_695)
}

fn expect_good_when_tuned(seed: u64) {
  var rng = random.new(seed)
  (model, grammar) = drawn.tangled_or_course_grammar(edit rng)
  var workspace = Workspace(grammar.syntax, 1_000_000, requests.tuning(seed))
  workspace.expect_good_sentences(model, grammar, 12, edit rng)
}

test "the memo makes all of the model's short sentences, and no others" (seed: u64) {
  var rng = random.new(seed), made = Set<List<Text>>(), draws = 0
  (model, grammar) = drawn.tangled_grammar(edit rng)
  expected = Set.of(model.short_phrases("s"))
  var workspace = Workspace(grammar.syntax, 1_000_000, Tuning { warm_up: 0 })
  while draws < 100 or (made.size < expected.size and draws < 100_000) {
    sentence = workspace.generate(grammar, category_s(grammar), 2, edit rng) else break
    made.add(sentence.words())
    draws += 1
  }

  expect made == expected
}
