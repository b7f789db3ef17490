import random { Rng }
import ../agreement { Feature, Grammar, group, has, shares }
import ./model { Entry, Model }
import ./samples

// Turns a word's compiled code back into features.
fn features_of(word: Production, syntax: Syntax) -> List<Feature> {
  var features = List<Feature>()
  for at, instruction in word.code {
    path = syntax.symbols.path(word.program(), 1 + at)
    match instruction.operand {
      :anything => features.push(group(path, []))
      :symbol(value) => features.push(has(path, syntax.symbols.text(value)))
      :same_as(other) => features.extend([
        shares(path, "{at}"),
        shares(syntax.symbols.path(word.program(), other), "{at}"),
      ])
    }
  }

  features
}

// Returns the model's rules, with its words as they were compiled.
fn as_compiled(model: Model, grammar: Grammar) -> Model {
  Grammar { syntax, lexicon } = grammar
  var entries = model.entries.filter(entry => not entry.parts.is_empty())
  for name in model.spellings() {
    spelling = lexicon.spellings.find(name) else panic("the grammar has the model's words")
    for reading in syntax.kinds.row(lexicon.kinds[spelling]) {
      word = syntax.productions[reading]
      category = syntax.categories[word.category].name
      entries.push(Entry { name, category, features: features_of(word, syntax) })
    }
  }

  Model { entries }
}

test "the features that compiling hides never break an agreement, in any tree" (seed: u64) {
  var rng = random.new(seed)
  (model, grammar) = samples.either_grammar(edit rng)
  expect_same_breakages(model, grammar, edit rng)
}

test "nor do they where rules carry features a long way before they're compared" (seed: u64) {
  var rng = random.new(seed)
  (model, grammar) = samples.relay_grammar(edit rng)
  expect_same_breakages(model, grammar, edit rng)
}

test "nor do they under a value that's tied" {
  var rng = random.new(321_969_668_787_917_807)
  (model, grammar) = samples.either_grammar(edit rng)
  expect_same_breakages(model, grammar, edit rng)
}

fn expect_same_breakages(model: Model, grammar: Grammar, edit rng: Rng) {
  (compiled, spellings) = (as_compiled(model, grammar), model.spellings())
  for _ in 0..20 {
    words = List.filled_by(rng.between(1, 3), _ => spellings[rng.below(spellings.size)])
    for category in ["s", "p"] {
      expect compiled.breakages(category, words) == model.breakages(category, words)
    }
  }
}
