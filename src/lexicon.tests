import random { Rng }
import ../agreement { Feature, Grammar, group, has, shares }
import ./model { Entry, Model }
import ./samples/drawn

// Turns compiled code back into the features of each root.
fn features_of(production: Production, syntax: Syntax) -> List<List<Feature>> {
  program = production.program()
  var features = List.filled(program.roots, List<Feature>())
  for at, instruction in program.code {
    register = program.roots + at
    path = syntax.symbols.path(program, register)
    features[program.root_of(register)].push(match instruction.operand {
      :anything => group(path, [])
      :symbol(value) => has(path, syntax.symbols.text(value))
      :same_as(_) => shares(path, "{at}")
    })

    :same_as(other) = instruction.operand else continue
    features[program.root_of(other)].push(shares(syntax.symbols.path(program, other), "{at}"))
  }

  features
}

// Returns the model's rules and words as they were compiled.
fn as_compiled(model: Model, grammar: Grammar) -> Model {
  Grammar { syntax, lexicon } = grammar
  var entries = model.entries.filter(entry => not entry.parts.is_empty())
  for number, edit rule in entries {
    features = features_of(syntax.productions[ProductionId(number)], syntax)
    rule.features = features[0]
    for at, edit each_part in rule.parts { each_part.features = features[1 + at] }
  }

  for name in model.spellings() {
    spelling = lexicon.spellings.find(name) else panic("the grammar has the model's words")
    for reading in syntax.kinds.row(lexicon.kinds[spelling]) {
      word = syntax.productions[reading]
      category = syntax.categories[word.category].name
      entries.push(Entry { name, category, features: features_of(word, syntax)[0] })
    }
  }

  Model { entries }
}

test "the features that compiling hides never break an agreement, in any tree" (seed: u64) {
  var rng = random.new(seed)
  (model, grammar) = drawn.tangled_or_course_grammar(edit rng)
  expect_same_breakages(model, grammar, edit rng)
}

test "hidden features break no agreement where rules carry features a long way" (seed: u64) {
  var rng = random.new(seed)
  (model, grammar) = drawn.relay_grammar(edit rng)
  expect_same_breakages(model, grammar, edit rng)
}

test "hidden features break no agreement under a value that's tied" {
  var rng = random.new(321_969_668_787_917_807)
  (model, grammar) = drawn.tangled_or_course_grammar(edit rng)
  expect_same_breakages(model, grammar, edit rng)
}

fn expect_same_breakages(model: Model, grammar: Grammar, edit rng: Rng) {
  (compiled, spellings) = (as_compiled(model, grammar), model.spellings())
  for _ in 0..20 {
    words = List.filled_by(rng.between(1, 3), _ => spellings[rng.below(spellings.size)])
    for category in ["s", "p"] {
      expect compiled.breakages(category, words) == model.breakages(category, words)
    }
  }
}
