// It mustn't matter where in a rule the word stands that decides the others.
import random { Rng }
import ../agreement { Feature, Machine, Part, Topic, has, part, shares }
import ../src/model as models { Entry, Model }
import ../src/samples/convert
import ./giving as language { Giving, nominative_articles }

// This is a hundredth of the default, so no call can be slow either.
const max_steps = 100_000

test "sentences, exercises and worksheets are found wherever the verb stands" {
  grammar = Giving(verb_position: each(0..4)).builder.compile()
  var machine = Machine(1, max_steps)
  for _ in 0..1_000 { expect machine.generate(grammar, "S") succeeds }
  for _ in 0..100 { expect machine.exercise(grammar, "S") succeeds }
  for _ in 0..10 {
    expect machine.worksheet(grammar, "S", 20, nominative_articles).size == 20
  }
}

test "worksheets are found if a last verb has more forms than its nouns, with a lesson or without" {
  var giving = Giving(verb_position: 3), machine = Machine(1, max_steps)
  topic = Topic { ..nominative_articles, lesson: each(none, giving.lemmas) }
  for giver in 0..20 {
    for taker in 0..20 { giving.add_verbs("hand", giver, taker) }
  }

  grammar = giving.builder.compile()
  for _ in 0..10 { expect machine.worksheet(grammar, "S", 20, topic).size == 20 }
}

// A verb picks the kinds of several phrases. It stands anywhere among them, under any number of
// rules.
fn governed(edit rng: Rng) -> Model {
  (kinds, roles) = (rng.between(5, 30), rng.between(2, 6))
  var entries = List<Entry>()
  for gender in ["m", "f"] {
    features: List<Feature> = [has("gen", gender)]
    entries.push(Entry { name: gender, category: "article", features })
    for kind in 0..kinds {
      name = "{gender}{kind}"
      entries.push(Entry { name, category: "noun", features: features + [has("kind", "{kind}")] })
    }
  }

  for verb in 0..[1, 3, 100][rng.below(3)] {
    features = List.filled_by(roles, role => has("roles.{role}", "{rng.below(kinds)}"))
    entries.push(Entry { name: "verb{verb}", category: "verb", features })
  }

  (gen, kind, frame) = (shares("gen", "gen"), shares("kind", "kind"), shares("roles", "roles"))
  words: List<Part> = [part("article", [gen]), part("noun", [gen, kind])]
  entries.push(Entry { name: "phrase", category: "NP", features: [kind], parts: words })

  var head = part("verb", [frame]), parts = List<Part>()
  for role in 0..roles {
    head.features.push(shares("roles.{role}", "{role}"))
    parts.push(part("NP", [shares("kind", "{role}")]))
    if role < roles - 1 and rng.chance(0.6) { continue }

    category = if role == roles - 1 { "s" } else { "VP {role}" }
    parts.insert(if rng.chance(0.5) { parts.size } else { rng.below(parts.size) }, head)
    entries.push(Entry { name: category, category, features: [frame], parts })
    (head, parts) = (part(category, [frame]), [])
  }

  Model { entries }
}

test "a word that decides the others is found in few steps, wherever it is" (seed: u64) {
  var rng = random.new(seed), machine = Machine(seed, max_steps)
  model = governed(edit rng)
  grammar = convert.compile(model)
  sentence = machine.generate(grammar, "s", max_words: 13)
  expect model.derives("s", sentence.words(), convert.tree_of(sentence, model))
  for category in ["article", "noun"] {
    expect machine.worksheet(grammar, "s", 2, Topic { category }, max_words: 13).size == 2
  }
}

test "a rule with a deciding word gets its share of sentences, beside an easy one" (seed: u64) {
  var rng = random.new(seed), machine = Machine(seed, max_steps)
  var model = governed(edit rng)
  model.entries.push(Entry { name: "call", category: "s", features: [], parts: [part("noun")] })
  grammar = convert.compile(model)
  sizes = List.filled_by(100, _ => machine.generate(grammar, "s", max_words: 13).word_count())
  expect 25 <= sizes.count(size => size > 1) <= 75
}
