// A search mustn't sift a large category for the few words that have a value.
import random { Rng }
import ../agreement { Feature, Part, Topic, has, part, shares }
import ../src/model as models { Entry, Model }
import ../src/samples/convert
import ../src/samples/requests

// One of 2,000 nouns is named by a rule or a verb, and may be inside a phrase.
fn idiomatic(edit rng: Rng) -> Model {
  path = ["gloss", "head.gloss", "head.sense.gloss"][rng.below(3)]
  is_tied = rng.chance(0.2)
  var entries = List.filled_by(2_000, n => {
    var features: List<Feature> = [has(if is_tied { "stem" } else { path }, "{n}")]
    if is_tied { features.extend([shares("stem", "t"), shares(path, "t")]) }
    features.push(has("head.gen", "{n % 2}"))
    Entry { name: "noun{n}", category: "noun", features }
  })

  noun = ["noun", "NP"][rng.below(2)]
  whole: List<Feature> = [shares("gloss", "gloss"), shares("head", "head")]
  entries.push(Entry {
    name: "phrase",
    category: "NP",
    features: whole,
    parts: [part("noun", whole)],
  })

  named = "{2 * rng.below(1_000)}"
  entries.push(Entry { name: "kick", category: "verb", features: [has("object", named)] })
  gender = has("head.gen", "0")
  var parts: List<Part> = if rng.chance(0.5) {
    [part("verb"), part(noun, [gender, has(path, named)])]
  } else {
    [part("verb", [shares("object", "t")]), part(noun, [gender, shares(path, "t")])]
  }

  rng.shuffle(edit parts)
  entries.push(Entry { name: "idiom", category: "s", features: [], parts })
  Model { entries }
}

test "a word that's named is found in far fewer steps than there are words" (seed: u64) {
  var rng = random.new(seed), machine = requests.tuned_machine(seed, 200)
  model = idiomatic(edit rng)
  grammar = convert.compile(model)
  for _ in 0..4 {
    sentence = machine.generate(grammar, "s")
    expect model.derives("s", sentence.words(), convert.tree_of(sentence, model))
  }

  lesson: List<Text>? = if rng.chance(0.5) { requests.lemmas(model) } else { none }
  expect machine.worksheet(grammar, "s", 1, Topic { category: "noun", lesson }).size == 1
}
