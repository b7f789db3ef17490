// Random changes to a drawn grammar.
import random { Rng }
import ../../agreement { Feature, Grammar, group, has, part, shares }
import ../model { Entry, Model }
import ./convert { compile }
import ./drawn { inflection, pick, spellings }
import ./requests { categories_of }

// Gives many words a lemma that they share with others, so that a spelling often has several.
pub fn with_mixed_lemmas(take model: Model, edit rng: Rng) -> (Model, Grammar) {
  for edit entry in model.entries {
    if entry.parts.is_empty() and rng.chance(0.5) { entry.lemma = "lemma {rng.below(4)}" }
  }

  (model, compile(model))
}

// Gives some categories a word of their own, and some a rule that sends a search into many dead
// ends. Just one pair of words meets that rule, or none does.
pub fn with_dead_ends(take model: Model, edit rng: Rng) -> (Model, Grammar) {
  parts = ["key", "lock"].map(category => part(category, [shares("cut", "cut")]))
  for category in categories_of(model) {
    if rng.chance(0.6) {
      name = spellings[rng.below(spellings.size)]
      model.entries.push(Entry { name, category, features: inflection(edit rng) })
    }

    if rng.chance(0.6) {
      model.entries.push(Entry { name: "unlock {category}", category, features: [], parts })
    }
  }

  for cut in 0..30 {
    model.entries.push(Entry { name: "key{cut}", category: "key", features: [has("cut", "{cut}")] })
  }

  features: List<Feature> = [has("cut", pick(edit rng, ["0", "none"]))]
  model.entries.push(Entry { name: "lock", category: "lock", features })
  (model, compile(model))
}

// Gives each word a twin, whose features say the same.
pub fn with_synonyms(model: Model, word_it: fn([Feature]) -> List<Feature>) -> Model {
  twins = model.entries.filter(entry => entry.parts.is_empty()).map(word => {
    Entry { ..word, name: "{word.name}-too", features: word_it(word.features) }
  })

  Model { entries: model.entries + twins }
}

// Returns features that say just what a word's do, in other words.
pub fn reworded(features: [Feature], edit rng: Rng) -> List<Feature> {
  var said = flatten(features)
  tags = said.filter(feature => feature.value is :tag(_))

  // What's said of one path is said of any that's tied to it.
  for edit feature in said {
    if feature.value is :tag(_) { continue }
    from = tags.first_where(tag => "{feature.path}.".starts_with("{tag.path}.")) else continue
    tied = tags.filter(tag => tag.value == from.value)
    feature.path = tied[rng.below(tied.size)].path + feature.path.trim_prefix(from.path)
  }

  for feature in copy said {
    outer = feature.path.cut_last('.').0
    match rng.below(8) {
      0 => said.push(feature)
      1 => said.extend(List.filled(2, shares(outer, "just {outer}")))
      2 => said.push(group(if outer == feature.path { "g" } else { "{outer}.g" }, []))
      else => {}
    }
  }

  rng.shuffle(edit said)
  for edit feature in said {
    if feature.value is :tag(tag) { feature.value = :tag("another {tag}") }
    if feature.path.cut('.') is (outer, some(path)) and rng.chance(0.5) {
      feature = group(outer, [Feature { path, value: feature.value }])
    }
  }

  said
}

// Gives each feature its whole path, so that the only groups left are empty.
fn flatten(written: [Feature], prefix: Str = "") -> List<Feature> {
  written.flat_map(feature => {
    path = "{prefix}{feature.path}"
    if feature.value is :group(inner) and not inner.is_empty() {
      flatten(inner, "{path}.")
    } else {
      [Feature { path, value: feature.value }]
    }
  })
}
