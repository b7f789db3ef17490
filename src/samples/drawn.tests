// Grammars that are drawn at random, each for both the model and the machine. Their sentences have
// the category "s". They have so few names that their features often overlap, clash and contain
// themselves.
import random { Rng }
import ../../agreement { Feature, Grammar, GrammarBuilder, Part, group, has, part, shares }
import ../model { Entry, Model }
import ./convert { compile }

pub const spellings: List<Text> = ["ka", "lo", "mi", "nu"]

internal fn pick(edit rng: Rng, choices: [Str]) -> Text { choices[rng.below(choices.size)] }

internal fn any_value(edit rng: Rng) -> Str {
  if rng.chance(0.5) { "x" } else { "y" }
}

fn random_path(edit rng: Rng) -> Text {
  pick(edit rng, ["n", "n", "g", "g", "a", "a.n", "a.g", "b", "b.n", "a.a"])
}

// Returns the features of a word or a rule that has this many roots. Each tag is used twice or
// more.
pub fn random_features(edit rng: Rng, roots: Size) -> List<List<Feature>> {
  var features = List.filled(roots, List<Feature>())
  for _ in 0..rng.between(0, 3) {
    value = pick(edit rng, ["x", "y"])
    features[rng.below(roots)].push(match rng.below(8) {
      0 => has(random_path(edit rng), value)
      1 => group(pick(edit rng, ["a", "b"]), [has("n", value), has("g", "x")])
      else => has(pick(edit rng, ["n", "g", "a.n", "a.g"]), value)
    })
  }

  for tag in 0..rng.between(0, roots + 1) {
    usual_path = random_path(edit rng)
    first_root = rng.below(roots)
    for use in 0..rng.between(2, 3) {
      path = if rng.chance(0.7) { usual_path } else { random_path(edit rng) }
      features[(first_root + use) % roots].push(shares(path, "{tag}"))
    }
  }

  for edit list in features { rng.shuffle(edit list) }
  features
}

// Returns a grammar of few words, whose tags tie any paths together, even within a word.
pub fn tangled_grammar(edit rng: Rng) -> (Model, Grammar) {
  categories = ["s", "p", "v", "w"]
  var model = Model {}, builder = GrammarBuilder()
  for category in ["p", "v", "v", "v", "w", "w", "w"] {
    add_random_entry(
      edit rng,
      edit model,
      edit builder,
      pick(edit rng, spellings.map(s => s[..])),
      category,
      [],
    )
  }

  add_random_entry(edit rng, edit model, edit builder, "clause", "s", [
    pick(edit rng, ["p", "v"]),
    "w",
  ])
  for rule in 0..rng.between(0, 3) {
    // A rule of one part only leads down the list of categories, so there's no circle.
    rank = rng.below(2)
    size = rng.between(1, 3)
    parts =
      List.filled_by(size, _ => pick(edit rng, categories[if size == 1 { rank + 1 } else { 0 }..]))
    add_random_entry(edit rng, edit model, edit builder, "rule {rule}", categories[rank], parts)
  }

  (model, builder.compile())
}

fn add_random_entry(
  edit rng: Rng,
  edit model: Model,
  edit builder: GrammarBuilder,
  name: Str,
  category: Str,
  part_categories: [Text],
) {
  loop {
    features = random_features(edit rng, 1 + part_categories.size)
    parts = List.filled_by(part_categories.size, at => part(part_categories[at], features[1 + at]))
    entry = Entry { name, category, features: features[0], parts }
    if (Model { entries: [entry] }).facts([("top", 0)]).broken_agreements() > 0 { continue }

    if parts.is_empty() {
      builder.add_word(name, category, entry.features)
    } else {
      builder.add_rule(name, category, entry.features, parts)
    }

    model.entries.push(entry)
    return
  }
}

// Returns a small grammar that's like a real course's.
pub fn course_grammar(edit rng: Rng) -> (Model, Grammar) {
  loop {
    model = Model { entries: course_entries(edit rng, stems: rng.between(1, 2)) }
    return (model, compile(model) catch _ { continue })
  }
}

// Returns words that mostly have plain values and a gloss, and rules that mostly pass them along.
pub fn course_entries(edit rng: Rng, stems: Int) -> List<Entry> {
  var entries = List<Entry>()
  gloss = if rng.chance(0.7) { "gloss" } else { "a.gloss" }
  for category in ["n", "v", "d"] {
    for stem in 0..stems {
      for _ in 0..rng.between(1, 4) {
        var features = inflection(edit rng)
        if rng.chance(0.8) {
          features.insert(rng.below(features.size + 1), has(gloss, "{stem}"))
        }

        if rng.chance(0.02) { features.extend([shares("b", "t"), shares("a.c", "t")]) }
        prefix = if rng.chance(0.9) { category } else { "n" }
        name = "{prefix}{stem}{rng.below(4)}"
        lemma: Text? = if rng.chance(0.9) { "{prefix}{stem}" } else { none }
        entries.push(Entry { name, category, features, lemma })
      }
    }
  }

  categories = ["s", "p", "q", "n", "v", "d"]
  for number in 0..rng.between(4, 9) {
    // The first three get down to words, and a rule of one part only leads down the list.
    rank = number % 3
    size = rng.between(1, 3)
    lowest = if number < 3 or size == 1 { rank + 1 } else { 0 }
    features = links(edit rng, 1 + size)
    parts = List.filled_by(size, at => part(categories[rng.between(lowest, 5)], features[1 + at]))
    if number < 3 {
      entries.push(Entry {
        name: "bare {number}",
        category: categories[rank],
        features: [shares("a", "a")],
        parts: parts.map(each_part => part(each_part.category, [shares("a", "a")])),
      })
    }

    entries.push(Entry {
      name: "rule {number}",
      category: categories[rank],
      features: features[0],
      parts,
    })
  }

  rng.shuffle(edit entries)
  entries
}

internal fn inflection(edit rng: Rng) -> List<Feature> {
  var inner = List<Feature>()
  for name in ["n", "g", "c"] {
    if rng.chance(0.8) { inner.push(has(name, any_value(edit rng))) }
  }

  var features: List<Feature> = if inner.is_empty() { [] } else { [group("a", inner)] }
  if rng.chance(0.3) { features.push(has("b", any_value(edit rng))) }
  features
}

fn links(edit rng: Rng, roots: Size) -> List<List<Feature>> {
  var features = List.filled(roots, List<Feature>())
  leaves = ["a.n", "a.g", "a.c", "b"]
  for tag in 0..rng.between(0, 2) {
    path = if rng.chance(0.6) { "a" } else { leaves[rng.below(4)] }
    first = rng.below(roots)
    for use in 0..rng.between(2, roots) {
      used = if path != "a" and rng.chance(0.2) { leaves[rng.below(4)] } else { path }
      features[(first + use) % roots].push(shares(used, "{tag}"))
    }
  }

  for _ in 0..rng.between(0, 2) {
    features[rng.below(roots)].push(has(leaves[rng.below(4)], any_value(edit rng)))
  }

  for edit list in features { rng.shuffle(edit list) }
  features
}

// Returns a grammar whose rules mostly carry features up under other names, and seldom compare one.
pub fn relay_grammar(edit rng: Rng) -> (Model, Grammar) {
  categories = ["s", "p", "q", "w"]
  var model = Model {}
  for _ in 0..6 {
    features = ["a.a", "a.b", "b"].filter_map(path => {
      if rng.chance(0.7) { has(path, any_value(edit rng)) } else { none }
    })

    model.entries.push(Entry { name: spellings[rng.below(4)], category: "w", features })
  }

  // Each category has a rule of one part that leads down, and the last two rules may be recursive.
  paths = ["a", "a", "a", "b", "a.a", "a.b", "b.a"]
  for number in 0..5 {
    loop {
      size = if number < 3 { 1 } else { 2 }
      var features = List.filled(1 + size, List<Feature>())
      for tag in 0..rng.between(1, 2) {
        for root in [Int(rng.chance(0.1)), rng.between(1, size)] {
          features[root].push(shares(pick(edit rng, paths), "{tag}"))
        }
      }

      if number == 0 or rng.chance(0.2) {
        features[size].push(has(pick(edit rng, paths[3..]), any_value(edit rng)))
      }

      rank = if number < 3 { number } else { rng.below(3) }
      parts = List.filled_by(size, at => {
        part(categories[if number < 3 { rank + 1 } else { rng.between(rank, 3) }], features[1 + at])
      })

      entry = Entry {
        name: "rule {number}",
        category: categories[rank],
        features: features[0],
        parts,
      }

      if (Model { entries: [entry] }).facts([("top", 0)]).broken_agreements() > 0 { continue }
      model.entries.push(entry)
      break
    }
  }

  (model, compile(model))
}

// Returns a grammar in which four words share a value, and most of them can be read in several
// ways.
pub fn ambiguous_grammar(edit rng: Rng) -> (Model, Grammar) {
  var model = Model {}
  has_tags = rng.chance(0.5)
  for name in spellings {
    for category in ["v", "w"] {
      for _ in 0..rng.between(1, 2) {
        (value, other) = (pick(edit rng, ["x", "y", "z"]), pick(edit rng, ["x", "y", "z"]))
        features: List<Feature> = match rng.below(if has_tags { 16 } else { 13 }) {
          0 => [has("b", value)]
          1 => [has(pick(edit rng, ["a", "a.n.n"]), value)]
          13 => [has("b", value), shares("b", "t"), shares("a.n", "t")]
          14 => [has("a.n", value), shares("a.g", "t"), shares("a.n", "t")]
          15 => [has("b", value), has("a.n", value), shares("b", "t"), shares("a.n", "t")]
          else => [has("a.n", value), has(pick(edit rng, ["a.g", "b", "b"]), other)]
        }

        model.entries.push(Entry { name, category, features })
      }
    }
  }

  for (category, inner) in [("p", "w"), ("q", "p"), ("s", "q")] {
    features: List<Feature> = [shares(pick(edit rng, ["a", "a.n"]), "t")]
    var parts: List<Part> = [part(pick(edit rng, ["v", "w"]), features), part(inner, features)]
    if rng.chance(0.1) {
      parts[0].features.push(has(pick(edit rng, ["a.n", "a.g"]), "x"))
    }

    rng.shuffle(edit parts)
    model.entries.push(Entry { name: "rule {category}", category, features, parts })
  }

  (model, compile(model))
}

// A tangled grammar's blanks are mostly replayed, and a course's mostly have slots.
pub fn tangled_or_course_grammar(edit rng: Rng) -> (Model, Grammar) {
  if rng.chance(0.5) { tangled_grammar(edit rng) } else { course_grammar(edit rng) }
}

// Returns a tangled, course, relay or ambiguous grammar.
pub fn grammar_of_any_sort(edit rng: Rng) -> (Model, Grammar) {
  match rng.below(6) {
    0 => relay_grammar(edit rng)
    1 => ambiguous_grammar(edit rng)
    else => tangled_or_course_grammar(edit rng)
  }
}
