// Random features, with so few names that they often overlap, clash and contain themselves.
import random { Rng }
import ../agreement { Feature, group, has, shares }

fn pick(edit rng: Rng, choices: [Str]) -> Text { choices[rng.below(choices.size)] }

fn random_path(edit rng: Rng) -> Text {
  pick(edit rng, ["n", "n", "g", "g", "a", "a.n", "a.g", "b", "b.n", "a.a"])
}

// Returns the features of a word or a rule that has this many roots. Each tag is used twice or
// more.
pub fn random_features(edit rng: Rng, roots: Size) -> List<List<Feature>> {
  var features = List.filled(roots, List<Feature>())
  for _ in 0..rng.between(0, 3) {
    value = pick(edit rng, ["x", "y"])
    features[rng.below(roots)].push(match rng.below(8) {
      0 => has(random_path(edit rng), value)
      1 => group(pick(edit rng, ["a", "b"]), [has("n", value), has("g", "x")])
      else => has(pick(edit rng, ["n", "g", "a.n", "a.g"]), value)
    })
  }

  for tag in 0..rng.between(0, roots + 1) {
    usual_path = random_path(edit rng)
    first_root = rng.below(roots)
    for use in 0..rng.between(2, 3) {
      path = if rng.chance(0.7) { usual_path } else { random_path(edit rng) }
      features[(first_root + use) % roots].push(shares(path, "{tag}"))
    }
  }

  for edit list in features { rng.shuffle(edit list) }
  features
}
