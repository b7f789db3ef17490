// Compiling drops a feature that no rule compares, and words that differed only in it are then
// tried as one. A test that needs them to stay apart adds one of these rules. No sentence has to
// use it.
import ../../agreement { GrammarBuilder, part, shares }
import ../model { Entry }

// Returns a rule that takes two of a category, which have to be the same at these paths.
pub fn comparing_rule(category: Str, paths: [Str], makes: Str = "unused pair") -> Entry {
  twin = part(category, paths.map(path => shares(path, path)))
  Entry { name: "compare", category: makes, features: [], parts: List.filled(2, twin) }
}

pub fn add_comparing_rule(edit builder: GrammarBuilder, category: Str, path: Str) {
  rule = comparing_rule(category, [path])
  builder.add_rule(rule.name, rule.category, rule.features, rule.parts)
}

// Adds a rule that ties two paths of its only part. Unlike the other, it leaves a parse no item
// that waits for a second part.
pub fn add_tying_rule(
  edit builder: GrammarBuilder,
  category: Str,
  path: Str,
  other: Str = "other",
) {
  builder.add_rule("tie", "unused", [], [part(category, [shares(path, "t"), shares(other, "t")])])
}
