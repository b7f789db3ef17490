import random
import ../agreement { has }
import ./model { Entry, Facts, Model }
import ./samples/convert
import ./samples/drawn
import ./samples/not_idle { comparing_rule }

test "a shortlist has each production once, and every one that can have its value" (seed: u64) {
  var rng = random.new(seed), entries = List<Entry>()
  while entries.size <= few_productions {
    name = "{entries.size}"
    var features = drawn.random_features(edit rng, 1)[0] + [has("id", name)]
    if rng.chance(0.8) { features.push(has("a.g", ["x", "y"][rng.below(2)])) }
    var facts = Facts {}
    facts.add([("word", features)])
    if facts.broken_agreements() == 0 { entries.push(Entry { name, category: "s", features }) }
  }

  // With none of its features idle, each word has its own place in the menu, after this rule.
  entries.insert(0, comparing_rule("s", ["id", "n", "g", "a", "b"], makes: "s"))
  grammar = convert.compile(Model { entries })
  (syntax, index) = (grammar.syntax, grammar.lexicon.vocabulary.menus[0].index)

  value = ["x", "y", "0"][rng.below(3)]
  shortlist = index.shortlist(path => {
    if syntax.symbols.join(path) == "a.g" { syntax.symbols.find(value) } else { none }
  }) else return

  listed = Set.of(List.filled_by(shortlist.size, number => index.position(shortlist, u32(number))))
  expect listed.size == shortlist.size < entries.size
  for position, entry in entries {
    var facts = Facts {}
    facts.add([("word", entry.features + [has("a.g", value)])])
    expect listed.has(u32(position)) or facts.broken_agreements() > 0
  }
}
